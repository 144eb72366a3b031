// Where a star is on the observer's sky, how it moves there, and how bright it would look through
// empty space. Nothing here branches or calls out, so it all runs in vector lanes.
import ./stars { Star, Vector }

const sun_absolute_magnitude = 4.83  // In the V band.
const km_per_s_in_au_per_year = 4.740470463533348
const magnitudes_per_e_fold = 1.0857362047581296  // 2.5 / ln 10

// A star that's nearer than this, in kpc, is at the observer, and so isn't anywhere on the sky.
const min_distance = 1e-100

// Longitude 0 is along (`forward_x`, `forward_y`), and latitude 90 is along +z.
pub type Observer {
  pub readonly position: Vector,
  velocity: Vector,
  forward_x: F64,
  forward_y: F64,
}

// The observer faces the galaxy's axis, or faces +x if she's on it.
pub fn Observer.new(position: Vector, velocity: Vector) -> Observer {
  radius = position.x.hypot(position.y)
  if radius < min_distance {
    return Observer { position, velocity, forward_x: 1.0, forward_y: 0.0 }
  }

  Observer { position, velocity, forward_x: -position.x / radius, forward_y: -position.y / radius }
}

// A direction, as the cosines and sines of its longitude and latitude.
pub data Direction { cos_l: F64, sin_l: F64, cos_b: F64, sin_b: F64 }

// If the star is at the observer, it has only a distance and a speed, and its other numbers are
// NaN.
pub data View {
  distance: F64,  // kpc
  parallax: F64,  // mas
  direction: Direction,
  motion_l: F64,         // mas/yr toward greater longitude, along a great circle
  motion_b: F64,         // mas/yr toward greater latitude
  proper_motion: F64,    // mas/yr in all
  radial_velocity: F64,  // km/s away from the observer
  speed: F64,            // km/s relative to the observer
}

pub inline fn Observer.view(self, star: Star) -> View {
  offset = @relative(star.position, @position)
  velocity = @relative(star.velocity, @velocity)
  in_plane_squared = offset.x * offset.x + offset.y * offset.y
  in_plane = in_plane_squared.sqrt()
  length = (in_plane_squared + offset.z * offset.z).sqrt()  // The distance, as turning rounded it.
  per_distance = if length < min_distance { F64.nan() } else { 1.0 / length }

  // Every longitude meets at a pole, where we use 0.
  is_at_pole = in_plane_squared < F64.smallest_normal()
  per_in_plane = 1.0 / in_plane
  cos_l = if is_at_pole { 1.0 } else { offset.x * per_in_plane }
  sin_l = if is_at_pole { 0.0 } else { offset.y * per_in_plane }
  (cos_b, sin_b) = (in_plane * per_distance, offset.z * per_distance)

  outward = velocity.x * cos_l + velocity.y * sin_l
  along_l = velocity.y * cos_l - velocity.x * sin_l
  along_b = velocity.z * cos_b - outward * sin_b
  mas_per_year = per_distance * (1.0 / km_per_s_in_au_per_year)
  View {
    distance: separation(star.position, @position),
    parallax: per_distance,
    direction: Direction { cos_l, sin_l, cos_b, sin_b },
    motion_l: along_l * mas_per_year,
    motion_b: along_b * mas_per_year,
    proper_motion: (along_l * along_l + along_b * along_b).sqrt() * mas_per_year,
    radial_velocity: outward * cos_b + velocity.z * sin_b,
    speed: separation(star.velocity, @velocity),
  }
}

// The length of `to - from`. It's taken in the galaxy's axes, since turning a vector rounds it, and
// could move a star off a bin's edge.
inline fn separation(to: Vector, from: Vector) -> F64 {
  (x, y, z) = (to.x - from.x, to.y - from.y, to.z - from.z)
  (x * x + y * y + z * z).sqrt()
}

// Returns `to - from`, in axes whose x points to longitude 0 and whose y points to longitude 90.
inline fn Observer.relative(self, to: Vector, from: Vector) -> Vector {
  (x, y) = (to.x - from.x, to.y - from.y)
  Vector {
    x: x * @forward_x + y * @forward_y,
    y: y * @forward_x - x * @forward_y,
    z: to.z - from.z,
  }
}

// The Sun has its absolute magnitude at 0.01 kpc. Taking the square root of the flux keeps the
// product within a float's range for every luminosity and distance, so one logarithm is enough.
// It's infinite for a star that gives no light.
pub inline fn apparent_magnitude(luminosity: F64, per_distance: F64) -> F64 {
  root_flux = luminosity.sqrt() * 0.01 * per_distance
  sun_absolute_magnitude - 2.0 * magnitudes_per_e_fold * root_flux.ln()
}

// Returns the longitude, from 0 up to 360, and the latitude, in degrees, of the point that's offset
// from this direction by the given radians. The step is taken in the plane that touches the sky
// here, so it can cross a pole.
pub inline fn Direction.angles(self, along_l: F64, along_b: F64) -> (F64, F64) {
  outward = @cos_b - along_b * @sin_b
  up = @sin_b + along_b * @cos_b
  x = outward * @cos_l - along_l * @sin_l
  y = outward * @sin_l + along_l * @cos_l
  signed = y.atan2(x).to_degrees()
  longitude = if signed < 0.0 { signed + 360.0 } else { signed }
  latitude = up.atan2((outward * outward + along_l * along_l).sqrt()).to_degrees()
  (if longitude == 360.0 { 0.0 } else { longitude }, latitude)
}

// In degrees. Both ends are included.
pub data Span { from: F64, to: F64 }

// Returns the angle, or the nearer end if it's outside the span.
inline fn Span.hold(self, angle: F64) -> F64 {
  raised = if angle > @from { angle } else { @from }
  if raised < @to { raised } else { @to }
}

// The part of this span that's within `margin` of an angle.
inline fn Span.around(self, angle: F64, margin: F64) -> Span {
  from = @hold(angle - margin)
  Span { from, to: Span { from, to: @to }.hold(angle + margin) }
}

// A part of the sky that doesn't run through longitude 360.
pub data Patch { longitudes: Span, latitudes: Span }

pub spec fn Patch.has(self, longitude: F64, latitude: F64) -> Bool {
  @longitudes.from <= longitude <= @longitudes.to and @latitudes.from <= latitude <= @latitudes.to
}

pub const whole_sky = Patch {
  longitudes: Span { from: 0.0, to: 360.0 },
  latitudes: Span { from: -90.0, to: 90.0 },
}

// Returns a patch that has the `angles` for all offsets of up to `reach` radians along each axis.
// It's much quicker than working those out.
pub inline fn Direction.patch(self, reach: F64) -> Patch {
  (acute_l, acute_b) = (rough_angle(@cos_l, @sin_l), rough_angle(@cos_b, @sin_b))
  from_zero = if @cos_l < 0.0 { 180.0 - acute_l } else { acute_l }
  longitude = if @sin_l < 0.0 { 360.0 - from_zero } else { from_zero }
  latitude = if @sin_b < 0.0 { -acute_b } else { acute_b }

  // An offset turns the longitude by at most reach / (cos b - reach), which is below `turn` except
  // near a pole. A star that's there, or could be carried through 0, may have any longitude.
  turn = reach.sqrt()
  usual = turn.to_degrees() + rough_error
  unless_polar = if @cos_b > reach + turn { usual } else { 360.0 }
  Patch {
    longitudes: whole_sky.longitudes.around(
      longitude,
      if from_zero > usual { unless_polar } else { 360.0 },
    ),
    latitudes: whole_sky.latitudes.around(latitude, (1.5 * reach).to_degrees() + rough_error),
  }
}

// The angle from 0 to 90 degrees whose cosine and sine have these sizes, to within half of
// `rough_error`. The polynomial is a fit to asin(u / sqrt 2).
inline fn rough_angle(cos: F64, sin: F64) -> F64 {
  u = sin.abs() - cos.abs()
  (u * u).mul_add(1.472, 2.943).mul_add(u * u, 40.576).mul_add(u, 45.0)
}

const rough_error = 0.02

// The `angles`, for offsets of up to `reach`. Holding them to the patch changes none. It makes the
// patch a bound without relying on `atan2`, which a proof can't see into.
pub inline fn Direction.held_angles(self, along_l: F64, along_b: F64, reach: F64) -> (F64, F64) {
  claim @patch(reach).has(result.0, result.1) and whole_sky.has(result.0, result.1)

  (longitude, latitude) = @angles(along_l, along_b)
  patch = @patch(reach)
  (patch.longitudes.hold(longitude), patch.latitudes.hold(latitude))
}
