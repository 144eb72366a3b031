import sim
import ./dust { Dust }
import ./measure { Errors }
import ./model { block_of }
import ./outliers
import ./selection { Detection }
import ./sky { Observer, Span }
import ./stars { Star, Vector }

// The plain way, which measures every star.
fn Survey.observe_all(self, block: Block, edit sheets: Sheets, edit findings: Findings) {
  @scene.view(block, edit sheets.sights, edit sheets.truths)
  fates = @record(
    sheets.sights,
    [],
    all_lanes[..block.count],
    edit sheets.measured,
    edit sheets.typesetter,
    edit findings.page,
  )
  sheets.fates = fates
  findings.census.add(sheets.truths, fates[..block.count])
}

const still = Vector { x: 0.0, y: 0.0, z: 0.0 }

fn between(low: F64, high: F64) -> F64 {
  low + (high - low) * F64(Sim.below(1 << 30)) / F64(1 << 30)
}

// Either anywhere, or within a few errors of an edge.
fn near(edges: Span, error: F64, anywhere: F64) -> F64 {
  if Sim.below(3) > 0 { return anywhere }
  sim.one_of([edges.from, edges.to])
    + error * sim.one_of([0.0, between(-2.0, 2.0), between(-30.0, 30.0)])
}

fn place(longitude: F64, latitude: F64, distance: F64) -> Vector {
  (l, b) = (longitude.to_radians(), latitude.to_radians())
  Vector { x: distance * l.cos() * b.cos(), y: distance * l.sin() * b.cos(), z: distance * b.sin() }
}

fn any_star(limits: Limits, errors: Errors) -> Star {
  degrees = errors.position / 3.6e6
  l = near(limits.longitudes, degrees, between(0.0, 360.0))
  b = near(limits.latitudes, degrees, between(-90.0, 90.0))
  distance = if Sim.below(50) == 0 { 0.0 } else { 1.0 }
  magnitude = near(Span { from: 10.0, to: limits.faint }, errors.magnitude, between(0.0, 40.0))
  Star {
    number: u64(Sim.below(1 << 40)),
    position: place(l, b, distance),
    velocity: Vector { x: 10.0, y: -20.0, z: 30.0 },
    luminosity: if Sim.below(50) == 0 { 0.0 } else { 10.0.pow((14.83 - magnitude) / 2.5) },
  }
}

fn any_angle(low: F64, high: F64) -> F64 {
  sim.one_of([low, high, between(low, high), between(low, high)])
}

test "screening changes no star's fate or row, even at the edges of the limits" (seed: u64) {
  (a, b) = (any_angle(-90.0, 90.0), any_angle(-90.0, 90.0))
  limits = Limits {
    faint: sim.one_of([10.0, 20.0, 60.0]),
    bright: sim.one_of([10.0, -F64.infinity()]),
    longitudes: Span { from: any_angle(0.0, 360.0), to: any_angle(0.0, 360.0) },
    latitudes: Span { from: min(a, b), to: max(a, b) },
  }

  errors = Errors {
    position: sim.one_of([0.0, 0.1, 1e6, 1e9]),
    parallax: 0.1,
    magnitude: sim.one_of([0.0, 0.02, 1.0]),
    motion: 0.1,
    radial_velocity: 1.0,
  }

  dust = Dust(sim.one_of([0.0, 0.05, 20.0]), 0.3, 0.0)
  survey = Survey(Scene { observer: Observer(still, still), dust, errors, seed }, limits)
  var sheets = Sheets {}, found = Findings {}, plain_sheets = Sheets {}, expected = Findings {}
  for count in [block_size, Sim.below(block_size)] {
    block = block_of(List.filled_by(count, _ => any_star(limits, errors)))
    survey.observe_block(block, [], edit sheets, edit found)
    survey.observe_all(block, edit plain_sheets, edit expected)
    expect sheets.fates[..count] == plain_sheets.fates[..count]
  }

  expect found.page == expected.page and found.census == expected.census
}

const no_limits = Limits {
  faint: 100.0,
  bright: -100.0,
  longitudes: Span { from: 0.0, to: 360.0 },
  latitudes: Span { from: -90.0, to: 90.0 },
}

fn scene_with(position: F64, magnitude: F64, seed: u64) -> Scene {
  errors = Errors { position, parallax: 0.1, magnitude, motion: 0.1, radial_velocity: 1.0 }
  Scene { observer: Observer(still, still), dust: Dust(20.0, 0.3, 0.0), errors, seed }
}

fn lone_star(number: u64, longitude: F64, latitude: F64) -> Block {
  block_of([
    Star { number, position: place(longitude, latitude, 1.0), velocity: still, luminosity: 1.0 },
  ])
}

fn measured_alone(scene: Scene, star: Block) -> Detection {
  var sheets = Sheets {}, findings = Findings {}
  Survey(scene, no_limits).observe_all(star, edit sheets, edit findings)
  selection.detection(sheets.measured, 0)
}

// With no other star in its block, it's measured only if the screen leaves it.
fn fate_alone(scene: Scene, star: Block, limits: Limits) -> Fate {
  var sheets = Sheets {}, findings = Findings {}
  Survey(scene, limits).observe_block(star, [], edit sheets, edit findings)
  sheets.fates[0]
}

fn above(value: F64) -> F64 { value.nextafter(1000.0) }

fn below(value: F64) -> F64 { value.nextafter(-1000.0) }

test "the largest noise carries a star over a magnitude limit, in either direction" (seed: u64) {
  scene = scene_with(0.1, each(0.02, 1.0), seed)
  star = lone_star(outliers.in_magnitude(seed, each(false, true)), 40.0, 0.0)
  seen = measured_alone(scene, star)
  for (limits, fate) in [
    (Limits { ..no_limits, faint: seen.magnitude }, Fate.cataloged),
    (Limits { ..no_limits, faint: below(seen.magnitude) }, Fate.hidden_by_dust),
    (Limits { ..no_limits, faint: seen.dust_free_magnitude }, Fate.hidden_by_dust),
    (Limits { ..no_limits, faint: below(seen.dust_free_magnitude) }, Fate.too_faint),
    (Limits { ..no_limits, bright: seen.magnitude }, Fate.cataloged),
    (Limits { ..no_limits, bright: above(seen.magnitude) }, Fate.too_bright),
  ] {
    expect fate_alone(scene, star, limits) == fate
  }
}

test "the largest noise carries a star over any edge of the field, even near a pole or longitude 0" (
  seed: u64,
) {
  scene = scene_with(sim.one_of([0.1, 1e4, 1e6, 1e7]), 0.02, seed)
  star = lone_star(
    outliers.in_position(seed, u32(Sim.below(16)) << 28),
    sim.one_of([0.01, 359.99, between(0.0, 360.0)]),
    sim.one_of([0.0, 89.9, -87.0, between(-90.0, 90.0)]),
  )
  Detection { longitude: l, latitude: b, .. } = measured_alone(scene, star)
  for (field, is_inside) in [
    (Limits { ..no_limits, longitudes: Span { from: l, to: l } }, true),
    (Limits { ..no_limits, longitudes: Span { from: above(l), to: below(l) } }, false),
    (Limits { ..no_limits, latitudes: Span { from: b, to: b } }, true),
    (Limits { ..no_limits, latitudes: Span { from: above(b), to: 90.0 } }, false),
    (Limits { ..no_limits, latitudes: Span { from: -90.0, to: below(b) } }, false),
  ] {
    expect fate_alone(scene, star, field) == if is_inside { :cataloged } else { :outside_field }
    expect fate_alone(scene, star, Limits { ..field, faint: 0.0 })
      == if is_inside { :too_faint } else { :outside_field }
  }
}

// A screen that left every star would satisfy its claims, and only be slow.
test "the screen leaves only the stars that could be cataloged" {
  scene = scene_with(0.1, 0.02, 0)
  var sights = Sights {}, truths = Truths {}, fates = [Fate.cataloged; block_size]
  scene.view(lone_star(1, 40.0, 0.0), edit sights, edit truths)
  expect screen.sort(no_limits, scene, sights, edit fates).size() == 1
  for limits in [
    Limits { ..no_limits, faint: 14.6 },
    Limits { ..no_limits, faint: 34.6 },
    Limits { ..no_limits, bright: 35.0 },
    Limits { ..no_limits, longitudes: Span { from: 40.1, to: 39.9 } },
    Limits { ..no_limits, longitudes: Span { from: 39.9, to: 40.1 }, faint: 14.6 },
    Limits { ..no_limits, latitudes: Span { from: 0.1, to: 90.0 } },
  ] {
    expect screen.sort(limits, scene, sights, edit fates).size() == 0
  }
}

fn any_size() -> F64 {
  sim.one_of([0.0, 5e-324, 1e-100, 10.0.pow(between(-100.0, 100.0)), 1e100])
}

fn any_vector() -> Vector {
  [x, y, z] = [0, 1, 2].map(_ => any_size() * sim.one_of([-1.0, 1.0])) else panic("it has three")
  Vector { x, y, z }
}

// The claims take any star whose magnitude isn't a number to be at the observer.
test "a star is counted as at the observer only if it is, whatever its light and the dust" (
  seed: u64,
) {
  here = any_vector()
  scene = Scene {
    ..scene_with(any_size(), any_size(), seed),
    observer: Observer(here, any_vector()),
    dust: Dust(any_size(), max(any_size(), 1e-100), here.z),
  }

  for _ in 0..8 {
    other = any_vector()
    position =
      sim.one_of([here, other, Vector { ..other, z: here.z }, Vector { ..here, z: other.z }])
    star = Star { number: 1, position, velocity: any_vector(), luminosity: any_size() }
    distance = (position.x - here.x).hypot(position.y - here.y).hypot(position.z - here.z)
    is_at_observer = fate_alone(scene, block_of([star]), no_limits) == :at_observer

    // Rounding decides for a star that's just 1e-100 away.
    expect is_at_observer == (distance < 1e-100) or distance.is_near(1e-100, 1e-115)
  }
}
