const still = Vector { x: 0.0, y: 0.0, z: 0.0 }

fn vector(x: F64, y: F64, z: F64) -> Vector { Vector { x, y, z } }

fn view_from(observer: Vector, position: Vector, velocity: Vector = still) -> View {
  Observer(observer, still).view(Star { number: 1, position, velocity, luminosity: 1.0 })
}

fn angles_from(observer: Vector, position: Vector) -> (F64, F64) {
  (l, b) = view_from(observer, position).direction.angles(0.0, 0.0)
  (l.round_to(9), b.round_to(9))
}

test "longitude starts at the galaxy's center, and latitude at its plane" {
  sun = vector(-8.0, 0.0, 0.0)
  expect angles_from(sun, still) == (0.0, 0.0)
  expect angles_from(sun, vector(-8.0, 1.0, 0.0)) == (90.0, 0.0)
  expect angles_from(sun, vector(-9.0, 0.0, 1.0)) == (180.0, 45.0)
  expect angles_from(sun, vector(-8.0, -1.0, -1.0)) == (270.0, -45.0)
  expect angles_from(sun, vector(-8.0, 0.0, 3.0)) == (0.0, 90.0)
  expect angles_from(sun, vector(0.0, -1e-20, 0.0)) == (0.0, 0.0)
  expect angles_from(vector(0.0, 5.0, 0.0), still) == (0.0, 0.0)
  expect angles_from(vector(0.0, 5.0, 0.0), vector(1.0, 5.0, 0.0)) == (90.0, 0.0)
  expect angles_from(still, vector(1.0, 1.0, 0.0)) == (45.0, 0.0)
}

test "an offset can carry a star over the pole" {
  near_pole = view_from(still, vector(0.001, 0.0, 1.0)).direction
  (l, b) = near_pole.angles(0.0, 0.002)
  expect l.is_near(180.0, 1e-9) and b.is_near(90.0 - 0.001.to_degrees(), 1e-6)
}

fn magnitude_at(position: Vector, luminosity: F64 = 1.0) -> F64 {
  apparent_magnitude(luminosity, view_from(still, position).parallax)
}

test "magnitudes follow the inverse square law" {
  expect magnitude_at(vector(0.01, 0.0, 0.0)).is_near(4.83, 1e-12)
  expect magnitude_at(vector(0.0, 1.0, 0.0)).is_near(14.83, 1e-12)
  expect magnitude_at(vector(0.0, 0.0, 1.0), 100.0).is_near(9.83, 1e-12)
  expect magnitude_at(vector(1.0, 0.0, 0.0), 0.0) == F64.infinity()
  expect magnitude_at(vector(1e100, 0.0, 0.0), 1e-300).is_near(1264.83, 1e-9)
}

test "Barnard's Star, at 1.828 pc and 90 km/s across the sky, moves 10.39 arcseconds a year" {
  view = view_from(still, vector(0.001828, 0.0, 0.0), vector(-110.0, 90.0, 0.0))
  expect view.motion_l.is_near(10_386.0, 1.0) and view.motion_b == 0.0
  expect view.radial_velocity.is_near(-110.0, 1e-12)
}

test "a star at the observer has no place on the sky" {
  view = view_from(vector(1.0, 2.0, 3.0), vector(1.0, 2.0, 3.0))
  expect view.distance == 0.0
    and apparent_magnitude(1.0, view.parallax).is_nan()
    and view.radial_velocity.is_nan()
}

// Moves a star on by `time` kpc for each km/s of its velocity relative to the observer.
fn view_after(place: [i8; 3], speeds: [i8; 3], time: F64) -> View {
  velocity = vector(F64(speeds[0]), F64(speeds[1]), F64(speeds[2]))
  position = vector(
    F64(place[0]) + (velocity.x - 10.0) * time,
    F64(place[1]) + (velocity.y - 20.0) * time,
    F64(place[2]) + (velocity.z + 5.0) * time,
  )
  observer = Observer(vector(3.5, -4.5, 0.5), vector(10.0, 20.0, -5.0))
  observer.view(Star { number: 1, position, velocity, luminosity: 1.0 })
}

test "motions are the rates at which the angles and the distance change" (
  place: [i8; 3],
  velocity: [i8; 3],
) {
  step = 1e-7
  years = step * 977_792_221.7  // The time that it takes to go `step` kpc at 1 km/s.
  now = view_after(place, velocity, 0.0)
  before = view_after(place, velocity, -step / 2.0)
  after = view_after(place, velocity, step / 2.0)
  (l_before, b_before) = before.direction.angles(0.0, 0.0)
  (l_after, b_after) = after.direction.angles(0.0, 0.0)
  l_change = (l_after - l_before + 180.0).floor_mod(360.0) - 180.0
  expect now.motion_l.is_near(l_change * now.direction.cos_b * 3.6e6 / years, 1e-5)
  expect now.motion_b.is_near((b_after - b_before) * 3.6e6 / years, 1e-5)
  expect now.radial_velocity.is_near((after.distance - before.distance) / step, 1e-5)
}
