import sim

const still = Vector { x: 0.0, y: 0.0, z: 0.0 }

fn vector(x: F64, y: F64, z: F64) -> Vector { Vector { x, y, z } }

fn view_from(observer: Vector, position: Vector, velocity: Vector = still) -> View {
  Observer(observer, still).view(Star { number: 1, position, velocity, luminosity: 1.0 })
}

fn angles_from(observer: Vector, position: Vector) -> (F64, F64) {
  (l, b) = view_from(observer, position).direction.angles(0.0, 0.0)
  (l.round_to(9), b.round_to(9))
}

test "longitude starts at the galaxy's center, and latitude at its plane" {
  sun = vector(-8.0, 0.0, 0.0)
  expect angles_from(sun, still) == (0.0, 0.0)
  expect angles_from(sun, vector(-8.0, 1.0, 0.0)) == (90.0, 0.0)
  expect angles_from(sun, vector(-9.0, 0.0, 1.0)) == (180.0, 45.0)
  expect angles_from(sun, vector(-8.0, -1.0, -1.0)) == (270.0, -45.0)
  expect angles_from(sun, vector(-8.0, 0.0, 3.0)) == (0.0, 90.0)
  expect angles_from(sun, vector(0.0, -1e-20, 0.0)) == (0.0, 0.0)
  expect angles_from(vector(0.0, 5.0, 0.0), still) == (0.0, 0.0)
  expect angles_from(vector(0.0, 5.0, 0.0), vector(1.0, 5.0, 0.0)) == (90.0, 0.0)
  expect angles_from(still, vector(1.0, 1.0, 0.0)) == (45.0, 0.0)
}

test "an offset can carry a star over the pole" {
  near_pole = view_from(still, vector(0.001, 0.0, 1.0)).direction
  (l, b) = near_pole.angles(0.0, 0.002)
  expect l.is_near(180.0, 1e-9) and b.is_near(90.0 - 0.001.to_degrees(), 1e-6)
}

fn direction_to(longitude: F64, latitude: F64) -> Direction {
  (l, b) = (longitude.to_radians(), latitude.to_radians())
  view_from(still, vector(l.cos() * b.cos(), l.sin() * b.cos(), b.sin())).direction
}

test "a rough angle is within half of its error" {
  for step in 0..=9000 {
    angle = F64(step) / 100.0
    expect rough_angle(angle.to_radians().cos(), angle.to_radians().sin())
      .is_near(angle, rough_error / 2.0)
  }
}

// Tries no offset, and the largest ones, for position errors from none to the most allowed.
fn expect_unheld(direction: Direction) {
  for reach in [0.0, 3e-9, 1e-6, 1e-4, 0.003, 0.05, 0.3, 2.0, 1e93] {
    for along_l in [-reach, 0.0, reach] {
      for along_b in [-reach, 0.0, reach] {
        expect direction.held_angles(along_l, along_b, reach) == direction.angles(along_l, along_b)
      }
    }
  }
}

test "holding a star to its patch changes no angle" (l: u32, b: i32) {
  expect_unheld(direction_to(360.0 * F64(l) / 4_294_967_296.0, 90.0 * F64(b) / 2_147_483_648.0))
}

test "holding a star to its patch changes no angle near the poles or longitude 0" {
  (l_sign, b_sign) = (each(1.0, -1.0), each(1.0, -1.0))
  for i in 0..40 {
    for k in 0..80 {
      expect_unheld(
        direction_to(l_sign * 180.0 * 0.75.powi(i), b_sign * (90.0 - 90.0 * 0.85.powi(k)))
      )
    }
  }
}

test "holding a star to its patch changes no angle on an axis, or at extreme distances" {
  sizes = [0.0, -0.0, 1e-200, -1e-150, 2e-100, 1.0, -1.0, 1e100]
  position = vector(each(sizes), each(sizes), each(sizes))
  view = view_from(still, position)
  if not view.parallax.is_nan() { expect_unheld(view.direction) }
}

fn magnitude_at(position: Vector, luminosity: F64 = 1.0) -> F64 {
  apparent_magnitude(luminosity, view_from(still, position).parallax)
}

test "magnitudes follow the inverse square law" {
  expect magnitude_at(vector(0.01, 0.0, 0.0)).is_near(4.83, 1e-12)
  expect magnitude_at(vector(0.0, 1.0, 0.0)).is_near(14.83, 1e-12)
  expect magnitude_at(vector(0.0, 0.0, 1.0), 100.0).is_near(9.83, 1e-12)
  expect magnitude_at(vector(1.0, 0.0, 0.0), 0.0) == F64.infinity()
  expect magnitude_at(vector(1e100, 0.0, 0.0), 1e-300).is_near(1264.83, 1e-9)
}

test "Barnard's Star, at 1.828 pc and 90 km/s across the sky, moves 10.39 arcseconds a year" {
  view = view_from(still, vector(0.001828, 0.0, 0.0), vector(-110.0, 90.0, 0.0))
  expect view.motion_l.is_near(10_386.0, 1.0) and view.motion_b == 0.0
  expect view.radial_velocity.is_near(-110.0, 1e-12)
}

test "a star at the observer has no place on the sky" {
  view = view_from(vector(1.0, 2.0, 3.0), vector(1.0, 2.0, 3.0))
  expect view.distance == 0.0
    and apparent_magnitude(1.0, view.parallax).is_nan()
    and view.radial_velocity.is_nan()
}

// Moves a star on by `time` kpc for each km/s of its velocity relative to the observer.
fn view_after(place: [i8; 3], speeds: [i8; 3], time: F64) -> View {
  velocity = vector(F64(speeds[0]), F64(speeds[1]), F64(speeds[2]))
  position = vector(
    F64(place[0]) + (velocity.x - 10.0) * time,
    F64(place[1]) + (velocity.y - 20.0) * time,
    F64(place[2]) + (velocity.z + 5.0) * time,
  )
  observer = Observer(vector(3.5, -4.5, 0.5), vector(10.0, 20.0, -5.0))
  observer.view(Star { number: 1, position, velocity, luminosity: 1.0 })
}

test "motions are the rates at which the angles and the distance change" (
  place: [i8; 3],
  velocity: [i8; 3],
) {
  step = 1e-7
  years = step * 977_792_221.7  // The time that it takes to go `step` kpc at 1 km/s.
  now = view_after(place, velocity, 0.0)
  before = view_after(place, velocity, -step / 2.0)
  after = view_after(place, velocity, step / 2.0)
  (l_before, b_before) = before.direction.angles(0.0, 0.0)
  (l_after, b_after) = after.direction.angles(0.0, 0.0)
  l_change = (l_after - l_before + 180.0).floor_mod(360.0) - 180.0
  expect now.motion_l.is_near(l_change * now.direction.cos_b * 3.6e6 / years, 1e-5)
  expect now.motion_b.is_near((b_after - b_before) * 3.6e6 / years, 1e-5)
  expect now.radial_velocity.is_near((after.distance - before.distance) / step, 1e-5)
}

// Returns a vector of whole numbers and its length, which is whole too, both times 2^power.
fn exact_vector(parts: [i8; 4], power: Int) -> (Vector, F64) {
  (m, n, p, q) = (Int(parts[0]), Int(parts[1]), Int(parts[2]), Int(parts[3]))
  unit = 2.0.powi(power)
  sides = [m * m + n * n - p * p - q * q, 2 * (m * q + n * p), 2 * (n * q - m * p)]
  first = Sim.below(3)
  scaled = List.filled_by(3, k => F64(sides[(first + k) % 3]) * unit)
  (vector(scaled[0], scaled[1], scaled[2]), F64(m * m + n * n + p * p + q * q) * unit)
}

fn on_grid(steps: [i8; 3], offset: Vector = still) -> Vector {
  [x, y, z] = steps
  vector(F64(x) / 4.0 + offset.x, F64(y) / 4.0 + offset.y, F64(z) / 4.0 + offset.z)
}

test "a distance or a speed that a float can hold is exact, wherever the observer is" (
  place: [i8; 3],
  motion: [i8; 3],
  first: [i8; 4],
  second: [i8; 4],
) {
  (offset, distance) = exact_vector(first, Sim.below(60) - 30)
  (velocity, speed) = exact_vector(second, Sim.below(60) - 30)
  star = Star {
    number: 1,
    position: on_grid(place, offset),
    velocity: on_grid(motion, velocity),
    luminosity: 1.0,
  }

  view = Observer(on_grid(place), on_grid(motion)).view(star)
  expect (view.distance, view.speed) == (distance, speed)
}
