// Measures a block of stars: their places, brightnesses and motions, through the dust and with
// noise. The survey's limits aren't known here, so they can't change what's measured.
import math { pi }
import ./dust { Dust }
import ./noise { Noise }
import ./sky { Observer }
import ./stars { Block, Column, Count, Lane, zeros }

const radians_per_mas = pi / 648_000_000.0

// Standard deviations, which are the same for every star.
pub data Errors {
  position: F64,  // mas, along each axis
  parallax: F64,  // mas
  magnitude: F64,
  motion: F64,           // mas/yr, along each axis
  radial_velocity: F64,  // km/s
}

pub data Scene { observer: Observer, dust: Dust, errors: Errors, seed: u64 }

// What the telescope reports of a star, with noise.
pub type Reading =
  | longitude
  | latitude
  | parallax
  | magnitude
  | motion_l
  | motion_b
  | radial_velocity

// What's really so, without noise. The report averages these.
pub type Truth =
  | distance
  | height
  | luminosity
  | magnitude
  | extinction
  | proper_motion
  | radial_velocity
  | speed

pub const reading_count = 7
pub const truth_count = 8

// A value that a star doesn't have isn't finite (see `sky.View`).
pub data Measurements {
  count: Count = 0,
  readings: [Column; reading_count] = [zeros; reading_count],
  dust_free_magnitudes: Column = zeros,  // What would be read if there were no dust.
  truths: [Column; truth_count] = [zeros; truth_count],
}

pub inline fn Measurements.reading(self, reading: Reading, lane: Lane) -> F64 {
  @readings[Int(reading)][lane]
}

pub inline fn Measurements.truth(self, truth: Truth, lane: Lane) -> F64 {
  @truths[Int(truth)][lane]
}

inline fn Measurements.set_reading(edit self, reading: Reading, lane: Lane, value: F64) {
  @readings[Int(reading)][lane] = value
}

inline fn Measurements.set_truth(edit self, truth: Truth, lane: Lane, value: F64) {
  @truths[Int(truth)][lane] = value
}

pub simd fn Scene.measure(self, block: Block) -> Measurements {
  noise = Noise.draw(block.numbers, block.count, @seed)
  errors = @errors
  position_error = errors.position * radians_per_mas
  var out = Measurements { count: block.count }
  for lane in 0..block.count {
    star = block.star(lane)
    view = @observer.view(star)
    extinction = @dust.extinction(star.position.z, view.distance)
    out.set_truth(:distance, lane, view.distance)
    out.set_truth(:height, lane, star.position.z.abs())
    out.set_truth(:luminosity, lane, star.luminosity)
    out.set_truth(:magnitude, lane, view.magnitude + extinction)
    out.set_truth(:extinction, lane, extinction)
    out.set_truth(:proper_motion, lane, view.proper_motion)
    out.set_truth(:radial_velocity, lane, view.radial_velocity)
    out.set_truth(:speed, lane, view.speed)

    (longitude, latitude) = view.direction.angles(
      position_error * noise.get(:along_l, lane),
      position_error * noise.get(:along_b, lane),
    )
    dust_free = view.magnitude + errors.magnitude * noise.get(:magnitude, lane)
    out.dust_free_magnitudes[lane] = dust_free
    out.set_reading(:longitude, lane, longitude)
    out.set_reading(:latitude, lane, latitude)
    out.set_reading(:parallax, lane, view.parallax + errors.parallax * noise.get(:parallax, lane))
    out.set_reading(:magnitude, lane, dust_free + extinction)
    out.set_reading(:motion_l, lane, view.motion_l + errors.motion * noise.get(:motion_l, lane))
    out.set_reading(:motion_b, lane, view.motion_b + errors.motion * noise.get(:motion_b, lane))
    velocity_noise = errors.radial_velocity * noise.get(:radial_velocity, lane)
    out.set_reading(:radial_velocity, lane, view.radial_velocity + velocity_noise)
  }

  out
}
