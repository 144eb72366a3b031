// Measures a block of stars: their places, brightnesses and motions, through the dust and with
// noise. The survey's limits aren't known here, so they can't change what's measured.
import math { pi }
import ./dust { Dust }
import ./noise { Noise, deviate, max_deviate }
import ./sky { Direction, Observer }
import ./stars { Block, Column, Count, Lane, LaneSet, Star, block_size, whole_vectors, zeros }

const radians_per_mas = pi / 648_000_000.0

// Standard deviations, which are the same for every star.
pub data Errors {
  position: F64,  // mas, along each axis
  parallax: F64,  // mas
  magnitude: F64,
  motion: F64,           // mas/yr, along each axis
  radial_velocity: F64,  // km/s
}
  where 0.0 <= magnitude <= stars.max_number  // Screening relies on this.

// The most that noise can move a star along each axis, in radians.
pub inline fn Errors.reach(self) -> F64 { @position * radians_per_mas * max_deviate }

pub data Scene { observer: Observer, dust: Dust, errors: Errors, seed: u64 }

// What the telescope reports of a star, with noise.
pub type Reading =
  | longitude
  | latitude
  | parallax
  | magnitude
  | motion_l
  | motion_b
  | radial_velocity

// What's really so, without noise. The report averages these.
pub type Truth =
  | distance
  | height
  | luminosity
  | magnitude
  | extinction
  | proper_motion
  | radial_velocity
  | speed

// What a star would look like with no noise, which is all that its readings are made from.
pub type Feature =
  | cos_l
  | sin_l
  | cos_b
  | sin_b
  | parallax
  | dust_free_magnitude
  | extinction
  | motion_l
  | motion_b
  | radial_velocity

pub const reading_count = 7
pub const truth_count = 8
const feature_count = 10

// A value that a star doesn't have isn't finite (see `sky.View`), here and below.
pub data Truths { count: Count = 0, columns: [Column; truth_count] = [zeros; truth_count] }

pub inline fn Truths.get(self, truth: Truth, lane: Lane) -> F64 { @columns[Int(truth)][lane] }

inline fn Truths.set(edit self, truth: Truth, lane: Lane, value: F64) {
  @columns[Int(truth)][lane] = value
}

// It isn't given the errors or the seed, so it can have no noise in it.
pub spec fn true_value(observer: Observer, dust: Dust, star: Star, truth: Truth) -> F64 {
  view = observer.view(star)
  extinction = dust.extinction(star.position.z, view.distance)
  match truth {
    :distance => view.distance
    :height => star.position.z.abs()
    :luminosity => star.luminosity
    :magnitude => sky.apparent_magnitude(star.luminosity, view.parallax) + extinction
    :extinction => extinction
    :proper_motion => view.proper_motion
    :radial_velocity => view.radial_velocity
    :speed => view.speed
  }
}

pub spec fn Truths.are_of(self, block: Block, observer: Observer, dust: Dust) -> Bool {
  @count == block.count and every lane in 0..block.count {
    every truth: Truth {
      identical(@get(truth, lane), true_value(observer, dust, block.star(lane), truth))
    }
  }
}

// One lane of `Sights`.
pub data Sight {
  number: u64,
  direction: Direction,
  parallax: F64,
  dust_free_magnitude: F64,
  extinction: F64,
  motion_l: F64,
  motion_b: F64,
  radial_velocity: F64,
}

pub spec fn sight_of(observer: Observer, dust: Dust, star: Star) -> Sight {
  opaque

  view = observer.view(star)
  Sight {
    number: star.number,
    direction: view.direction,
    parallax: view.parallax,
    dust_free_magnitude: sky.apparent_magnitude(star.luminosity, view.parallax),
    extinction: dust.extinction(star.position.z, view.distance),
    motion_l: view.motion_l,
    motion_b: view.motion_b,
    radial_velocity: view.radial_velocity,
  }
}

pub data Sights {
  count: Count = 0,
  numbers: [u64; block_size] = [0; block_size],
  features: [Column; feature_count] = [zeros; feature_count],
}

pub inline fn Sights.get(self, feature: Feature, lane: Lane) -> F64 {
  @features[Int(feature)][lane]
}

inline fn Sights.set(edit self, feature: Feature, lane: Lane, value: F64) {
  @features[Int(feature)][lane] = value
}

pub inline fn Sights.direction(self, lane: Lane) -> Direction {
  Direction {
    cos_l: @get(:cos_l, lane),
    sin_l: @get(:sin_l, lane),
    cos_b: @get(:cos_b, lane),
    sin_b: @get(:sin_b, lane),
  }
}

pub spec fn Sights.at(self, lane: Lane) -> Sight {
  Sight {
    number: @numbers[lane],
    direction: @direction(lane),
    parallax: @get(:parallax, lane),
    dust_free_magnitude: @get(:dust_free_magnitude, lane),
    extinction: @get(:extinction, lane),
    motion_l: @get(:motion_l, lane),
    motion_b: @get(:motion_b, lane),
    radial_velocity: @get(:radial_velocity, lane),
  }
}

// Replaces these with some of a block's stars, in order.
pub fn Sights.pick(edit self, all: Sights, chosen: [Lane]) {
  require chosen.size <= block_size

  claim @count == chosen.size
  claim every to, from in chosen { identical(@at(to), all.at(from)) }

  for to, from in chosen {
    @numbers[to] = all.numbers[from]
    for i in 0..feature_count { @features[i][to] = all.features[i][from] }
  }

  @count = chosen.size
}

// One lane of `Measurements`.
pub data Measurement {
  number: u64,
  longitude: F64,
  latitude: F64,
  parallax: F64,
  magnitude: F64,
  motion_l: F64,
  motion_b: F64,
  radial_velocity: F64,
  dust_free_magnitude: F64,
}

// Each reading's noise is its error times a deviate of the star's own number and the seed.
pub spec fn Scene.with_noise(self, star: Sight) -> Measurement {
  opaque

  (number, errors) = (star.number, @errors)
  along_l = errors.position * radians_per_mas * deviate(number, @seed, :along_l)
  along_b = errors.position * radians_per_mas * deviate(number, @seed, :along_b)
  dust_free_magnitude =
    star.dust_free_magnitude + errors.magnitude * deviate(number, @seed, :magnitude)
  (longitude, latitude) = star.direction.held_angles(along_l, along_b, errors.reach())
  Measurement {
    number,
    longitude,
    latitude,
    parallax: star.parallax + errors.parallax * deviate(number, @seed, :parallax),
    magnitude: dust_free_magnitude + star.extinction,
    motion_l: star.motion_l + errors.motion * deviate(number, @seed, :motion_l),
    motion_b: star.motion_b + errors.motion * deviate(number, @seed, :motion_b),
    radial_velocity: star.radial_velocity
      + errors.radial_velocity * deviate(number, @seed, :radial_velocity),
    dust_free_magnitude,
  }
}

// What the telescope would read of a star, whether or not the program has to work that out.
pub spec fn Scene.measurement(self, star: Star) -> Measurement {
  @with_noise(sight_of(@observer, @dust, star))
}

pub proof fn dust_never_brightens_a_star(scene: Scene, star: Star) {
  claim not (true_value(scene.observer, scene.dust, star, :extinction) < 0.0)
  claim not (true_value(scene.observer, scene.dust, star, :magnitude)
    < sight_of(scene.observer, scene.dust, star).dust_free_magnitude)
  claim not (scene.measurement(star).magnitude < scene.measurement(star).dust_free_magnitude)

  (sight, seen) = (sight_of(scene.observer, scene.dust, star), scene.measurement(star))
  unfold sight_of(scene.observer, scene.dust, star)
  unfold scene.with_noise(sight)
  adding_never_lessens(sight.dust_free_magnitude, sight.extinction)
  adding_never_lessens(seen.dust_free_magnitude, sight.extinction)
}

proof fn adding_never_lessens(magnitude: F64, extinction: F64) {
  require not (extinction < 0.0)

  claim not (magnitude + extinction < magnitude)
}

pub data Measurements {
  count: Count = 0,
  numbers: [u64; block_size] = [0; block_size],
  readings: [Column; reading_count] = [zeros; reading_count],
  dust_free_magnitudes: Column = zeros,  // What would be read if there were no dust.
}

pub inline fn Measurements.reading(self, reading: Reading, lane: Lane) -> F64 {
  @readings[Int(reading)][lane]
}

inline fn Measurements.set(edit self, reading: Reading, lane: Lane, value: F64) {
  @readings[Int(reading)][lane] = value
}

pub spec fn Measurements.at(self, lane: Lane) -> Measurement {
  Measurement {
    number: @numbers[lane],
    longitude: @reading(:longitude, lane),
    latitude: @reading(:latitude, lane),
    parallax: @reading(:parallax, lane),
    magnitude: @reading(:magnitude, lane),
    motion_l: @reading(:motion_l, lane),
    motion_b: @reading(:motion_b, lane),
    radial_velocity: @reading(:radial_velocity, lane),
    dust_free_magnitude: @dust_free_magnitudes[lane],
  }
}

// The first step, which has no noise. Both steps are several short loops, because the processor
// can't overlap the passes of a long one.
pub simd fn Scene.view(self, block: Block, edit sights: Sights, edit truths: Truths) {
  claim truths.are_of(block, @observer, @dust)
  claim sights.count == block.count
  claim every lane in 0..block.count {
    identical(sights.at(lane), sight_of(@observer, @dust, block.star(lane)))
  }

  (sights.count, sights.numbers, truths.count) = (block.count, block.numbers, block.count)
  lanes = whole_vectors(block.count)
  for lane in 0..lanes {
    invariant every i in 0..lane { @has_viewed(block, sights, truths, i, 1) }

    star = block.star(lane)
    view = @observer.view(star)
    sights.set(:cos_l, lane, view.direction.cos_l)
    sights.set(:sin_l, lane, view.direction.sin_l)
    sights.set(:cos_b, lane, view.direction.cos_b)
    sights.set(:sin_b, lane, view.direction.sin_b)
    sights.set(:parallax, lane, view.parallax)
    sights.set(:motion_l, lane, view.motion_l)
    sights.set(:motion_b, lane, view.motion_b)
    sights.set(:radial_velocity, lane, view.radial_velocity)
    truths.set(:distance, lane, view.distance)
    truths.set(:height, lane, star.position.z.abs())
    truths.set(:luminosity, lane, star.luminosity)
    truths.set(:proper_motion, lane, view.proper_motion)
    truths.set(:radial_velocity, lane, view.radial_velocity)
    truths.set(:speed, lane, view.speed)
  }

  for lane in 0..lanes {
    invariant every i in 0..lanes { @has_viewed(block, sights, truths, i, 1 + Int(i < lane)) }

    extinction = @dust.extinction(block.star(lane).position.z, truths.get(:distance, lane))
    sights.set(:extinction, lane, extinction)
    truths.set(:extinction, lane, extinction)
  }

  for lane in 0..lanes {
    invariant every i in 0..lanes { @has_viewed(block, sights, truths, i, 2 + Int(i < lane)) }

    magnitude = sky.apparent_magnitude(truths.get(:luminosity, lane), sights.get(:parallax, lane))
    sights.set(:dust_free_magnitude, lane, magnitude)
    truths.set(:magnitude, lane, magnitude + sights.get(:extinction, lane))
  }
}

// Whether these are what `view` makes of the block.
pub spec fn Scene.shows(self, block: Block, sights: Sights, truths: Truths) -> Bool {
  truths.are_of(block, @observer, @dust) and every lane in 0..block.count {
    identical(sights.at(lane), sight_of(@observer, @dust, block.star(lane)))
  }
}

// What a lane holds once it has been through this many of those loops.
spec fn Scene.has_viewed(
  self,
  block: Block,
  sights: Sights,
  truths: Truths,
  lane: Lane,
  loops: Int,
) -> Bool {
  star = block.star(lane)
  (held, sight) = (sights.at(lane), sight_of(@observer, @dust, star))
  extinction = if loops < 2 { held.extinction } else { sight.extinction }
  dust_free_magnitude = if loops < 3 { held.dust_free_magnitude } else { sight.dust_free_magnitude }
  identical(held, Sight { ..sight, extinction, dust_free_magnitude }) and every truth: Truth {
    (truth == :extinction and loops < 2)
      or (truth == :magnitude and loops < 3)
      or identical(truths.get(truth, lane), true_value(@observer, @dust, star, truth))
  }
}

// The second step, which adds the noise.
pub simd fn Scene.measure(self, sights: Sights, edit out: Measurements) {
  claim out.count == sights.count
  claim every lane in 0..sights.count { identical(out.at(lane), @with_noise(sights.at(lane))) }

  (out.count, out.numbers) = (sights.count, sights.numbers)
  lanes = whole_vectors(sights.count)
  noise = Noise.draw(sights.numbers, lanes, @seed)
  errors = @errors
  position_error = errors.position * radians_per_mas
  for lane in 0..lanes {
    invariant every i in 0..lane { @has_measured(sights, out, i, 1) }

    along_l = position_error * noise.get(:along_l, lane)
    along_b = position_error * noise.get(:along_b, lane)
    out.set(
      :longitude,
      lane,
      sights.direction(lane).held_angles(along_l, along_b, errors.reach()).0,
    )
  }

  for lane in 0..lanes {
    invariant every i in 0..lanes { @has_measured(sights, out, i, 1 + Int(i < lane)) }

    along_l = position_error * noise.get(:along_l, lane)
    along_b = position_error * noise.get(:along_b, lane)
    out.set(:latitude, lane, sights.direction(lane).held_angles(along_l, along_b, errors.reach()).1)
  }

  for lane in 0..lanes {
    invariant every i in 0..lanes { @has_measured(sights, out, i, 2 + Int(i < lane)) }

    dust_free =
      sights.get(:dust_free_magnitude, lane) + errors.magnitude * noise.get(:magnitude, lane)
    out.dust_free_magnitudes[lane] = dust_free
    out.set(:magnitude, lane, dust_free + sights.get(:extinction, lane))
    out.set(
      :parallax,
      lane,
      sights.get(:parallax, lane) + errors.parallax * noise.get(:parallax, lane),
    )
    out.set(
      :motion_l,
      lane,
      sights.get(:motion_l, lane) + errors.motion * noise.get(:motion_l, lane),
    )
    out.set(
      :motion_b,
      lane,
      sights.get(:motion_b, lane) + errors.motion * noise.get(:motion_b, lane),
    )
    velocity_noise = errors.radial_velocity * noise.get(:radial_velocity, lane)
    out.set(:radial_velocity, lane, sights.get(:radial_velocity, lane) + velocity_noise)
  }
}

// What a lane holds once it has been through this many of those loops.
spec fn Scene.has_measured(
  self,
  sights: Sights,
  out: Measurements,
  lane: Lane,
  loops: Int,
) -> Bool {
  (held, star) = (out.at(lane), @with_noise(sights.at(lane)))
  identical(held.longitude, star.longitude)
    and (loops < 2 or identical(held.latitude, star.latitude))
    and (loops < 3 or identical(held, star))
}
