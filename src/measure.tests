import ./model { Sample, Setup, block_of }
import ./outliers
import ./stars { Star, Vector }

fn scene_of(setup: Setup) -> Scene {
  [position, parallax, magnitude, motion, radial_velocity] = setup.errors
  Scene {
    observer: Observer(setup.position, setup.velocity),
    dust: Dust(setup.dust, setup.dust_height, setup.position.z),
    errors: Errors { position, parallax, magnitude, motion, radial_velocity },
    seed: setup.seed,
  }
}

fn measure_all(setup: Setup, galaxy: [Star]) -> (Measurements, Truths) {
  var sights = Sights {}, truths = Truths {}, measured = Measurements {}
  scene_of(setup).view(block_of(galaxy), edit sights, edit truths)
  scene_of(setup).measure(sights, edit measured)
  (measured, truths)
}

// The observer is off the samples' grid, since the model can't handle a pole or a level line.
fn setup_with(seed: u64) -> Setup {
  Setup {
    position: Vector { x: -2.03, y: 1.01, z: 0.09 },
    velocity: Vector { x: 11.0, y: 245.0, z: 7.0 },
    dust: 1.3,
    dust_height: 0.2,
    errors: [0.5, 0.2, 0.05, 0.3, 2.0],
    seed,
  }
}

expect Reading.all.size == reading_count and Truth.all.size == truth_count
expect Feature.all.size == feature_count
expect stars.Property.all.size == stars.property_count

test "every measurement matches the plain model's" (samples: List<Sample>, first: u32, seed: u64) {
  setup = setup_with(seed)
  count = min(samples.size, stars.block_size)
  galaxy = List.filled_by(count, i => samples[i].star(u64(first) + u64(i)))
  (measured, truths) = measure_all(setup, galaxy)
  expect measured.count == count
  for lane, star in galaxy {
    seen = model.observe(setup, star)
    expect measured.dust_free_magnitudes[lane].is_near(seen.dust_free_magnitude, 1e-10)
    for i, value in seen.readings { expect measured.readings[i][lane].is_near(value, 1e-10) }
    for i, value in seen.truths { expect truths.columns[i][lane].is_near(value, 1e-10) }
  }
}

test "the largest noise moves a star all the way" (sample: Sample, seed: u64, bearing: u8) {
  error = each(0.1, 1e5, 1e7)
  star = sample.star(outliers.in_position(seed, u32(bearing) << 24))
  setup = Setup { ..setup_with(seed), errors: [error; 5] }
  (measured, _) = measure_all(setup, [star])
  drawn = Noise.draw([star.number; block_size], 1, seed)
  step = error * radians_per_mas
  expect (measured.reading(:longitude, 0), measured.reading(:latitude, 0))
    == scene_of(setup).observer
      .view(star).direction
      .angles(step * drawn.get(:along_l, 0), step * drawn.get(:along_b, 0))
}

test "the most extreme numbers that are allowed give finite measurements" {
  (here, offset) = (each(0.0, -1e100), each(1e-100, 1.0, 1e100))
  setup = Setup {
    position: Vector { x: here, y: 0.0, z: here },
    velocity: Vector { x: -1e100, y: -1e100, z: 1e100 },
    dust: 1e100,
    dust_height: each(1e-100, 1e100),
    errors: [1e100; 5],
    seed: 0,
  }

  star = Star {
    number: 1,
    position: Vector { x: offset, y: offset, z: offset },
    velocity: Vector { x: 1e100, y: 1e100, z: -1e100 },
    luminosity: each(5e-324, 1e100),
  }

  (measured, truths) = measure_all(setup, [star])
  expect Reading.all.all(reading => measured.reading(reading, 0).is_finite())
  expect Truth.all.all(truth => truths.get(truth, 0).abs() < 1e210)
}
