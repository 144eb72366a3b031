import math
import ./outliers

fn deviates_at(noise: Noise, lane: Lane) -> List<F64> {
  Channel.all.map(channel => noise.get(channel, lane))
}

fn alone(number: u64, seed: u64) -> List<F64> {
  deviates_at(Noise.draw([number; block_size], 1, seed), 0)
}

test "a star's noise is the same in any lane, beside any other stars" (
  number: u64,
  seed: u64,
  lane: Lane,
  other: u64,
) {
  var numbers = [u64(0); block_size]
  for i in 0..block_size { numbers[i] = other +% u64(i) }
  numbers[lane] = number
  expect deviates_at(Noise.draw(numbers, block_size, seed), lane) == alone(number, seed)
}

test "another seed or number gives other noise" (number: u64, seed: u64) {
  expect alone(number, seed) != alone(number +% 1, seed)
  expect alone(number, seed) != alone(number, seed +% 1)
  expect alone(number +% 1, seed) != alone(number, seed +% 1)
}

test "the ends of the hash's range give finite deviates" {
  (high, low) = (each(u32(0), u32.max_value()), each(u32(0), 1 << 31, u32.max_value()))
  (first, second) = normal_pair((u64(high) << 32) | u64(low))
  expect first.abs() <= F32(max_deviate) and second.abs() <= F32(max_deviate)
}

test "the cap changes no deviate" (bits: u64) {
  for zeros in 0..=32 {
    (first, second) = normal_pair((bits >> 32 >> zeros << 32) | (bits & 0xffff_ffff))
    expect capped(first) == first and capped(second) == second
  }
}

test "the outliers have the largest noise there is" (seed: u64, bearing: u32) {
  largest = (64.0 * 2.0.ln()).sqrt()
  expect alone(outliers.in_magnitude(seed, true), seed)[2].is_near(-largest, 1e-5)
  expect alone(outliers.in_magnitude(seed, false), seed)[2].is_near(largest, 1e-5)
  moved = alone(outliers.in_position(seed, bearing), seed)
  expect moved[0].hypot(moved[1]).is_near(largest, 1e-5)
}

test "the channels are standard normal, and independent of each other and of the next star" {
  var rows = List<List<F64>>(), numbers = [u64(0); block_size]
  for block in 0..160 {
    for lane in 0..block_size { numbers[lane] = u64(block * block_size + lane) }
    noise = Noise.draw(numbers, block_size, 0)
    for lane in 0..block_size { rows.push(deviates_at(noise, lane)) }
  }

  // Each tolerance is at least four standard errors.
  n = F64(rows.size)
  for a in 0..Channel.all.size {
    expect (math.sum_of(rows, row => row[a]) / n).is_near(0.0, 0.03)
    expect (F64(rows.count(row => row[a].abs() > 2.0)) / n).is_near(0.0455, 0.006)
    for b in 0..Channel.all.size {
      covariance = math.sum_of(rows, row => row[a] * row[b]) / n
      expect covariance.is_near(if a == b { 1.0 } else { 0.0 }, 0.04)
      with_next = math.sum_of_pairs(rows[1..], rows[..rows.size - 1], (x, y) => x[a] * y[b]) / n
      expect with_next.is_near(0.0, 0.03)
    }
  }
}

// These values were worked out separately, in double precision.
test "a seed keeps giving the same noise" {
  expected = [0.523779, 0.064935, -0.694116, 0.564779, -1.052976, 1.037243, -1.055323]
  for i, deviate in alone(42, 7) { expect deviate.is_near(expected[i], 1e-5) }
}
