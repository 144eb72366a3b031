// Repeatable measurement noise. There's no generator whose state passes from star to star: each
// star's noise is a hash of its number and the seed, so stars can be observed in any order.
import math { tau }
import splitmix
import ./stars { Count, Lane, block_size }

// Each channel has its own standard normal deviate for each star. Reordering them would change
// every catalog.
pub type Channel = along_l | along_b | magnitude | parallax | motion_l | motion_b | radial_velocity

// No deviate is larger than this in size.
pub const max_deviate = 6.7

// Deviates are made two at a time.
const pair_count = 4

// Single precision is ample for noise, and puts twice as many stars in a vector.
type Pair { first: [F32; block_size], second: [F32; block_size] }

inline fn Pair.at(self, lane: Lane) -> (F32, F32) { (@first[lane], @second[lane]) }

pub type Noise { pairs: [Pair; pair_count] }

pub simd fn Noise.draw(numbers: [u64; block_size], count: Count, seed: u64) -> Noise {
  // A lane's noise comes from its own star's number and the seed, and nothing else.
  claim every pair in 0..pair_count { is_drawn(result.pairs[pair], numbers, count, seed, pair) }
  claim every lane in 0..count {
    every channel: Channel {
      identical(result.get(channel, lane), deviate(numbers[lane], seed, channel))
    }
  }

  var starts = [u64(0); block_size]
  for lane in 0..count { starts[lane] = sequence_start(numbers[lane], seed) }
  var noise = Noise {
    pairs: [Pair { first: [0.0; block_size], second: [0.0; block_size] }; pair_count],
  }

  for pair in 0..pair_count { noise.pairs[pair].draw(starts, count, pair) }
  noise
}

// A star's deviate in one channel.
pub spec fn deviate(number: u64, seed: u64, channel: Channel) -> F64 {
  opaque

  claim -max_deviate <= result <= max_deviate

  (first, second) = star_pair(number, seed, Int(channel) / 2)
  capped(F64(if Int(channel) % 2 == 0 { first } else { second }))
}

spec fn is_drawn(
  drawn: Pair,
  numbers: [u64; block_size],
  count: Count,
  seed: u64,
  pair: Size,
) -> Bool {
  every lane in 0..count {
    identical(drawn.at(lane), star_pair(numbers[lane], seed, pair))
  }
}

// This is `normal_pair` in three short loops, whose passes the processor can overlap.
simd fn Pair.draw(edit self, starts: [u64; block_size], count: Count, pair: Size) {
  claim every lane in 0..count {
    identical(@at(lane), normal_pair(sequence_word(starts[lane], pair)))
  }

  for lane in 0..count {
    bits = sequence_word(starts[lane], pair)
    (@first[lane], @second[lane]) = (uniform_of(bits), angle_of(bits))
  }

  for lane in 0..count {
    invariant every done in 0..lane { identical(@at(done), polar_pair(starts[done], pair)) }
    invariant every left in lane..count { identical(@at(left), uniform_pair(starts[left], pair)) }

    @first[lane] = radius_of(@first[lane])
  }

  for lane in 0..count {
    invariant every done in 0..lane {
      identical(@at(done), normal_pair(sequence_word(starts[done], pair)))
    }

    (@first[lane], @second[lane]) = point_at(@first[lane], @second[lane])
  }
}

// What a lane holds after the first of those loops, and after the second.
spec fn uniform_pair(start: u64, pair: Size) -> (F32, F32) {
  (uniform_of(sequence_word(start, pair)), angle_of(sequence_word(start, pair)))
}

spec fn polar_pair(start: u64, pair: Size) -> (F32, F32) {
  (radius_of(uniform_pair(start, pair).0), uniform_pair(start, pair).1)
}

spec fn star_pair(number: u64, seed: u64, pair: Size) -> (F32, F32) {
  normal_pair(sequence_word(sequence_start(number, seed), pair))
}

// Each star has a SplitMix sequence of its own, with a word for each pair. The seed is scrambled
// first, or nearby seeds would give the same noise to nearby stars.
inline fn sequence_start(number: u64, seed: u64) -> u64 {
  splitmix.mix(number ^ splitmix.mix(seed +% splitmix.increment))
}

inline fn sequence_word(start: u64, pair: Size) -> u64 {
  splitmix.mix(start +% u64(pair + 1) *% splitmix.increment)
}

pub inline fn Noise.get(self, channel: Channel, lane: Lane) -> F64 {
  (first, second) = @pairs[Int(channel) / 2].at(lane)
  capped(F64(if Int(channel) % 2 == 0 { first } else { second }))
}

// The transform's largest deviate is 6.66, so this changes none. It makes the bound hold without
// relying on `ln`, `sin` and `cos`, which a proof can't see into.
inline fn capped(value: F64) -> F64 {
  raised = if value > -max_deviate { value } else { -max_deviate }
  if raised < max_deviate { raised } else { max_deviate }
}

// The Box-Muller transform. Its first uniform number is never 0, which bounds the deviates.
fn normal_pair(bits: u64) -> (F32, F32) { point_at(radius_of(uniform_of(bits)), angle_of(bits)) }

inline fn uniform_of(bits: u64) -> F32 { (F32(i32(bits >> 33)) + 0.5) * (1.0 / 2_147_483_648.0) }

inline fn angle_of(bits: u64) -> F32 { F32(i32.wrap(bits)) * F32(tau / 4_294_967_296.0) }

inline fn radius_of(uniform: F32) -> F32 { (-2.0 * uniform.ln()).sqrt() }

inline fn point_at(radius: F32, angle: F32) -> (F32, F32) {
  (radius * angle.cos(), radius * angle.sin())
}
