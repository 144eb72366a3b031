// Repeatable measurement noise. There's no generator whose state passes from star to star: each
// star's noise is a hash of its number and the seed, so stars can be observed in any order.
import math { tau }
import splitmix
import ./stars { Count, Lane, block_size }

// Each channel has its own standard normal deviate for each star. Reordering them would change
// every catalog.
pub type Channel = along_l | along_b | magnitude | parallax | motion_l | motion_b | radial_velocity

// Deviates are made two at a time.
const pair_count = 4

// Single precision is ample for noise, and puts twice as many stars in a vector.
pub type Noise { deviates: [[F32; block_size]; 2 * pair_count] }

pub simd fn Noise.draw(numbers: [u64; block_size], count: Count, seed: u64) -> Noise {
  // The seed is scrambled first, or nearby seeds would give the same noise to nearby stars.
  key = splitmix.mix(seed +% splitmix.increment)
  var states = [u64(0); block_size]
  for lane in 0..count { states[lane] = splitmix.mix(numbers[lane] ^ key) }

  var deviates = [[F32(0); block_size]; 2 * pair_count]
  var highs = [u32(0); block_size], lows = [u32(0); block_size]
  for pair in 0..pair_count {
    for lane in 0..count {
      states[lane] +%= splitmix.increment
      bits = splitmix.mix(states[lane])
      (highs[lane], lows[lane]) = (u32(bits >> 32), u32.wrap(bits))
    }

    deviates.edit_two(2 * pair, 2 * pair + 1, (edit first, edit second) => {
      for lane in 0..count {
        (first[lane], second[lane]) = normal_pair(highs[lane], lows[lane])
      }
    })
  }

  Noise { deviates }
}

pub inline fn Noise.get(self, channel: Channel, lane: Lane) -> F64 {
  F64(@deviates[Int(channel)][lane])
}

// The Box-Muller transform. Its first uniform number is never 0, so a deviate is at most 6.7.
inline fn normal_pair(high: u32, low: u32) -> (F32, F32) {
  uniform = (F32(i32(high >> 1)) + 0.5) * (1.0 / 2_147_483_648.0)
  radius = (-2.0 * uniform.ln()).sqrt()
  angle = F32(i32.wrap(low)) * F32(tau / 4_294_967_296.0)
  (radius * angle.cos(), radius * angle.sin())
}
