// Star numbers with the largest noise there is. Only one star in two billion has it, so no random
// test would meet one. These are found by running the noise's hash backward.
import splitmix

// Its magnitude is read 6.66 errors too bright, or that much too faint.
pub fn in_magnitude(seed: u64, is_brighter: Bool) -> u64 {
  number_for(seed, 1, if is_brighter { 1 << 31 } else { 0 })
}

// Its place is read 6.66 errors away. A `bearing` of 0 is toward greater longitude, and 2^30 is
// toward greater latitude.
pub fn in_position(seed: u64, bearing: u32) -> u64 { number_for(seed, 0, bearing) }

// A pair of deviates has its greatest radius when the high half of its word is 0. The low half is
// its angle.
fn number_for(seed: u64, pair: u64, angle: u32) -> u64 {
  start = unmix(u64(angle)) -% (pair + 1) *% splitmix.increment
  unmix(start) ^ splitmix.mix(seed +% splitmix.increment)
}

fn unmix(mixed: u64) -> u64 {
  unshift(unshift(unshift(mixed, 31) *% 0x3196_42b2_d24d_8ec3, 27) *% 0x96de_1b17_3f11_9089, 30)
}

// Undoes `n ^ (n >> bits)`, for 22 to 31 bits.
fn unshift(n: u64, bits: Int) -> u64 { n ^ (n >> bits) ^ (n >> (2 * bits)) }

test "the noise's hash runs backward" (n: u64) { expect unmix(splitmix.mix(n)) == n }
