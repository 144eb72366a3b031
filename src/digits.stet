// Spells a block's numbers in decimal, with a number in each vector lane. Text is held in words,
// with its first byte lowest, and can be followed there by anything.
import ./stars { Column, Count, Lane, block_size, whole_vectors }
import ./words { Words, ascii_zeros, no_words, shift_down, shift_up, words_of }

type TextSize = u64 where it <= 10

// Up to eight bytes of text for each lane.
pub data ShortTexts {
  words: [u64; block_size] = [0; block_size],
  sizes: [TextSize; block_size] = [0; block_size],
}

pub inline fn ShortTexts.size(self, lane: Lane) -> Size { Int(@sizes[lane]) }

// A number such as -12.345678 is a head that ends at its first decimal place, and a tail of the
// other places.
pub data Decimals { heads: ShortTexts = ShortTexts {}, tails: [u64; block_size] = [0; block_size] }

pub type Places = Int where 1 <= it <= 9

pub const powers_of_ten: [Int; 10] = [
  1, 10, 100, 1000, 10_000, 100_000, 1_000_000, 10_000_000, 100_000_000, 1_000_000_000,
]

// A number has to be smaller than this in size for its head to fit in a word.
pub const max_decimal = 9999.0

// Spells each value, after a comma if that's asked for. A lane whose value isn't below
// `max_decimal` gets nonsense.
pub simd fn Decimals.spell(
  edit self,
  values: Column,
  count: Count,
  places: Places,
  after_comma: Bool,
) {
  (scale, tail_scale) = (F64(powers_of_ten[places]), F64(powers_of_ten[places - 1]))
  (per_tail_scale, padding) = (1.0 / tail_scale, F64(powers_of_ten[9 - places]))
  lanes = whole_vectors(count)

  // In one loop, these steps would be too long a chain for the processor to overlap.
  for lane in 0..lanes {
    units = (values[lane].abs() * scale + 0.5).floor()
    tenths = ((units + 0.5) * per_tail_scale).floor()
    @heads.words[lane] = small_whole(tenths)
    @tails[lane] = small_whole((-tenths).mul_add(tail_scale, units) * padding)
  }

  to_digits(edit @heads.words, count)
  to_digits(edit @tails, count)

  // What goes before the digits of a number, and of a negative one.
  front: u64 = if after_comma { ',' } else { 0 }
  front_size = u64(Int(after_comma))
  signed_front = shift_up('-', 8 * front_size) | front
  for lane in 0..lanes {
    // 000wwwwd becomes 00wwww.d, and then loses the zeros in front.
    digits = @heads.words[lane]
    whole = (digits >> 8) & 0xffff_ffff_0000
    unused = leading_zero_bits(whole | (1 << 40))
    text = shift_down(whole | (digits & 0xff00_0000_0000_0000) | 0x302e_3030_3030_3030, unused)

    // What rounds to 0 has no sign.
    is_negative = 0.5 - values[lane] * scale >= 1.0
    @heads.words[lane] = if is_negative {
      shift_up(text, 8 * front_size + 8) | signed_front
    } else {
      shift_up(text, 8 * front_size) | front
    }

    @heads.sizes[lane] = (if is_negative { front_size + 9 } else { front_size + 8 }) - (unused >> 3)
    @tails[lane] |= ascii_zeros
  }
}

// Spells each number as three parts, of which the first two may be empty.
pub simd fn spell_wholes(numbers: [u64; block_size], count: Count, edit parts: [ShortTexts; 3]) {
  lanes = whole_vectors(count)
  for lane in 0..lanes {
    // Vectors can't divide, so this guesses the quotient in floats. It may be one too small.
    number = numbers[lane]
    guess = small_whole((F64(Int(number >> 12)) * 0.00004095999999999).floor())
    rest = number -% guess *% 100_000_000
    upper = if rest >= 100_000_000 { guess + 1 } else { guess }
    high = small_whole(((F64(Int(upper)) + 0.5) * 1e-8).floor())
    parts[0].words[lane] = high
    parts[1].words[lane] = upper -% (high & 0xffff) * 100_000_000
    parts[2].words[lane] = if rest >= 100_000_000 { rest - 100_000_000 } else { rest }
  }

  for i in 0..3 { to_digits(edit parts[i].words, count) }
  for lane in 0..lanes {
    (high, middle, low) = (parts[0].words[lane], parts[1].words[lane], parts[2].words[lane])
    parts[0].set(lane, high, leading_zero_bits(high))
    parts[1].set(lane, middle, if high == 0 { leading_zero_bits(middle) } else { 0 })
    parts[2].set(lane, low, if high | middle == 0 { leading_zero_bits(low | (1 << 56)) } else { 0 })
  }
}

inline fn ShortTexts.set(edit self, lane: Size, digits: u64, unused_bits: u64) {
  @words[lane] = shift_down(digits | ascii_zeros, unused_bits)
  @sizes[lane] = 8 - (unused_bits >> 3)
}

// Eight times the number of zeros that these digits start with.
inline fn leading_zero_bits(digits: u64) -> u64 { u64(digits.trailing_zeros()) >> 3 << 3 }

// Converts a whole number from 0 up to 2^52, which adding 2^52 leaves in a float's low bits.
inline fn small_whole(value: F64) -> u64 {
  (value + 4_503_599_627_370_496.0).bits() & ((1 << 52) - 1)
}

// Replaces each number with its digits.
inline fn to_digits(edit numbers: [u64; block_size], count: Count) {
  for group in 0..(count + 7) / 8 {
    var row = no_words
    for k in 0..8 { row[k] = numbers[8 * group + k] }
    digits = spell_eight_digits(row)
    for k in 0..8 { numbers[8 * group + k] = digits[k] }
  }
}

// The values of the eight digits of each number below 1e8. Each step divides by multiplying.
inline fn spell_eight_digits(numbers: Words) -> Words {
  var halves = no_words, eighths = [u16(0); 32]
  for k in 0..8 {
    // This leaves the quotient by 10,000 in the low half, and the remainder in the high one.
    upper = ((numbers[k] & 0xffff_ffff) * 109_951_163) >> 40
    halves[k] = (numbers[k] -% upper * 10_000).rotate_left(32) | upper
  }

  var fours = [u16(0); 32], hundreds = [u16(0); 32], pairs = [u16(0); 32]
  for k in 0..32 { fours[k] = u16.wrap(halves[k / 4] >> (16 * (k % 4))) }
  for k in 0..32 { hundreds[k] = u16((u32(fours[k]) * 5243) >> 16) >> 3 }
  for k in 0..32 { pairs[k] = fours[k] -% hundreds[k] *% 100 }
  (upper, lower) = (joined(hundreds), joined(pairs))
  var both = no_words
  for k in 0..8 { both[k] = upper[k] | (lower[k] <<% 16) }
  for k in 0..32 {
    pair = u16.wrap(both[k / 4] >> (16 * (k % 4)))
    tens = u16((u32(pair) * 6554) >> 16)
    eighths[k] = (pair <<% 8) -% tens *% 2559
  }

  joined(eighths)
}

inline fn joined(halves: [u16; 32]) -> Words {
  var bytes = [u8(0); 64]
  for k in 0..32 { bytes.store_le16(2 * k, halves[k]) }
  words_of(bytes)
}
