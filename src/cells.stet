// The fast way through CSV: find all the delimiters with vectors, and then read each number eight
// digits at a time. With its ends known, no cell has to wait for the one before it.
import masks

// Returns the position of every comma, newline and quote.
pub simd fn delimiters(text: [u8]) -> List<Size> {
  var found = List<Size>(), at: Size = 0
  found.reserve(text.size / 8)
  while at + 64 <= text.size {
    var mask = masks.bitmask_x64(k => is_delimiter(text[at + k]))
    while mask != 0 {
      found.push(at + masks.first_set_bit(mask))
      mask = masks.clear_first_set_bit(mask)
    }

    at += 64
  }

  for i in at..text.size {
    if is_delimiter(text[i]) { found.push(i) }
  }

  found
}

inline fn is_delimiter(byte: u8) -> Bool { (byte == ',') | (byte == '\n') | (byte == '"') }

// Returns what `text[start..end].trim().to_float()` would.
pub inline fn number(text: [u8], start: Size, end: Size) -> F64? {
  require start <= end <= text.size

  short_decimal(text, start, end) else text[start..end].trim().to_float()
}

const ascii_zeros: u64 = 0x3030_3030_3030_3030

const powers_of_ten: [Int; 9] = [
  1, 10, 100, 1000, 10_000, 100_000, 1_000_000, 10_000_000, 100_000_000,
]

// Reads a number such as -12.345, with 1 to 7 digits before its point and 1 to 8 after it. It gives
// up on any other, and near the ends of the text, where its loads wouldn't fit.
inline fn short_decimal(text: [u8], start: Size, end: Size) -> F64? {
  require start <= end <= text.size

  if end < 8 or start + 9 > text.size { return none }
  is_negative = text[start] == '-'
  first = start + Int(is_negative)
  head = text.load_le64(first) ^ ascii_zeros
  whole_size = non_digits(head).trailing_zeros() >> 3
  places = end - first - whole_size - 1
  if not (1 <= whole_size <= 7 and 1 <= places <= 8 and text[first + whole_size] == '.') {
    return none
  }

  unused_bits = 64 - 8 * places
  tail = ((text.load_le64(end - 8) ^ ascii_zeros) >> unused_bits) <<% unused_bits
  if non_digits(tail) != 0 { return none }

  // Both sides of the division are exact floats, so it gives the nearest one to the decimal.
  scale = powers_of_ten[places]
  units = eight_digits(head <<% (64 - 8 * whole_size)) * scale + eight_digits(tail)
  F64(units) / F64(scale) * F64(1 - 2 * Int(is_negative))
}

// Sets the top bit of each byte that's above 9.
inline fn non_digits(word: u64) -> u64 {
  (((word & 0x7f7f_7f7f_7f7f_7f7f) +% 0x7676_7676_7676_7676) | word) & 0x8080_8080_8080_8080
}

// The value of eight digits, with the most significant in the lowest byte.
inline fn eight_digits(word: u64) -> Int {
  pairs = ((word *% 2561) >> 8) & 0x00ff_00ff_00ff_00ff
  fours = ((pairs *% 6_553_601) >> 16) & 0x0000_ffff_0000_ffff
  Int((fours *% 42_949_672_960_001) >> 32)
}
