// Reads a column of numbers, with a cell in each vector lane. It gives exactly what the library
// would, and leaves any cell that it isn't sure of for the caller to pass to the library.
//
// A lane's faults are gathered in a word, which is 0 if it has none. What's worked out for a lane
// with a fault is never used, so the arithmetic here wraps.
import ./rows { Rows }
import ./stars { Column, Count, LaneSet, block_size }
import ./words { Words, ascii_zeros, bytes_of, no_words, shift_down, shift_up, words_of }

// Copies of a column's cells, side by side. A cell that couldn't be copied is filled with `junk`.
pub type Cells {
  bytes: [u8; 32 * block_size] = [0; 32 * block_size],
  tails: [u32; block_size] = [0; block_size],  // each cell's last four bytes
  // These pass from one loop to the next.
  digits: [[u64; block_size]; 3] = [[0; block_size]; 3],
  scales: [u64; block_size] = [0; block_size],
  leading: Column = [0.0; block_size],
  last: Column = [0.0; block_size],
}

const junk: u8 = '?'

pub fn Cells.new() -> Cells { Cells {} }

// Returns the lanes that it didn't read, or whose numbers are below `least`.
pub fn Cells.read_numbers(
  edit self,
  text: [u8],
  edit rows: Rows,
  is_last: Bool,
  least: F64,
  edit values: Column,
) -> LaneSet {
  // The first cell is a good guide to the rest.
  if rows.rest(text, 0)?.first() == ' ' { rows.skip_spaces(text) }
  if looks_short(rows.rest(text, 0) else "") {
    @copy_short(text, edit rows, is_last)
    @read_short(rows, edit values)
    unread = lanes_below(values, rows.count, least)
    if unread.size() <= 8 { return unread }
  }

  @copy_long(text, edit rows, is_last)
  @read_long(rows, edit values)
  lanes_below(values, rows.count, least)
}

// Returns the lanes that it didn't read.
pub fn Cells.read_ids(
  edit self,
  text: [u8],
  edit rows: Rows,
  is_last: Bool,
  edit ids: [u64; block_size],
) -> LaneSet {
  @copy_ends(text, edit rows, is_last)
  @read_whole(rows, edit ids)
}

fn looks_short(rest: [u8]) -> Bool {
  size = rest.first_items(16).find_or_end(',')
  size <= 14 and not (size > 4 and rest[size - 4] > '9')
}

// Copies the 16 bytes at the start of each cell.
simd fn Cells.copy_short(edit self, text: [u8], edit rows: Rows, is_last: Bool) {
  rows.each_cell(text, is_last, 0, (lane, around, _) => {
    edit slot = @bytes[16 * lane..16 * lane + 16]
    if around is some(window) { slot.copy_from(window[..16]) } else { slot.fill(junk) }
  })
}

// Copies the 32 bytes at the start of each cell, and its tail.
simd fn Cells.copy_long(edit self, text: [u8], edit rows: Rows, is_last: Bool) {
  rows.each_cell(text, is_last, 4, (lane, around, size) => {
    edit slot = @bytes[32 * lane..32 * lane + 32]
    if around is some(window) {
      slot.copy_from(window[4..])
      @tails[lane] = window.load_le32(size)
    } else {
      slot.fill(junk)
    }
  })
}

// Copies the 32 bytes at the end of each cell.
simd fn Cells.copy_ends(edit self, text: [u8], edit rows: Rows, is_last: Bool) {
  rows.each_cell(text, is_last, 32, (lane, around, size) => {
    edit slot = @bytes[32 * lane..32 * lane + 32]
    if around is some(window) { slot.copy_from(window[size..size + 32]) } else { slot.fill(junk) }
  })
}

// A NaN is below everything.
simd fn lanes_below(values: Column, count: Count, least: F64) -> LaneSet {
  LaneSet.of(count, lane => not (values[lane] >= least))
}

// Returns the first and second words of a group of eight 16-byte cells.
inline fn Cells.word_pairs(self, group: Size) -> (Words, Words) {
  unzip(@words(128 * group), @words(128 * group + 64))
}

// The same for the four words of 32-byte cells.
inline fn Cells.word_quads(self, group: Size) -> [Words; 4] {
  (even, odd) = @word_pairs(2 * group)
  (later_even, later_odd) = @word_pairs(2 * group + 1)
  (first, third) = unzip(even, later_even)
  (second, fourth) = unzip(odd, later_odd)
  [first, second, third, fourth]
}

inline fn Cells.words(self, at: Size) -> Words {
  var words = no_words
  for k in 0..8 { words[k] = @bytes.load_le64(at + 8 * k) }
  words
}

inline fn unzip(a: Words, b: Words) -> (Words, Words) {
  var even = no_words, odd = no_words
  for k in 0..8 {
    even[k] = if k < 4 { a[2 * k] } else { b[2 * k - 8] }
  }

  for k in 0..8 {
    odd[k] = if k < 4 { a[2 * k + 1] } else { b[2 * k - 7] }
  }

  (even, odd)
}

// Reads numbers such as -12.345, of up to 15 bytes, and gives NaN for any other cell. This and the
// next are several loops, because the processor can't overlap the passes of a long one.
simd fn Cells.read_short(edit self, rows: Rows, edit values: Column) {
  groups = (rows.count + 7) / 8
  for group in 0..groups {
    (front, back) = @word_pairs(group)
    var bits = no_words
    for k in 0..8 { bits[k] = u64(rows.sizes[8 * group + k]) << 3 }
    head = read_head(front, bits)
    for k in 0..8 {
      lane = 8 * group + k
      @digits[0][lane] = head.digits[k]
      @digits[1][lane] = (back[k] ^ ascii_zeros) & shift_down(ones, 128 -% bits[k])
      scale = short_scales[Int((head.whole_bits[k] >> 3) & 7)] * head.signs[k]
      values[lane] = if head.faults[k] | (bits[k] >> 7) == 0 { scale } else { F64.nan() }
    }
  }

  for group in 0..groups {
    (first, second) = (@digit_words(0, group), @digit_words(1, group))
    strays = non_digits(first, second, second)
    (high, low) = (parse_eight_digits(first), parse_eight_digits(second))
    for k in 0..8 {
      // Both sides of the division are exact floats, so it gives the nearest one to the decimal.
      scale = if strays[k] == 0 { values[8 * group + k] } else { F64.nan() }
      values[8 * group + k] = sixteen_digits(high[k], low[k]) / scale
    }
  }
}

const short_scales: [F64; 8] = [1e15, 1e14, 1e13, 1e12, 1e11, 1e10, 1e9, 1e8]

inline fn Cells.digit_words(self, word: Size, group: Size) -> Words {
  var row = no_words
  for k in 0..8 { row[k] = @digits[word][8 * group + k] }
  row
}

// Reads numbers such as -1.2345678901234567e-05, with up to 24 bytes before any exponent. It gives
// NaN for any other cell, and for most that are above 1e15 or below 1e-17.
simd fn Cells.read_long(edit self, rows: Rows, edit values: Column) {
  var exponent_sizes = [u32(0); block_size], exponents = [i32(0); block_size], tail_bits: u32 = 0
  for lane in 0..block_size { tail_bits |= @tails[lane] }
  if tail_bits & 0x4040 != 0 {  // Only a letter has this bit.
    for lane in 0..block_size {
      (exponent_sizes[lane], exponents[lane]) = read_exponent(@tails[lane])
    }
  }

  groups = (rows.count + 7) / 8
  for group in 0..groups {
    quads = @word_quads(group)
    var bits = no_words
    for k in 0..8 {
      bits[k] = (u64(rows.sizes[8 * group + k]) -% u64(exponent_sizes[8 * group + k])) <<% 3
    }

    head = read_head(quads[0], bits)
    for k in 0..8 {
      lane = 8 * group + k
      @digits[0][lane] = head.digits[k]
      @digits[1][lane] = (quads[1][k] ^ ascii_zeros) & ~shift_up(ones, max(bits[k], 64) - 64)
      @digits[2][lane] = (quads[2][k] ^ ascii_zeros) & shift_down(ones, 192 -% bits[k])
      scale = u64(23 - fewest_places) -% (head.whole_bits[k] >> 3) -% u64.wrap(Int(exponents[lane]))
      @scales[lane] = scale
      faults = head.faults[k] | (scale >> 5) | (((192 -% bits[k]) | bits[k]) >> 8)
      values[lane] = if faults == 0 { head.signs[k] } else { F64.nan() }
    }
  }

  for group in 0..groups {
    (first, second, third) =
      (@digit_words(0, group), @digit_words(1, group), @digit_words(2, group))
    strays = non_digits(first, second, third)
    (high, middle, low) =
      (parse_eight_digits(first), parse_eight_digits(second), parse_eight_digits(third))
    for k in 0..8 {
      @leading[8 * group + k] = sixteen_digits(high[k], middle[k])
      @last[8 * group + k] = if strays[k] == 0 { F64(Int.wrap(low[k])) } else { F64.nan() }
    }
  }

  for group in 0..groups {
    for k in 0..8 {
      lane = 8 * group + k
      values[lane] *= nearest(@leading[lane], @last[lane], @scales[lane])
    }
  }
}

// Reads whole numbers of up to 19 digits, and returns the lanes that have anything else.
simd fn Cells.read_whole(self, rows: Rows, edit ids: [u64; block_size]) -> LaneSet {
  var faults = [u64(0); block_size]
  for group in 0..(rows.count + 7) / 8 {
    quads = @word_quads(group)
    var sizes = no_words, first = no_words, second = no_words, third = no_words
    for k in 0..8 {
      sizes[k] = u64(rows.sizes[8 * group + k])
      bits = sizes[k] << 3
      first[k] = (quads[1][k] ^ ascii_zeros) & shift_up(ones, 192 -% bits)
      second[k] = (quads[2][k] ^ ascii_zeros) & ~shift_down(ones, max(bits, 64) - 64)
      third[k] = (quads[3][k] ^ ascii_zeros) & ~shift_down(ones, bits)
    }

    strays = non_digits(first, second, third)
    (high, middle, low) =
      (parse_eight_digits(first), parse_eight_digits(second), parse_eight_digits(third))
    for k in 0..8 {
      faults[8 * group + k] = if sizes[k] -% 1 < 19 { strays[k] } else { 1 }
      ids[8 * group + k] = (high[k] *% 100_000_000 +% middle[k]) *% 100_000_000 +% low[k]
    }
  }

  LaneSet.of(rows.count, lane => faults[lane] != 0)
}

// The first eight bytes of each number. In `digits`, a minus sign has become a 0, and the whole
// part has moved up over the point and left another 0 in front. Its size counts the sign.
type Head { digits: Words, whole_bits: Words, signs: [F64; 8], faults: Words }

// `bits` is the size of each number, without any exponent.
inline fn read_head(words: Words, bits: Words) -> Head {
  var used = no_words, values = no_words, signs = [0.0; 8]
  for k in 0..8 {
    used[k] = ~shift_up(ones, bits[k])
    is_negative = words[k] <<% 56 == u64('-') << 56
    unsigned = if is_negative { words[k] +% ('0' - '-') } else { words[k] }
    values[k] = (unsigned ^ ascii_zeros) & used[k]
    signs[k] = if is_negative { -1.0 } else { 1.0 }
  }

  bytes = bytes_of(values)
  var point_bytes = [u8(0); 64], other_bytes = [u8(0); 64]
  for k in 0..64 {
    point_bytes[k] = if bytes[k] == '.' ^ '0' { 1 } else { 0 }
    other_bytes[k] = if bytes[k] == '.' ^ '0' { 0 } else { bytes[k] }
  }

  (points, others) = (words_of(point_bytes), words_of(other_bytes))
  var digits = no_words, whole_bits = no_words, faults = no_words
  for k in 0..8 {
    before_point = (points[k] -% 1) & used[k]
    whole = others[k] & before_point
    digits[k] = (whole <<% 8) | (others[k] ^ whole)
    whole_bits[k] = u64(before_point.count_ones())

    // A second point, or no room for the 0 in front.
    misplaced = before_point & (points[k] | (1 << 63))

    // Digits have this bit, which a sign and a point lack.
    faults[k] = if words[k] & used[k] & 0x1010_1010_1010_1010 == 0 { 1 } else { misplaced }
  }

  Head { digits, whole_bits, signs, faults }
}

// Returns the size and value of an exponent such as e-05 or E-7, from a cell's last four bytes. If
// there's no such exponent both are 0, so any other is found among the digits.
inline fn read_exponent(tail: u32) -> (u32, i32) {
  is_long = (tail & 0xdf) == 'E'
  aligned = if is_long { tail } else { ((tail >> 8) & 0xffff) | (tail & 0xff00_0000) | 0x30_0000 }
  (tens, units) = (((aligned >> 16) & 0xff) ^ '0', (aligned >> 24) ^ '0')
  amount = i32(tens * 10 + units)
  mark = if max(tens, units) <= 9 { aligned & 0xffdf } else { 0 }
  size: u32 = if is_long { 4 } else { 3 }
  if mark == 'E' + (u32('-') << 8) { return (size, -amount) }
  if mark == 'E' + (u32('+') << 8) { (size, amount) } else { (0, 0) }
}

const ones = u64.max_value()

// Gives 0 where no byte of the three words is above 9.
inline fn non_digits(a: Words, b: Words, c: Words) -> Words {
  (x, y, z) = (bytes_of(a), bytes_of(b), bytes_of(c))
  var excess = [u8(0); 64]
  for k in 0..64 { excess[k] = max(max(x[k], y[k]), z[k]).saturating_sub(9) }
  words_of(excess)
}

// The value of the eight digits in each word.
inline fn parse_eight_digits(words: Words) -> Words {
  var pairs = [i16(0); 32], fours = [u32(0); 16], eights = no_words
  for k in 0..32 {
    pairs[k] = i16((u16.wrap(words[k / 4] >> (16 * (k % 4))) *% 2561) >> 8)
  }

  for k in 0..16 {
    fours[k] = u32.wrap(i32(pairs[2 * k]) * 100 + i32(pairs[2 * k + 1]))
  }

  for k in 0..8 {
    eights[k] = u64(fours[2 * k]) * 10_000 + u64(fours[2 * k + 1])
  }

  eights
}

// It's exact, since the first digit is a 0.
inline fn sixteen_digits(high: u64, low: u64) -> F64 {
  F64(Int.wrap((high & 0xffff_ffff) * 100_000_000 +% low))
}

// 1 / 10^places for 16 numbers of places, as the nearest float and what that leaves out. A table of
// this size is read by one instruction.
type Scales { rounded: [F64; 16], rests: [F64; 16] }

const fewest_places = 8
const larger_scales: Scales = reciprocals(fewest_places)
const smaller_scales: Scales = reciprocals(fewest_places + 16)

fn reciprocals(first: Int) -> Scales {
  var scales = Scales { rounded: [0.0; 16], rests: [0.0; 16] }
  for i in 0..16 {
    places = first + i

    // These powers are exact, and so their product is exactly `power + power_rest`.
    (a, b) = (F64.from_decimal(1, places / 2), F64.from_decimal(1, places - places / 2))
    power = a * b
    power_rest = a.mul_add(b, -power)
    rounded = F64.from_decimal(1, -places)
    scales.rounded[i] = rounded
    scales.rests[i] = (-rounded).mul_add(power_rest, (-rounded).mul_add(power, 1.0)) * rounded
  }

  scales
}

// Returns the float that's nearest to (leading * 1e8 + last) / 10^(fewest_places + scale), or NaN
// if that's too close to call. The product and its correction are together right to about 100 bits,
// and `doubt` is a thousand times their error.
inline fn nearest(leading: F64, last: F64, scale: u64) -> F64 {
  digits = leading.mul_add(1e8, last)
  digits_rest = leading.mul_add(1e8, -digits) + last
  entry = Int(scale & 15)
  (larger, larger_rest) = (larger_scales.rounded[entry], larger_scales.rests[entry])
  (smaller, smaller_rest) = (smaller_scales.rounded[entry], smaller_scales.rests[entry])
  factor = if scale < 16 { larger } else { smaller }
  factor_rest = if scale < 16 { larger_rest } else { smaller_rest }
  product = digits * factor
  correction =
    digits_rest.mul_add(factor, digits.mul_add(factor_rest, digits.mul_add(factor, -product)))
  above = product + product.mul_add(doubt, correction)
  below = product + product.mul_add(-doubt, correction)
  if above == below { above } else { F64.nan() }
}

const doubt = 1e-27
