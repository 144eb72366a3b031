// Text in vectors, for reading numbers and for spelling them.

// Eight bytes of each of eight lanes' text. The earliest byte is the lowest.
pub type Words = [u64; 8]

pub const no_words: Words = [0; 8]
pub const ascii_zeros: u64 = 0x3030_3030_3030_3030

// Vectors shift in this way, so these are one instruction.
pub inline fn shift_up(word: u64, bits: u64) -> u64 {
  if bits < 64 { word <<% Int(bits) } else { 0 }
}

pub inline fn shift_down(word: u64, bits: u64) -> u64 {
  if bits < 64 { word >> Int(bits) } else { 0 }
}

pub inline fn bytes_of(words: Words) -> [u8; 64] {
  var bytes = [u8(0); 64]
  for k in 0..8 { bytes.store_le64(8 * k, words[k]) }
  bytes
}

pub inline fn words_of(bytes: [u8; 64]) -> Words {
  var words = no_words
  for k in 0..8 { words[k] = bytes.load_le64(8 * k) }
  words
}
