test "the delimiters are those that a plain search finds" (choices: List<u8>, repeats: u8) {
  var text = List<u8>()
  for _ in 0..=repeats % 16 {
    text.extend(choices.map(choice => "1,\n\"-.\r"[Int(choice) % 7]))
  }

  expect delimiters(text)
    == List.filled_by(text.size, i => Size(i)).filter(i => ",\n\"".has(text[i]))
}

// Compares bits, so that -0 differs from 0.
fn agrees_with_library(cell: [u8], around: Str) -> Bool {
  text = concat([around, cell, around])
  found = number(text, around.size, around.size + cell.size)
  found.map(value => value.bits()) == cell.trim().to_float().map(value => value.bits())
}

test "a decimal of any length is read as the library reads it" (whole: u64, fraction: u64) {
  for whole_size in 0..=9 {
    for places in 0..=10 {
      cell = "{whole.zero_pad(9).last_bytes(whole_size)}.{fraction.zero_pad(10).last_bytes(places)}"
      expect agrees_with_library(cell, "1234.5678,") and agrees_with_library("-{cell}", ",9.999999")
    }
  }
}

test "so is a decimal with any byte in any place" {
  for at in 0..8 {
    for byte in 0..256 {
      var cell = copy "-12.3456".bytes
      cell[at] = u8(byte)
      expect agrees_with_library(cell, ",1.5,2.25,")
    }
  }
}

test "so are other forms, and cells at the ends of the text" {
  cell = each("", "-", "7", "-0.0", "1e5", "1.5e-3", " 1.5", "1.5\r", "9999999.99999999")
  expect agrees_with_library(cell, each("", "1", "1.111111111"))
}

test "the usual form takes the fast way" {
  expect short_decimal("12345678,-8.204512,1234", 9, 18) == -8.204512
}
