import sim

// Puts each cell in the middle of a row, or at its end, and moves to that column.
fn column_of(cells: [List<u8>], is_last: Bool) -> (List<u8>, Rows) {
  var text = List<u8>(), rows = Rows()
  for cell in cells {
    text.extend(concat([
      "12345678.12345678901234567890e-05,",
      cell,
      if is_last { "\n" } else { ",1.5\n" },
    ]))
  }

  size = text.size
  text.extend("\n".repeat(64))
  rows.find_among_blanks(text[..size], 0)
  for lane in 0..rows.count { rows.set_size(lane, 33) }
  rows.next_column()
  (text, rows)
}

// Checks each cell that's read against the library, by its bits so that -0 differs from 0. Returns
// how many weren't read in the short way, and in the long way.
fn check_numbers(cells: [List<u8>], is_last: Bool = false) -> (Int, Int) {
  var unread = [0, 0], copies = Cells(), values = stars.zeros
  for block in cells.chunks(block_size) {
    for way in 0..2 {
      (text, found) = column_of(block, is_last)
      var rows = copy found
      if way == 0 {
        copies.copy_short(text, edit rows, is_last)
        copies.read_short(rows, edit values)
      } else {
        copies.copy_long(text, edit rows, is_last)
        copies.read_long(rows, edit values)
      }

      for lane, cell in block {
        if values[lane].is_nan() {
          unread[way] += 1
        } else {
          expect cell.trim().to_float()?.bits() == values[lane].bits()
        }
      }
    }
  }

  (unread[0], unread[1])
}

fn bytes_in(cells: [Str]) -> List<List<u8>> { cells.map(cell => copy cell.bytes) }

test "the usual forms of a number are read in a fast way" {
  is_last = each(false, true)
  short = ["-8.204512", "0.000123456", "7", "-0.0", "-123456.1234567", "1234567", ".5", "-6."]
  expect check_numbers(bytes_in(short), is_last) == (0, 0)
  long = ["-0.00012345678901234567", "1.2345678901234567e-05", "-1.234567890123456789E+02", "1e-7"]
  expect check_numbers(bytes_in(long), is_last) == (4, 0)
}

test "unusual forms of a number are left to the library" {
  others = [
    "", "-", ".", "-.", "1.2.3", "1-2", "--1", "+1", " 1.5", "12345678", "1e+30", "1e-30", "e-05",
    "-e-5", "1e-5e-05", "1e-005", "1e-", "0.123456789012345678901234", "nan",
  ]
  expect check_numbers(bytes_in(others), each(false, true)) == (others.size, others.size)
}

test "a decimal of any length is read as the library reads it" (whole: u64, fraction: u64) {
  var cells = List<List<u8>>()
  digits = "{fraction.zero_pad(20)}{whole.zero_pad(20)}"
  for whole_size in 0..=9 {
    for places in 0..=25 {
      exponent = sim.one_of([
        "",
        "",
        "e-{Sim.below(10)}",
        "E+{Sim.below(20).zero_pad(2)}",
        "e-{Sim.below(30)}",
      ])
      sign = sim.one_of(["", "-"])
      cells.push(concat([
        sign,
        digits.last_bytes(whole_size),
        ".",
        digits[3..3 + places],
        exponent,
      ]))
    }
  }

  _ = check_numbers(cells)
}

test "a decimal with any byte in any place is read as the library reads it" {
  number = each("-12.3456789", "-1.2345678901234e-05", "5.25e+1")
  var cells = List<List<u8>>()
  for at in 0..number.size {
    for byte in 0..256 {
      var cell = copy number.bytes
      cell[at] = u8(byte)
      if byte is not ',' | '\n' { cells.push(cell) }
    }
  }

  _ = check_numbers(cells)
}

test "a decimal at or near a tie between floats is read as the library reads it" (fraction: u64) {
  var cells = List<List<u8>>()
  for shift in 5..9 {
    // A float has 53 bits, so this is a tie once it's divided by a power of 2. It's then below
    // 1e15.
    odd = i128((fraction >> 11) | (1 << 53) | 1) * i128(5.pow(shift))
    for nudge in -1..=1 {
      digits = "{odd + i128(nudge)}"
      cells.push(concat([digits[..1], ".", digits[1..], "e+{digits.size - 1 - shift}"]))
    }
  }

  expect check_numbers(cells).1 == 4  // Just the ties are too close to call.
}

test "an id of up to 19 digits is read, and no cell is misread" (id: u64, stray: u8, at: u8) {
  digits = "{id.zero_pad(20)}".repeat(2)
  var cells = List.filled_by(41, size => copy digits.last_bytes(size).bytes)
  for size in 1..=19 {
    var cell = copy cells[size]
    cell[Int(at) % size] = if stray is ',' | '\n' | '\r' | '0'..='9' { '-' } else { stray }
    cells.push(cell)
  }

  is_last = id % 2 == 0
  (text, found) = column_of(cells, is_last)
  var rows = copy found, copies = Cells(), ids = [u64(0); block_size], unread = List<Int>()
  copies.read_ids(text, edit rows, is_last, edit ids).each(lane => unread.push(lane))
  for lane, cell in cells {
    expect unread.has(lane) == not (1 <= lane <= 19)
    expect unread.has(lane) or cell.to_u64() == ids[lane]
  }
}
