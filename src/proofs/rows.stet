// Why `Rows.find` misses no line.
part of rows

// Where the line after these ends starts.
spec fn start_after(from: Int, ends: [Int], count: Int) -> Int {
  if 0 < count <= ends.size { ends[count - 1] + 1 } else { from }
}

// Whether the first `count` ends are those of the lines at `from`, with none left out.
spec fn are_line_ends(text: [u8], from: Int, ends: [Int], count: Int) -> Bool {
  0 <= count <= ends.size
    and every i in 0..count { is_one_line(text, start_after(from, ends, i), ends[i]) }
}

// The same, and they're all that there are before `at`.
spec fn are_ends_before(text: [u8], from: Int, ends: [Int], count: Int, at: Int) -> Bool {
  are_line_ends(text, from, ends, count) and is_unbroken(text, start_after(from, ends, count), at)
}

proof fn each_line_is_a_row(text: [u8], from: Int, ends: [Int], count: Int) {
  require are_line_ends(text, from, ends, count)
  require every i in 0..count { is_row(text[start_after(from, ends, i)..ends[i]]) }

  claim rows_from(text, from) == count + rows_from(text, start_after(from, ends, count))

  if count > 0 {
    each_line_is_a_row(text, from, ends, count - 1)
    a_line_is_one_row_or_none(text, start_after(from, ends, count - 1), ends[count - 1])
  }
}

proof fn no_end_is_past_the_last(text: [u8], from: Int, ends: [Int], count: Int) {
  require are_line_ends(text, from, ends, count)

  claim every i in 0..count { ends[i] < start_after(from, ends, count) }

  if count > 0 { no_end_is_past_the_last(text, from, ends, count - 1) }
}

proof fn clearing_a_bit_leaves_one_fewer(mask: u64) {
  claim (mask.count_ones() == 0) == (mask == 0)
  claim mask == 0 or masks.clear_first_set_bit(mask).count_ones() == mask.count_ones() - 1
}
