// What the claims mean by a text's rows, and how those add up when it's cut at the end of a line.

pub spec fn is_row(line: [u8]) -> Bool { not line.trim().is_empty() }

pub spec fn row_count(text: [u8]) -> Int {
  opaque

  claim result >= 0

  text.parts('\n').count(line => is_row(line))
}

// The number of rows that are left. A last line with no newline leaves `at` just past the end.
pub spec fn rows_from(text: [u8], at: Int) -> Int {
  if 0 <= at < text.size { row_count(text[at..]) } else { 0 }
}

pub spec fn is_line_end(text: [u8], at: Int) -> Bool { at == text.size or text.get(at) == '\n' }

pub spec fn is_one_line(text: [u8], start: Int, end: Int) -> Bool {
  is_unbroken(text, start, end) and is_line_end(text, end)
}

pub spec fn is_unbroken(text: [u8], start: Int, end: Int) -> Bool {
  0 <= start <= end <= text.size and every at in start..end { text[at] != '\n' }
}

// Whether there's no zero byte from `start` up to `end`, which may be just past the text's end.
pub spec fn is_intact(text: [u8], start: Int, end: Int) -> Bool {
  every at in start..end { text.get(at) != 0 }
}

pub proof fn a_cut_loses_no_row(text: [u8], start: Int, end: Int) {
  require 0 <= start <= end, is_line_end(text, end)

  claim rows_from(text, start) == row_count(text[start..end]) + rows_from(text, end + 1)

  prove row_count([]) == 0

  if end < text.size {
    prove text[start..] == text[start..end] + ['\n'] + text[end + 1..]
  }
}

pub proof fn a_line_is_one_row_or_none(text: [u8], start: Int, end: Int) {
  require is_one_line(text, start, end)

  claim rows_from(text, start) == Int(is_row(text[start..end])) + rows_from(text, end + 1)
}

pub proof fn a_cut_after_a_newline_loses_no_row(text: [u8], start: Int, end: Int) {
  require 0 <= start < end <= text.size, end == text.size or text[end - 1] == '\n'

  claim rows_from(text, start) == row_count(text[start..end]) + rows_from(text, end)

  if end < text.size {
    a_cut_loses_no_row(text, start, end - 1)
    a_cut_loses_no_row(text[..end], start, end - 1)
  }
}
