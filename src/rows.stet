// Walks across a block of CSV rows side by side, a column at a time. Each row has a lane, so no
// cell has to wait for the one before it.
part proofs/rows

import masks
import ./lines {
  a_line_is_one_row_or_none, is_intact, is_line_end, is_one_line, is_row, is_unbroken, rows_from,
}
import ./stars { Count, Lane, LaneSet, block_size }

// A line that's shorter than this is blank or bad.
const shortest_row = 13

// Up to `block_size` rows, and the current cell in each.
//
// A cell ends at the next comma, even if that's inside quotes or on a later line. So what was read
// only counts once `are_inside` is true at the last column.
pub type Rows {
  pub readonly count: Count = 0,
  pub readonly line_count: Size = 0,                         // with the blank ones
  pub readonly size: Size = 0,                               // in bytes, without the last newline
  pub readonly lines: [Size; block_size] = [0; block_size],  // each row's line, counting from 0
  line_ends: [Size; block_size + 128] = [0; block_size + 128],
  starts: [Size; block_size] = [0; block_size],
  pub readonly sizes: [Size; block_size] = [0; block_size],
}

pub fn Rows.new() -> Rows { Rows {} }

// Whether these are whole lines from `from` on, with a lane for each of their rows.
pub spec fn Rows.are_next(self, text: [u8], from: Size) -> Bool {
  is_line_end(text, from + @size)
    and rows_from(text, from) == @count + rows_from(text, from + @size + 1)
}

// Moves to the first column of the block at `from`, which is the start of a line, taking every line
// for a row. Returns false if it sees one that's blank or too short for that, or sees a zero byte.
pub simd fn Rows.find(edit self, text: [u8], from: Size) -> Bool {
  require from < text.size

  claim if result { @are_next(text, from) }
  claim if result { is_intact(text, from, from + @size) }

  var at = from, count: Size = 0
  while count < block_size and at + 128 <= text.size {
    // No newline so far has been missed.
    invariant are_ends_before(text, from, @line_ends, count, at)
    invariant is_intact(text, from, at)

    if masks.bitmask_x64(k => min(text[at + k], text[at + 64 + k]) == 0) != 0 { return false }
    count = @add_ends(text, from, count, at)
    count = @add_ends(text, from, count, at + 64)
    at += 128
  }

  at = if count == 0 { from } else { @line_ends[count - 1] + 1 }
  while count < block_size and at < text.size {
    invariant are_line_ends(text, from, @line_ends, count)
      and at == start_after(from, @line_ends, count)

    @line_ends[count] = at + text[at..].find_or_end('\n')
    if text[at..@line_ends[count]].has(0) { return false }
    at = @line_ends[count] + 1
    count += 1
  }

  proof no_end_is_past_the_last(text, from, @line_ends, count)
  @count = min(count, block_size)
  (@line_count, @size) = (@count, @line_ends[@count - 1] - from)
  @starts[0] = from
  for lane in 1..block_size { @starts[lane] = @line_ends[lane - 1] + 1 }
  for lane in 0..block_size { @lines[lane] = lane }
  short = LaneSet.of(@count, lane => @line_ends[lane] - @starts[lane] < shortest_row)
  if short.size() > 0 { return false }
  if @has_blank(text) { return false }
  proof each_line_is_a_row(text, from, @line_ends, @count)
  if text[@line_ends[0] - 1] == '\r' { @drop_returns(text) }
  true
}

// Adds the line ends in the 64 bytes at `at` to the `count` that were found, and returns the total.
inline fn Rows.add_ends(edit self, text: [u8], _from: Size, count: Size, at: Size) -> Size {
  proved require at + 64 <= text.size, are_ends_before(text, _from, @line_ends, count, at)

  claim are_ends_before(text, _from, @line_ends, result, at + 64)

  newlines = masks.bitmask_x64(k => text[at + k] == '\n')
  found = newlines.count_ones()
  @line_ends[count] = at + masks.first_set_bit(newlines)
  proof clearing_a_bit_leaves_one_fewer(newlines)
  proof clearing_a_bit_leaves_one_fewer(masks.clear_first_set_bit(newlines))
  prove every i in at..at + 64 { has_bit(newlines, i - at) == (text[i] == '\n') }
  if found > 1 {
    var mask = newlines
    spec var done = at
    for k in 0..found {
      invariant at <= done <= at + 64 and mask.count_ones() == found - k
      invariant are_ends_before(text, _from, @line_ends, count + k, done)
      invariant every i in at..at + 64 { has_bit(mask, i - at) == (i >= done and text[i] == '\n') }

      proof clearing_a_bit_leaves_one_fewer(mask)
      @line_ends[count + k] = at + masks.first_set_bit(mask)
      spec done = @line_ends[count + k] + 1
      mask = masks.clear_first_set_bit(mask)
    }
  }

  count + found
}

// One byte nearly always shows that a line isn't blank. Its first may be padding, and its last a
// CR.
inline fn Rows.has_blank(self, text: [u8]) -> Bool {
  proved require every lane in 0..@count { @starts[lane] + 2 <= @line_ends[lane] <= text.size }

  claim result or every lane in 0..@count { is_row(text[@starts[lane]..@line_ends[lane]]) }

  for lane in 0..@count {
    end = @line_ends[lane]
    if text[end - 2] <= ' ' and text[@starts[lane]..end].trim().is_empty() { return true }
  }

  false
}

// The same as `find`, but it passes over blank lines.
pub fn Rows.find_among_blanks(edit self, text: [u8], from: Size) {
  require from < text.size

  claim @are_next(text, from)

  var at = from
  (@count, @line_count) = (0, 0)
  while @count < block_size and at < text.size {
    invariant at == from or is_line_end(text, at - 1)

    line = text[at..].cut('\n').0
    proof a_line_is_one_row_or_none(text, at, at + line.size)
    if not line.trim().is_empty() {
      (@starts[@count], @line_ends[@count], @lines[@count]) = (at, at + line.size, @line_count)
      @count += 1
    }

    @line_count += 1
    at += line.size + 1
  }

  @size = at - 1 - from
  @drop_returns(text)
}

// Leaves out the CR of each CR LF.
fn Rows.drop_returns(edit self, text: [u8]) {
  for lane in 0..@count { @line_ends[lane] -= Int(text[@line_ends[lane] - 1] == '\r') }
}

// Moves the start of each cell past any spaces.
pub fn Rows.skip_spaces(edit self, text: [u8]) {
  for lane in 0..@count {
    if @starts[lane] < @line_ends[lane] {
      @starts[lane] = text[..@line_ends[lane]].skip(@starts[lane], " ")
    }
  }
}

// Whether no row has run out of cells.
pub simd fn Rows.are_inside(self) -> Bool {
  LaneSet.of(@count, lane => @starts[lane] > @line_ends[lane]).size() == 0
}

pub simd fn Rows.next_column(edit self) {
  for lane in 0..@count { @starts[lane] += @sizes[lane] + 1 }
}

// Returns the rest of a row, from the start of its current cell, unless it has run out of cells.
pub inline fn Rows.rest(self, text: [u8], lane: Lane) -> [u8]? {
  from text

  text.slice(@starts[lane], @line_ends[lane])
}

// All the text from the start of a cell that's in it.
pub inline fn Rows.onward(self, text: [u8], lane: Lane) -> [u8] {
  from text

  text[@starts[lane]..]
}

// The current cell, once its size has been found.
pub inline fn Rows.cell(self, text: [u8], lane: Lane) -> [u8]? {
  from text

  text.slice(@starts[lane], @starts[lane] + @sizes[lane])
}

// Finds the size of each row's cell, which in the last column is the rest of the row. It passes
// `visit` the lane, a window and the size. The window has the `before` bytes in front of the cell,
// and the 32 from its start on. It's none if it wouldn't fit in the text, or the cell wouldn't fit
// in it.
pub inline fn Rows.each_cell(
  edit self,
  text: [u8],
  is_last: Bool,
  before: Size,
  visit: fn(Lane, [u8]?, Size),
) {
  // Taken as unsigned, a window that starts before the text is past its end too.
  windows = u64(max(text.size - before - 31, 0))
  if is_last {
    for lane in 0..@count {
      (from, size) = (@starts[lane] - before, @line_ends[lane] - @starts[lane])
      @sizes[lane] = size
      if u64.wrap(from) < windows and size < 32 {
        visit(lane, text[from..from + before + 32], size)
      } else {
        visit(lane, none, 0)
      }
    }

    return
  }

  // This loop is faster for having four passes in one, and no call.
  var has_unknown = false
  for group in 0..(@count + 3) / 4 {
    for k in 0..4 {
      lane = 4 * group + k
      from = @starts[lane] - before
      if u64.wrap(from) < windows {
        window = text[from..from + before + 32]
        commas = masks.bitmask_x32(i => window[before + i] == ',')
        if commas != 0 {
          @sizes[lane] = commas.trailing_zeros()
          visit(lane, window, commas.trailing_zeros())
          continue
        }
      }

      (@sizes[lane], has_unknown) = (unknown_size, true)
      visit(lane, none, 0)
    }
  }

  if has_unknown { @find_unknown_sizes(text) }
}

// A cell that fits in a window is smaller.
const unknown_size = 32

simd fn Rows.find_unknown_sizes(edit self, text: [u8]) {
  LaneSet
    .of(@count, lane => @sizes[lane] == unknown_size)
    .each(lane => { @sizes[lane] = (@rest(text, lane) else "").find_or_end(',') })
}

// Finds the sizes of cells that won't be read. It returns the lanes that the caller has to find
// with `set_size`, because the cell is long, may be quoted, or should be its row's last and may not
// be.
pub simd fn Rows.skip_cells(edit self, text: [u8], is_last: Bool) -> LaneSet {
  var doubtful = LaneSet.first(0)
  for lane in 0..@count {
    start = @starts[lane]
    if start + 64 <= text.size and text[start] > '"' {
      size = masks.bitmask_x64(k => text[start + k] == ',').trailing_zeros()
      @sizes[lane] = size
      if if is_last { start + size >= @line_ends[lane] } else { size < 64 } { continue }
    }

    doubtful.add(lane)
  }

  doubtful
}

pub fn Rows.set_size(edit self, lane: Lane, size: Size) { @sizes[lane] = size }
