// Reads stars from CSV. A row is one line, so a file can be cut at any line for another core.
import io
import unicode
import ./cells { Cells }
import ./lines { a_cut_loses_no_row, is_intact, is_row, row_count, rows_from }
import ./rows { Rows }
import ./stars { Block, Lane, Property, block_size, max_number, property_count, zeros }
import ./texts { Texts }

pub type Problem =
  | no_header
  | zero_byte
  | stray_return
  | missing_column(Property)
  | repeated_column(Text)
  | bad_quotes
  | wrong_cell_count(found: Int, expected: Int)
  | bad_id
  | bad_number(Text)
  | too_large(Text)
  | negative_luminosity

pub data BadLine { line: Int, problem: Problem }

BadLine is Shown {
  fn text(self) -> Text {
    reason = match @problem {
      :no_header => "expected a header, such as x,y,z,vx,vy,vz,luminosity"
      :zero_byte => "found a zero byte, so the file is damaged or isn't plain text"
      :stray_return => "lines have to end with LF or CR LF"
      :missing_column(property) => "the header has no column named {property.name}"
      :repeated_column(name) => "the header has two columns named {name}"
      :bad_quotes => "a quoted cell has to end with its quote, on the same line"
      :wrong_cell_count(found, expected) => "expected {expected} cells, but found {found}"
      :bad_id => "id has to be a whole number from 0 to {u64.max_value()}"
      :bad_number(name) => "{name} isn't a finite number"
      :too_large(name) => "{name} is more than 1e100 in size"
      :negative_luminosity => "luminosity is negative"
    }

    "line {@line}: {reason}"
  }
}

pub data UnknownName { name: Text }

UnknownName is Shown {
  fn text(self) -> Text { "no true value or column of the star file is named {@name}" }
}

// What a column holds. A `named` one is only read into that column of `Block.named`.
type Role = property(Property) | id | named(Size) | ignored

pub type Header {
  pub readonly line: Int,
  pub readonly titles: List<Text>,
  roles: List<Role>,
  named: List<NamedColumn> = [],
}

// A column that was asked for, which the survey itself may read too.
type NamedColumn { name: Text, role: Role, wants_text: Bool }

// Comments are only allowed above the header, so that no star can be mistaken for one.
fn is_preamble(text: [u8]) -> Bool { text.trim().is_empty() or text.starts_with("#") }

// Leaves the reader at the line below the header.
pub fn Header.read(edit reader: io.Reader) -> Header {
  var line = 1
  while reader.read_line() is some(text) {
    if text.has(0) { fail BadLine { line, problem: :zero_byte } }
    if not is_preamble(text) { return Header.parse(text, line) }
    line += 1
  }

  fail BadLine { line, problem: :no_header }
}

pub fn Header.parse(text: [u8], line: Int) -> Header {
  // A file whose lines end with CR alone would otherwise be one long header, and have no stars.
  if text.has('\r') { fail BadLine { line, problem: :stray_return } }

  var titles = List<Text>(), roles = List<Role>()
  for cell in split_cells(text) else fail BadLine { line, problem: :bad_quotes } {
    name = cell.lower_ascii().utf8_lossy()
    role = role_named(name)
    if role != :ignored and roles.has(role) {
      fail BadLine { line, problem: :repeated_column(name) }
    }

    titles.push(name.replace(`""`, `"`))
    roles.push(role)
  }

  for property in Property.all {
    if not roles.has(:property(property)) {
      fail BadLine { line, problem: :missing_column(property) }
    }
  }

  Header { line, titles, roles }
}

// Whether some text is a header, or has enough numbers to be a star's row.
pub fn is_header_or_star(text: [u8]) -> Bool {
  found = split_cells(text) else return false
  if found.size < property_count { return false }
  if found.count(cell => cell.to_float() is not none) >= property_count { return true }
  _ = Header.parse(text, 1) catch BadLine(_) { return false }
  true
}

// Has each block hold this column too, as the next of its `named` ones.
pub fn Header.ask_for(edit self, name: Str, wants_text: Bool = false) {
  at = @titles.find_where(title => unicode.equals_no_case(title, name))
    else fail UnknownName { name }
  if @titles[at + 1..].any(title => unicode.equals_no_case(title, name)) {
    fail BadLine { line: @line, problem: :repeated_column(name) }
  }

  if @roles[at] == :ignored { @roles[at] = :named(@named.size) }
  @named.push(NamedColumn { name, role: @roles[at], wants_text })
}

// Which of `Block.texts` a column is copied to, if any.
fn Header.text_column(self, role: Role) -> Size? {
  @named.find_where(column => column.wants_text and column.role == role)
}

pub fn Header.has_ids(self) -> Bool { @roles.has(:id) }

fn role_named(name: Str) -> Role {
  if Property.from_name(name) is some(property) { return :property(property) }
  if name == "id" { :id } else { :ignored }
}

// Scratch space for reading a block.
pub type Workspace {
  pub readonly block: Block = Block {},
  rows: Rows = Rows(),
  cells: Cells = Cells(),
}

pub fn Workspace.new() -> Workspace { Workspace {} }

// The start of a line in some text, and that line's number in the file.
pub data Cursor { at: Size = 0, line: Int }

// Reads the stars that come next in some whole lines into `space.block`, and moves past them.
// Returns false if there are none left.
pub fn Header.next_block(self, text: [u8], edit cursor: Cursor, edit space: Workspace) -> Bool {
  require cursor.line > @line

  // The block has a star for each row that the cursor has passed.
  claim if succeeds and result {
    cursor.at > old cursor.at
      and rows_from(text, old cursor.at) == space.block.count + rows_from(text, cursor.at)
  }

  claim if succeeds { result == (rows_from(text, old cursor.at) > 0) }
  claim if succeeds {
    is_intact(text, old cursor.at, if result { cursor.at } else { text.size })
  }

  space.block.named.grow_to(@named.size, zeros)
  while space.block.texts.size < @named.size { space.block.texts.push(Texts()) }
  while cursor.at < text.size {
    invariant cursor.at >= old cursor.at
      and rows_from(text, cursor.at) == rows_from(text, old cursor.at)
    invariant is_intact(text, old cursor.at, cursor.at)

    (from, line) = (cursor.at, cursor.line)
    if not (space.rows.find(text, from) and @read_block(text, line, edit space)) {
      space.rows.find_among_blanks(text, from)
      if space.rows.count == 0 or not @read_block(text, line, edit space) {
        proof a_cut_loses_no_row(text, from, from + space.rows.size)
        @read_lines(text[from..from + space.rows.size], line, edit space.block)
      }

      // The fast way doesn't look at all of an ignored cell.
      if text[from..from + space.rows.size].find(0) is some(at) {
        fail BadLine {
          line: line + text[from..from + at].count(byte => byte == '\n'),
          problem: :zero_byte,
        }
      }
    }

    cursor = Cursor { at: from + space.rows.size + 1, line: line + space.rows.line_count }
    if space.block.count > 0 {
      @copy_named(edit space.block)
      return true
    }
  }

  false
}

// Fills in the named columns that were read for the survey itself.
fn Header.copy_named(self, edit block: Block) {
  for i, column in @named {
    match column.role {
      :property(property) => block.named[i] = block.properties[Int(property)]
      :id => for lane in 0..block.count { block.named[i][lane] = F64(block.numbers[lane]) }
      :named(_) | :ignored => {}
    }
  }
}

// The fast way to read the rows that were found. If one is bad, it returns false and leaves the
// block to `read_lines`, which says what's wrong.
fn Header.read_block(self, text: [u8], first_line: Int, edit space: Workspace) -> Bool {
  claim space.block.count == space.rows.count
  claim space.rows.count == old space.rows.count and space.rows.size == old space.rows.size

  space.block.count = space.rows.count
  number_by_line(edit space.block, space.rows, u64(first_line - @line))  // Ids replace these.
  @read_columns(text, edit space.rows, edit space.cells, edit space.block)
}

simd fn number_by_line(edit block: Block, rows: Rows, first: u64) {
  require first < 1 << 63

  for lane in 0..block_size { block.numbers[lane] = first + u64(rows.lines[lane]) }
}

fn Header.read_columns(
  self,
  text: [u8],
  edit rows: Rows,
  edit cells: Cells,
  edit block: Block,
) -> Bool {
  for column, role in @roles {
    is_last = column == @roles.size - 1
    if column > 0 { rows.next_column() }
    if is_last and not rows.are_inside() { return false }
    is_read = match role {
      :property(property) => {
        edit values = block.properties[Int(property)]
        least = if property == :luminosity { 0.0 } else { -max_number }
        cells.read_numbers(text, edit rows, is_last, least, edit values).all(lane => {
          values[lane] = only_cell(rows.cell(text, lane))?.to_float() else return false
          range_problem(property, values[lane]) is none
        })
      }
      :id => cells.read_ids(text, edit rows, is_last, edit block.numbers).all(lane => {
        block.numbers[lane] = only_cell(rows.cell(text, lane))?.to_u64() else return false
        true
      })
      :named(i) => {
        edit values = block.named[i]
        cells.read_numbers(text, edit rows, is_last, -max_number, edit values).all(lane => {
          values[lane] =
            named_value(only_cell(rows.cell(text, lane)) else return false) else return false
          not (values[lane].abs() > max_number)
        })
      }
      :ignored => rows.skip_cells(text, is_last).all(lane => {
        rest = rows.rest(text, lane) else return false
        (_, more) = first_cell(rest) else return false
        if more is some(after) { rows.set_size(lane, rest.size - after.size - 1) }
        is_last == (more is none)
      })
    }

    if not is_read { return false }
    if @text_column(role) is some(i) and not copy_texts(text, rows, edit block.texts[i]) {
      return false
    }
  }

  true
}

// Copies the cells that have just been read. Returns false if one is bad.
fn copy_texts(text: [u8], rows: Rows, edit texts: Texts) -> Bool {
  for lane in 0..rows.count {
    cell = rows.cell(text, lane) else return false

    // These have been read as numbers, so a cell's ends show whether it's bare.
    if cell.size > 0 and cell[0] > '"' and cell[cell.size - 1].is_digit() {
      texts.set_start_of(lane, rows.onward(text, lane), cell.size)
    } else {
      texts.set(lane, named_text(only_cell(cell) else return false))
    }
  }

  true
}

// The general way to read a block.
fn Header.read_lines(self, text: [u8], first_line: Int, edit block: Block) {
  claim if succeeds { block.count == row_count(text) }

  var line = first_line
  block.count = 0
  for row in text.split('\n') {
    invariant block.count + _rest.remaining().count(each => is_row(each)) == row_count(text)

    if not row.trim().is_empty() {
      block.numbers[block.count] = u64(line - @line)  // An id replaces this.
      @read_row(row, edit block, block.count) catch problem { fail BadLine { line, problem } }
      block.count += 1
    }

    line += 1
  }
}

inline fn range_problem(property: Property, value: F64) -> Problem? {
  if value.abs() > max_number { return :too_large(property.name) }
  if (property == :luminosity) & (value < 0.0) { :negative_luminosity } else { none }
}

fn is_lacking(cell: [u8]) -> Bool { cell.is_empty() or cell.equals_no_case_ascii("nan") }

// Returns NaN if the star lacks the value, and none if the cell is bad.
fn named_value(cell: [u8]) -> F64? {
  if is_lacking(cell) { F64.nan() } else { cell.to_float() }
}

fn named_text(cell: [u8]) -> [u8] {
  if is_lacking(cell) { "" } else { cell }
}

fn Header.read_row(self, row: [u8], edit block: Block, lane: Lane) {
  if row.has(0) { fail Problem.zero_byte }
  texts = split_cells(row) else fail Problem.bad_quotes
  if texts.size != @roles.size { fail Problem.wrong_cell_count(texts.size, @roles.size) }
  for i, role in @roles {
    match role {
      :property(property) => {
        value = texts[i].to_float() else fail Problem.bad_number(property.name)
        if range_problem(property, value) is some(problem) { fail problem }
        block.properties[Int(property)][lane] = value
      }
      :id => block.numbers[lane] = texts[i].to_u64() else fail Problem.bad_id
      :named(at) => {
        value = named_value(texts[i]) else fail Problem.bad_number(@named[at].name)
        if value.abs() > max_number { fail Problem.too_large(@named[at].name) }
        block.named[at][lane] = value
      }
      :ignored => {}
    }

    if @text_column(role) is some(at) { block.texts[at].set(lane, named_text(texts[i])) }
  }
}

// Returns none if a quote is out of place.
fn split_cells(row: [u8]) -> List<[u8]>? {
  var found = List<[u8]>(), rest = row
  loop {
    (cell, more) = try first_cell(rest)
    found.push(cell)
    rest = more else return found
  }
}

// Returns the first cell without the spaces or quotes around it, and what follows its comma.
// Doubled quotes stay doubled, since no number can have one.
inline fn first_cell(row: [u8]) -> ([u8], [u8]?)? {
  rest = row.trim_start()
  quoted_size = if rest.starts_with("\"") { 1 + try closing_quote(rest) } else { 0 }
  (tail, more) = rest[quoted_size..].cut(',')
  if quoted_size > 0 and not tail.trim().is_empty() { return none }
  (if quoted_size > 0 { rest[1..quoted_size - 1].trim() } else { tail.trim() }, more)
}

// Returns none unless the text is just one cell.
fn only_cell(text: [u8]?) -> [u8]? {
  (cell, none) = try first_cell(try text) else return none
  cell
}

fn closing_quote(cell: [u8]) -> Int? {
  claim if result is some(found) { 1 <= found < cell.size }

  var at = 1
  loop {
    at += try cell[at..].find('"')
    if cell.get(at + 1) != '"' { return at }
    at += 2
  }
}
