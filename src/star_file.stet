// Reads stars from CSV. A row is one line, so a file can be cut at any line for another core.
import ./cells
import ./stars { Block, Lane, Property, block_size, max_number }

pub type Problem =
  | no_header
  | stray_return
  | missing_column(Property)
  | repeated_column(Text)
  | bad_quotes
  | wrong_cell_count(found: Int, expected: Int)
  | bad_id
  | bad_number(Property)
  | too_large(Property)
  | negative_luminosity

pub data BadLine { line: Int, problem: Problem }

BadLine is Shown {
  fn text(self) -> Text {
    reason = match @problem {
      :no_header => "expected a header, such as x,y,z,vx,vy,vz,luminosity"
      :stray_return => "lines have to end with LF or CR LF"
      :missing_column(property) => "the header has no column named {property.name}"
      :repeated_column(name) => "the header has two columns named {name}"
      :bad_quotes => "a quoted cell has to end with its quote, on the same line"
      :wrong_cell_count(found, expected) => "expected {expected} cells, but found {found}"
      :bad_id => "id has to be a whole number from 0 to {u64.max_value()}"
      :bad_number(property) => "{property.name} isn't a finite number"
      :too_large(property) => "{property.name} is more than 1e100 in size"
      :negative_luminosity => "luminosity is negative"
    }

    "line {@line}: {reason}"
  }
}

// What a column holds.
type Role = property(Property) | id | ignored

pub type Header { line: Int, roles: List<Role> }

// Comments are only allowed above the header, so that no star can be mistaken for one.
pub fn is_preamble(text: [u8]) -> Bool { text.trim().is_empty() or text.starts_with("#") }

pub fn Header.parse(text: [u8], line: Int) -> Header {
  // A file whose lines end with CR alone would otherwise be one long header, and have no stars.
  if text.has('\r') { fail BadLine { line, problem: :stray_return } }

  var roles = List<Role>()
  for cell in split_cells(text) else fail BadLine { line, problem: :bad_quotes } {
    name = cell.lower_ascii().utf8_lossy()
    role = role_named(name)
    if role != :ignored and roles.has(role) {
      fail BadLine { line, problem: :repeated_column(name) }
    }

    roles.push(role)
  }

  for property in Property.all {
    if not roles.has(:property(property)) {
      fail BadLine { line, problem: :missing_column(property) }
    }
  }

  Header { line, roles }
}

fn role_named(name: Str) -> Role {
  if Property.from_name(name) is some(property) { return :property(property) }
  if name == "id" { :id } else { :ignored }
}

// Passes the stars in some whole lines to `handle`, a block at a time.
pub fn Header.each_block(self, text: [u8], first_line: Int, handle: fn(Block)) {
  require first_line > @line

  delimiters = cells.delimiters(text)
  var block = Block {}, at: Size = 0, next: Size = 0, line = first_line
  while at < text.size {
    block.numbers[block.count] = u64(line - @line)  // An id replaces this.
    if @read_simple_row(text, at, delimiters[next..], edit block, block.count) {
      block.count += 1
      next += @roles.size
      at += Size(delimiters[next - 1] - at) + 1
    } else {
      row = text[at..].cut('\n').0
      if not row.trim().is_empty() {
        @read_row(row, edit block, block.count) catch problem { fail BadLine { line, problem } }
        block.count += 1
      }

      at += row.size + 1
      while next < delimiters.size and delimiters[next] < at { next += 1 }
    }

    line += 1
    if block.count == block_size {
      handle(block)
      block.count = 0
    }
  }

  if block.count > 0 { handle(block) }
}

// Reads the row at `at` if it's valid, has no quotes and ends with a newline. Otherwise it returns
// false, and leaves the row to `read_row`, which also says what's wrong with it.
inline fn Header.read_simple_row(
  self,
  text: [u8],
  at: Size,
  delimiters: [Size],
  edit block: Block,
  lane: Lane,
) -> Bool {
  if delimiters.size < @roles.size { return false }
  var start = at
  for i, role in @roles {
    is_last = i == @roles.size - 1
    end = delimiters[i]
    if text[end] != if is_last { '\n' } else { ',' } { return false }
    match role {
      :property(property) => {
        has_return = is_last and end > start and text[end - 1] == '\r'
        value = cells.number(text, start, end - Int(has_return)) else return false
        if range_problem(property, value) is not none { return false }
        block.properties[Int(property)][lane] = value
      }
      :id => block.numbers[lane] = text[start..end].trim().to_u64() else return false
      :ignored => {}
    }

    start = end + 1
  }

  true
}

inline fn range_problem(property: Property, value: F64) -> Problem? {
  if value.abs() > max_number { return :too_large(property) }
  if (property == :luminosity) & (value < 0.0) { :negative_luminosity } else { none }
}

fn Header.read_row(self, row: [u8], edit block: Block, lane: Lane) {
  texts = split_cells(row) else fail Problem.bad_quotes
  if texts.size != @roles.size { fail Problem.wrong_cell_count(texts.size, @roles.size) }
  for i, role in @roles {
    match role {
      :property(property) => {
        value = texts[i].to_float() else fail Problem.bad_number(property)
        if range_problem(property, value) is some(problem) { fail problem }
        block.properties[Int(property)][lane] = value
      }
      :id => block.numbers[lane] = texts[i].to_u64() else fail Problem.bad_id
      :ignored => {}
    }
  }
}

// Returns the cells without the spaces or quotes around them, or none if a quote is out of place.
// Doubled quotes stay doubled, since no cell that we use can have one.
fn split_cells(row: [u8]) -> List<[u8]>? {
  var found = List<[u8]>(), rest = row
  loop {
    rest = rest.trim_start()
    quoted_size = if rest.starts_with("\"") { 1 + try closing_quote(rest) } else { 0 }
    (tail, more) = rest[quoted_size..].cut(',')
    if quoted_size > 0 and not tail.trim().is_empty() { return none }
    found.push(if quoted_size > 0 { rest[1..quoted_size - 1].trim() } else { tail.trim() })
    rest = more else return found
  }
}

fn closing_quote(cell: [u8]) -> Int? {
  claim if result is some(found) { 1 <= found < cell.size }

  var at = 1
  loop {
    at += try cell[at..].find('"')
    if cell.get(at + 1) != '"' { return at }
    at += 2
  }
}
