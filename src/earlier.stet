// Recognizes what an earlier run wrote. A catalog that keeps every column that a survey needs has a
// star file's header. The next catalog may still replace it, unless it's where that one's stars
// come from.
import io
import ./catalog
import ./report
import ./star_file { BadLine, Header }

pub const header_search_size = 16 << 20  // A file that isn't text may be one huge line.

// Returns the file's first line, if it starts in a way that only a catalog does.
fn catalog_header(path: Path) -> List<u8>? {
  file = try open_readable(path)
  var reader = file.reader()
  start = catalog.header.trim()
  _ = reader.fill(start.size)
  if not reader.buffered().starts_with(start) { return none }
  headings = try reader.read_line()
  if headings.get(start.size) is some(next) and next != ',' { return none }
  if headings.has(0) { return none }  // The damage may hide a row that no catalog has.
  if reader.read_line() is some(row) and not catalog.could_write(row) { none } else { headings }
}

pub fn is_catalog(path: Path) -> Bool { catalog_header(path) is not none }

pub fn is_breakdown(path: Path) -> Bool {
  file = open_readable(path) else return false
  var reader = file.reader(max_bytes: header_search_size)
  headings = reader.read_line() else return false

  // An archive may have a breakdown in its first line, but it has zero bytes there too.
  not headings.has(0)
    and concat([",", headings, ","]).contains(",{report.count_headings.join(",")},")
}

// Returns none unless it's a regular file that we may read.
pub fn open_readable(path: Path) -> io.File? {
  if io.stat(path)?.kind != :file { return none }
  io.open(path) catch io.Error { reason: :denied, .. } { return none }
}

// How the stars in a pipe begin. The row is only looked for under a catalog's headings.
pub type Opening { titles: List<Text>, first_row: List<u8>? }

// The pipe has been read as far as its header. This leaves its rows unread.
pub fn Opening.new(header: Header, edit pipe: io.Reader) -> Opening {
  first_row = if has_catalog_headings(header) { peek_row(edit pipe) } else { none }
  Opening { titles: header.titles, first_row }
}

pub fn has_catalog_headings(header: Header) -> Bool {
  header.titles.first_items(catalog.usual_headings.size) == catalog.usual_headings
}

// Whether a pipe may be giving some or all of this catalog's rows, in any order.
pub fn may_feed(path: Path, pipe: Opening) -> Bool {
  headings = catalog_header(path) else return false
  own = Header.parse(headings, 1) catch BadLine(_) { return false }
  if own.titles != pipe.titles { return false }

  first = pipe.first_row else return true
  var is_found = false
  io.open(path).each_line(row => { is_found = is_found or row == first })
  is_found
}

fn peek_row(edit pipe: io.Reader) -> List<u8>? {
  var wanted = 256
  loop {
    has_ended = pipe.fill(wanted) < wanted
    (row, rest) = pipe.buffered().trim_start().cut('\n')
    if has_ended and row.is_empty() { return none }
    if has_ended or rest is not none { return copy row.trim_end() }
    wanted *= 2
  }
}
