// Recognizes what a file holds: stars, or what an earlier run wrote. It can be both, since a
// catalog that keeps every column that a survey needs has a star file's header. files.stet decides
// what to refuse.
import io
import ./catalog
import ./report
import ./star_file { BadLine, Header }

const header_search_size = 16 << 20  // A file that isn't text may be one huge line.

// Returns none unless it's a regular file that we may read.
fn open_readable(path: Path) -> io.File? {
  if io.stat(path)?.kind != :file { return none }
  io.open(path) catch io.Error { reason: :denied, .. } { return none }
}

// Whether the file has a star file's header, or seems to have had one before it was damaged.
pub fn is_star_file(path: Path) -> Bool {
  file = open_readable(path) else return false
  _ = header_of(file) catch BadLine(bad) {
    return bad.problem == :zero_byte and has_star_remains(file)
  }

  true
}

// A damaged file doesn't count here, since it has no header to tell by.
pub fn is_star_file_unlike_a_catalog(path: Path) -> Bool {
  file = open_readable(path) else return false
  header = header_of(file) catch BadLine(_) { return false }
  not starts_like_a_catalog(header)
}

fn header_of(file: io.File) -> Header {
  var reader = file.reader(max_bytes: header_search_size)
  Header.read(edit reader)
}

// A zero byte may be inside a cell, or may stand where a line used to end.
fn has_star_remains(file: io.File) -> Bool {
  var reader = file.reader(max_bytes: header_search_size)
  while reader.read_line() is some(line) {
    if star_file.is_header_or_star(line) { return true }
    if line.split(0).any(part => part.has(',') and star_file.is_header_or_star(part)) {
      return true
    }
  }

  false
}

// Whether the file starts exactly as this program writes a catalog. That lets it be replaced, so
// having the headings isn't enough.
pub fn is_catalog(path: Path) -> Bool { first_line_of_catalog(path) is not none }

// Returns none unless the file is a catalog.
fn first_line_of_catalog(path: Path) -> List<u8>? {
  file = try open_readable(path)
  var reader = file.reader()
  start = catalog.usual_headings.join(",")
  _ = reader.fill(start.size)
  if not reader.buffered().starts_with(start) { return none }
  headings = try reader.read_line()
  if headings.get(start.size) is some(next) and next != ',' { return none }
  if headings.has(0) { return none }  // The damage may hide a row that no catalog has.
  if reader.read_line() is some(row) and not catalog.could_write(row) { none } else { headings }
}

// Whether a header may be a catalog's, even one that's been respelled or put below a comment. This
// is looser than `is_catalog`, since it never lets a file be replaced.
fn starts_like_a_catalog(header: Header) -> Bool {
  header.titles.first_items(catalog.usual_headings.size) == catalog.usual_headings
}

pub fn is_breakdown(path: Path) -> Bool {
  file = open_readable(path) else return false
  var reader = file.reader(max_bytes: header_search_size)
  headings = reader.read_line() else return false

  // An archive may have a breakdown in its first line, but it has zero bytes there too.
  not headings.has(0)
    and concat([",", headings, ","]).contains(",{report.count_headings.join(",")},")
}

// How the stars in a pipe begin. The row is only looked for under a catalog's headings.
pub type Opening { titles: List<Text>, first_row: List<u8>? }

// The pipe has been read as far as its header. This leaves its rows unread.
pub fn Opening.new(header: Header, edit pipe: io.Reader) -> Opening {
  first_row = if starts_like_a_catalog(header) { peek_row(edit pipe) } else { none }
  Opening { titles: header.titles, first_row }
}

// Whether a pipe may be giving some or all of this catalog's rows, in any order.
pub fn may_feed(path: Path, pipe: Opening) -> Bool {
  headings = first_line_of_catalog(path) else return false
  own = Header.parse(headings, 1) catch BadLine(_) { return false }
  if own.titles != pipe.titles { return false }

  first = pipe.first_row else return true
  var is_found = false
  io.open(path).each_line(row => { is_found = is_found or row == first })
  is_found
}

fn peek_row(edit pipe: io.Reader) -> List<u8>? {
  var wanted = 256
  loop {
    has_ended = pipe.fill(wanted) < wanted
    (row, rest) = pipe.buffered().trim_start().cut('\n')
    if has_ended and row.is_empty() { return none }
    if has_ended or rest is not none { return copy row.trim_end() }
    wanted *= 2
  }
}
