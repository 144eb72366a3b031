// mock-survey STARS [-o CATALOG] [OPTIONS]
//
// Reads the stars a piece at a time, surveys the pieces on all cores, and writes the catalog in the
// order of the input. It exits with 1 for a bad line, and with 2 for a bad option or a file that
// can't be read or written.
import cli
import cores
import io
import streams
import system
import ./catalog
import ./census { Census }
import ./options { Options }
import ./report
import ./star_file { BadLine, Header }
import ./survey { Piece, Survey }

const piece_bytes = 1 << 18
const pieces_at_once = 32

type Input { reader: io.Reader, lines: streams.LineReader, header_line: Int }

// Returns the header and its line.
fn read_header(edit reader: io.Reader) -> (Header, Int) {
  var line = 1
  while reader.read_line() is some(text) {
    if not star_file.is_preamble(text) { return (Header.parse(text, line), line) }
    line += 1
  }

  fail BadLine { line, problem: :no_header }
}

fn Input.next(edit self) -> Piece? {
  first_line = @header_line + @lines.number + 1
  if not @lines.next(() => @reader.next()) { return none }
  Piece { text: @lines.take_line_with_ending(), first_line }
}

fn write_catalog(survey: Survey, from: Path?, to: Path?) -> Census {
  var reader = open_stars(from, to), census = Census()
  (header, header_line) = read_header(edit reader)
  lines = streams.LineReader.new_batching(system.no_limit, piece_bytes)
  var input = Input { reader, lines, header_line }
  io.save_or_print(to, add => {
    add(catalog.header)
    loop {
      var pieces = List<Piece>()
      while pieces.size < pieces_at_once and input.next() is some(piece) { pieces.push(piece) }
      if pieces.is_empty() { break }
      for findings in cores.map(pieces, piece => survey.observe(header, piece)) {
        add(findings.catalog_rows)
        census.merge(findings.census)
      }
    }
  })

  census
}

// Opens the named file or standard input, unless saving the catalog would replace it.
fn open_stars(from: Path?, to: Path?) -> io.Reader {
  out = to else return io.reader_or_stdin(from)
  clash = cli.invalid("mock-survey", "--out would overwrite the stars")
  if from is some(stars) {
    if io.is_same_file(stars, out) { fail clash }
    return io.reader(stars)
  }

  redirected = io.open_stdin() else return io.stdin()
  if io.stat(out) is some(stat) and stat.is_same_file(redirected.stat()) { fail clash }
  redirected.into_reader()
}

fn run(options: Options) -> u8 {
  (from, to) = (options.stars.path(), options.out?.path())
  text = report.describe(write_catalog(options.survey(), from, to))
  if to is none { io.print_error(text.trim_end()) } else { io.write_stdout(text) }
  0
}

fn main() -> u8 {
  options = cli.read<Options>("mock-survey") catch e { return cli.report(e) }
  run(options) catch e {
    if e is cli.Error(invalid) { return cli.report(invalid) }
    code: u8 = if e is BadLine(_) { 1 } else { 2 }
    io.report(code, "mock-survey: {system.unquoted_line("{e}")}")
  }
}
