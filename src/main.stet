// mock-survey STARS [-o CATALOG] [OPTIONS]
//
// Reads the stars a piece at a time, surveys the pieces on all cores, and writes the catalog in the
// order of the input. It exits with 1 for a bad line, and with 2 for a bad option or a file that
// can't be read or written.
import cli
import cores
import file_changes { Writer }
import io
import streams
import system
import ./catalog
import ./census { Census }
import ./options { Options }
import ./report
import ./star_file { BadLine, Header }
import ./survey { Findings, Piece, Survey }

const piece_bytes = 1 << 18
const closed_pipe_code = 141  // As after SIGPIPE, so that `| head` prints no error.

type Input { reader: io.Reader, lines: streams.LineReader, header_line: Int }

// Returns the header and its line.
fn read_header(edit reader: io.Reader) -> (Header, Int) {
  var line = 1
  while reader.read_line() is some(text) {
    if not star_file.is_preamble(text) { return (Header.parse(text, line), line) }
    line += 1
  }

  fail BadLine { line, problem: :no_header }
}

fn Input.next(edit self) -> Piece? {
  first_line = @header_line + @lines.number + 1
  if not @lines.next(() => @reader.next()) { return none }
  Piece { text: @lines.take_line_with_ending(), first_line }
}

// With no `file`, the catalog goes to standard output.
type Output { file: Writer?, census: Census = Census() }

fn Output.write(edit self, bytes: [u8]) {
  if edit @file is some(writer) { writer.add(bytes) } else { io.write_stdout(bytes) }
}

fn Output.add(edit self, take findings: Findings) {
  @write(findings.page.text())
  @census.merge(findings.census)
}

// Reading, surveying and writing overlap.
fn survey_all(survey: Survey, take reader: io.Reader, take output: Output) -> Output {
  (header, header_line) = read_header(edit reader)
  lines = streams.LineReader.new_batching(system.no_limit, piece_bytes)
  output.write(catalog.header)
  (finished, _) = cores.fold_stream(
    Input { reader, lines, header_line },
    Input.next,
    :in_order,
    output,
    piece => survey.observe(header, piece),
    Output.add,
  )

  finished
}

fn write_catalog(survey: Survey, from: Path?, to: Path?) -> Census {
  path = to else return survey_all(survey, io.reader_or_stdin(from), Output { file: none }).census
  var census = Census()
  with_writer(path, (edit writer) => {
    output = survey_all(survey, open_stars(from, path), Output { file: writer.take() })
    census = output.census
    writer = take output.file else panic("the output keeps its file")
  })

  census
}

// A file is replaced only once it's complete. A pipe or a device can only be written as we go.
fn with_writer<E>(path: Path, fill: fn(edit Writer) fails E | io.Error) {
  if io.stat(path) is some(stat) and stat.kind != :file {
    file_changes.write_from(file_changes.create(path), 0, fill)
  } else {
    file_changes.save_by_writer(path, fill)
  }
}

// Opens the named file or standard input, unless saving the catalog would replace it.
fn open_stars(from: Path?, out: Path) -> io.Reader {
  clash = cli.invalid("mock-survey", "--out would overwrite the stars")
  if from is some(stars) {
    if io.is_same_file(stars, out) { fail clash }
    return io.reader(stars)
  }

  redirected = io.open_stdin() else return io.stdin()
  if io.stat(out) is some(stat) and stat.is_same_file(redirected.stat()) { fail clash }
  redirected.into_reader()
}

fn run(options: Options) -> u8 {
  (from, to) = (options.stars.path(), options.out?.path())
  text = report.describe(write_catalog(options.survey(), from, to))
  if to is none { io.print_error(text.trim_end()) } else { io.write_stdout(text) }
  0
}

fn main() -> u8 {
  options = cli.read<Options>("mock-survey") catch e { return cli.report(e) }
  run(options) catch e {
    if e is cli.Error(invalid) { return cli.report(invalid) }
    if e is io.Error { reason: :closed, .. } { return closed_pipe_code }
    code: u8 = if e is BadLine(_) { 1 } else { 2 }
    io.report(code, "mock-survey: {system.unquoted_line("{e}")}")
  }
}
