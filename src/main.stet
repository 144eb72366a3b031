// mock-survey STARS [-o CATALOG] [OPTIONS]
//
// Reads the stars a piece at a time, surveys the pieces on all cores, and writes the catalog in the
// order of the input, and then any breakdown and the report. It exits with 1 for a bad line, and
// with 2 for a bad option or a file that can't be read or written.
import cli
import file_changes { Writer }
import file_details
import io
import system
import unix { Stderr }
import ./census { Census }
import ./earlier
import ./options { Options }
import ./pipeline { Output, read_header, survey_all }
import ./report
import ./star_file { BadLine }
import ./study { Answers, Study }
import ./survey { Survey }

const sync_interval = 16 << 20
const header_search_size = 16 << 20  // A file that isn't text may be one huge line.
const closed_pipe_code = 141         // As after SIGPIPE, so that `| head` prints no error.

// The catalog and the breakdown are the only files that are written.
claim never uses files except [files.read, with_writer, Writer.add, Writer.sync, io.save_or_print]
claim never uses with_writer except [write_catalog]
claim never uses io.save_or_print except [write_both]

// The breakdown's file is opened first, so that a bad name is found before a long survey.
fn write_both(
  survey: Survey,
  study: Study,
  from: Path?,
  to: Path?,
  path: Path,
) -> (Census, Answers) {
  // Only this path is written, once it's been seen to be neither the stars nor the catalog.
  claim before io.save_or_print(written, _) {
    written == path
      and any spare_stars(stars, out, option) returned _ {
        stars == from and out == path and option == "--breakdown"
      }
      and any is_catalog(asked, catalog) returned false { asked == path and catalog == to }
  }

  // What's saved adds up to the census that's returned.
  claim if succeeds { result.1.add_up(study, result.0) }
  claim if succeeds {
    any report.breakdown_table(_, saved) returned _ { identical(saved, result.1) }
  }

  spare_stars(from, path, "--breakdown")
  spare_catalog(to, path)

  var found = (Census(), Answers(Study {}))
  io.save_or_print(path, add => {
    found = write_catalog(survey, study, from, to)

    // On a disk that ignores case, this only shows once the catalog exists.
    spare_catalog(to, path)
    add(report.breakdown_table(study, found.1))
  })

  found
}

fn write_catalog(survey: Survey, study: Study, from: Path?, to: Path?) -> (Census, Answers) {
  // It's only written in place if it's been seen not to be a regular file.
  claim before with_writer(written, is_saved) {
    to == written
      and (is_saved
        or any io.stat(asked) returned some(stat) { asked == written and stat.kind != :file })
  }

  claim if succeeds { result.1.add_up(study, result.0) }

  // No survey starts until `open_stars` has seen that it won't overwrite them.
  claim before survey_all(_, _, _, started, _) {
    started.path == to and any open_stars(stars, out) returned _ { stars == from and out == to }
  }

  var census = Census(), answers = Answers(study)
  path = to else {
    output = survey_all(survey, study, open_stars(from, none), Output { file: none, answers })
    return (output.census, output.answers)
  }

  // A file is replaced only once it's complete. A pipe or a device can only be written as we go.
  is_saved = not (io.stat(path) is some(stat) and stat.kind != :file)
  with_writer(path, is_saved, (edit writer) => {
    start = Output {
      file: writer.take(),
      path,
      answers,
      sync_interval: if is_saved { sync_interval } else { none },
    }

    output = survey_all(survey, study, open_stars(from, path), start)
    (census, answers) = (output.census, output.answers)
    writer = take output.file else panic("the output keeps its file")
  })

  (census, answers)
}

fn with_writer<E>(path: Path, is_saved: Bool, fill: fn(edit Writer) fails E | io.Error) {
  // Only this path is written, and a save is all or nothing.
  claim never uses files except [
    file_changes.save_by_writer,
    file_changes.create,
    file_changes.write_from,
    fill,
  ]
  claim before file_changes.save_by_writer(saved, _, _) { saved == path }
  claim before file_changes.create(created) { created == path and not is_saved }
  claim before file_changes.write_from { not is_saved }

  if is_saved {
    file_changes.save_by_writer(path, fill)
  } else {
    file_changes.write_from(file_changes.create(path), 0, fill)
  }
}

// Opens the named file or the one behind standard input, unless the run would write to a star file.
// Returns none if standard input has to be read in order.
fn open_stars(from: Path?, to: Path?) -> io.File? {
  claim if succeeds and from is some(named) and to is some(catalog) {
    any io.is_same_file(a, b) returned false { a == named and b == catalog }
  }

  claim if succeeds and to is some(catalog) {
    any has_star_header(path) returned false { path == catalog }
      or any earlier.is_catalog(path) returned true { path == catalog }
  }

  if is_behind("/dev/stdout", from else "/dev/stdin") {
    fail cli.invalid("mock-survey", "standard output is the star file")
  }

  if to is some(out) { spare_stars(from, out, "--out") }
  if from is some(stars) { io.open(stars) } else { io.open_stdin() }
}

// Fails if the file that an option would write is a star file, unless `--out` finds an earlier
// catalog there that isn't the input.
fn spare_stars(from: Path?, out: Path, option: Literal) {
  claim if succeeds and from is some(named) {
    any io.is_same_file(a, b) returned false { a == named and b == out }
  }

  claim if succeeds {
    any has_star_header(path) returned false { path == out }
      or (option == "--out" and any earlier.is_catalog(path) returned true { path == out })
  }

  is_input = if from is some(stars) {
    io.is_same_file(stars, out)
  } else {
    is_behind("/dev/stdin", out)
  }

  // A pipe doesn't say which file its stars came from, so no star file is replaced. An earlier
  // catalog is compared with the pipe's stars by `survey_all`, once they start to arrive.
  if is_input or (has_star_header(out) and not (option == "--out" and earlier.is_catalog(out))) {
    fail cli.invalid("mock-survey", "{option} would overwrite a star file")
  }
}

fn spare_catalog(to: Path?, breakdown: Path) {
  if is_catalog(breakdown, to) {
    fail cli.invalid("mock-survey", "--breakdown is also the catalog's file")
  }
}

// Whether the catalog goes to this file, which needn't exist yet.
fn is_catalog(path: Path, to: Path?) -> Bool {
  // A terminal or /dev/null behind standard output isn't the catalog's alone.
  out = to else return io.stat(path)?.kind != :char_device and io.is_same_file("/dev/stdout", path)
  if io.stat(out) is not none or io.stat(path) is not none { return io.is_same_file(out, path) }

  // A save follows a link even if it leads to nothing.
  (first, second) = (file_details.resolve_link(out), file_details.resolve_link(path))
  io.is_within(first, second) and io.is_within(second, first)
}

// Whether a standard stream is redirected to or from this regular file.
fn is_behind(stream: Path, path: Path) -> Bool {
  io.stat(stream)?.kind == :file and io.is_same_file(stream, path)
}

fn has_star_header(path: Path) -> Bool {
  if io.stat(path)?.kind != :file { return false }

  // The stars can't have come from a file that we may not read.
  file = io.open(path) catch io.Error { reason: :denied, .. } { return false }
  var reader = file.reader(max_bytes: header_search_size)
  _ = read_header(edit reader) catch BadLine(_) { return false }
  true
}

fn run(options: Options) -> u8 {
  // A run succeeds only once its report has been written.
  claim if succeeds {
    any report.describe returned described {
      io.write_stdout(described) returned _ or write_stderr(described) returned _
    }
  }

  // The breakdown that's shown or saved adds up to the counts that are reported.
  claim before report.describe(counted, asked, found, _) { found.add_up(asked, counted) }

  (from, to) = (options.stars.path(), options.out?.path())
  (survey, study) = (options.survey(), options.study())
  (census, answers) = if options.breakdown?.path() is some(path) {
    write_both(survey, study, from, to, path)
  } else {
    write_catalog(survey, study, from, to)
  }

  has_breakdown = not study.axes.is_empty() and options.breakdown is none
  text = report.describe(census, study, answers, has_breakdown)
  if to is none { write_stderr(text) } else { io.write_stdout(text) }
  0
}

// Unlike `io.print_error`, this fails if the text is lost.
fn write_stderr(text: Str) {
  claim if succeeds { Stderr.write(text) returned :done }

  if Stderr.write(text) is :failed(reason) { fail io.Error { path: "standard error", reason } }
}

fn main() -> u8 {
  options = cli.read<Options>("mock-survey") catch e { return cli.report(e) }
  run(options) catch e {
    if e is cli.Error(invalid) { return cli.report(invalid) }
    if e is io.Error { reason: :closed, .. } { return closed_pipe_code }
    code: u8 = if e is BadLine(_) { 1 } else { 2 }
    io.report(code, "mock-survey: {system.unquoted_line("{e}")}")
  }
}
