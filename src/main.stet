// mock-survey STARS [-o CATALOG] [OPTIONS]
//
// Reads the stars a piece at a time, surveys the pieces on all cores, and writes the catalog in the
// order of the input, and then any breakdown and the report. It exits with 1 for a bad line, and
// with 2 for a bad option or a file that can't be read or written.
import cli
import file_changes { Writer }
import io
import system
import unix { Stderr }
import ./census { Census }
import ./contents
import ./files { Files, PipeCheck, must_stay_silent }
import ./options { Options }
import ./pipeline { Job, Results, Source, survey_all }
import ./report
import ./sink { Sink }
import ./star_file { BadLine, Header }
import ./star_input { StarInput }
import ./study { Answers, Study }
import ./survey { Survey }

const sync_interval = 16 << 20
const closed_pipe_code = 141  // As after SIGPIPE, so that `| head` prints no error.

// The catalog and the breakdown are the only files that are written.
claim never uses files except [files.read, with_writer, Writer.add, Writer.sync, io.save_or_print]
claim never uses with_writer except [write_catalog]
claim never uses io.save_or_print except [write_both]

// The breakdown's file is opened first, so that a bad name is found before a long survey.
fn write_both(survey: Survey, study: Study, files: Files, path: Path) -> Results {
  // Only this path is written, once it's been seen to be neither the stars nor the catalog.
  claim before io.save_or_print(written, _) {
    written == path and files.has_checked(path, :breakdown)
  }

  // It's checked again after the survey, however long that took.
  claim if succeeds {
    after write_catalog returned _ { files.has_checked(path, :breakdown) }
  }

  // What's saved adds up to the census that's returned.
  claim if succeeds { result.add_up(study) }
  claim if succeeds {
    any report.breakdown_table(_, saved) returned _ { identical(saved, result.answers) }
  }

  files.check(path, :breakdown)

  var found = Results { census: Census(), answers: Answers(Study {}) }
  io.save_or_print(path, add => {
    found = write_catalog(survey, study, files)
    add(report.breakdown_table(study, found.answers))

    // The file may have been written since, or on a disk that ignores case, be the new catalog.
    files.check(path, :breakdown)
  })

  found
}

fn write_catalog(survey: Survey, study: Study, files: Files) -> Results {
  // It's only written in place if it's been seen not to be a regular file.
  claim before with_writer(written, is_saved) {
    files.catalog == written
      and (is_saved
        or any io.stat(asked) returned some(stat) { asked == written and stat.kind != :file })
  }

  claim if succeeds { result.add_up(study) }

  // No survey starts until the streams and the catalog's file have been checked.
  claim before survey_all {
    any Files.check_streams(checked) returned _ { identical(checked, files) }
      and if files.catalog is some(out) { files.has_checked(out, :catalog) }
  }

  // The catalog's file is checked again after the survey, however long that took.
  claim if succeeds and files.catalog is some(out) {
    after survey_all returned _ { files.has_checked(out, :catalog) }
  }

  path = files.catalog else {
    var sink = Sink.stdout()
    return survey_stars(survey, study, files, edit sink)
  }

  files.check(path, :catalog)

  // A file is replaced only once it's complete. A pipe or a device can only be written as we go.
  is_saved = not (io.stat(path) is some(stat) and stat.kind != :file)
  var results: Results? = none
  with_writer(path, is_saved, (edit writer) => {
    var sink = Sink.of(edit writer, if is_saved { sync_interval } else { none })
    results = survey_stars(survey, study, files, edit sink)
    writer = sink.take_writer()
    files.check(path, :catalog)
  })

  results else panic("the file was filled")
}

// Reads the stars, and writes their catalog to the sink.
fn survey_stars(survey: Survey, study: Study, files: Files, edit sink: Sink) -> Results {
  claim if succeeds { result.add_up(study) }

  // Standard input isn't surveyed if it may be coming from the catalog that would be replaced.
  claim before Sink.write {
    if io.open_stdin returned none and files.catalog is some(path) {
      any contents.may_feed(asked, _) returned false { asked == path }
    }
  }

  files.check_streams()
  stars = StarInput.open(files.stars)
  var reader = stars.reader()
  header = Header.read(edit reader)
  var pipe_check = PipeCheck(files, stars, header, edit reader)
  pipe_check.run()

  results = survey_unless_changed(Job(survey, study, header), stars, reader, edit sink)
  sink.sync()
  pipe_check.run()
  results
}

fn survey_unless_changed(
  job: Job,
  stars: StarInput,
  take reader: io.Reader,
  edit sink: Sink,
) -> Results {
  results = survey_all(job, stars.file, Source(stars.file, reader), edit sink) catch BadLine(bad) {
    // If the file behind standard input is cut short, all that shows is half a row.
    if stars.file is none { stars.fail_if_changed() }
    fail bad
  }

  stars.fail_if_changed()
  results
}

fn with_writer<E>(path: Path, is_saved: Bool, fill: fn(edit Writer) fails E | io.Error) {
  // Only this path is written, and a save is all or nothing.
  claim never uses files except [
    file_changes.save_by_writer,
    file_changes.create,
    file_changes.write_from,
    fill,
  ]
  claim before file_changes.save_by_writer(saved, _, _) { saved == path }
  claim before file_changes.create(created) { created == path and not is_saved }
  claim before file_changes.write_from { not is_saved }

  if is_saved {
    file_changes.save_by_writer(path, fill)
  } else {
    file_changes.write_from(file_changes.create(path), 0, fill)
  }
}

fn run(options: Options) -> u8 {
  // A run succeeds only once its report has been written.
  claim if succeeds {
    any report.describe returned described {
      io.write_stdout(described) returned _ or write_stderr(described) returned _
    }
  }

  // The breakdown that's shown or saved adds up to the counts that are reported.
  claim before report.describe(counted, asked, found, _) { found.add_up(asked, counted) }

  files = Files(options.stars.path(), options.out?.path())
  (survey, study) = (options.survey(), options.study())
  Results { census, answers } = if options.breakdown?.path() is some(path) {
    write_both(survey, study, files, path)
  } else {
    write_catalog(survey, study, files)
  }

  has_breakdown = not study.axes.is_empty() and options.breakdown is none
  text = report.describe(census, study, answers, has_breakdown)
  files.check_streams()  // Stars may have been saved there during the survey.
  if files.catalog is none { write_stderr(text) } else { io.write_stdout(text) }
  0
}

// Unlike `io.print_error`, this fails if the text is lost.
fn write_stderr(text: Str) {
  claim if succeeds { Stderr.write(text) returned :done }

  if Stderr.write(text) is :failed(reason) { fail io.Error { path: "standard error", reason } }
}

fn main() -> u8 {
  options = cli.read<Options>("mock-survey") catch e {
    return if must_stay_silent(none) { 2 } else { cli.report(e) }
  }

  run(options) catch e {
    if must_stay_silent(options.stars.path()) { return 2 }
    if e is cli.Error(invalid) { return cli.report(invalid) }
    if e is io.Error { reason: :closed, .. } { return closed_pipe_code }
    code: u8 = if e is BadLine(_) { 1 } else { 2 }
    io.report(code, "mock-survey: {system.unquoted_line("{e}")}")
  }
}
