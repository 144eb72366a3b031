// mock-survey STARS [-o CATALOG] [OPTIONS]
//
// Reads the stars a piece at a time, surveys the pieces on all cores, and writes the catalog in the
// order of the input, and then any breakdown and the report. It exits with 1 for a bad line, and
// with 2 for a bad option or a file that can't be read or written.
import cli
import file_changes { Writer }
import io
import system
import unix { Stderr }
import ./contents
import ./files { Files, PipeCheck, must_stay_silent }
import ./options { Options }
import ./outputs { with_breakdown_file, with_catalog_sink }
import ./pipeline { Job, Results, Source, survey_all }
import ./report
import ./sink { Sink }
import ./star_file { BadLine, Header }
import ./star_input { StarInput }
import ./study { Study }
import ./survey { Survey }

const closed_pipe_code = 141  // As after SIGPIPE, so that `| head` prints no error.

// The catalog and the breakdown are the only files that are written.
claim never uses files except [
  files.read,
  outputs.with_writer,
  Writer.add,
  Writer.sync,
  io.save_or_print,
]

claim never uses outputs.with_writer except [with_catalog_sink]
claim never uses io.save_or_print except [with_breakdown_file]
claim never uses with_catalog_sink except [survey_and_save]
claim never uses with_breakdown_file except [survey_and_save]

fn survey_and_save(survey: Survey, study: Study, files: Files) -> Results {
  // No survey starts until the streams and the catalog's file have been checked.
  claim before survey_all {
    any Files.check_streams(checked) returned _ { identical(checked, files) }
      and if files.catalog is some(out) { files.has_checked(out, :catalog) }
  }

  // Only the breakdown's path is written, once it's been seen to be neither the stars nor the
  // catalog.
  claim before io.save_or_print(written, _) {
    files.breakdown is some(out) and written == out and files.has_checked(out, :breakdown)
  }

  // Both files are checked again after the survey.
  claim if succeeds and files.catalog is some(out) {
    after survey_all returned _ { files.has_checked(out, :catalog) }
  }

  claim if succeeds and files.breakdown is some(out) {
    after with_catalog_sink returned _ { files.has_checked(out, :breakdown) }
  }

  // The catalog is only written in place if it's been seen not to be a regular file.
  claim before outputs.with_writer(written, is_saved) {
    files.catalog == written
      and (is_saved
        or any io.stat(asked) returned some(stat) { asked == written and stat.kind != :file })
  }

  // The breakdown that's saved adds up to the census that's returned.
  claim if succeeds { result.add_up(study) }
  claim if succeeds and files.breakdown is not none {
    any report.breakdown_table(_, saved) returned _ { identical(saved, result.answers) }
  }

  with_breakdown_file(files, study, () => {
    with_catalog_sink(files, (edit sink) => survey_stars(survey, study, files, edit sink))
  })
}

// Reads the stars, and writes their catalog to the sink.
fn survey_stars(survey: Survey, study: Study, files: Files, edit sink: Sink) -> Results {
  claim if succeeds { result.add_up(study) }

  // Standard input isn't surveyed if it may be coming from the catalog that would be replaced.
  claim before Sink.write {
    if io.open_stdin returned none and files.catalog is some(path) {
      any contents.may_feed(asked, _) returned false { asked == path }
    }
  }

  files.check_streams()
  stars = StarInput.open(files.stars)
  var reader = stars.reader()
  header = Header.read(edit reader)
  var pipe_check = PipeCheck(files, stars, header, edit reader)
  pipe_check.run()

  results = survey_unless_changed(Job(survey, study, header), stars, reader, edit sink)
  sink.sync()
  pipe_check.run()
  results
}

fn survey_unless_changed(
  job: Job,
  stars: StarInput,
  take reader: io.Reader,
  edit sink: Sink,
) -> Results {
  claim if succeeds { result.add_up(job.study) }

  results = survey_all(job, stars.file, Source(stars.file, reader), edit sink) catch BadLine(bad) {
    // If the file behind standard input is cut short, all that shows is half a row.
    if stars.file is none { stars.fail_if_changed() }
    fail bad
  }

  stars.fail_if_changed()
  results
}

fn run(options: Options) -> u8 {
  // A run succeeds only once its report has been written.
  claim if succeeds {
    any report.describe returned described {
      io.write_stdout(described) returned _ or write_stderr(described) returned _
    }
  }

  // The breakdown that's shown or saved adds up to the counts that are reported.
  claim before report.describe(counted, asked, found, _) { found.add_up(asked, counted) }

  files = Files(options.stars.path(), options.out?.path(), options.breakdown?.path())
  (survey, study) = (options.survey(), options.study())
  Results { census, answers } = survey_and_save(survey, study, files)

  ends_with_breakdown = not study.axes.is_empty() and files.breakdown is none
  text = report.describe(census, study, answers, ends_with_breakdown)
  files.check_streams()  // Stars may have been saved there during the survey.
  if files.catalog is none { write_stderr(text) } else { io.write_stdout(text) }
  0
}

// Unlike `io.print_error`, this fails if the text is lost.
fn write_stderr(text: Str) {
  claim if succeeds { Stderr.write(text) returned :done }

  if Stderr.write(text) is :failed(reason) { fail io.Error { path: "standard error", reason } }
}

fn main() -> u8 {
  options = cli.read<Options>("mock-survey") catch e {
    return if must_stay_silent(none) { 2 } else { cli.report(e) }
  }

  run(options) catch e {
    if must_stay_silent(options.stars.path()) { return 2 }
    if e is cli.Error(invalid) { return cli.report(invalid) }
    if e is io.Error { reason: :closed, .. } { return closed_pipe_code }
    code: u8 = if e is BadLine(_) { 1 } else { 2 }
    io.report(code, "mock-survey: {system.unquoted_line("{e}")}")
  }
}
