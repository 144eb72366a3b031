// Opens the catalog's and the breakdown's files before a survey, so that a bad name is found early,
// and saves them after it. Each is checked both times, however long the survey took.
import file_changes { Writer }
import io
import ./files { Files }
import ./pipeline { Results }
import ./report
import ./sink { Sink }
import ./study { Study }

const sync_interval = 16 << 20

// Saves the breakdown of the survey's results, if it has a file.
pub fn with_breakdown_file<E>(
  files: Files,
  study: Study,
  survey: fn() -> Results fails E,
) -> Results {
  path = files.breakdown else return survey()
  files.check(path, :breakdown)

  var results: Results? = none
  io.save_or_print(path, add => {
    found = survey()
    add(report.breakdown_table(study, found.answers))
    results = found

    // The file may have been written since, or on a disk that ignores case, be the new catalog.
    files.check(path, :breakdown)
  })

  results else panic("a save that succeeds has run the survey")
}

// Gives the survey a sink for its catalog.
pub fn with_catalog_sink<E>(files: Files, survey: fn(edit Sink) -> Results fails E) -> Results {
  path = files.catalog else {
    var sink = Sink.stdout()
    return survey(edit sink)
  }

  files.check(path, :catalog)

  // A file is replaced only once it's complete. A pipe or a device can only be written as we go.
  is_saved = not (io.stat(path) is some(stat) and stat.kind != :file)
  var results: Results? = none
  with_writer(path, is_saved, (edit writer) => {
    var sink = Sink.of(edit writer, if is_saved { sync_interval } else { none })
    results = survey(edit sink)
    writer = sink.take_writer()
    files.check(path, :catalog)
  })

  results else panic("a save that succeeds has run the survey")
}

fn with_writer<E>(path: Path, is_saved: Bool, fill: fn(edit Writer) fails E | io.Error) {
  // Only this path is written, and a save is all or nothing.
  claim never uses files except [
    file_changes.save_by_writer,
    file_changes.create,
    file_changes.write_from,
    fill,
  ]
  claim before file_changes.save_by_writer(saved, _, _) { saved == path }
  claim before file_changes.create(created) { created == path and not is_saved }
  claim before file_changes.write_from { not is_saved }

  if is_saved {
    file_changes.save_by_writer(path, fill)
  } else {
    file_changes.write_from(file_changes.create(path), 0, fill)
  }
}
