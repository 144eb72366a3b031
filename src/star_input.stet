// The open file or the stream that the stars are read from.
import io
import ./star_file { BadLine }

// There's no `file` if standard input has to be read in order, even when a file is behind it.
pub type StarInput { pub readonly file: io.File?, at_start: io.Stat? }

// With no path, it opens standard input.
pub fn StarInput.open(path: Path?) -> StarInput {
  file = if path is some(named) { io.open(named) } else { io.open_stdin() }
  at_start = stat_of(file)
  StarInput { file, at_start }
}

fn stat_of(file: io.File?) -> io.Stat? {
  if file is some(opened) { opened.stat() } else { io.stat("/dev/stdin") }
}

pub fn StarInput.is_regular_file(self) -> Bool { @file is not none and @at_start?.kind == :file }

// Standard input can only have one reader.
pub fn StarInput.reader(self) -> io.Reader {
  if @file is some(file) { file.reader() } else { io.stdin() }
}

// Otherwise the report could be of part of a galaxy, or of parts of two.
pub fn StarInput.fail_if_changed(self) {
  if @at_start?.kind == :file and stat_of(@file) != @at_start {
    fail io.Error { path: @file?.name else "standard input", reason: :changed }
  }
}
