// Cuts the star file into pieces of whole lines. A piece has the lines that start in one stretch of
// the file, so each core can read its own, and a pipe is cut in the same places as a file.
import io
import masks

// The part of a file that holds the stars, and the size of each stretch of it.
pub data Layout { start: Size, end: Size, stretch_size: Size } where stretch_size > 0

// The lines of a stretch usually end within this many bytes past it.
const overhang = 1024

// Reads the lines that start in this stretch, and returns where they are in the buffer.
pub fn read_stretch(
  file: io.File,
  layout: Layout,
  stretch: Size,
  edit buffer: List<u8>,
) -> (Size, Size) {
  require layout.start > 0  // The header's newline comes first.

  // The byte before the stretch says whether a line starts right at it.
  at = layout.start + stretch * layout.stretch_size - 1
  available = layout.end - at
  var size = min(layout.stretch_size + overhang, available)
  var searched = min(layout.stretch_size, size)
  read_part(file, at, 0, size, edit buffer)
  newline = buffer[..searched].find('\n') else return (0, 0)
  loop {
    decreases available - size

    if buffer[searched..size].find('\n') is some(found) {
      return (newline + 1, searched + found + 1)
    }

    if size >= available { return (newline + 1, size) }
    (searched, size) = (size, min(2 * size + 1, available))
    read_part(file, at, searched, size, edit buffer)
  }
}

// Fills part of a buffer that stands for the file from `at` on.
fn read_part(file: io.File, at: Size, from: Size, to: Size, edit buffer: List<u8>) {
  buffer.grow_to(to, 0)

  // An `io.Reader` fails in the same way if its file gets shorter.
  if file.read_at(at + from, edit buffer[from..to]) < to - from { fail file.error(:busy) }
}

// Returns the lines that start in the stretch that the reader has come to, or none at its end.
pub fn next_lines(edit reader: io.Reader, layout: Layout) -> List<u8>? {
  left = layout.stretch_size - (reader.position() - layout.start) % layout.stretch_size
  var searched = left - 1
  while reader.fill(searched + 1) > searched {
    if reader.buffered()[searched..].find('\n') is some(found) {
      return take_bytes(edit reader, searched + found + 1)
    }

    searched = reader.buffered().size
  }

  if reader.buffered().is_empty() { none } else { take_bytes(edit reader, reader.buffered().size) }
}

fn take_bytes(edit reader: io.Reader, size: Size) -> List<u8> {
  bytes = copy reader.buffered()[..size]
  reader.skip(size)
  bytes
}

pub simd fn count_newlines(text: [u8]) -> Size {
  var count: Size = 0, at: Size = 0
  while at + 64 <= text.size {
    count += masks.bitmask_x64(k => text[at + k] == '\n').count_ones()
    at += 64
  }

  count + text[at..].count(byte => byte == '\n')
}
