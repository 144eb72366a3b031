// Cuts a star file into pieces of whole lines without reading them, so that each core can read its
// own. The cuts are where a `streams.LineReader` makes them, so a file and a pipe give the same
// sums.
import io
import masks

// A line's end is usually within this many bytes.
const probe_size = 512

// Returns where the piece at `start` ends. It has all the whole lines in the next `piece_size`
// bytes, or if there are none, one line.
pub fn find_end(file: io.File, start: Size, file_size: Size, piece_size: Size) -> Size {
  require start < file_size, piece_size > 0

  claim never uses files except [files.read]
  claim if succeeds { start < result <= file_size }
  claim every contents: List<u8> {
    if succeeds and io.holds(file.name, contents) {
      result == file_size or contents.get(result - 1) == '\n'
    }
  }

  limit = min(start + piece_size, file_size)
  var probe = List<u8>(), at = limit, step: Size = probe_size
  while at > start {
    size = min(step, at - start)
    at -= size
    read_part(file, at, size, edit probe)
    if probe[..size].find_last('\n') is some(found) { return at + found + 1 }
    step = max(piece_size / 8, probe_size)
  }

  at = limit
  while at < file_size {
    size = min(step, file_size - at)
    read_part(file, at, size, edit probe)
    if probe[..size].find('\n') is some(found) { return at + found + 1 }
    at += size
  }

  file_size
}

// Fills the front of the buffer.
pub fn read_part(file: io.File, at: Size, size: Size, edit buffer: List<u8>) {
  claim never uses files except [files.read]
  claim every contents: List<u8> {
    if succeeds and size > 0 and io.holds(file.name, contents) {
      at + size <= contents.size
        and size <= buffer.size
        and buffer[..size] == contents[at..at + size]
    }
  }

  buffer.grow_to(size, 0)

  // An `io.Reader` fails in the same way if its file gets shorter.
  if file.read_at(at, edit buffer[..size]) < size { fail file.error(:busy) }
}

pub simd fn count_newlines(text: [u8]) -> Size {
  var count: Size = 0, at: Size = 0
  while at + 64 <= text.size {
    count += masks.bitmask_x64(k => text[at + k] == '\n').count_ones()
    at += 64
  }

  count + text[at..].count(byte => byte == '\n')
}
