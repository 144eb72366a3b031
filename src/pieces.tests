import sim
import streams
import system { FakeDisk }

with Fs, Disk, FileInfo, FileControl = FakeDisk.new()

test "a file is cut where a pipe is, whatever the lines' sizes" (line_count: u8) {
  var text = copy "header\n".bytes
  for i in 0..Int(line_count % 16) {
    size = sim.one_of([0, 1, Sim.below(20), Sim.below(20), probe_size + Sim.below(5000)])
    text.extend("{"{i % 10}".repeat(size)}\n")
  }

  if Sim.below(2) == 0 { text.extend("unfinished") }
  piece_size = sim.one_of([7, 8, 16, 100, 2000, 10_000])
  io.save("stars", text)
  file = io.open("stars")
  var at: Size = 7, reader = file.reader(at: 7), buffer = List<u8>()
  var lines = streams.LineReader.new_batching(system.no_limit, piece_size)
  while lines.next(() => reader.next()) {
    size = find_end(file, at, text.size, piece_size) - at
    read_part(file, at, size, edit buffer)
    expect buffer[..size] == lines.line_with_ending()
    at += size
  }

  expect at == text.size
  expect count_newlines(text) == text.count(byte => byte == '\n')
}

test "a file that has become shorter is a failure" {
  io.save("stars", "header\n1\n2\n")
  var buffer = List<u8>()
  file = io.open("stars")
  expect find_end(file, 9, 12, 100) fails io.Error { reason: :busy, .. }
  expect read_part(file, 9, 3, edit buffer) fails io.Error { reason: :busy, .. }
}
