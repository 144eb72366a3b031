import sim
import system { FakeDisk }

with Fs, Disk, FileInfo, FileControl = FakeDisk.new()

// Gives each line to the stretch that it starts in.
fn cut_plainly(text: [u8], layout: Layout) -> List<List<u8>> {
  var pieces = List<List<u8>>(), at = layout.start
  for line in text[layout.start..].split_inclusive('\n') {
    stretch = (at - layout.start) / layout.stretch_size
    pieces.grow_to(stretch + 1, [])
    pieces[stretch].extend(line)
    at += line.size
  }

  pieces.filter(piece => not piece.is_empty())
}

test "a file and a pipe are cut in the same places, whatever the lines' sizes" (line_count: u8) {
  var text = copy "header\n".bytes
  for i in 0..Int(line_count % 16) {
    size = sim.one_of([0, 1, Sim.below(20), Sim.below(20), overhang + Sim.below(5000)])
    text.extend("{"{i % 10}".repeat(size)}\n")
  }

  if Sim.below(2) == 0 { text.extend("unfinished") }
  layout = Layout { start: 7, end: text.size, stretch_size: sim.one_of([7, 8, 16, 100, 2000]) }
  io.save("stars", text)
  file = io.open("stars")
  var shared_out = List<List<u8>>(), buffer = List<u8>()
  for stretch in 0..(layout.end - layout.start).ceil_div(layout.stretch_size) {
    (from, to) = read_stretch(file, layout, stretch, edit buffer)
    if from < to { shared_out.push(copy buffer[from..to]) }
  }

  var in_turn = List<List<u8>>(), reader = file.reader(at: layout.start)
  while next_lines(edit reader, layout) is some(piece) { in_turn.push(piece) }
  expect shared_out == cut_plainly(text, layout) and in_turn == shared_out
  expect count_newlines(text) == text.count(byte => byte == '\n')
}

test "a file that has become shorter is a failure" {
  io.save("stars", "header\n1\n2\n")
  var buffer = List<u8>()
  layout = Layout { start: 7, end: 12, stretch_size: 2 }
  expect read_stretch(io.open("stars"), layout, 1, edit buffer) fails io.Error { reason: :busy, .. }
}
