// Reads, surveys and writes the pieces on all cores. The catalog comes out in the order of the
// input.
import cores
import io
import streams
import system
import tasks
import ./catalog
import ./census { Census }
import ./lines { a_cut_after_a_newline_loses_no_row, row_count, rows_from }
import ./pieces
import ./selection { Fate }
import ./sink { Sink }
import ./star_file { BadLine, Header }
import ./study { Answers, Study }
import ./survey { Desk, Findings, Survey }

const usual_piece_size = 1 << 18

// What the report and the breakdown are made from.
pub data Results { census: Census, answers: Answers }

pub spec fn Results.add_up(self, study: Study) -> Bool { @answers.add_up(study, @census) }

// What each piece is added to, in turn.
type Output { sink: Sink, census: Census = Census(), answers: Answers }

fn Output.add(edit self, take findings: Findings) {
  // A piece's rows are written once, and its stars are counted once.
  claim Sink.write.calls.size == 1
  claim before Sink.write(_, bytes) { bytes == old findings.page }
  claim if succeeds {
    @census.counts.stars == old @census.counts.stars + old findings.census.counts.stars
  }

  claim if succeeds {
    every fate: Fate {
      @census.counts.of(fate)
        == (old @census.counts).of(fate) + (old findings.census.counts).of(fate)
    }
  }

  claim if succeeds {
    every fate: Fate {
      @answers.breakdown.count(fate)
        == (old @answers.breakdown).count(fate) + (old findings.notes).count(fate)
    }
  }

  @sink.write(findings.page)
  @census.merge(findings.census)
  @answers.add(findings.notes)
  Spares.put_page(take findings.page)
}

// What a core needs while it works on a piece.
type Bench { text: List<u8> = [], desk: Desk = Desk() }

// Memory that's used again. The last in is the first out, so a core usually gets its own back, and
// finds it in its cache.
type Shelf { benches: List<Box<Bench>> = [], pages: List<List<u8>> = [] }

fn Shelf.take_bench(edit self) -> Box<Bench>? { @benches.pop() }

fn Shelf.put_bench(edit self, take bench: Box<Bench>) { @benches.push(bench) }

fn Shelf.take_page(edit self) -> List<u8>? { @pages.pop() }

fn Shelf.put_page(edit self, take page: List<u8>) { @pages.push(page) }

locked port Spares = Shelf { take_bench, put_bench, take_page, put_page }

// Works out each piece's first line, once the lines of all the earlier ones have been counted.
type Tally {
  next_piece: Size = 0,
  next_line: Int,
  counts: Map<Int, LineCount> = Map(),  // of the later pieces that were counted early
  first_lines: Map<Int, Int> = Map(),
  advanced: tasks.Notify,
}

type LineCount { lines: Int, wants_first_line: Bool }

fn Tally.add(edit self, piece: Size, count: LineCount) {
  @counts[piece] = count
  while @counts.swap_remove(@next_piece) is some(next) {
    if next.wants_first_line {
      @first_lines[@next_piece] = @next_line
      if @next_piece != piece { @advanced.wake_all() }
    }

    @next_line += next.lines
    @next_piece += 1
  }
}

fn Tally.take_first_line(edit self, piece: Size) -> Int? { @first_lines.swap_remove(piece) }

fn Tally.knows(self, piece: Size) -> Bool { piece < @next_piece }

locked port Lines = Tally { add, knows, take_first_line }

fn first_line_of(piece: Size, text: [u8], advanced: tasks.Notify) -> Int {
  Lines.add(piece, LineCount { lines: pieces.count_newlines(text), wants_first_line: true })
  if Lines.take_first_line(piece) is some(line) { return line }

  // This is only canceled when another piece has failed, and then that's what is reported.
  _ = advanced.wait_until(() => Lines.knows(piece))
  Lines.take_first_line(piece) else fail NoAnswer {}
}

// A pipe or a small file is read in turn, as a stream. A large file is only cut up in turn, and is
// read by the cores side by side.
pub type Source = stream(io.Reader, streams.LineReader) | file(Uncut)

// What's left of a file.
type Uncut { start: Size, end: Size, piece_size: Size }

// The reader is just below the header. With no `stars`, it reads standard input.
pub fn Source.new(
  stars: io.File?,
  take reader: io.Reader,
  piece_size: Size = usual_piece_size,
) -> Source {
  // A small file may be one of the system's, whose size isn't true.
  start = reader.position()
  if stars is not none and reader.size() is some(end) and end > start + piece_size {
    :file(Uncut { start, end, piece_size })
  } else {
    :stream(reader, streams.LineReader.new_batching(system.no_limit, piece_size))
  }
}

type Input { source: Source, next_piece: Size = 0 }

// The text is on the bench, or else is at `offset` in the file.
type Piece { number: Size, bench: Box<Bench>, offset: Size?, size: Size }

fn Input.next(edit self, stars: io.File?) -> Piece? {
  // A file's pieces follow on from each other, up to its end.
  claim if succeeds and old @source is :file(before) {
    @source is :file(after) and after.end == before.end and match result {
      some(piece) => piece.offset == before.start and after.start == before.start + piece.size
      none => before.start == before.end
    }
  }

  // No cut splits a row.
  claim every contents: List<u8> {
    if succeeds
        and result is some(piece)
        and stars is some(file)
        and io.holds(file.name, contents)
        and old @source is :file(Uncut { start, end, .. })
        and end == contents.size {
      start + piece.size <= end
        and rows_from(contents, start)
          == row_count(contents[start..start + piece.size])
            + rows_from(contents, start + piece.size)
    }
  }

  claim never uses files except [files.read]

  var piece = Piece {
    number: @next_piece,
    bench: Spares.take_bench() else Box.of(Bench {}),
    offset: none,
    size: 0,
  }

  match edit @source {
    :stream(reader, lines) => {
      if not lines.next(() => reader.next()) { return none }
      piece.bench.text.clear()
      piece.bench.text.extend(lines.line_with_ending())
      piece.size = piece.bench.text.size
    }
    :file(rest) => {
      if rest.start == rest.end { return none }
      file = stars else panic("only a file is cut up")
      end = pieces.find_end(file, rest.start, rest.end, rest.piece_size)
      prove every contents: List<u8> {
        if io.holds(file.name, contents) and rest.end == contents.size {
          rows_from(contents, rest.start)
            == row_count(contents[rest.start..end]) + rows_from(contents, end)
        }
      } by {
        a_cut_after_a_newline_loses_no_row(contents, rest.start, end)
      }

      (piece.offset, piece.size, rest.start) = (rest.start, end - rest.start, end)
    }
  }

  @next_piece += 1
  piece
}

pub type Job { survey: Survey, pub readonly study: Study, header: Header, advanced: tasks.Notify }

// Fails unless the header has each column that the study names, once.
pub fn Job.new(survey: Survey, study: Study, take header: Header) -> Job {
  for at, name in study.columns { header.ask_for(name, wants_text: study.keeps_column(at)) }
  Job { survey, study, header, advanced: tasks.Notify.new() }
}

fn Job.observe(self, stars: io.File?, take piece: Piece) -> Findings {
  // The piece is surveyed once, and nothing is left over from an earlier one.
  claim if succeeds { Survey.observe.calls.size == 1 }
  claim before Survey.observe(_, _, _, _, _, _, findings) { findings.page.is_empty() }

  claim if succeeds { result.agree(@study) }

  // It has a star for each row, whether it's in a file or came from a stream.
  spec size = old piece.size
  claim never uses files except [files.read]
  claim every contents: List<u8> {
    if succeeds
        and size > 0
        and stars is some(file)
        and old piece.offset is some(at)
        and io.holds(file.name, contents) {
      at + size <= contents.size
        and result.census.counts.stars == row_count(contents[at..at + size])
    }
  }

  claim if succeeds and old piece.offset is none {
    result.census.counts.stars == row_count((old piece.bench.text).first_items(size))
  }

  var bench = take piece.bench, findings = Findings { page: Spares.take_page() else [] }
  findings.page.clear()
  if stars is some(file) and piece.offset is some(at) {
    pieces.read_part(file, at, piece.size, edit bench.text)
  }

  edit desk = bench.desk
  text = bench.text[..piece.size]
  if @header.has_ids() {
    // Only an error needs to know its line, so the lines are counted as they're read.
    stand_in = @header.line + 1
    lines = @survey.observe(@study, @header, text, stand_in, edit desk, edit findings) catch bad {
      fail BadLine {
        ..bad,
        line: first_line_of(piece.number, text, @advanced) + bad.line - stand_in,
      }
    }

    Lines.add(piece.number, LineCount { lines, wants_first_line: false })
  } else {
    first_line = first_line_of(piece.number, text, @advanced)
    _ = @survey.observe(@study, @header, text, first_line, edit desk, edit findings)
  }

  Spares.put_bench(bench)
  findings
}

// Surveys all that's in the source, which was made from `stars`, and writes the catalog to the
// sink.
pub fn survey_all(job: Job, stars: io.File?, take source: Source, edit sink: Sink) -> Results {
  // As many pieces are surveyed and added to the output as are cut. The last `next` finds none.
  claim if succeeds { Job.observe.calls.size + 1 == Input.next.calls.size }
  claim if succeeds { Output.add.calls.size == Job.observe.calls.size }

  claim if succeeds { result.add_up(job.study) }

  sink.write(catalog.header_with(job.study.kept.map(column => column.heading)))
  with Spares = Shelf {}, Lines = Tally { next_line: job.header.line + 1, advanced: job.advanced } {
    (output, _) = cores.fold_stream(
      Input { source },
      (edit input) => input.next(stars),
      :in_order,
      Output { sink: sink.take(), answers: Answers(job.study) },
      piece => job.observe(stars, piece),
      Output.add,
    )
    sink = take output.sink
    Results { census: output.census, answers: take output.answers }
  }
}
