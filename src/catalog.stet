// Writes the catalog as CSV.
import csv
import ./digits { Decimals, ShortTexts, Places, max_decimal, powers_of_ten }
import ./measure { Measurement, Measurements, reading_count }
import ./selection { Fate }
import ./stars { Lane, LaneSet, block_size, whole_vectors }
import ./texts { Texts }

pub const usual_headings: List<Text> = [
  "id", "l", "b", "parallax", "magnitude", "pm_l", "pm_b", "radial_velocity",
]

pub fn header_with(kept: [Text]) -> Text {
  var line = ""
  csv.add_exact_row(edit line, usual_headings + kept, ',', :lf)
  line
}

const column_places: [Places; reading_count] = [9, 9, 6, 4, 6, 6, 4]

// Whether a line has the form of a catalog's row.
pub fn could_write(row: [u8]) -> Bool {
  cells = row.split(',').list()
  if cells.size < usual_headings.size or cells[0].to_u64() is none { return false }
  for i, places in column_places {
    if cells[i + 1].cut('.').1?.size != places { return false }
  }

  cells.all(cell => cell.is_empty() or cell.to_float() is not none)
}

// The most that a row can touch if its cells were spelled in lanes.
const row_room = 3 * 10 + reading_count * 18 + 1

// Scratch space, with the text of a block's cells.
pub type Typesetter {
  ids: [ShortTexts; 3] = [ShortTexts {}; 3],
  cells: [Decimals; reading_count] = [Decimals {}; reading_count],
  unusual: LaneSet = LaneSet.first(0),  // These lanes' cells can't be used.
  // Rows are put together here, where small stores are cheap, and are then copied out.
  text: [u8; row_room * block_size] = [0; row_room * block_size],
}

pub fn Typesetter.new() -> Typesetter { Typesetter {} }

// The stars that `write_rows` makes rows for.
pub spec fn entries(measured: Measurements, fates: [Fate]) -> [Measurement] {
  range_list(0, measured.count)
    .filter(lane => fates.get(lane) == :cataloged)
    .map(lane => measured.at(lane))
}

// `origins` gives each measured star's lane in the `kept` columns.
pub fn Typesetter.write_rows(
  edit self,
  edit out: List<u8>,
  measured: Measurements,
  fates: [Fate],
  kept: [Texts],
  origins: [Lane],
) {
  require fates.size == measured.count, origins.size == measured.count

  // There's one row for each cataloged star, in order, and none for any other.
  claim Typesetter.write_row.calls.size == fates.count(fate => fate == :cataloged)
  claim before Typesetter.write_row(_, _, _, number, from, lane) {
    fates[lane] == :cataloged
      and number == measured.numbers[lane]
      and identical(from, measured)
      and Typesetter.write_row.calls.size == fates[..lane].count(fate => fate == :cataloged)
  }

  // Each row gets its own star's kept cells, once.
  claim add_cells.calls.size == if kept.is_empty() { 0 } else { Typesetter.write_row.calls.size }
  claim before add_cells(_, columns, origin) {
    last Typesetter.write_row(_, _, _, _, _, lane) returned _
      and origin == origins[lane]
      and identical(columns, kept)
      and add_cells.calls.size + 1 == Typesetter.write_row.calls.size
  }

  @spell(measured)
  var size: Size = 0
  for lane, fate in fates {
    invariant add_cells.calls.size
      == if kept.is_empty() { 0 } else { Typesetter.write_row.calls.size }

    if fate == :cataloged {
      @write_row(edit out, edit size, measured.numbers[lane], measured, lane)
      if not kept.is_empty() {
        out.extend(@text[..size])
        size = 0
        add_cells(edit out, kept, origins[lane])
      }
    }
  }

  out.extend(@text[..size])
}

fn Typesetter.spell(edit self, measured: Measurements) {
  digits.spell_wholes(measured.numbers, measured.count, edit @ids)
  for i in 0..reading_count {
    @cells[i].spell(measured.readings[i], measured.count, column_places[i], after_comma: true)
  }

  @unusual = unusual_lanes(measured)
}

simd fn unusual_lanes(measured: Measurements) -> LaneSet {
  var unusual_count = 0
  for lane in 0..whole_vectors(measured.count) { unusual_count += Int(is_unusual(measured, lane)) }
  if unusual_count == 0 { return LaneSet.first(0) }
  LaneSet.of(measured.count, lane => is_unusual(measured, lane))
}

inline fn is_unusual(measured: Measurements, lane: Lane) -> Bool {
  rounds_to_360 = measured.reading(:longitude, lane) >= longitude_limit(column_places[0])
  var size = if rounds_to_360 { max_decimal } else { 0.0 }
  for i in 0..reading_count { size += measured.readings[i][lane].abs() }
  not (size < max_decimal)
}

// Adds a row to the `size` bytes that are waiting in `text`, or writes those and the row to `out`.
inline fn Typesetter.write_row(
  edit self,
  edit out: List<u8>,
  edit size: Size,
  number: u64,
  measured: Measurements,
  lane: Lane,
) {
  if @unusual.has(lane) {
    out.extend(@text[..size])
    size = 0
    return write_any_row(edit out, number, measured, lane)
  }

  edit room = @text[size..size + row_room]
  var at: Size = 0
  for i in 0..3 {
    room.store_le64(at, @ids[i].words[lane])
    at += @ids[i].size(lane)
  }

  for i in 0..reading_count {
    room.store_le64(at, @cells[i].heads.words[lane])
    at += @cells[i].heads.size(lane)
    room.store_le64(at, @cells[i].tails[lane])
    at += column_places[i] - 1
  }

  room[at] = '\n'
  size += at + 1
}

// Adds a star's kept cells to the last row.
fn add_cells(edit out: List<u8>, kept: [Texts], origin: Lane) {
  require out.size > 0

  // All that's been written stays as it is, up to that row's newline.
  claim out == (old out)[..(old out).size - 1] + cells_of(kept, origin) + ['\n']

  out.pop()
  for column in kept {
    out.push(',')
    out.extend(column.get(origin))
  }

  out.push('\n')
}

spec fn cells_of(kept: [Texts], origin: Lane) -> [u8] {
  last = kept.last() else return []
  cells_of(kept[..kept.size - 1], origin) + [','] + last.at(origin)
}

// The general way to write a row.
fn write_any_row(edit out: List<u8>, number: u64, measured: Measurements, lane: Lane) {
  if Int.of(number) is some(small) { out.extend_number(small, 10) } else { out.extend("{number}") }
  out.push(',')
  write_longitude(edit out, measured.reading(:longitude, lane), column_places[0])
  for i in 1..reading_count {
    out.push(',')
    write_number(edit out, measured.readings[i][lane], column_places[i])
  }

  out.push('\n')
}

// The least longitude that would round to 360.
pub inline fn longitude_limit(places: Places) -> F64 { 360.0 - 0.5 / F64(powers_of_ten[places]) }

// No star has longitude 360, so one that would round to it is written as 0.
pub inline fn write_longitude(edit out: List<u8>, longitude: F64, places: Places) {
  write_number(edit out, if longitude >= longitude_limit(places) { 0.0 } else { longitude }, places)
}

// It's inlined so that its divisions are by constants.
pub inline fn write_number(edit out: List<u8>, value: F64, places: Places) {
  scale = powers_of_ten[places]
  scaled = value.abs() * F64(scale)
  if not (scaled < 1e15) {
    out.extend(value.to_fixed(places))
    return
  }

  units = Int(scaled + 0.5)
  if value < 0.0 and units > 0 { out.push('-') }
  out.extend_number(units / scale, 10)

  // Adding `scale` keeps the fraction's leading zeros, behind a 1 that becomes the point.
  point = out.size
  out.extend_number(units % scale + scale, 10)
  out[point] = '.'
}
