// Writes the catalog as CSV.
import ./digits { Decimals, Pieces, Places, max_decimal, powers_of_ten }
import ./measure { Measurements, reading_count }
import ./selection { Fate }
import ./stars { Lane, LaneSet }

pub const header = "id,l,b,parallax,magnitude,pm_l,pm_b,radial_velocity\n"

// Angles are written to 9 places, and any from here up would round to 360.
const full_circle = 359.9999999995

const column_places: [Places; reading_count] = [9, 9, 6, 4, 6, 6, 4]

// The most that a row can touch if its cells were spelled in lanes.
const row_room = 3 * 10 + reading_count * 18 + 1

// Rows of the catalog. The buffer is kept longer than they are, so that they can be written a word
// at a time.
pub type Page { buffer: List<u8> = [], pub readonly size: Size = 0 }

pub fn Page.new() -> Page { Page {} }

pub fn Page.text(self) -> [u8] { @buffer[..@size] }

pub fn Page.clear(edit self) { @size = 0 }

// Scratch space, with the text of a block's cells.
pub type Typesetter {
  ids: [Pieces; 3] = [Pieces {}; 3],
  cells: [Decimals; reading_count] = [Decimals {}; reading_count],
  unusual: LaneSet = LaneSet.first(0),  // These lanes' cells can't be used.
}

pub fn Typesetter.new() -> Typesetter { Typesetter {} }

pub fn Typesetter.write_rows(edit self, edit page: Page, measured: Measurements, fates: [Fate]) {
  require fates.size == measured.count

  // There's a row for each cataloged star, and for no other.
  claim write_row.calls.size == fates.count(fate => fate == :cataloged)
  claim before write_row(_, _, number, _, lane) {
    fates[lane] == :cataloged and number == measured.numbers[lane]
  }

  @spell(measured)
  for lane, fate in fates {
    if fate == :cataloged {
      write_row(edit page, self, measured.numbers[lane], measured, lane)
    }
  }
}

fn Typesetter.spell(edit self, measured: Measurements) {
  digits.spell_wholes(measured.numbers, measured.count, edit @ids)
  for i in 0..reading_count {
    @cells[i].spell(measured.readings[i], measured.count, column_places[i])
  }

  @unusual = unusual_lanes(measured)
}

simd fn unusual_lanes(measured: Measurements) -> LaneSet {
  var sizes = [0.0; stars.block_size]
  for lane in 0..stars.block_size {
    var size = if measured.reading(:longitude, lane) >= full_circle { max_decimal } else { 0.0 }
    for i in 0..reading_count { size += measured.readings[i][lane].abs() }
    sizes[lane] = size
  }

  LaneSet.of(measured.count, lane => not (sizes[lane] < max_decimal))
}

inline fn write_row(
  edit page: Page,
  spelled: Typesetter,
  number: u64,
  measured: Measurements,
  lane: Lane,
) {
  if spelled.unusual.has(lane) { return write_any_row(edit page, number, measured, lane) }
  if page.size + row_room > page.buffer.size { page.buffer.grow_by(16 * row_room, 0) }
  edit room = page.buffer[page.size..page.size + row_room]
  var at: Size = 0
  for i in 0..3 {
    room.store_le64(at, spelled.ids[i].words[lane])
    at += spelled.ids[i].size(lane)
  }

  for i in 0..reading_count {
    room.store_le64(at, spelled.cells[i].heads.words[lane])
    at += spelled.cells[i].heads.size(lane)
    room.store_le64(at, spelled.cells[i].tails[lane])
    at += column_places[i] - 1
  }

  room[at] = '\n'
  page.size += at + 1
}

// The general way to write a row.
fn write_any_row(edit page: Page, number: u64, measured: Measurements, lane: Lane) {
  edit out = page.buffer
  out.truncate(page.size)
  if Int.of(number) is some(small) { out.extend_number(small, 10) } else { out.extend("{number}") }
  longitude = measured.reading(:longitude, lane)
  write_cell(edit out, if longitude >= full_circle { 0.0 } else { longitude }, column_places[0])
  for i in 1..reading_count {
    write_cell(edit out, measured.readings[i][lane], column_places[i])
  }

  out.push('\n')
  page.size = out.size
}

// Writes a comma and the number. It's inlined so that its divisions are by constants.
inline fn write_cell(edit out: List<u8>, value: F64, places: Places) {
  out.push(',')
  scale = powers_of_ten[places]
  scaled = value.abs() * F64(scale)
  if not (scaled < 1e15) {
    out.extend(value.to_fixed(places))
    return
  }

  units = Int(scaled + 0.5)
  if value < 0.0 and units > 0 { out.push('-') }
  out.extend_number(units / scale, 10)

  // Adding `scale` keeps the fraction's leading zeros, behind a 1 that becomes the point.
  point = out.size
  out.extend_number(units % scale + scale, 10)
  out[point] = '.'
}
