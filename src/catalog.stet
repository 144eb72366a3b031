// Writes the catalog as CSV.
import ./measure { Measurements }
import ./selection { Fate }
import ./stars { Block, Lane }

pub const header = "id,l,b,parallax,magnitude,pm_l,pm_b,radial_velocity\n"

// Angles are written to 9 places, and any from here up would round to 360.
const full_circle = 359.9999999995

pub fn write_rows(edit out: List<u8>, block: Block, measured: Measurements, fates: [Fate]) {
  require fates.size == measured.count

  // There's a row for each cataloged star, and for no other.
  claim write_row.calls.size == fates.count(fate => fate == :cataloged)
  claim before write_row(_, number, _, lane) {
    fates[lane] == :cataloged and number == block.numbers[lane]
  }

  for lane, fate in fates {
    if fate == :cataloged { write_row(edit out, block.numbers[lane], measured, lane) }
  }
}

fn write_row(edit out: List<u8>, number: u64, measured: Measurements, lane: Lane) {
  if Int.of(number) is some(small) { out.extend_number(small, 10) } else { out.extend("{number}") }
  longitude = measured.reading(:longitude, lane)
  write_cell(edit out, if longitude >= full_circle { 0.0 } else { longitude }, 9)
  write_cell(edit out, measured.reading(:latitude, lane), 9)
  write_cell(edit out, measured.reading(:parallax, lane), 6)
  write_cell(edit out, measured.reading(:magnitude, lane), 4)
  write_cell(edit out, measured.reading(:motion_l, lane), 6)
  write_cell(edit out, measured.reading(:motion_b, lane), 6)
  write_cell(edit out, measured.reading(:radial_velocity, lane), 4)
  out.push('\n')
}

type Places = Int where 1 <= it <= 9

const powers_of_ten: [Int; 10] = [
  1, 10, 100, 1000, 10_000, 100_000, 1_000_000, 10_000_000, 100_000_000, 1_000_000_000,
]

// Writes a comma and the number. It's inlined so that its divisions are by constants.
inline fn write_cell(edit out: List<u8>, value: F64, places: Places) {
  out.push(',')
  scale = powers_of_ten[places]
  scaled = value.abs() * F64(scale)
  if not (scaled < 1e15) {
    out.extend(value.to_fixed(places))
    return
  }

  units = Int(scaled + 0.5)
  if value < 0.0 and units > 0 { out.push('-') }
  out.extend_number(units / scale, 10)

  // Adding `scale` keeps the fraction's leading zeros, behind a 1 that becomes the point.
  point = out.size
  out.extend_number(units % scale + scale, 10)
  out[point] = '.'
}
