import sim

fn cell(value: F64, places: Places) -> Text {
  var out = List<u8>()
  write_number(edit out, value, places)
  out.into_text_lossy()
}

test cell {
  0.0, 4           => "0.0000"
  -0.00004, 4      => "0.0000"
  -0.00006, 4      => "-0.0001"
  9.99996, 4       => "10.0000"
  -12.0305, 6      => "-12.030500"
  359.000000001, 9 => "359.000000001"
  -1e20, 4         => "-100000000000000000000.0000"
}

// These values are exact in binary, and so are their products with the scale.
test "a cell matches the library's formatting" (numerator: i32, places: Places) {
  value = F64(numerator) / 16.0
  expect cell(value, places) == "{value.to_fixed(places)}"
}

fn rows_of(measured: Measurements, fates: [Fate]) -> Text {
  var page = List<u8>(), typesetter = Typesetter()
  typesetter.write_rows(edit page, measured, fates, [], stars.all_lanes[..fates.size])
  page.utf8_lossy()
}

test "only cataloged stars get rows, and a longitude never rounds up to 360" {
  var measured = Measurements { count: 3 }
  (measured.numbers[0], measured.numbers[1], measured.numbers[2]) = (5, 6, u64.max_value())
  for i in 0..measured.readings.size { measured.readings[i][0] = F64(i) + 0.5 }
  measured.readings[0][2] = each(359.9999999995, 360.0.nextafter(0.0))
  expect rows_of(measured, [:cataloged, :too_faint, :cataloged]).lines() == [
    "5,0.500000000,1.500000000,2.500000,3.5000,4.500000,5.500000,6.5000",
    "18446744073709551615,0.000000000,0.000000000,0.000000,0.0000,0.000000,0.000000,0.0000",
  ]
  expect longitude_limit(9) == 359.9999999995
  expect cell(359.9999999995.nextafter(0.0), 9) == "359.999999999"
}

// Favors the numbers at which a digit is gained, or rounding could go either way.
fn any_reading(places: Places) -> F64 {
  last_place = 10.0.powi(-places)
  size = match Sim.below(3) {
    0 => 10.0.powi(Sim.below(14) - 10) + F64(Sim.below(5) - 2) * last_place / 2.0
    1 => (F64(Sim.below(10.pow(Sim.below(places + 4)))) + 0.5) * last_place
    else => F64(Sim.below(1 << 53)) / F64(1 << 53) * 10.0.powi(Sim.below(8) - 4)
  }

  if Sim.below(100) == 0 {
    return sim.one_of([-0.0, 9998.9, -9999.99999, 1e4, 1e20, F64.nan()])
  }

  if Sim.below(2) == 0 { size } else { -size }
}

fn any_id() -> u64 {
  bits = (u64(Sim.below(1 << 32)) << 32) | u64(Sim.below(1 << 32))
  random = bits >> Sim.below(64)
  step = u64(10).pow(Sim.below(20))
  sim.one_of([random, step, random / step * step]) -% u64(Sim.below(2))
}

test "rows that are spelled in lanes are those that the general way writes" (count: stars.Count) {
  var measured = Measurements { count }, expected = List<u8>()
  for lane in 0..count {
    measured.numbers[lane] = any_id()
    for i, places in column_places { measured.readings[i][lane] = any_reading(places) }
    write_any_row(edit expected, measured.numbers[lane], measured, lane)
  }

  expect rows_of(measured, List.filled(count, Fate.cataloged)) == expected.utf8_lossy()
}
