fn cell(value: F64, places: Places) -> Text {
  var out = List<u8>()
  write_cell(edit out, value, places)
  out.into_text_lossy()
}

test cell {
  0.0, 4           => ",0.0000"
  -0.00004, 4      => ",0.0000"
  -0.00006, 4      => ",-0.0001"
  9.99996, 4       => ",10.0000"
  -12.0305, 6      => ",-12.030500"
  359.000000001, 9 => ",359.000000001"
  -1e20, 4         => ",-100000000000000000000.0000"
}

// These values are exact in binary, and so are their products with the scale.
test "a cell matches the library's formatting" (numerator: i32, places: Places) {
  value = F64(numerator) / 16.0
  expect cell(value, places) == ",{value.to_fixed(places)}"
}

test "only cataloged stars get rows, and a longitude never rounds up to 360" {
  var block = Block { count: 3 }, measured = Measurements { count: 3 }, out = List<u8>()
  (block.numbers[0], block.numbers[1], block.numbers[2]) = (5, 6, u64.max_value())
  for i in 0..measured.readings.size { measured.readings[i][0] = F64(i) + 0.5 }
  measured.readings[0][2] = each(359.9999999995, 360.0.nextafter(0.0))
  write_rows(edit out, block, measured, [:cataloged, :too_faint, :cataloged])
  expect out.into_text_lossy().lines() == [
    "5,0.500000000,1.500000000,2.500000,3.5000,4.500000,5.500000,6.5000",
    "18446744073709551615,0.000000000,0.000000000,0.000000,0.0000,0.000000,0.000000,0.0000",
  ]
  expect cell(full_circle.nextafter(0.0), 9) == ",359.999999999"
}
