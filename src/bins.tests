fn bounds_around(edges: Str, value: F64) -> Text {
  parsed = Edges.parse(edges) else return "refused"
  parsed.bounds(parsed.bin_of(value)).join(",")
}

test bounds_around {
  "-1,-0.50,+2e0", -1.5 => "-inf,-1"
  "-1,-0.50,+2e0", -1.0 => "-1,-0.50"
  "-1,-0.50,+2e0", -0.5 => "-0.50,+2e0"
  "-1,-0.50,+2e0", 2.0  => "+2e0,inf"
  "0", -0.0             => "0,inf"
  "0", -5e-324          => "-inf,0"
  "-1e100,1e100", 1e200 => "1e100,inf"
  "0", F64.nan()        => ","
  "0", F64.infinity()   => ","
}

test "edges have to be numbers that strictly rise" {
  edges =
    each("", ",", "1,", ",1", "1,,2", "1, 2", "a", "nan", "inf", "2e100", "2,1", "1,1.0", "-0,0")
  expect Edges.parse(edges) is none
}

fn counting_to(count: Int) -> Text { List.filled_by(count, i => "{i + 1}").join(",") }

expect Edges.parse(counting_to(200))?.bin_count() == 202
expect Edges.parse(counting_to(201)) is none

test "a value is between the bounds of its bin" (count: u8, halves: u8) {
  value = F64(halves) / 2.0
  (from, to) = bounds_around(counting_to(Int(count) % 200 + 1), value).cut(',')
  expect from == "-inf" or (from.to_float() is some(low) and low <= value)
  expect to == "inf" or (to?.to_float() is some(high) and value < high)
}
