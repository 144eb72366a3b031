fn plain_mean(stars: [(u8, Fate, i16?)]) -> F64? {
  values = stars.filter_map(star => star.2)
  if values.is_empty() { none } else { F64(values.sum(value => Int(value))) / F64(values.size) }
}

test "a breakdown in parts matches plain counts and averages" (
  parts: List<List<(u8, Fate, i16?)>>,
) {
  var breakdown = Breakdown(3, 2)
  for part in parts {
    var values = List<F64>()
    for (_, _, value) in part {
      values.extend([1.0, if value is some(known) { F64(known) } else { F64.nan() }])
    }

    breakdown.add(part.map(star => Entry { row: star.0 % 3, fate: star.1 }), values)
  }

  for row in 0..3 {
    stars = parts.flat_map(part => part.filter(star => Int(star.0 % 3) == row))
    in_field = stars.filter(star => star.1 is not :at_observer | :outside_field)
    cataloged = stars.filter(star => star.1 == :cataloged)
    expect breakdown.counts[row].stars == stars.size
    for fate in Fate.all {
      expect breakdown.counts[row].of(fate) == stars.count(star => star.1 == fate)
    }

    expect breakdown.completeness(row)
      == if in_field.is_empty() { none } else { F64(cataloged.size) / F64(in_field.size) }
    expect breakdown.mean(row, 0, :everyone) == if stars.is_empty() { none } else { 1.0 }
    expect breakdown.mean(row, 1, :everyone) == plain_mean(stars)
    expect breakdown.mean(row, 1, :field) == plain_mean(in_field)
    expect breakdown.mean(row, 1, :cataloged) == plain_mean(cataloged)
  }
}

// Plain addition gives 4600000.099984.
test "rounding doesn't build up in a bin's average over many stars" {
  var breakdown = Breakdown(1, 1)
  entries = [Entry { row: 0, fate: :cataloged }; 1000]
  for _ in 0..200 { breakdown.add(entries, [4600000.1; 1000]) }
  expect breakdown.mean(0, 0, :everyone)?.to_fixed(6) == "4600000.100000"
}
