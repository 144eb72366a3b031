expect Fate.all.size == fate_count

// Each star's truths are its value times 1, 2, 3 and so on. The unused lanes hold leftovers.
fn add_stars(edit census: Census, galaxy: [(Fate, F64)]) {
  var truths = Truths { count: galaxy.size, columns: [[999.0; block_size]; truth_count] }
  for lane, (_, value) in galaxy {
    for i in 0..truth_count { truths.columns[i][lane] = value * F64(i + 1) }
  }

  census.add(truths, galaxy.map(star => star.0))
}

fn plain_mean(values: [F64]) -> F64? {
  var sum = 0.0
  for value in values { sum += value }
  if values.is_empty() { none } else { sum / F64(values.size) }
}

test "a census in parts matches plain counts and averages" (parts: List<List<(Fate, i16)>>) {
  var census = Census(), galaxy = List<(Fate, F64)>()
  for part in parts {
    some_stars = part.map(((fate, value)) => (fate, F64(value)))
    var partial = Census()
    for block in some_stars.chunks(block_size) { add_stars(edit partial, block) }
    census.merge(partial)
    galaxy.extend(some_stars)
  }

  expect census.counts.stars == galaxy.size
  for fate in Fate.all {
    expect census.counts.of(fate) == galaxy.count(star => star.0 == fate)
  }

  for truth in Truth.all {
    scale = F64(Int(truth) + 1)
    cataloged = galaxy.filter(star => star.0 == :cataloged).map(star => star.1 * scale)
    missed = galaxy.filter(star => star.0 != :cataloged).map(star => star.1 * scale)
    expect census.means_of(truth).cataloged.value() == plain_mean(cataloged)
    expect census.means_of(truth).missed.value() == plain_mean(missed)
  }
}

test "a star that lacks a property is counted, but left out of that average" {
  var census = Census()
  add_stars(edit census, [
    (:at_observer, F64.nan()),
    (:too_faint, F64.infinity()),
    (:too_faint, 3.0),
  ])
  expect census.counts.stars == 3
  expect census.means_of(:distance).missed.value() == 3.0
  expect census.means_of(:distance).cataloged.value() is none
}

test "a star that lacks a property changes no other star's part in the average" (
  others: List<(Fate, i16)>,
  at: u8,
) {
  galaxy = others.first_items(block_size - 1).map(((fate, value)) => (fate, F64(value)))
  var with_it = copy galaxy, census = Census(), expected = Census()
  with_it.insert(Int(at) % (galaxy.size + 1), (:too_faint, each(F64.nan(), F64.infinity())))
  add_stars(edit census, with_it)
  add_stars(edit expected, galaxy)
  for truth in Truth.all {
    expect census.means_of(truth).cataloged == expected.means_of(truth).cataloged
    expect census.means_of(truth).missed == expected.means_of(truth).missed
  }
}
