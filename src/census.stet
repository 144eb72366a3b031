// Counts the stars by their fates, and averages their true properties.
import ./measure { Truth, Truths, truth_count }
import ./selection { Fate }
import ./stars { Column, block_size }

const fate_count = 6

pub type Counts { pub readonly stars: Int = 0, by_fate: [Int; fate_count] = [0; fate_count] }
  // Every star is counted under exactly one fate.
  claim @by_fate.sum() == @stars

pub fn Counts.new() -> Counts {
  claim result.stars == 0 and every fate: Fate { result.of(fate) == 0 }

  Counts {}
}

pub fn Counts.of(self, fate: Fate) -> Int { @by_fate[Int(fate)] }

pub fn Counts.add(edit self, fates: [Fate]) {
  claim @stars == old @stars + fates.size
  claim every fate: Fate {
    @of(fate) == (old self).of(fate) + fates.count(each => each == fate)
  }

  for fate in Fate.all { @by_fate[Int(fate)] += count_of(fate, fates) }
  @stars += fates.size
}

pub inline fn Counts.add_one(edit self, fate: Fate) {
  claim every each: Fate { @of(each) == (old self).of(each) + Int(each == fate) }

  @by_fate[Int(fate)] += 1
  @stars += 1
}

simd fn count_of(fate: Fate, fates: [Fate]) -> Size { fates.count(each => each == fate) }

pub fn Counts.merge(edit self, other: Counts) {
  claim @stars == old @stars + other.stars
  claim every fate: Fate { @of(fate) == (old self).of(fate) + other.of(fate) }

  for i in 0..fate_count { @by_fate[i] += other.by_fate[i] }
  @stars += other.stars
}

pub type Mean { sum: F64 = 0.0, count: Int = 0 }

// Returns none if there was nothing to average.
pub fn Mean.value(self) -> F64? {
  if @count == 0 { none } else { @sum / F64(@count) }
}

pub fn Mean.plus(self, other: Mean) -> Mean {
  Mean { sum: @sum + other.sum, count: @count + other.count }
}

// A quantity's mean over the cataloged stars, and over the missed ones.
pub data Means { cataloged: Mean = Mean {}, missed: Mean = Mean {} }

// It leaves out the stars that lack the value.
pub simd fn Means.of(values: Column, fates: [Fate]) -> Means {
  require fates.size <= block_size

  var is_cataloged = [0; block_size], is_missed = [0; block_size]
  for lane, fate in fates {
    (is_cataloged[lane], is_missed[lane]) = (Int(fate == :cataloged), Int(fate != :cataloged))
  }

  Means { cataloged: mean_of(values, is_cataloged), missed: mean_of(values, is_missed) }
}

// Averages the lanes that are marked with 1, apart from stars that don't have this property. It
// keeps a row of sums, so that one addition needn't wait for the last, and counts in floats, which
// have no overflow to check.
simd fn mean_of(values: Column, marks: [Int; block_size]) -> Mean {
  var sums = [0.0; 8], counts = [0.0; 8]
  for at in 0..block_size by 8 {
    for k in 0..8 {
      is_included = (marks[at + k] == 1) & values[at + k].is_finite()
      sums[k] += if is_included { values[at + k] } else { 0.0 }
      counts[k] += if is_included { 1.0 } else { 0.0 }
    }
  }

  var mean = Mean {}
  for k in 0..8 {
    mean = mean.plus(Mean { sum: sums[k], count: Int(counts[k]) })
  }

  mean
}

pub fn Means.plus(self, other: Means) -> Means {
  Means { cataloged: @cataloged.plus(other.cataloged), missed: @missed.plus(other.missed) }
}

pub type Census {
  pub readonly counts: Counts = Counts(),
  means: [Means; truth_count] = [Means {}; truth_count],
}

pub fn Census.new() -> Census { Census {} }

pub fn Census.means_of(self, truth: Truth) -> Means { @means[Int(truth)] }

pub fn Census.add(edit self, truths: Truths, fates: [Fate]) {
  require fates.size == truths.count

  claim @counts.stars == old @counts.stars + fates.size
  claim every fate: Fate {
    @counts.of(fate) == (old @counts).of(fate) + fates.count(each => each == fate)
  }

  before = @counts.of(:cataloged)
  @counts.add(fates)
  cataloged_count = @counts.of(:cataloged) - before
  (cataloged_sums, missed_sums) = sum_columns(truths, fates)
  for i, column in truths.columns {
    var added = Means {
      cataloged: Mean { sum: cataloged_sums[i], count: cataloged_count },
      missed: Mean { sum: missed_sums[i], count: fates.size - cataloged_count },
    }

    // Sums can't overflow, so this means that a star lacks the property.
    if not (added.cataloged.sum + added.missed.sum).is_finite() { added = Means.of(column, fates) }
    @means[i] = @means[i].plus(added)
  }
}

pub fn Census.merge(edit self, other: Census) {
  claim @counts.stars == old @counts.stars + other.counts.stars
  claim every fate: Fate {
    @counts.of(fate) == (old @counts).of(fate) + other.counts.of(fate)
  }

  @counts.merge(other.counts)
  for i in 0..truth_count { @means[i] = @means[i].plus(other.means[i]) }
}

type Sums = [F64; truth_count]

// Adds up each truth over the cataloged stars, and over the missed ones. It keeps a row of eight
// running sums for each, so that one addition needn't wait for the last.
simd fn sum_columns(truths: Truths, fates: [Fate]) -> (Sums, Sums) {
  require fates.size == truths.count

  // A lane's sign is 1 if its star is cataloged, and -1 if it's missed. It stays 0 past the last
  // star, because the last row of eight can reach lanes whose leftovers belong in neither sum.
  var signs = [0.0; block_size]
  for lane, fate in fates {
    signs[lane] = if fate == :cataloged { 1.0 } else { -1.0 }
  }

  var cataloged = [[0.0; 8]; truth_count], missed = [[0.0; 8]; truth_count]
  for group in 0..(fates.size + 7) / 8 {
    for i in 0..truth_count {
      for k in 0..8 {
        (sign, value) = (signs[8 * group + k], truths.columns[i][8 * group + k])
        cataloged[i][k] += if sign > 0.0 { value } else { 0.0 }
        missed[i][k] += if sign < 0.0 { value } else { 0.0 }
      }
    }
  }

  (row_totals(cataloged), row_totals(missed))
}

inline fn row_totals(rows: [[F64; 8]; truth_count]) -> Sums {
  var totals = [0.0; truth_count]
  for k in 0..8 {
    for i in 0..truth_count { totals[i] += rows[i][k] }
  }

  totals
}
