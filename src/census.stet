// Counts the stars by their fates, and averages their true properties.
import ./measure { Truth, Truths, truth_count }
import ./selection { Fate }
import ./stars { Column, block_size }

const fate_count = 6

pub type Counts { pub readonly stars: Int = 0, by_fate: [Int; fate_count] = [0; fate_count] }
  // Every star is counted under exactly one fate.
  claim @by_fate.sum() == @stars

pub fn Counts.new() -> Counts {
  claim result.stars == 0 and every fate: Fate { result.of(fate) == 0 }

  Counts {}
}

pub fn Counts.of(self, fate: Fate) -> Int { @by_fate[Int(fate)] }

pub fn Counts.add(edit self, fates: [Fate]) {
  claim @stars == old @stars + fates.size
  claim every fate: Fate {
    @of(fate) == (old self).of(fate) + fates.count(each => each == fate)
  }

  for fate in fates {
    @by_fate[Int(fate)] += 1
    @stars += 1
  }
}

pub fn Counts.merge(edit self, other: Counts) {
  claim @stars == old @stars + other.stars
  claim every fate: Fate { @of(fate) == (old self).of(fate) + other.of(fate) }

  for i in 0..fate_count { @by_fate[i] += other.by_fate[i] }
  @stars += other.stars
}

pub type Mean { sum: F64 = 0.0, count: Int = 0 }

// Returns none if there was nothing to average.
pub fn Mean.value(self) -> F64? {
  if @count == 0 { none } else { @sum / F64(@count) }
}

pub fn Mean.plus(self, other: Mean) -> Mean {
  Mean { sum: @sum + other.sum, count: @count + other.count }
}

pub type Census {
  pub readonly counts: Counts = Counts(),
  cataloged_means: [Mean; truth_count] = [Mean {}; truth_count],
  missed_means: [Mean; truth_count] = [Mean {}; truth_count],
}

pub fn Census.new() -> Census { Census {} }

pub fn Census.cataloged(self, truth: Truth) -> Mean { @cataloged_means[Int(truth)] }

pub fn Census.missed(self, truth: Truth) -> Mean { @missed_means[Int(truth)] }

pub fn Census.add(edit self, truths: Truths, fates: [Fate]) {
  require fates.size == truths.count

  @counts.add(fates)
  var is_cataloged = [0; block_size], is_missed = [0; block_size]
  for lane, fate in fates {
    (is_cataloged[lane], is_missed[lane]) = (Int(fate == :cataloged), Int(fate != :cataloged))
  }

  for i, column in truths.columns {
    @cataloged_means[i] = @cataloged_means[i].plus(mean_of(column, is_cataloged))
    @missed_means[i] = @missed_means[i].plus(mean_of(column, is_missed))
  }
}

pub fn Census.merge(edit self, other: Census) {
  @counts.merge(other.counts)
  for i in 0..truth_count {
    @cataloged_means[i] = @cataloged_means[i].plus(other.cataloged_means[i])
    @missed_means[i] = @missed_means[i].plus(other.missed_means[i])
  }
}

// Averages the lanes that are marked with 1, apart from stars that don't have this property. It
// keeps a row of sums, so that one addition needn't wait for the last, and counts in floats, which
// have no overflow to check.
simd fn mean_of(values: Column, marks: [Int; block_size]) -> Mean {
  var sums = [0.0; 8], counts = [0.0; 8]
  for at in 0..block_size by 8 {
    for k in 0..8 {
      is_included = (marks[at + k] == 1) & values[at + k].is_finite()
      sums[k] += if is_included { values[at + k] } else { 0.0 }
      counts[k] += if is_included { 1.0 } else { 0.0 }
    }
  }

  var mean = Mean {}
  for k in 0..8 {
    mean = mean.plus(Mean { sum: sums[k], count: Int(counts[k]) })
  }

  mean
}
