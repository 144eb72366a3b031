// Counts and averages the stars in each row of the breakdown.
//
// There can be 40,804 rows, which is far more than a piece has stars. So a piece only lists its
// stars, and the lists are added to one table, in the order of the input.
import ./census { Counts }
import ./selection { Fate }

pub data Entry { row: u16, fate: Fate }

// The stars that an average is over. Each group is a part of the one before it.
pub table Group | suffix: Str {
  everyone      | "all"
  field         | "field"
  cataloged     | "cataloged"
}

// The smallest group that has a star with this fate.
table group_of(fate: Fate) -> Group {
  :at_observer or :outside_field               => :everyone
  :too_bright or :too_faint or :hidden_by_dust => :field
  :cataloged                                   => :cataloged
}

// `lost` is what rounding has left out of `sum`. Over millions of additions, that would show.
type Total { sum: F64 = 0.0, lost: F64 = 0.0, count: Int = 0 }

inline fn Total.add(edit self, value: F64) {
  sum = @sum + value
  added = sum - @sum
  @lost += (@sum - (sum - added)) + (value - added)
  @sum = sum
  @count += 1
}

// Each row has `width` averages, and each of those has a total for the stars whose smallest group
// is each of the three.
pub type Breakdown { pub readonly counts: List<Counts>, width: Size, totals: List<[Total; 3]> }

pub fn Breakdown.new(row_count: Size, width: Size) -> Breakdown {
  claim every fate: Fate { result.count(fate) == 0 }

  Breakdown {
    counts: List.filled(row_count, Counts()),
    width,
    totals: List.filled(row_count * width, [Total {}; 3]),
  }
}

// The sum of a count column.
pub spec fn Breakdown.count(self, fate: Fate) -> Int { @counts.sum(row => row.of(fate)) }

// Each star has `width` values in turn, of which it lacks those that aren't finite.
pub fn Breakdown.add(edit self, entries: [Entry], values: [F64]) {
  require values.size == entries.size * @width

  // Each star is counted once, in its own row and under its own fate.
  claim @counts.size == (old @counts).size
  claim every row in 0..@counts.size {
    every fate: Fate {
      @counts[row].of(fate)
        == (old @counts)[row].of(fate)
          + entries.count(entry => Int(entry.row) == row and entry.fate == fate)
    }
  }

  claim every fate: Fate {
    @count(fate) == (old self).count(fate) + entries.count(entry => entry.fate == fate)
  }

  for entry in entries { @counts[Int(entry.row)].add_one(entry.fate) }
  for star, entry in entries {
    (first, group) = (Int(entry.row) * @width, group_of(entry.fate))
    for i, value in values[star * @width..(star + 1) * @width] {
      if value.is_finite() { @totals[first + i][Int(group)].add(value) }
    }
  }
}

// Returns none if the row has no star in the field.
pub fn Breakdown.completeness(self, row: Size) -> F64? {
  counts = @counts[row]
  in_field = counts.stars - counts.of(:at_observer) - counts.of(:outside_field)
  if in_field == 0 { none } else { F64(counts.of(:cataloged)) / F64(in_field) }
}

// Returns none if there's nothing to average.
pub fn Breakdown.mean(self, row: Size, average: Size, group: Group) -> F64? {
  var sum = 0.0, count = 0
  for total in @totals[row * @width + average][Int(group)..] {
    sum += total.sum + total.lost
    count += total.count
  }

  if count == 0 { none } else { sum / F64(count) }
}
