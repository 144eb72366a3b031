// What --average and --by ask about the stars. A study only looks at stars whose fates are settled,
// and keeps its own figures, so it can't change the catalog or the census.
import ./bins { Edges }
import ./breakdown { Breakdown, Entry }
import ./census { Means }
import ./measure { Sights, Truths }
import ./names { Name }
import ./selection { Fate }
import ./stars { Block, block_size }

// One --by.
pub data Axis { name: Name, edges: Edges }

// `columns` are the ones that have to be read from the star file.
pub data Study { averages: List<Name> = [], axes: List<Axis> = [], columns: List<Text> = [] }
  where axes.size <= 2

// Returns each row's bounds on every axis, with the first axis changing slowest.
pub fn Study.row_bounds(self) -> List<List<Text>> {
  var rows: List<List<Text>> = [[]]
  for axis in @axes {
    rows = rows.flat_map(
      row => List.filled_by(axis.edges.bin_count(), bin => row + axis.edges.bounds(bin))
    )
  }

  rows
}

fn Study.row_count(self) -> Size {
  var count: Size = 1
  for axis in @axes { count *= axis.edges.bin_count() }
  count
}

// Returns each star's place among those rows.
fn Study.rows(self, block: Block, sights: Sights, truths: Truths) -> [Size; block_size] {
  var rows: [Size; block_size] = [0; block_size]
  for axis in @axes {
    values = axis.name.quantity.values(block, sights, truths)
    for lane in 0..block.count {
      rows[lane] = rows[lane] * axis.edges.bin_count() + axis.edges.bin_of(values[lane])
    }
  }

  rows
}

// What's noted of the stars in one piece. They're only listed if there's a breakdown.
pub type Notes { means: List<Means> = [], entries: List<Entry> = [], values: List<F64> = [] }

pub fn Notes.new() -> Notes { Notes {} }

pub fn Notes.add(
  edit self,
  study: Study,
  block: Block,
  sights: Sights,
  truths: Truths,
  fates: [Fate],
) {
  require fates.size == block.count

  (width, start) = (study.averages.size, @values.size)
  has_breakdown = not study.axes.is_empty()
  if has_breakdown {
    rows = study.rows(block, sights, truths)
    for lane, fate in fates { @entries.push(Entry { row: u16(rows[lane]), fate }) }
    @values.grow_by(block.count * width, 0.0)
  }

  @means.grow_to(width, Means {})
  for i, name in study.averages {
    values = name.quantity.values(block, sights, truths)
    @means[i] = @means[i].plus(Means.of(values, fates))
    if has_breakdown {
      for lane in 0..block.count { @values[start + lane * width + i] = values[lane] }
    }
  }
}

// What's known of all the pieces so far. There are `means` for each of the study's averages.
pub type Answers { pub readonly means: List<Means>, pub readonly breakdown: Breakdown }

pub fn Answers.new(study: Study) -> Answers {
  width = study.averages.size
  Answers { means: List.filled(width, Means {}), breakdown: Breakdown(study.row_count(), width) }
}

pub fn Answers.add(edit self, notes: Notes) {
  for i, means in notes.means { @means[i] = @means[i].plus(means) }
  @breakdown.add(notes.entries, notes.values)
}
