// What --average, --by and --keep ask about the stars. Bins and averages only look at stars whose
// fates are settled, and have their own figures, so they can't change the catalog or the census.
import ./bins { Edges }
import ./breakdown { Breakdown, Entry }
import ./census { Census, Means }
import ./dust { Dust }
import ./kept { Kept }
import ./measure { Scene, Sights, Truths }
import ./names { Name }
import ./selection { Fate }
import ./sky { Observer }
import ./stars { Block, Lane, block_size }

// One --by.
pub data Axis { name: Name, edges: Edges }

// `columns` are the ones that have to be read from the star file.
pub data Study {
  averages: List<Name> = [],
  axes: List<Axis> = [],
  kept: List<Kept> = [],
  columns: List<Text> = [],
} where axes.size <= 2

pub fn Study.keeps_column(self, at: Size) -> Bool {
  @kept.any(column => column.name.quantity == :column(at))
}

// Returns each row's bounds on every axis, with the first axis changing slowest.
pub fn Study.row_bounds(self) -> List<List<Text>> {
  var rows: List<List<Text>> = [[]]
  for axis in @axes {
    rows = rows.flat_map(
      row => List.filled_by(axis.edges.bin_count(), bin => row + axis.edges.bounds(bin))
    )
  }

  rows
}

fn Study.row_count(self) -> Size {
  var count: Size = 1
  for axis in @axes { count *= axis.edges.bin_count() }
  count
}

spec fn Axis.bin_of(self, observer: Observer, dust: Dust, block: Block, lane: Lane) -> Int {
  @edges.bin_of(@name.quantity.value(observer, dust, block, lane))
}

// The row that a star belongs in, which is that of its bin or its pair of bins.
pub spec fn row_of(axes: [Axis], observer: Observer, dust: Dust, block: Block, lane: Lane) -> Int {
  match axes {
    [only] => only.bin_of(observer, dust, block, lane)
    [slow, fast] => slow.bin_of(observer, dust, block, lane) * fast.edges.bin_count()
      + fast.bin_of(observer, dust, block, lane)
    else => 0
  }
}

// Returns each star's place among the rows.
fn Study.rows(
  self,
  scene: Scene,
  block: Block,
  sights: Sights,
  truths: Truths,
) -> [Size; block_size] {
  proved require scene.shows(block, sights, truths)

  claim every lane in 0..block.count {
    result[lane] == row_of(@axes, scene.observer, scene.dust, block, lane)
  }

  var rows: [Size; block_size] = [0; block_size]
  for done, axis in @axes {
    invariant every lane in 0..block.count {
      rows[lane] == row_of(@axes[..done], scene.observer, scene.dust, block, lane)
    }

    values = axis.name.quantity.values(scene, block, sights, truths)
    for lane in 0..block.count {
      rows[lane] = rows[lane] * axis.edges.bin_count() + axis.edges.bin_of(values[lane])
    }
  }

  rows
}

// What's noted of the stars in one piece. They're only listed if there's a breakdown.
pub type Notes { means: List<Means> = [], entries: List<Entry> = [], values: List<F64> = [] }

pub fn Notes.new() -> Notes { Notes {} }

pub spec fn Notes.count(self, fate: Fate) -> Int { @entries.count(entry => entry.fate == fate) }

pub fn Notes.add(
  edit self,
  study: Study,
  scene: Scene,
  block: Block,
  sights: Sights,
  truths: Truths,
  fates: [Fate],
) {
  require fates.size == block.count
  proved require scene.shows(block, sights, truths)

  // Each star is listed once, with its fate and the row that its true values belong in.
  spec listed = (old @entries).size
  claim study.axes.is_empty() or @entries.size == listed + block.count
  claim @entries[..listed] == old @entries
  claim study.axes.is_empty() or every lane in 0..block.count {
    @entries[listed + lane].fate == fates[lane]
      and Int(@entries[listed + lane].row)
        == row_of(study.axes, scene.observer, scene.dust, block, lane)
  }

  claim study.axes.is_empty() or every fate: Fate {
    @count(fate) == (old self).count(fate) + fates.count(each => each == fate)
  }

  (width, start) = (study.averages.size, @values.size)
  has_bins = not study.axes.is_empty()
  if has_bins {
    rows = study.rows(scene, block, sights, truths)
    for lane, fate in fates { @entries.push(Entry { row: u16(rows[lane]), fate }) }
    @values.grow_by(block.count * width, 0.0)
  }

  @means.grow_to(width, Means {})
  for i, name in study.averages {
    values = name.quantity.values(scene, block, sights, truths)
    @means[i] = @means[i].plus(Means.of(values, fates))
    if has_bins {
      for lane in 0..block.count { @values[start + lane * width + i] = values[lane] }
    }
  }
}

// What's known of all the pieces so far. There are `means` for each of the study's averages.
pub type Answers { pub readonly means: List<Means>, pub readonly breakdown: Breakdown }

pub fn Answers.new(study: Study) -> Answers {
  width = study.averages.size
  Answers { means: List.filled(width, Means {}), breakdown: Breakdown(study.row_count(), width) }
}

// Whether each count column of the breakdown, if there is one, adds up to the census's count.
pub spec fn Answers.add_up(self, study: Study, census: Census) -> Bool {
  study.axes.is_empty() or every fate: Fate { @breakdown.count(fate) == census.counts.of(fate) }
}

pub fn Answers.add(edit self, notes: Notes) {
  claim Breakdown.add.calls.size == 1
  claim before Breakdown.add(_, entries, _) { entries == notes.entries }
  claim every fate: Fate {
    @breakdown.count(fate) == (old @breakdown).count(fate) + notes.count(fate)
  }

  for i, means in notes.means { @means[i] = @means[i].plus(means) }
  @breakdown.add(notes.entries, notes.values)
}
