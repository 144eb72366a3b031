// What --average and --by ask about the stars. A study only looks at stars whose fates are settled,
// and keeps its own figures, so it can't change the catalog or the census.
import ./census { Means }
import ./measure { Sights, Truths }
import ./names { Name }
import ./selection { Fate }
import ./stars { Block }

// `columns` are the ones that have to be read from the star file.
pub data Study { averages: List<Name> = [], columns: List<Text> = [] }

// What's noted of the stars in one piece.
pub type Notes { means: List<Means> = [] }

pub fn Notes.new() -> Notes { Notes {} }

pub fn Notes.add(
  edit self,
  study: Study,
  block: Block,
  sights: Sights,
  truths: Truths,
  fates: [Fate],
) {
  require fates.size == block.count

  @means.grow_to(study.averages.size, Means {})
  for i, name in study.averages {
    values = name.quantity.values(block, sights, truths)
    @means[i] = @means[i].plus(Means.of(values, fates))
  }
}

// What's known of all the pieces so far. There are `means` for each of the study's averages.
pub type Answers { pub readonly means: List<Means> }

pub fn Answers.new(study: Study) -> Answers {
  Answers { means: List.filled(study.averages.size, Means {}) }
}

pub fn Answers.add(edit self, notes: Notes) {
  for i, means in notes.means { @means[i] = @means[i].plus(means) }
}
