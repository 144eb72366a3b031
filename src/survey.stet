// Surveys pieces of the star file. Pieces share nothing, so any core can take any of them.
import ./catalog { Page, Typesetter }
import ./census { Census }
import ./measure { Measurements, Scene, Sights, Truths }
import ./screen { Screen }
import ./selection { Fate, Limits }
import ./star_file { Header }
import ./stars { Block, block_size }

pub type Survey { scene: Scene, limits: Limits, screen: Screen }

pub fn Survey.new(scene: Scene, limits: Limits) -> Survey {
  Survey { scene, limits, screen: Screen(limits, scene.errors) }
}

// Some whole lines of the star file.
pub data Piece { text: List<u8>, first_line: Int }

pub data Findings { page: Page = Page(), census: Census = Census() }

// Scratch space for a block.
type Desk {
  sights: Sights = Sights {},
  truths: Truths = Truths {},
  fates: [Fate; block_size] = [Fate.cataloged; block_size],
  candidates: Sights = Sights {},
  measured: Measurements = Measurements {},
  typesetter: Typesetter = Typesetter(),
}

pub fn Survey.observe(self, header: Header, piece: Piece) -> Findings {
  var findings = Findings {}, desk = Desk {}
  header.each_block(
    piece.text,
    piece.first_line,
    block => @observe_block(block, edit desk, edit findings),
  )
  findings
}

fn Survey.observe_block(self, block: Block, edit desk: Desk, edit findings: Findings) {
  @scene.view(block, edit desk.sights, edit desk.truths)
  candidates = @screen.sort(desk.sights, edit desk.fates)
  if 4 * candidates.size() > 3 * block.count {
    // Picking them out would cost more than measuring the rest.
    fates = @record(desk.sights, edit desk.measured, edit desk.typesetter, edit findings.page)
    desk.fates[..block.count].copy_from(fates)
  } else if candidates.size() > 0 {
    desk.candidates.pick(desk.sights, candidates)
    fates = @record(desk.candidates, edit desk.measured, edit desk.typesetter, edit findings.page)
    var next: Size = 0
    candidates.each(lane => {
      desk.fates[lane] = fates[next]
      next += 1
    })
  }

  findings.census.add(desk.truths, desk.fates[..block.count])
}

// Measures the stars, writes the rows of those that are within the limits, and returns the fates.
fn Survey.record(
  self,
  sights: Sights,
  edit measured: Measurements,
  edit typesetter: Typesetter,
  edit page: Page,
) -> List<Fate> {
  @scene.measure(sights, edit measured)
  fates = @limits.fates(measured)
  typesetter.write_rows(edit page, measured, fates)
  fates
}
