// Surveys pieces of the star file. Pieces share nothing, so any core can take any of them.
import ./catalog { Typesetter }
import ./census { Census }
import ./measure { Measurements, Scene, Sight, Sights, Truths }
import ./screen
import ./selection { Fate, Limits, detected }
import ./star_file { Header, Workspace }
import ./stars { Block, LaneList, LaneSet, block_size }

pub type Survey { scene: Scene, limits: Limits }

pub fn Survey.new(scene: Scene, limits: Limits) -> Survey { Survey { scene, limits } }

// `page` has the catalog's rows.
pub data Findings { page: List<u8> = [], census: Census = Census() }

// Scratch space for a block.
pub type Desk { reading: Workspace = Workspace(), work: Sheets = Sheets {} }

type Sheets {
  sights: Sights = Sights {},
  truths: Truths = Truths {},
  fates: [Fate; block_size] = [Fate.cataloged; block_size],
  picked: LaneList = LaneList {},
  candidates: Sights = Sights {},
  measured: Measurements = Measurements {},
  typesetter: Typesetter = Typesetter(),
}

pub fn Desk.new() -> Desk { Desk {} }

// Adds the stars in some whole lines of the star file to the findings. Returns the number of lines.
pub fn Survey.observe(
  self,
  header: Header,
  text: [u8],
  first_line: Int,
  edit desk: Desk,
  edit findings: Findings,
) -> Int {
  header.each_block(
    text,
    first_line,
    edit desk.reading,
    block => @observe_block(block, edit desk.work, edit findings),
  )
}

fn Survey.observe_block(self, block: Block, edit sheets: Sheets, edit findings: Findings) {
  // What's averaged has no noise in it.
  claim before Census.add(_, truths, _) { truths.are_of(block, @scene.observer, @scene.dust) }

  @scene.view(block, edit sheets.sights, edit sheets.truths)
  candidates = screen.sort(@limits, @scene, sheets.sights, edit sheets.fates)
  if 4 * candidates.size() > 3 * block.count {
    // Picking them out would cost more than measuring the rest.
    sheets.fates =
      @record(sheets.sights, edit sheets.measured, edit sheets.typesetter, edit findings.page)
  } else if candidates.size() > 0 {
    @record_some(candidates, edit sheets, edit findings.page)
  }

  findings.census.add(sheets.truths, sheets.fates[..block.count])
}

// Picks out some of a block's stars, records them, and puts their fates back.
fn Survey.record_some(self, chosen: LaneSet, edit sheets: Sheets, edit page: List<u8>) {
  claim every lane in 0..block_size {
    sheets.fates[lane]
      == if chosen.has(lane) {
        @limits.measured_fate(@scene, sheets.sights.at(lane))
      } else {
        old sheets.fates[lane]
      }
  }

  chosen.list(edit sheets.picked)
  lanes = sheets.picked.lanes[..sheets.picked.count]
  sheets.candidates.pick(sheets.sights, lanes)
  fates = @record(sheets.candidates, edit sheets.measured, edit sheets.typesetter, edit page)
  for i, lane in lanes {
    invariant every other in 0..block_size {
      sheets.fates[other]
        == if lanes[..i].has(other) {
          @limits.measured_fate(@scene, sheets.sights.at(other))
        } else {
          old sheets.fates[other]
        }
    }

    sheets.fates[lane] = fates[i]
  }
}

// Measures the stars, writes the rows of those that are within the limits, and returns the fates.
fn Survey.record(
  self,
  sights: Sights,
  edit measured: Measurements,
  edit typesetter: Typesetter,
  edit page: List<u8>,
) -> [Fate; block_size] {
  claim every lane in 0..sights.count {
    result[lane] == @limits.measured_fate(@scene, sights.at(lane))
  }

  @scene.measure(sights, edit measured)
  fates = @limits.fates(measured)
  typesetter.write_rows(edit page, measured, fates[..measured.count])
  fates
}
