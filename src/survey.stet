// Surveys pieces of the star file. Pieces share nothing, so any core can take any of them.
part proofs/survey

import ./catalog { Typesetter, entries }
import ./census { Census }
import ./kept { Kept, cells_for }
import ./lines { is_intact, row_count, rows_from }
import ./measure { Measurement, Measurements, Scene, Sight, Sights, Truths, sight_of }
import ./screen
import ./selection { Fate, Limits, detected, is_within }
import ./star_file { Cursor, Header, Workspace }
import ./stars { Block, Lane, LaneList, LaneSet, Star, all_lanes, block_size }
import ./study { Notes, Study }
import ./texts { Texts }

pub type Survey { pub readonly scene: Scene, pub readonly limits: Limits }

pub fn Survey.new(scene: Scene, limits: Limits) -> Survey { Survey { scene, limits } }

// A star's fate, if every star were measured. `observe_block` is proved to give each this one.
pub spec fn Survey.fate(self, star: Star) -> Fate {
  @limits.measured_fate(@scene, sight_of(@scene.observer, @scene.dust, star))
}

// What the catalog should have of these stars.
spec fn Survey.catalog_of(self, galaxy: [Star]) -> [Measurement] {
  galaxy.filter(star => @fate(star) == :cataloged).map(star => @scene.measurement(star))
}

pub proof fn a_fate_follows_from_the_measurements(survey: Survey, star: Star) {
  spec seen = detected(survey.scene.measurement(star))
  claim (survey.fate(star) == :cataloged) == is_within(survey.limits, seen)
  claim survey.fate(star) == survey.limits.fate(seen)
}

pub proof fn a_fainter_limit_loses_no_star(survey: Survey, deeper: Survey, star: Star) {
  require deeper.limits.faint >= survey.limits.faint
  require identical(deeper, Survey {
    ..survey,
    limits: Limits { ..survey.limits, faint: deeper.limits.faint },
  })

  claim if survey.fate(star) == :cataloged { deeper.fate(star) == :cataloged }
}

// `page` has the catalog's rows.
pub data Findings { page: List<u8> = [], census: Census = Census(), notes: Notes = Notes() }

// Whether as many stars of each fate are listed for the breakdown as are in the census.
pub spec fn Findings.agree(self, study: Study) -> Bool {
  study.axes.is_empty() or every fate: Fate { @notes.count(fate) == @census.counts.of(fate) }
}

// Scratch space for a block.
pub type Desk { reading: Workspace = Workspace(), work: Sheets = Sheets {} }

type Sheets {
  sights: Sights = Sights {},
  truths: Truths = Truths {},
  fates: [Fate; block_size] = [Fate.cataloged; block_size],
  picked: LaneList = LaneList {},
  candidates: Sights = Sights {},
  measured: Measurements = Measurements {},
  kept: List<Texts> = [],
  typesetter: Typesetter = Typesetter(),
}

pub fn Desk.new() -> Desk { Desk {} }

// Adds the stars in some whole lines of the star file to the findings. Returns the number of lines.
pub fn Survey.observe(
  self,
  study: Study,
  header: Header,
  text: [u8],
  first_line: Int,
  edit desk: Desk,
  edit findings: Findings,
) -> Int {
  // There's a star in the census for each row.
  claim if succeeds {
    findings.census.counts.stars == old findings.census.counts.stars + row_count(text)
  }

  // No rows were lost under zero bytes.
  claim if succeeds { is_intact(text, 0, text.size) }

  // Each block that's read is surveyed once.
  claim before Survey.observe_block(_, surveyed, columns, _, _) {
    last Header.next_block(_, _, _, space) returned true
      and identical(surveyed, space.block)
      and identical(columns, study.kept[..])
      and Survey.observe_block.calls.size + 1 == Header.next_block.calls.size
  }

  // The study is shown each of those blocks once, with the fates that the census has.
  claim before Notes.add(_, _, scene, shown, _, _, fates) {
    last Survey.observe_block(_, surveyed, _, _, _) returned _
      and identical(shown, surveyed)
      and identical(scene, @scene)
      and fates == shown.stars().map(star => @fate(star))
  }

  claim if succeeds { Notes.add.calls.size == Survey.observe_block.calls.size }
  claim if succeeds and (old findings).agree(study) { findings.agree(study) }

  var cursor = Cursor { line: first_line }
  while header.next_block(text, edit cursor, edit desk.reading) {
    // Each row has been counted, or is still to come.
    invariant findings.census.counts.stars + rows_from(text, cursor.at)
      == old findings.census.counts.stars + row_count(text)
    invariant is_intact(text, 0, cursor.at)
    invariant if (old findings).agree(study) { findings.agree(study) }

    block = desk.reading.block
    edit sheets = desk.work
    @observe_block(block, study.kept, edit sheets, edit findings)
    findings.notes.add(
      study,
      @scene,
      block,
      sheets.sights,
      sheets.truths,
      sheets.fates[..block.count],
    )
  }

  cursor.line - first_line
}

fn Survey.observe_block(
  self,
  block: Block,
  columns: [Kept],
  edit sheets: Sheets,
  edit findings: Findings,
) {
  // Each star is counted once, under its fate, whether it's screened or measured.
  claim findings.census.counts.stars == old findings.census.counts.stars + block.count
  claim every fate: Fate {
    findings.census.counts.of(fate)
      == (old findings.census.counts).of(fate) + block.stars().count(star => @fate(star) == fate)
  }

  // It's averaged once, under that fate, and what's averaged has no noise in it.
  claim Census.add.calls.size == 1
  claim before Census.add(_, truths, fates) {
    truths.are_of(block, @scene.observer, @scene.dust)
      and fates == block.stars().map(star => @fate(star))
  }

  // The block's rows are written once, and are those of its cataloged stars.
  claim Typesetter.write_rows.calls.size <= 1
  claim Typesetter.write_rows called or @catalog_of(block.stars()).is_empty()
  claim before Typesetter.write_rows(_, _, measured, fates, _, _) {
    identical(entries(measured, fates), @catalog_of(block.stars()))
  }

  // A row's kept cells are taken from the lane of the star that was measured for it.
  claim before Typesetter.write_rows(_, _, measured, _, cells, origins) {
    last cells_for(asked, scene, shown, _, _) returned made
      and identical(cells, made[..])
      and identical(asked, columns)
      and identical(scene, @scene)
      and identical(shown, block)
      and every lane, origin in origins {
        origin < block.count
          and identical(measured.at(lane), @scene.measurement(block.star(origin)))
      }
  }

  // It leaves what a study needs.
  claim @scene.shows(block, sheets.sights, sheets.truths)
  claim sheets.fates[..block.count] == block.stars().map(star => @fate(star))
  claim identical(findings.notes, old findings.notes)

  @scene.view(block, edit sheets.sights, edit sheets.truths)
  candidates = screen.sort(@limits, @scene, sheets.sights, edit sheets.fates)
  proof viewing_keeps_the_catalog(self, block, sheets.sights, block.count)
  if candidates.size() > 0 {
    sheets.kept = cells_for(columns, @scene, block, sheets.sights, sheets.truths)
  }

  if 4 * candidates.size() > 3 * block.count {
    // Picking them out would cost more than measuring the rest.
    prove every lane in 0..block_size { all_lanes[lane] == lane }
    sheets.fates = @record(
      sheets.sights,
      sheets.kept,
      all_lanes[..block.count],
      edit sheets.measured,
      edit sheets.typesetter,
      edit findings.page,
    )
  } else if candidates.size() > 0 {
    @record_some(candidates, edit sheets, edit findings.page)
  }

  prove every lane in 0..block.count { sheets.fates[lane] == @fate(block.star(lane)) }
  prove sheets.fates[..block.count] == block.stars().map(star => @fate(star))
  findings.census.add(sheets.truths, sheets.fates[..block.count])
}

// Picks out some of a block's stars, records them, and puts their fates back.
fn Survey.record_some(self, chosen: LaneSet, edit sheets: Sheets, edit page: List<u8>) {
  proved require @could_catalog_only(sheets.sights, chosen)

  claim identical(sheets.truths, old sheets.truths)
  claim Typesetter.write_rows.calls.size == 1
  claim before Typesetter.write_rows(_, _, seen, fates, _, _) {
    identical(entries(seen, fates), @rows_of(old sheets.sights, old sheets.sights.count))
  }

  claim before Typesetter.write_rows(_, _, seen, _, cells, origins) {
    identical(cells, (old sheets.kept)[..]) and every lane, origin in origins {
      chosen.has(origin)
        and identical(seen.at(lane), @scene.with_noise((old sheets.sights).at(origin)))
    }
  }

  claim every lane in 0..block_size {
    sheets.fates[lane]
      == if chosen.has(lane) {
        @limits.measured_fate(@scene, sheets.sights.at(lane))
      } else {
        old sheets.fates[lane]
      }
  }

  chosen.list(edit sheets.picked)
  lanes = sheets.picked.lanes[..sheets.picked.count]
  sheets.candidates.pick(sheets.sights, lanes)
  proof picking_keeps_the_catalog(self, sheets.sights, chosen, sheets.candidates, block_size)
  fates = @record(
    sheets.candidates,
    sheets.kept,
    lanes,
    edit sheets.measured,
    edit sheets.typesetter,
    edit page,
  )
  for i, lane in lanes {
    invariant every other in 0..block_size {
      sheets.fates[other]
        == if lanes[..i].has(other) {
          @limits.measured_fate(@scene, sheets.sights.at(other))
        } else {
          old sheets.fates[other]
        }
    }

    sheets.fates[lane] = fates[i]
  }
}

// Measures the stars, writes the rows of those that are within the limits, and returns the fates.
fn Survey.record(
  self,
  sights: Sights,
  cells: [Texts],
  origins: [Lane],
  edit measured: Measurements,
  edit typesetter: Typesetter,
  edit page: List<u8>,
) -> [Fate; block_size] {
  claim every lane in 0..sights.count {
    result[lane] == @limits.measured_fate(@scene, sights.at(lane))
  }

  claim Typesetter.write_rows.calls.size == 1
  claim before Typesetter.write_rows(_, _, seen, fates, _, _) {
    identical(entries(seen, fates), @rows_of(sights, sights.count))
  }

  claim before Typesetter.write_rows(_, _, seen, _, columns, lanes) {
    identical(columns, cells) and lanes == origins and every lane in 0..sights.count {
      identical(seen.at(lane), @scene.with_noise(sights.at(lane)))
    }
  }

  @scene.measure(sights, edit measured)
  fates = @limits.fates(measured)
  proof measuring_gives_the_catalog(self, sights, measured, fates[..measured.count], sights.count)
  typesetter.write_rows(edit page, measured, fates[..measured.count], cells, origins)
  fates
}
