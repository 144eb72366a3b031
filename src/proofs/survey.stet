// Why a block's rows are the same at each step. Each lemma is an induction on the first `n` lanes.
part of survey

import ../stars { Count }

// The rows of the first `n` of these stars.
spec fn Survey.rows_of(self, sights: Sights, n: Count) -> [Measurement] {
  if n == 0 { return [] }
  @rows_of(sights, n - 1) + @row_of(sights.at(n - 1))
}

spec fn Survey.row_of(self, star: Sight) -> [Measurement] {
  opaque

  if @limits.measured_fate(@scene, star) == :cataloged { [@scene.with_noise(star)] } else { [] }
}

// Whether the chosen lanes hold stars, and hold all of those that would be cataloged.
spec fn Survey.could_catalog_only(self, sights: Sights, chosen: LaneSet) -> Bool {
  (every lane in sights.count..block_size { not chosen.has(lane) })
    and every lane in 0..sights.count {
      chosen.has(lane) or @limits.measured_fate(@scene, sights.at(lane)) != :cataloged
    }
}

proof fn viewing_keeps_the_catalog(survey: Survey, block: Block, sights: Sights, n: Count) {
  require n <= block.count
  require every lane in 0..block.count {
    identical(sights.at(lane), sight_of(survey.scene.observer, survey.scene.dust, block.star(lane)))
  }

  claim identical(survey.rows_of(sights, n), survey.catalog_of(block.stars()[..n]))

  if n > 0 { viewing_keeps_the_catalog(survey, block, sights, n - 1) }
}

proof fn picking_keeps_the_catalog(
  survey: Survey,
  all: Sights,
  chosen: LaneSet,
  picked: Sights,
  n: Count,
) {
  require survey.could_catalog_only(all, chosen)
  require every to, from in chosen.below(n) { identical(picked.at(to), all.at(from)) }

  claim identical(
    survey.rows_of(picked, chosen.below(n).size),
    survey.rows_of(all, min(n, all.count)),
  )

  if n > 0 {
    prove chosen.below(n) == chosen.below(n - 1) + if chosen.has(n - 1) { [n - 1] } else { [] }
    picking_keeps_the_catalog(survey, all, chosen, picked, n - 1)
  }
}

proof fn measuring_gives_the_catalog(
  survey: Survey,
  sights: Sights,
  measured: Measurements,
  fates: [Fate],
  n: Count,
) {
  require n <= fates.size
  require every lane in 0..n {
    identical(measured.at(lane), survey.scene.with_noise(sights.at(lane)))
      and fates[lane] == survey.limits.measured_fate(survey.scene, sights.at(lane))
  }

  claim identical(
    range_list(0, n).filter(lane => fates.get(lane) == :cataloged).map(lane => measured.at(lane)),
    survey.rows_of(sights, n),
  )

  if n > 0 {
    measuring_gives_the_catalog(survey, sights, measured, fates, n - 1)
  }
}
