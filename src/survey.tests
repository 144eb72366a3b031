import sim
import ./dust { Dust }
import ./measure { Errors }
import ./model { block_of }
import ./selection { Span }
import ./sky { Observer }
import ./stars { Star, Vector }

// The plain way, which measures every star.
fn Survey.observe_all(self, block: Block, edit sheets: Sheets, edit findings: Findings) {
  @scene.view(block, edit sheets.sights, edit sheets.truths)
  fates = @record(sheets.sights, edit sheets.measured, edit sheets.typesetter, edit findings.page)
  sheets.fates = fates
  findings.census.add(sheets.truths, fates[..block.count])
}

const still = Vector { x: 0.0, y: 0.0, z: 0.0 }

fn between(low: F64, high: F64) -> F64 {
  low + (high - low) * F64(Sim.below(1 << 30)) / F64(1 << 30)
}

// Either anywhere, or within a few errors of an edge.
fn near(edges: Span, error: F64, anywhere: F64) -> F64 {
  if Sim.below(3) > 0 { return anywhere }
  sim.one_of([edges.from, edges.to])
    + error * sim.one_of([0.0, between(-2.0, 2.0), between(-30.0, 30.0)])
}

fn any_star(limits: Limits, errors: Errors) -> Star {
  degrees = errors.position / 3.6e6
  l = near(limits.longitudes, degrees, between(0.0, 360.0)).to_radians()
  b = near(limits.latitudes, degrees, between(-90.0, 90.0)).to_radians()
  distance = if Sim.below(50) == 0 { 0.0 } else { 1.0 }
  magnitude = near(Span { from: 10.0, to: limits.faint }, errors.magnitude, between(0.0, 40.0))
  Star {
    number: u64(Sim.below(1 << 40)),
    position: Vector {
      x: distance * l.cos() * b.cos(),
      y: distance * l.sin() * b.cos(),
      z: distance * b.sin(),
    },
    velocity: Vector { x: 10.0, y: -20.0, z: 30.0 },
    luminosity: if Sim.below(50) == 0 { 0.0 } else { 10.0.pow((14.83 - magnitude) / 2.5) },
  }
}

fn any_angle(low: F64, high: F64) -> F64 {
  sim.one_of([low, high, between(low, high), between(low, high)])
}

test "screening changes no star's fate or row, even at the edges of the limits" (seed: u64) {
  (a, b) = (any_angle(-90.0, 90.0), any_angle(-90.0, 90.0))
  limits = Limits {
    faint: sim.one_of([10.0, 20.0, 60.0]),
    bright: sim.one_of([10.0, -F64.infinity()]),
    longitudes: Span { from: any_angle(0.0, 360.0), to: any_angle(0.0, 360.0) },
    latitudes: Span { from: min(a, b), to: max(a, b) },
  }

  errors = Errors {
    position: sim.one_of([0.0, 0.1, 1e6, 1e9]),
    parallax: 0.1,
    magnitude: sim.one_of([0.0, 0.02, 1.0]),
    motion: 0.1,
    radial_velocity: 1.0,
  }

  dust = Dust(sim.one_of([0.0, 0.05, 20.0]), 0.3, 0.0)
  survey = Survey(Scene { observer: Observer(still, still), dust, errors, seed }, limits)
  var sheets = Sheets {}, found = Findings {}, plain_sheets = Sheets {}, expected = Findings {}
  for count in [block_size, Sim.below(block_size)] {
    block = block_of(List.filled_by(count, _ => any_star(limits, errors)))
    survey.observe_block(block, edit sheets, edit found)
    survey.observe_all(block, edit plain_sheets, edit expected)
    expect sheets.fates[..count] == plain_sheets.fates[..count]
  }

  expect found.page == expected.page and found.census == expected.census
}
