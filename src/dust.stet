// A flat layer of dust around the galaxy's midplane. Its density falls off as exp(-|z| / height).

pub type Dust {
  strength: F64,  // magnitudes for each kpc in the midplane
  per_height: F64,
  observer_z: F64,
  observer_depth: F64,   // the observer's distance from the midplane, in scale heights
  observer_column: F64,  // the dust between the midplane and the observer, in scale heights
}
  claim @strength >= 0.0 and not (@observer_column < 0.0)

pub fn Dust.new(strength: F64, height: F64, observer_z: F64) -> Dust {
  require strength >= 0.0, height > 0.0

  per_height = 1.0 / height
  observer_depth = observer_z.abs() * per_height
  Dust { strength, per_height, observer_z, observer_depth, observer_column: column(observer_depth) }
}

// Returns the magnitudes that dust takes from a star at this height and distance. It's the exact
// integral along the line of sight, arranged so that a nearly level line loses no digits.
pub inline fn Dust.extinction(self, star_z: F64, distance: F64) -> F64 {
  claim if not (distance < 0.0) { not (result < 0.0) }

  depth = star_z.abs() * @per_height
  rise = (star_z - @observer_z).abs() * @per_height
  crosses_midplane = (star_z < 0.0) != (@observer_z < 0.0)

  // A line that crosses the midplane is two pieces that each start there. Any other starts at
  // whichever end is nearer to it.
  piece = column(if crosses_midplane { depth } else { rise })
  peak_density = density(if crosses_midplane { 0.0 } else { min(depth, @observer_depth) })
  whole = if crosses_midplane { piece + @observer_column } else { piece }
  mean_over_peak = if rise < F64.epsilon() { 1.0 } else { whole / rise }
  @strength * distance * peak_density * mean_over_peak
}

// A proof can't see into `exp` or `expm1`, so `abs` gives it the sign, here and below.
inline fn density(depth: F64) -> F64 { (-depth).exp().abs() }

// The integral of exp(-t) from 0 to `depth`.
inline fn column(depth: F64) -> F64 { (-depth).expm1().abs() }
