// Most stars are missed by more than noise could make up. This gives those their fates without
// drawing their noise or working out their angles, and leaves the rest to be measured.
import ./measure { Errors, Sights, radians_per_mas }
import ./noise { max_deviate }
import ./selection { Fate, Limits, Span }
import ./sky { Direction }
import ./stars { LaneSet, block_size, whole_vectors }

pub type Screen {
  faint: F64,
  bright: F64,
  magnitude_margin: F64,  // the most that noise can change a magnitude
  field: Field,
  field_margin: F64,  // the most that noise and rounding can change `Field.depth`
}

pub fn Screen.new(limits: Limits, errors: Errors) -> Screen {
  // Noise moves a direction along two axes, and the depth changes at most twice as much as that.
  offset = 1.5 * max_deviate * errors.position * radians_per_mas
  Screen {
    faint: limits.faint,
    bright: limits.bright,
    magnitude_margin: errors.magnitude * max_deviate,
    field: Field(limits.longitudes, limits.latitudes),
    field_margin: 2.0 * offset + 1e-9,
  }
}

// The sines and cosines of a field's edges.
type Field { cos_middle: F64, sin_middle: F64, cos_half_width: F64, sin_bottom: F64, sin_top: F64 }

fn Field.new(longitudes: Span, latitudes: Span) -> Field {
  width = longitudes.to
    - longitudes.from
    + if longitudes.from > longitudes.to { 360.0 } else { 0.0 }
  middle = (longitudes.from + width / 2.0).to_radians()
  Field {
    cos_middle: middle.cos(),
    sin_middle: middle.sin(),
    cos_half_width: (width / 2.0).to_radians().cos(),
    sin_bottom: latitudes.from.to_radians().sin(),
    sin_top: latitudes.to.to_radians().sin(),
  }
}

// It's positive inside the field, negative outside it, and 0 at an edge or a pole.
inline fn Field.depth(self, to: Direction) -> F64 {
  cos_from_middle = to.cos_l * @cos_middle + to.sin_l * @sin_middle
  across = to.cos_b * (cos_from_middle - @cos_half_width)
  min(across, min(to.sin_b - @sin_bottom, @sin_top - to.sin_b))
}

// Returns the stars that have to be measured, and sets the fates of the others.
pub simd fn Screen.sort(self, sights: Sights, edit fates: [Fate; block_size]) -> LaneSet {
  for lane in 0..whole_vectors(sights.count) {
    depth = @field.depth(sights.direction(lane))
    fates[lane] =
      @sure_fate(depth, sights.get(:dust_free_magnitude, lane), sights.get(:extinction, lane))
  }

  LaneSet.of(sights.count, lane => fates[lane] == :cataloged)
}

// Returns `cataloged` unless the star is missed for the same reason whatever its noise. Rounding
// keeps sums in order, so the magnitudes that are read are between the extremes here.
inline fn Screen.sure_fate(self, depth: F64, dust_free: F64, extinction: F64) -> Fate {
  (brightest, faintest) = (dust_free - @magnitude_margin, dust_free + @magnitude_margin)
  if (faintest + extinction).is_nan() { return :at_observer }
  if depth < -@field_margin { return :outside_field }
  if not (depth > @field_margin) { return :cataloged }
  if faintest + extinction < @bright { return :too_bright }
  if brightest + extinction <= max(@faint, @bright) { return :cataloged }
  if brightest > @faint { return :too_faint }
  if faintest <= @faint { :hidden_by_dust } else { :cataloged }
}
