// Applies the survey's limits to what was measured, and gives each star its one fate.
import ./measure { Measurement, Measurements, Scene, Sight }
import ./sky { Span }
import ./stars { Lane, block_size, whole_vectors }

pub data Limits {
  faint: F64,        // the greatest magnitude that's detected
  bright: F64,       // the least magnitude that doesn't saturate the detector
  longitudes: Span,  // If `from` is above `to`, the field runs through 360.
  latitudes: Span,
}

// A star that's missed in several ways counts under the first.
pub table Fate   | label: Str {
  cataloged      | "cataloged"
  at_observer    | "missed: at the observer"
  outside_field  | "missed: outside the field"
  too_bright     | "missed: too bright"
  too_faint      | "missed: too faint"
  hidden_by_dust | "missed: hidden by dust"
}

// The measurements that the limits apply to. The magnitude is NaN for a star at the observer.
pub data Detection { longitude: F64, latitude: F64, magnitude: F64, dust_free_magnitude: F64 }

pub inline fn detection(measured: Measurements, lane: Lane) -> Detection {
  Detection {
    longitude: measured.reading(:longitude, lane),
    latitude: measured.reading(:latitude, lane),
    magnitude: measured.reading(:magnitude, lane),
    dust_free_magnitude: measured.dust_free_magnitudes[lane],
  }
}

pub spec fn detected(star: Measurement) -> Detection {
  Measurement { longitude, latitude, magnitude, dust_free_magnitude, .. } = star
  Detection { longitude, latitude, magnitude, dust_free_magnitude }
}

pub spec fn has_longitude(field: Span, longitude: F64) -> Bool {
  Span { from, to } = field
  if from > to { longitude >= from or longitude <= to } else { from <= longitude <= to }
}

spec fn is_in_field(limits: Limits, star: Detection) -> Bool {
  limits.latitudes.from <= star.latitude <= limits.latitudes.to
    and has_longitude(limits.longitudes, star.longitude)
}

pub spec fn is_within(limits: Limits, star: Detection) -> Bool {
  is_in_field(limits, star) and limits.bright <= star.magnitude <= limits.faint
}

pub inline fn Limits.fate(self, star: Detection) -> Fate {
  claim (result == :cataloged) == is_within(self, star)

  // A missed star is counted under the first reason that's true of it.
  spec is_on_sky = not star.magnitude.is_nan()
  spec is_in_view = is_on_sky and is_in_field(self, star)
  spec is_dim = is_in_view and star.magnitude >= @bright and not (star.magnitude <= @faint)
  claim (result == :at_observer) == not is_on_sky
  claim (result == :outside_field) == (is_on_sky and not is_in_field(self, star))
  claim (result == :too_bright) == (is_in_view and not (star.magnitude >= @bright))
  claim (result == :too_faint) == (is_dim and not (star.dust_free_magnitude <= @faint))
  claim (result == :hidden_by_dust) == (is_dim and star.dust_free_magnitude <= @faint)

  if star.magnitude.is_nan() { return :at_observer }
  if not @covers(star.longitude, star.latitude) { return :outside_field }
  if not (star.magnitude >= @bright) { return :too_bright }
  if star.magnitude <= @faint { return :cataloged }
  if star.dust_free_magnitude <= @faint { :hidden_by_dust } else { :too_faint }
}

inline fn Limits.covers(self, longitude: F64, latitude: F64) -> Bool {
  (is_after, is_before) = (longitude >= @longitudes.from, longitude <= @longitudes.to)
  has_longitude = if @longitudes.from > @longitudes.to {
    is_after | is_before
  } else {
    is_after & is_before
  }

  has_longitude & (latitude >= @latitudes.from) & (latitude <= @latitudes.to)
}

// The fate that measuring a star would give it.
pub spec fn Limits.measured_fate(self, scene: Scene, star: Sight) -> Fate {
  opaque

  @fate(detected(scene.with_noise(star)))
}

// Returns the fate of each star in a block.
pub simd fn Limits.fates(self, measured: Measurements) -> [Fate; block_size] {
  claim every lane in 0..measured.count { result[lane] == @fate(detection(measured, lane)) }

  var fates = [Fate.at_observer; block_size]
  for lane in 0..whole_vectors(measured.count) { fates[lane] = @fate(detection(measured, lane)) }
  fates
}
