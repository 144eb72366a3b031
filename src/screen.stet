// Most stars are missed by more than noise could make up. This gives those their fates without
// drawing their noise or working out their angles, and leaves the rest to be measured.
part proofs/screen

import ./measure { Scene, Sight, Sights }
import ./noise { deviate, max_deviate }
import ./selection { Detection, Fate, Limits, detected }
import ./sky { Patch, whole_sky }
import ./stars { LaneSet, block_size, whole_vectors }

// Returns the stars that have to be measured, and sets the fates of the others.
pub simd fn sort(
  limits: Limits,
  scene: Scene,
  sights: Sights,
  edit fates: [Fate; block_size],
) -> LaneSet {
  claim every lane in 0..block_size {
    result.has(lane) == (lane < sights.count and fates[lane] == :cataloged)
  }

  // A star that's given a reason here would get the same one if it were measured.
  claim every lane in 0..sights.count {
    fates[lane] == :cataloged or fates[lane] == limits.measured_fate(scene, sights.at(lane))
  }

  (reach, margin) = (scene.errors.reach(), magnitude_margin(scene))
  lanes = whole_vectors(sights.count)
  for lane in 0..lanes {
    (dust_free, extinction) =
      (sights.get(:dust_free_magnitude, lane), sights.get(:extinction, lane))
    fates[lane] = fate_by_light(limits, dust_free, extinction, margin)
  }

  spec by_light = fates
  if not is_inside(whole_sky, limits) {
    for lane in 0..lanes {
      invariant every i in 0..lane {
        fates[i] == fate_by_place(
          limits,
          sights.direction(i).patch(reach),
          sights.get(:extinction, i),
          by_light[i],
        )
      }

      patch = sights.direction(lane).patch(reach)
      fates[lane] = fate_by_place(limits, patch, sights.get(:extinction, lane), fates[lane])
    }
  }

  prove every lane in 0..sights.count {
    fates[lane] == :cataloged or fates[lane] == limits.measured_fate(scene, sights.at(lane))
  } by {
    measuring_changes_no_reason(limits, scene, sights.at(lane))
  }

  LaneSet.of(sights.count, lane => fates[lane] == :cataloged)
}

// The most that noise can change a magnitude.
inline fn magnitude_margin(scene: Scene) -> F64 { scene.errors.magnitude * max_deviate }

// The fate of a star in the field. Here and below, it's `cataloged` unless the star is missed for
// the same reason whatever its noise. Rounding keeps sums in order, so the magnitudes that are read
// are between the extremes here.
inline fn fate_by_light(limits: Limits, dust_free: F64, extinction: F64, margin: F64) -> Fate {
  (brightest, faintest) = (dust_free - margin, dust_free + margin)
  if dust_free.is_nan() { return :at_observer }
  if faintest + extinction < limits.bright { return :too_bright }
  if not (brightest + extinction > max(limits.faint, limits.bright)) { return :cataloged }
  if brightest > limits.faint { return :too_faint }
  if faintest <= limits.faint { :hidden_by_dust } else { :cataloged }
}

inline fn fate_by_place(limits: Limits, patch: Patch, extinction: F64, by_light: Fate) -> Fate {
  if by_light == :at_observer { return by_light }
  if not extinction.is_finite() { return :cataloged }  // It could leave the star no magnitude.
  if is_outside(patch, limits) { return :outside_field }
  if is_inside(patch, limits) { by_light } else { :cataloged }
}

// Whether all of the patch is in the field.
inline fn is_inside(patch: Patch, field: Limits) -> Bool {
  is_after = patch.longitudes.from >= field.longitudes.from
  is_before = patch.longitudes.to <= field.longitudes.to
  has_longitudes = if field.longitudes.from > field.longitudes.to {
    is_after | is_before
  } else {
    is_after & is_before
  }

  has_longitudes
    & (patch.latitudes.from >= field.latitudes.from)
    & (patch.latitudes.to <= field.latitudes.to)
}

// Whether none of it is.
inline fn is_outside(patch: Patch, field: Limits) -> Bool {
  is_before = patch.longitudes.to < field.longitudes.from
  is_after = patch.longitudes.from > field.longitudes.to
  lacks_longitudes = if field.longitudes.from > field.longitudes.to {
    is_before & is_after
  } else {
    is_before | is_after
  }

  lacks_longitudes
    | (patch.latitudes.to < field.latitudes.from)
    | (patch.latitudes.from > field.latitudes.to)
}
