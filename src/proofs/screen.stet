// Why no noise could change a reason that the screen gives.
part of screen

// What the two loops of `sort` give a star.
spec fn screened_fate(limits: Limits, star: Sight, margin: F64, patch: Patch) -> Fate {
  opaque

  by_light = fate_by_light(limits, star.dust_free_magnitude, star.extinction, margin)
  if is_inside(whole_sky, limits) { return by_light }
  fate_by_place(limits, patch, star.extinction, by_light)
}

proof fn measuring_changes_no_reason(limits: Limits, scene: Scene, star: Sight) {
  spec margin = magnitude_margin(scene)
  spec patch = star.direction.patch(scene.errors.reach())
  spec fate = screened_fate(limits, star, margin, patch)
  claim fate == :cataloged or fate == limits.measured_fate(scene, star)

  seen = detected(scene.with_noise(star))
  noise = scene.errors.magnitude * deviate(star.number, scene.seed, :magnitude)

  noise_is_within_the_margin(scene.errors.magnitude, deviate(star.number, scene.seed, :magnitude))
  bounded_noise_changes_no_reason(limits, star, seen, noise, margin, patch)
}

proof fn noise_is_within_the_margin(error: F64, drawn: F64) {
  require 0.0 <= error <= stars.max_number, -max_deviate <= drawn <= max_deviate

  spec margin = error * max_deviate
  claim -margin <= error * drawn <= margin <= stars.max_number * max_deviate
}

proof fn bounded_noise_changes_no_reason(
  limits: Limits,
  star: Sight,
  seen: Detection,
  noise: F64,
  margin: F64,
  patch: Patch,
) {
  require -margin <= noise <= margin, margin.is_finite()
  require identical(seen.dust_free_magnitude, star.dust_free_magnitude + noise)
  require identical(seen.magnitude, seen.dust_free_magnitude + star.extinction)
  require patch.has(seen.longitude, seen.latitude), whole_sky.has(seen.longitude, seen.latitude)

  spec fate = screened_fate(limits, star, margin, patch)
  claim fate == :cataloged or fate == limits.fate(seen)

  (truth, measured) = (star.dust_free_magnitude, seen.dust_free_magnitude)
  if not truth.is_nan() {
    prove identical(truth - margin, truth + -margin)
    prove truth + -margin <= measured <= truth + margin
    if star.extinction.is_finite() {
      prove truth - margin + star.extinction <= seen.magnitude <= truth + margin + star.extinction
    }
  }
}
