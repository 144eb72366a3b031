test "in the midplane, dust dims a star in proportion to its distance" {
  expect Dust(1.5, 0.1, 0.0).extinction(0.0, 4.0) == 6.0
  expect Dust(0.0, 0.1, 0.0).extinction(0.3, 4.0) == 0.0
}

test "beyond the layer, extinction follows the cosecant of the latitude" {
  dust = Dust(1.0, 0.1, 0.0)
  expect dust.extinction(50.0, 50.0).is_near(0.1, 1e-15)
  expect dust.extinction(-50.0, 100.0).is_near(0.2, 1e-15)
  expect Dust(1.0, 0.1, 50.0).extinction(-50.0, 100.0).is_near(0.2, 1e-15)
}

test "extinction along a nearly level line of sight loses no digits" {
  expect Dust(1.0, 0.1, 0.1)
    .extinction(0.1 + each(0.0, 1e-16, -1e-14), 1.0)
    .is_near((-1.0).exp(), 1e-13)
  expect Dust(1.0, 0.1, 1e-14).extinction(-1e-14, 1.0).is_near(1.0, 1e-13)
}

test "extinction matches adding up the dust in small steps" (from: i8, to: i8) {
  (observer_z, star_z) = (F64(from) / 200.0, F64(to) / 200.0)
  steps = 4000
  var total = 0.0
  for step in 0..steps {
    z = observer_z + (star_z - observer_z) * (F64(step) + 0.5) / F64(steps)
    total += 0.7 * (-z.abs() / 0.25).exp() * 3.0 / F64(steps)
  }

  expect Dust(0.7, 0.25, observer_z).extinction(star_z, 3.0).is_near(total, 1e-6)
}

test "dust never brightens a star, or dims it more than the midplane would" {
  heights = [0.0, -0.0, 5e-324, -1e-200, 1e-17, -0.02, 0.02, 80.0, 1e100, -1e100]
  for scale in [1e-100, 0.1, 1e100] {
    for observer_z in heights {
      for star_z in heights {
        expect 0.0 <= Dust(1.0, scale, observer_z).extinction(star_z, 2e100) <= 2.000000001e100
      }
    }
  }
}
