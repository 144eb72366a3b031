import ./measure { Truths }

fn describe_plain(census: Census) -> Text {
  describe(census, Study {}, Answers(Study {}), ends_with_breakdown: false)
}

test "the bias is the catalog's average minus that of all the stars" {
  var truths = Truths { count: 4 }, census = Census()
  for lane, distance in [1.0, 2.0, 4.0, 9.0] {
    truths.columns[Int(Truth.distance)][lane] = distance
    truths.columns[Int(Truth.luminosity)][lane] = 10.0 - distance
    truths.columns[Int(Truth.radial_velocity)][lane] = -distance
    truths.columns[Int(Truth.magnitude)][lane] = -1e-9
  }

  census.add(truths, [:cataloged, :cataloged, :hidden_by_dust, :too_faint])
  expect describe_plain(census) == """
    Stars                        4
      cataloged                  2  50.00%
      missed: at the observer    0   0.00%
      missed: outside the field  0   0.00%
      missed: too bright         0   0.00%
      missed: too faint          1  25.00%
      missed: hidden by dust     1  25.00%

    True averages             all stars  cataloged   missed     bias
      distance (kpc)             4.0000     1.5000   6.5000  -2.5000  -62.5%
      height |z| (kpc)           0.0000     0.0000   0.0000   0.0000
      luminosity (Suns)          6.0000     8.5000   3.5000  +2.5000  +41.7%
      apparent magnitude         0.0000     0.0000   0.0000   0.0000
      extinction (mag)           0.0000     0.0000   0.0000   0.0000
      proper motion (mas/yr)     0.0000     0.0000   0.0000   0.0000
      radial velocity (km/s)    -4.0000    -1.5000  -6.5000  +2.5000
      relative speed (km/s)      0.0000     0.0000   0.0000   0.0000

    """
}

test "an empty galaxy has no averages and no bias" {
  lines = describe_plain(Census()).lines().map(line => line.words().list().join(" "))
  expect lines[1] == "cataloged 0 -"
  expect lines[9] == "distance (kpc) - - - -"
}
