const survey = Limits {
  faint: 20.0,
  bright: 5.0,
  longitudes: Span { from: 10.0, to: 50.0 },
  latitudes: Span { from: -30.0, to: 30.0 },
}

fn fate_of(longitude: F64, latitude: F64, dust_free_magnitude: F64, extinction: F64) -> Fate {
  magnitude = dust_free_magnitude + extinction
  survey.fate(Detection { longitude, latitude, magnitude, dust_free_magnitude })
}

test fate_of {
  10.0, -30.0, 5.0, 0.0          => :cataloged
  50.0, 30.0, 19.0, 1.0          => :cataloged
  20.0, 0.0, 4.0, 2.0            => :cataloged
  20.0, 0.0, 4.0, 0.5            => :too_bright
  20.0, 0.0, 20.0, 0.5           => :hidden_by_dust
  20.0, 0.0, 4.0, 30.0           => :hidden_by_dust
  20.0, 0.0, 20.5, 3.0           => :too_faint
  20.0, 0.0, F64.infinity(), 0.0 => :too_faint
  9.0, 0.0, 10.0, 0.0            => :outside_field
  20.0, 31.0, 25.0, 0.0          => :outside_field
  51.0, 0.0, 1.0, 0.0            => :outside_field
  0.0, 90.0, F64.nan(), 0.0      => :at_observer
}

test "a field can run through longitude 360" {
  bulge = Limits { ..survey, longitudes: Span { from: 350.0, to: 10.0 } }
  expect bulge.covers(each(350.0, 359.9, 0.0, 10.0), 0.0)
  expect not bulge.covers(each(10.1, 180.0, 349.9), 0.0)
}
