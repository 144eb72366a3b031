// Most of these tests run the real main on a simulated machine.
import sim
import server/scenarios { CommandResult, read_file, run_command, write_file }
import ./tool { keeping, no_noise, refusal, with_tool }

const six_stars = """
  x,y,z,vx,vy,vz,luminosity,Age,feh,parent,note
  -8,0,0,10,240,5,1,4.5,0,1,here
  -7.5,0.05,0.25,20,230,10,2.50,1.0, 0.25 ,18446744073709551615,near
  -5,0.2,1,-40,180,30,0.001,11,-2,3,dwarf
  -7.4,0.1,0.5,-15,210,-20,1e0,"3.125",NaN,9007199254740993,near
  -2,0,0,60,220,-5,1,6,0.125,5,dusty
  -3,-0.5,2,-90,40,70,50,,-1.5E-08,6,halo

  """

const observer = "--observer -8 0 0"

test "kept columns are copied as they're written, and a star that lacks one has an empty cell"
    with scenarios {
  with_tool(six_stars, () => {
    result = run_command(
      "stars.csv {observer} {no_noise} --keep distance --keep age --keep FeH --keep parent"
    )
    expected = """
      id,l,b,parallax,magnitude,pm_l,pm_b,radial_velocity,distance,age,FeH,parent
      2,5.710593137,26.451199099,1.781742,12.7870,-5.946477,-0.239889,8.0178,0.561249,1.0,0.25,18446744073709551615
      4,9.462322208,39.420031564,1.270001,14.4674,-8.104004,-0.246115,-41.4020,0.787401,3.125,,9007199254740993
      6,354.289406863,21.703291364,0.184900,14.5183,-8.348248,3.438456,-51.1249,5.408327,,-1.5E-08,6

      """
    expect result.exit_code == 0 and result.stdout == expected
  })
}

test "a true value has no noise, and a usual heading gets true_ in front" with scenarios {
  with_tool(six_stars, () => {
    input = """
      id,x,y,z,vx,vy,vz,luminosity,Age,feh,parent,note
      60,-8,0,0,10,240,5,1,4.5,0,1,here
      50,-7.5,0.05,0.25,20,230,10,2.50,1.0, 0.25 ,18446744073709551615,near
      40,-5,0.2,1,-40,180,30,0.001,11,-2,3,dwarf
      30,-7.4,0.1,0.5,-15,210,-20,1e0,"3.125",NaN,9007199254740993,near
      20,-2,0,0,60,220,-5,1,6,0.125,5,dusty
      10,-3,-0.5,2,-90,40,70,50,,-1.5E-08,6,halo

      """
    options = keeping("Magnitude,l,radial_velocity,extinction,luminosity,z,vz")
    result = run_command("- {observer} --seed 7 {options}", input: input)
    expected = """
      id,l,b,parallax,magnitude,pm_l,pm_b,radial_velocity,true_Magnitude,true_l,true_radial_velocity,extinction,luminosity,z,vz
      50,5.710593157,26.451199082,1.962431,12.7903,-5.992436,-0.070052,8.3042,12.786998,5.710593,8.017837,0.206071,2.50,0.25,10
      30,9.462322201,39.420031541,1.178635,14.4794,-8.123794,-0.184449,-42.3918,14.467398,9.462322,-41.402041,0.156419,1e0,0.5,-20
      10,354.289406851,21.703291372,0.251113,14.5191,-8.321232,3.351078,-53.5250,14.518306,354.289407,-51.124868,0.270416,50,2,70

      """
    expect result.exit_code == 0 and result.stdout == expected
  })
}

test "a kept name can be averaged and binned too, and the next catalog can keep another"
    with scenarios {
  with_tool(six_stars, () => {
    first = """
      Stars                        6
        cataloged                  3  50.00%
        missed: at the observer    1  16.67%
        missed: outside the field  0   0.00%
        missed: too bright         0   0.00%
        missed: too faint          1  16.67%
        missed: hidden by dust     1  16.67%

      True averages             all stars  cataloged   missed      bias
        distance (kpc)             2.6543     2.2523   3.0562   -0.4019  -15.1%
        height |z| (kpc)           0.6250     0.9167   0.3333   +0.2917  +46.7%
        luminosity (Suns)          9.2502    17.8333   0.6670   +8.5832  +92.8%
        apparent magnitude        18.3289    13.9242  24.9360   -4.4047
        extinction (mag)           1.1583     0.2110   2.1056   -0.9473  -81.8%
        proper motion (mas/yr)     5.7835     7.6959   2.9150   +1.9123  +33.1%
        radial velocity (km/s)   -16.1279   -28.1697   1.9348  -12.0418
        relative speed (km/s)     75.6046   102.0289  49.1804  +26.4242  +35.0%
        age                        5.1250     2.0625   7.1667   -3.0625

      age_from,age_to,stars,cataloged,at_observer,outside_field,too_bright,too_faint,hidden_by_dust,completeness,age_all,age_field,age_cataloged
      -inf,2,1,1,0,0,0,0,0,1.000000,1.000000,1.000000,1.000000
      2,5,2,1,1,0,0,0,0,1.000000,3.812500,3.125000,3.125000
      5,inf,2,0,0,0,0,1,1,0.000000,8.500000,8.500000,
      ,,1,1,0,0,0,0,0,1.000000,,,

      """
    saving = "stars.csv -o catalog.csv {observer}"
    expect run_command("{saving} --average age --by age 2,5 --keep age --keep distance")
      == CommandResult { stdout: first }

    second = """
      Stars                        6
        cataloged                  4  66.67%
        missed: at the observer    1  16.67%
        missed: outside the field  0   0.00%
        missed: too bright         0   0.00%
        missed: too faint          0   0.00%
        missed: hidden by dust     1  16.67%

      True averages             all stars  cataloged    missed      bias
        distance (kpc)             2.6543     3.1892    1.5843   +0.5350  +20.2%
        height |z| (kpc)           0.6250     0.6875    0.5000   +0.0625  +10.0%
        luminosity (Suns)          9.2502    13.6250    0.5005   +4.3748  +47.3%
        apparent magnitude        18.3289    16.6234   25.1512   -1.7056
        extinction (mag)           1.1583     1.6582    0.1584   +0.4999  +43.2%
        proper motion (mas/yr)     5.7835     6.0157    4.8551   +0.2321   +4.0%
        radial velocity (km/s)   -16.1279    -8.8773  -45.1304   +7.2506
        relative speed (km/s)     75.6046    90.5973   45.6193  +14.9927  +19.8%

      """
    expect run_command("{saving} --faint-limit 25 --keep feh") == CommandResult { stdout: second }
    expect read_file("catalog.csv") is some(saved)
      and kept_parts(saved) == ["feh", "0.25", "", "0.125", "-1.5E-08"]
  })
}

// Returns each line without its first eight cells.
fn kept_parts(rows: Str) -> List<Text> {
  rows.lines().map(row => row.split(',').list()[8..].join(","))
}

test "a bad cell in a kept column stops the run, even if its star is missed" with scenarios {
  (good, bad, name) = each((",11,", ",old,", "age"), ("-5,0.2", "nan,0.2", "x"))
  with_tool(six_stars, () => {
    write_file("stars.csv", six_stars.replace(good, bad))
    expect run_command("stars.csv -o catalog.csv {observer} --keep {name}")
      == refusal(1, "line 4: {name} isn't a finite number")
    expect read_file("catalog.csv") is none
  })
}

test "--keep refuses an unknown name, a repeated one and a shared heading" with scenarios {
  clash = "would have the same heading (see --help)"
  (names, message) = each(
    ("mass", "no true value or column of the star file is named mass"),
    ("id", "no true value or column of the star file is named id"),
    ("feh,distance,feh", "--keep names feh twice (see --help)"),
    ("luminosity,Luminosity", "--keep names Luminosity twice (see --help)"),
    ("magnitude,true_magnitude", "--keep magnitude and --keep true_magnitude {clash}"),
    ("TRUE_magnitude,Magnitude", "--keep TRUE_magnitude and --keep Magnitude {clash}"),
  )
  with_tool(six_stars, () => {
    write_file("stars.csv", six_stars.replace("parent", "true_magnitude"))
    expect run_command("stars.csv {keeping(names)}") == refusal(2, message)
  })
}

test "an odd heading is quoted, and a column can have a usual one's name" with scenarios {
  with_tool(six_stars, () => {
    result = run_command(
      `- --keep 'a,"b"' --keep ID --keep parallax --keep l --keep b`,
      input: `x,y,z,vx,vy,vz,luminosity,"A,""B""",id,parallax,b`
        + "\n-7.2,-1e-9,0.019999999,0,0,0,1,+1.,007,3,?\n",
    )
    expect kept_parts(result.stdout)
      == [`"a,""b""",true_ID,true_parallax,true_l,true_b`, "+1.,007,3,0.000000,0.000000"]
  })
}

fn spelled(quantity: Quantity, value: F64) -> Text {
  spell(quantity, [value; 128], 1).get(0).utf8_lossy()
}

test spelled {
  :latitude, -0.0                        => "0.000000"
  :latitude, -4e-7                       => "0.000000"
  :latitude, -6e-7                       => "-0.000001"
  :latitude, F64.nan()                   => ""
  :truth(:magnitude), F64.infinity()     => ""
  :longitude, 359.9999995                => "0.000000"
  :longitude, 359.9999995.nextafter(0.0) => "359.999999"
  :truth(:speed), 359.9999995            => "360.000000"
  :truth(:speed), 9999.9999999           => "10000.000000"
  :truth(:radial_velocity), -1e20        => "-100000000000000000000.000000"
}

test "values that are spelled in lanes are those that the general way spells" (count: Count) {
  quantity = sim.one_of([Quantity.longitude, Quantity.latitude])
  var values = stars.zeros
  for lane in 0..count {
    size = sim.one_of([
      0.0,
      360.0,
      9999.0,
      1e100,
      F64.nan(),
      10.0.powi(Sim.below(14) - 7),
      F64(Sim.below(1 << 40)) * 1e-8,
    ])
    values[lane] = (size + F64(Sim.below(9) - 4) * 2.5e-7) * sim.one_of([1.0, -1.0])
  }

  cells = spell(quantity, values, count)
  for lane in 0..count { expect cells.get(lane) == any_cell(quantity, values[lane]) }
}
