// These tests run the real main on a simulated machine.
import server/scenarios { CommandResult, check_all_or_nothing, read_file, run_command, write_file }
import ./tool { refusal, with_tool }

const eight_stars = """
  x,y,z,vx,vy,vz,luminosity,Age,feh,note
  -8,0,0,10,240,5,1,4.5,0,here
  -7.5,0,0.25,20,230,10,2,1,0.25,near
  -7.4,0.1,0.5,-15,210,-20,1,3,-0.5,near
  -7.7,0,0.1,5,250,0,100000,0.5,,giant
  -9,1,0.35,30,200,15,1,7,-1,behind
  -5,0.2,1,-40,180,30,0.001,11,NaN,dwarf
  -2,0,0,60,220,-5,1,6,0.125,dusty
  -3,-0.5,2,-90,40,70,50,12,-1.5,halo

  """

// With these options, one of the eight is missed for each reason.
const narrow = "-o catalog.csv --observer -8 0 0 --bright-limit 6 --longitudes 330 30"

const narrow_report = """
  Stars                        8
    cataloged                  3  37.50%
    missed: at the observer    1  12.50%
    missed: outside the field  1  12.50%
    missed: too bright         1  12.50%
    missed: too faint          1  12.50%
    missed: hidden by dust     1  12.50%

  True averages              all stars  cataloged      missed         bias
    distance (kpc)              2.2121     2.2516      2.1883      +0.0395   +1.8%
    height |z| (kpc)            0.5250     0.9167      0.2900      +0.3917  +74.6%
    luminosity (Suns)       12507.0001    17.6667  20000.6002  -12489.3335  -99.9%
    apparent magnitude         15.4226    14.0018     16.4882      -1.4208
    extinction (mag)            0.9441     0.2107      1.3841      -0.7334  -77.7%
    proper motion (mas/yr)      5.2911     7.6064      3.5546      +2.3154  +43.8%
    radial velocity (km/s)    -18.4542   -27.7118    -11.5109      -9.2577
    relative speed (km/s)      64.2017   102.0289     41.5054     +37.8272  +58.9%

  """

// Its column of distances isn't what the name `distance` means.
const five_stars = """
  id,x,y,z,vx,vy,vz,luminosity,distance
  10,-7,1,0.5,20,230,10,2,99
  11,-6,-2,-0.5,-15,210,-20,0,99
  12,2,3,0.25,5,-150,0,400,99
  13,-12,1,-1,30,200,15,0.002,99
  14,3,-4,0,60,-120,-5,1,99

  """

const count_columns =
  "stars,cataloged,at_observer,outside_field,too_bright,too_faint,hidden_by_dust,completeness"

test "averages end the report's table, apart from those that it has already" with scenarios {
  with_tool(eight_stars, () => {
    options = "--average age --average feh --average speed --average galactic_radius"
    added = """
        age                         5.6250     5.3333      5.8000      -0.2917
        feh                        -0.4375    -0.5833     -0.2917      -0.1458
        galactic_radius             6.2127     5.9807      6.3519      -0.2320

      """
    expect run_command("stars.csv {narrow} {options}")
      == CommandResult { stdout: narrow_report + added }
  })
}

test "a star at the observer has no l or b, and a true value hides a column" with scenarios {
  with_tool(eight_stars, () => {
    result = run_command(
      "- --observer 0 0 0 --average L --average b --average vx --average age",
      input: "x,y,z,vx,vy,vz,luminosity,l,age\n0,0,0,1,0,0,0,?,\n0,-1,1,2,0,0,0,?,\n",
    )
    expect result.stderr.lines()[17..].map(line => line.words().list().join(" "))
      == ["L 270.0000 - 270.0000 -", "b 45.0000 - 45.0000 -", "vx 1.5000 - 1.5000 -", "age - - - -"]
  })
}

test "a named column that isn't numbers stops the run" with scenarios {
  with_tool(eight_stars, () => {
    write_file("catalog.csv", "old")
    expect run_command("stars.csv -o catalog.csv --average note")
      == refusal(1, "line 2: note isn't a finite number")
    expect read_file("catalog.csv") == "old"
  })
}

test "--average refuses a name that's unknown or repeated" with scenarios {
  (options, message) = each(
    ("--average mass", "no true value or column of the star file is named mass"),
    ("--average age --average feh --average AGE", "--average names AGE twice (see --help)"),
    ("--average speed --average Speed", "--average names Speed twice (see --help)"),
  )
  with_tool(eight_stars, () => {
    expect run_command("stars.csv {options}") == refusal(2, message)
  })
}

test "a breakdown ends the report, and has a row for every bin" with scenarios {
  with_tool(eight_stars, () => {
    table = """
      distance_from,distance_to,{count_columns}
      -inf,0,0,0,0,0,0,0,0,
      0,1,4,2,1,0,1,0,0,0.666667
      1,5,2,0,0,1,0,1,0,0.000000
      5,inf,2,1,0,0,0,0,1,0.500000
      ,,0,0,0,0,0,0,0,

      """
    expect run_command("stars.csv {narrow} --by distance 0,1,5")
      == CommandResult { stdout: "{narrow_report}\n{table}" }
  })
}

test "a breakdown shows names and edges as they were typed, and averages each group of stars"
    with scenarios {
  with_tool(eight_stars, () => {
    added = """
        age                         5.6250     5.3333      5.8000      -0.2917

      FeH_from,FeH_to,{count_columns},age_all,age_field,age_cataloged,distance_all,distance_field,distance_cataloged
      -inf,-1,1,1,0,0,0,0,0,1.000000,12.000000,12.000000,12.000000,5.408327,5.408327,5.408327
      -1,-0.50,1,0,0,1,0,0,0,,7.000000,,,1.456880,,
      -0.50,0,1,1,0,0,0,0,0,1.000000,3.000000,3.000000,3.000000,0.787401,0.787401,0.787401
      0,inf,3,1,1,0,0,0,1,0.500000,3.833333,3.500000,1.000000,2.186339,3.279508,0.559017
      ,,2,0,0,0,1,1,0,0.000000,5.750000,5.750000,,1.742412,1.742412,

      """
    options = "--by FeH -1,-0.50,0 --average age --average distance"
    expect run_command("- {narrow} {options}", input: eight_stars)
      == CommandResult { stdout: narrow_report + added }
  })
}

test "a galaxy with no stars still gets its averages and its breakdown" with scenarios {
  stdout = """
    Stars                        0
      cataloged                  0  -
      missed: at the observer    0  -
      missed: outside the field  0  -
      missed: too bright         0  -
      missed: too faint          0  -
      missed: hidden by dust     0  -

    True averages             all stars  cataloged  missed  bias
      distance (kpc)                  -          -       -     -
      height |z| (kpc)                -          -       -     -
      luminosity (Suns)               -          -       -     -
      apparent magnitude              -          -       -     -
      extinction (mag)                -          -       -     -
      proper motion (mas/yr)          -          -       -     -
      radial velocity (km/s)          -          -       -     -
      relative speed (km/s)           -          -       -     -
      age                             -          -       -     -

    age_from,age_to,stars,cataloged,at_observer,outside_field,too_bright,too_faint,hidden_by_dust,completeness,age_all,age_field,age_cataloged
    -inf,5,0,0,0,0,0,0,0,,,,
    5,inf,0,0,0,0,0,0,0,,,,
    ,,0,0,0,0,0,0,0,,,,

    """
  galaxy = "x,y,z,vx,vy,vz,luminosity,age\n"
  with_tool(galaxy, () => {
    expect run_command("- -o catalog.csv --by age 5 --average age", input: galaxy)
      == CommandResult { stdout }
  })
}

test "two --by give every pair of bins" with scenarios {
  with_tool(five_stars, () => {
    stdout = """
      Stars                        5
        cataloged                  2  40.00%
        missed: at the observer    0   0.00%
        missed: outside the field  0   0.00%
        missed: too bright         0   0.00%
        missed: too faint          3  60.00%
        missed: hidden by dust     0   0.00%

      True averages             all stars  cataloged    missed       bias
        distance (kpc)             6.2479     6.1343    6.3236    -0.1136    -1.8%
        height |z| (kpc)           0.4500     0.3750    0.5000    -0.0750   -16.7%
        luminosity (Suns)         80.6004   201.0000    0.3340  +120.3996  +149.4%
        apparent magnitude        22.0901    16.1424   28.0377    -5.9477
        extinction (mag)           3.1227     1.8412    3.9770    -1.2814   -41.0%
        proper motion (mas/yr)     4.2226     4.8823    3.7828    +0.6597   +15.6%
        radial velocity (km/s)     5.5831   -59.5124   48.9802   -65.0956
        relative speed (km/s)    176.4213   206.4279  156.4169   +30.0066   +17.0%

      magnitude_from,magnitude_to,height_from,height_to,{count_columns},distance_all,distance_field,distance_cataloged
      -inf,20,-inf,0.5,1,1,0,0,0,0,0,1.000000,10.634515,10.634515,10.634515
      -inf,20,0.5,inf,1,1,0,0,0,0,0,1.000000,1.634136,1.634136,1.634136
      -inf,20,,,0,0,0,0,0,0,0,,,,
      20,inf,-inf,0.5,1,0,0,0,0,1,0,0.000000,11.892872,11.892872,
      20,inf,0.5,inf,1,0,0,0,0,1,0,0.000000,4.059606,4.059606,
      20,inf,,,0,0,0,0,0,0,0,,,,
      ,,-inf,0.5,0,0,0,0,0,0,0,,,,
      ,,0.5,inf,1,0,0,0,0,1,0,0.000000,3.018344,3.018344,
      ,,,,0,0,0,0,0,0,0,,,,

      """
    expect run_command(
      "stars.csv -o catalog.csv --by magnitude 20 --by height 0.5 --average distance"
    ) == CommandResult { stdout }
  })
}

test "a star that's exactly on an edge of the sky is in the bin that starts there" with scenarios {
  (place, l, b) = each(
    ("3,0,0", 0, 0),
    ("7,7,0", 45, 0),
    ("0,49,49", 90, 45),
    ("-3,0,-3", 180, -45),
    ("0,-0.1,0", 270, 0),
    ("0,0,49", 0, 90),
    ("0,0,-1", 0, -90),
  )
  with_tool(eight_stars, () => {
    result = run_command(
      "- --observer 0 0 0 --by l {l} --by b {b}",
      input: "x,y,z,vx,vy,vz,luminosity\n{place},0,0,0,1\n",
    )
    expect result.stderr.contains("\n{l},inf,{b},inf,1,")
  })
}

test "an odd name is quoted, and a tiny average has no minus sign" with scenarios {
  with_tool(eight_stars, () => {
    result = run_command(
      `- --by "a,b" 0 --average "a,b"`,
      input: "x,y,z,vx,vy,vz,luminosity,\"A,B\"\n1,2,3,4,5,6,0,-1e-9\n",
    )
    expect result.stderr.lines()[19..21] == [
      `"a,b_from","a,b_to",` + count_columns + `,"a,b_all","a,b_field","a,b_cataloged"`,
      "-inf,0,1,0,0,0,0,1,0,0.000000,0.000000,0.000000,",
    ]
  })
}

const bad_edges =
  "--by age needs 1 to 200 rising numbers from -1e100 to 1e100, such as -1,-0.5,0 (see --help)"

test "a bad --by is refused" with scenarios {
  (options, message) = each(
    ("-o catalog.csv --by mass 1,2", "no true value or column of the star file is named mass"),
    ("--by age 1 --by Age 2", "--by names Age twice (see --help)"),
    ("--by age 2,1", bad_edges),
    ("--by age ''", bad_edges),
    ("--by age", "--by needs a value after it: NAME EDGES (see --help)"),
    ("--by age 1 --by l 1 --by b 1", "--by can only be given twice (see --help)"),
  )
  with_tool(eight_stars, () => {
    expect run_command("stars.csv {options}") == refusal(2, message)
    expect read_file("catalog.csv") is none
  })
}

test "--breakdown saves the table, which the report then leaves out" with scenarios {
  with_tool(five_stars, () => {
    options = "--by l 90,180,270 --by b 0"
    result = run_command("stars.csv {options} --breakdown bins.csv")
    catalog = """
      id,l,b,parallax,magnitude,pm_l,pm_b,radial_velocity
      10,39.805571097,17.081591737,0.682170,15.3900,-2.224329,0.363287,-2.9536
      12,16.389540354,1.239272095,0.001291,16.8837,-7.274099,-0.281360,-116.3821

      """
    expect result == CommandResult { stdout: catalog, stderr: run_command("stars.csv").stderr }
    expect read_file("bins.csv") is some(table)
      and table.lines().size == 1 + 5 * 3
      and run_command("stars.csv {options}").stderr == "{result.stderr}\n{table}"
  })
}

test "a bad line, or a file that can't be made, leaves both files as they were" with scenarios {
  (options, exit_code) = each(
    ("-o catalog.csv --breakdown bins.csv --by note 1", 1),
    ("-o catalog.csv --breakdown bins.csv --by mass 1", 2),
    ("-o catalog.csv --breakdown gone/bins.csv --by age 1", 2),
    ("-o gone/catalog.csv --breakdown bins.csv --by age 1", 2),
  )
  with_tool(eight_stars, () => {
    for name in ["catalog.csv", "bins.csv"] { write_file(name, "old") }
    expect Int(run_command("stars.csv {options}").exit_code) == exit_code
    expect read_file("catalog.csv") == "old" and read_file("bins.csv") == "old"
  })
}

test "whatever fails, the breakdown is the old one or the new one" with scenarios {
  with_tool(eight_stars, () => {
    write_file("bins.csv", "old")
    check_all_or_nothing("stars.csv --by age 5 --breakdown bins.csv")
  })
}

test "a star on a distance edge is in the bin that starts there, from off the axes" with scenarios {
  galaxy = """
    x,y,z,vx,vy,vz,luminosity
    -3,4,0,100,0,0,1
    -5,4,0,0,100,0,2
    -4,5,0,30,40,0,3
    -4,3,0,-20,10,20,4
    -2,6,1,0,-60,80,5
    -1,8,0,60,80,0,900
    -3.0000001,4,0,10,0,0,1
    -4,-1,0,0,0,50,0.008

    """
  expected = """
    Stars                        8
      cataloged                  7  87.50%
      missed: at the observer    0   0.00%
      missed: outside the field  0   0.00%
      missed: too bright         0   0.00%
      missed: too faint          1  12.50%
      missed: hidden by dust     0   0.00%

    True averages             all stars  cataloged   missed      bias
      distance (kpc)             2.2500     1.8571   5.0000   -0.3929  -17.5%
      height |z| (kpc)           0.1250     0.1429   0.0000   +0.0179  +14.3%
      luminosity (Suns)        114.5010   130.8571   0.0080  +16.3561  +14.3%
      apparent magnitude        16.9968    15.3438  28.5671   -1.6529
      extinction (mag)           1.9125     1.4714   5.0000   -0.4411  -23.1%
      proper motion (mas/yr)     5.3085     5.7656   2.1095   +0.4570   +8.6%
      radial velocity (km/s)    28.3333    32.3810   0.0000   +4.0476
      relative speed (km/s)     67.5000    70.0000  50.0000   +2.5000   +3.7%

    distance_from,distance_to,stars,cataloged,at_observer,outside_field,too_bright,too_faint,hidden_by_dust,completeness
    -inf,1,1,1,0,0,0,0,0,1.000000
    1,3,4,4,0,0,0,0,0,1.000000
    3,5,1,1,0,0,0,0,0,1.000000
    5,inf,2,1,0,0,0,1,0,0.500000
    ,,0,0,0,0,0,0,0,

    """
  options = "--observer -4 4 0 --observer-velocity 0 0 0 --by distance 1,3,5"
  with_tool(eight_stars, () => {
    write_file("stars.csv", galaxy)
    expect run_command("stars.csv -o catalog.csv {options}") == CommandResult { stdout: expected }
  })
}

test "a star on a speed edge is in the bin that starts there, from off the axes" with scenarios {
  galaxy = """
    x,y,z,vx,vy,vz,luminosity
    6,5,0.75,110,-200,5,1
    4,5,1,10,-100,5,2
    5,6,0.5,40,-160,5,3
    5,4,0.25,-40,-200,5,4
    7,6,2.5,10,-260,85,5
    2,1,0.5,-50,-120,5,0.002
    6,6,1,109.9999999,-200,5,1

    """
  expected = """
    Stars                        7
      cataloged                  6  85.71%
      missed: at the observer    0   0.00%
      missed: outside the field  0   0.00%
      missed: too bright         0   0.00%
      missed: too faint          1  14.29%
      missed: hidden by dust     0   0.00%

    True averages             all stars  cataloged    missed     bias
      distance (kpc)             1.9542     1.4466    5.0000  -0.5076  -26.0%
      height |z| (kpc)           0.9286     1.0000    0.5000  +0.0714   +7.7%
      luminosity (Suns)          2.2860     2.6667    0.0020  +0.3807  +16.7%
      apparent magnitude        16.0818    14.5778   25.1060  -1.5040
      extinction (mag)           0.0112     0.0075    0.0337  -0.0037  -33.4%
      proper motion (mas/yr)     8.7935     9.5840    4.0502  +0.7905   +9.0%
      radial velocity (km/s)    29.8592    39.5024  -28.0000  +9.6432
      relative speed (km/s)     85.7143    83.3333  100.0000  -2.3810   -2.8%

    speed_from,speed_to,stars,cataloged,at_observer,outside_field,too_bright,too_faint,hidden_by_dust,completeness
    -inf,50,0,0,0,0,0,0,0,
    50,100,3,3,0,0,0,0,0,1.000000
    100,inf,4,3,0,0,0,1,0,0.750000
    ,,0,0,0,0,0,0,0,

    """
  options = "--observer 5 5 0.5 --observer-velocity 10 -200 5 --by speed 50,100"
  with_tool(eight_stars, () => {
    write_file("stars.csv", galaxy)
    expect run_command("stars.csv -o catalog.csv {options}") == CommandResult { stdout: expected }
  })
}
