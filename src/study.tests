// These tests run the real main on a simulated machine.
import server/scenarios { CommandResult, read_file, run_command, write_file }
import ./main

const eight_stars = """
  x,y,z,vx,vy,vz,luminosity,Age,feh,note
  -8,0,0,10,240,5,1,4.5,0,here
  -7.5,0,0.25,20,230,10,2,1,0.25,near
  -7.4,0.1,0.5,-15,210,-20,1,3,-0.5,near
  -7.7,0,0.1,5,250,0,100000,0.5,,giant
  -9,1,0.35,30,200,15,1,7,-1,behind
  -5,0.2,1,-40,180,30,0.001,11,NaN,dwarf
  -2,0,0,60,220,-5,1,6,0.125,dusty
  -3,-0.5,2,-90,40,70,50,12,-1.5,halo

  """

// With these options, one of the eight is missed for each reason.
const narrow = "-o catalog.csv --observer -8 0 0 --bright-limit 6 --longitudes 330 30"

const narrow_report = """
  Stars                        8
    cataloged                  3  37.50%
    missed: at the observer    1  12.50%
    missed: outside the field  1  12.50%
    missed: too bright         1  12.50%
    missed: too faint          1  12.50%
    missed: hidden by dust     1  12.50%

  True averages              all stars  cataloged      missed         bias
    distance (kpc)              2.2121     2.2516      2.1883      +0.0395   +1.8%
    height |z| (kpc)            0.5250     0.9167      0.2900      +0.3917  +74.6%
    luminosity (Suns)       12507.0001    17.6667  20000.6002  -12489.3335  -99.9%
    apparent magnitude         15.4226    14.0018     16.4882      -1.4208
    extinction (mag)            0.9441     0.2107      1.3841      -0.7334  -77.7%
    proper motion (mas/yr)      5.2911     7.6064      3.5546      +2.3154  +43.8%
    radial velocity (km/s)    -18.4542   -27.7118    -11.5109      -9.2577
    relative speed (km/s)      64.2017   102.0289     41.5054     +37.8272  +58.9%

  """

fn with_tool(scene: fn()) {
  scenarios.run(main.main, autostart: false, files: [("stars.csv", eight_stars)], scene)
}

test "averages end the report's table, apart from those that it has already" with scenarios {
  with_tool(() => {
    options = "--average age --average feh --average speed --average galactic_radius"
    added = """
        age                         5.6250     5.3333      5.8000      -0.2917
        feh                        -0.4375    -0.5833     -0.2917      -0.1458
        galactic_radius             6.2127     5.9807      6.3519      -0.2320

      """
    expect run_command("stars.csv {narrow} {options}")
      == CommandResult { stdout: narrow_report + added }
  })
}

test "a star at the observer has no l or b, and a true value hides a column" with scenarios {
  with_tool(() => {
    result = run_command(
      "- --observer 0 0 0 --average L --average b --average vx --average age",
      input: "x,y,z,vx,vy,vz,luminosity,l,age\n0,0,0,1,0,0,0,?,\n0,-1,1,2,0,0,0,?,\n",
    )
    expect result.stderr.lines()[17..].map(line => line.words().list().join(" "))
      == ["L 270.0000 - 270.0000 -", "b 45.0000 - 45.0000 -", "vx 1.5000 - 1.5000 -", "age - - - -"]
  })
}

test "a named column that isn't numbers stops the run" with scenarios {
  with_tool(() => {
    write_file("catalog.csv", "old")
    expect run_command("stars.csv -o catalog.csv --average note")
      == CommandResult { exit_code: 1, stderr: "mock-survey: line 2: note isn't a finite number\n" }
    expect read_file("catalog.csv") == "old"
  })
}

fn expect_refusal(options: Str, message: Str) {
  result = run_command("stars.csv {options}")
  expect result.exit_code == 2 and result.stdout == "" and result.stderr.contains(message)
}

test "a name that's unknown or repeated is refused" with scenarios {
  with_tool(() => {
    expect_refusal("--average mass", "no true value or column of the star file is named mass")
    expect_refusal("--average age --average feh --average AGE", "--average names AGE twice")
    expect_refusal("--average speed --average Speed", "--average names Speed twice")
  })
}
