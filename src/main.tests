// These tests run the real main on a simulated machine.
import math
import server/scenarios {
  CommandResult, check_all_or_nothing, read_file, run_command, start_command, write_file,
}
import sim
import ./model { Sample, Setup, numbered, table_of }
import ./selection
import ./stars { Star, Vector }
import ./tool {
  catalog_columns, no_noise, refusal, star_columns, three_stars, with_tool, zero_byte,
}

// Seen from the origin, there's a star for each fate, in the report's order.
const one_of_each_fate = """
  # A comment, and a blank line.

  {star_columns}
  0,0,1,0,47.40470463533348,-20,100
  0,0,0,1,2,3,1
  0,0,-1,0,0,0,1
  0.01,0,0,0,0,0,100
  1,0,0,0,0,0,0
  0,5,0,0,0,0,1

  """

const at_origin = "--observer 0 0 0 --observer-velocity 0 0 0 --latitudes 0 90 --bright-limit 3"

fn words_after(report: Str, label: Str) -> List<Str> {
  for line in report.lines() {
    if line.trim().strip_prefix(label) is some(rest) { return rest.words().list() }
  }

  panic("the report has no such line")
}

test "a star of each fate is counted under it, from a file or a pipe" with scenarios {
  with_tool(one_of_each_fate, () => {
    saved = run_command("stars.csv -o catalog.csv {at_origin} {no_noise}")
    rows =
      "{catalog_columns}\n1,0.000000000,90.000000000,1.000000,9.9300,10.000000,0.000000,-20.0000\n"
    expect saved.exit_code == 0 and read_file("catalog.csv") == rows
    expect words_after(saved.stdout, "Stars") == ["6"]
    for fate in selection.Fate.all {
      expect words_after(saved.stdout, fate.label) == ["1", "16.67%"]
    }

    expect words_after(saved.stdout, "distance (kpc)")
      == ["1.3350", "1.0000", "1.4020", "-0.3350", "-25.1%"]

    piped = run_command("- {at_origin} {no_noise}", input: one_of_each_fate)
    expect piped == CommandResult { stdout: rows, stderr: saved.stdout }
  })
}

test "the largest noise brings a star of magnitude 14.83 within a limit of 8.2" with scenarios {
  with_tool(one_of_each_fate, () => {
    result = run_command(
      "- --seed 7 --dust 0 --magnitude-error 1 --faint-limit 8.2",
      input: "id,{star_columns}\n11407673014801847444,-7.2,0,0.02,0,0,0,1\n",
    )
    expect result.stdout.lines() is [_, row] and row.split(',').get(4) == "8.1696"
    expect words_after(result.stderr, "cataloged") == ["1", "100.00%"]
    expect words_after(result.stderr, "apparent magnitude") == ["14.8300", "14.8300", "-", "0.0000"]
  })
}

test "a field that ends at longitude 360 has a star at longitude 0" with scenarios {
  with_tool(one_of_each_fate, () => {
    result = run_command(
      "- --position-error 0 --longitudes {each("350 0", "360 10", "350 360", "360 360")}",
      input: "{star_columns}\n-7.2,0,0.02,0,0,0,1\n",
    )
    expect words_after(result.stderr, "cataloged") == ["1", "100.00%"]
  })
}

test "CR LF, blank lines and a last line with no newline lose no star" with scenarios {
  galaxy = "# run 12\r\n\r\n{star_columns}\r\n-7,1,0.5,20,230,10,2\r\n\r\n"
    + "-6,-2,-0.5,-15,210,-20,0.001\r\n  \r\n2,3,0.25,5,-150,0,400"
  expected = """
    id,l,b,parallax,magnitude,pm_l,pm_b,radial_velocity
    1,39.805571092,17.081591707,0.611944,15.4203,-2.231307,0.472137,-1.6890
    5,16.389540334,1.239272068,0.094033,16.8645,-7.483374,-0.088536,-117.3359

    """
  with_tool(galaxy, () => {
    result = run_command("stars.csv {no_noise}")
    expect result.exit_code == 0 and result.stdout == expected
  })
}

test "a # doesn't comment a star out" with scenarios {
  with_tool("# run 12\n\n{three_stars.replace("-6,", "\n#-6,")}", () => {
    expect run_command("stars.csv -o catalog.csv") == refusal(1, "line 6: x isn't a finite number")
  })
}

test "stars level with the observer, at a pole or on the field's edge are cataloged"
    with scenarios {
  galaxy = """
    x,y,z,vx,vy,vz,luminosity
    2,0,0.5,10,20,30,50
    0,0,2.5,10,20,30,5
    1,-1,-0.25,-40,15,5,80
    1,1,0.5,1,2,3,50
    0,0,-1,1,2,3,50
    0.00005,0,0.5,0,1,0,1e-9

    """
  expected = """
    id,l,b,parallax,magnitude,pm_l,pm_b,radial_velocity,extinction
    1,0.000000000,0.000000000,0.500000,13.0321,2.109495,3.164243,10.0000,0.944378
    2,0.000000000,90.000000000,0.500000,14.7292,2.109495,-1.054748,30.0000,0.141476
    3,315.000000000,-27.938352730,0.624695,13.2975,-2.329548,-1.819071,-36.7008,2.203517
    6,0.000000000,0.000000000,20000.000000,15.8249,4218.990531,0.000000,0.0000,0.000024

    """
  scene = "--observer 0 0 0.5 --observer-velocity 0 0 0 --dust 2.5 --dust-height 0.3"
  field = "--longitudes 270 360 --latitudes -45 90"
  with_tool(galaxy, () => {
    result = run_command("stars.csv {scene} {field} --keep extinction {no_noise}")
    expect result.exit_code == 0 and result.stdout == expected
  })
}

test "stars that share an id share their noise" with scenarios {
  galaxy = """
    id,x,y,z,vx,vy,vz,luminosity
    18446744073709551615,-7,1,0.5,20,230,10,2
    0,-7,1,0.5,20,230,10,2
    18446744073709551615,-7,1,0.5,20,230,10,2
    0,2,3,0.25,5,-150,0,400

    """
  expected = """
    id,l,b,parallax,magnitude,pm_l,pm_b,radial_velocity
    18446744073709551615,39.805571092,17.081591707,0.747870,15.4302,-2.231307,0.472137,-1.6890
    0,39.805571092,17.081591707,0.605296,15.4142,-2.231307,0.472137,-1.6890
    18446744073709551615,39.805571092,17.081591707,0.747870,15.4302,-2.231307,0.472137,-1.6890
    0,16.389540334,1.239272068,0.087385,16.8584,-7.483374,-0.088536,-117.3359

    """
  with_tool(galaxy, () => {
    result = run_command(
      "- --seed 3 --position-error 0 --motion-error 0 --velocity-error 0",
      input: galaxy,
    )
    expect result.exit_code == 0 and result.stdout == expected
  })
}

// The label of a star's fate under the limits in the test below.
fn model_fate(seen: model.Seen) -> Str {
  [l, b, _, magnitude, _, _, _] = seen.readings
  if 100.0 < l < 160.0 or b < -60.0 or b > 70.0 { return "missed: outside the field" }
  if magnitude < 12.0 { return "missed: too bright" }
  if seen.dust_free_magnitude > 21.0 { return "missed: too faint" }
  if magnitude > 21.0 { "missed: hidden by dust" } else { "cataloged" }
}

test "the catalog and the report match the plain model" (samples: List<Sample>, seed: u64)
    with scenarios {
  compare_with_model(numbered(samples), seed)
}

// Noise puts this star at longitude 359.99999999983.
test "the catalog and the report match the plain model if a longitude rounds to 360"
    with scenarios {
  at_center = Sample { place: [0, 0, 0], velocity: [0, 0, 0], brightness: 10 }
  compare_with_model([at_center.star(367)], 10)
}

fn model_setup(seed: u64) -> Setup {
  Setup {
    position: Vector { x: -2.03, y: 1.01, z: 0.09 },
    velocity: Vector { x: 10.0, y: 200.0, z: -5.0 },
    dust: 1.3,
    dust_height: 0.9,
    errors: [0.5, 0.2, 0.05, 0.3, 2.0],
    seed,
  }
}

const model_scene =
  "- --observer -2.03 1.01 0.09 --observer-velocity 10 200 -5 --dust 1.3 --dust-height 0.9"

fn model_arguments(seed: u64) -> Text {
  options = [
    model_scene,
    "--position-error 0.5 --parallax-error 0.2 --magnitude-error 0.05 --motion-error 0.3",
    "--velocity-error 2 --seed {seed} --longitudes 160 100 --latitudes -60 70",
    "--bright-limit 12 --faint-limit 21",
  ]
  options.join(" ")
}

fn compare_with_model(galaxy: [Star], seed: u64) {
  setup = model_setup(seed)
  everyone = galaxy.map(star => (star.number, model.observe(setup, star)))
  visible = everyone.filter(((_, seen)) => model_fate(seen) == "cataloged")
  with_tool(one_of_each_fate, () => {
    result = run_command(model_arguments(seed), input: table_of(galaxy))
    rows = result.stdout.lines()
    expect result.exit_code == 0 and rows.size == visible.size + 1
    for i, (number, seen) in visible {
      cells = rows[i + 1].split(',').list()
      expect cells.size == 8 and cells[0] == "{number}"

      // No star has longitude 360, so one that rounds to it is written as 0.
      var readings = copy seen.readings
      if readings[0].to_fixed(9) == "360.000000000" { readings[0] -= 360.0 }
      for k, last_place in [1e-9, 1e-9, 1e-6, 1e-4, 1e-6, 1e-6, 1e-4] {
        expect cells[k + 1].to_float() is some(value)
          and value.is_near(readings[k], 0.6 * last_place)
      }
    }

    for fate in selection.Fate.all {
      count = everyone.count(((_, seen)) => model_fate(seen) == fate.label)
      expect words_after(result.stderr, fate.label)[0] == count.with_commas()
    }

    if visible.is_empty() { return }
    for k, line in result.stderr.lines()[9..] {
      whole = math.sum_of(everyone, star => star.1.truths[k]) / F64(everyone.size)
      part = math.sum_of(visible, star => star.1.truths[k]) / F64(visible.size)
      shown = line.words().filter_map(word => word.to_float())
      expect shown[0].is_near(whole, 6e-5) and shown[1].is_near(part, 6e-5)
      expect shown[shown.size - 1].is_near(part - whole, 6e-5)
    }
  })
}

// In the order of the model's truths and place, and then two of the star file's columns.
const model_names: List<Text> = [
  "distance", "height", "luminosity", "magnitude", "extinction", "proper_motion", "radial_velocity",
  "speed", "l", "b", "galactic_radius", "vy", "id",
]

data ModelStar { fate: Text, values: List<F64> }

fn model_star(star: Star, seed: u64) -> ModelStar {
  seen = model.observe(model_setup(seed), star)
  values = seen.truths[..] + seen.place[..] + [star.velocity.y, F64(star.number)]
  ModelStar { fate: model_fate(seen), values }
}

const model_edges = "-20,0.5,3,9,18,100,200"

// Whether a row with these bounds has the value. The model's stars lack none.
fn is_between(from: Str, to: Str, value: F64) -> Bool {
  (from == "-inf" or (from.to_float() is some(low) and low <= value))
    and (to == "inf" or (to.to_float() is some(high) and value < high))
}

fn shows_ratio(cell: Str, sum: F64, count: Int) -> Bool {
  if count == 0 { return cell == "" }
  cell.to_float() is some(value) and value.is_near(sum / F64(count), 6e-7)
}

test "the breakdown matches the plain model, and asking for it changes nothing else" (
  samples: List<Sample>,
  seed: u64,
) with scenarios {
  galaxy = numbered(samples)
  everyone = galaxy.map(star => model_star(star, seed))
  (first, averaged) = (Sim.below(model_names.size), Sim.below(model_names.size))
  second = (first + 1 + Sim.below(model_names.size - 1)) % model_names.size
  by = "--by {model_names[first]} {model_edges} --by {model_names[second]} {model_edges}"
  with_tool(one_of_each_fate, () => {
    plain = run_command(model_arguments(seed), input: table_of(galaxy))
    result = run_command(
      "{model_arguments(seed)} {by} --average {model_names[averaged]}",
      input: table_of(galaxy),
    )
    expect result.exit_code == 0 and result.stdout == plain.stdout
    expect result.stderr.words().list().join(" ").starts_with(plain.stderr.words().list().join(" "))

    rows = result.stderr.lines().last_items(9 * 9).map(row => row.split(',').list())
    for cells in rows {
      inside = everyone.filter(star => {
        is_between(cells[0], cells[1], star.values[first])
          and is_between(cells[2], cells[3], star.values[second])
      })

      expect cells[4] == "{inside.size}"
      for i, fate in selection.Fate.all {
        expect cells[5 + i] == "{inside.count(star => star.fate == fate.label)}"
      }

      in_field = inside.filter(star => star.fate != "missed: outside the field")
      visible = inside.filter(star => star.fate == "cataloged")
      expect shows_ratio(cells[11], F64(visible.size), in_field.size)
      for i, group in [inside, in_field, visible] {
        sum = math.sum_of(group, star => star.values[averaged])
        expect shows_ratio(cells[12 + i], sum, group.size)
      }
    }

    // Other noise and other limits leave as many stars in each bin.
    other = run_command(
      "{model_scene} {by} --position-error 1e9 --magnitude-error 9 --faint-limit 5",
      input: table_of(galaxy),
    )
    expect other.stderr.lines().last_items(9 * 9).map(row => row.split(',').list()[4])
      == rows.map(cells => cells[4])
  })
}

test "kept columns match the plain model, and keeping them changes nothing else" (
  samples: List<Sample>,
  seed: u64,
) with scenarios {
  galaxy = numbered(samples)
  var chosen = List<Int>()
  for _ in 0..=Sim.below(20) { chosen.push_unique(Sim.below(model_names.size)) }
  keep = chosen.map(at => "--keep {model_names[at]}").join(" ")
  noisy = "{model_scene} --position-error 1e9 --magnitude-error 9 --faint-limit 25"
  arguments = "{sim.one_of([model_arguments(seed), noisy])} --by vy 0 --average id"
  with_tool(one_of_each_fate, () => {
    plain = run_command(arguments, input: table_of(galaxy))
    result = run_command("{arguments} {keep}", input: table_of(galaxy))
    rows = result.stdout.lines().map(row => row.split(',').list())
    expect result.exit_code == 0 and result.stderr == plain.stderr
    expect rows.map(cells => cells[..8].join(",") + "\n").join("") == plain.stdout
    for cells in rows[1..] {
      star = galaxy.first_where(each => "{each.number}" == cells[0]) else panic("it has no star")
      values = model_star(star, seed).values
      expect cells.size == 8 + chosen.size
      for i, at in chosen {
        expect cells[8 + i].to_float() is some(value) and value.is_near(values[at], 6e-7)
      }
    }
  })
}

test "a deeper survey of the stars in another order keeps every row" (
  samples: List<Sample>,
  limit: u8,
  gain: u8,
) with scenarios {
  galaxy = numbered(samples)
  faint = 15.0 + F64(limit) / 32.0
  with_tool(one_of_each_fate, () => {
    shallow = run_command("- --magnitude-error 2 --faint-limit {faint}", input: table_of(galaxy))
    deep = run_command(
      "- --magnitude-error 2 --faint-limit {faint + F64(gain) / 64.0}",
      input: table_of(galaxy.reversed()),
    )
    expect shallow.exit_code == 0
      and Set.of(deep.stdout.lines()).has_all(Set.of(shallow.stdout.lines()))
  })
}

test "bad options and files are refused" with scenarios {
  with_tool(one_of_each_fate, () => {
    expect run_command("gone") == refusal(2, `"gone": no such file or folder`)
    expect run_command("-", input: "")
      == refusal(1, "line 1: expected a header, such as {star_columns}")
    for (options, message) in [
      ("--dust -1", "--dust: has to be from 0 to 1e100"),
      ("--dust-height 0", "--dust-height: has to be from 1e-100 to 1e100"),
      ("--magnitude-error -0.1", "--magnitude-error: has to be from 0 to 1e100"),
      ("--faint-limit nan", "--faint-limit has to be a number, such as 0.5 or 1e-8"),
      ("--bright-limit 21", "--bright-limit is fainter than --faint-limit"),
      ("--latitudes 10 -10", "--latitudes needs the lower one first"),
      ("--longitudes -10 10", "--longitudes: has to be from 0 to 360"),
      ("--observer 0 0 1e101", "--observer: has to be from -1e100 to 1e100"),
      ("-o ./stars.csv", "--out would overwrite a star file"),
    ] {
      expect run_command("stars.csv {options}") == refusal(2, "{message} (see --help)")
    }

    expect read_file("stars.csv") == one_of_each_fate
  })
}

test "a bad line leaves the old catalog alone" with scenarios {
  with_tool(one_of_each_fate, () => {
    earlier =
      "{catalog_columns}\n9,1.000000000,2.000000000,3.000000,4.0000,5.000000,6.000000,7.0000\n"
    write_file("catalog.csv", earlier)
    expect run_command("- -o catalog.csv", input: "{one_of_each_fate}1,2,3,4,5,6,-7\n")
      == refusal(1, "line 10: luminosity is negative")
    expect read_file("catalog.csv") == earlier
  })
}

test "zeroed bytes in an ignored column are a bad line" with scenarios {
  with_tool(one_of_each_fate, () => {
    write_file(
      "stars.csv",
      "id,population,{star_columns}\n1,disk,-7,1,0.5,20,230,10,2\n2,di{"\0".repeat(36)}lge,2,3,0.25,5,-150,0,400\n",
    )
    expect run_command("stars.csv -o catalog.csv") == refusal(1, "line 3: {zero_byte}")

    rows = "-7,1,0.5,20,230,10,2,disk\n-6,-2,-0.5,-15,210,-20,0.001,disk\n2,3,0.25,5,-150,0,400,bu"
    expect run_command(
      "- -o catalog.csv",
      input: "{star_columns},population\n{rows}{"\0".repeat(40)}",
    ) == refusal(1, "line 4: {zero_byte}")
    expect read_file("catalog.csv") is none
  })
}

test "whatever fails, the catalog is the old one or the new one" with scenarios {
  with_tool(one_of_each_fate, () => {
    write_file("catalog.csv", "old")
    check_all_or_nothing("stars.csv -o catalog.csv")
  })
}

test "a reader that goes away ends the tool with 141" with scenarios {
  with_tool(one_of_each_fate, () => {
    process = start_command("stars.csv")
    process.close_output()
    expect process.wait_for_exit(1m) == 141
  })
}
