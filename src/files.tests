// Which files a run spares, and which it replaces. The scripts in test/ try links and streams.
import sim
import system { FakeDisk }
import tasks
import server/scenarios {
  CommandResult, count_files_containing, read_file, read_file_bytes, run_command, start_command,
  write_file,
}
import ./model { Sample, numbered, table_of }
import ./tool {
  catalog_columns, keeping, no_noise, refusal, star_columns, three_stars, three_stars_report,
  with_tool, zero_byte,
}

const stars_with_a_long_row = """
  {star_columns},age
  -7,1,0.5,20,230,10,2.{"0".repeat(9000)},
  2,3,0.25,5,-150,0,400,3
  -8,0,1,5,-150,0,1e1,4

  """

const old_catalog = """
  id,l,b,parallax,magnitude,pm_l,pm_b,radial_velocity,x,y,z,vx,vy,vz,luminosity
  1,4.085616780,18.145854814,1.354074,13.4135,-4.456891,0.110779,8.4494,-7.5,0.05,0.25,20,230,10,2.5

  """

const old_breakdown = """
  l_from,l_to,b_from,b_to,stars,cataloged,at_observer,outside_field,too_bright,too_faint,hidden_by_dust,completeness,speed_all,speed_field,speed_cataloged
  -inf,180,-inf,0,0,0,0,0,0,0,0,,,,
  -inf,180,0,inf,1,1,0,0,0,0,0,1.000000,17.748239,17.748239,17.748239
  -inf,180,,,0,0,0,0,0,0,0,,,,
  180,inf,-inf,0,0,0,0,0,0,0,0,,,,
  180,inf,0,inf,0,0,0,0,0,0,0,,,,
  180,inf,,,0,0,0,0,0,0,0,,,,
  ,,-inf,0,0,0,0,0,0,0,0,,,,
  ,,0,inf,0,0,0,0,0,0,0,,,,
  ,,,,0,0,0,0,0,0,0,,,,

  """

const a_star_file = "a star file"
const a_possible_source = "a file that the piped stars may be from"

fn would_overwrite(product: Product, file: Str) -> Text {
  option = if product == :catalog { "--out" } else { "--breakdown" }
  "{option} would overwrite {file} (see --help)"
}

// The options that write a product to the file `mine`.
table writing(product: Product) -> Str {
  :catalog   => "-o mine"
  :breakdown => "-o catalog.csv --by distance 5 --breakdown mine"
}

// Star files

// As in `cat stars.csv | mock-survey - -o stars.csv`.
test "stars that come through a pipe aren't replaced by their catalog" with scenarios {
  with_tool(three_stars, () => {
    result = run_command("- -o stars.csv", input: three_stars)
    expect read_file("stars.csv") == three_stars
    expect result == refusal(2, would_overwrite(:catalog, a_star_file))
  })
}

test "no star file is ever replaced, whichever stars the run reads" (
  samples: List<Sample>,
  has_ids: Bool,
) with scenarios {
  front = sim.one_of(["", "\u{feff}"]) + sim.one_of(["", "\n", "# a comment\n".repeat(1000)])
  galaxy = table_of(numbered(samples.first_items(3)))
    .replace("id", if has_ids { `"ID"` } else { "age" })
    .replace("\n", sim.one_of(["\n", "\r\n"]))
  with_tool(three_stars, () => {
    write_file("mine.csv", front + galaxy)
    expect run_command("mine.csv -o catalog.csv").exit_code == 0
    result = run_command("{sim.one_of(["mine.csv", "-", "stars.csv"])} -o mine.csv", input: galaxy)
    expect read_file("mine.csv") == front + galaxy
    expect result == refusal(2, would_overwrite(:catalog, a_star_file))
  })
}

test "wherever a star file is zeroed, that line is bad, and the stars that are left are spared" (
  count: u8,
) with scenarios {
  (header, row) = sim.one_of([
    ("{star_columns}", "-7,1,0.5,20,230,10,2"),
    (
      "note,id,kind,{star_columns},age,more",
      `a,1,"b,c",-7,1,0.5,20,230,10,2,3,` + "long ".repeat(20),
    ),
    ("{catalog_columns},{star_columns},note", "1,2,3,4,5,6,7,8,-7,1,0.5,20,230,10,2,disk"),
  ])
  front = "{sim.one_of(["", "# a comment\n\n"])}{header}\n"
  var damaged =
    (front + "{row}{sim.one_of(["\n", "\r\n", "\n\n"])}".repeat(Int(count))).into_bytes()
  from = Sim.below(sim.one_of([front.size, damaged.size]))
  for at in from..min(from + sim.one_of([1, 2, 40, 4096]), damaged.size) { damaged[at] = 0 }
  damaged.extend(row)

  line = 1 + damaged[..from].count(byte => byte == '\n')
  with_tool(three_stars, () => {
    write_file("mine.csv", damaged)
    for stars in ["mine.csv", "-"] {
      expect run_command("{stars} -o catalog.csv", input: damaged)
        == refusal(1, "line {line}: {zero_byte}")
    }

    for option in ["-o", "--by l 1 --breakdown"] {
      expect run_command("stars.csv {option} mine.csv").exit_code == 2
    }

    expect read_file_bytes("mine.csv") == damaged
  })
}

test "a row of seven numbers is enough to spare a file whose start was zeroed" with scenarios {
  (contents, code) = each(("\00,0,0,0,0,0,0", 2), ("\00,0,0,0,0,0", 0), ("\0\0\0", 0))
  with_tool(three_stars, () => {
    write_file("mine", contents)
    expect Int(run_command("stars.csv -o mine").exit_code) == code
  })
}

test "a breakdown file needs --by, and can't be the catalog or any star file" with scenarios {
  with_tool(three_stars, () => {
    write_file("other.csv", stars_with_a_long_row)
    for (options, problem) in [
      ("--breakdown bins.csv", "needs --by"),
      ("-o catalog.csv --by l 5 --breakdown ./catalog.csv", "is also the catalog's file"),
      ("--by l 5 --breakdown ./stars.csv", "would overwrite a star file"),
      ("--by l 5 --breakdown other.csv", "would overwrite a star file"),
    ] {
      expect run_command("stars.csv {options}") == refusal(2, "--breakdown {problem} (see --help)")
    }

    expect read_file("catalog.csv") is none and read_file("bins.csv") is none
    expect read_file("stars.csv") == three_stars and read_file("other.csv") == stars_with_a_long_row
  })
}

// Catalogs that can be surveyed

const keep_needed = keeping("x,y,z,vx,vy,vz,Luminosity")

// It starts with a catalog that can be surveyed, and passes on its text.
fn with_catalog(scene: fn(Str)) {
  with_tool(stars_with_a_long_row, () => {
    expect run_command("stars.csv -o catalog.csv {keep_needed} --keep age").exit_code == 0
    scene(read_file("catalog.csv") else panic("it was saved"))
  })
}

fn expect_replaced(arguments: Str, input: Str = "") {
  expect run_command("{arguments} -o catalog.csv", input: input).exit_code == 0
  expect read_file("catalog.csv") == run_command(arguments, input: input).stdout
}

test "a catalog that keeps the needed columns can be surveyed, but not over itself" with scenarios {
  expected = """
    id,l,b,parallax,magnitude,pm_l,pm_b,radial_velocity
    1,26.565051177,-2.560638973,0.089353,19.3368,0.177021,0.044063,-14.8773
    3,331.260204708,-6.054498479,0.140633,12.6622,1.833415,-1.427400,-387.2668

    """
  with_tool(three_stars, () => {
    expect run_command("stars.csv -o catalog.csv {keeping(star_columns)}")
      == CommandResult { stdout: three_stars_report }
    expect run_command("catalog.csv -o catalog.csv")
      == refusal(2, would_overwrite(:catalog, a_star_file))
    result = run_command("catalog.csv --observer 3 -4 1 {no_noise}")
    expect result.exit_code == 0 and result.stdout == expected
  })
}

test "each catalog replaces the last, whichever columns either kept" (seed: u64) with scenarios {
  with_catalog(_ => {
    for _ in 0..3 {
      columns = sim.one_of(["", "--keep age", keep_needed, "--keep l --keep age {keep_needed}"])
      other = sim.one_of(["", "--faint-limit -50", "--parallax-error 1e100 --position-error 1e100"])
      expect_replaced(
        "{sim.one_of(["stars.csv", "-"])} --seed {seed} {columns} {other}",
        stars_with_a_long_row,
      )
    }
  })
}

test "a catalog is spared by a run that surveys it, and by a breakdown" with scenarios {
  with_catalog(saved => {
    for (arguments, product) in [
      ("./catalog.csv -o catalog.csv", Product.catalog),
      ("stars.csv --by age 1 --breakdown catalog.csv", Product.breakdown),
    ] {
      expect run_command(arguments) == refusal(2, would_overwrite(product, a_star_file))
      expect read_file("catalog.csv") == saved
    }

    [headings, long_row, _, last] = saved.lines() else panic("all three are cataloged")
    for piped in [
      saved,
      headings,
      "{headings}\n{long_row}",
      "# some\n{headings}\r\n\r\n{last}\r\n",
    ] {
      expect run_command("- -o catalog.csv", input: piped)
        == refusal(2, would_overwrite(:catalog, "a catalog that the piped stars may be from"))
      expect read_file("catalog.csv") == saved
    }
  })
}

test "a catalog is replaced by a survey of another catalog" with scenarios {
  with_catalog(saved => {
    write_file("copy.csv", saved)
    expect_replaced("copy.csv --seed 1 {keep_needed} --keep age")
    expect_replaced("- --seed 2 {keep_needed} --keep age", saved)
  })
}

test "a star file that only has a catalog's headings is spared" with scenarios {
  with_catalog(saved => {
    headings = saved.lines()[0]
    for stars in [
      "# mine\n{saved}",
      "{headings}\0\0",
      saved.replace("l,b", "b,l"),
      saved.replace(",\n", ",old\n"),
      "{headings}\n1,39.8,17.1,0.68,15.4,-2.2,0.36,-2.9,-7,1,0.5,20,230,10,2,3\n",
    ] {
      write_file("catalog.csv", stars)
      expect run_command("stars.csv -o catalog.csv")
        == refusal(2, would_overwrite(:catalog, a_star_file))
      expect read_file("catalog.csv") == stars
    }
  })
}

test "a catalog that's being surveyed is spared under a new name"
    with Fs, Disk, FileInfo, FileControl = FakeDisk.new() {
  io.save("first", old_catalog)
  files = Files("first", "second", none)
  io.rename("first", "second")
  expect files.check("second", :catalog) fails cli.Error(_)
}

// Files that piped stars may be from

test "stars that were converted on their way down a pipe aren't replaced" with scenarios {
  product = each(Product.all)
  with_tool(three_stars, () => {
    write_file("mine", three_stars.replace(",", "\t"))
    expect run_command("- {writing(product)}", input: three_stars)
      == refusal(2, would_overwrite(product, a_possible_source))
    expect read_file("mine") == three_stars.replace(",", "\t")
  })
}

test "piped stars replace an earlier catalog and breakdown, or empty files" with scenarios {
  (catalog, bins) = each((old_catalog, old_breakdown), ("", ""))
  with_tool(three_stars, () => {
    write_file("catalog.csv", catalog)
    write_file("bins.csv", bins)
    expect run_command("- -o catalog.csv --by distance 5 --breakdown bins.csv", input: three_stars)
      == CommandResult { stdout: three_stars_report }
    expect read_file("catalog.csv") == run_command("stars.csv").stdout
    expect read_file("bins.csv") is some(saved) and saved.starts_with("distance_from,")
  })
}

test "piped stars replace no file but one of the product's own kind" (first: u8, rest: List<u8>)
    with scenarios {
  product = sim.one_of(Product.all)
  catalog = old_catalog.replace("luminosity", "mass")  // Now it has no star file's header.
  (own, other) = if product == :catalog {
    (catalog, old_breakdown)
  } else {
    (old_breakdown, catalog)
  }

  near_misses: List<Text> = [
    other,
    "\n",
    "# mine\n{own}",
    "packed\0,{own.lines()[0]}\n",
    own.replace(",", "\t"),
    own.replace("id,", "my_id,").replace("stars", "my_stars"),
    own.replace("radial_velocity", "radial_velocity2").replace("completeness", "completeness2"),
    "{catalog.lines()[0]}\n1,2,3,4,5,6,7,8,1,2,3,4,5,6,7\n",
  ]
  drawn = [first] + rest
  drew_stars = with Fs, Disk, FileInfo, FileControl = FakeDisk.new() {
    io.save("drawn", drawn)
    is_star_file("drawn")
  }

  with_tool(three_stars, () => {
    for contents in [drawn, copy sim.one_of(near_misses).bytes] {
      is_stars = contents == drawn and drew_stars
      write_file("mine", contents)
      expect run_command("- {writing(product)}", input: three_stars) == refusal(
        2,
        would_overwrite(product, if is_stars { a_star_file } else { a_possible_source }),
      )
      expect read_file_bytes("mine") == contents

      // Stars that are named can't be coming from it, but drawn bytes may happen to be stars.
      expect run_command("stars.csv {writing(product)}").exit_code == if is_stars { 2 } else { 0 }
    }
  })
}

test "piped stars replace whatever an earlier run wrote" (seed: u64) with scenarios {
  with_tool(three_stars, () => {
    for _ in 0..3 {
      options = [
        sim.one_of(["", "--keep x", "--keep l --keep luminosity"]),
        sim.one_of(["", "--faint-limit -50", "--parallax-error 1e100 --position-error 1e100"]),
        sim.one_of(["--by l 1", "--by x 0,1 --by speed 9 --average z", "--by a,b 1 --average a,b"]),
      ]
      result = run_command(
        "- -o catalog.csv --breakdown bins.csv --seed {seed} {options.join(" ")}",
        input: three_stars.replace("\n", ",1\n").replace("luminosity,1", `luminosity,"a,b"`),
      )
      expect result.exit_code == 0
    }
  })
}

// Files that appear during a run

// Pipes the stars in, and calls `meanwhile` once they've been read, just before the pipe ends.
fn run_during(options: Str, stars: Str, meanwhile: fn()) -> CommandResult {
  process = start_command("- {options}")
  process.type_text(stars)
  _ = tasks.sleep(10s)
  expect process.exit_code() is none
  meanwhile()
  process.close_input()
  code = process.wait_for_exit(1m) else panic("the run ends with its input")
  CommandResult { exit_code: u8(code), stdout: process.stdout(), stderr: process.stderr() }
}

// As in `tee mine | mock-survey - -o mine`.
test "stars that are saved during the run aren't replaced" with scenarios {
  product = each(Product.all)
  with_tool(three_stars, () => {
    result = run_during(writing(product), three_stars, () => write_file("mine", three_stars))
    expect result == refusal(2, would_overwrite(product, a_star_file))
    expect read_file("mine") == three_stars
    expect count_files_containing(if product == :catalog { "parallax" } else { "completeness" })
      == 0
  })
}

test "a file that appears during a run is treated like one that was there at the start" (
  bytes: List<u8>,
) with scenarios {
  product = sim.one_of(Product.all)
  stars = sim.one_of([three_stars, old_catalog])
  with_tool(three_stars, () => {
    for contents in [bytes[..], three_stars.bytes, old_catalog.bytes, old_breakdown.bytes] {
      write_file("mine", contents)
      early = run_command("- {writing(product)}", input: stars)
      left = read_file_bytes("mine")

      write_file("mine", "")
      expect run_during(writing(product), stars, () => write_file("mine", contents)) == early
      expect read_file_bytes("mine") == left
    }
  })
}
