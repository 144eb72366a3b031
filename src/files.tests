// These tests run the real main on a simulated machine.
import sim
import system { FakeDisk }
import tasks
import server/scenarios {
  CommandResult, count_files_containing, read_file, read_file_bytes, run_command, start_command,
  write_file,
}
import ./tool { refusal, three_stars, three_stars_report, with_tool }

const old_catalog = """
  id,l,b,parallax,magnitude,pm_l,pm_b,radial_velocity,x,y,z,vx,vy,vz,luminosity
  1,4.085616780,18.145854814,1.354074,13.4135,-4.456891,0.110779,8.4494,-7.5,0.05,0.25,20,230,10,2.5

  """

const old_breakdown = """
  l_from,l_to,b_from,b_to,stars,cataloged,at_observer,outside_field,too_bright,too_faint,hidden_by_dust,completeness,speed_all,speed_field,speed_cataloged
  -inf,180,-inf,0,0,0,0,0,0,0,0,,,,
  -inf,180,0,inf,1,1,0,0,0,0,0,1.000000,17.748239,17.748239,17.748239
  -inf,180,,,0,0,0,0,0,0,0,,,,
  180,inf,-inf,0,0,0,0,0,0,0,0,,,,
  180,inf,0,inf,0,0,0,0,0,0,0,,,,
  180,inf,,,0,0,0,0,0,0,0,,,,
  ,,-inf,0,0,0,0,0,0,0,0,,,,
  ,,0,inf,0,0,0,0,0,0,0,,,,
  ,,,,0,0,0,0,0,0,0,,,,

  """

const a_star_file = "a star file"
const a_possible_source = "a file that the piped stars may be from"

fn would_overwrite(product: Product, file: Str) -> Text {
  option = if product == :catalog { "--out" } else { "--breakdown" }
  "{option} would overwrite {file} (see --help)"
}

// The options that write a product to the file `mine`.
table writing(product: Product) -> Str {
  :catalog   => "-o mine"
  :breakdown => "-o catalog.csv --by distance 5 --breakdown mine"
}

test "stars that were converted on their way down a pipe aren't replaced" with scenarios {
  product = each(Product.all)
  with_tool(three_stars, () => {
    write_file("mine", three_stars.replace(",", "\t"))
    expect run_command("- {writing(product)}", input: three_stars)
      == refusal(2, would_overwrite(product, a_possible_source))
    expect read_file("mine") == three_stars.replace(",", "\t")
  })
}

test "piped stars replace an earlier catalog and breakdown, or empty files" with scenarios {
  (catalog, bins) = each((old_catalog, old_breakdown), ("", ""))
  with_tool(three_stars, () => {
    write_file("catalog.csv", catalog)
    write_file("bins.csv", bins)
    expect run_command("- -o catalog.csv --by distance 5 --breakdown bins.csv", input: three_stars)
      == CommandResult { stdout: three_stars_report }
    expect read_file("catalog.csv") == run_command("stars.csv").stdout
    expect read_file("bins.csv") is some(saved) and saved.starts_with("distance_from,")
  })
}

test "piped stars replace no file but one of the product's own kind" (first: u8, rest: List<u8>)
    with scenarios {
  product = sim.one_of(Product.all)
  catalog = old_catalog.replace("luminosity", "mass")  // Now it has no star file's header.
  (own, other) = if product == :catalog {
    (catalog, old_breakdown)
  } else {
    (old_breakdown, catalog)
  }

  near_misses: List<Text> = [
    other,
    "\n",
    "# mine\n{own}",
    "packed\0,{own.lines()[0]}\n",
    own.replace(",", "\t"),
    own.replace("id,", "my_id,").replace("stars", "my_stars"),
    own.replace("radial_velocity", "radial_velocity2").replace("completeness", "completeness2"),
    "{catalog.lines()[0]}\n1,2,3,4,5,6,7,8,1,2,3,4,5,6,7\n",
  ]
  drawn = [first] + rest
  drew_stars = with Fs, Disk, FileInfo, FileControl = FakeDisk.new() {
    io.save("drawn", drawn)
    has_star_header("drawn")
  }

  with_tool(three_stars, () => {
    for contents in [drawn, copy sim.one_of(near_misses).bytes] {
      is_stars = contents == drawn and drew_stars
      write_file("mine", contents)
      expect run_command("- {writing(product)}", input: three_stars) == refusal(
        2,
        would_overwrite(product, if is_stars { a_star_file } else { a_possible_source }),
      )
      expect read_file_bytes("mine") == contents

      // Stars that are named can't be coming from it, but drawn bytes may happen to be stars.
      expect run_command("stars.csv {writing(product)}").exit_code == if is_stars { 2 } else { 0 }
    }
  })
}

test "a row of seven numbers is enough to spare a file whose start was zeroed" with scenarios {
  (contents, code) = each(("\00,0,0,0,0,0,0", 2), ("\00,0,0,0,0,0", 0), ("\0\0\0", 0))
  with_tool(three_stars, () => {
    write_file("mine", contents)
    expect Int(run_command("stars.csv -o mine").exit_code) == code
  })
}

test "piped stars replace whatever an earlier run wrote" (seed: u64) with scenarios {
  with_tool(three_stars, () => {
    for _ in 0..3 {
      options = [
        sim.one_of(["", "--keep x", "--keep l --keep luminosity"]),
        sim.one_of(["", "--faint-limit -50", "--parallax-error 1e100 --position-error 1e100"]),
        sim.one_of(["--by l 1", "--by x 0,1 --by speed 9 --average z", "--by a,b 1 --average a,b"]),
      ]
      result = run_command(
        "- -o catalog.csv --breakdown bins.csv --seed {seed} {options.join(" ")}",
        input: three_stars.replace("\n", ",1\n").replace("luminosity,1", `luminosity,"a,b"`),
      )
      expect result.exit_code == 0
    }
  })
}

// Pipes the stars in, and calls `meanwhile` once they've been read, just before the pipe ends.
fn run_during(options: Str, stars: Str, meanwhile: fn()) -> CommandResult {
  process = start_command("- {options}")
  process.type_text(stars)
  _ = tasks.sleep(10s)
  expect process.exit_code() is none
  meanwhile()
  process.close_input()
  code = process.wait_for_exit(1m) else panic("the run ends with its input")
  CommandResult { exit_code: u8(code), stdout: process.stdout(), stderr: process.stderr() }
}

// As in `tee mine | mock-survey - -o mine`.
test "stars that are saved during the run aren't replaced" with scenarios {
  product = each(Product.all)
  with_tool(three_stars, () => {
    result = run_during(writing(product), three_stars, () => write_file("mine", three_stars))
    expect result == refusal(2, would_overwrite(product, a_star_file))
    expect read_file("mine") == three_stars
    expect count_files_containing(if product == :catalog { "parallax" } else { "completeness" })
      == 0
  })
}

test "a file that appears during a run is treated like one that was there at the start" (
  bytes: List<u8>,
) with scenarios {
  product = sim.one_of(Product.all)
  stars = sim.one_of([three_stars, old_catalog])
  with_tool(three_stars, () => {
    for contents in [bytes[..], three_stars.bytes, old_catalog.bytes, old_breakdown.bytes] {
      write_file("mine", contents)
      early = run_command("- {writing(product)}", input: stars)
      left = read_file_bytes("mine")

      write_file("mine", "")
      expect run_during(writing(product), stars, () => write_file("mine", contents)) == early
      expect read_file_bytes("mine") == left
    }
  })
}

test "a catalog that's being surveyed is spared under a new name"
    with Fs, Disk, FileInfo, FileControl = FakeDisk.new() {
  io.save("first", old_catalog)
  files = Files("first", "second")
  io.rename("first", "second")
  expect files.check("second", :catalog) fails cli.Error(_)
}
