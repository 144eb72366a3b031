// These tests run the real main on a simulated machine.
import sim
import server/scenarios { read_file, run_command, write_file }
import ./tool { refusal, star_columns, with_tool }

const keep_needed = "--keep x --keep y --keep z --keep vx --keep vy --keep vz --keep Luminosity"

const stars_with_a_long_row = """
  {star_columns},age
  -7,1,0.5,20,230,10,2.{"0".repeat(9000)},
  2,3,0.25,5,-150,0,400,3
  -8,0,1,5,-150,0,1e1,4

  """

// It starts with a catalog that can be surveyed, and passes on its text.
fn with_catalog(scene: fn(Str)) {
  with_tool(stars_with_a_long_row, () => {
    expect run_command("stars.csv -o catalog.csv {keep_needed} --keep age").exit_code == 0
    scene(read_file("catalog.csv") else panic("it was saved"))
  })
}

fn expect_replaced(arguments: Str, input: Str = "") {
  expect run_command("{arguments} -o catalog.csv", input: input).exit_code == 0
  expect read_file("catalog.csv") == run_command(arguments, input: input).stdout
}

test "each catalog replaces the last, whichever columns either kept" (seed: u64) with scenarios {
  with_catalog(_ => {
    for _ in 0..3 {
      columns = sim.one_of(["", "--keep age", keep_needed, "--keep l --keep age {keep_needed}"])
      other = sim.one_of(["", "--faint-limit -50", "--parallax-error 1e100 --position-error 1e100"])
      expect_replaced(
        "{sim.one_of(["stars.csv", "-"])} --seed {seed} {columns} {other}",
        stars_with_a_long_row,
      )
    }
  })
}

test "a catalog is spared by a run that surveys it, and by a breakdown" with scenarios {
  with_catalog(saved => {
    for (arguments, option) in [
      ("./catalog.csv -o catalog.csv", "--out"),
      ("stars.csv --by age 1 --breakdown catalog.csv", "--breakdown"),
    ] {
      expect run_command(arguments)
        == refusal(2, "{option} would overwrite a star file (see --help)")
      expect read_file("catalog.csv") == saved
    }

    [headings, long_row, _, last] = saved.lines() else panic("all three are cataloged")
    for piped in [
      saved,
      headings,
      "{headings}\n{long_row}",
      "# some\n{headings}\r\n\r\n{last}\r\n",
    ] {
      expect run_command("- -o catalog.csv", input: piped) == refusal(
        2,
        "--out would overwrite a catalog that the piped stars may be from (see --help)",
      )
      expect read_file("catalog.csv") == saved
    }
  })
}

test "it's replaced by a survey of another catalog" with scenarios {
  with_catalog(saved => {
    write_file("copy.csv", saved)
    expect_replaced("copy.csv --seed 1 {keep_needed} --keep age")
    expect_replaced("- --seed 2 {keep_needed} --keep age", saved)
  })
}

test "a star file that only has a catalog's headings is spared" with scenarios {
  with_catalog(saved => {
    headings = saved.lines()[0]
    for stars in [
      "# mine\n{saved}",
      "{headings}\0\0",
      saved.replace("l,b", "b,l"),
      saved.replace(",\n", ",old\n"),
      "{headings}\n1,39.8,17.1,0.68,15.4,-2.2,0.36,-2.9,-7,1,0.5,20,230,10,2,3\n",
    ] {
      write_file("catalog.csv", stars)
      expect run_command("stars.csv -o catalog.csv")
        == refusal(2, "--out would overwrite a star file (see --help)")
      expect read_file("catalog.csv") == stars
    }
  })
}
