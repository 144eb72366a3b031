// These tests run the real main on a simulated machine.
import sim
import server/scenarios { read_file, run_command, write_file }
import ./main

const needed = "x,y,z,vx,vy,vz,luminosity"
const keep_needed = "--keep x --keep y --keep z --keep vx --keep vy --keep vz --keep Luminosity"

const three_stars = """
  {needed},age
  -7,1,0.5,20,230,10,2.{"0".repeat(9000)},
  2,3,0.25,5,-150,0,400,3
  -8,0,1,5,-150,0,1e1,4

  """

// It starts with a catalog that can be surveyed, and passes on its text.
fn with_catalog(scene: fn(Str)) {
  scenarios.run(main.main, autostart: false, files: [("stars.csv", three_stars)], () => {
    expect run_command("stars.csv -o catalog.csv {keep_needed} --keep age").exit_code == 0
    scene(read_file("catalog.csv") else panic("it was saved"))
  })
}

fn expect_replaced(arguments: Str, input: Str = "") {
  expect run_command("{arguments} -o catalog.csv", input: input).exit_code == 0
  expect read_file("catalog.csv") == run_command(arguments, input: input).stdout
}

fn expect_spared(arguments: Str, input: Str = "") {
  before = read_file("catalog.csv")
  result = run_command(arguments, input: input)
  expect result.exit_code == 2 and result.stdout == "" and result.stderr.contains("would overwrite")
  expect read_file("catalog.csv") == before
}

test "each catalog replaces the last, whichever columns either kept" (seed: u64) with scenarios {
  with_catalog(_ => {
    for _ in 0..3 {
      columns = sim.one_of(["", "--keep age", keep_needed, "--keep l --keep age {keep_needed}"])
      other = sim.one_of(["", "--faint-limit -50", "--parallax-error 1e100 --position-error 1e100"])
      expect_replaced(
        "{sim.one_of(["stars.csv", "-"])} --seed {seed} {columns} {other}",
        three_stars,
      )
    }
  })
}

test "a catalog is spared by a run that surveys it, and by a breakdown" with scenarios {
  with_catalog(saved => {
    expect_spared("./catalog.csv -o catalog.csv")
    expect_spared("stars.csv --by age 1 --breakdown catalog.csv")

    [headings, long_row, _, last] = saved.lines() else panic("all three are cataloged")
    for piped in [
      saved,
      headings,
      "{headings}\n{long_row}",
      "# some\n{headings}\r\n\r\n{last}\r\n",
    ] {
      expect_spared("- -o catalog.csv", piped)
    }
  })
}

test "it's replaced by a survey of another catalog" with scenarios {
  with_catalog(saved => {
    write_file("copy.csv", saved)
    expect_replaced("copy.csv --seed 1 {keep_needed} --keep age")
    expect_replaced("- --seed 2 {keep_needed} --keep age", saved)
  })
}

test "a star file that only has a catalog's headings is spared" with scenarios {
  with_catalog(saved => {
    headings = saved.lines()[0]
    for stars in [
      "# mine\n{saved}",
      "{headings}\0\0",
      saved.replace("l,b", "b,l"),
      saved.replace(",\n", ",old\n"),
      "{headings}\n1,39.8,17.1,0.68,15.4,-2.2,0.36,-2.9,-7,1,0.5,20,230,10,2,3\n",
    ] {
      write_file("catalog.csv", stars)
      expect_spared("stars.csv -o catalog.csv")
    }
  })
}
