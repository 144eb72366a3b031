import sim
import ./stars { Star, Vector }

const plain_header = "x,y,z,vx,vy,vz,luminosity"

fn read_stars(header: Str, rows: [u8]) -> List<Star> {
  parsed = Header.parse(header, 1)
  var found = List<Star>(), space = Workspace(), cursor = Cursor { line: 2 }
  while parsed.next_block(rows, edit cursor, edit space) {
    for lane in 0..space.block.count { found.push(space.block.star(lane)) }
  }

  found
}

fn star_numbered(number: u64) -> Star {
  Star {
    number,
    position: Vector { x: 1.0, y: -2.5, z: 0.003 },
    velocity: Vector { x: 40.0, y: 0.5, z: -6.0 },
    luminosity: 7.0,
  }
}

fn problem_in(header: Str, rows: Str) -> Text {
  _ = read_stars(header, rows) catch e { return "{e}" }
  "none"
}

test "a star's number is its line below the header, even after a blank line" {
  rows = "1,-2.5,3e-3,+4E1,.5,-6.,7\r\n \n1.0, -2.50 ,0.003,\"40\",0.5,-6,7"
  expect read_stars(plain_header, rows) == [star_numbered(1), star_numbered(3)]
  expect read_stars(plain_header, "").is_empty()
}

test "columns come in any order, an id is the number, and others are ignored" {
  header = `"Luminosity", name ,vz,vy,vx,ID,z,y,x,name`
  rows = `7,"a ""big"", red one",-6,0.5,40,18446744073709551615,0.003,-2.5,1,`
  expect read_stars(header, rows) == [star_numbered(u64.max_value())]
}

test "no star is lost at the edge of a block" {
  count = each(127, 128, 129, 256, 257)
  found = read_stars(plain_header, "1,-2.5,0.003,40,0.5,-6,7\n".repeat(count))
  expect found == List.filled_by(count, i => star_numbered(u64(i + 1)))
}

test problem_in {
  "x,y,z,vx,vy,vz", ""                      => "line 1: the header has no column named luminosity"
  "x,y,z,X", ""                             => "line 1: the header has two columns named x"
  "{plain_header},age\r1,2,3,4,5,6,7,8", "" => "line 1: lines have to end with LF or CR LF"
  plain_header, "1,2,3,4,5,6,7\n\n1,2,3"    => "line 4: expected 7 cells, but found 3"
  plain_header, "1,2,3,4,5,6,7,\n"          => "line 2: expected 7 cells, but found 8"
  plain_header, "# late comment"            => "line 2: expected 7 cells, but found 1"
  plain_header, "1,nan,3,4,5,6,7"           => "line 2: y isn't a finite number"
  plain_header, "1,2,,4,5,6,7"              => "line 2: z isn't a finite number"
  plain_header, "1,2,3,1e999,5,6,7"         => "line 2: vx isn't a finite number"
  plain_header, "1,2,3,4,-2e100,6,7"        => "line 2: vy is more than 1e100 in size"
  plain_header, "1,2,3,4,5,6,-1"            => "line 2: luminosity is negative"
  plain_header, "1,2,3,4,5,-1e100,0"        => "none"
  plain_header, "1,2,3,4,5,6,\"7\n\""       => "line 2: a quoted cell has to end with its quote, on the same line"
  plain_header, "1,2,3,4,5,\"6\"6,7"        => "line 2: a quoted cell has to end with its quote, on the same line"
  "{plain_header},id", "1,2,3,4,5,6,7,-1"   => "line 2: id has to be a whole number from 0 to 18446744073709551615"
}

test "a damaged row is read or refused, and never dropped" (position: u16, new_byte: u8?) {
  var rows = copy "9,\"a,b\",1.5,-2,3e-2,4,5,6,7\n10,c,1.25,2,3,4,5,6,7.125\r\n".bytes
  at = Int(position) % rows.size
  if new_byte is some(byte) { rows[at] = byte } else { rows.truncate(at) }
  found = read_stars("id,name,{plain_header}", rows) catch _ { return }
  expect found.size == rows.lines().count(line => not line.trim().is_empty())
}

// Reads every row in the general way.
fn read_plainly(header: Str, rows: [u8]) -> List<Star> {
  var found = List<Star>(), block = Block {}
  parsed = Header.parse(header, 1)
  for i, row in rows.split('\n').list() {
    if row.trim().is_empty() { continue }
    block.numbers[0] = u64(i + 1)
    parsed.read_row(row, edit block, 0) catch problem { fail BadLine { line: i + 2, problem } }
    found.push(block.star(0))
  }

  found
}

test "the fast way gives the general way's stars and errors" (
  changes: List<(u16, u8)>,
  has_id: Bool,
) {
  header = if has_id { "id,name,{plain_header}" } else { "age,name,{plain_header}" }
  lines = [
    "1,a,1.5,-2.25,3e-2,4,5.0,-6.125,7.5\n",
    "2,\"b,c\",1.5,2.5,3.5,4.5,5.5,6.5,0.0\n\n",
    "3,,-0.000001,12345.678,3.5, 4.5,5.5,6.5,7.125\r\n",
  ]
  var rows = lines.join("").repeat(2).into_bytes()
  for (position, choice) in changes.first_items(8) {
    at = Int(position) % rows.size
    before = rows[at]
    rows[at] = "09,\n\"-. \re"[Int(choice) % 10]
    expected = read_plainly(header, rows) catch e {
      expect read_stars(header, rows) fails BadLine(same) and same == e
      rows[at] = before
      continue
    }

    expect read_stars(header, rows) == expected
  }
}

fn any_number() -> Text {
  value = F64(Sim.below(1 << 53)) / F64(1 << 53) * 10.0.powi(Sim.below(12) - 7)
  match Sim.below(40) {
    0 => sim.one_of(["0", "1e100", "+2", "123456789012", "0.{"3".repeat(70)}"])
    1 => " \"{value}\" "
    2 => "\t{value} "
    3..=19 => "{value}"
    else => value.to_fixed(Sim.below(8))
  }
}

fn any_cell(name: Str) -> Text {
  match name {
    "id" => "{u64.max_value() >> Sim.below(64)}"
    "name" => sim.one_of(["", "disk", "a\"b", `"a, ""b"""`, ` "c,d"`, "long ".repeat(20)])
    "luminosity" => any_number()
    else => if Sim.below(2) == 0 { any_number() } else { "-{Sim.below(300)}.{Sim.below(1000)}" }
  }
}

test "the fast way reads generated files of several blocks as the general way does" (size: u8) {
  header =
    sim.one_of([plain_header, "name,{plain_header},id", "id,x,name,y,z,vx,vy,vz,luminosity,name"])
  comma = sim.one_of([",", ",", ",  "])
  ending = sim.one_of(["\n", "\r\n"])
  var rows = List<u8>()
  for _ in 0..Int(size) + 20 {
    rows.extend(header.split(',').map(name => any_cell(name)).join(comma))
    rows.extend(
      if Sim.below(50) > 0 {
        ending
      } else {
        sim.one_of(["\n", "\r\n", "\n\n \n", "\n              \n"])
      }
    )
  }

  if Sim.below(2) == 0 { rows.pop() }
  for _ in 0..3 {
    expected = read_plainly(header, rows) catch e {
      expect read_stars(header, rows) fails BadLine(same) and same == e
      return
    }

    expect read_stars(header, rows) == expected
    rows[Sim.below(rows.size)] = "09,\n\"-. \re"[Sim.below(10)]
  }
}

test "rows with too few cells and too many don't make up for each other" {
  filler = "1,2,3,4,5,6,7,a\n".repeat(8)
  expect problem_in("{plain_header},name", "1.5,2.5,3,4,5,6,7\n1,2,3,4,5,6,7,8,9\n{filler}")
    == "line 2: expected 8 cells, but found 7"
  expect problem_in("{plain_header},name", "1,2,3,4,5,6,7,8,9\n{filler}")
    == "line 2: expected 8 cells, but found 9"
}

test "a block of blank lines still counts toward the numbers" {
  expect read_stars(plain_header, "{"\n".repeat(300)}1,-2.5,0.003,40,0.5,-6,7\n")
    == [star_numbered(301)]
}

test "a blank line as long as a row is skipped, and a row that ends in spaces isn't" {
  row = "1,-2.5,0.003,40,0.5,-6,7   \n"
  rows = "{row}{each(" ", "\t", " \r").repeat(30)}\n{row.repeat(9)}"
  expect read_stars(plain_header, rows).map(star => star.number) == [1, 3, 4, 5, 6, 7, 8, 9, 10, 11]
}

fn header_with(header: Str, names: [Str]) -> Header {
  var parsed = Header.parse(header, 1)
  for name in names { parsed.ask_for(name) }
  parsed
}

fn Block.named_values(self, lane: Lane) -> List<F64?> {
  @named.map(column => if column[lane].is_nan() { none } else { column[lane] })
}

fn read_named(header: Header, rows: [u8]) -> List<(Star, List<F64?>)> {
  var found = List<(Star, List<F64?>)>(), space = Workspace(), cursor = Cursor { line: 2 }
  while header.next_block(rows, edit cursor, edit space) {
    block = space.block
    for lane in 0..block.count { found.push((block.star(lane), block.named_values(lane))) }
  }

  found
}

test "any column can be asked for, in any case, even one that the survey reads" {
  header =
    header_with("Âge,{plain_header}" + `,"a, ""b""",id,note,note`, ["ID", `A, "b"`, "âge", "Vx"])
  expect read_named(header, "4.5,1,-2.5,0.003,40,0.5,-6,7,-1e100,12,any,thing\n")
    == [(star_numbered(12), [12.0, -1e100, 4.5, 40.0])]
}

test "an empty cell or nan means that the star lacks the value" {
  cell = each("", " ", `""`, "nan", "NaN", ` "NAN" `)
  rows = "{cell},1,-2.5,0.003,40,0.5,-6,7,{cell}{each("\n", "\r\n")}".repeat(200)
  found = read_named(header_with("age,{plain_header},feh", ["age", "feh"]), rows)
  expect found.size == 200 and found.all(star => star.1 == [none, none])
}

fn named_problem(columns: Str, name: Str, rows: Str) -> Text {
  _ = read_named(header_with("{plain_header},{columns}", [name]), rows) catch e { return "{e}" }
  "none"
}

test named_problem {
  "age", "mass", ""                     => "no true value or column of the star file is named mass"
  "age", "id", ""                       => "no true value or column of the star file is named id"
  "age,AGE", "Age", ""                  => "line 1: the header has two columns named Age"
  "age", "Age", "\n1,2,3,4,5,6,7,old"   => "line 3: Age isn't a finite number"
  "age", "age", "1,2,3,4,5,6,7,inf"     => "line 2: age isn't a finite number"
  "age", "age", "1,2,3,4,5,6,7,-nan"    => "line 2: age isn't a finite number"
  "age", "age", "1,2,3,4,5,6,7,2e100"   => "line 2: age is more than 1e100 in size"
  "age", "age", "1,2,3,4,5,6,7"         => "line 2: expected 8 cells, but found 7"
  "age", "age", "1,2,3,4,5,6,7,,"       => "line 2: expected 8 cells, but found 9"
  "age", "x", "nan,2,3,4,5,6,7,8"       => "line 2: x isn't a finite number"
  "age,note", "age", "1,2,3,4,5,6,7,,?" => "none"
}

test "the fast way reads named columns as the general way does" (size: u8) {
  columns = sim.one_of(["age,{plain_header},feh", "id,x,feh,age,y,z,vx,vy,vz,luminosity,name"])
  header = header_with(columns, ["feh", "age"])
  rarity = sim.one_of([1, 2, 40])
  var rows = List<u8>()
  for _ in 0..Int(size) + 20 {
    cells = columns.split(',').map(name => {
      is_lacking = name is "age" | "feh" and Sim.below(rarity) == 0
      if is_lacking { sim.one_of(["", "", " ", "nan", "NaN"]) } else { any_cell(name) }
    })

    rows.extend(cells.join(",") + sim.one_of(["\n", "\n", "\r\n"]))
  }

  if Sim.below(2) == 0 { rows.pop() }
  for _ in 0..3 {
    var expected = List<(Star, List<F64?>)>(), block = Block { named: [zeros, zeros] }
    for i, row in rows.split('\n').list() {
      header.read_lines(row, i + 2, edit block) catch e {
        expect read_named(header, rows) fails BadLine(same) and same == e
        return
      }

      if block.count == 1 { expected.push((block.star(0), block.named_values(0))) }
    }

    expect read_named(header, rows) == expected
    rows[Sim.below(rows.size)] = "09,\n\"-. \re"[Sim.below(10)]
  }
}

fn Block.text_rows(self) -> List<Text> {
  List.filled_by(@count, lane => @texts.map(column => column.get(lane).utf8_lossy()).join(","))
}

test "both ways of reading copy a cell as it's written, without its spaces and quotes" (size: u8) {
  columns = sim.one_of([
    "age,{plain_header},name,id",
    "id,name,{plain_header},age",
    "x,id,age,name,y,z,vx,vy,vz,luminosity",
  ])
  names = ["luminosity", "age", "id", "x"]
  var header = Header.parse(columns, 1)
  for name in names { header.ask_for(name, wants_text: true) }

  (comma, rarity) = (sim.one_of([",", ", "]), sim.one_of([1, 3, 200]))
  var rows = List<Text>(), expected = List<Text>()
  for _ in 0..Int(size) + 20 {
    bare = names.map(name => any_bare_cell(name))
    cells = columns.split(',').map(name => {
      cell = bare[names.find(name) else return any_cell(name)]
      if Sim.below(rarity) > 0 { return cell }
      sim.one_of([" {cell}", "\t{cell}", "{cell} ", "\"{cell}\"", " \" {cell} \" "])
    })

    rows.push(cells.join(comma) + sim.one_of(["", "", "\r", "\n"]))
    expected.push(bare.join(",").replace("NaN", ""))
  }

  text = rows.join("\n")
  var found = List<Text>(), space = Workspace(), cursor = Cursor { line: 2 }
  while header.next_block(text, edit cursor, edit space) { found += space.block.text_rows() }
  expect found == expected

  var block = copy space.block
  header.read_lines(rows[..20].join("\n"), 2, edit block)
  expect block.text_rows() == expected[..20]
}

fn any_bare_cell(name: Str) -> Text {
  if name == "id" { return sim.one_of(["007", any_cell(name)]) }
  if name == "age" and Sim.below(3) == 0 { return sim.one_of(["", "NaN", "-0.0", "-1.5E-08"]) }
  sim.one_of(["2.50", "6.", ".5", "9007199254740993", any_number().trim().replace("\"", "")])
}

test "the first bad line is named, whether a zero byte comes before or after another fault" {
  (header, good) = ("{plain_header},name", "1,2,3,4,5,6,7,a\n".repeat(each(0, 126, 127, 128)))
  (zeroed, negative) = ("1,2,3,4,5,6,7,a\0\n", "1,2,3,4,5,6,-7,a\n")
  line = 2 + good.count("\n")
  expect read_stars(header, good + zeroed + negative) fails BadLine(bad)
    and bad == BadLine { line, problem: :zero_byte }
  expect problem_in(header, good + negative + zeroed) == "line {line}: luminosity is negative"
}
