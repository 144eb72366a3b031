import file_changes
import sim
import system { FakeDisk }
import ./dust { Dust }
import ./measure { Errors, Scene }
import ./selection { Limits }
import ./sky { Observer, Span }
import ./star_input { StarInput }
import ./stars { Vector }

with Fs, Disk, FileInfo, FileControl = FakeDisk.new()

fn all_sky() -> Survey {
  origin = Vector { x: 0.0, y: 0.0, z: 0.0 }
  errors = Errors {
    position: 0.1,
    parallax: 0.1,
    magnitude: 0.1,
    motion: 0.1,
    radial_velocity: 1.0,
  }

  Survey(
    Scene { observer: Observer(origin, origin), dust: Dust(1.0, 0.1, 0.0), errors, seed: 0 },
    Limits {
      faint: 20.0,
      bright: 0.0,
      longitudes: Span { from: 0.0, to: 360.0 },
      latitudes: Span { from: -90.0, to: 90.0 },
    },
  )
}

fn any_rows(count: Int) -> Text {
  var rows = ""
  for i in 0..count {
    rows.add(sim.one_of([
      "\n",
      "{i},1,2,3,4,5,6,0\n",
      "{i},1,2,3,4,5,6,1000\n",
      "{i},1,{" ".repeat(150)}2,3,4,5,6,1000\n",
    ]))
  }

  rows
}

fn survey_in_pieces(survey: Survey) -> Census {
  var census = Census()
  file_changes.save_by_writer("catalog", (edit writer) => {
    input = StarInput.open("stars")
    var reader = input.reader(), sink = Sink.of(edit writer, sync_interval: 200)
    job = Job(survey, Study {}, Header.read(edit reader))
    source = Source(input.file, reader, piece_size: 64)
    census = survey_all(job, input.file, source, edit sink).census
    sink.sync()
    writer = sink.take_writer()
  })

  census
}

test "cores that share a file give the catalog of one that reads it whole, or its first bad line" {
  survey = all_sky()
  columns = "{each("age", "id")},x,y,z,vx,vy,vz,luminosity"
  damage = each("", "1,2\n")
  rows = "{any_rows(15)}{damage}{any_rows(5)}{damage}"
  io.save("stars", "# comment\n{columns}\n{rows}")

  var desk = Desk(), whole = Findings {}, first_bad: BadLine? = none
  _ = survey.observe(Study {}, Header.parse(columns, 2), rows, 3, edit desk, edit whole) catch e {
    first_bad = e
  }

  simulate(only: [], () => {
    census = survey_in_pieces(survey) catch BadLine(bad) {
      expect bad == first_bad
      return
    }

    expect first_bad is none and census.counts == whole.census.counts
    expect Fs.files["catalog"] == concat([catalog.header_with([]), whole.page])
  })
}

test "when a read, a write or a sync fails, every core stops, and no part of a catalog is saved" {
  io.save("stars", "x,y,z,vx,vy,vz,luminosity\n{"1,2,3,4,5,6,7\n".repeat(30)}")
  census = survey_in_pieces(all_sky())
  whole = io.read("catalog")
  expect census.counts.of(:cataloged) == 30
  io.save("catalog", "old")
  var is_saved = false
  simulate(only: [:error, :slow], () => {
    again = survey_in_pieces(all_sky()) catch io.Error(_) { return }
    expect again == census
    is_saved = true
  })

  Disk.restart(Sim.below(9))
  left = io.read("catalog")
  expect left == whole or (left == "old".bytes and not is_saved)
}
