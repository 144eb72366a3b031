// The command line, and the survey that it describes.
import cli
import unicode
import ./bins { Edges }
import ./dust { Dust }
import ./kept { Kept }
import ./measure { Errors, Scene }
import ./names { Name }
import ./selection { Limits, has_longitude }
import ./sky { Observer, Span }
import ./stars { Block, Lane, Star, Vector, max_number }
import ./study { Axis, Study, row_of }
import ./survey { Survey }

type Number = F64 where -max_number <= it <= max_number, "has to be from -1e100 to 1e100"
type Amount = F64 where 0.0 <= it <= max_number, "has to be from 0 to 1e100"
type Height = F64 where 1e-100 <= it <= max_number, "has to be from 1e-100 to 1e100"
type Longitude = F64 where 0.0 <= it <= 360.0, "has to be from 0 to 360"
type Latitude = F64 where -90.0 <= it <= 90.0, "has to be from -90 to 90"

// Shows how a simulated galaxy's stars would appear to an observer inside it, and which of them a
// telescope would miss.
pub data Options {
  stars: cli.FileOrDash,  // CSV with x,y,z (kpc), vx,vy,vz (km/s), luminosity (Suns) and maybe id
  out: cli.File?,  // the catalog. Without this it's printed, and the report goes to standard error
  observer: (Number, Number, Number) = (-8.2, 0.0, 0.02),  // in kpc (-8.2 0 0.02 by default)
  // in km/s (11 245 7 by default)
  observer_velocity: (Number, Number, Number) = (11.0, 245.0, 7.0),
  dust: Amount = 1.0,          // extinction in the midplane, in mag/kpc
  dust_height: Height = 0.1,   // the dust's scale height, in kpc
  faint_limit: Number = 20.0,  // the faintest magnitude that's detected
  bright_limit: Number?,       // anything brighter than this magnitude saturates
  // the field, in degrees. 350 10 runs through 0
  longitudes: (Longitude, Longitude) = (0.0, 360.0),
  latitudes: (Latitude, Latitude) = (-90.0, 90.0),  // the field, in degrees
  position_error: Amount = 0.1,                     // in mas
  parallax_error: Amount = 0.1,                     // in mas
  magnitude_error: Amount = 0.02,                   // in magnitudes
  motion_error: Amount = 0.1,                       // in mas/yr
  velocity_error: Amount = 1.0,                     // of the radial velocity, in km/s
  seed: u64 = 0,                                    // chooses the noise
  // also average a column of STARS, or distance, height, luminosity, magnitude, extinction,
  // proper_motion, radial_velocity, speed, l, b or galactic_radius
  average: List<Text>,
  // break the survey down by NAME, with edges such as -1,-0.5,0. Once or twice
  by: List<(Text, Text)>,
  breakdown: cli.File?,  // save the breakdown here, as CSV. Without this it ends the report
  keep: List<Text>,      // add a column to the catalog, for any NAME that --average takes
}
  where latitudes.0 <= latitudes.1, "--latitudes needs the lower one first",
    (bright_limit else faint_limit) <= faint_limit, "--bright-limit is fainter than --faint-limit",
    by.size <= 2, "--by can only be given twice",
    breakdown is none or by.size > 0, "--breakdown needs --by"

pub Options is cli.Cli {
  stars as "STARS",
  out as "-o --out CATALOG",
  observer as "--observer X Y Z",
  observer_velocity as "--observer-velocity VX VY VZ",
  longitudes as "--longitudes FROM TO",
  latitudes as "--latitudes FROM TO",
  average as "--average NAME",
  by as "--by NAME EDGES",
  breakdown as "--breakdown FILE",
  keep as "--keep NAME"
}

pub fn Options.study(self) -> Study {
  var columns = List<Text>()
  averages = distinct_names("--average", @average, edit columns)
  var axes = List<Axis>()
  for i, name in distinct_names("--by", @by.map(by => by.0), edit columns) {
    edges = Edges.parse(@by[i].1) else fail cli.invalid(
      "mock-survey",
      "--by {name.text} needs 1 to 200 rising numbers from -1e100 to 1e100, such as -1,-0.5,0",
    )
    axes.push(Axis { name, edges })
  }

  Study { averages, axes, kept: kept_columns(@keep, edit columns), columns }
}

fn kept_columns(texts: [Text], edit columns: List<Text>) -> List<Kept> {
  var found = List<Kept>()
  for name in distinct_names("--keep", texts, edit columns) {
    column = Kept(name, edit columns)
    if found.first_where(other => unicode.equals_no_case(other.heading, column.heading))
        is some(other) {
      fail cli.invalid(
        "mock-survey",
        "--keep {other.name.text} and --keep {name.text} would have the same heading",
      )
    }

    found.push(column)
  }

  found
}

fn distinct_names(option: Literal, texts: [Text], edit columns: List<Text>) -> List<Name> {
  var found = List<Name>()
  for text in texts {
    name = Name(text, edit columns)
    if found.any(other => other.quantity == name.quantity) {
      fail cli.invalid("mock-survey", "{option} names {text} twice")
    }

    found.push(name)
  }

  found
}

pub fn Options.survey(self) -> Survey {
  // The limits are the ones that were asked for. With no --bright-limit, no star is too bright.
  claim result.limits.faint == @faint_limit
  claim result.limits.bright == (@bright_limit else -F64.infinity())
  claim (result.limits.latitudes.from, result.limits.latitudes.to) == @latitudes

  // The field has the longitudes that were asked for, of which 360 is another name for 0.
  spec asked = Span { from: @longitudes.0, to: @longitudes.1 }
  claim every longitude: Longitude {
    has_longitude(result.limits.longitudes, longitude)
      == (has_longitude(asked, longitude) or (longitude == 0.0 and has_longitude(asked, 360.0)))
  }

  // The noise has the seed and the sizes that were asked for, whatever the limits are.
  claim result.scene.seed == @seed
  claim result.scene.errors == Errors {
    position: @position_error,
    parallax: @parallax_error,
    magnitude: @magnitude_error,
    motion: @motion_error,
    radial_velocity: @velocity_error,
  }

  (x, y, z) = @observer
  (vx, vy, vz) = @observer_velocity
  scene = Scene {
    observer: Observer(Vector { x, y, z }, Vector { x: vx, y: vy, z: vz }),
    dust: Dust(@dust, @dust_height, z),
    errors: Errors {
      position: @position_error,
      parallax: @parallax_error,
      magnitude: @magnitude_error,
      motion: @motion_error,
      radial_velocity: @velocity_error,
    },
    seed: @seed,
  }

  // No star is measured at 360, so a field that ends there has to run on to 0.
  (from, to) = @longitudes
  limits = Limits {
    faint: @faint_limit,
    bright: @bright_limit else -F64.infinity(),
    longitudes: Span { from, to: if to == 360.0 and from > 0.0 { 0.0 } else { to } },
    latitudes: Span { from: @latitudes.0, to: @latitudes.1 },
  }

  Survey(scene, limits)
}

// It's stated on the options, so that it fails if the limit ever comes to change the noise.
pub proof fn a_fainter_limit_keeps_every_row(options: Options, fainter: Number, star: Star) {
  require fainter >= options.faint_limit

  spec before = options.survey()
  spec deeper = Options { ..options, faint_limit: fainter }.survey()
  claim if before.fate(star) == :cataloged { deeper.fate(star) == :cataloged }
  claim identical(deeper.scene.measurement(star), before.scene.measurement(star))

  // The two surveys differ in that limit alone.
  survey.a_fainter_limit_loses_no_star(before, deeper, star)
}

// The other options may have any seed, errors and limits.
pub proof fn no_noise_or_limit_changes_a_bin(
  options: Options,
  other: Options,
  axes: [Axis],
  block: Block,
  lane: Lane,
) {
  require identical(other.observer, options.observer)
  require identical(other.observer_velocity, options.observer_velocity)
  require identical((other.dust, other.dust_height), (options.dust, options.dust_height))

  spec a = options.survey().scene
  spec b = other.survey().scene
  claim row_of(axes, a.observer, a.dust, block, lane)
    == row_of(axes, b.observer, b.dust, block, lane)
}
