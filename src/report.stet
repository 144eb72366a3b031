// Shows where the stars went, and how the missing ones bias the catalog's averages.
import csv
import unicode
import ./breakdown { Group }
import ./census { Census, Counts, Means }
import ./measure { Truth }
import ./selection { Fate }
import ./study { Answers, Study }

// A star can be coming or going and a magnitude is a logarithm, so a percentage of their means
// would say nothing.
table row_for(truth: Truth) -> (Str, Bool) {
  :distance        => ("distance (kpc)", true)
  :height          => ("height |z| (kpc)", true)
  :luminosity      => ("luminosity (Suns)", true)
  :magnitude       => ("apparent magnitude", false)
  :extinction      => ("extinction (mag)", true)
  :proper_motion   => ("proper motion (mas/yr)", true)
  :radial_velocity => ("radial velocity (km/s)", false)
  :speed           => ("relative speed (km/s)", true)
}

const nothing = "-"

pub fn describe(census: Census, study: Study, answers: Answers, ends_with_breakdown: Bool) -> Text {
  var text = "{counts_table(census.counts)}\n{averages_table(census, study, answers)}"
  if ends_with_breakdown { text.add("\n{breakdown_table(study, answers)}") }
  text
}

fn counts_table(counts: Counts) -> Text {
  var rows: List<List<Text>> = [["Stars", counts.stars.with_commas()]]
  for fate in Fate.all {
    count = counts.of(fate)
    share = if counts.stars == 0 {
      nothing
    } else {
      "{(100.0 * F64(count) / F64(counts.stars)).to_fixed(2)}%"
    }

    rows.push(["  {fate.label}", count.with_commas(), share])
  }

  unicode.format_table(rows, [:left, :right, :right])
}

fn averages_table(census: Census, study: Study, answers: Answers) -> Text {
  var rows: List<List<Text>> = [["True averages", "all stars", "cataloged", "missed", "bias"]]
  for truth in Truth.all {
    (label, has_percentage) = row_for(truth)
    rows.push(averages_row(label, census.means_of(truth), has_percentage))
  }

  for i, name in study.averages {
    if name.quantity is :truth(_) { continue }  // It has a row already.
    rows.push(averages_row(name.text, answers.means[i], has_percentage: false))
  }

  unicode.format_table(rows, [:left, :right, :right, :right, :right, :right])
}

fn averages_row(label: Str, means: Means, has_percentage: Bool) -> List<Text> {
  Means { cataloged, missed } = means
  everyone = cataloged.plus(missed).value()
  var row: List<Text> = [
    "  {label}",
    mean_text(everyone),
    mean_text(cataloged.value()),
    mean_text(missed.value()),
  ]
  if everyone is some(whole) and cataloged.value() is some(seen) {
    row.push(signed(seen - whole, 4))
    if has_percentage and whole > 0.0 { row.push("{signed(100.0 * (seen - whole) / whole, 1)}%") }
  } else {
    row.push(nothing)
  }

  row
}

// Every breakdown has these, after its bins' bounds.
pub const count_headings: List<Text> =
  ["stars"] + Fate.all.map(fate => "{fate.name}") + ["completeness"]

// The breakdown, as CSV.
pub fn breakdown_table(study: Study, answers: Answers) -> Text {
  var text = ""
  var header = study.axes.flat_map(axis => ["{axis.name.text}_from", "{axis.name.text}_to"])
  header += count_headings
  for name in study.averages {
    header += Group.all.map(group => "{name.text}_{group.suffix}")
  }

  csv.add_exact_row(edit text, header, ',', :lf)

  breakdown = answers.breakdown
  for row, bounds in study.row_bounds() {
    counts = breakdown.counts[row]
    var cells = bounds + ["{counts.stars}"] + Fate.all.map(fate => "{counts.of(fate)}")
    cells.push(cell_text(breakdown.completeness(row)))
    for average in 0..study.averages.size {
      cells += Group.all.map(group => cell_text(breakdown.mean(row, average, group)))
    }

    csv.add_exact_row(edit text, cells, ',', :lf)
  }

  text
}

fn cell_text(ratio: F64?) -> Text {
  if ratio is some(value) { fixed(value, 6) } else { "" }
}

fn mean_text(mean: F64?) -> Text {
  if mean is some(value) { fixed(value, 4) } else { nothing }
}

fn signed(value: F64, places: Int) -> Text {
  if value.round_to(places) > 0.0 { "+{fixed(value, places)}" } else { fixed(value, places) }
}

// Adding 0 turns -0 into 0.
fn fixed(value: F64, places: Int) -> Text { (value.round_to(places) + 0.0).to_fixed(places) }
