// The files that a run reads and writes, and the checks that keep it from writing over the wrong
// one.
import cli
import file_details
import io
import ./contents {
  Opening, is_breakdown, is_catalog, is_star_file, is_star_file_unlike_a_catalog, may_feed,
}
import ./star_file { Header }
import ./star_input { StarInput }

// What's written to a file that an option names.
pub table Product | option: Literal {
  catalog         | "--out"
  breakdown       | "--breakdown"
}

fn Product.is_in(self, path: Path) -> Bool {
  match self {
    :catalog => is_catalog(path)
    :breakdown => is_breakdown(path)
  }
}

// With no path, the stars come from standard input, the catalog goes to standard output, and any
// breakdown ends the report.
pub type Files {
  pub readonly stars: Path?,
  pub readonly catalog: Path?,
  pub readonly breakdown: Path?,
  // Even a file behind standard input counts, since the command line doesn't name it.
  is_stdin_or_pipe: Bool,
  stars_at_start: io.Stat?,
}
  claim @stars is not none or @is_stdin_or_pipe

pub fn Files.new(stars: Path?, catalog: Path?, breakdown: Path?) -> Files {
  is_stdin_or_pipe = if stars is some(named) { names_stdin_or_pipe(named) } else { true }
  Files {
    stars,
    catalog,
    breakdown,
    is_stdin_or_pipe,
    stars_at_start: io.stat(stars else "/dev/stdin"),
  }
}

// Whether this is a pipe, a device, or a name for standard input such as /dev/fd/0.
fn names_stdin_or_pipe(path: Path) -> Bool {
  match io.stat(path)?.kind {
    none | some(:folder) => false
    some(:file) => is_behind("/dev/stdin", path) and io.stat_no_follow(path)?.kind == :link
    else => true
  }
}

// Fails unless the product may be written to this file.
pub fn Files.check(self, out: Path, product: Product) {
  claim if succeeds and @stars is some(named) {
    any io.is_same_file(a, b) returned false { a == named and b == out }
  }

  claim if succeeds {
    any is_star_file(path) returned false { path == out }
      or (product == :catalog and any is_catalog(path) returned true { path == out })
  }

  // If the stars are piped, all that can be lost is an earlier product of the same kind.
  claim if succeeds and @is_stdin_or_pipe {
    any would_lose_data(path) returned false { path == out }
      or (product == :catalog and any is_catalog(path) returned true { path == out })
      or (product == :breakdown and any is_breakdown(path) returned true { path == out })
  }

  claim if succeeds and product == :breakdown {
    any takes_catalog(path, to) returned false { path == out and to == @catalog }
  }

  // An earlier catalog is compared with piped stars by a `PipeCheck`, once they start to arrive.
  if @is_input(out) or (is_star_file(out) and not (product == :catalog and is_catalog(out))) {
    fail cli.invalid("mock-survey", "{product.option} would overwrite a star file")
  }

  if product == :breakdown and takes_catalog(out, @catalog) {
    fail cli.invalid("mock-survey", "--breakdown is also the catalog's file")
  }

  // A breakdown may share the report's stream, but a catalog can't if a file is behind that.
  report: Path = if @catalog is none { "/dev/stderr" } else { "/dev/stdout" }
  if is_behind(report, out) and (product == :catalog or is_replaced(out)) {
    fail cli.invalid("mock-survey", "{product.option} would replace the file that takes the report")
  }

  // A pipe doesn't say which file its stars came from, or what was done to them on the way.
  if @is_stdin_or_pipe and would_lose_data(out) and not product.is_in(out) {
    fail cli.invalid(
      "mock-survey",
      "{product.option} would overwrite a file that the piped stars may be from",
    )
  }
}

pub spec fn Files.has_checked(self, out: Path, product: Product) -> Bool {
  any Files.check(files, path, asked) returned _ {
    identical(files, self) and path == out and asked == product
  }
}

// Fails if a standard stream would add to a star file.
pub fn Files.check_streams(self) {
  if leads_to_stars("/dev/stdout", @stars) {
    fail cli.invalid("mock-survey", "standard output is the star file")
  }

  if leads_to_stars("/dev/stderr", @stars) {
    fail cli.invalid("mock-survey", "standard error is the star file")
  }
}

// Whether a message would be added to a star file. It isn't held back if we can't tell.
pub fn must_stay_silent(stars: Path?) -> Bool {
  leads_to_stars("/dev/stderr", stars) catch io.Error(_) { false }
}

// Whether a stream leads to this run's stars, or to others. Catalogs can be added to, so that a
// script can gather several in one file.
fn leads_to_stars(stream: Path, stars: Path?) -> Bool {
  is_behind(stream, stars else "/dev/stdin") or is_star_file_unlike_a_catalog(stream)
}

// Whether the stars are read from this file, which may have been renamed since the run started.
fn Files.is_input(self, path: Path) -> Bool {
  if @stars is some(named) and io.is_same_file(named, path) { return true }
  (some(stars), some(other)) = (@stars_at_start, io.stat(path)) else return false
  stars.kind == :file and stars.is_same_file(other)
}

// Whether the catalog goes to this file, which needn't exist yet.
fn takes_catalog(path: Path, to: Path?) -> Bool {
  // A terminal or /dev/null behind standard output isn't the catalog's alone.
  out = to else return io.stat(path)?.kind != :char_device and io.is_same_file("/dev/stdout", path)
  if io.stat(out) is not none or io.stat(path) is not none { return io.is_same_file(out, path) }

  // A save follows a link even if it leads to nothing.
  (first, second) = (file_details.resolve_link(out), file_details.resolve_link(path))
  io.is_within(first, second) and io.is_within(second, first)
}

fn would_lose_data(out: Path) -> Bool { io.stat(out)?.size != 0 and is_replaced(out) }

// Whether writing here replaces a regular file. A name for an open stream, such as /dev/stdout or a
// link to it, doesn't, even if a file is behind that.
fn is_replaced(out: Path) -> Bool {
  if io.stat(out)?.kind != :file { return false }

  // A save wouldn't follow this link either.
  target = file_details.resolve_link(out) catch io.Error { reason: :denied, .. } { return false }
  io.stat_no_follow(target)?.kind == :file
}

// Whether a standard stream is redirected to or from this regular file.
fn is_behind(stream: Path, path: Path) -> Bool {
  io.stat(stream)?.kind == :file and io.is_same_file(stream, path)
}

// `Files.check` lets an earlier catalog be replaced, but piped stars may be coming from it. This
// compares that catalog with how they begin.
pub type PipeCheck { catalog: Path?, opening: Opening?, compared: io.Stat? = none }

// The reader is just below the header, and stays there.
pub fn PipeCheck.new(
  files: Files,
  stars: StarInput,
  header: Header,
  edit reader: io.Reader,
) -> PipeCheck {
  // This covers fewer runs than `is_stdin_or_pipe`. If a regular file could be opened behind
  // standard input, `Files.is_input` has told it from the catalog, even if it's a copy.
  opening = if stars.is_regular_file() { none } else { Opening(header, edit reader) }
  PipeCheck { catalog: files.catalog, opening }
}

// Fails if the stars may be coming from the catalog. That can mean reading it all, so it's skipped
// if the file is as it was when it was last compared.
pub fn PipeCheck.run(edit self) {
  // The first comparison is never skipped.
  claim if succeeds
      and old @compared is none
      and old @opening is not none
      and old @catalog is some(out) {
    any may_feed(asked, _) returned false { asked == out }
  }

  opening = @opening else return
  path = @catalog else return
  found = io.stat(path)
  if @compared is not none and found == @compared { return }

  @compared = found
  if may_feed(path, opening) {
    fail cli.invalid(
      "mock-survey",
      "--out would overwrite a catalog that the piped stars may be from",
    )
  }
}
