# Notes

## Open questions about the spec
- **What makes a telescope "more sensitive"?** Here, a fainter `--faint-limit`. The sizes of the errors are separate options, and don't change with the limit or with a star's brightness, since the spec lets noise depend only on a star's number and the seed. Limits apply to what was measured, so a smaller `--magnitude-error` can remove a star that noise had carried over the limit. That isn't counted as more sensitive. It's common: going from 0.2 to 0.02 removes about 3% of the demo's catalog. Applying the limits to true values would keep those stars, but then noise couldn't bias the catalog.
- **What is a star's number?** Here, its `id` if the file has that column, and otherwise its line, counting from 1 below the header.
- **Is a damaged row a missed star?** Here it isn't. It stops the run, because a report on part of a galaxy would look like a report on all of it.
- **Should a last line with no newline be refused?** Here it's read, as CSV allows. So input that was cut off inside its last cell, or between lines, is surveyed as if it were whole. Refusing it would catch the first case, and also reject some good files.

## Rules that must always hold
1. Every star that I supply is either in the catalog or counted under exactly one reason for being missed.
2. A star's noise depends only on its number and the seed: not on the other stars, their order, the telescope's limits or the number of cores.
3. Making the telescope more sensitive never removes a star from my catalog.
4. A star is cataloged exactly when what was measured of it is within the survey's limits. Otherwise it counts under the first reason that's true of it.
5. Positions, brightnesses and motions are what the observer would really see, and dust never brightens a star.
6. The bias that I'm shown comes from the missing stars alone.
7. A run that fails never leaves a part of a catalog under the catalog file's name, and no run overwrites my stars.

## Other rules
- Blank lines are skipped, but still count toward the numbers of the stars below them. Lines that begin with `#` are comments only above the header.
- Column names ignore case. Cells may be quoted or have spaces around them, but can't hold a line break.
- An id is a whole number from 0 to 2^64 - 1. Stars that share one are separate stars with the same noise.
- Numbers have to be finite and at most 1e100 in size, and the dust's height at least 1e-100, so that no result overflows. A star within 1e-100 kpc of the observer is at the observer.
- A luminosity can't be negative. A star with none is too faint for any telescope.
- A star that lacks a property is left out of that average alone. One with no light has no magnitude, and one at the observer has no magnitude, proper motion or radial velocity. An average of no stars is shown as `-`.
- An observer on the galaxy's axis has longitude 0 along +x. A star exactly at a pole has longitude 0, and no star has 360. A field that ends at 360 includes longitude 0.
- Noise can make a parallax negative, as in a real catalog.
- A run fails if the star file's size or time changes while it's being surveyed.
- A run is refused if `-o` names the file that the stars are read from, or any readable file with a star file's header in its first 16 MB, or if standard output is the file that the stars are read from. It can't stop the shell's own `> stars.csv`, or recognize a file that was unpacked or converted on its way down a pipe.
- The report is written after the catalog file is saved. If it can't be, the run fails and the whole new catalog stays.
- Ctrl-C or a kill leaves a hidden, unfinished copy beside the catalog file, which the next run to that file removes.
- `-o /dev/stdout` and the like are refused when the stream is redirected to a regular file. Leave out `-o` for that.
- A catalog that goes to standard output or a pipe is written as it's made, so a failed run leaves part of it there, with no report and a nonzero exit code.
