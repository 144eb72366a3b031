# Notes

## Open questions about the spec
- **Should `> f 2> f` be refused?** The report is written over the catalog's first rows, with exit 0. Here it's allowed, since both streams lead to one file just as they do in `> f 2>&1`, which has to stay allowed.

## Rules that must always hold
1. Every star that I supply is either in the catalog or counted under exactly one reason for being missed, or else the run fails.
2. A star's noise depends only on its number and the seed: not on the other stars, their order, the telescope's limits or the number of cores.
3. Making the telescope more sensitive, which means only a fainter `--faint-limit`, never removes a star from my catalog.
4. A star is cataloged exactly when what was measured of it is within the survey's limits. Otherwise it counts under the first reason that's true of it.
5. Positions, brightnesses and motions are what the observer would really see, and dust never brightens a star.
6. The bias that I'm shown comes from the missing stars alone.
7. A run that fails never leaves a part of a catalog or of a breakdown under that file's name, and no run overwrites my stars or adds to them.
8. Every star is in exactly one row of the breakdown, and each count column adds up to the report's count.
9. No noise or limit changes which bin a star is in.
10. Asking for bins or averages never changes the catalog or the report's other figures.
11. Each kept cell belongs to the star in whose row it stands, and has no noise in it.
12. Keeping columns never changes which stars are cataloged, their first eight cells, the report or the breakdown.
13. A run that succeeds has given me its report.

## Other rules
- A damaged row stops the run, and isn't a missed star. A last line needs no newline, so input that was cut off in its last cell is surveyed as if it were whole.
- A zero byte makes a bad line anywhere, even in a comment or the header. A file with one in or above its header is no earlier catalog, and is spared like a star file if its first 16 MB still have a header or a row of seven numbers.
- Blank lines are skipped, but still count toward the numbers of the stars below them. Lines that begin with `#` are comments only above the header.
- Column names ignore case. Cells may be quoted or have spaces around them, but can't hold a line break.
- An id is a whole number from 0 to 2^64 - 1. Stars that share one are separate stars with the same noise.
- Numbers have to be finite and at most 1e100 in size, and the dust's height at least 1e-100, so that no result overflows. A star within 1e-100 kpc of the observer is at the observer.
- A luminosity can't be negative. A star with none is too faint for any telescope.
- A star that lacks a property is left out of that average alone. One with no light has no magnitude, and one at the observer has no magnitude, proper motion, radial velocity, `l` or `b`. The report shows an average of no stars as `-`.
- A true value's name hides a column of the same name. A named column can't be in the header twice, which is a bad line. A name with a comma or a quote is quoted in the breakdown's header.
- Naming a column that the survey needs, such as `x` or `id`, never lets a star lack it. A bad cell in a named column stops the run, even if its star is missed.
- A kept cell that says `nan` is left empty. A kept `l` that would round to 360 is `0.000000`. `--keep id` needs an `id` column, and copies it as it's written.
- EDGES has no spaces. Edges and values are compared as 64-bit floats, so ids above 2^53 are rounded when they're binned or averaged.
- The breakdown's completeness and averages have six decimals and no plus sign, and are never `-0.000000`. A row that `--average` adds to the report has no percentage.
- An observer on the galaxy's axis has longitude 0 along +x. A star exactly at a pole has longitude 0, and no star has 360. A field that ends at 360 includes longitude 0.
- Noise can make a parallax negative, as in a real catalog.
- A run fails if the star file's size or time changes while it's being surveyed.
- A run is refused if `-o` or `--breakdown` names the file that the stars are read from, or any readable file with a star file's header in its first 16 MB.
- The one exception is that `-o` replaces an earlier catalog, whichever columns it kept. That's a file whose first line starts with the eight usual headings, exactly as they're written, and whose first row, if it has one, has their usual decimals and then only numbers or empty cells. A file in that form that was joined by hand is one too. It's still refused if it's the file that the stars are read from, or if they come down a pipe with its headings and their first row, if any, is one of its rows.
- When the stars come from standard input, by any name, or from any pipe or device, a regular file that isn't empty is replaced only if it's an earlier catalog, for `-o`, or an earlier breakdown, for `--breakdown`. That's a file whose first line has the headings from `stars` to `completeness`, as whole cells, and no zero byte. A file that can't be read is neither. A symbolic link to the file behind standard input counts as a name for it.
- A run is refused if standard output or standard error leads to the file that the stars are read from, or to any file with a star file's header that doesn't start with a catalog's eight headings. That's checked before the survey and before the report. If it's standard error, every failure is a silent exit 2.
- `--breakdown` needs `--by`, and can't go where the catalog does, by any name or through standard output, unless that's a device such as a terminal. Two new names that differ only in case, on a disk that ignores it, are refused only once the catalog has been saved.
- Both files are opened before the survey starts, and a bad line leaves both as they were. The catalog is saved first, then the breakdown, and then the report is written. If one of those fails, the run fails and the earlier ones stay, new and whole.
- Each file is checked again, by the same rules, just before it's replaced. So a breakdown that's refused only then leaves the new catalog saved.
- Ctrl-C or a kill leaves a hidden, unfinished copy beside the catalog or breakdown file, which the next run to that file removes.
- `-o /dev/stdout` and the like are refused when the stream is redirected to a regular file. Leave out `-o` for that. `--breakdown /dev/stdout` writes to the stream, and so replaces nothing. So does a symbolic link to the file behind that stream.
- A catalog that goes to standard output or a pipe is written as it's made, so a failed run leaves part of it there, with no report and a nonzero exit code.
