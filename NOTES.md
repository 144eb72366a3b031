# Notes

## Rules that must always hold
1. Every star that I supply is either in the catalog or counted under exactly one reason for being missed, or else the run fails.
2. A star's noise depends only on its number and the seed: not on the other stars, their order, the telescope's limits or the number of cores.
3. Making the telescope more sensitive, which means only a fainter `--faint-limit`, never removes a star from my catalog.
4. A star is cataloged exactly when what was measured of it is within the survey's limits. Otherwise it counts under the first reason that's true of it.
5. Positions, brightnesses and motions are what the observer would really see, and dust never brightens a star.
6. The bias that I'm shown comes from the missing stars alone.
7. A run that fails never leaves a part of a catalog or of a breakdown under that file's name, and no run overwrites my stars or adds to them.
8. Every star is in exactly one row of the breakdown, and each count column adds up to the report's count.
9. No noise or limit changes which bin a star is in.
10. Asking for bins or averages never changes the catalog or the report's other figures.
11. Each kept cell belongs to the star in whose row it stands, and has no noise in it.
12. Keeping columns never changes which stars are cataloged, their first eight cells, the report or the breakdown.
13. A run that succeeds has given me its report.

## Other rules
These are the ones that neither SPEC.md nor README.md gives.

### The star file
- A damaged row stops the run, and isn't a missed star. So does a bad cell in a named column, even if its star is missed.
- Blank lines are skipped, but still count toward the numbers of the stars below them.
- Column names ignore case, and it's a bad line if one that the run reads is there twice. Cells may be quoted or have spaces around them, but can't hold a line break.
- An id is a whole number from 0 to 2^64 - 1.
- Numbers have to be finite and at most 1e100 in size, and the dust's height at least 1e-100, so that no result overflows.
- A luminosity can't be negative. A star with none is too faint for any telescope.
- Naming a column that the survey needs, such as `x` or `id`, never lets a star lack it.
- A run fails if the star file's size or time changes while it's being surveyed.

### The catalog
- A star within 1e-100 kpc of the observer is at the observer.
- An observer on the galaxy's axis has longitude 0 along +x, and a star exactly at a pole has longitude 0.
- No star has longitude 360. A measured or kept `l` that would round to it is written as 0, and a field that ends at 360 includes 0.
- Noise can make a parallax negative, as in a real catalog.
- A kept cell that says `nan` is left empty. `--keep id` needs an `id` column, and copies it as it's written.

### Bins and averages
- A star that lacks a property is left out of that average alone. One with no light has no magnitude, and one at the observer has no magnitude, proper motion, radial velocity, `l` or `b`. The report shows an average of no stars as `-`.
- EDGES has no spaces. Edges and values are compared as 64-bit floats, so ids above 2^53 are rounded when they're binned or averaged.
- The breakdown's completeness and averages have six decimals and no plus sign, and are never `-0.000000`. A row that `--average` adds to the report has no percentage.
- A name with a comma or a quote is quoted in a heading.

### Files
- README.md's "Your files" says which files are refused. Its words mean this:
  - A **star file** has a star file's header in its first 16 MB. If there's a zero byte in or above the header, then for `-o` and `--breakdown`, a header or a row of seven numbers anywhere in those 16 MB will do.
  - An **earlier catalog** has a first line that starts with the eight usual headings, exactly as they're written, and has no zero byte. Its first row, if it has one, has their usual decimals and then only numbers or empty cells.
  - An **earlier breakdown** has a first line with the headings from `stars` to `completeness`, as whole cells, and no zero byte.
  - A file that can't be read is none of those three.
  - A header **starts like a catalog's** if its first eight names are the usual headings, in any case, in quotes or not, and below any comments. A pipe that has an earlier catalog's headings and no rows counts as coming from it.
  - **Standard input or a pipe** includes any device, and a symbolic link to the file behind standard input.
- The standard streams are checked before the survey and before the report. If standard error leads to a star file, every failure is a silent exit 2.
- `--breakdown` needs `--by`. It can't lead to the same place as `-o`, by any name, even if that's a device, so `-o /dev/null --by l 1 --breakdown /dev/null` is refused. Without `-o`, it can't lead where standard output does, unless that's a device such as a terminal. Two new names that differ only in case, on a disk that ignores it, are refused only once the catalog has been saved.
- `-o /dev/stdout` and the like are refused when the stream is redirected to a regular file. Leave out `-o` for that. `--breakdown /dev/stdout` writes to the stream, and so replaces nothing. So does a symbolic link to the file behind that stream.
- Both files are opened before the survey starts, and a bad line leaves both as they were. The catalog is saved first, then the breakdown, and then the report is written. If one of those fails or is refused, the run fails and the earlier ones stay, new and whole.
- Ctrl-C or a kill leaves a hidden, unfinished copy beside the catalog or breakdown file, which the next run to that file removes.
- A catalog that goes to standard output or a pipe is written as it's made, so a failed run leaves part of it there, with no report and a nonzero exit code.
