# Reviews

## 2027-01-08, of ce71b46
Two small bugs. Neither puts a wrong row in the catalog. The cases that lose data are gaps that NOTES.md already names, and they're listed below for the owner.

### What I tried
- 4,000 random star files, from files and pipes, against a model in Python with the errors set to 0. They mixed number formats, quotes, padding, line endings, blank lines, ids, lacking values and bad rows. The chosen stars, their positions, the kept cells, the bins' counts and the bad line's number all matched.
- Stars exactly on edges, at the poles and at the observer, numbers from 5e-324 to 1e100, a byte order mark, no stars, and the screening with position errors up to 1e100.
- Links, a full disk, two runs with one `-o`, a star file renamed over during a run, many bad lines at once, a slow reader, and piping the program into itself.
- 30 million stars, also from a pipe with eight kept columns and 40,804 bins (8 s, 29 MB), and a file of 20,000 columns.

### Bugs
**1. A star exactly on a `distance` or `speed` edge can be counted in the bin below, when the observer is off the x and y axes.**

    printf 'x,y,z,vx,vy,vz,luminosity\n-3,4,0,100,0,0,1\n' > one.csv
    mock-survey one.csv -o c.csv --observer -4 4 0 --observer-velocity 0 0 0 --by distance 1

- Right: the star is in the row `1,inf`. It's exactly 1 kpc away, a float holds every number here exactly, and README.md says "A star on an edge is in the bin that starts there."
- Seen: it's in `-inf,1`, though `--keep distance` gives `1.000000`. With `--by speed 100`, it's in `-inf,100`.
- It shows with a regular test galaxy, and would hardly ever with a random one. On a 1 kpc grid of stars, `--by distance 1,2,3,5` counts 1, 26, 66 and 252 in the first four bins from `--observer -4 0 0`, which is right. From `-4 4 0` it counts 5, 26, 74 and 248.

**2. The report is written into the star file if standard error leads there.** This takes a slip in the shell.

    mock-survey one.csv > c.csv 2>> one.csv

- Right: exit 2, as with `>> one.csv`. README.md said that "a run is refused if a standard stream would lead its output to the stars", and without `-o` the report goes to standard error. (It now names standard output alone, until this is mended.)
- Seen: exit 0, with the report added to the stars. The next survey of that file fails at line 3.

### For the owner to decide
I saw each of these. All but the last are in NOTES.md. Here `$K` keeps `x`, `y`, `z`, `vx`, `vy`, `vz` and `luminosity`, and k.csv is a catalog that was made with it.

1. **`-o` replaces the file that piped stars come from, with exit 0, if they're changed on the way.** Rule 7 says that no run overwrites your stars.
   - `zcat stars.gz | mock-survey - -o stars.gz` loses the galaxy, and so does piping a tab-separated file through `tr`.
   - `cut -d, -f1,9- k.csv | mock-survey - -o k.csv --faint-limit 12` left 185 rows of 47,101, with no positions. It's replaced too if the pipe keeps its headings but shifts `x`, adds spaces after the commas, or gives another catalog's rows first. README.md promised more than that, and I've corrected it.
2. **A catalog that you joined to your stars by hand is replaced** by `mock-survey stars.csv -o joined.csv`, with exit 0. This is the open question in NOTES.md, and the ticket says that you make such files.
3. **Input that's cut off in a row's last cell, or just after a row, is surveyed as if it were whole.** Of 100 cut-off gzip files piped through `zcat`, 12 gave exit 0 and replaced the catalog with that of a part of the galaxy. A last luminosity of `1.5e-05` that's cut to `1.5e-0` catalogs a star that's too faint. Refusing a last line with no newline would catch most of these.
4. **Repeating a piped survey can be refused,** though the ticket says that each new catalog replaces the earlier one. `mock-survey stars.csv $K | mock-survey - $K -o d.csv` works once, and then exits with 2, though its stars never came from d.csv.
5. **A true value hides your column of the same name, with no warning.** If the file has a `height` column, `--keep height` gives |z|, and nothing can name the file's own. That goes for `magnitude`, `distance`, `l` and the rest.
6. **`-o c.csv > c.csv` loses the report,** with exit 0. So does sending standard output to the `--breakdown` file.
