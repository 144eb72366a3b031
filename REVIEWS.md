# Reviews

## 2027-01-08, of ce71b46
Two small bugs. Neither puts a wrong row in the catalog. The cases that lose data are gaps that NOTES.md already names, and they're listed below for the owner.

### What I tried
- 4,000 random star files, from files and pipes, against a model in Python with the errors set to 0. They mixed number formats, quotes, padding, line endings, blank lines, ids, lacking values and bad rows. The chosen stars, their positions, the kept cells, the bins' counts and the bad line's number all matched.
- Stars exactly on edges, at the poles and at the observer, numbers from 5e-324 to 1e100, a byte order mark, no stars, and the screening with position errors up to 1e100.
- Links, a full disk, two runs with one `-o`, a star file renamed over during a run, many bad lines at once, a slow reader, and piping the program into itself.
- 30 million stars, also from a pipe with eight kept columns and 40,804 bins (8 s, 29 MB), and a file of 20,000 columns.

### Bugs
**1. A star exactly on a `distance` or `speed` edge can be counted in the bin below, when the observer is off the x and y axes.**

    printf 'x,y,z,vx,vy,vz,luminosity\n-3,4,0,100,0,0,1\n' > one.csv
    mock-survey one.csv -o c.csv --observer -4 4 0 --observer-velocity 0 0 0 --by distance 1

- Right: the star is in the row `1,inf`. It's exactly 1 kpc away, a float holds every number here exactly, and README.md says "A star on an edge is in the bin that starts there."
- Seen: it's in `-inf,1`, though `--keep distance` gives `1.000000`. With `--by speed 100`, it's in `-inf,100`.
- It shows with a regular test galaxy, and would hardly ever with a random one. On a 1 kpc grid of stars, `--by distance 1,2,3,5` counts 1, 26, 66 and 252 in the first four bins from `--observer -4 0 0`, which is right. From `-4 4 0` it counts 5, 26, 74 and 248.

**2. The report is written into the star file if standard error leads there.** This takes a slip in the shell.

    mock-survey one.csv > c.csv 2>> one.csv

- Right: exit 2, as with `>> one.csv`. README.md said that "a run is refused if a standard stream would lead its output to the stars", and without `-o` the report goes to standard error. (It now names standard output alone, until this is mended.)
- Seen: exit 0, with the report added to the stars. The next survey of that file fails at line 3.

### For the owner to decide
I saw each of these. All but the last are in NOTES.md. Here `$K` keeps `x`, `y`, `z`, `vx`, `vy`, `vz` and `luminosity`, and k.csv is a catalog that was made with it.

1. **`-o` replaces the file that piped stars come from, with exit 0, if they're changed on the way.** Rule 7 says that no run overwrites your stars.
   - `zcat stars.gz | mock-survey - -o stars.gz` loses the galaxy, and so does piping a tab-separated file through `tr`.
   - `cut -d, -f1,9- k.csv | mock-survey - -o k.csv --faint-limit 12` left 185 rows of 47,101, with no positions. It's replaced too if the pipe keeps its headings but shifts `x`, adds spaces after the commas, or gives another catalog's rows first. README.md promised more than that, and I've corrected it.
2. **A catalog that you joined to your stars by hand is replaced** by `mock-survey stars.csv -o joined.csv`, with exit 0. This is the open question in NOTES.md, and the ticket says that you make such files.
3. **Input that's cut off in a row's last cell, or just after a row, is surveyed as if it were whole.** Of 100 cut-off gzip files piped through `zcat`, 12 gave exit 0 and replaced the catalog with that of a part of the galaxy. A last luminosity of `1.5e-05` that's cut to `1.5e-0` catalogs a star that's too faint. Refusing a last line with no newline would catch most of these.
4. **Repeating a piped survey can be refused,** though the ticket says that each new catalog replaces the earlier one. `mock-survey stars.csv $K | mock-survey - $K -o d.csv` works once, and then exits with 2, though its stars never came from d.csv.
5. **A true value hides your column of the same name, with no warning.** If the file has a `height` column, `--keep height` gives |z|, and nothing can name the file's own. That goes for `magnitude`, `distance`, `l` and the rest.
6. **`-o c.csv > c.csv` loses the report,** with exit 0. So does sending standard output to the `--breakdown` file.

## 2027-01-08, a second review, of cd9284c
Two more bugs, each of which takes an unusual command. The code is the same as in the review above, so that one's findings still stand.

### What I tried
These all gave the right answers:
- 20,000 stars built backward from known sky positions, motions and magnitudes, for 100 observers, with the dust integrated numerically.
- The noise's mean, spread and kurtosis, and its correlation between readings, neighboring ids and two seeds, with ids in order, 2^35 apart and next to 2^64.
- 40 noisy surveys of shuffled stars with random limits, on one core and four, against an unlimited catalog that I cut down afterward.
- 20,000 numbers with a character or two changed, each among good ones, for the exact value or a refusal.
- A pipe that arrives in odd pieces, closed streams, odd paths and options, signals, and grid stars on `l` and `galactic_radius` edges.
- A 400 MB cell, 200 million blank lines, and 10 million rows that are quoted or have `nan`. None took over 2 s.

### Bugs
**1. A star file is replaced if it's written after the run starts.** This takes giving the stars and the output the same name, which is the slip that the refusal is there to catch.

    python3 demo/galaxy.py 20000 | tee n.csv | mock-survey - -o n.csv

- Right: exit 2, with the stars left in n.csv. Rule 7 says that no run overwrites your stars, and README.md says that a file is replaced "never if it has a star file's header". These stars aren't unpacked or converted, so none of the exceptions in NOTES.md fits.
- Seen: exit 0, and n.csv is a catalog of 3,163 rows, in three tries out of three. The 20,000 stars are gone.
- `--breakdown n.csv` does the same. An unrelated star file that's copied to `-o`'s name during a survey is lost too.

**2. A star file can change during the survey without failing it, if it's on standard input and a line has been read from it first.** That's one way to skip a title above the header.

    mk() { { echo Title; echo x,y,z,vx,vy,vz,luminosity; yes -- -8,0.5,0,1,2,3,$1 | head -1000000; } > g.csv; }
    mk 1
    { read -r title; mock-survey -; } < g.csv | { sleep 1; mk 3; wc -l; }

- Right: exit 2, as with a plain `mock-survey - < FILE`. NOTES.md says "A run fails if the star file's size or time changes while it's being surveyed."
- Seen: exit 0, and a mix of the two galaxies. The average luminosity is 2.5041, though every star has 1 in the first and 3 in the second.
- With `-o`, a file of 30 million stars that was cut to 20 million during the run gave exit 0 and replaced the catalog. `mock-survey - <> FILE` misses changes too.

### For the owner to decide
I saw each of these. stars.csv is the demo's first 300,000 stars.

1. **A stretch of zero bytes, as a crash or an unfinished download can leave, may pass as one cell of an ignored column.** The stars that it covers are lost with exit 0. NOTES.md says that a damaged row stops the run, but unnamed columns are meant to be ignored.
   - With the columns `id,population,x,…`, zeroing 1 MB passed at 3 of 200 places. At 33 × 64 KB, the report had 286,369 stars, and id 28264 was cataloged with another star's position.
   - With an ignored last column, zeroing the rest of the file passed at 20 of 100 places.
2. **Stars that share an id share their noise, with no warning.** NOTES.md says so, but any column named `id` is taken, even one that numbers a galaxy or a parent particle. With every id 0, the noise is one offset for the whole catalog. Its mean parallax is 0.37, 0.08, 0.34 and 0.20 mas for seeds 0 to 3, and is 0.21 for each of them without that column.
3. **Commenting a star out with `#` doesn't remove it if the first column is ignored.** Under `name,x,y,z,vx,vy,vz,luminosity`, the row `#Sun,-8,0,0,1,2,3,1` is cataloged.
4. **A Sun that was saved in single precision isn't at the observer, and swamps the averages.** Adding `-8.19999981,0,0.02,0,230,0,1` to stars.csv turns the proper motion's bias from -6.8% to +486.2%.
5. **`--average l` doesn't wrap around.** With `--longitudes 350 10`, the cataloged stars average 180.0970, which is opposite the field.
6. **`-o /dev/null --by l 1 --breakdown /dev/null` is refused.** NOTES.md reads as if any device may take both, but that's only so through standard output.
