# Mock Galaxy Survey

`mock-survey` shows how a simulated galaxy's stars would appear to an observer inside it. It turns each star into a sky position, a magnitude and a motion, dims it by a layer of dust, adds repeatable noise and applies a survey's limits. It writes the catalog, and reports why the other stars were missed and how that biases the catalog's averages. It can also break the survey down into bins, average your own columns, and keep them and the true values in the catalog.

## Try it

    stet build -o tmp/mock-survey
    python3 demo/galaxy.py 1000000 > tmp/stars.csv
    tmp/mock-survey tmp/stars.csv -o tmp/catalog.csv

It prints:

```text
Stars                        1,000,000
  cataloged                    156,779  15.68%
  missed: at the observer            0   0.00%
  missed: outside the field          0   0.00%
  missed: too bright                 0   0.00%
  missed: too faint            543,179  54.32%
  missed: hidden by dust       300,042  30.00%

True averages             all stars  cataloged    missed      bias
  distance (kpc)             9.4833     6.8486    9.9731   -2.6347   -27.8%
  height |z| (kpc)           0.4975     0.7613    0.4485   +0.2638   +53.0%
  luminosity (Suns)          7.1082    30.7627    2.7102  +23.6545  +332.8%
  apparent magnitude        24.1714    18.1866   25.2842   -5.9848
  extinction (mag)           3.8987     1.4813    4.3481   -2.4174   -62.0%
  proper motion (mas/yr)     6.3045     5.8827    6.3830   -0.4218    -6.7%
  radial velocity (km/s)    -9.2893    -8.3324   -9.4672   +0.9569
  relative speed (km/s)    304.1975   218.6303  320.1069  -85.5672   -28.1%
```

The bias is the cataloged stars' average minus that of all the stars. The averages are of true values, without noise, so the bias comes only from which stars are missing.

This is a deeper survey toward the bulge, from the other side of the galaxy and through more dust. `--help` lists all the options, with their units and defaults.

    tmp/mock-survey tmp/stars.csv -o tmp/bulge.csv --observer 8 0 0.1 --observer-velocity 0 -230 0 \
      --dust 1.8 --faint-limit 24 --longitudes 350 10 --latitudes -10 10 --seed 7

Without `-o`, the catalog goes to standard output and the report to standard error. `-` reads the stars from standard input. The exit code is 1 for a bad line, which is named, and 2 for a bad option or a file that can't be read or written.

On four x86-64 cores with AVX-512, 40 million stars take about this long, from a file that's in the system's cache to a catalog file. They need 6 to 12 MB of memory.

| Stars | Default limits | Toward the bulge | Nearly every star cataloged |
|-|-|-|-|
| The demo's short decimals (2.4 GB) | 0.5 s | 0.5 s | 1.1 s |
| An export with ids and 17 digits (7 GB) | 0.8 s | 0.8 s | 1.5 s |

## The stars
The input is CSV with a header. Columns can come in any order, and others are ignored unless you name them.

| Column | Meaning |
|-|-|
| `x`, `y`, `z` | Position in kpc. The galaxy's center is the origin, and its midplane is z = 0 |
| `vx`, `vy`, `vz` | Velocity in km/s |
| `luminosity` | In Suns, in the survey's band. The Sun's absolute magnitude is 4.83 |
| `id` (optional) | The star's number. Without it, that's its line, counting from 1 below the header |

Give the stars ids if you'll reorder them or survey a part, and want each to keep its noise.

A zero byte, such as a crash can leave, makes a bad line wherever it is, even in an ignored column or a comment.

## The catalog
The columns are `id`, `l` and `b` (degrees), `parallax` (mas), `magnitude`, `pm_l` and `pm_b` (mas/yr, with cos b included in `pm_l`) and `radial_velocity` (km/s, positive away). The rows are in the input's order. Longitude 0 points at the galaxy's axis, and grows counterclockwise as seen from +z, which is latitude 90. The default observer is about where the Sun is.

The dust's density falls off as exp(-|z| / height), and is integrated exactly along each line of sight. The noise is Gaussian, and its sizes are the same for every star. The limits apply to the noisy values, and include their ends. A missed star counts under the first of these reasons that fits:

1. **At the observer:** it has no place on the sky.
2. **Outside the field** of `--longitudes` and `--latitudes`.
3. **Too bright** for `--bright-limit`.
4. **Too faint** for `--faint-limit`, even without the dust.
5. **Hidden by dust:** it would have been bright enough without it.

## Bins and averages
    tmp/mock-survey tmp/stars.csv -o tmp/catalog.csv --by distance 2,5,10 --average luminosity

The report now ends with a blank line and this breakdown. With `--breakdown FILE`, it goes to that file instead.

```text
distance_from,distance_to,stars,cataloged,at_observer,outside_field,too_bright,too_faint,hidden_by_dust,completeness,luminosity_all,luminosity_field,luminosity_cataloged
-inf,2,10109,8946,0,0,0,710,453,0.884954,8.252917,8.252917,9.322815
2,5,73687,35307,0,0,0,20061,18319,0.479148,6.803210,6.803210,13.832931
5,10,579573,96790,0,0,0,293598,189185,0.167002,7.069642,7.069642,33.009260
10,inf,336631,15736,0,0,0,228810,92085,0.046746,7.206995,7.206995,67.118353
,,0,0,0,0,0,0,0,,,,
```

A NAME is one of a star's true values: `distance`, `height` (|z|), `luminosity`, `magnitude` (apparent, with dust), `extinction`, `proper_motion`, `radial_velocity`, `speed` (relative), `l`, `b` or `galactic_radius` (from the galaxy's axis). Any other NAME is a column of the star file, such as `age`. There, an empty cell or `nan` means that the star lacks the value, and anything else has to be a number. Names ignore case, are printed as typed, and can't be given to one option twice.

- **`--by NAME EDGES`** takes 1 to 200 strictly rising numbers. The bins are below the first edge, from each edge up to the next, from the last on, and then the stars that lack the value. A star on an edge is in the bin that starts there. Give it twice for every pair of bins, with the first changing slowest.
- **`--average NAME`** may be repeated. It adds a row to the report's averages, unless they have that one already. In the breakdown, it's averaged over each bin's stars, those in the field and those cataloged, leaving out any that lack the value.
- **Completeness** is the cataloged stars divided by those in the field, which are the ones counted neither at the observer nor outside it. Like an average, it's empty if there's nothing to divide by.

A star on a `distance` or `speed` edge is in the bin that starts there, wherever the observer is, as long as a 64-bit float holds its offsets from the observer, their squares, their sum and the edge exactly. That's so on a grid of whole numbers, halves or quarters. Numbers such as 0.1, or the default observer's -8.2, are rounded as they're read. Then a star can fall on either side of an edge if it's nearer to it than about 1e-15 times the largest coordinate or velocity involved. The other values that are worked out, such as `l`, `b` and `radial_velocity`, can be rounded across an edge even on a grid.

On the machine above, 40 million stars with ages and metallicities take 0.7 s in a few bins, and 1.4 s and 30 MB in 200 by 200 bins of the sky with two averages. Spread over all 40,804 bins with 13 averages, they take 5 s and 95 MB.

## Keeping columns
    tmp/mock-survey tmp/stars.csv -o tmp/catalog.csv --keep distance --keep magnitude --keep z

Each `--keep NAME` adds a column to the end of the catalog, for any NAME that `--average` takes.

```text
id,l,b,parallax,magnitude,pm_l,pm_b,radial_velocity,distance,true_magnitude,z
4,351.546749378,3.052776444,0.104108,18.9224,-7.375597,-6.354155,284.4919,8.387726,18.919220,0.466695
```

- The heading is NAME as you typed it, with `true_` in front if it's one of the usual eight. Two names can't get the same heading, ignoring case.
- A column of the star file, including `luminosity`, is copied as it's written, without the spaces or quotes around it. Any other true value has six decimals. A star that lacks the value has an empty cell.
- A new catalog replaces the earlier one, whichever columns either kept. But one that keeps the positions, velocities and luminosity can itself be surveyed, and a run that reads it won't replace it. Down a pipe, it's only recognized if the headings are the same and the first row is one of its own, unchanged.

On the machine above, keeping two columns of 40 million stars adds about 0.2 s, and twelve add 1.3 s. With twelve and nearly every star cataloged, the 7.5 GB catalog takes 12 s and 22 MB, from a file or a pipe.

## Limits
You get no warning of any of these.

- Input that's cut off in its last cell, or just after a row, is surveyed as if it were whole, since a last line needs no newline.
- Stars that share an id are separate stars with the same noise.
- A true value hides a column of the same name. If your file has a `height` column, `--keep height` still gives |z|.
- `#` starts a comment only above the header. It doesn't comment a star out: that row is a bad line, or is surveyed if its first column is ignored. A header that starts with `#` is taken for a comment.
- A star very near the observer, such as a Sun that was saved in single precision, swamps the average proper motion.
- `--average l` doesn't wrap around at 360, so stars at 350 and 10 average 180.

## Your files
A catalog or breakdown file is replaced only once the new one is complete. A run exits with 2, and leaves the file alone, if:

- `-o` or `--breakdown` names the file that the stars are read from, or any file with a star file's header, unless `-o` finds an earlier catalog that kept those columns. If the header was zeroed, a row of stars in the first 16 MB is enough.
- The stars come from standard input or a pipe, and the file is neither empty nor an earlier catalog, for `-o`, or an earlier breakdown, for `--breakdown`.
- The report's stream leads to a file that the run would replace, as in `-o f > f`. Devices and `> f 2>&1` are fine.
- Standard output or standard error leads to a star file. If it's standard error, not even the refusal is written.

Each file is checked before the survey, and again just before it's replaced. These limits remain:

- The last check and the replacement are two steps, usually milliseconds apart. Stars that are saved between them are lost, and so are any that a program with the old file still open writes later, as `tee >(gzip > n.gz)` may.
- A refusal ends the pipe, so a `tee` that feeds it may not save all of its stars.
- An earlier catalog is replaced even if the piped stars were cut from it, and so is a file in that exact form that you joined by hand.
- When you name the star file, other stars that are packed or converted aren't recognized, so `stars.csv -o stars.gz` replaces them.
- Behind `>>` or `2>>`, only the file that the run itself reads is always recognized. Any other has to have a star file's header, which doesn't start like a catalog's. Stars that are saved there during the survey are spared the report, but not a catalog that's being printed.
- The shell empties the file of a `> stars.csv` before the run starts.
- `> f 2> f` is allowed, though it writes the report over the start of the catalog. Use `> f 2>&1` instead.

## What's proved
The proofs are about numbers that have been read, and not yet written. Turning text into numbers and back is only tested, and so is the astronomy: a "true value" here is whatever the program's formulas give, rounding included.

These hold for every star, even one that's so clearly missed that the program saves time by not measuring it:

- A star is cataloged exactly when its measurements are within the limits. Otherwise it's given the first reason that's true of them. A star counts as "at the observer" when its magnitude can't be worked out, and it's only tested that this happens nowhere else.
- A fainter `--faint-limit` never removes a star, or changes what's measured of it.
- A star's noise depends only on its number, the seed and the errors' sizes that you asked for. Neither the other stars nor the limits change it.
- Dust never brightens a star, in truth or as it's measured.
- The values that go into the report's eight usual averages are each star's true ones, with no noise.

The input is cut into pieces, and each piece into blocks of up to 128 stars. In a run that succeeds:

- A file's pieces follow on from each other, and no cut splits a row, as long as nothing changes the file. That a change fails the run is only tested, and so is cutting a pipe or a small file, which Stet's library does.
- A piece's blocks follow on from each other too. Each has as many stars as its lines have rows, and is surveyed once.
- No piece has a zero byte. Refusing one in or above the header, and naming its line, are only tested.
- Each of a block's stars is counted once, under its fate (cataloged, or the reason it was missed), and the counts add up to the total. A row is made for each cataloged star, in order and from its own readings, and for no other.
- As many pieces are added to the output as were cut. Adding one writes its rows once, and adds its counts once.

These steps are proved one by one, as are those for a block below. Handing each one's result to the next is only tested. That includes gathering the rows that were made, and writing the pieces in the input's order.

In a breakdown:

- Every value belongs in exactly one bin, and is put in that one. A true value that's been rounded to just below an edge goes in the bin below.
- Each of a block's stars is counted once, in the row of its true values and under the same fate as in the report. No seed, error or limit changes its row.
- Over the whole run, each fate's column adds up to the report's count, and each row's fates add up to its stars.

With `--keep`:

- Each row gets kept cells once, from its own star's place in the block. That the right text was put in that place is only tested.
- Kept true values have no noise in them.
- What's kept doesn't change which of a block's stars get rows, or what's measured of them. Adding a row's kept cells changes none of its other cells, and no earlier row.

For your files:

- The catalog and the breakdown are the only files that are written.
- If `-o` names a regular file, it's replaced by a new copy, and never written in place.
- The survey doesn't start until `-o`'s file has passed a check, and the breakdown isn't written until `--breakdown`'s has. In a run that succeeds, both pass it again after the survey. That this comes before they're replaced is only tested.
- That check refuses the star file that you named. It also refuses any file in which a star file's header was found, unless it's `-o`'s and was recognized as an earlier catalog.
- If the stars come from `-`, or were found to come from a pipe, it refuses any file that was found to have something to lose, unless that was recognized as an earlier catalog, for `-o`, or an earlier breakdown, for `--breakdown`. All this finding and recognizing is only tested.

**Where the proofs stop.** The prover can't see into `exp`, `ln`, `sin`, `cos` or `atan2`, so the code enforces three facts about their results on every call. Noise is capped at 6.7 errors, a measured position is held to a patch of sky around the true one that allows for that much noise, and the dust's density and column can't be negative. The rules above hold whatever those functions return. That enforcing these never changes a value is only tested.

## What's only tested
- The astronomy: the formulas for positions, motions, magnitudes and dust, which the claims share with the code. These are compared with known values and with two plain models, one of them in Python and on two million stars.
- That the cap and the patch change nothing. The tests use stars with the largest noise there is, 6.66 errors, and put each limit exactly where they land. They also close in on the poles and on longitude 0.
- That the noise is Gaussian and independent, and that the catalog and the line numbers are the same on one core or several, from a file or a pipe.
- Reading the options, the header, and each row's cells and number into its star. The text of the catalog's rows, adding up the averages, and the report. The vector code that reads and writes numbers is compared with the general code, which handles the unusual ones.
- Reading names, edges and named columns, and the breakdown's labels, completeness, averages and text. These are compared with the two plain models too, with up to 40,804 bins.
- That asking for bins or averages changes neither the catalog nor the report's other figures. The claims about each star's fate and row hold whatever is asked, but they start after its cells have been read.
- Copying a kept cell's text to its star's place in the block, writing a true value with six decimals, and the kept headings. The cells are compared with the two plain models. The first eight cells, the report and the breakdown are compared with those of a run that keeps nothing.
- That a kill, a power cut or a failing disk leaves the old catalog or breakdown file, or the whole new one.
- That a breakdown file is recognized as the catalog's under another name.
- That the search finds a star file's header, or what damage has left of the file, and that a pipe, an earlier breakdown, an earlier catalog and a pipe that comes from it are recognized.
- That a run is refused if it would write to the file behind standard input, add to a star file through a standard stream, or replace the file that takes its report.
- That a distance or a speed is exact where a float can hold it, as described above.
