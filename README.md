# Mock Galaxy Survey

`mock-survey` is for comparing a simulated galaxy with real observations. It shows how the galaxy's stars would appear to an observer inside it, and which of them a telescope would miss.

You give it a CSV file of stars, with their positions, velocities and luminosities. It works out each star's place on the sky, brightness and motion, dims it by a layer of dust, and adds repeatable measurement noise. Then it writes a catalog of the stars that the telescope would see, and reports why the others were missed and how that biases the catalog's averages.

## Try it
You need Stet and Python 3. In this folder, these commands build the program, make a toy galaxy of a million stars, and survey it from about where the Sun is.

    stet build -o tmp/mock-survey
    python3 demo/galaxy.py 1000000 > tmp/stars.csv
    tmp/mock-survey tmp/stars.csv -o tmp/catalog.csv

The last one saves the catalog in tmp/catalog.csv, and prints this report.

```text
Stars                        1,000,000
  cataloged                    156,779  15.68%
  missed: at the observer            0   0.00%
  missed: outside the field          0   0.00%
  missed: too bright                 0   0.00%
  missed: too faint            543,179  54.32%
  missed: hidden by dust       300,042  30.00%

True averages             all stars  cataloged    missed      bias
  distance (kpc)             9.4833     6.8486    9.9731   -2.6347   -27.8%
  height |z| (kpc)           0.4975     0.7613    0.4485   +0.2638   +53.0%
  luminosity (Suns)          7.1082    30.7627    2.7102  +23.6545  +332.8%
  apparent magnitude        24.1714    18.1866   25.2842   -5.9848
  extinction (mag)           3.8987     1.4813    4.3481   -2.4174   -62.0%
  proper motion (mas/yr)     6.3045     5.8827    6.3830   -0.4218    -6.7%
  radial velocity (km/s)    -9.2893    -8.3324   -9.4672   +0.9569
  relative speed (km/s)    304.1975   218.6303  320.1069  -85.5672   -28.1%
```

The bias is the cataloged stars' average minus that of all the stars. The averages are of true values, without noise, so the bias comes only from which stars are missing.

This is a deeper survey toward the bulge, from the other side of the galaxy and through more dust. `--help` lists all the options, with their units and defaults.

    tmp/mock-survey tmp/stars.csv -o tmp/bulge.csv --observer 8 0 0.1 --observer-velocity 0 -230 0 \
      --dust 1.8 --faint-limit 24 --longitudes 350 10 --latitudes -10 10 --seed 7

Without `-o`, the catalog goes to standard output and the report to standard error. `-` reads the stars from standard input. The exit code is 1 for a bad line, which is named, and 2 for a bad option or a file that can't be read or written.

On four x86-64 cores with AVX-512, 40 million stars take about this long, from a file that's in the system's cache to a catalog file. They need 6 to 12 MB of memory.

| Stars | Default limits | Toward the bulge | Nearly every star cataloged |
|-|-|-|-|
| The demo's short decimals (2.4 GB) | 0.5 s | 0.5 s | 1.1 s |
| An export with ids and 17 digits (7 GB) | 0.8 s | 0.8 s | 1.5 s |

## The stars
The input is CSV with a header. Columns can come in any order, and others are ignored unless you name them.

| Column | Meaning |
|-|-|
| `x`, `y`, `z` | Position in kpc. The galaxy's center is the origin, and its midplane is z = 0 |
| `vx`, `vy`, `vz` | Velocity in km/s |
| `luminosity` | In Suns, in the survey's band. The Sun's absolute magnitude is 4.83 |
| `id` (optional) | The star's number. Without it, that's its line, counting from 1 below the header |

Give the stars ids if you'll reorder them or survey a part, and want each to keep its noise.

A zero byte, such as a crash can leave, makes a bad line wherever it is, even in an ignored column or a comment.

## The catalog
The columns are `id`, `l` and `b` (degrees), `parallax` (mas), `magnitude`, `pm_l` and `pm_b` (mas/yr, with cos b included in `pm_l`) and `radial_velocity` (km/s, positive away). The rows are in the input's order. Longitude 0 points at the galaxy's axis, and grows counterclockwise as seen from +z, which is latitude 90. The default observer is about where the Sun is.

The dust's density falls off as exp(-|z| / height), and is integrated exactly along each line of sight. The noise is Gaussian, and its sizes are the same for every star. The limits apply to the noisy values, and include their ends. A missed star counts under the first of these reasons that fits:

1. **At the observer:** it has no place on the sky.
2. **Outside the field** of `--longitudes` and `--latitudes`.
3. **Too bright** for `--bright-limit`.
4. **Too faint** for `--faint-limit`, even without the dust.
5. **Hidden by dust:** it would have been bright enough without it.

## Bins and averages
    tmp/mock-survey tmp/stars.csv -o tmp/catalog.csv --by distance 2,5,10 --average luminosity

The report now ends with a blank line and this breakdown. With `--breakdown FILE`, it goes to that file instead.

```text
distance_from,distance_to,stars,cataloged,at_observer,outside_field,too_bright,too_faint,hidden_by_dust,completeness,luminosity_all,luminosity_field,luminosity_cataloged
-inf,2,10109,8946,0,0,0,710,453,0.884954,8.252917,8.252917,9.322815
2,5,73687,35307,0,0,0,20061,18319,0.479148,6.803210,6.803210,13.832931
5,10,579573,96790,0,0,0,293598,189185,0.167002,7.069642,7.069642,33.009260
10,inf,336631,15736,0,0,0,228810,92085,0.046746,7.206995,7.206995,67.118353
,,0,0,0,0,0,0,0,,,,
```

A NAME is one of a star's true values: `distance`, `height` (|z|), `luminosity`, `magnitude` (apparent, with dust), `extinction`, `proper_motion`, `radial_velocity`, `speed` (relative), `l`, `b` or `galactic_radius` (from the galaxy's axis). Any other NAME is a column of the star file, such as `age`. There, an empty cell or `nan` means that the star lacks the value, and anything else has to be a number. Names ignore case, are printed as typed, and can't be given to one option twice.

- **`--by NAME EDGES`** takes 1 to 200 strictly rising numbers. The bins are below the first edge, from each edge up to the next, from the last on, and then the stars that lack the value. A star on an edge is in the bin that starts there. Give it twice for every pair of bins, with the first changing slowest.
- **`--average NAME`** may be repeated. It adds a row to the report's averages, unless they have that one already. In the breakdown, it's averaged over each bin's stars, those in the field and those cataloged, leaving out any that lack the value.
- **Completeness** is the cataloged stars divided by those in the field, which are the ones counted neither at the observer nor outside it. Like an average, it's empty if there's nothing to divide by.

A star on a `distance` or `speed` edge is in the bin that starts there, wherever the observer is, as long as a 64-bit float holds its offsets from the observer, their squares, their sum and the edge exactly. That's so on a grid of whole numbers, halves or quarters. Numbers such as 0.1, or the default observer's -8.2, are rounded as they're read. Then a star can fall on either side of an edge if it's nearer to it than about 1e-15 times the largest coordinate or velocity involved. The other values that are worked out, such as `l`, `b` and `radial_velocity`, can be rounded across an edge even on a grid.

On the machine above, 40 million stars with ages and metallicities take 0.7 s in a few bins, and 1.4 s and 30 MB in 200 by 200 bins of the sky with two averages. Spread over all 40,804 bins with 13 averages, they take 5 s and 95 MB.

## Keeping columns
    tmp/mock-survey tmp/stars.csv -o tmp/catalog.csv --keep distance --keep magnitude --keep z

Each `--keep NAME` adds a column to the end of the catalog, for any NAME that `--average` takes.

```text
id,l,b,parallax,magnitude,pm_l,pm_b,radial_velocity,distance,true_magnitude,z
4,351.546749378,3.052776444,0.104108,18.9224,-7.375597,-6.354155,284.4919,8.387726,18.919220,0.466695
```

- The heading is NAME as you typed it, with `true_` in front if it's one of the usual eight. Two names can't get the same heading, ignoring case.
- A column of the star file, including `luminosity`, is copied as it's written, without the spaces or quotes around it. Any other true value has six decimals. A star that lacks the value has an empty cell.
- A new catalog replaces the earlier one, whichever columns either kept. But one that keeps the positions, velocities and luminosity can itself be surveyed, and a run that reads it won't replace it. Down a pipe, it's only recognized if the headings are the same and the first row is one of its own, unchanged.

On the machine above, keeping two columns of 40 million stars adds about 0.2 s, and twelve add 1.3 s. With twelve and nearly every star cataloged, the 7.5 GB catalog takes 12 s and 22 MB, from a file or a pipe.

## Limits
You get no warning of any of these.

- Input that's cut off in its last cell, or just after a row, is surveyed as if it were whole, since a last line needs no newline.
- Stars that share an id are separate stars with the same noise.
- A true value hides a column of the same name. If your file has a `height` column, `--keep height` still gives |z|.
- `#` starts a comment only above the header. It doesn't comment a star out: that row is a bad line, or is surveyed if its first column is ignored. A header that starts with `#` is taken for a comment.
- A star very near the observer, such as a Sun that was saved in single precision, swamps the average proper motion.
- `--average l` doesn't wrap around at 360, so stars at 350 and 10 average 180.

## Your files
A catalog or breakdown file is replaced only once the new one is complete. A run exits with 2, and leaves the file alone, if:

- `-o` or `--breakdown` names the file that the stars are read from, or any file with a star file's header, unless `-o` finds an earlier catalog that kept those columns. If the header was zeroed, a row of stars in the first 16 MB is enough.
- The stars come from standard input or a pipe, and the file is neither empty nor an earlier catalog, for `-o`, or an earlier breakdown, for `--breakdown`.
- The report's stream leads to a file that the run would replace, as in `-o f > f`. Devices and `> f 2>&1` are fine.
- Standard output or standard error leads to a star file. If it's standard error, not even the refusal is written.

Each file is checked before the survey, and again just before it's replaced. These limits remain:

- The last check and the replacement are two steps, usually milliseconds apart. Stars that are saved between them are lost, and so are any that a program with the old file still open writes later, as `tee >(gzip > n.gz)` may.
- A refusal ends the pipe, so a `tee` that feeds it may not save all of its stars.
- An earlier catalog is replaced even if the piped stars were cut from it, and so is a file in that exact form that you joined by hand.
- When you name the star file, other stars that are packed or converted aren't recognized, so `stars.csv -o stars.gz` replaces them.
- Behind `>>` or `2>>`, only the file that the run itself reads is always recognized. Any other has to have a star file's header, which doesn't start like a catalog's. Stars that are saved there during the survey are spared the report, but not a catalog that's being printed.
- The shell empties the file of a `> stars.csv` before the run starts.
- `> f 2> f` is allowed, though it writes the report over the start of the catalog. Use `> f 2>&1` instead.

## What you can rely on
These rules are meant to hold always, within the limits above. What's *proved* has been checked by Stet for every possible input, and what's *only tested* has been tried on examples and on random inputs.

1. **Every star that you supply is either in the catalog or counted under exactly one reason for being missed, or else the run fails.** It's proved that as many stars are read as there are rows, that each star is counted once, and that the counts add up. It's also proved that a row is made for each cataloged star and no other, and that no row with a zero byte is accepted. That a pipe or a small file is read in full, that the rows reach the catalog in order, and that a run fails if its star file changes are only tested.
2. **A star's noise depends only on its number and the seed.** It's proved that, for the error sizes that you ask for, neither the other stars, their order nor the telescope's limits change it. That each star gets the right number, on any number of cores, and that the noise is Gaussian and independent are only tested.
3. **Making the telescope more sensitive never removes a star from your catalog.** It's proved that with a fainter `--faint-limit`, a cataloged star is still cataloged, with the same measurements.
4. **A star is cataloged exactly when what was measured of it is within the survey's limits. Otherwise it counts under the first reason that's true of it.** This is proved, with "at the observer" meaning that its magnitude can't be worked out. That this happens nowhere else is only tested.
5. **Positions, brightnesses and motions are what the observer would really see, and dust never brightens a star.** The part about dust is proved. The astronomy is only tested, against known values and separate, simple versions of the survey, on up to two million stars.
6. **The bias that you're shown comes from the missing stars alone.** It's proved that the values in the report's eight usual averages have no noise in them. Working out the averages and the bias is only tested, and so are the rows that `--average` adds.
7. **A run that fails never leaves a part of a catalog or of a breakdown under that file's name, and no run overwrites your stars or adds to them.** This is proved in part.
   - It's proved that the catalog and the breakdown are the only files that are written, and that an ordinary catalog file is replaced by a new copy, and never written in place.
   - It's proved that the catalog's file is checked before the survey, and the breakdown's before it's written. In a run that succeeds, both are checked again after the survey. The check refuses the star file that you named, and any file that it recognizes as stars, unless that's an earlier catalog for `-o`. With piped stars, it refuses any file in which it finds something to lose, apart from an earlier output of the same kind.
   - Recognizing files and pipes is only tested. So are the checks on standard input, output and error, that the last check comes before the file is replaced, and that a kill, a power cut or a failing disk leaves either the old file or the whole new one.
8. **Every star is in exactly one row of the breakdown, and each count column adds up to the report's count.** This is proved, and so is that the row is the one for the star's true values. The rows' labels, completeness and averages are only tested.
9. **No noise or limit changes which bin a star is in.** This is proved.
10. **Asking for bins or averages never changes the catalog or the report's other figures.** This is only tested, by comparing runs with and without them.
11. **Each kept cell belongs to the star in whose row it stands, and has no noise in it.** It's proved that kept true values have no noise, and that each row gets the cells that were set aside for its own star. That the right text was set aside is only tested.
12. **Keeping columns never changes which stars are cataloged, their first eight cells, the report or the breakdown.** It's proved that the same stars are cataloged with the same measurements, and that adding the kept cells changes no other cell. The rest is only tested, by comparing runs.
13. **A run that succeeds has given you its report.** It's proved that the report was written without an error. That the run doesn't replace the file that takes it is only tested.

### Where all the proofs stop
- **They cover the program's steps one at a time.** That each step hands the right result to the next is mostly only tested, by running the whole program.
- **They're about numbers, and not text.** Reading the options, the header and the numbers, naming a bad line, and writing numbers out are only tested.
- **They take the astronomy as given.** A "true value" is whatever the program's formulas give, rounding included. That distances and speeds are exact on a grid is only tested.
- **They rely on three bounds that the program enforces on every star,** because the prover can't see into functions such as `exp` and `sin`. Noise is capped at 6.7 times the error, a measured position is held as near to the true one as that much noise allows, and the amount of dust can't be negative. That enforcing these never changes a value is only tested, with the largest noise there is, near the poles and near longitude 0.

To check all this yourself, run `stet prove --thorough`, and then `stet test --thorough --scripts`.
