#!/usr/bin/env python3
"""Runs the built program on two million stars, which it has to cut into pieces for its cores."""
import math
import os
import random
import statistics

from helpers import run

DISTINCT, COPIES = 50_000, 40
EXACT = [f"--{name}-error=0" for name in ("position", "parallax", "magnitude", "motion", "velocity")]

rng = random.Random(2)
lines = [
    "%.6f,%.6f,%r,%.3f,%.3f,%.3e,%.6g\n"
    % (*(rng.gauss(0, spread) for spread in (5, 5, 0.4, 90, 90, 90)), 10 ** rng.gauss(-1, 1))
    for _ in range(DISTINCT)
]
text = ("# made for a test\nx,y,z,vx,vy,vz,luminosity\n" + "".join(lines) * COPIES).encode()
with open("stars.csv", "wb") as file:
    file.write(text)


def survey(*arguments, **how):
    """Returns the catalog's rows and the report's lines, once it's seen that they count every star."""
    catalog, printed = run(*arguments, **how)
    rows, report = catalog.splitlines()[1:], printed.splitlines()
    counts = [int(line.split()[-2].replace(",", "")) for line in report[1:7]]
    assert sum(counts) == DISTINCT * COPIES and counts[0] == len(rows), report
    return rows, report


def model(line):
    """Returns a star's readings with no noise, and its extinction, under the default options."""
    x, y, z, vx, vy, vz, luminosity = map(float, line.split(","))
    dx, dz, vx, vy, vz = x + 8.2, z - 0.02, vx - 11, vy - 245, vz - 7
    distance = math.hypot(dx, y, dz)
    l, b = math.atan2(y, dx), math.asin(dz / distance)
    column = lambda height: math.copysign(0.1 * (1 - math.exp(-abs(height) / 0.1)), height)
    extinction = distance * (column(z) - column(0.02)) / dz
    magnitude = 4.83 - 2.5 * math.log10(luminosity) + 5 * math.log10(distance * 100) + extinction
    east = vy * math.cos(l) - vx * math.sin(l)
    north = vz * math.cos(b) - (vx * math.cos(l) + vy * math.sin(l)) * math.sin(b)
    motions = [speed / (4.740470463533 * distance) for speed in (east, north)]
    radial = (dx * vx + y * vy + dz * vz) / distance
    return [math.degrees(l) % 360, math.degrees(b), 1 / distance, magnitude, *motions, radial], extinction


def cells(row):
    number, *readings = row.split(",")
    return int(number), [float(reading) for reading in readings]


# Without noise, the vector code gives the model's stars, numbers and bias.
truths, extinctions = zip(*map(model, lines))
visible = [i for i in range(DISTINCT) if truths[i][3] <= 20]
rows, report = survey("stars.csv", *EXACT)
assert [cells(row)[0] for row in rows] == [k * DISTINCT + i + 1 for k in range(COPIES) for i in visible]
for row, i in zip(rows[-len(visible) :], visible):
    for found, truth, places in zip(cells(row)[1], truths[i], (9, 9, 6, 4, 6, 6, 4)):
        assert abs(found - truth) < 0.6 * 10**-places, (row, truths[i])

hidden = sum(truth[3] - dust <= 20 < truth[3] for truth, dust in zip(truths, extinctions))
assert report[6].split()[-2] == f"{hidden * COPIES:,}", report
everyone = statistics.fmean(1 / truth[2] for truth in truths)
bias = statistics.fmean(1 / truths[i][2] for i in visible) - everyone
assert report[9].split()[2] == f"{everyone:.4f}" and report[9].split()[5] == f"{bias:+.4f}", report

# Noise is the same on one core and from a pipe, and a deeper survey keeps every row.
noisy = survey("stars.csv", "--seed=5")
assert survey("-", "--seed=5", cores=1, stdin=text) == noisy
assert set(noisy[0]) < set(survey("stars.csv", "--seed=5", "--faint-limit=20.5")[0])
assert set(noisy[0]).isdisjoint(survey("stars.csv", "--seed=6")[0])

# Well inside the limit, the noise has the sizes that the options give.
errors = [
    [found - truth for found, truth in zip(readings, truths[(number - 1) % DISTINCT])]
    for number, readings in map(cells, noisy[0])
    if truths[(number - 1) % DISTINCT][3] < 19.5
]
for k, size in enumerate((0.1 / 3.6e6, 0.1, 0.02, 0.1, 0.1, 1), start=1):
    assert abs(math.sqrt(statistics.fmean(error[k] ** 2 for error in errors)) / size - 1) < 0.02, k

# A bad line far into the file is named, and leaves no catalog.
_, message = run("-", "-o", "catalog.csv", stdin=text + b"1,2\n" + "".join(lines).encode() + b"3\n", exit_code=1)
assert f"line {DISTINCT * COPIES + 3}:" in message, message
assert os.listdir(".") == ["stars.csv"], os.listdir(".")

# A catalog that's long enough to be synced as it's written can go to a file, a pipe or a device.
catalog, report = run("stars.csv", "--faint-limit=60")
assert run("stars.csv", "--faint-limit=60", "-o", "/dev/stdout") == (catalog + report, "")
for out in ("/dev/null", "catalog.csv"):
    assert run("stars.csv", "--faint-limit=60", "-o", out) == (report, "")
with open("catalog.csv", newline="") as file:
    assert len(catalog) > 100 << 20 and file.read() == catalog

# A simulation's export gives the same catalog and report as it does with every cell in quotes,
# which has it read by the general code rather than in vector lanes.
os.remove("catalog.csv")
exported = [
    [
        str(rng.getrandbits(rng.randint(1, 64))),
        rng.choice(("disk", "bulge", "halo")),
        *(repr(rng.gauss(0, spread)) for spread in (5, 5, 0.4, 90, 90, 90)),
        repr(rng.random()),
        rng.choice(("%r", "%.16e", "%.8E")) % 10 ** rng.gauss(-1, 2),
    ]
    for _ in range(DISTINCT)
]
results = []
for quote in ("", '"'):
    body = "".join(",".join(quote + cell + quote for cell in row) + "\n" for row in exported)
    with open("stars.csv", "w") as file:
        file.write("id,part,x,y,z,vx,vy,vz,age,luminosity\n" + body * 4)
    results.append(run("stars.csv", "--faint-limit=60"))
assert results[0] == results[1]
assert results[0][0].count("\n") > 3 * DISTINCT
