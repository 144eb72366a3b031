#!/usr/bin/env python3
"""Breaks two million stars down into the most bins there can be, and compares with a plain model."""
import bisect
import collections
import itertools
import math
import os
import random

from helpers import run

DISTINCT, COPIES = 50_000, 40
FATES = ("cataloged", "at_observer", "outside_field", "too_bright", "too_faint", "hidden_by_dust")
OPTIONS = "--observer -8 0 0 --dust 0 --position-error 0 --magnitude-error 0 --bright-limit 14 --latitudes -3 90".split()

rng = random.Random(3)
stars = [
    (*(rng.gauss(0, spread) for spread in (5, 5, 0.4)), 10 ** rng.gauss(0, 1), age, feh)
    for age, feh in ((round(rng.uniform(0, 14), 2), rng.gauss(0, 1e6)) for _ in range(DISTINCT))
]
stars[::1000] = [(-8, 0, 0, *star[3:]) for star in stars[::1000]]
stars[::7] = [(*star[:4], None, star[5]) for star in stars[::7]]
stars[::5] = [(*star[:5], None) for star in stars[::5]]
body = "".join(
    "%r,%r,%r,1,2,3,%r," % star[:4]
    + ",".join(rng.choice(("", "nan")) if value is None else repr(value) for value in star[4:])
    + "\n"
    for star in stars
)
text = ("x,y,z,vx,vy,vz,luminosity,age,feh\n" + body * COPIES).encode()
with open("stars.csv", "wb") as file:
    file.write(text)


def model(x, y, z, luminosity):
    """Returns a star's fate and its longitude."""
    distance = math.hypot(x + 8, y, z)
    if distance == 0:
        return "at_observer", None
    l, b = math.degrees(math.atan2(y, x + 8)) % 360, math.degrees(math.asin(z / distance))
    magnitude = 4.83 - 2.5 * math.log10(luminosity) + 5 * math.log10(distance * 100)
    if b < -3:
        return "outside_field", l
    return "too_bright" if magnitude < 14 else "too_faint" if magnitude > 20 else "cataloged", l


def bounds(edges):
    return [*zip(["-inf", *edges], [*edges, "inf"]), ("", "")]


def bin_of(edges, value):
    return len(edges) + 1 if value is None else bisect.bisect_right(edges, value, key=float)


def check_ratio(cell, total, count):
    assert abs(float(cell) - total / count) < 6e-7 if count else cell == "", (cell, total, count)


longitudes, ages = ["%.1f" % (1.8 * i) for i in range(200)], ["%.2f" % (0.07 * i) for i in range(200)]
averages = ["--average", "feh", "--average", "age"]
asked = ["--by", "l", ",".join(longitudes), "--by", "age", ",".join(ages), *averages]
catalog, report = run("stars.csv", *OPTIONS, *asked)
figures, table = report.rsplit("\n\n", 1)

members = collections.defaultdict(list)
for *place, age, feh in stars:
    fate, l = model(*place)
    members[202 * bin_of(longitudes, l) + bin_of(ages, age)].append((fate, feh, age))

rows = [row.split(",") for row in table.splitlines()[1:]]
assert [tuple(row[:4]) for row in rows] == [a + b for a, b in itertools.product(bounds(longitudes), bounds(ages))]
for number, row in enumerate(rows):
    inside = members[number]
    counts = [len(inside), *(sum(star[0] == fate for star in inside) for fate in FATES)]
    assert row[4:11] == [str(count * COPIES) for count in counts], row
    in_field = [star for star in inside if star[0] not in ("at_observer", "outside_field")]
    visible = [star for star in inside if star[0] == "cataloged"]
    check_ratio(row[11], len(visible), len(in_field))
    for cell, (k, group) in zip(row[12:], itertools.product((1, 2), (inside, in_field, visible))):
        values = [star[k] for star in group if star[k] is not None]
        check_ratio(cell, math.fsum(values), len(values))

# Each count column adds up to the report's count.
for k, line in enumerate(figures.splitlines()[:7]):
    assert f"{sum(int(row[4 + k]) for row in rows):,}" in line.split(), line

# It's the same on one core and from a pipe, and it changes neither the catalog nor another figure.
assert run("-", *OPTIONS, *asked, cores=1, stdin=text) == (catalog, report)
assert run("stars.csv", *OPTIONS, *averages) == (catalog, figures + "\n")
plain_catalog, plain_report = run("stars.csv", *OPTIONS)
assert plain_catalog == catalog and plain_report.split() == figures.split()[:-10]
known = [star[5] for star in stars if star[5] is not None]
assert figures.split()[-10:-8] == ["feh", f"{math.fsum(known) / len(known):.4f}"], figures
