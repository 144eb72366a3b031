#!/usr/bin/env python3
"""Keeps columns of two million stars, and compares with joining the catalog to the stars by hand."""
import math
import os
import random

from helpers import run

DISTINCT, COPIES = 50_000, 40
COLUMNS = "x,y,z,vx,vy,vz,luminosity,parent"
KEEP = [f"--keep={name}" for name in (*COLUMNS.split(","), "distance", "l")]

rng = random.Random(4)
stars = [
    [
        *(rng.choice(("%r", "%.3f", "%.30e")) % rng.gauss(0, spread) for spread in (5, 5, 0.4, 90, 90, 90)),
        "%.6E" % 10 ** rng.gauss(-1, 1),
        rng.choice(("", "nan", str(rng.getrandbits(64)))),
    ]
    for _ in range(DISTINCT)
]
wrappings = ("%s",) * 30 + (" %s ", '"%s"')
body = "".join(",".join(rng.choice(wrappings) % cell for cell in star) + "\n" for star in stars)
text = (COLUMNS + "\n" + body * COPIES).encode()
with open("stars.csv", "wb") as file:
    file.write(text)


def survey(*arguments, **how):
    """Returns the catalog, which replaces the last one, and the report with its breakdown."""
    report, _ = run(*arguments, *"-o catalog.csv --by distance 5,10 --average vx".split(), **how)
    with open("catalog.csv") as file:
        return file.read().splitlines(), report


# Under the first limit a few of a block's stars are measured, and under the second all of them.
for limit, least in (("--faint-limit=20", 50_000), ("--faint-limit=29", 1_500_000)):
    rows, report = survey("stars.csv", limit, *KEEP)
    assert survey("-", limit, *KEEP, cores=1, stdin=text) == (rows, report)
    plain_rows, plain_report = survey("stars.csv", limit)
    assert report == plain_report and len(rows) == len(plain_rows) > least
    assert rows[0] == f"{plain_rows[0]},{COLUMNS},distance,true_l"
    for row, plain in zip(rows[1:], plain_rows[1:]):
        star = stars[(int(plain[: plain.index(",")]) - 1) % DISTINCT]
        copied, distance, l = row.rsplit(",", 2)
        assert copied == ",".join([plain, *star]).removesuffix("nan"), row
        x, y, z = float(star[0]) + 8.2, float(star[1]), float(star[2]) - 0.02
        for cell, truth in ((distance, math.hypot(x, y, z)), (l, math.degrees(math.atan2(y, x)) % 360)):
            assert cell[-7] == "." and abs(float(cell) - truth) < 5.1e-7, row
