"""Prints a toy galaxy as CSV: python3 demo/galaxy.py COUNT

It has a rotating exponential disk, a bulge and a halo, and is the same on every run.
"""
import math
import random
import sys


def on_sphere(rng, radius):
    z, angle = rng.uniform(-1, 1), rng.uniform(0, math.tau)
    ring = radius * math.sqrt(1 - z * z)
    return ring * math.cos(angle), ring * math.sin(angle), radius * z


def star(rng):
    kind = rng.random()
    if kind < 0.8:
        radius, angle = rng.gammavariate(2, 2.6), rng.uniform(0, math.tau)
        height = rng.choice((-1, 1)) * rng.expovariate(1 / 0.3)
        position = radius * math.cos(angle), radius * math.sin(angle), height
        rotation = 230 * math.tanh(radius)
        flow, spread = (rotation * math.sin(angle), -rotation * math.cos(angle), 0), 30
    else:
        radius = rng.gammavariate(3, 0.4 if kind < 0.98 else 5)
        position, flow, spread = on_sphere(rng, radius), (0, 0, 0), 120
    velocity = (rng.gauss(mean, spread) for mean in flow)
    return (*position, *velocity, 10 ** rng.gauss(-0.3, 1))


if __name__ == "__main__":
    rng = random.Random(1)
    print("x,y,z,vx,vy,vz,luminosity")
    for _ in range(int(sys.argv[1])):
        print("%.6f,%.6f,%.6f,%.3f,%.3f,%.3f,%.6g" % star(rng))
