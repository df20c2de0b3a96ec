#!/usr/bin/env python3
"""Compares the built program, $PROGRAM, with a fit by another method, on small and large files.

The reference is the textbook one: linear least squares for the small-angle formula, in exact
arithmetic. The rotations here are about 1", where the two formulas agree to 0.1 mm.
"""
import json
import math
import random
from fractions import Fraction

from helpers import run, write_stations

RADIANS_PER_MICROARCSECOND = math.pi / 648e9


def design(x, y, z):
    """The position-vector equations for target - source, in tx, ty, tz, rx, ry, rz and scale."""
    return [(1, 0, 0, 0, z, -y, x), (0, 1, 0, -z, 0, x, y), (0, 0, 1, y, -x, 0, z)]


def moved(position, parameters):
    changes = (sum(a * b for a, b in zip(row, parameters)) for row in design(*position))
    return [value + change for value, change in zip(position, changes)]


def reference_fit(source, target):
    normal = [[0] * 8 for _ in range(7)]
    for name, position in source.items():
        for row, before, after in zip(design(*position), position, target[name]):
            for i, weight in enumerate(row):
                if weight:
                    normal[i] = [a + weight * b for a, b in zip(normal[i], (*row, after - before))]
    for i in range(7):
        normal[i] = [Fraction(value) / normal[i][i] for value in normal[i]]
        for j in range(7):
            if j != i:
                normal[j] = [a - normal[j][i] * b for a, b in zip(normal[j], normal[i])]
    return [float(row[7]) for row in normal]


def in_metres(stations):
    return {name: [value / 1000 for value in position] for name, position in stations.items()}


def check(count):
    # Positions are in whole millimetres, so the reference's sums are exact.
    rng = random.Random(count)
    rotation = [angle * RADIANS_PER_MICROARCSECOND for angle in (150200, -247000, 842100)]
    truth = [446448, -125157, 542060, *rotation, -20489e-9]
    centre = (3790644900, -110149210, 5111482970)
    source = {f"S{i}": [c + rng.randint(-10**8, 10**8) for c in centre] for i in range(count)}
    target = {
        name: [round(value + rng.gauss(0, 20)) for value in moved(source[name], truth)]
        for name in reversed(source)
    }
    write_stations("source.csv", in_metres({**source, "lost": (1, 2, 3)}))
    write_stations("target.csv", in_metres({"new": (4, 5, 6), **target}))
    expected = reference_fit(source, target)

    for convention, sign in (("position-vector", 1), ("coordinate-frame", -1)):
        report = run("fit", "source.csv", "target.csv", "--convention", convention, "-o", "p.json")
        assert "source file: 1\n  lost\n" in report and "target file: 1\n  new\n" in report
        with open("p.json") as file:
            record = json.load(file)
        assert abs(record["scale_ppb"] - expected[6] * 1e9) < 0.52, (record, expected)
        for name, radians in zip(("rx_uas", "ry_uas", "rz_uas"), expected[3:6]):
            # The linear equations solve for the angle times the scale factor.
            angle = sign * radians / (1 + expected[6]) / RADIANS_PER_MICROARCSECOND
            assert abs(record[name] - angle) < 2, (record, name, angle)

        applied = [line.split(",") for line in run("apply", "p.json", "source.csv").splitlines()]
        residuals = [line.split() for line in report.splitlines() if line.split(" ")[0] in source]
        assert len(applied) == count + 2 and len(residuals) == count
        for (name, *cells), residual in zip(applied[1:], residuals):
            position = [float(cell) * 1000 for cell in cells]
            # Half a part per billion of the network's size is 0.1 mm more.
            assert math.dist(position, moved(source[name], expected)) < 0.2, name
            miss = [(after - value) / 1000 for after, value in zip(target[name], position)]
            assert residual[0] == name
            assert all(abs(float(a) - b) < 0.000051 for a, b in zip(residual[1:4], miss)), name
            assert (residual[-1] == "OUTLIER") == (float(residual[4]) > 0.05), name


for count in (3, 4, 25, 100_000):
    check(count)
