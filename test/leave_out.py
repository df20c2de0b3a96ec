#!/usr/bin/env python3
"""Runs --check and --reject in the built program, $PROGRAM, on small and large files.

Each result is compared with a plain fit of files from which the stations were deleted, and each
residual with what `apply` gives. The file that --residuals saves is compared with the report.
"""
import math
import random
import time

from helpers import run, write_stations


def fit(source, target, deleted, options):
    """Returns the report's paragraphs, the parameter file and the time that the run took."""
    for path, stations in ("source.csv", source), ("target.csv", target):
        write_stations(path, {name: stations[name] for name in stations if name not in deleted})
    start = time.monotonic()
    files = ("source.csv", "target.csv", "--out", "p.json")
    report = run("fit", *files, "--convention", "coordinate-frame", *options)
    seconds = time.monotonic() - start
    with open("p.json", "rb") as file:
        return report.rstrip("\n").split("\n\n"), file.read(), seconds


def rows(paragraph):
    return [line.split() for line in paragraph.splitlines() if line.startswith("S")]


def as_csv(tables):
    lines = ["id,use,dx,dy,dz,length,outlier"]
    for use, paragraph in tables.items():
        for name, *cells in rows(paragraph):
            lines.append(",".join([name, use, *cells[:4], "yes" if "OUTLIER" in cells else "no"]))
    return "".join(line + "\n" for line in lines).encode()


def check(count, blunder_count, check_count):
    rng = random.Random(count)
    centre = (3790644.9, -110149.21, 5111482.97)
    source = {f"S{i}": [round(c + rng.uniform(-5e4, 5e4), 3) for c in centre] for i in range(count)}
    target = {
        name: [round(value * 1.00002 + 400 + rng.uniform(-0.01, 0.01), 3) for value in source[name]]
        for name in reversed(source)
    }
    chosen = rng.sample(list(source), blunder_count + check_count)
    blunders, checks = chosen[:blunder_count], chosen[blunder_count:]
    for name in blunders + checks[:1]:
        target[name][rng.randrange(3)] += rng.choice((-3, -2, -1, 1, 2, 3))

    options = ["--reject", *(f"--check={name}" for name in checks)]
    report, written, seconds = fit(source, target, (), options)
    assert seconds < 10, f"{count} stations took {seconds} s"
    _, parameters, fitted, summary, rejected, checked = report
    assert sorted(row[0] for row in rows(rejected)) == sorted(blunders)
    assert [row[0] for row in rows(checked)] == sorted(checks, key=lambda name: int(name[1:]))
    assert "OUTLIER" not in fitted

    listed = rows(fitted) + rows(rejected) + rows(checked)
    assert sorted(row[0] for row in listed) == sorted(source)
    applied = [line.split(",") for line in run("apply", "p.json", "source.csv").splitlines()[1:]]
    miss = {name: [a - float(b) for a, b in zip(target[name], cells)] for name, *cells in applied}
    for name, *cells in listed:
        expected = [*miss[name], math.hypot(*miss[name])]
        assert all(abs(float(a) - b) < 0.000052 for a, b in zip(cells, expected)), name
        assert (cells[-1] == "OUTLIER") == (float(cells[3]) > 0.05), name
    rms = math.sqrt(sum(math.hypot(*miss[name]) ** 2 for name in checks) / check_count)
    assert abs(float(checked.split()[-2]) - rms) < 0.000052

    assert fit(source, target, (), [*options, "--residuals", "r.csv"])[:2] == (report, written)
    with open("r.csv", "rb") as file:
        assert file.read() == as_csv({"fit": fitted, "rejected": rejected, "check": checked})

    plain_report, plain_written, _ = fit(source, target, set(chosen), ())
    assert written == plain_written
    assert [parameters, fitted, summary] == plain_report[1:]


check(9, blunder_count=1, check_count=1)
check(40, blunder_count=8, check_count=5)
check(1003, blunder_count=10, check_count=3)
check(50_000, blunder_count=0, check_count=10_000)
