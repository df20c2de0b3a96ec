#!/usr/bin/env python3
"""Checks that fit's report, residuals and parameters each arrive whole, wherever they're sent.

It runs the built program, $PROGRAM, since the simulated machine has no pipes or redirections.
"""
import itertools
import os
import subprocess
from pathlib import Path


def fit(residuals, out, stations="few.csv", stdout=subprocess.PIPE, **options):
    files = (stations, stations, "--residuals", residuals, "--out", out)
    command = [os.environ["PROGRAM"], "fit", *files, "--convention", "position-vector"]
    return subprocess.run(command, stdout=stdout, timeout=30, **options)


def outputs_of(stations):
    """Returns the report, the residuals and the parameters, from a run that keeps them apart."""
    report = fit("plain.csv", "plain.json", stations).stdout
    return report, Path("plain.csv").read_bytes(), Path("plain.json").read_bytes()


def give_way():
    """On a shared core, this lets a pipe's reader run as soon as the pipe is closed."""
    os.sched_setscheduler(0, os.SCHED_IDLE, os.sched_param(0))


def through_pipes(residuals, out, pipes, stations):
    """Returns what `cat` gets. It leaves each pipe as soon as that has no writer."""
    with open("got", "wb") as got, subprocess.Popen(["cat", *pipes], stdout=got) as reader:
        try:
            assert fit(residuals, out, stations, preexec_fn=give_way).returncode == 0
            reader.wait(timeout=30)
        finally:
            reader.kill()
    return Path("got").read_bytes()


def check_pipes():
    os.sched_setaffinity(0, [min(os.sched_getaffinity(0))])
    os.mkfifo("pipe")
    os.mkfifo("other_pipe")
    os.link("pipe", "pipe_twin")
    os.symlink("pipe", "pipe_link")
    names = ["pipe", os.path.abspath("pipe"), "pipe_twin", "pipe_link"]
    for residuals, out in itertools.product(names, names):
        assert through_pipes(residuals, out, ["pipe"], "few.csv") == RESIDUALS + PARAMETERS

    # These residuals are more than a pipe can hold.
    rows = (f"{'S' * 200}{i},{i % 100},{i % 37},0\n" for i in range(500))
    Path("many.csv").write_text("id,x,y,z\n" + "".join(rows))
    _, residuals, parameters = outputs_of("many.csv")
    for out, pipes in ("pipe_link", ["pipe"]), ("other_pipe", ["pipe", "other_pipe"]):
        assert through_pipes("pipe", out, pipes, "many.csv") == residuals + parameters


Path("few.csv").write_text("id,x,y,z\nA,9,0,0\nB,0,9,0\nC,0,0,9\n")
REPORT, RESIDUALS, PARAMETERS = outputs_of("few.csv")
check_pipes()
