#!/usr/bin/env python3
"""Checks that fit's report, residuals and parameters each arrive whole, wherever they're sent.

It runs the built program, $PROGRAM, since the simulated machine has no pipes or redirections.
"""
import itertools
import os
import subprocess
from pathlib import Path

EARLIER = b"from an earlier job\n"


def fit(residuals, out, source="few.csv", target=None, stdout=subprocess.PIPE, **options):
    """Leaves out --residuals if that's None."""
    files = [source, target or source, "--out", out]
    if residuals is not None:
        files += ["--residuals", residuals]
    command = [os.environ["PROGRAM"], "fit", *files, "--convention", "position-vector"]
    return subprocess.run(command, stdout=stdout, timeout=30, **options)


def outputs_of(stations):
    """Returns the report, the residuals and the parameters, from a run that keeps them apart."""
    report = fit("plain.csv", "plain.json", stations, check=True).stdout
    return report, Path("plain.csv").read_bytes(), Path("plain.json").read_bytes()


def redirected(residuals, out, mode, errors, target=None):
    """Runs with standard output in job.txt, which is opened in this mode. Standard error is
    "joined" to it as by 2>&1, or else opens the file that's named. Returns the exit code."""
    for path in "job.txt", "errors.txt":
        Path(path).write_bytes(EARLIER)
    with open("job.txt", mode) as job, job if errors == "joined" else open(errors, mode) as stderr:
        return fit(residuals, out, target=target, stdout=job, stderr=stderr).returncode


def check_streams():
    os.mkdir("links")
    os.symlink("/dev/stdout", "stdout_link")
    os.symlink("../stdout_link", "links/stdout")
    os.symlink("/proc/self/fd", "descriptors")
    os.symlink("/dev/stderr", "stderr_link")
    stdout_names = [
        *("/dev/stdout", "/dev//stdout", "/dev/../dev/stdout", os.path.relpath("/dev/stdout")),
        *("/dev/fd/1", "/proc/self/fd/1", "/proc/thread-self/fd/1"),
        *("stdout_link", "links/stdout", "descriptors/1"),
    ]
    names = stdout_names + ["/dev/stderr", "/dev/fd/2", "stderr_link"]
    for case in itertools.product(names, names, "wa", ["joined", "job.txt", "errors.txt"]):
        residuals, out, mode, errors = case
        start = EARLIER if mode == "a" else b""
        expected = {"job.txt": start + REPORT, "errors.txt": start}
        for name, text in (residuals, RESIDUALS), (out, PARAMETERS):
            expected["job.txt" if name in stdout_names or errors == "joined" else errors] += text
        assert redirected(*case) == 0, case
        for path in {"job.txt", errors} - {"joined"}:
            assert Path(path).read_bytes() == expected[path], case

    # Each name works when standard output is a pipe, too.
    for name in stdout_names:
        assert fit(name, name, check=True).stdout == REPORT + RESIDUALS + PARAMETERS, name


def check_other_descriptors():
    """Either output can go to a pipe that the shell has opened, as with >(command)."""
    for expected in RESIDUALS, PARAMETERS:
        reader, writer = os.pipe()
        name = f"/dev/fd/{writer}"
        outputs = (name, "plain.json") if expected == RESIDUALS else ("plain.csv", name)
        assert fit(*outputs, pass_fds=[writer], check=True).stdout == REPORT
        os.close(writer)
        with open(reader, "rb") as pipe:
            assert pipe.read() == expected


def check_report_file():
    os.link("job.txt", "job_twin")
    os.symlink("job.txt", "job_link")
    os.symlink("../job_link", "links/job")
    os.symlink(os.path.abspath("job.txt"), "links/1")
    os.symlink(".", "here")
    job_names = [
        *("job.txt", "./job.txt", "links/../job.txt", os.path.abspath("job.txt"), "here/job.txt"),
        *("/proc/self/cwd/job.txt", "job_twin", "job_link", "links/job", "links/1"),
    ]
    others = ["new", "/dev/stdout", "/dev/stderr", "/dev/null"]
    for name, other, mode in itertools.product(job_names, others + job_names[:1], "wa"):
        for case in (name, other, mode, "errors.txt"), (other, name, mode, "errors.txt"):
            assert redirected(*case) == 2, case
            start = EARLIER if mode == "a" else b""
            assert Path("job.txt").read_bytes() == start and not os.path.exists("new"), case
            option = "--out" if case[1] in job_names else "--residuals"
            message = f"datumfit: {option} would replace the file that standard output goes to\n"
            assert Path("errors.txt").read_bytes() == start + message.encode(), case

    assert redirected(None, "job.txt", "w", "errors.txt") == 2
    assert Path("job.txt").read_bytes() == b""
    assert b"--out would replace the file that standard output" in Path("errors.txt").read_bytes()


def check_one_file():
    """Neither output replaces the other."""
    os.symlink("plain.json", "plain_link")
    result = fit("plain_link", "plain.json", stderr=subprocess.PIPE)
    assert result.returncode == 2 and b"name the same file" in result.stderr

    # This link leads to nothing until the residuals have been saved.
    os.symlink("later.csv", "later_link")
    result = fit("later.csv", "later_link", stderr=subprocess.PIPE)
    assert result.returncode == 3 and b"name the same file" in result.stderr
    assert Path("later.csv").read_bytes() == RESIDUALS

    # Here one of them gets to the file through a stream.
    for residuals, out in itertools.permutations(["errors.txt", "/dev/stderr"]):
        assert redirected(residuals, out, "w", "errors.txt") == 2

    # A device isn't replaced, whether or not the report goes to it too.
    assert redirected("/dev/null", "/dev/null", "w", "errors.txt") == 0
    assert fit("/dev/null", "/dev/null", stdout=subprocess.DEVNULL).returncode == 0


def check_warning():
    """The warning of a large rotation doesn't land on top of the report."""
    Path("turned.csv").write_text("id,x,y,z\nA,0,9,0\nB,0,0,9\nC,9,0,0\n")
    apart = fit("plain.csv", "plain.json", target="turned.csv", stderr=subprocess.PIPE)
    assert b"warning" in apart.stderr
    for errors in "joined", "job.txt":
        assert redirected("plain.csv", "plain.json", "w", errors, target="turned.csv") == 0
        assert Path("job.txt").read_bytes() == apart.stdout + apart.stderr, errors


def give_way():
    """On a shared core, this lets a pipe's reader run as soon as the pipe is closed."""
    os.sched_setscheduler(0, os.SCHED_IDLE, os.sched_param(0))


def through_pipes(residuals, out, pipes, stations):
    """Returns what `cat` gets. It leaves each pipe as soon as that has no writer."""
    with open("got", "wb") as got, subprocess.Popen(["cat", *pipes], stdout=got) as reader:
        try:
            assert fit(residuals, out, stations, preexec_fn=give_way).returncode == 0
            reader.wait(timeout=30)
        finally:
            reader.kill()
    return Path("got").read_bytes()


def check_pipes():
    os.sched_setaffinity(0, [min(os.sched_getaffinity(0))])
    os.mkfifo("pipe")
    os.mkfifo("other_pipe")
    os.link("pipe", "pipe_twin")
    os.symlink("pipe", "pipe_link")
    names = ["pipe", os.path.abspath("pipe"), "pipe_twin", "pipe_link"]
    for residuals, out in itertools.product(names, names):
        assert through_pipes(residuals, out, ["pipe"], "few.csv") == RESIDUALS + PARAMETERS

    # These residuals are more than a pipe can hold.
    rows = (f"{'S' * 200}{i},{i % 100},{i % 37},0\n" for i in range(500))
    Path("many.csv").write_text("id,x,y,z\n" + "".join(rows))
    _, residuals, parameters = outputs_of("many.csv")
    for out, pipes in ("pipe_link", ["pipe"]), ("other_pipe", ["pipe", "other_pipe"]):
        assert through_pipes("pipe", out, pipes, "many.csv") == residuals + parameters


Path("few.csv").write_text("id,x,y,z\nA,9,0,0\nB,0,9,0\nC,0,0,9\n")
REPORT, RESIDUALS, PARAMETERS = outputs_of("few.csv")
check_streams()
check_other_descriptors()
check_report_file()
check_one_file()
check_warning()
check_pipes()
