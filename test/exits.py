#!/usr/bin/env python3
"""Tries the ways that a watch can end other than by a conversion finishing."""
import os
import signal
import subprocess
import sys
import tempfile
import time

sys.dont_write_bytecode = True
from helpers import (
    ALONE, ENDED, MB, REELS, SILENCE, TELL_ID, check_refused, command_for, converter, loop,
    reports_on, run_tests, sparse_file
)

# A third of the way through a 40 MB input, the converter does something, and then goes on.
PARTWAY = """
source, output = open("a.wav", "rb", 0), open("a.flac", "wb", 0)
pump(source, [output], until=14 * MB)
{}
pump(source, [output])
"""


def converting(partway="pass"):
    return loop(ALONE, sizes=[40], stepped=True, run=PARTWAY.format(partway))


def watch_converter(pid, code, *options):
    return reports_on(pid, code, *options, interval="30ms", prefix=TELL_ID)


def interrupted(number, *options):
    """Returns the verdict of each report that was printed."""
    signal.signal(signal.SIGINT, signal.SIG_DFL)  # The watcher would inherit its being ignored.
    with converting(f'os.kill(int(os.readlink("watcher")), {number:d}); IS_STEPPED = False') as pid:
        reports, closing = watch_converter(pid, -number, *options)
        os.waitid(os.P_PID, pid, os.WEXITED | os.WNOWAIT)
    assert closing is None and os.path.getsize("a.flac") == 20 * MB, closing
    return [report.partition(":")[0] for report in reports]


def test_a_watch_that_is_interrupted():
    for number in (signal.SIGINT, signal.SIGTERM):
        assert interrupted(number)[-1] == "FITS"
        assert interrupted(number, "--quiet", "--drive-limit", "100MB") == []
        assert interrupted(number, "--quiet", "--drive-limit", "15MB") == ["WON'T FIT"]


def test_a_converter_that_is_killed_keeps_its_last_forecast():
    kill = "os.kill(os.getpid(), signal.SIGKILL)"
    with converting(kill) as pid:
        reports, closing = watch_converter(pid, 0)
    assert any(report.startswith("FITS") for report in reports), reports
    assert closing.endswith(ENDED + "FITS") and os.path.getsize("a.flac") == 7 * MB, closing

    with converting(kill) as pid:
        assert watch_converter(pid, 0, "--quiet") == SILENCE


def test_a_report_that_cannot_be_written():
    def watch_to_a_full_drive(*options):
        with converting() as pid, open("/dev/full", "w") as full:
            command = [*TELL_ID, *command_for(pid, "--interval", "30ms", *options)]
            run = subprocess.run(command, stdout=full, stderr=subprocess.PIPE, timeout=50)
        return run.returncode, run.stderr.decode()

    code, error = watch_to_a_full_drive()
    assert code == 101 and "couldn't write its standard output" in error, (code, error)
    assert watch_to_a_full_drive("--quiet") == (0, "")


def test_inputs_that_are_too_large_to_add_up():
    """Only tmpfs allows such a file."""
    with tempfile.TemporaryDirectory(dir="/dev/shm") as folder:
        a, b = (sparse_file(f"{folder}/{name}", 5 * 10**18) for name in REELS[:2])
        with converter(lambda: time.sleep(60)) as pid:
            for options in (["--batch", a, b], ["--input", a, "--input", b]):
                check_refused("the files are too large to add up", pid, *options)


run_tests(globals())
