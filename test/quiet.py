#!/usr/bin/env python3
"""Runs the built program, $PROGRAM, with --quiet on real processes. It starts in an empty folder.

Points are checked exactly by the tests in src/, and here only roughly.
"""
import os
import re
import resource
import signal
import subprocess
import sys
import time

sys.dont_write_bytecode = True
from helpers import BATCH, MB, converter, create, loop, open_input, printed_by, run_tests

DRIVE_LIMIT = "the drive's file size limit for "
PROCESS_LIMIT = "the process's file size limit for "
ENDED = " has ended. The last forecast was: "


def converting(own_limit=None):
    """Halves 40 MB. After 10 MB, it takes on any limit of its own, and dies on reaching that."""

    def work():
        signal.signal(signal.SIGXFSZ, signal.SIG_DFL)
        resource.setrlimit(resource.RLIMIT_CORE, (0, 0))
        source, output = open_input(), create("out.flac")
        for step in range(1000):
            if step == 250 and own_limit:
                resource.setrlimit(resource.RLIMIT_FSIZE, (own_limit, own_limit))
            os.write(output, os.read(source, 40_000)[:20_000])
            time.sleep(0.004)

    return converter(work, input_size=40 * MB)


def quietly(pid, code, *options, interval="150ms"):
    """Checks the exit code, and returns each report and any closing line, with paths shortened."""
    printed = printed_by(pid, code, "--quiet", *options, interval=interval)
    return re.findall(r".*\n(?:  .*\n)*", printed.replace(os.getcwd() + "/", ""))


def check_warning(report, percent, ceiling):
    found = re.match(r"WON'T FIT: writing would fail at (\S+)% .*?, on reaching (.*)", report)
    assert found and abs(float(found[1]) - percent) < 5 and re.fullmatch(ceiling, found[2]), report
    assert {"input", "output", "ceiling"} <= set(re.findall(r"^  (\w+)", report, re.M)), report


def check_ends_badly(printed, reports):
    assert len(printed) == reports + 1 and printed[-1].endswith(ENDED + "WON'T FIT\n"), printed


def test_a_job_that_fits():
    with converting() as pid:
        assert quietly(pid, 0, "--drive-limit", "100MB") == []
    with converting() as pid:
        assert quietly(pid, 0, "--drive-limit", "100MB", "--once") == []
        assert os.path.getsize("out.flac") < 20 * MB


def test_a_limit_that_is_foreseen_and_then_passed():
    with converting() as pid:
        printed = quietly(pid, 1, "--drive-limit", "10MB")
    check_ends_badly(printed, reports=2)
    check_warning(printed[0], 50, DRIVE_LIMIT + "out.flac")
    assert printed[1].startswith(f"WON'T FIT: already past {DRIVE_LIMIT}out.flac\n"), printed

    with converting() as pid:
        [report] = quietly(pid, 1, "--drive-limit", "10MB", "--once")
    check_warning(report, 50, DRIVE_LIMIT + "out.flac")


def test_a_warning_goes_down_a_pipe_at_once():
    with converting() as pid:
        options = ["--quiet", "--drive-limit", "10MB", "--interval", "150ms", "--timeout", "50s"]
        command = [os.environ["PROGRAM"], str(pid), *options]
        with subprocess.Popen(command, stdout=subprocess.PIPE, text=True) as watcher:
            line, size = watcher.stdout.readline(), os.path.getsize("out.flac")
            watcher.kill()
    assert line.startswith("WON'T FIT: writing") and size < 10 * MB, (line, size)


def test_a_converter_that_lowers_its_own_limit():
    with converting(own_limit=10 * MB) as pid:
        printed = quietly(pid, 1)
    check_ends_badly(printed, reports=1)
    check_warning(printed[0], 50, PROCESS_LIMIT + "out.flac")

    with converting(own_limit=8 * MB) as pid:
        printed = quietly(pid, 1, "--drive-limit", "10MB")
    check_ends_badly(printed, reports=2)
    check_warning(printed[0], 50, DRIVE_LIMIT + "out.flac")
    check_warning(printed[1], 40, PROCESS_LIMIT + "out.flac")


def watch_a_loop(code, quota):
    """It's slow enough to have an estimate early in the first reel."""
    with loop("convert $reel.wav $reel.flac pause=0.002; sleep 0.3") as pid:
        return quietly(pid, code, *BATCH, "--quota", quota, interval="70ms")


def test_a_loop_with_a_quota():
    printed = watch_a_loop(1, "15MB")
    check_ends_badly(printed, reports=2)
    check_warning(printed[0], 37.5, "the quota on .*, while converting b.wav")
    assert printed[1].startswith("WON'T FIT: already past the quota"), printed
    assert watch_a_loop(0, "100MB") == []


def test_a_process_with_nothing_open():
    with converter(lambda: time.sleep(2)) as pid:
        assert quietly(pid, 4, "--timeout", "1s") == ["CAN'T TELL: no input file is open\n"]
    with converter(lambda: time.sleep(2)) as pid:
        [closing] = quietly(pid, 4)
    assert closing.endswith(ENDED + "CAN'T TELL\n"), closing


def test_no_such_process():
    pid = 2**22 + 1  # more than Linux ever gives out
    command = [os.environ["PROGRAM"], str(pid), "--quiet"]
    run = subprocess.run(command, capture_output=True, text=True, timeout=50)
    assert (run.returncode, run.stdout) == (2, ""), run
    assert run.stderr == f"willfit: no process {pid} is running\n", run


run_tests(globals())
