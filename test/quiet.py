#!/usr/bin/env python3
"""Tries --quiet on real processes.

Points are checked exactly by the tests in src/, and here only roughly.
"""
import os
import re
import resource
import signal
import subprocess
import sys
import time

sys.dont_write_bytecode = True
from helpers import (
    BATCH, ENDED, MB, SILENCE, check_refused, command_for, converter, create, loop, open_input,
    reports_on, run_tests
)

DRIVE_LIMIT = "the drive's file size limit for /out.flac"
PROCESS_LIMIT = "the process's file size limit for /out.flac"


def converting(own_limit=None):
    """Halves 40 MB. After 10 MB, it takes on any limit of its own, and dies on reaching that."""

    def work():
        signal.signal(signal.SIGXFSZ, signal.SIG_DFL)
        resource.setrlimit(resource.RLIMIT_CORE, (0, 0))
        source, output = open_input(), create("out.flac")
        for step in range(1000):
            if step == 250 and own_limit:
                resource.setrlimit(resource.RLIMIT_FSIZE, (own_limit, own_limit))
            os.write(output, os.read(source, 40_000)[:20_000])
            time.sleep(0.004)

    return converter(work, input_size=40 * MB)


def quietly(pid, code, *options, interval="150ms"):
    return reports_on(pid, code, "--quiet", *options, interval=interval)


def check_warning(report, percent, ceiling):
    found = re.match(r"WON'T FIT: writing would fail at (\S+)% .*?, on reaching (.*)", report)
    assert found and abs(float(found[1]) - percent) < 5 and re.fullmatch(ceiling, found[2]), report
    assert {"input", "output", "ceiling"} <= set(re.findall(r"^  (\w+)", report, re.M)), report


def ending_badly(pid, *options, **timing):
    """Returns the reports that come before a closing WON'T FIT."""
    reports, closing = quietly(pid, 1, *options, **timing)
    assert closing.endswith(ENDED + "WON'T FIT"), (reports, closing)
    return reports


def test_a_job_that_fits():
    with converting() as pid:
        assert quietly(pid, 0, "--drive-limit", "100MB") == SILENCE
    with converting() as pid:
        assert quietly(pid, 0, "--drive-limit", "100MB", "--once") == SILENCE
        assert os.path.getsize("out.flac") < 20 * MB


def test_a_limit_that_is_foreseen_and_then_passed():
    with converting() as pid:
        foreseen, passed = ending_badly(pid, "--drive-limit", "10MB")
    check_warning(foreseen, 50, DRIVE_LIMIT)
    assert passed.startswith(f"WON'T FIT: already past {DRIVE_LIMIT}\n"), passed

    with converting() as pid:
        [report], closing = quietly(pid, 1, "--drive-limit", "10MB", "--once")
    check_warning(report, 50, DRIVE_LIMIT)
    assert closing is None, closing


def test_a_warning_goes_down_a_pipe_at_once():
    with converting() as pid:
        options = ["--quiet", "--drive-limit", "10MB", "--interval", "150ms", "--timeout", "50s"]
        command = command_for(pid, *options)
        with subprocess.Popen(command, stdout=subprocess.PIPE, text=True) as watcher:
            line, size = watcher.stdout.readline(), os.path.getsize("out.flac")
            watcher.kill()
    assert line.startswith("WON'T FIT: writing") and size < 10 * MB, (line, size)


def test_a_converter_that_lowers_its_own_limit():
    with converting(own_limit=10 * MB) as pid:
        [report] = ending_badly(pid)
    check_warning(report, 50, PROCESS_LIMIT)

    with converting(own_limit=8 * MB) as pid:
        first, second = ending_badly(pid, "--drive-limit", "10MB")
    check_warning(first, 50, DRIVE_LIMIT)
    check_warning(second, 40, PROCESS_LIMIT)


def test_a_loop_with_a_quota():
    """It's slow enough to have an estimate early in the first reel."""
    body = "convert $reel.wav $reel.flac pause=0.002; sleep 0.3"
    with loop(body) as pid:
        foreseen, passed = ending_badly(pid, *BATCH, "--quota", "15MB", interval="70ms")
    check_warning(foreseen, 37.5, "the quota on .*, while converting b.wav")
    assert passed.startswith("WON'T FIT: already past the quota"), passed

    with loop(body) as pid:
        assert quietly(pid, 0, *BATCH, "--quota", "100MB", interval="70ms") == SILENCE


def test_a_process_with_nothing_open():
    with converter(lambda: time.sleep(2)) as pid:
        assert quietly(pid, 4, "--timeout", "1s") == (["CAN'T TELL: no input file is open\n"], None)
    with converter(lambda: time.sleep(2)) as pid:
        [], closing = quietly(pid, 4)
    assert closing.endswith(ENDED + "CAN'T TELL"), closing


def test_no_such_process():
    pid = 2**22 + 1  # more than Linux ever gives out
    check_refused(f"no process {pid} is running", pid, "--quiet")


run_tests(globals())
