#!/usr/bin/env python3
"""Tries the forecast for one real converter against each sort of ceiling."""
import ctypes
import itertools
import os
import re
import resource
import signal
import statistics
import sys
import time

sys.dont_write_bytecode = True
from helpers import (
    ENDED, MB, converter, create, halve, open_input, reports_on, run_tests, sizes_after,
    sparse_file, watch
)


def test_a_job_that_fits_is_watched_to_its_end():
    def work():
        output = create("out.flac")
        os.write(output, bytes(300_000))
        halve(open_input(), output)

    with converter(work, input_size=16 * MB) as pid:
        report = watch(pid, 0)
    _, low, high = sizes_after("ending near ", report)
    assert low <= os.path.getsize("out.flac") == 8_300_000 <= high < 10 * MB, report


def test_writing_really_fails_where_the_limit_was_forecast():
    def work():
        source = open_input()
        signal.signal(signal.SIGXFSZ, signal.SIG_DFL)
        resource.setrlimit(resource.RLIMIT_CORE, (0, 0))
        resource.setrlimit(resource.RLIMIT_FSIZE, (10 * MB, 20 * MB))
        halve(source, create("out.flac"))

    with converter(work, input_size=40 * MB) as pid:
        report = watch(pid, 1, "--once")
        assert os.path.getsize("out.flac") < 10 * MB, "the warning came too late"
        ended = os.waitid(os.P_PID, pid, os.WEXITED | os.WNOWAIT)
    assert ended.si_status == signal.SIGXFSZ
    found = re.match(r"WON'T FIT.* range (\S+)% to (\S+)%, on reaching the process's file", report)
    assert 35 < float(found[1]) <= 50 <= float(found[2]) < 65, report


def test_two_outputs_share_the_real_free_space():
    """Each output is 65% of what's free, but is all holes, so it takes no space."""
    space = os.statvfs(".")
    size = space.f_bavail * space.f_frsize * 65 // 100

    def work():
        source, outputs = open_input(), [create("left.wav"), create("right.wav")]
        for step in itertools.count(1):
            os.lseek(source, size // 10_000 * step, os.SEEK_SET)
            for output in outputs:
                os.ftruncate(output, size // 10_000 * step)
            time.sleep(0.004)

    with converter(work, input_size=size) as pid:
        report = watch(pid, 1, "--once")
        watch(pid, 0, "--once", "--ignore", "right.wav")
    assert "on reaching the free space on" in report and report.count("ceiling ") == 1, report


def test_reserved_space_is_not_needed_again():
    for mode in (0, 1):  # 1 is FALLOC_FL_KEEP_SIZE

        def work():
            output, long = create(f"out{mode}.flac"), ctypes.c_long
            assert ctypes.CDLL(None).fallocate(output, mode, long(0), long(30 * MB)) == 0
            halve(open_input(), output)

        with converter(work, input_size=40 * MB) as pid:
            report = watch(pid, 0, "--once")
        assert sizes_after("needs ", report) == [0, 0, 0], report


def test_a_deleted_file_is_an_output_and_shared_memory_is_not():
    def work():
        os.memfd_create("audio")
        scratch = create("scratch")
        os.unlink("scratch")
        halve(open_input(), scratch)

    with converter(work, input_size=40 * MB) as pid:
        report = watch(pid, 1, "--once", "--drive-limit", "10MB")
    assert "the drive's file size limit for a deleted file on descriptor" in report, report
    assert "unknown" not in report, report


def test_a_limit_that_is_passed_after_the_input_is_closed():
    def work():
        source, output = open_input(), create("out.flac")
        while piece := os.read(source, 100_000):
            os.write(output, piece[:10_000])
            time.sleep(0.004)
        os.close(source)
        for _ in range(200):
            os.write(output, bytes(100_000))
            time.sleep(0.015)

    with converter(work, input_size=40 * MB) as pid:
        reports, closing = reports_on(pid, 1, "--drive-limit", "10MB", interval="50ms")
    past = "WON'T FIT: already past the drive's file size limit for /out.flac\n"
    assert reports[-1].startswith(past) and "%" not in reports[-1], reports
    assert closing.endswith(ENDED + "WON'T FIT"), closing


def test_named_inputs_stay_in_the_total():
    parts = [sparse_file(f"part{at}.wav", 20 * MB) for at in range(4)]

    def work():
        output = create("out.flac")
        for part in parts:
            source = os.open(part, os.O_RDONLY)
            halve(source, output, piece_size=50_000)
            os.close(source)

    with converter(work) as pid:
        named = [word for part in parts for word in ("--input", part)]
        reports, _ = reports_on(pid, 1, "--drive-limit", "35MB", *named, interval="100ms")
    for report in reports:
        assert all(part in report for part in parts) and " of 80.0 MB (" in report, report

    # On a busy machine, one sample's offset and size may be far apart in time. So each point is
    # checked in src/report.tests, and here only the typical one.
    points = [float(point) for point in re.findall(r"would fail at (\S+)%", "".join(reports))]
    assert 85.5 <= statistics.median(points) <= 89.5, reports
    assert reports[-1].startswith("WON'T FIT: already past "), reports


def test_a_thousand_outputs_with_odd_names():
    def work():
        source = open_input()
        outputs = [create(b"track\n\xff%d" % at) for at in range(1000)]
        while os.read(source, 1000):
            for output in outputs:
                os.write(output, b"0123456789")
            time.sleep(0.02)

    with converter(work, input_size=4 * MB) as pid:
        report = watch(pid, 1, "--once", "--drive-limit", "10kB")
    assert report.count("\n  output   /track ") == 1000, report


run_tests(globals())
