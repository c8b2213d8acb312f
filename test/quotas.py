#!/usr/bin/env python3
"""Runs the built program, $PROGRAM, on real loops whose reels add up to more than one sample shows.

It starts in an empty folder. Each number is checked exactly in src/batch.tests, and here only the
typical one.
"""
import statistics
import sys

sys.dont_write_bytecode = True
from helpers import (
    BATCH, MB, REELS, loop, reports_on, run_tests, sizes_after, typical_point, writing
)

# convert STYLE REEL..., which writes half of each reel to its .flac. It stops the watcher between
# two samples while it finishes a reel, so that no sample sees that.
UNSEEN_ENDING = """
import ctypes, os, signal, sys, time

def read(path):
    with open(path) as file:
        return file.read()

def stop_between_samples():
    while not os.path.islink("watcher"):
        time.sleep(0.01)
    watcher = int(os.readlink("watcher"))
    state = lambda: read(f"/proc/{watcher}/stat").rpartition(")")[2].split()[0]
    while True:
        reads = read(f"/proc/{watcher}/io")
        time.sleep(0.01)
        is_asleep = state() == "S"
        os.kill(watcher, signal.SIGSTOP)
        while state() != "T":
            time.sleep(0.001)
        if is_asleep and read(f"/proc/{watcher}/io") == reads:
            return watcher
        os.kill(watcher, signal.SIGCONT)

style = sys.argv[1]
for reel in sys.argv[2:]:
    name = "part.tmp" if style == "renamed" else reel + ".flac"
    with open(reel + ".wav", "rb", 0) as source, open(name, "wb", 0) as output:
        if style == "reserved":  # 1 is FALLOC_FL_KEEP_SIZE
            long = ctypes.c_long
            assert ctypes.CDLL(None).fallocate(output.fileno(), 1, long(0), long(15_000_000)) == 0
        while source.tell() < (20_000_000 if style == "reserved" else 14_000_000):
            output.write(source.read(20_000)[:10_000])
            time.sleep(0.001)
        watcher = stop_between_samples()
        output.write(source.read()[::2])
        output.truncate()
    os.rename(name, reel + ".flac")
    os.kill(watcher, signal.SIGCONT)
"""
TELL_ID = ["sh", "-c", 'ln -s $$ watcher && exec "$@"', "sh"]


def watch_unseen_endings(body, code, *options, letters="a b c d"):
    with loop(body, letters=letters, program=UNSEEN_ENDING) as pid:
        return reports_on(pid, code, *options, interval="50ms", prefix=TELL_ID)[0]


def check_need(megabytes, reports):
    needs = [sizes_after("quota on .*, needs ", it)[0] for it in reports if ", needs " in it]
    assert abs(statistics.median(needs) / MB - megabytes) < 1.5, reports


def check_none_fits(reports):
    assert not any(report.startswith("FITS") for report in reports), reports


def test_reels_that_end_between_two_samples():
    reports = watch_unseen_endings("convert plain $reel", 1, *BATCH, "--quota", "36MB")
    check_none_fits(reports)
    for reel in "abcd":
        check_need(40, writing(f"{reel}.flac", reports))
    assert 87 < typical_point(reports) < 93, reports
    assert writing("c.flac", reports)[-1].splitlines()[0].endswith("d.wav"), reports

    reports = watch_unseen_endings("convert plain $reel", 0, *BATCH, "--quota", "45MB")
    check_need(40, writing("d.flac", reports))


def test_a_list_of_named_inputs():
    """The shell becomes the one converter."""
    body = 'exec python3 -Sc "$CONVERT" plain a b c d'
    named = [word for reel in REELS for word in ("--input", reel)]
    reports = watch_unseen_endings(body, 1, *named, "--quota", "36MB", letters="all")
    check_none_fits(reports)
    check_need(40, writing("d.flac", reports))


def test_reels_that_are_renamed_as_they_end():
    reports = watch_unseen_endings("convert renamed $reel", 1, *BATCH, "--quota", "36MB")
    check_need(40, writing("part.tmp", reports)[-2:])


def test_reels_that_give_back_what_they_reserved():
    reports = watch_unseen_endings("convert reserved $reel", 0, *BATCH, "--quota", "52MB")
    assert all(report.startswith(("FITS", "CAN'T TELL")) for report in reports), reports
    for reel in "abcd":
        check_need(45, writing(f"{reel}.flac", reports))


run_tests(globals())
