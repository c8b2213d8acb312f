#!/usr/bin/env python3
"""Tries --batch on real shell loops, apart from the quota and doubts.

On a busy machine, one sample's offset and size may be far apart in time. So each number is checked
exactly in src/batch.tests, and here only the typical one.
"""
import os
import re
import shutil
import sys
import tempfile

sys.dont_write_bytecode = True
from helpers import (
    MB, PLAIN, REELS, UNITS, batch_reports, check_refused, converter, create, halve, loop,
    make_reels, run_tests, sizes_after, sparse_file, typical_point, watch, watch_two_formats,
    writing
)


def check_that_it_fits(pid):
    reports = batch_reports(pid, 0, "--drive-limit", "15MB")
    first = [report for report in writing("a.flac", reports) if report.startswith("FITS")][-1]
    assert 9 * MB < sizes_after("a.flac: .*ending near ", first)[0] < 11 * MB, first
    assert 27 * MB < sizes_after("to come  3 inputs: ", first)[0] < 33 * MB, first
    assert "the output of" not in first and "shell.out hasn't" not in first, first
    for report in reports[reports.index(first) :]:
        assert report.startswith(("FITS", "CAN'T TELL: no ")), reports
    assert "to come  1 input: " in "".join(writing("c.flac", reports)), reports
    assert "to come" not in writing("d.flac", reports)[-1], reports


def test_a_loop_that_fits():
    with loop(PLAIN) as pid:
        check_that_it_fits(pid)


def test_a_loop_of_pipelines():
    with loop("cat $reel.wav | convert - - mode=ab > $reel.flac") as pid:
        check_that_it_fits(pid)


def test_one_process_that_converts_every_reel():
    def work():
        for reel in REELS:
            source, output = os.open(reel, os.O_RDONLY), create(reel.replace("wav", "flac"))
            halve(source, output, piece_size=50_000)
            os.close(output)
            os.close(source)

    make_reels()
    with converter(work) as pid:
        check_that_it_fits(pid)


def test_a_child_has_a_limit_that_a_longer_reel_would_pass():
    with loop(f"(ulimit -f 14649; {PLAIN})", sizes=(20, 20, 60, 20)) as pid:
        reports = writing("a.flac", batch_reports(pid, 1, "--timeout", "1500ms"))
    assert 56 < typical_point(reports) < 61, reports
    ending = "the process's file size limit for the output of c.wav, while converting c.wav"
    assert reports[-1].splitlines()[0].endswith(ending), reports


def test_a_second_format_that_would_pass_a_limit():
    reports = watch_two_formats("mp3 flac", 1, "--drive-limit", "15MB", sizes=(20, 20, 60))
    last_reel = writing("c.mp3", reports)
    for report in last_reel:
        assert re.match(r"WON'T FIT.* size limit for the output of \S*c.wav,", report), reports
    middle = last_reel[len(last_reel) // 2]
    assert 28 * MB < sizes_after("c.wav: 15.0 MB, needs ", middle)[0] < 32 * MB, middle
    assert 11 * MB < sizes_after("c.mp3: 15.0 MB, needs ", middle)[0] < 13 * MB, middle
    assert re.search(r"c.mp3: 15.0 MB, .*, clear\n", middle), middle


def test_a_second_drive():
    with tempfile.TemporaryDirectory(dir="/dev/shm") as second:
        with loop(f"{PLAIN} {second}/$reel.mp3") as pid:
            reports = batch_reports(pid, 1, "--quota", "25MB", "--timeout", "1500ms")
        is_apart = os.stat(second).st_dev != os.stat(".").st_dev
    report = writing("a.mp3", reports)[-1]
    sizes = [sizes_after("3 inputs: ", line)[0] for line in re.findall("to come.*", report)]
    for size, real in zip(sizes, (30 * MB, 6 * MB) if is_apart else (36 * MB,), strict=True):
        assert 0.9 < size / real < 1.1, report


def test_every_child_appends_to_one_export():
    with loop("convert $reel.wav all.flac mode=ab") as pid:
        reports = batch_reports(pid, 1, "--drive-limit", "35MB")
    shared = [report for report in reports if report.startswith("WON'T FIT: writing")]
    assert 85.5 < typical_point(shared) < 89.5 and "to come" not in "".join(shared), reports
    assert re.match(r".*, while converting \S*d.wav\n", shared[len(shared) // 2]), reports


def test_two_reels_side_by_side():
    with loop(f"{{ {PLAIN} & }}", letters="a b") as pid:
        reports = batch_reports(pid, 4, "--timeout", "700ms")
    assert reports[-1].startswith("CAN'T TELL: several inputs are open at once\n"), reports


def test_a_reel_with_two_names():
    for make, last in [(os.symlink, "d.wav"), (os.link, "d.wav"), (shutil.copy, "a.wav")]:
        make_reels((20, 20, 20))
        make("a.wav", "d.wav")
        options = ["--timeout", "1s", "--batch", *REELS[:3], last]
        check_refused(f"a.wav and {last} are the same file", os.getpid(), *options)


def test_thousands_of_reels():
    def work():
        halve(os.open("0.wav", os.O_RDONLY), create("0.flac"))

    make_reels(())
    names = [sparse_file(f"{at}.wav", 20 * MB if at == 0 else 50_000) for at in range(5000)]
    with converter(work) as pid:
        report = watch(pid, 1, "--timeout", "3s", "--quota", "100MB", "--batch", *names)

    # A write in the middle of a look shows as overhead, which each of these reels is then given.
    found = re.search(r"overhead \+(\S+) (\w+)", report)
    expected = 4999 * (25_000 + (float(found[1]) * UNITS[found[2]] if found else 0))
    assert 0.92 < sizes_after("to come  4999 inputs: ", report)[0] / expected < 1.08, report


run_tests(globals())
