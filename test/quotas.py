#!/usr/bin/env python3
"""Runs the built program, $PROGRAM, on real loops whose reels add up to more than one sample shows.

It starts in an empty folder. Each number is checked exactly in src/batch.tests, and here only the
typical one.
"""
import re
import sys

sys.dont_write_bytecode = True
from helpers import (
    BATCH, MB, REELS, check_need, check_none_fits, loop, reports_on, run_tests, sizes_after,
    typical_point, watch_steps, writing
)

# No sample sees the last 6 MB of a reel.
UNSEEN = "convert $reel.wav $reel.flac pause=0.04 unseen=6"


def watch_unseen_endings(body, code, *options, **reels):
    return watch_steps(body, code, *options, interval="50ms", **reels)[0]


def test_reels_that_end_between_two_samples():
    reports = watch_unseen_endings(UNSEEN, 1, *BATCH, "--quota", "36MB")
    check_none_fits(reports)
    for reel in "abcd":
        check_need(40, writing(f"{reel}.flac", reports))
    assert 87 < typical_point(reports) < 93, reports
    assert writing("c.flac", reports)[-1].splitlines()[0].endswith("d.wav"), reports

    reports = watch_unseen_endings(UNSEEN, 0, *BATCH, "--quota", "45MB")
    check_need(40, writing("d.flac", reports))


def test_a_list_of_named_inputs():
    """The shell becomes the one converter."""
    body = 'exec python3 -Sc "$CONVERT"'
    run = 'for reel in "abcd": convert(f"{reel}.wav", f"{reel}.flac", pause=0.04, unseen=6)'
    named = [word for reel in REELS for word in ("--input", reel)]
    reports = watch_unseen_endings(body, 1, *named, "--quota", "36MB", run=run)
    check_none_fits(reports)
    check_need(40, writing("d.flac", reports))


def test_reels_that_are_renamed_as_they_end():
    body = "convert $reel.wav part.tmp pause=0.04 unseen=6 rename=$reel.flac"
    reports = watch_unseen_endings(body, 1, *BATCH, "--quota", "36MB")
    check_need(40, writing("part.tmp", reports)[-2:])


def test_reels_that_give_back_what_they_reserved():
    body = "convert $reel.wav $reel.flac pause=0.04 ahead=spare_space"
    reports = watch_unseen_endings(body, 0, *BATCH, "--quota", "52MB")
    assert all(report.startswith(("FITS", "CAN'T TELL")) for report in reports), reports
    for reel in "abcd":
        check_need(45, writing(f"{reel}.flac", reports))


FORMATS = {"flac": "$reel.flac share=2", "mp3": "$reel.mp3 share=5"}


def watch_two_formats(formats, code, *options, sizes=(20, 20, 20)):
    passes = [f"convert $reel.wav {FORMATS[it]} pause=0.0005; sleep 0.15" for it in formats.split()]
    with loop("; ".join(passes), sizes, letters="a b c") as pid:
        return reports_on(pid, code, "--batch", *REELS[:3], *options, interval="40ms")[0]


def test_two_formats_that_are_over_the_quota():
    reports = watch_two_formats("flac mp3", 1, "--quota", "40MB")
    check_none_fits(reports[reports.index(writing("a.mp3", reports)[0]) :])
    second, third = writing("b.flac", reports), writing("c.flac", reports)
    check_need(42, second)
    check_need(42, third)
    assert 13 * MB < sizes_after("to come  1 input: ", second[-1])[0] < 15 * MB, reports
    assert second[-1].splitlines()[0].endswith(", while converting c.wav"), reports
    assert "to come" not in third[-1], reports


def test_two_formats_that_fit():
    reports = watch_two_formats("flac mp3", 0, "--quota", "48MB")
    for name in ("b.flac", "b.mp3", "c.flac", "c.mp3"):
        check_need(42, writing(name, reports))


def test_a_second_format_that_would_pass_a_limit():
    reports = watch_two_formats("mp3 flac", 1, "--drive-limit", "15MB", sizes=(20, 20, 60))
    last_reel = writing("c.mp3", reports)
    for report in last_reel:
        assert re.match(r"WON'T FIT.* size limit for the output of \S*c.wav,", report), reports
    middle = last_reel[len(last_reel) // 2]
    assert 28 * MB < sizes_after("c.wav: 15.0 MB, needs ", middle)[0] < 32 * MB, middle
    assert 11 * MB < sizes_after("c.mp3: 15.0 MB, needs ", middle)[0] < 13 * MB, middle
    assert re.search(r"c.mp3: 15.0 MB, .*, clear\n", middle), middle


run_tests(globals())
