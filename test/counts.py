#!/usr/bin/env python3
"""Runs the built program, $PROGRAM, on real loops whose outputs are easy to miscount.

It starts in an empty folder.
"""
import os
import shutil
import sys

sys.dont_write_bytecode = True
from helpers import (
    BATCH, REELS, SILENCE, check_need, check_none_fits, check_refused, make_reels, run_tests,
    typical_point, watch_steps
)

CONVERT = "convert $reel.wav out.tmp; sleep 0.15"


def test_two_formats_with_one_temporary_name():
    body = f"for format in flac mp3; do {CONVERT}; mv out.tmp $reel.$format; done"
    reports, _ = watch_steps(body, 1, *BATCH, "--quota", "75MB")
    first = next(it for it in reports if not it.startswith(("FITS", "CAN'T TELL")))
    assert first.startswith("WON'T FIT") and ", while converting d.wav\n" in first, first
    assert "output   /out.tmp" in first and "to come  3 inputs" in first, first
    assert 93 < typical_point([first]) < 94.5, first
    check_need(80, [first])
    check_none_fits(reports[reports.index(first) :])
    assert watch_steps(body, 0, *BATCH, "--quota", "100MB", "--quiet") == SILENCE


def test_an_export_that_is_emptied_and_written_again():
    body = f"{CONVERT}; {CONVERT}; mv out.tmp $reel.flac"
    reports, _ = watch_steps(body, 0, *BATCH, "--quota", "55MB")
    assert all(report.startswith(("FITS", "CAN'T TELL")) for report in reports), reports
    check_need(40, reports)


def test_space_that_an_output_has_from_the_start():
    for style in ("ahead=both", "ahead=length", "mode=r+b"):
        body = f"convert $reel.wav $reel.flac {style}; sleep 0.15"
        options = [*BATCH, "--quota", "46MB", "--drive-limit", "15MB", "--quiet"]
        printed = watch_steps(body, 0, *options, old_exports=style == "mode=r+b")
        assert printed == SILENCE, (style, printed)


def test_reserved_space_is_still_in_the_quota():
    body = "convert $reel.wav $reel.flac ahead=both; sleep 0.15"
    [report], closing = watch_steps(body, 1, *BATCH, "--quota", "36MB", "--once", "--quiet")
    assert report.startswith("WON'T FIT") and closing is None, (report, closing)
    check_need(40, [report])


def test_a_reel_with_two_names():
    for make, last in [(os.symlink, "d.wav"), (os.link, "d.wav"), (shutil.copy, "a.wav")]:
        make_reels((20, 20, 20))
        make("a.wav", "d.wav")
        options = ["--timeout", "1s", "--batch", *REELS[:3], last]
        check_refused(f"a.wav and {last} are the same file", os.getpid(), *options)


def test_a_reel_that_is_a_copy():
    """All the reels have the same bytes."""
    body = "convert $reel.wav $reel.flac; sleep 0.15"
    [report], closing = watch_steps(body, 1, *BATCH, "--quota", "36MB", "--once", "--quiet")
    assert report.startswith("WON'T FIT") and closing is None, (report, closing)
    check_need(40, [report])


run_tests(globals())
