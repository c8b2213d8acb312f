#!/usr/bin/env python3
"""Tries what --quota counts, on real loops whose outputs are easy to miscount.

Each number is checked exactly in src/batch.tests, and here only the typical one.
"""
import sys

sys.dont_write_bytecode = True
from helpers import (
    ALONE, BATCH, MB, PLAIN, REELS, SILENCE, batch_reports, check_need, check_none_fits, loop,
    run_tests, sizes_after, typical_point, watch_steps, watch_two_formats, writing
)


def test_a_quota_is_reached_in_the_third_reel():
    """The pauses have nothing open, so the drive has to be read some other way."""
    with loop(PLAIN + "; sleep 0.2") as pid:
        reports = batch_reports(pid, 1, "--quota", "25MB")
    for name in ("a.flac", "b.flac"):
        assert 60 < typical_point(writing(name, reports)) < 65, reports
        last = writing(name, reports)[-1]
        assert last.splitlines()[0].endswith(", while converting c.wav"), reports
        assert 37 * MB < sizes_after("25.0 MB, needs ", last)[0] < 43 * MB, reports
    pause = next(it for it in reports if "to come  3 inputs" in it and "no output file" in it)
    assert pause.startswith("WON'T FIT") and "ceiling  the free space on" in pause, pause
    assert "a.flac was closed" not in "".join(reports), reports


# No sample sees the last 6 MB of a reel.
UNSEEN = "convert $reel.wav $reel.flac pause=0.04 unseen=6"


def watch_unseen_endings(body, code, *options, **reels):
    return watch_steps(body, code, *options, interval="50ms", **reels)[0]


def test_reels_that_end_between_two_samples():
    reports = watch_unseen_endings(UNSEEN, 1, *BATCH, "--quota", "36MB")
    check_none_fits(reports)
    for reel in "abcd":
        check_need(40, writing(f"{reel}.flac", reports))
    assert 87 < typical_point(reports) < 93, reports
    assert writing("c.flac", reports)[-1].splitlines()[0].endswith("d.wav"), reports

    reports = watch_unseen_endings(UNSEEN, 0, *BATCH, "--quota", "45MB")
    check_need(40, writing("d.flac", reports))


def test_a_list_of_named_inputs():
    run = 'for reel in "abcd": convert(f"{reel}.wav", f"{reel}.flac", pause=0.04, unseen=6)'
    named = [word for reel in REELS for word in ("--input", reel)]
    reports = watch_unseen_endings(ALONE, 1, *named, "--quota", "36MB", run=run)
    check_none_fits(reports)
    check_need(40, writing("d.flac", reports))


def test_reels_that_are_renamed_as_they_end():
    body = "convert $reel.wav part.tmp pause=0.04 unseen=6 rename=$reel.flac"
    reports = watch_unseen_endings(body, 1, *BATCH, "--quota", "36MB")
    check_need(40, writing("part.tmp", reports)[-2:])


def test_reels_that_give_back_what_they_reserved():
    body = "convert $reel.wav $reel.flac pause=0.04 ahead=spare_space"
    reports = watch_unseen_endings(body, 0, *BATCH, "--quota", "52MB")
    assert all(report.startswith(("FITS", "CAN'T TELL")) for report in reports), reports
    for reel in "abcd":
        check_need(45, writing(f"{reel}.flac", reports))


def test_two_formats_that_are_over_the_quota():
    reports = watch_two_formats("flac mp3", 1, "--quota", "40MB")
    check_none_fits(reports[reports.index(writing("a.mp3", reports)[0]) :])
    second, third = writing("b.flac", reports), writing("c.flac", reports)
    check_need(42, second)
    check_need(42, third)
    assert 13 * MB < sizes_after("to come  1 input: ", second[-1])[0] < 15 * MB, reports
    assert second[-1].splitlines()[0].endswith(", while converting c.wav"), reports
    assert "to come" not in third[-1], reports


def test_two_formats_that_fit():
    reports = watch_two_formats("flac mp3", 0, "--quota", "48MB")
    for name in ("b.flac", "b.mp3", "c.flac", "c.mp3"):
        check_need(42, writing(name, reports))


TO_TEMPORARY = "convert $reel.wav out.tmp; sleep 0.15"


def test_two_formats_with_one_temporary_name():
    body = f"for format in flac mp3; do {TO_TEMPORARY}; mv out.tmp $reel.$format; done"
    reports, _ = watch_steps(body, 1, *BATCH, "--quota", "75MB")
    first = next(it for it in reports if not it.startswith(("FITS", "CAN'T TELL")))
    assert first.startswith("WON'T FIT") and ", while converting d.wav\n" in first, first
    assert "output   /out.tmp" in first and "to come  3 inputs" in first, first
    assert 93 < typical_point([first]) < 94.5, first
    check_need(80, [first])
    check_none_fits(reports[reports.index(first) :])
    assert watch_steps(body, 0, *BATCH, "--quota", "100MB", "--quiet") == SILENCE


def test_an_export_that_is_emptied_and_written_again():
    body = f"{TO_TEMPORARY}; {TO_TEMPORARY}; mv out.tmp $reel.flac"
    reports, _ = watch_steps(body, 0, *BATCH, "--quota", "55MB")
    assert all(report.startswith(("FITS", "CAN'T TELL")) for report in reports), reports
    check_need(40, reports)


def test_space_that_an_output_has_from_the_start():
    for style in ("ahead=both", "ahead=length", "mode=r+b"):
        body = f"convert $reel.wav $reel.flac {style}; sleep 0.15"
        options = [*BATCH, "--quota", "46MB", "--drive-limit", "15MB", "--quiet"]
        printed = watch_steps(body, 0, *options, old_exports=style == "mode=r+b")
        assert printed == SILENCE, (style, printed)


def test_reserved_space_is_still_in_the_quota():
    body = "convert $reel.wav $reel.flac ahead=both; sleep 0.15"
    [report], closing = watch_steps(body, 1, *BATCH, "--quota", "36MB", "--once", "--quiet")
    assert report.startswith("WON'T FIT") and closing is None, (report, closing)
    check_need(40, [report])


def test_a_reel_that_is_a_copy():
    """All the reels have the same bytes."""
    body = "convert $reel.wav $reel.flac; sleep 0.15"
    [report], closing = watch_steps(body, 1, *BATCH, "--quota", "36MB", "--once", "--quiet")
    assert report.startswith("WON'T FIT") and closing is None, (report, closing)
    check_need(40, [report])


run_tests(globals(), at_once=3)
