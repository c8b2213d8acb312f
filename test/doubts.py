#!/usr/bin/env python3
"""Runs the built program, $PROGRAM, on real converters that die at their file size limits.

It starts in an empty folder.
"""
import os
import sys

sys.dont_write_bytecode = True
from helpers import (
    BATCH, CLOSED, ENDED, LIMIT, NO_ROOM, SILENCE, check_none_fits, run_tests, typical_point,
    watch_steps
)


def test_the_second_step_of_the_last_reel_is_cut_short():
    body = (
        "convert $reel.wav $reel.pcm share=1; sleep 0.15;"
        f"({LIMIT}; convert $reel.pcm $reel.flac); sleep 0.15"
    )
    [report], closing = watch_steps(body, 4, *BATCH, "--quiet", sizes=(10, 10, 10, 60))
    assert os.path.getsize("d.flac") == 15000 * 1024
    assert report.startswith("CAN'T TELL: /d.flac" + NO_ROOM), report
    assert closing == f"bash{ENDED}CAN'T TELL", closing
    assert watch_steps(body, 0, *BATCH, "--quiet", sizes=(10, 10, 10, 20)) == SILENCE


BY_WAY_OF_SCRATCH = """
scratch = open("scratch", "w+b", 0)
with open("a.wav", "rb", 0) as source:
    pump(source, [scratch], share=4)
    time.sleep(0.15)
scratch.seek(0)
output = open("a.out", "wb", 0)
while output.write(scratch.read(250_000) * 4) == 1_000_000:
    time.sleep(0.04)
os._exit(1)
"""


def test_a_converter_dies_with_its_export_open():
    """The shell becomes the one converter."""
    body = f'{LIMIT}; exec python3 -Sc "$CONVERT" > /dev/null'
    for options in ([], ["--quiet"]):
        (*earlier, report), closing = watch_steps(body, 4, *options, run=BY_WAY_OF_SCRATCH)
        assert report.startswith("CAN'T TELL: /a.out" + NO_ROOM), report
        assert closing.endswith(ENDED + "CAN'T TELL"), closing
        assert (earlier == []) if options else any(it.startswith("FITS") for it in earlier), earlier


LIMITED = f"({LIMIT}; convert $reel.wav out.tmp)"
MOVE = "mv out.tmp $reel.flac; sleep 0.15"


def test_the_next_reel_has_the_path_of_one_that_failed():
    reports, closing = watch_steps(f"{LIMITED}; {MOVE}", 4, *BATCH, sizes=(60, 20, 20, 20))
    first = next(report for report in reports if not report.startswith("CAN'T TELL"))
    assert 24 < typical_point([first]) < 27 and "a.wav\n  input" in first, first
    check_none_fits(reports)
    later = reports[next(at for at, report in enumerate(reports) if CLOSED in report) :]
    assert all("/out.tmp" + CLOSED in report for report in later), reports
    for reels_to_come in ("2 inputs", "1 input"):
        assert any("output   /out.tmp" in it and reels_to_come in it for it in later), reports
    assert closing == f"bash{ENDED}CAN'T TELL", closing


def test_the_reel_that_failed_is_tried_again():
    body = f"[ $reel = a ] && {LIMITED}; sleep 0.15; convert $reel.wav out.tmp; {MOVE}"
    reports, closing = watch_steps(body, 0, *BATCH, sizes=(60, 20, 20, 20))
    lifted = next(report for report in reports if report.startswith("FITS"))
    assert "to come  3 inputs" in lifted, reports
    assert any(CLOSED in report for report in reports[: reports.index(lifted)]), reports
    assert closing == f"bash{ENDED}FITS", closing


run_tests(globals())
