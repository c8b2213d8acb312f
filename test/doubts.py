#!/usr/bin/env python3
"""Runs the built program, $PROGRAM, on real converters that die at their file size limits.

It starts in an empty folder.
"""
import os
import sys

sys.dont_write_bytecode = True
from helpers import BATCH, LIMIT, run_tests, watch_steps

NO_ROOM = " was left with no room to grow, and may be incomplete\n"
ENDED = " has ended. The last forecast was: "


def test_the_second_step_of_the_last_reel_is_cut_short():
    body = (
        "convert $reel.wav $reel.pcm copy; sleep 0.15;"
        f"({LIMIT}; convert $reel.pcm $reel.flac); sleep 0.15"
    )
    report, closing = watch_steps(body, 4, *BATCH, "--quiet", sizes=(10, 10, 10, 60))
    assert os.path.getsize("d.flac") == 15000 * 1024
    assert report.startswith("CAN'T TELL: /d.flac" + NO_ROOM), report
    assert closing == f"bash{ENDED}CAN'T TELL\n", closing
    assert watch_steps(body, 0, *BATCH, "--quiet", sizes=(10, 10, 10, 20)) == []


BY_WAY_OF_SCRATCH = """
scratch = open("scratch", "w+b", 0)
with open("a.wav", "rb", 0) as source:
    convert(source, scratch, share=4)
    time.sleep(0.15)
scratch.seek(0)
output = open("a.out", "wb", 0)
while output.write(scratch.read(250_000) * 4) == 1_000_000:
    time.sleep(0.04)
os._exit(1)
"""


def test_a_converter_dies_with_its_export_open():
    """The shell becomes the one converter."""
    body = f'{LIMIT}; exec python3 -Sc "$CONVERT" > /dev/null'
    for options in ([], ["--quiet"]):
        *earlier, report, closing = watch_steps(body, 4, *options, run=BY_WAY_OF_SCRATCH)
        assert report.startswith("CAN'T TELL: /a.out" + NO_ROOM), report
        assert closing.endswith(ENDED + "CAN'T TELL\n"), closing
        assert (earlier == []) if options else any(it.startswith("FITS") for it in earlier), earlier


run_tests(globals())
