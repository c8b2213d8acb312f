#!/usr/bin/env python3
"""Runs the built program, $PROGRAM, on real loops whose reels add up to more than one sample shows.

It starts in an empty folder. Each number is checked exactly in src/batch.tests, and here only the
typical one.
"""
import re
import sys

sys.dont_write_bytecode = True
from helpers import (
    BATCH, BETWEEN_SAMPLES, MB, REELS, TELL_ID, check_need, check_none_fits, loop, reports_on,
    run_tests, sizes_after, typical_point, writing
)

# convert STYLE REEL..., which writes half of each reel to its .flac. It only works while the watcher
# is stopped between two samples, so that no sample sees half a step, or the end of a reel.
UNSEEN_ENDING = BETWEEN_SAMPLES + """
style = sys.argv[1]
for reel in sys.argv[2:]:
    name = "part.tmp" if style == "renamed" else reel + ".flac"
    with open(reel + ".wav", "rb", 0) as source, open(name, "wb", 0) as output:
        if style == "reserved":  # 1 is FALLOC_FL_KEEP_SIZE
            long = ctypes.c_long
            assert ctypes.CDLL(None).fallocate(output.fileno(), 1, long(0), long(15_000_000)) == 0
        while source.tell() < (20_000_000 if style == "reserved" else 14_000_000):
            watcher = stop_between_samples()
            output.write(source.read(1_000_000)[::2])
            os.kill(watcher, signal.SIGCONT)
            time.sleep(0.04)
        watcher = stop_between_samples()
        output.write(source.read()[::2])
        output.truncate()
    os.rename(name, reel + ".flac")
    os.kill(watcher, signal.SIGCONT)
"""


def watch_unseen_endings(body, code, *options, letters="a b c d"):
    with loop(body, letters=letters, program=UNSEEN_ENDING) as pid:
        return reports_on(pid, code, *options, interval="50ms", prefix=TELL_ID)[0]


def test_reels_that_end_between_two_samples():
    reports = watch_unseen_endings("convert plain $reel", 1, *BATCH, "--quota", "36MB")
    check_none_fits(reports)
    for reel in "abcd":
        check_need(40, writing(f"{reel}.flac", reports))
    assert 87 < typical_point(reports) < 93, reports
    assert writing("c.flac", reports)[-1].splitlines()[0].endswith("d.wav"), reports

    reports = watch_unseen_endings("convert plain $reel", 0, *BATCH, "--quota", "45MB")
    check_need(40, writing("d.flac", reports))


def test_a_list_of_named_inputs():
    """The shell becomes the one converter."""
    body = 'exec python3 -Sc "$CONVERT" plain a b c d'
    named = [word for reel in REELS for word in ("--input", reel)]
    reports = watch_unseen_endings(body, 1, *named, "--quota", "36MB", letters="all")
    check_none_fits(reports)
    check_need(40, writing("d.flac", reports))


def test_reels_that_are_renamed_as_they_end():
    reports = watch_unseen_endings("convert renamed $reel", 1, *BATCH, "--quota", "36MB")
    check_need(40, writing("part.tmp", reports)[-2:])


def test_reels_that_give_back_what_they_reserved():
    reports = watch_unseen_endings("convert reserved $reel", 0, *BATCH, "--quota", "52MB")
    assert all(report.startswith(("FITS", "CAN'T TELL")) for report in reports), reports
    for reel in "abcd":
        check_need(45, writing(f"{reel}.flac", reports))


# convert REEL FORMAT, which writes half of the reel to a .flac, or a fifth to an .mp3.
ONE_FORMAT = """
import sys, time
_, reel, format = sys.argv
with open(reel + ".wav", "rb", 0) as source, open(f"{reel}.{format}", "wb", 0) as output:
    while piece := source.read(20_000):
        output.write(piece[: len(piece) // (2 if format == "flac" else 5)])
        time.sleep(0.0005)
"""


def watch_two_formats(formats, code, *options, sizes=(20, 20, 20)):
    body = f"for format in {formats}; do convert $reel $format; sleep 0.15; done"
    with loop(body, sizes, letters="a b c", program=ONE_FORMAT) as pid:
        return reports_on(pid, code, "--batch", *REELS[:3], *options, interval="40ms")[0]


def test_two_formats_that_are_over_the_quota():
    reports = watch_two_formats("flac mp3", 1, "--quota", "40MB")
    check_none_fits(reports[reports.index(writing("a.mp3", reports)[0]) :])
    second, third = writing("b.flac", reports), writing("c.flac", reports)
    check_need(42, second)
    check_need(42, third)
    assert 13 * MB < sizes_after("to come  1 input: ", second[-1])[0] < 15 * MB, reports
    assert second[-1].splitlines()[0].endswith(", while converting c.wav"), reports
    assert "to come" not in third[-1], reports


def test_two_formats_that_fit():
    reports = watch_two_formats("flac mp3", 0, "--quota", "48MB")
    for name in ("b.flac", "b.mp3", "c.flac", "c.mp3"):
        check_need(42, writing(name, reports))


def test_a_second_format_that_would_pass_a_limit():
    reports = watch_two_formats("mp3 flac", 1, "--drive-limit", "15MB", sizes=(20, 20, 60))
    last_reel = writing("c.mp3", reports)
    for report in last_reel:
        assert re.match(r"WON'T FIT.* size limit for the output of \S*c.wav,", report), reports
    middle = last_reel[len(last_reel) // 2]
    assert 28 * MB < sizes_after("c.wav: 15.0 MB, needs ", middle)[0] < 32 * MB, middle
    assert 11 * MB < sizes_after("c.mp3: 15.0 MB, needs ", middle)[0] < 13 * MB, middle
    assert re.search(r"c.mp3: 15.0 MB, .*, clear\n", middle), middle


run_tests(globals())
