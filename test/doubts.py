#!/usr/bin/env python3
"""Tries real exports that are cut short or given up, which have to be left in doubt."""
import os
import resource
import sys
import time

sys.dont_write_bytecode = True
from helpers import (
    ALONE, BATCH, CLOSED, ENDED, LIMIT, MB, NO_ROOM, REELS, SILENCE, check_none_fits, converter,
    create, halve, make_reels, open_input, reports_on, run_tests, sparse_file, typical_point,
    watch_steps, writing
)


def test_an_export_that_is_closed_at_its_limit():
    def work():
        resource.setrlimit(resource.RLIMIT_FSIZE, (10 * MB, 10 * MB))
        source, output, cues = open_input(), create("out.flac"), create("out.cue")
        while piece := os.read(source, 100_000):
            os.write(cues, bytes(40))
            if output is not None:
                try:
                    os.write(output, piece[:50_000])
                except OSError:
                    os.close(output)
                    output = None
            time.sleep(0.01)

    with converter(work, input_size=40 * MB) as pid:
        reports, closing = reports_on(pid, 4, interval="50ms")
    doubted = [it.startswith(f"CAN'T TELL: /out.flac{CLOSED}") for it in reports]
    first = doubted.index(True)
    assert reports[first - 1].startswith("WON'T FIT") and all(doubted[first:]), reports
    assert closing.endswith(ENDED + "CAN'T TELL"), closing


def test_an_export_that_is_given_up_and_deleted():
    """The next file usually gets its inode. Only one at the same path ends the doubt."""
    sparse_file("next.wav", 10 * MB)
    for name, code in (("1.flac", 4), ("0.flac", 0)):

        def work():
            source, output = open_input(), create("0.flac")
            for _ in range(150):
                os.write(output, os.read(source, 200_000)[:100_000])
                time.sleep(0.01)
            os.unlink("0.flac")
            time.sleep(0.2)
            os.close(output)
            os.close(source)
            halve(os.open("next.wav", os.O_RDONLY), create(name))

        with converter(work, input_size=40 * MB) as pid:
            reports, _ = reports_on(pid, code, "--drive-limit", "15MB", interval="50ms")
        later = [report for report in reports if "/next.wav" in report and f"/{name}:" in report]
        doubted = [f" /0.flac{CLOSED}" in report for report in later]
        assert set(doubted) == {name == "1.flac"}, reports


def test_an_export_that_is_given_up_after_its_input_is_closed():
    def work():
        source, output = open_input(), create("0.flac")
        for _ in range(100):
            os.write(output, os.read(source, 200_000)[:100_000])
            time.sleep(0.01)
        os.close(source)
        time.sleep(0.3)
        os.close(output)
        halve(os.open("a.wav", os.O_RDONLY), create("1.flac"), piece_size=50_000)

    for options in ([], ["--batch", "in.wav", "a.wav"]):
        make_reels([10])
        with converter(work, input_size=40 * MB) as pid:
            reports, _ = reports_on(pid, 4, "--drive-limit", "15MB", *options, interval="50ms")
        assert not any(report.startswith("FITS") for report in reports), reports
        for report in writing("1.flac", reports):
            assert "/0.flac was closed after a warning" in report, reports


BY_WAY_OF_PCM = (
    "convert $reel.wav $reel.pcm share=1; sleep 0.15;"
    f"({LIMIT}; convert $reel.pcm $reel.flac); sleep 0.15"
)


def test_the_second_step_of_the_last_reel_is_cut_short():
    [report], closing = watch_steps(BY_WAY_OF_PCM, 4, *BATCH, "--quiet", sizes=(10, 10, 10, 60))
    assert os.path.getsize("d.flac") == 15000 * 1024
    assert report.startswith("CAN'T TELL: /d.flac" + NO_ROOM), report
    assert closing == f"bash{ENDED}CAN'T TELL", closing
    assert watch_steps(BY_WAY_OF_PCM, 0, *BATCH, "--quiet", sizes=(10, 10, 10, 20)) == SILENCE


def test_a_retry_ends_no_doubt_unless_its_reel_is_open():
    body = BY_WAY_OF_PCM + "; [ $reel = d ] && convert d.pcm d.flac; sleep 0.15"
    [report], closing = watch_steps(body, 4, *BATCH, "--quiet", sizes=(10, 10, 10, 60))
    assert os.path.getsize("d.flac") == 30 * MB
    assert report.startswith("CAN'T TELL: /d.flac" + NO_ROOM), report
    assert closing == f"bash{ENDED}CAN'T TELL", closing


BY_WAY_OF_SCRATCH = """
scratch = open("scratch", "w+b", 0)
with open("a.wav", "rb", 0) as source:
    pump(source, [scratch], share=4)
    time.sleep(0.15)
scratch.seek(0)
output = open("a.out", "wb", 0)
while output.write(scratch.read(250_000) * 4) == 1_000_000:
    time.sleep(0.04)
os._exit(1)
"""


def test_a_converter_dies_with_its_export_open():
    body = f"{LIMIT}; {ALONE}"
    for options in ([], ["--quiet"]):
        (*earlier, report), closing = watch_steps(body, 4, *options, run=BY_WAY_OF_SCRATCH)
        assert report.startswith("CAN'T TELL: /a.out" + NO_ROOM), report
        assert closing.endswith(ENDED + "CAN'T TELL"), closing
        assert (earlier == []) if options else any(it.startswith("FITS") for it in earlier), earlier


LIMITED = f"({LIMIT}; convert $reel.wav out.tmp)"
MOVE = "mv out.tmp $reel.flac; sleep 0.15"


def test_the_next_reel_has_the_path_of_one_that_failed():
    reports, closing = watch_steps(f"{LIMITED}; {MOVE}", 4, *BATCH, sizes=(60, 20, 20, 20))
    first = next(report for report in reports if not report.startswith("CAN'T TELL"))
    assert 24 < typical_point([first]) < 27 and "a.wav\n  input" in first, first
    check_none_fits(reports)
    later = reports[next(at for at, report in enumerate(reports) if CLOSED in report) :]
    assert all("/out.tmp" + CLOSED in report for report in later), reports
    for reels_to_come in ("2 inputs", "1 input"):
        assert any("output   /out.tmp" in it and reels_to_come in it for it in later), reports
    assert closing == f"bash{ENDED}CAN'T TELL", closing


def test_the_reel_that_failed_is_tried_again():
    body = f"[ $reel = a ] && {LIMITED}; sleep 0.15; convert $reel.wav out.tmp; {MOVE}"
    reports, closing = watch_steps(body, 0, *BATCH, sizes=(60, 20, 20, 20))
    lifted = next(report for report in reports if report.startswith("FITS"))
    assert "to come  3 inputs" in lifted, reports
    assert any(CLOSED in report for report in reports[: reports.index(lifted)]), reports
    assert closing == f"bash{ENDED}FITS", closing


def watch_three_reels(*commands):
    """Runs the commands under the limit, on reels of 60, 20 and 20 MB. Returns the last report."""
    body = "; sleep 0.15; ".join([LIMIT, *commands, "true"])
    options = ["--batch", *REELS[:3]]
    reports, closing = watch_steps(body, 4, *options, sizes=(60, 20, 20), letters="all")
    assert closing == f"bash{ENDED}CAN'T TELL", closing
    return reports[-1]


def test_an_export_that_is_cut_short_beside_another():
    report = watch_three_reels(
        "convert b.wav b.flac hold_until=died & until [ -e b.flac ]; do sleep 0.01; done",
        "convert a.wav a.flac; mkdir died; wait",
        "convert c.wav c.flac",
    )
    assert report.startswith("CAN'T TELL: /a.flac" + NO_ROOM), report


def test_a_converter_that_reads_on_after_a_write_fails():
    body = f"({LIMIT}; convert $reel.wav $reel.flac if_cut_short=read_on hold_until=.); sleep 0.15"
    reports, _ = watch_steps(body, 4, *BATCH, sizes=(60, 20, 20, 20))
    first = next(report for report in reports if not report.startswith("CAN'T TELL"))
    assert first.startswith("WON'T FIT"), first
    check_none_fits(reports)
    for report in writing("d.flac", reports):
        assert report.startswith("CAN'T TELL: /a.flac" + NO_ROOM), reports


def test_a_path_is_named_once_for_each_wording():
    report = watch_three_reels(
        "convert a.wav out.tmp",
        "mv out.tmp a.flac; convert b.wav out.tmp trailer=6",
        "mv out.tmp b.flac; convert c.wav c.flac",
    )
    assert os.path.getsize("b.flac") == 15000 * 1024
    assert report.startswith("CAN'T TELL: /out.tmp" + CLOSED), report
    assert "\n  unknown  /out.tmp" + NO_ROOM in report, report


run_tests(globals(), at_once=3)
