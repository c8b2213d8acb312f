#!/usr/bin/env python3
"""Runs the built program, $PROGRAM, on real shell loops. It starts in an empty folder.

On a busy machine, one sample's offset and size may be far apart in time. So each number is checked
exactly in src/batch.tests, and here only the typical one.
"""
import os
import re
import signal
import sys
import tempfile
import threading
import time

sys.dont_write_bytecode = True
from helpers import (
    BATCH, ENDED, MB, REELS, UNITS, batch_reports, converter, create, halve, loop, make_reels,
    open_input, reports_on, run_tests, sizes_after, sparse_file, typical_point, watch, writing
)

PLAIN = "convert $reel.wav $reel.flac mode=ab"


def check_that_it_fits(pid):
    reports = batch_reports(pid, 0, "--drive-limit", "15MB")
    first = [report for report in writing("a.flac", reports) if report.startswith("FITS")][-1]
    assert 9 * MB < sizes_after("a.flac: .*ending near ", first)[0] < 11 * MB, first
    assert 27 * MB < sizes_after("to come  3 inputs: ", first)[0] < 33 * MB, first
    assert "the output of" not in first and "shell.out hasn't" not in first, first
    for report in reports[reports.index(first) :]:
        assert report.startswith(("FITS", "CAN'T TELL: no ")), reports
    assert "to come  1 input: " in "".join(writing("c.flac", reports)), reports
    assert "to come" not in writing("d.flac", reports)[-1], reports


def test_a_loop_that_fits():
    with loop(PLAIN) as pid:
        check_that_it_fits(pid)


def test_a_loop_of_pipelines():
    with loop("cat $reel.wav | convert - - mode=ab > $reel.flac") as pid:
        check_that_it_fits(pid)


def test_one_process_that_converts_every_reel():
    def work():
        for reel in REELS:
            source, output = os.open(reel, os.O_RDONLY), create(reel.replace("wav", "flac"))
            halve(source, output, piece_size=50_000)
            os.close(output)
            os.close(source)

    make_reels()
    with converter(work) as pid:
        check_that_it_fits(pid)


def test_the_shell_alone_tells_nothing():
    with loop(PLAIN, letters="a") as pid:
        assert watch(pid, 4).startswith("CAN'T TELL")


def test_a_quota_is_reached_in_the_third_reel():
    """The pauses have nothing open, so the drive has to be read some other way."""
    with loop(PLAIN + "; sleep 0.2") as pid:
        reports = batch_reports(pid, 1, "--quota", "25MB")
    for name in ("a.flac", "b.flac"):
        assert 60 < typical_point(writing(name, reports)) < 65, reports
        last = writing(name, reports)[-1]
        assert last.splitlines()[0].endswith(", while converting c.wav"), reports
        assert 37 * MB < sizes_after("25.0 MB, needs ", last)[0] < 43 * MB, reports
    pause = next(it for it in reports if "to come  3 inputs" in it and "no output file" in it)
    assert pause.startswith("WON'T FIT") and "ceiling  the free space on" in pause, pause
    assert "a.flac was closed" not in "".join(reports), reports


def test_a_child_has_a_limit_that_a_longer_reel_would_pass():
    with loop(f"(ulimit -f 14649; {PLAIN})", sizes=(20, 20, 60, 20)) as pid:
        reports = writing("a.flac", batch_reports(pid, 1, "--timeout", "1500ms"))
    assert 56 < typical_point(reports) < 61, reports
    ending = "the process's file size limit for the output of c.wav, while converting c.wav"
    assert reports[-1].splitlines()[0].endswith(ending), reports


def test_a_second_drive():
    with tempfile.TemporaryDirectory(dir="/dev/shm") as second:
        with loop(f"{PLAIN} {second}/$reel.mp3") as pid:
            reports = batch_reports(pid, 1, "--quota", "25MB", "--timeout", "1500ms")
        is_apart = os.stat(second).st_dev != os.stat(".").st_dev
    report = writing("a.mp3", reports)[-1]
    sizes = [sizes_after("3 inputs: ", line)[0] for line in re.findall("to come.*", report)]
    for size, real in zip(sizes, (30 * MB, 6 * MB) if is_apart else (36 * MB,), strict=True):
        assert 0.9 < size / real < 1.1, report


def test_every_child_appends_to_one_export():
    with loop("convert $reel.wav all.flac mode=ab") as pid:
        reports = batch_reports(pid, 1, "--drive-limit", "35MB")
    shared = [report for report in reports if report.startswith("WON'T FIT: writing")]
    assert 85.5 < typical_point(shared) < 89.5 and "to come" not in "".join(shared), reports
    assert re.match(r".*, while converting \S*d.wav\n", shared[len(shared) // 2]), reports


def test_a_child_outlives_the_shell():
    def kill_early_in_b(pid):
        while not (os.path.exists("b.flac") and os.path.getsize("b.flac") > 2 * MB):
            time.sleep(0.01)
        os.kill(pid, signal.SIGKILL)

    with loop(PLAIN) as pid:
        threading.Thread(target=kill_early_in_b, args=(pid,), daemon=True).start()
        reports, closing = reports_on(pid, 0, *BATCH, interval="50ms")
        assert os.path.getsize("b.flac") == 10 * MB and not os.path.exists("c.flac")
    assert re.search(r" of 80.0 MB \(4\d\.\d%\)", "".join(reports)), reports
    assert closing == f"bash{ENDED}FITS", closing


def test_two_reels_side_by_side():
    with loop(f"{{ {PLAIN} & }}", letters="a b") as pid:
        reports = batch_reports(pid, 4, "--timeout", "700ms")
    assert reports[-1].startswith("CAN'T TELL: several inputs are open at once\n"), reports


def test_the_watcher_leaves_itself_out():
    """The shell ends first, and the watcher's own report would be an export that never grows."""
    body = f'{{ "$PROGRAM" $$ --batch a.wav --interval 50ms > report & }}; {PLAIN}; exit'
    with loop(body, letters="a"):
        deadline = time.monotonic() + 30
        while not (os.path.exists("report") and ENDED in open("report").read()):
            assert time.monotonic() < deadline, open("report").read()
            time.sleep(0.05)
    assert open("report").read().endswith(ENDED + "FITS\n"), open("report").read()


def test_thousands_of_reels():
    def work():
        halve(os.open("0.wav", os.O_RDONLY), create("0.flac"))

    make_reels(())
    names = [sparse_file(f"{at}.wav", 20 * MB if at == 0 else 50_000) for at in range(5000)]
    with converter(work) as pid:
        report = watch(pid, 1, "--timeout", "3s", "--quota", "100MB", "--batch", *names)

    # A write in the middle of a look shows as overhead, which each of these reels is then given.
    found = re.search(r"overhead \+(\S+) (\w+)", report)
    expected = 4999 * (25_000 + (float(found[1]) * UNITS[found[2]] if found else 0))
    assert 0.92 < sizes_after("to come  4999 inputs: ", report)[0] / expected < 1.08, report


def test_an_export_that_is_given_up_after_its_input_is_closed():
    def work():
        source, output = open_input(), create("0.flac")
        for _ in range(100):
            os.write(output, os.read(source, 200_000)[:100_000])
            time.sleep(0.01)
        os.close(source)
        time.sleep(0.3)
        os.close(output)
        halve(os.open("a.wav", os.O_RDONLY), create("1.flac"), piece_size=50_000)

    for options in ([], ["--batch", "in.wav", "a.wav"]):
        make_reels([10])
        with converter(work, input_size=40 * MB) as pid:
            reports, _ = reports_on(pid, 4, "--drive-limit", "15MB", *options, interval="50ms")
        assert not any(report.startswith("FITS") for report in reports), reports
        for report in writing("1.flac", reports):
            assert "/0.flac was closed after a warning" in report, reports


run_tests(globals())
