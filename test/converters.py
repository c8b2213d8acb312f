#!/usr/bin/env python3
"""Runs the built program, $PROGRAM, on real processes. It starts in an empty folder."""
import contextlib
import ctypes
import fcntl
import itertools
import os
import re
import resource
import signal
import statistics
import sys
import threading
import time

sys.dont_write_bytecode = True
from helpers import (
    CLOSED, ENDED, MB, check_refused, converter, create, halve, open_input, reports_on, run_tests,
    sizes_after, sparse_file, watch
)


def test_a_job_that_fits_is_watched_to_its_end():
    def work():
        output = create("out.flac")
        os.write(output, bytes(300_000))
        halve(open_input(), output)

    with converter(work, input_size=16 * MB) as pid:
        report = watch(pid, 0)
    _, low, high = sizes_after("ending near ", report)
    assert low <= os.path.getsize("out.flac") == 8_300_000 <= high < 10 * MB, report


def test_writing_really_fails_where_the_limit_was_forecast():
    def work():
        source = open_input()
        signal.signal(signal.SIGXFSZ, signal.SIG_DFL)
        resource.setrlimit(resource.RLIMIT_CORE, (0, 0))
        resource.setrlimit(resource.RLIMIT_FSIZE, (10 * MB, 20 * MB))
        halve(source, create("out.flac"))

    with converter(work, input_size=40 * MB) as pid:
        report = watch(pid, 1, "--once")
        assert os.path.getsize("out.flac") < 10 * MB, "the warning came too late"
        ended = os.waitid(os.P_PID, pid, os.WEXITED | os.WNOWAIT)
    assert ended.si_status == signal.SIGXFSZ
    found = re.match(r"WON'T FIT.* range (\S+)% to (\S+)%, on reaching the process's file", report)
    assert 35 < float(found[1]) <= 50 <= float(found[2]) < 65, report


def test_two_outputs_share_the_real_free_space():
    """Each output is 65% of what's free, but is all holes, so it takes no space."""
    space = os.statvfs(".")
    size = space.f_bavail * space.f_frsize * 65 // 100

    def work():
        source, outputs = open_input(), [create("left.wav"), create("right.wav")]
        for step in itertools.count(1):
            os.lseek(source, size // 10_000 * step, os.SEEK_SET)
            for output in outputs:
                os.ftruncate(output, size // 10_000 * step)
            time.sleep(0.004)

    with converter(work, input_size=size) as pid:
        report = watch(pid, 1, "--once")
        watch(pid, 0, "--once", "--ignore", "right.wav")
    assert "on reaching the free space on" in report and report.count("ceiling ") == 1, report


def test_reserved_space_is_not_needed_again():
    for mode in (0, 1):  # 1 is FALLOC_FL_KEEP_SIZE

        def work():
            output, long = create(f"out{mode}.flac"), ctypes.c_long
            assert ctypes.CDLL(None).fallocate(output, mode, long(0), long(30 * MB)) == 0
            halve(open_input(), output)

        with converter(work, input_size=40 * MB) as pid:
            report = watch(pid, 0, "--once")
        assert sizes_after("needs ", report) == [0, 0, 0], report


def test_a_deleted_file_is_an_output_and_shared_memory_is_not():
    def work():
        os.memfd_create("audio")
        scratch = create("scratch")
        os.unlink("scratch")
        halve(open_input(), scratch)

    with converter(work, input_size=40 * MB) as pid:
        report = watch(pid, 1, "--once", "--drive-limit", "10MB")
    assert "the drive's file size limit for a deleted file on descriptor" in report, report
    assert "unknown" not in report, report


def test_a_limit_that_is_passed_after_the_input_is_closed():
    def work():
        source, output = open_input(), create("out.flac")
        while piece := os.read(source, 100_000):
            os.write(output, piece[:10_000])
            time.sleep(0.004)
        os.close(source)
        for _ in range(200):
            os.write(output, bytes(100_000))
            time.sleep(0.015)

    with converter(work, input_size=40 * MB) as pid:
        reports, closing = reports_on(pid, 1, "--drive-limit", "10MB", interval="50ms")
    past = "WON'T FIT: already past the drive's file size limit for /out.flac\n"
    assert reports[-1].startswith(past) and "%" not in reports[-1], reports
    assert closing.endswith(ENDED + "WON'T FIT"), closing


def test_named_inputs_stay_in_the_total():
    parts = [sparse_file(f"part{at}.wav", 20 * MB) for at in range(4)]

    def work():
        output = create("out.flac")
        for part in parts:
            source = os.open(part, os.O_RDONLY)
            halve(source, output, piece_size=50_000)
            os.close(source)

    with converter(work) as pid:
        named = [word for part in parts for word in ("--input", part)]
        reports, _ = reports_on(pid, 1, "--drive-limit", "35MB", *named, interval="100ms")
    for report in reports:
        assert all(part in report for part in parts) and " of 80.0 MB (" in report, report

    # On a busy machine, one sample's offset and size may be far apart in time. So each point is
    # checked in src/report.tests, and here only the typical one.
    points = [float(point) for point in re.findall(r"would fail at (\S+)%", "".join(reports))]
    assert 85.5 <= statistics.median(points) <= 89.5, reports
    assert reports[-1].startswith("WON'T FIT: already past "), reports


def test_an_export_that_is_closed_at_its_limit():
    def work():
        resource.setrlimit(resource.RLIMIT_FSIZE, (10 * MB, 10 * MB))
        source, output, cues = open_input(), create("out.flac"), create("out.cue")
        while piece := os.read(source, 100_000):
            os.write(cues, bytes(40))
            if output is not None:
                try:
                    os.write(output, piece[:50_000])
                except OSError:
                    os.close(output)
                    output = None
            time.sleep(0.01)

    with converter(work, input_size=40 * MB) as pid:
        reports, closing = reports_on(pid, 4, interval="50ms")
    doubted = [it.startswith(f"CAN'T TELL: /out.flac{CLOSED}") for it in reports]
    first = doubted.index(True)
    assert reports[first - 1].startswith("WON'T FIT") and all(doubted[first:]), reports
    assert closing.endswith(ENDED + "CAN'T TELL"), closing


def test_an_export_that_is_given_up_and_deleted():
    """The next file usually gets its inode. Only one at the same path ends the doubt."""
    sparse_file("next.wav", 10 * MB)
    for name, code in (("1.flac", 4), ("0.flac", 0)):

        def work():
            source, output = open_input(), create("0.flac")
            for _ in range(150):
                os.write(output, os.read(source, 200_000)[:100_000])
                time.sleep(0.01)
            os.unlink("0.flac")
            time.sleep(0.2)
            os.close(output)
            os.close(source)
            halve(os.open("next.wav", os.O_RDONLY), create(name))

        with converter(work, input_size=40 * MB) as pid:
            reports, _ = reports_on(pid, code, "--drive-limit", "15MB", interval="50ms")
        later = [report for report in reports if "/next.wav" in report and f"/{name}:" in report]
        doubted = [f" /0.flac{CLOSED}" in report for report in later]
        assert set(doubted) == {name == "1.flac"}, reports


def exit_this_thread():
    ctypes.CDLL(None).pthread_exit(None)


def state_of(pid):
    with open(f"/proc/{pid}/stat") as stat:
        return stat.read().rpartition(")")[2].split()[0]


def test_a_converter_outlives_its_main_thread():
    """It isn't collected until the watch is over."""

    def convert():
        source, output = open_input(), create("out.flac")
        for step in range(200):
            os.write(output, os.read(source, 200_000)[: 20_000 if step < 100 else None])
            time.sleep(0.012)
        os._exit(0)

    def work():
        threading.Thread(target=convert).start()
        time.sleep(0.7)
        exit_this_thread()

    for is_late in (False, True):
        with converter(work, input_size=40 * MB) as pid:
            while is_late and state_of(pid) != "Z":
                time.sleep(0.01)
            reports, closing = reports_on(pid, 1, "--drive-limit", "15MB", interval="50ms")
            assert os.path.getsize("out.flac") == 22 * MB
            check_refused(f"no process {pid} is running", pid)
        assert re.search(r" of 40.0 MB \((9\d|100)\.\d%\)", "".join(reports)), reports
        assert closing.endswith(ENDED + "WON'T FIT"), closing


def test_each_thread_starts_the_next_and_ends():
    def convert(source, output):
        piece = os.read(source, 20_000)
        if not piece:
            os._exit(0)
        os.write(output, piece[:10_000])
        time.sleep(0.001)
        threading.Thread(target=convert, args=(source, output)).start()

    def work():
        convert(open_input(), create("out.flac"))
        exit_this_thread()

    with converter(work, input_size=20 * MB) as pid:
        reports, _ = reports_on(pid, 1, "--drive-limit", "5MB", interval="1ms")
        assert os.path.getsize("out.flac") == 10 * MB, reports
    assert "was closed" not in "".join(reports), reports


def test_a_thousand_outputs_with_odd_names():
    def work():
        source = open_input()
        outputs = [create(b"track\n\xff%d" % at) for at in range(1000)]
        while os.read(source, 1000):
            for output in outputs:
                os.write(output, b"0123456789")
            time.sleep(0.02)

    with converter(work, input_size=4 * MB) as pid:
        report = watch(pid, 1, "--once", "--drive-limit", "10kB")
    assert report.count("\n  output   /track ") == 1000, report


def test_watching_leaves_the_converter_alone():
    """Any signal would stay pending, and a lease sends one if its file is so much as opened."""
    with open("take.flac", "wb") as file:
        file.write(bytes(5000))

    def work():
        signal.pthread_sigmask(signal.SIG_BLOCK, signal.valid_signals() - {signal.SIGALRM})
        for file in (open_input(), os.open("take.flac", os.O_WRONLY)):
            os.lseek(file, 1000, os.SEEK_SET)
            fcntl.fcntl(file, fcntl.F_SETLEASE, fcntl.F_WRLCK)
        os.mkdir("ready")
        time.sleep(60)

    def state(pid):
        with open(f"/proc/{pid}/status") as status:
            signals = re.findall(r"^(?:SigPnd|ShdPnd|TracerPid):.*", status.read(), re.M)
        offsets = [open(f"/proc/{pid}/fdinfo/{number}").read() for number in (3, 4)]
        files = {name: os.stat(name) for name in [".", *os.listdir()]}
        return signals, offsets, {name: (it.st_size, it.st_ctime_ns) for name, it in files.items()}

    with converter(work, input_size=MB) as pid:
        while not os.path.exists("ready"):
            assert not os.waitid(os.P_PID, pid, os.WEXITED | os.WNOHANG | os.WNOWAIT)
            time.sleep(0.01)
        before = state(pid)
        for code, options in [
            (4, []),
            (4, ["--input", "in.wav", "--ignore", "take.flac"]),
            (1, ["--drive-limit", "1kB"]),
        ]:
            watch(pid, code, "--timeout", "300ms", *options, interval="20ms")
        assert state(pid) == before, (before, state(pid))

        # This shows that opening one would have been noticed.
        with contextlib.suppress(BlockingIOError):
            os.open("in.wav", os.O_RDONLY | os.O_NONBLOCK)
        assert state(pid)[0] != before[0]


def test_files_that_come_and_go_are_no_error():
    def work():
        deadline = time.monotonic() + 3
        while time.monotonic() < deadline:
            os.close(create("flicker"))

    with converter(work) as pid:
        watch(pid, 4, interval="1ms")


run_tests(globals())
