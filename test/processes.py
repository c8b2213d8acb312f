#!/usr/bin/env python3
"""Tries how real processes and threads are followed, and that they aren't disturbed."""
import contextlib
import ctypes
import fcntl
import os
import re
import signal
import sys
import threading
import time

sys.dont_write_bytecode = True
from helpers import (
    BATCH, ENDED, MB, PLAIN, check_refused, converter, create, loop, open_input, reports_on,
    run_tests, watch
)


def exit_this_thread():
    ctypes.CDLL(None).pthread_exit(None)


def state_of(pid):
    with open(f"/proc/{pid}/stat") as stat:
        return stat.read().rpartition(")")[2].split()[0]


def test_a_converter_outlives_its_main_thread():
    """It isn't collected until the watch is over."""

    def convert():
        source, output = open_input(), create("out.flac")
        for step in range(200):
            os.write(output, os.read(source, 200_000)[: 20_000 if step < 100 else None])
            time.sleep(0.012)
        os._exit(0)

    def work():
        threading.Thread(target=convert).start()
        time.sleep(0.7)
        exit_this_thread()

    for is_late in (False, True):
        with converter(work, input_size=40 * MB) as pid:
            while is_late and state_of(pid) != "Z":
                time.sleep(0.01)
            reports, closing = reports_on(pid, 1, "--drive-limit", "15MB", interval="50ms")
            assert os.path.getsize("out.flac") == 22 * MB
            check_refused(f"no process {pid} is running", pid)
        assert re.search(r" of 40.0 MB \((9\d|100)\.\d%\)", "".join(reports)), reports
        assert closing.endswith(ENDED + "WON'T FIT"), closing


def test_each_thread_starts_the_next_and_ends():
    def convert(source, output):
        piece = os.read(source, 20_000)
        if not piece:
            os._exit(0)
        os.write(output, piece[:10_000])
        time.sleep(0.001)
        threading.Thread(target=convert, args=(source, output)).start()

    def work():
        convert(open_input(), create("out.flac"))
        exit_this_thread()

    with converter(work, input_size=20 * MB) as pid:
        reports, _ = reports_on(pid, 1, "--drive-limit", "5MB", interval="1ms")
        assert os.path.getsize("out.flac") == 10 * MB, reports
    assert "was closed" not in "".join(reports), reports


def test_the_shell_alone_tells_nothing():
    with loop(PLAIN, letters="a") as pid:
        assert watch(pid, 4).startswith("CAN'T TELL")


def test_a_child_outlives_the_shell():
    def kill_early_in_b(pid):
        while not (os.path.exists("b.flac") and os.path.getsize("b.flac") > 2 * MB):
            time.sleep(0.01)
        os.kill(pid, signal.SIGKILL)

    with loop(PLAIN) as pid:
        threading.Thread(target=kill_early_in_b, args=(pid,), daemon=True).start()
        reports, closing = reports_on(pid, 0, *BATCH, interval="50ms")
        assert os.path.getsize("b.flac") == 10 * MB and not os.path.exists("c.flac")
    assert re.search(r" of 80.0 MB \(4\d\.\d%\)", "".join(reports)), reports
    assert closing == f"bash{ENDED}FITS", closing


def test_the_watcher_leaves_itself_out():
    """The shell ends first, and the watcher's own report would be an export that never grows."""
    body = f'{{ "$PROGRAM" $$ --batch a.wav --interval 50ms > report & }}; {PLAIN}; exit'
    with loop(body, letters="a"):
        deadline = time.monotonic() + 30
        while not (os.path.exists("report") and ENDED in open("report").read()):
            assert time.monotonic() < deadline, open("report").read()
            time.sleep(0.05)
    assert open("report").read().endswith(ENDED + "FITS\n"), open("report").read()


def test_watching_leaves_the_converter_alone():
    """Any signal would stay pending, and a lease sends one if its file is so much as opened."""
    with open("take.flac", "wb") as file:
        file.write(bytes(5000))

    def work():
        signal.pthread_sigmask(signal.SIG_BLOCK, signal.valid_signals() - {signal.SIGALRM})
        for file in (open_input(), os.open("take.flac", os.O_WRONLY)):
            os.lseek(file, 1000, os.SEEK_SET)
            fcntl.fcntl(file, fcntl.F_SETLEASE, fcntl.F_WRLCK)
        os.mkdir("ready")
        time.sleep(60)

    def state(pid):
        with open(f"/proc/{pid}/status") as status:
            signals = re.findall(r"^(?:SigPnd|ShdPnd|TracerPid):.*", status.read(), re.M)
        offsets = [open(f"/proc/{pid}/fdinfo/{number}").read() for number in (3, 4)]
        files = {name: os.stat(name) for name in [".", *os.listdir()]}
        return signals, offsets, {name: (it.st_size, it.st_ctime_ns) for name, it in files.items()}

    with converter(work, input_size=MB) as pid:
        while not os.path.exists("ready"):
            assert not os.waitid(os.P_PID, pid, os.WEXITED | os.WNOHANG | os.WNOWAIT)
            time.sleep(0.01)
        before = state(pid)
        for code, options in [
            (4, []),
            (4, ["--input", "in.wav", "--ignore", "take.flac"]),
            (1, ["--drive-limit", "1kB"]),
        ]:
            watch(pid, code, "--timeout", "300ms", *options, interval="20ms")
        assert state(pid) == before, (before, state(pid))

        # This shows that opening one would have been noticed.
        with contextlib.suppress(BlockingIOError):
            os.open("in.wav", os.O_RDONLY | os.O_NONBLOCK)
        assert state(pid)[0] != before[0]


def test_files_that_come_and_go_are_no_error():
    def work():
        deadline = time.monotonic() + 3
        while time.monotonic() < deadline:
            os.close(create("flicker"))

    with converter(work) as pid:
        watch(pid, 4, interval="1ms")


run_tests(globals())
