"""What the scripts share: pretend converters, and ways to run $PROGRAM on them."""
import contextlib
import os
import re
import signal
import subprocess
import time
import traceback

MB = 1_000_000
UNITS = {"B": 1, "kB": 1e3, "MB": 1e6, "GB": 1e9, "TB": 1e12}


@contextlib.contextmanager
def converter(work, input_size=None):
    """Runs `work` in a child, which is killed afterward, or after a minute.

    Any file that the child has open for writing is an output, for however short a time. So its
    input is made here, and it isn't watched until it has let go of this script's own files.
    """
    if input_size is not None:
        sparse_file("in.wav", input_size)
    started, starting = os.pipe()
    pid = os.fork()
    if pid == 0:
        try:
            signal.alarm(60)
            null = os.open(os.devnull, os.O_RDWR)
            for standard in range(3):
                os.dup2(null, standard)
            os.closerange(3, 1024)
            work()
        except Exception:
            with open("converter.log", "w") as log:
                traceback.print_exc(file=log)
        finally:
            os._exit(0)
    try:
        os.close(starting)
        os.read(started, 1)  # returns when the child closes its end
        yield pid
    finally:
        os.close(started)
        os.kill(pid, signal.SIGKILL)
        os.waitpid(pid, 0)
        assert not os.path.exists("converter.log"), open("converter.log").read()


def sparse_file(name, size):
    with open(name, "wb") as file:
        file.truncate(size)
    return name


def open_input():
    return os.open("in.wav", os.O_RDONLY)


def create(name):
    return os.open(name, os.O_WRONLY | os.O_CREAT | os.O_TRUNC)


def halve(source, output, piece_size=20_000):
    """Writes half as much as it reads, at a few megabytes a second."""
    while piece := os.read(source, piece_size):
        os.write(output, piece[: len(piece) // 2])
        time.sleep(0.004)


def reports_on(pid, code, *options, interval="200ms"):
    """Checks the exit code, and returns the reports and the last line."""
    command = [os.environ["PROGRAM"], str(pid), "--interval", interval, *options]
    run = subprocess.run(command, capture_output=True, text=True, timeout=50)
    assert (run.returncode, run.stderr) == (code, ""), run
    return re.findall(r"^[A-Z].*\n(?:  .*\n)*", run.stdout, re.M), run.stdout.splitlines()[-1]


def watch(pid, code, *options, **timing):
    """Checks the exit code, and returns the last report."""
    return reports_on(pid, code, *options, **timing)[0][-1]


def sizes_after(label, report):
    """The likely, low and high sizes that follow a label."""
    found = re.search(label + r"(\S+) (\w+) \((\S+) (\w+) to (\S+) (\w+)\)", report).groups()
    return [round(float(found[at]) * UNITS[found[at + 1]]) for at in (0, 2, 4)]


def run_tests(names):
    for name, test in list(names.items()):
        if name.startswith("test_"):
            print(name, flush=True)
            test()
