"""What the scripts share: pretend converters and shell loops, and ways to run $PROGRAM on them."""
import contextlib
import multiprocessing
import os
import re
import signal
import statistics
import subprocess
import tempfile
import time
import traceback

MB = 1_000_000
UNITS = {"B": 1, "kB": 1e3, "MB": 1e6, "GB": 1e9, "TB": 1e12}
START = os.getcwd()

with open(os.path.join(os.path.dirname(__file__), "convert.py")) as file:
    CONVERT = file.read()

# Put before the watcher's command, this tells a stepped converter which process to stop.
TELL_ID = ["sh", "-c", 'ln -s $$ watcher && exec "$@"', "sh"]
LIMIT = "ulimit -f 15000"
ALONE = 'exec python3 -Sc "$CONVERT" > /dev/null'  # The shell becomes the one converter.
PLAIN = "convert $reel.wav $reel.flac mode=ab"

REELS = [f"{letter}.wav" for letter in "abcd"]
BATCH = ["--batch", *REELS]

CLOSED = " was closed after a warning, and may be incomplete\n"
NO_ROOM = " was left with no room to grow, and may be incomplete\n"
ENDED = " has ended. The last forecast was: "
SILENCE = ([], None)  # what `reports_on` returns if nothing was printed


@contextlib.contextmanager
def converter(work, input_size=None):
    """Runs `work` in a child, which is killed afterward, or after a minute.

    Any file that the child has open for writing is an output, for however short a time. So its
    input is made here, and it isn't watched until it has let go of this script's own files.
    """
    if input_size is not None:
        sparse_file("in.wav", input_size)
    started, starting = os.pipe()
    pid = os.fork()
    if pid == 0:
        try:
            signal.alarm(60)
            null = os.open(os.devnull, os.O_RDWR)
            for standard in range(3):
                os.dup2(null, standard)
            os.closerange(3, 1024)
            work()
        except Exception:
            with open("converter.log", "w") as log:
                traceback.print_exc(file=log)
        finally:
            os._exit(0)
    try:
        os.close(starting)
        os.read(started, 1)  # returns when the child closes its end
        yield pid
    finally:
        os.close(started)
        os.kill(pid, signal.SIGKILL)
        os.waitpid(pid, 0)
        assert not os.path.exists("converter.log"), open("converter.log").read()


def sparse_file(name, size):
    with open(name, "wb") as file:
        file.truncate(size)
    return name


def open_input():
    return os.open("in.wav", os.O_RDONLY)


def create(name):
    return os.open(name, os.O_WRONLY | os.O_CREAT | os.O_TRUNC)


def halve(source, output, piece_size=20_000):
    """Writes half as much as it reads, at a few megabytes a second."""
    while piece := os.read(source, piece_size):
        os.write(output, piece[: len(piece) // 2])
        time.sleep(0.004)


def command_for(pid, *options):
    return [os.environ["PROGRAM"], str(pid), *options]


def reports_in(printed):
    """Returns the reports, and the closing line or None. The current folder is shortened to /."""
    assert printed == "" or printed.endswith("\n"), printed
    reports = re.findall(r".*\n(?:  .*\n)*", printed.replace(os.getcwd() + "/", "/"))
    closing = reports.pop().removesuffix("\n") if reports and ENDED in reports[-1] else None
    return reports, closing


def reports_on(pid, code, *options, interval="200ms", prefix=()):
    """Runs a watch, checks its exit code, and returns the reports in what it printed."""
    command = [*prefix, *command_for(pid, "--interval", interval, *options)]
    run = subprocess.run(command, capture_output=True, text=True, timeout=50)
    assert (run.returncode, run.stderr) == (code, ""), run
    return reports_in(run.stdout)


def check_refused(message, pid, *options):
    run = subprocess.run(command_for(pid, *options), capture_output=True, text=True, timeout=50)
    assert (run.returncode, run.stdout, run.stderr) == (2, "", f"willfit: {message}\n"), run


def watch(pid, code, *options, **timing):
    """Checks the exit code, and returns the last report."""
    return reports_on(pid, code, *options, **timing)[0][-1]


def sizes_after(label, report):
    """The likely, low and high sizes that follow a label."""
    found = re.search(label + r"(\S+) (\w+) \((\S+) (\w+) to (\S+) (\w+)\)", report).groups()
    return [round(float(found[at]) * UNITS[found[at + 1]]) for at in (0, 2, 4)]


def make_reels(sizes=(20, 20, 20, 20)):
    os.chdir(tempfile.mkdtemp(dir=START))
    for name, size in zip(REELS, sizes):
        sparse_file(name, size * MB)


@contextlib.contextmanager
def loop(
    body, sizes=(20, 20, 20, 20), letters="a b c d", run="main()", stepped=False, old_exports=False
):
    """A shell whose own standard output is an idle file. All its processes are killed afterward.

    Its `convert` command is convert.py, with the code in `run` added at the end.
    """
    make_reels(sizes)
    for letter in letters.split() if old_exports else []:
        with open(f"{letter}.flac", "wb") as file:
            file.write(bytes(10 * MB))
    script = f'convert() {{ python3 -Sc "$CONVERT" "$@"; }}; for reel in {letters}; do {body}; done'
    with open("shell.out", "w") as idle:
        shell = subprocess.Popen(
            ["bash", "-c", script + "; wait"],
            env={**os.environ, "CONVERT": CONVERT + run, **({"STEPPED": "1"} if stepped else {})},
            stdin=subprocess.DEVNULL,
            stdout=idle,
            stderr=subprocess.DEVNULL,
            start_new_session=True,
        )
    try:
        yield shell.pid
    finally:
        os.killpg(shell.pid, signal.SIGKILL)  # The shell isn't collected yet, so the ID is its own.
        shell.wait()


def batch_reports(pid, code, *options):
    return reports_on(pid, code, *BATCH, *options, interval="50ms")[0]


def watch_steps(body, code, *options, interval="30ms", **reels):
    """`reports_on` a loop whose converters only work between two samples."""
    with loop(body, stepped=True, **reels) as pid:
        return reports_on(pid, code, *options, interval=interval, prefix=TELL_ID)


def watch_two_formats(formats, code, *options, sizes=(20, 20, 20)):
    """Converts three reels to each format in turn. A .flac is half a reel, and an .mp3 a fifth."""
    outputs = {"flac": "$reel.flac share=2", "mp3": "$reel.mp3 share=5"}
    passes = [f"convert $reel.wav {outputs[it]} pause=0.0005; sleep 0.15" for it in formats.split()]
    with loop("; ".join(passes), sizes, letters="a b c") as pid:
        return reports_on(pid, code, "--batch", *REELS[:3], *options, interval="40ms")[0]


def writing(name, reports):
    found = [report for report in reports if f"/{name}: " in report.partition("\n  output ")[2]]
    assert found, reports
    return found


def typical_point(reports):
    points = re.findall(r"^WON'T FIT: writing would fail at (\S+)%", "".join(reports), re.M)
    return statistics.median(map(float, points))


def check_need(megabytes, reports):
    needs = [sizes_after("quota on .*, needs ", it)[0] for it in reports if ", needs " in it]
    assert abs(statistics.median(needs) / MB - megabytes) < 1.5, reports


def check_none_fits(reports):
    assert not any(report.startswith("FITS") for report in reports), reports


def run_alone(test):
    print(test.__name__, flush=True)
    os.chdir(tempfile.mkdtemp(dir=START))
    test()


def run_tests(names, at_once=1):
    """Runs each test in an empty folder. Long ones that mostly wait can be run several at once."""
    tests = [test for name, test in names.items() if name.startswith("test_")]
    with multiprocessing.get_context("fork").Pool(at_once) as pool:
        pool.map(run_alone, tests, chunksize=1)
