"""The pretend converter that shell loops run. `loop` in helpers.py passes its text to python3 -c.

    convert IN OUT... [OPTION=VALUE]...

A name of - is a standard stream. The options are the keywords of `convert` below.

With STEPPED in its environment, it stops the watcher whenever it works, and converts a megabyte
between each two samples. So no sample sees half a step, however busy the machine is.
"""
import contextlib
import fcntl
import os
import signal
import sys
import time

MB = 1_000_000
IS_STEPPED = "STEPPED" in os.environ
PIECE, PAUSE = (MB, 0.03) if IS_STEPPED else (20_000, 0.001)


def read(path):
    with open(path) as file:
        return file.read()


def stop_between_samples():
    """The watcher leaves its ID in a link, by TELL_ID in helpers.py."""
    while not os.path.islink("watcher"):
        time.sleep(0.01)
    watcher = int(os.readlink("watcher"))
    state = lambda: read(f"/proc/{watcher}/stat").rpartition(")")[2].split()[0]
    while True:
        reads = read(f"/proc/{watcher}/io")
        time.sleep(0.01)
        is_asleep = state() == "S"
        os.kill(watcher, signal.SIGSTOP)
        while state() != "T":
            time.sleep(0.001)
        if is_asleep and read(f"/proc/{watcher}/io") == reads:
            return watcher
        os.kill(watcher, signal.SIGCONT)


@contextlib.contextmanager
def step():
    if not IS_STEPPED:
        yield
        return
    turn = os.open(".", os.O_RDONLY)  # Converters that run side by side take turns.
    fcntl.flock(turn, fcntl.LOCK_EX)
    watcher = stop_between_samples()
    try:
        yield
    finally:
        os.kill(watcher, signal.SIGCONT)
        os.close(turn)


def write_shares(piece, outputs, share):
    """Returns whether all of it was written."""
    parts = [piece[: len(piece) // each] for each in (share, 10)]
    try:
        return all(output.write(part) == len(part) for output, part in zip(outputs, parts))
    except OSError:
        return False


def pump(source, outputs, share=2, pause=PAUSE, until=None, if_cut_short="die"):
    """Converts to the end of the source, or to an offset."""
    while until is None or source.tell() < until:
        with step():
            piece = source.read(PIECE)
            is_whole = write_shares(piece, outputs, share)
        if not is_whole and if_cut_short == "die":
            os._exit(1)
        if not piece:
            return
        time.sleep(pause)


def set_ahead(output, how):
    if how == "length":
        output.truncate(10 * MB)
    elif how == "both":
        os.posix_fallocate(output.fileno(), 0, 10 * MB)
    elif how == "spare_space":  # 1 is FALLOC_FL_KEEP_SIZE
        import ctypes

        long = ctypes.c_long
        assert ctypes.CDLL(None).fallocate(output.fileno(), 1, long(0), long(15 * MB)) == 0


def convert(
    source,
    *outputs,
    share=2,  # The first output gets one part in this many of what's read. A second gets a tenth.
    mode="wb",  # "ab" appends, and "r+b" overwrites.
    pause=PAUSE,  # the seconds after each piece
    ahead=None,  # "length" or "both" of 10 MB, or 15 MB of "spare_space" that it gives back
    if_cut_short="die",  # or "read_on"
    hold_until=None,  # It stays open at the input's end until this file exists, and 0.3 s longer.
    unseen=0,  # the megabytes at the input's end that are converted in the step that closes it
    trailer=0,  # the megabytes that are added to the first output in that step
    rename=None,  # where the first output is moved in that step
):
    with step():
        source = open(0 if source == "-" else source, "rb", 0)
        outputs = [open(1 if name == "-" else name, mode, 0) for name in outputs]
        set_ahead(outputs[0], ahead)

    until = os.fstat(source.fileno()).st_size - int(unseen) * MB if unseen else None
    pump(source, outputs, int(share), float(pause), until, if_cut_short)
    if hold_until:
        while not os.path.exists(hold_until):
            time.sleep(0.01)
        time.sleep(0.3)

    with step():
        write_shares(source.read(), outputs, int(share))
        write_shares(bytes(int(trailer) * MB), outputs[:1], 1)
        if ahead == "spare_space":
            outputs[0].truncate()
        for file in (*outputs, source):
            file.close()
        if rename:
            os.rename(outputs[0].name, rename)


def main():
    options = dict(word.split("=") for word in sys.argv[1:] if "=" in word)
    convert(*(word for word in sys.argv[1:] if "=" not in word), **options)
