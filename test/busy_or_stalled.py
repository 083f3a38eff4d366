#!/usr/bin/env python3
"""Checks that the built program, $PROGRAM, loses nobody's work while it's busy or its terminal takes
no output. On a simulated machine, work takes no time and a terminal never stalls."""
import csv
import fcntl
import itertools
import os
import pty
import select
import signal
import struct
import termios
import time
from pathlib import Path

HARBOR = Path(__file__).resolve().parent.parent / "examples" / "harbor.csv"
LIST, SPARE = Path("list.csv"), Path("rescued-list-1.csv")
PAGE_DOWN = "\x1b[6~"
STOPS = [signal.SIGTERM, signal.SIGHUP, signal.SIGINT, signal.SIGQUIT]

signal.alarm(180)  # A program that hangs fails the script, and loses its terminal.
for stop in STOPS:
    signal.signal(stop, signal.SIG_DFL)  # The program would go on ignoring one that this script did.


def write_ten_hours():
    header, *words = csv.reader(HARBOR.read_text().splitlines())
    with open("long.csv", "w", newline="") as file:
        writer = csv.writer(file)
        writer.writerow(header)
        for offset in range(0, 838 * 43, 43):
            for start, end, *rest in words:
                writer.writerow([f"{float(start) + offset:.2f}", f"{float(end) + offset:.2f}", *rest])


def wait_until(is_done, complaint):
    deadline = time.monotonic() + 15
    while not is_done():
        assert time.monotonic() < deadline, complaint
        time.sleep(0.02)


class Session:
    """Opens a transcript with no list, and locks card 1."""

    def __init__(self, transcript, *options):
        LIST.unlink(missing_ok=True)
        SPARE.unlink(missing_ok=True)
        self.keyboard, self.terminal = pty.openpty()
        fcntl.ioctl(self.terminal, termios.TIOCSWINSZ, struct.pack("4H", 24, 80, 0, 0))
        self.child = os.fork()
        if self.child == 0:
            os.setsid()
            fcntl.ioctl(self.terminal, termios.TIOCSCTTY, 0)
            for stream in range(3):
                os.dup2(self.terminal, stream)
            os.execv(os.environ["PROGRAM"], ["regrouper", transcript, LIST, *options])
        self.press("", "q quit")
        self.press("l" + PAGE_DOWN, " lock")

    def press(self, keys, expected):
        os.write(self.keyboard, keys.encode())
        screen = b""
        while expected.encode() not in screen:
            screen += os.read(self.keyboard, 65536)

    def start_on(self, keys, moment=0.2):
        """Types the keys, and gives the program a moment to begin on them."""
        os.write(self.keyboard, keys.encode())
        time.sleep(moment)

    def stall(self):
        termios.tcflow(self.terminal, termios.TCOOFF)

    def resume(self):
        termios.tcflow(self.terminal, termios.TCOON)

    def terminate(self, kind=signal.SIGTERM):
        os.kill(self.child, kind)

    def close(self):
        os.close(self.keyboard)
        self.keyboard = None

    def wait_for_end(self):
        """Lets the terminal take output again, if it's still there."""
        if self.keyboard is not None:
            self.resume()
        keyboards = [] if self.keyboard is None else [self.keyboard]
        while os.waitpid(self.child, os.WNOHANG)[0] == 0:
            if select.select(keyboards, [], [], 0.02)[0]:
                os.read(self.keyboard, 65536)
        for descriptor in [self.terminal, *keyboards]:
            os.close(descriptor)

    def expect_lock_in(self, path, case):
        wait_until(lambda: path.exists() and ",yes," in path.read_text().split("\n")[1], f"the lock was lost: {case}")
        self.wait_for_end()


write_ten_hours()

for keys, options in [("r" * 200, []), ("b", ["--fps", "1000", "--cps", "12"])]:
    for cut_off in [Session.terminate, Session.close]:
        session = Session("long.csv", *options)
        session.start_on(keys)
        cut_off(session)
        session.expect_lock_in(LIST, f"{cut_off.__name__} during {keys[0]}")

session = Session(HARBOR)
session.stall()
session.terminate()
session.expect_lock_in(LIST, "a stalled terminal")

session = Session(HARBOR)
session.stall()
LIST.write_text("someone else's work")
session.terminate()
session.expect_lock_in(SPARE, "a stalled terminal and a list that has changed")
assert LIST.read_text() == "someone else's work"

# Whichever key she has held, and whichever signal comes, the waiting keys don't hold up the rescue.
# Each pair undoes itself, so that there's work in every key. The card that she locked stays so.
signals = itertools.cycle(STOPS)
for keys in ["r", "b", "w", "<>", "ju", "\x1b[Cs", "}{", "?", "z"]:
    session = Session("long.csv")
    session.start_on(keys * (4000 // len(keys)))
    session.terminate(next(signals))
    session.expect_lock_in(LIST, f"{keys!r} was held")

# Nor does anything that a key makes the program send to a stalled terminal. These are all of ASCII.
for key in map(chr, range(128)):
    session = Session(HARBOR)
    session.press("<", "*")  # so that it isn't the lock that u undoes
    session.stall()
    session.start_on(key, moment=0.02)
    session.terminate(next(signals))
    session.expect_lock_in(LIST, f"{key!r} on a stalled terminal")

# These signals have the screen drawn again. A shell or `timeout` sends SIGCONT along with SIGTERM.
for other in [signal.SIGCONT, signal.SIGWINCH]:
    for order in itertools.permutations([other, signal.SIGTERM]):
        session = Session(HARBOR)
        session.stall()
        for kind in order:
            session.terminate(kind)
        session.expect_lock_in(LIST, f"{order} on a stalled terminal")

# Under nohup, a terminal that's closed sends no signal.
signal.signal(signal.SIGHUP, signal.SIG_IGN)
session = Session("long.csv")
signal.signal(signal.SIGHUP, signal.SIG_DFL)
session.start_on("r" * 4000)
session.close()
session.expect_lock_in(LIST, "the terminal was closed with no signal")

# Edits that she has discarded aren't brought back by a signal, while the screen waits to be left.
session = Session(HARBOR)
session.press("q", "d discards")
session.stall()
session.start_on("d", moment=1)
session.terminate()
session.wait_for_end()
assert not LIST.exists() and not SPARE.exists()

# A warning that's held up hasn't been seen, however long she has left between two saves.
subtitles = Path("mine.srt")
for typed, pause, is_stalled in [("rww", 0.08, False), ("rrrrrww", 0.08, False), ("ww", 1.5, True)]:
    subtitles.write_text("mine")
    session = Session("long.csv", "--srt", subtitles)
    if is_stalled:
        session.stall()
    for key in typed:
        session.start_on(key, pause)
    session.resume()
    time.sleep(2)
    assert subtitles.read_text() == "mine", f"no warning was seen during {typed}"

    session.press("", "something else in it")
    time.sleep(1.5)
    assert subtitles.read_text() == "mine"
    session.start_on("w")
    wait_until(lambda: "ferry" in subtitles.read_text(), f"a save in good time failed after {typed}")
    session.close()
    session.wait_for_end()
