#!/usr/bin/env python3
"""Checks what a simulated machine can't show of the built program, $PROGRAM: a terminal that has
really gone, and subtitles that go to a device or over a film that's too large to read."""
import fcntl
import os
import pty
import signal
import struct
import termios
import time
from pathlib import Path

signal.alarm(60)  # A program that hangs fails the script, and loses its terminal.


def start(arguments):
    child, keyboard = pty.fork()
    if child == 0:
        fcntl.ioctl(0, termios.TIOCSWINSZ, struct.pack("4H", 24, 80, 0, 0))
        os.execv(os.environ["PROGRAM"], ["regrouper", *arguments.split()])
    press(keyboard, "", "q quit")
    return child, keyboard


def press(keyboard, keys, expected):
    os.write(keyboard, keys.encode())
    screen = b""
    while expected.encode() not in screen:
        screen += os.read(keyboard, 65536)


def hang_up(child, keyboard):
    os.close(keyboard)
    os.waitpid(child, 0)


Path("words.csv").write_text("start,end,speaker,word\n1,1.5,Ann,Hello\n1.5,2,Ann,there.\n")

# The second session finds the list up to date, and mustn't wait to read the subtitles back.
for _ in range(2):
    child, keyboard = start("words.csv list.csv --srt /dev/stdout")
    press(keyboard, "w", "00:00:01,000 --> 00:00:02,520")
    hang_up(child, keyboard)

child, keyboard = start("words.csv nowhere/list.csv")
press(keyboard, "l", "lock")
hang_up(child, keyboard)
assert "25,63,yes,Ann,Hello there." in Path("rescued-list-1.csv").read_text()

# The film is all holes, so it takes no room. Once it has changed, she has to be warned again.
film = Path("film.mp4")
film.touch()
child, keyboard = start("words.csv list.csv --srt film.mp4")
os.truncate(film, 1 << 30)
press(keyboard, "w", "film.mp4.")
os.truncate(film, 2 << 30)
time.sleep(1.5)
press(keyboard, "wq", "Not saved yet.")
assert film.stat().st_size == 2 << 30
press(keyboard, "w", "film.mp4.")
time.sleep(1.5)
os.write(keyboard, b"w")
assert os.waitpid(child, 0)[1] == 0 and film.read_text().endswith("Hello there.\n\n")

# A file that the shell has opened can be written, though it can't be replaced.
with open("opened.srt", "w") as opened:
    os.set_inheritable(opened.fileno(), True)
    child, keyboard = start(f"words.csv list.csv --srt /dev/fd/{opened.fileno()}")
    press(keyboard, "w", "aved")
    hang_up(child, keyboard)
assert "Hello there." in Path("opened.srt").read_text()

# A named pipe is refused, without waiting for a reader, and the list is still saved.
os.mkfifo("pipe.srt")
child, keyboard = start("words.csv piped.csv --srt pipe.srt")
press(keyboard, "w", "Not saved: ")
hang_up(child, keyboard)
assert Path("pipe.srt").is_fifo() and "Hello there." in Path("piped.csv").read_text()
