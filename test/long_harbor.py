#!/usr/bin/env python3
"""Balances ten hours of the harbor example in the built program, $PROGRAM, and checks what it saves.

The flags are worked out from the rules, and share nothing with the program.
"""
import bisect
import csv
import fcntl
import itertools
import os
import pty
import re
import signal
import struct
import termios
import time
from fractions import Fraction
from pathlib import Path

FPS, CPS = 25, 15
EXAMPLES = Path(__file__).resolve().parent.parent / "examples"
OFFSETS = range(0, 10 * 3600, 45)
SHORT = {"hurried", "too brief"}

signal.alarm(120)  # A program that hangs fails the script, and loses its terminal.


def write_inputs():
    """Returns the frames of the cuts."""
    header, *words = csv.reader((EXAMPLES / "harbor.csv").read_text().splitlines())
    with open("words.csv", "w", newline="") as file:
        writer = csv.writer(file)
        writer.writerow(header)
        for offset, (start, end, *rest) in itertools.product(OFFSETS, words):
            writer.writerow([f"{float(start) + offset:.2f}", f"{float(end) + offset:.2f}", *rest])

    timecodes = [line.split(":") for line in (EXAMPLES / "harbor-cuts.txt").read_text().splitlines()[1:]]
    cuts = [(offset + int(code[2])) * FPS + int(code[3]) for offset in OFFSETS for code in timecodes]
    Path("cuts.txt").write_text("".join(f"{cut / FPS:.2f}\n" for cut in cuts))
    return cuts


def press(keyboard, keys, expected):
    os.write(keyboard, keys.encode())
    screen = b""
    while expected.encode() not in screen:
        screen += os.read(keyboard, 65536)
    return " ".join(re.sub(r"\x1b\[[\d;?]*[a-zA-Z]", " ", screen.decode(errors="replace")).split())


def run_session(keys, expected):
    """Types the keys, and then saves with one key. Returns what they showed, and how long they took."""
    child, keyboard = pty.fork()
    if child == 0:
        fcntl.ioctl(0, termios.TIOCSWINSZ, struct.pack("4H", 24, 80, 0, 0))
        arguments = f"regrouper words.csv list.csv --cuts cuts.txt --cps {CPS}"
        os.execv(os.environ["PROGRAM"], arguments.split())
    press(keyboard, "", "q quit")
    began = time.monotonic()
    screen = press(keyboard, keys, expected)
    seconds = time.monotonic() - began
    press(keyboard, "w", "Saved")
    os.close(keyboard)
    os.waitpid(child, 0)
    return screen, seconds


def saved_cards(cuts):
    """Yields each card's lines, its frames, and those of its flags that depend on them."""
    starts = (Fraction(word["start"]) for word in csv.DictReader(Path("words.csv").read_text().splitlines()))
    with open("list.csv", newline="") as file:
        for _, rows in itertools.groupby(csv.DictReader(file), key=lambda row: row["card"]):
            rows = list(rows)
            lines = [row["text"] for row in rows]
            start, end = int(rows[0]["in_frame"]), int(rows[0]["out_frame"])
            inside = cuts[bisect.bisect_right(cuts, start) : bisect.bisect_left(cuts, end)]
            *_, last_start = itertools.islice(starts, len(" ".join(lines).split()))
            flags = {
                "hurried": (end - start) * CPS < len(" ".join(lines)) * FPS,
                "too brief": end - start < 20,
                "too long": end - start > 175,
                "near a cut": any(min(cut - start, end - cut) < 13 for cut in inside),
                "ends early": end <= last_start * FPS + Fraction(1, 2),
            }
            yield lines, start, end, {flag for flag in flags if flags[flag]}


cuts = write_inputs()
run_session("", "")
before = list(saved_cards(cuts))
screen, seconds = run_session("b", "short.")
after = list(saved_cards(cuts))
print(f"balanced {len(after)} cards in {seconds:.2f} s")
assert seconds < 10

for (lines, start, end, flags), (new_lines, new_start, new_end, new_flags) in zip(before, after, strict=True):
    assert new_lines == lines and new_flags <= flags and abs(new_start - start) <= 8
    assert not new_flags & SHORT or new_end - new_start >= end - start

was_short, short = (sum(bool(card[3] & SHORT) for card in cards) for cards in (before, after))
assert short < was_short and f"{was_short - short:,} cards were mended, and {short:,} are" in screen

# The set times come back, and there's nothing more to mend.
screen, _ = run_session("b", "short.")
assert list(saved_cards(cuts)) == after and f"0 cards were mended, and {short:,} are" in screen
