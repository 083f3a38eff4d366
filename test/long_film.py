#!/usr/bin/env python3
"""Edits ten hours of speech in the built program, $PROGRAM, and checks the rules on what it saves.

The checks are written from the spec, and share nothing with the program.
"""
import csv
import fcntl
import itertools
import os
import pty
import random
import re
import select
import struct
import subprocess
import termios
import threading
import time
from fractions import Fraction

WORD_COUNT = 90_000
WIDTH = 32
FPS = Fraction(30_000, 1001)
VOCABULARY = "I a the to and we saw boat harbor, light. again? Dr. extraordinarily café".split()
RIGHT, DOWN, PAGE_DOWN = "\x1b[C", "\x1b[B", "\x1b[6~"


def write_inputs(rng):
    words, now, speaker = [], 0.0, "Ann"
    for _ in range(WORD_COUNT):
        if rng.random() < 0.08:
            speaker = rng.choice(["Ann", "Bob", "Cy"])
        words.append((f"{now:.3f}", f"{now + rng.uniform(0, 0.5):.3f}", speaker, rng.choice(VOCABULARY)))
        now += rng.choices([0, 0.3, 0.4, 3], weights=[5, 60, 32, 3])[0]
    with open("words.csv", "w", encoding="utf-8", newline="") as file:
        csv.writer(file).writerows([("start", "end", "speaker", "word"), *words])
    with open("cuts.txt", "w") as file:
        file.writelines(f"{rng.uniform(0, now):.3f}\n" for _ in range(int(now / 4)))
    return words


def run_session(keys, options="", warning=None):
    """Types the keys, and then saves and quits. With a warning, it first saves and reads that."""
    began = time.monotonic()
    keyboard, terminal = pty.openpty()
    fcntl.ioctl(terminal, termios.TIOCSWINSZ, struct.pack("4H", 24, 80, 0, 0))
    arguments = f"words.csv list.csv --cuts cuts.txt --srt out.srt --fps 29.97 --width {WIDTH} {options}"
    program = subprocess.Popen([os.environ["PROGRAM"], *arguments.split()], stdin=terminal, stdout=terminal)
    os.close(terminal)

    screen = b""
    while b"flagged" not in screen:
        screen += os.read(keyboard, 65536)
    opened = time.monotonic()

    if warning:
        os.write(keyboard, b"w")
        while warning.encode() not in screen:
            assert select.select([keyboard], [], [], 60)[0], "there was no warning"
            screen += os.read(keyboard, 65536)
        time.sleep(1.5)

    threading.Thread(target=os.write, args=(keyboard, (keys + "wq").encode()), daemon=True).start()
    try:
        while chunk := os.read(keyboard, 65536):
            screen += chunk
    except OSError:
        pass  # On Linux, this is how a read says that the program has closed the terminal.
    assert program.wait() == 0 and b"panic" not in screen.lower()
    print(f"opened in {opened - began:.2f} s, and took the keys in {time.monotonic() - opened:.2f} s")
    return screen.decode()


def with_dashes(words, rows):
    """Yields the list's lines, with a dash where each speaker begins on a card that has several."""
    speakers = (word[2] for word in words)
    for _, card in itertools.groupby(rows, key=lambda row: row["card"]):
        lines = [[(next(speakers), text) for text in row["text"].split()] for row in card]
        is_shared = len({speaker for line in lines for speaker, _ in line}) > 1
        previous = None
        for line in lines:
            shown = []
            for speaker, text in line:
                shown.append(f"- {text}" if is_shared and speaker != previous else text)
                previous = speaker
            yield " ".join(shown)


def with_labels(words, rows):
    """Yields the list's lines, with a label before the first word and each change of speaker."""
    speakers, previous = (word[2] for word in words), None
    for row in rows:
        shown = []
        for text, speaker in zip(row["text"].split(), speakers):
            shown.append(text if speaker == previous else f"{speaker}: {text}")
            previous = speaker
        if " " in shown[0] and len(shown[0]) > WIDTH:
            label, shown[0] = shown[0].split()
            yield label
        yield " ".join(shown)


def read_saved(words, with_marks=with_dashes):
    """Checks the rules that hold after any edits. Returns the list's rows and the subtitles' lines."""
    with open("list.csv", encoding="utf-8", newline="") as file:
        rows = list(csv.DictReader(file))
    assert [word for row in rows for word in row["text"].split()] == [word[3] for word in words]

    cards = {row["card"]: (int(row["in_frame"]), int(row["out_frame"])) for row in rows}
    frames = [frame for card in cards.values() for frame in card]
    assert frames == sorted(frames) and all(start < end for start, end in cards.values())

    with open("out.srt", encoding="utf-8") as file:
        blocks = [block.split("\n") for block in file.read().strip().split("\n\n")]
    stamps = [stamp for block in blocks for stamp in re.findall(r"(\d+):(\d+):(\d+),(\d+)", block[1])]
    assert len(stamps) == len(frames)
    for (hours, minutes, seconds, millis), frame in zip(stamps, frames):
        written = ((int(hours) * 60 + int(minutes)) * 60 + int(seconds)) * 1000 + int(millis)
        assert abs(written - frame / FPS * 1000) <= Fraction(1, 2)

    lines = [line for block in blocks for line in block[2:]]
    assert lines == list(with_marks(words, rows))
    return rows, lines


def check_regrouped(words, rows, lines):
    speakers = (word[2] for word in words)
    for row, line in zip(rows, lines):
        on_line = {next(speakers) for _ in row["text"].split()}
        assert row["locked"] == "yes" or (len(on_line) == 1 and len(line) <= WIDTH), row


def locked(rows):
    return [(row["in_frame"], row["out_frame"], row["text"]) for row in rows if row["locked"] == "yes"]


rng = random.Random(1)
words = write_inputs(rng)

run_session(PAGE_DOWN * 8 + "jl")
rows, lines = read_saved(words)
check_regrouped(words, rows, lines)
kept = locked(rows)
assert kept

run_session("".join(rng.choice([RIGHT, RIGHT, DOWN, *"[]{}sj\r"]) for _ in range(200)))
edited_rows, _ = read_saved(words)
assert edited_rows != rows and locked(edited_rows) == kept

# Regrouping both sides of the locked card takes back all of those edits.
run_session("r\x1b[Fr")
assert read_saved(words) == (rows, lines)

# Every card would change, and a column would go, so saving takes a second key.
with open("list.csv", "w", encoding="utf-8", newline="") as file:
    writer = csv.DictWriter(file, [*rows[0], "note"])
    writer.writeheader()
    writer.writerows({**row, "out_frame": "0", "note": "check"} for row in rows)
screen = run_session("", warning="list.csv.")
assert "cards would change, 1 of them locked." in screen and '"note"' in screen
assert read_saved(words) == (rows, lines)

# Times that are set by balancing and by hand come back at 29.97 frames a second, with no warning.
run_session("b" + PAGE_DOWN * 9 + "b" + "".join(rng.choice([RIGHT, DOWN, *",,..<<>x[]sj"]) for _ in range(100)))
timed_rows, timed_lines = read_saved(words)
assert locked(timed_rows) == kept
for edge in ("in", "out"):
    times = [(row[f"set_{edge}"], int(row[f"{edge}_frame"])) for row in timed_rows if row[f"set_{edge}"]]
    assert times and all(round(Fraction(seconds) * FPS) == frame for seconds, frame in times)
assert "would lose" not in run_session("") and read_saved(words) == (timed_rows, timed_lines)

# With names the list is the same, and the subtitles are replaced once she has been warned.
run_session("", "--names", warning="out.srt.")
assert read_saved(words, with_labels)[0] == timed_rows

# The first grouping leaves room for the labels, and they outlast any edits.
os.remove("list.csv")
os.remove("out.srt")
run_session("", "--names")
named_rows, named_lines = read_saved(words, with_labels)
check_regrouped(words, named_rows, named_lines)
run_session("".join(rng.choice([RIGHT, RIGHT, DOWN, *"[]{}sj\r"]) for _ in range(100)), "--names")
assert read_saved(words, with_labels)[0] != named_rows
run_session("r", "--names")
assert read_saved(words, with_labels) == (named_rows, named_lines)

# On narrow lines many labels stand above, and only the longest word is too wide, by itself.
WIDTH = 10
os.remove("out.srt")
run_session("r", "--names")
_, narrow_lines = read_saved(words, with_labels)
assert "Ann:" in narrow_lines and {line for line in narrow_lines if len(line) > WIDTH} == {"extraordinarily"}
with open("out.srt", encoding="utf-8") as file:
    assert all(len(block.split("\n")[2:]) <= 2 for block in file.read().strip().split("\n\n"))
