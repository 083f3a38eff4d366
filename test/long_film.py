#!/usr/bin/env python3
"""Edits ten hours of speech in the built program, $PROGRAM, and checks the rules on what it saves.

The checks are written from the spec, and share nothing with the program.
"""
import csv
import itertools
import os
import random
import re
import time
from collections import namedtuple
from fractions import Fraction

from harness import DOWN, END, PAGE_DOWN, RIGHT, Session, run_checks, wait_out_warning

WORD_COUNT = 90_000
FPS = Fraction(30_000, 1001)
VOCABULARY = "I a the to and we saw boat harbor, light. again? Dr. extraordinarily café".split()

Word = namedtuple("Word", "start end speaker text")
Style = namedtuple("Style", "width has_names")
PLAIN, NAMED, NARROW = Style(32, False), Style(32, True), Style(10, True)


def make_film(rng):
    """Returns its words, and its cuts in seconds."""
    words, now, speaker = [], 0.0, "Ann"
    for _ in range(WORD_COUNT):
        if rng.random() < 0.08:
            speaker = rng.choice(["Ann", "Bob", "Cy"])
        words.append(Word(f"{now:.3f}", f"{now + rng.uniform(0, 0.5):.3f}", speaker, rng.choice(VOCABULARY)))
        now += rng.choices([0, 0.3, 0.4, 3], weights=[5, 60, 32, 3])[0]
    return words, [rng.uniform(0, now) for _ in range(int(now / 4))]


def random_keys(rng, choices, count):
    return "".join(rng.choice(choices) for _ in range(count))


rng = random.Random(1)
WORDS, CUTS = make_film(rng)
WORD_EDITS = random_keys(rng, [RIGHT, RIGHT, DOWN, *"[]{}sj\r"], 200)
TIME_EDITS = random_keys(rng, [RIGHT, DOWN, *",,..<<>x[]sj"], 100)
OTHER_WORD_EDITS = random_keys(rng, [RIGHT, RIGHT, DOWN, *"[]{}sj\r"], 100)


def write_inputs():
    with open("words.csv", "w", encoding="utf-8", newline="") as file:
        csv.writer(file).writerows([("start", "end", "speaker", "word"), *WORDS])
    with open("cuts.txt", "w") as file:
        file.writelines(f"{cut:.3f}\n" for cut in CUTS)


def run_session(keys, style=PLAIN, warning=None):
    """Types the keys, and then saves and quits. With a warning, it first saves and reads that."""
    arguments = f"words.csv list.csv --cuts cuts.txt --srt out.srt --fps 29.97 --width {style.width}".split()
    if style.has_names:
        arguments.append("--names")
    began = time.monotonic()
    session = Session(*arguments)
    opened = time.monotonic()
    if warning:
        session.press("w", warning)
        wait_out_warning()
    session.leave(keys + "wq")
    print(f"  opened in {opened - began:.2f} s, and took the keys in {time.monotonic() - opened:.2f} s")
    return session.output.decode()


def with_dashes(rows):
    """Yields the list's lines, with a dash where each speaker begins on a card that has several."""
    speakers = (word.speaker for word in WORDS)
    for _, card in itertools.groupby(rows, key=lambda row: row["card"]):
        lines = [[(next(speakers), text) for text in row["text"].split()] for row in card]
        is_shared = len({speaker for line in lines for speaker, _ in line}) > 1
        previous = None
        for line in lines:
            shown = []
            for speaker, text in line:
                shown.append(f"- {text}" if is_shared and speaker != previous else text)
                previous = speaker
            yield " ".join(shown)


def with_labels(rows, width):
    """Yields the list's lines, with a label before the first word and each change of speaker."""
    speakers, previous = (word.speaker for word in WORDS), None
    for row in rows:
        shown = []
        for text, speaker in zip(row["text"].split(), speakers):
            shown.append(text if speaker == previous else f"{speaker}: {text}")
            previous = speaker
        if " " in shown[0] and len(shown[0]) > width:
            label, shown[0] = shown[0].split()
            yield label
        yield " ".join(shown)


def read_subtitles():
    """Returns each subtitle as its number, its times and then its lines."""
    with open("out.srt", encoding="utf-8") as file:
        return [block.split("\n") for block in file.read().strip().split("\n\n")]


def read_saved(style=PLAIN):
    """Checks the rules that hold after any edits. Returns the list's rows and the subtitles' lines."""
    with open("list.csv", encoding="utf-8", newline="") as file:
        rows = list(csv.DictReader(file))
    assert [word for row in rows for word in row["text"].split()] == [word.text for word in WORDS]

    cards = {row["card"]: (int(row["in_frame"]), int(row["out_frame"])) for row in rows}
    frames = [frame for card in cards.values() for frame in card]
    assert frames == sorted(frames) and all(start < end for start, end in cards.values())

    blocks = read_subtitles()
    stamps = [stamp for block in blocks for stamp in re.findall(r"(\d+):(\d+):(\d+),(\d+)", block[1])]
    assert len(stamps) == len(frames)
    for (hours, minutes, seconds, millis), frame in zip(stamps, frames):
        written = ((int(hours) * 60 + int(minutes)) * 60 + int(seconds)) * 1000 + int(millis)
        assert abs(written - frame / FPS * 1000) <= Fraction(1, 2)

    lines = [line for block in blocks for line in block[2:]]
    assert lines == list(with_labels(rows, style.width) if style.has_names else with_dashes(rows))
    return rows, lines


def expect_regrouped(rows, lines, style):
    speakers = (word.speaker for word in WORDS)
    for row, line in zip(rows, lines):
        on_line = {next(speakers) for _ in row["text"].split()}
        assert row["locked"] == "yes" or (len(on_line) == 1 and len(line) <= style.width), row


def locked(rows):
    return [(row["in_frame"], row["out_frame"], row["text"]) for row in rows if row["locked"] == "yes"]


def start_with_a_lock():
    """Saves the first grouping, with cards 9 and 10 joined and locked. Returns what was saved."""
    write_inputs()
    run_session(PAGE_DOWN * 8 + "jl")
    rows, lines = read_saved()
    assert locked(rows)
    return rows, lines


def set_some_times():
    """Balances both sides of that lock, and sets more times by hand. Returns what was saved."""
    run_session("b" + PAGE_DOWN * 9 + "b" + TIME_EDITS)
    return read_saved()


def edits_leave_a_locked_card_alone_and_regrouping_takes_them_back():
    rows, lines = start_with_a_lock()
    expect_regrouped(rows, lines, PLAIN)

    run_session(WORD_EDITS)
    edited_rows, _ = read_saved()
    assert edited_rows != rows and locked(edited_rows) == locked(rows)

    run_session("r" + END + "r")
    assert read_saved() == (rows, lines)


def a_list_that_would_lose_cells_of_every_card_takes_a_second_save():
    rows, lines = start_with_a_lock()
    with open("list.csv", "w", encoding="utf-8", newline="") as file:
        writer = csv.DictWriter(file, [*rows[0], "note"])
        writer.writeheader()
        writer.writerows({**row, "out_frame": "0", "note": "check"} for row in rows)
    screen = run_session("", warning="list.csv.")
    assert "cards would change, 1 of them locked." in screen and '"note"' in screen
    assert read_saved() == (rows, lines)


def set_times_come_back_on_their_frames_with_no_warning():
    first_rows, _ = start_with_a_lock()
    rows, lines = set_some_times()
    assert locked(rows) == locked(first_rows)
    for edge in ("in", "out"):
        times = [(row[f"set_{edge}"], int(row[f"{edge}_frame"])) for row in rows if row[f"set_{edge}"]]
        assert times and all(round(Fraction(seconds) * FPS) == frame for seconds, frame in times)
    assert "would lose" not in run_session("") and read_saved() == (rows, lines)


def names_leave_the_list_as_it_was_and_replace_the_subtitles_past_a_warning():
    start_with_a_lock()
    rows, _ = set_some_times()
    run_session("", NAMED, warning="out.srt.")
    assert read_saved(NAMED)[0] == rows


def the_first_grouping_leaves_room_for_labels_and_they_outlast_edits():
    write_inputs()
    run_session("", NAMED)
    rows, lines = read_saved(NAMED)
    expect_regrouped(rows, lines, NAMED)

    run_session(OTHER_WORD_EDITS, NAMED)
    assert read_saved(NAMED)[0] != rows
    run_session("r", NAMED)
    assert read_saved(NAMED) == (rows, lines)


def on_narrow_lines_labels_stand_above_and_only_a_bare_word_is_too_wide():
    write_inputs()
    run_session("", NAMED)
    os.remove("out.srt")
    run_session("r", NARROW)
    _, lines = read_saved(NARROW)
    assert "Ann:" in lines and {line for line in lines if len(line) > NARROW.width} == {"extraordinarily"}
    assert all(len(block[2:]) <= 2 for block in read_subtitles())


run_checks(
    edits_leave_a_locked_card_alone_and_regrouping_takes_them_back,
    a_list_that_would_lose_cells_of_every_card_takes_a_second_save,
    set_times_come_back_on_their_frames_with_no_warning,
    names_leave_the_list_as_it_was_and_replace_the_subtitles_past_a_warning,
    the_first_grouping_leaves_room_for_labels_and_they_outlast_edits,
    on_narrow_lines_labels_stand_above_and_only_a_bare_word_is_too_wide,
    seconds=600,
)
