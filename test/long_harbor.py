#!/usr/bin/env python3
"""Balances ten hours of the harbor example in the built program, $PROGRAM, and checks what it saves.

The flags are worked out from the rules, and share nothing with the program.
"""
import bisect
import csv
import itertools
import time
from fractions import Fraction
from pathlib import Path

import harbor
from harness import Session, run_checks

FPS, CPS = harbor.FPS, 15
SHORT = {"hurried", "too brief"}


def run_session(keys, expected):
    """Types the keys, and then saves with one key. Returns what they showed, and how long they took."""
    session = Session("words.csv", "list.csv", "--cuts", "cuts.txt", "--cps", CPS)
    began = time.monotonic()
    screen = session.press(keys, expected)
    seconds = time.monotonic() - began
    session.press("w", "Saved")
    session.hang_up()
    return screen, seconds


def saved_cards(cuts):
    """Yields each card's lines, its frames, and those of its flags that depend on them."""
    starts = (Fraction(word["start"]) for word in csv.DictReader(Path("words.csv").read_text().splitlines()))
    with open("list.csv", newline="") as file:
        for _, rows in itertools.groupby(csv.DictReader(file), key=lambda row: row["card"]):
            rows = list(rows)
            lines = [row["text"] for row in rows]
            start, end = int(rows[0]["in_frame"]), int(rows[0]["out_frame"])
            inside = cuts[bisect.bisect_right(cuts, start) : bisect.bisect_left(cuts, end)]
            *_, last_start = itertools.islice(starts, len(" ".join(lines).split()))
            flags = {
                "hurried": (end - start) * CPS < len(" ".join(lines)) * FPS,
                "too brief": end - start < 20,
                "too long": end - start > 175,
                "near a cut": any(min(cut - start, end - cut) < 13 for cut in inside),
                "ends early": end <= last_start * FPS + Fraction(1, 2),
            }
            yield lines, start, end, {flag for flag in flags if flags[flag]}


def expect_no_harm(before, after):
    for (lines, start, end, flags), (new_lines, new_start, new_end, new_flags) in zip(before, after, strict=True):
        assert new_lines == lines and new_flags <= flags and abs(new_start - start) <= 8
        assert not new_flags & SHORT or new_end - new_start >= end - start


def count_short(cards):
    return sum(bool(flags & SHORT) for *_, flags in cards)


def balancing_mends_all_that_it_can_and_harms_no_card():
    harbor.write_long_transcript("words.csv")
    cuts = harbor.write_long_cuts("cuts.txt")
    run_session("", "")
    before = list(saved_cards(cuts))
    screen, seconds = run_session("b", "short.")
    after = list(saved_cards(cuts))
    print(f"balanced {len(after)} cards in {seconds:.2f} s")
    assert seconds < 10
    expect_no_harm(before, after)

    was_short, short = count_short(before), count_short(after)
    assert short < was_short and f"{was_short - short:,} cards were mended, and {short:,} are" in screen

    # The set times come back, and there's nothing more to mend.
    screen, _ = run_session("b", "short.")
    assert list(saved_cards(cuts)) == after and f"0 cards were mended, and {short:,} are" in screen


run_checks(balancing_mends_all_that_it_can_and_harms_no_card, seconds=120)
