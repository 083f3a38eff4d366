#!/usr/bin/env python3
"""Checks that the built program, $PROGRAM, loses nobody's work while it's busy or its terminal takes
no output. On a simulated machine, work takes no time and a terminal never stalls."""
import itertools
import signal
import time
from pathlib import Path

import harbor
from harness import PAGE_DOWN, RIGHT, Session, run_checks, wait_out_warning

TEN_HOURS = Path("long.csv").resolve()
LIST, SPARE = Path("list.csv"), Path("rescued-list-1.csv")
STOPS = [signal.SIGTERM, signal.SIGHUP, signal.SIGINT, signal.SIGQUIT]
stops_in_turn = itertools.cycle(STOPS)


def open_and_lock(transcript, *options):
    """Opens a transcript with no list, locks card 1, and goes on to card 2."""
    LIST.unlink(missing_ok=True)
    SPARE.unlink(missing_ok=True)
    session = Session(transcript, LIST, *options)
    session.press("l" + PAGE_DOWN, " lock")
    return session


def start_on(session, keys, moment=0.2):
    """Types the keys, and gives the program a moment to begin on them."""
    session.type(keys)
    time.sleep(moment)


def wait_until(is_done, complaint):
    deadline = time.monotonic() + 15
    while not is_done():
        assert time.monotonic() < deadline, complaint
        time.sleep(0.02)


def expect_lock_in(path, session, case):
    wait_until(lambda: path.exists() and ",yes," in path.read_text().split("\n")[1], f"the lock was lost: {case}")
    session.wait_for_end()


def edits_are_saved_in_the_middle_of_long_work():
    for keys, options in [("r" * 200, []), ("b", ["--fps", "1000", "--cps", "12"])]:
        for cut_off in [Session.send_signal, Session.close_terminal]:
            session = open_and_lock(TEN_HOURS, *options)
            start_on(session, keys)
            cut_off(session)
            expect_lock_in(LIST, session, f"{cut_off.__name__} during {keys[0]}")


def edits_are_saved_on_a_stalled_terminal():
    session = open_and_lock(harbor.WORDS)
    session.stall()
    session.send_signal()
    expect_lock_in(LIST, session, "a stalled terminal")


def a_spare_list_is_saved_on_a_stalled_terminal():
    session = open_and_lock(harbor.WORDS)
    session.stall()
    LIST.write_text("someone else's work")
    session.send_signal()
    expect_lock_in(SPARE, session, "a stalled terminal and a list that has changed")
    assert LIST.read_text() == "someone else's work"


def no_held_key_holds_up_the_rescue():
    # Each pair undoes itself, so that there's work in every key. The card that she locked stays so.
    for keys in ["r", "b", "w", "<>", "ju", RIGHT + "s", "}{", "?", "z"]:
        session = open_and_lock(TEN_HOURS)
        start_on(session, keys * (4000 // len(keys)))
        session.send_signal(next(stops_in_turn))
        expect_lock_in(LIST, session, f"{keys!r} was held")


def no_ascii_key_on_a_stalled_terminal_holds_up_the_rescue():
    for key in map(chr, range(128)):
        session = open_and_lock(harbor.WORDS)
        session.press("<", "*")  # so that it isn't the lock that u undoes
        session.stall()
        start_on(session, key, moment=0.02)
        session.send_signal(next(stops_in_turn))
        expect_lock_in(LIST, session, f"{key!r} on a stalled terminal")


def no_signal_that_redraws_the_screen_holds_up_the_rescue():
    # A shell or `timeout` sends SIGCONT along with SIGTERM.
    for other in [signal.SIGCONT, signal.SIGWINCH]:
        for order in itertools.permutations([other, signal.SIGTERM]):
            session = open_and_lock(harbor.WORDS)
            session.stall()
            for kind in order:
                session.send_signal(kind)
            expect_lock_in(LIST, session, f"{order} on a stalled terminal")


def edits_are_saved_if_the_terminal_closes_with_no_signal():
    signal.signal(signal.SIGHUP, signal.SIG_IGN)  # as under nohup
    session = open_and_lock(TEN_HOURS)
    signal.signal(signal.SIGHUP, signal.SIG_DFL)
    start_on(session, "r" * 4000)
    session.close_terminal()
    expect_lock_in(LIST, session, "the terminal was closed with no signal")


def a_signal_brings_back_no_discarded_edits():
    session = open_and_lock(harbor.WORDS)
    session.press("q", "d discards")
    session.stall()  # so that the signal comes while the screen waits to be left
    start_on(session, "d", moment=1)
    session.send_signal()
    session.wait_for_end()
    assert not LIST.exists() and not SPARE.exists()


def a_warning_that_was_held_up_does_not_count_as_seen():
    subtitles = Path("mine.srt")
    for typed, pause, is_stalled in [("rww", 0.08, False), ("rrrrrww", 0.08, False), ("ww", 1.5, True)]:
        subtitles.write_text("mine")
        session = open_and_lock(TEN_HOURS, "--srt", subtitles)
        if is_stalled:
            session.stall()
        for key in typed:
            start_on(session, key, pause)
        session.resume()
        time.sleep(2)  # for the program to catch up
        assert subtitles.read_text() == "mine", f"no warning was seen during {typed}"

        session.wait_for("something else in it")
        wait_out_warning()
        assert subtitles.read_text() == "mine"
        session.type("w")
        wait_until(lambda: "ferry" in subtitles.read_text(), f"a save in good time failed after {typed}")
        session.hang_up()


for stop in STOPS:
    signal.signal(stop, signal.SIG_DFL)  # The program would go on ignoring one that this script did.
harbor.write_long_transcript(TEN_HOURS)
run_checks(
    edits_are_saved_in_the_middle_of_long_work,
    edits_are_saved_on_a_stalled_terminal,
    a_spare_list_is_saved_on_a_stalled_terminal,
    no_held_key_holds_up_the_rescue,
    no_ascii_key_on_a_stalled_terminal_holds_up_the_rescue,
    no_signal_that_redraws_the_screen_holds_up_the_rescue,
    edits_are_saved_if_the_terminal_closes_with_no_signal,
    a_signal_brings_back_no_discarded_edits,
    a_warning_that_was_held_up_does_not_count_as_seen,
    seconds=180,
)
