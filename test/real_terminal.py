#!/usr/bin/env python3
"""Checks what a simulated machine can't show of the built program, $PROGRAM: a terminal that has
really gone, and subtitles that go to a device or over a film that's too large to read."""
import os
from pathlib import Path

from harness import Session, run_checks, wait_out_warning


def open_greeting(*arguments):
    Path("words.csv").write_text("start,end,speaker,word\n1,1.5,Ann,Hello\n1.5,2,Ann,there.\n")
    return Session("words.csv", *arguments)


def subtitles_go_to_a_device():
    # The second session finds the list up to date, and mustn't wait to read the subtitles back.
    for _ in range(2):
        session = open_greeting("list.csv", "--srt", "/dev/stdout")
        session.press("w", "00:00:01,000 --> 00:00:02,520")
        session.hang_up()


def a_closed_terminal_leaves_a_spare_list():
    session = open_greeting("nowhere/list.csv")
    session.press("l", "lock")
    session.hang_up()
    assert "25,63,yes,Ann,Hello there." in Path("rescued-list-1.csv").read_text()


def a_film_that_changes_after_its_warning_gets_another():
    film = Path("film.mp4")
    film.touch()
    session = open_greeting("list.csv", "--srt", film)
    os.truncate(film, 1 << 30)  # It's all holes, so it takes no room.
    session.press("w", "film.mp4.")
    os.truncate(film, 2 << 30)
    wait_out_warning()
    session.press("wq", "Not saved yet.")
    assert film.stat().st_size == 2 << 30

    session.press("w", "film.mp4.")
    wait_out_warning()
    session.leave("w")
    assert film.read_text().endswith("Hello there.\n\n")


def subtitles_go_to_a_file_that_the_shell_has_opened():
    # It can be written, though it can't be replaced.
    with open("opened.srt", "w") as opened:
        os.set_inheritable(opened.fileno(), True)
        session = open_greeting("list.csv", "--srt", f"/dev/fd/{opened.fileno()}")
        session.press("w", "Saved")
        session.hang_up()
    assert "Hello there." in Path("opened.srt").read_text()


def a_named_pipe_is_refused_at_once_and_the_list_is_saved():
    os.mkfifo("pipe.srt")
    session = open_greeting("list.csv", "--srt", "pipe.srt")
    session.press("w", "Not saved: ")
    session.hang_up()
    assert Path("pipe.srt").is_fifo() and "Hello there." in Path("list.csv").read_text()


run_checks(
    subtitles_go_to_a_device,
    a_closed_terminal_leaves_a_spare_list,
    a_film_that_changes_after_its_warning_gets_another,
    subtitles_go_to_a_file_that_the_shell_has_opened,
    a_named_pipe_is_refused_at_once_and_the_list_is_saved,
    seconds=60,
)
