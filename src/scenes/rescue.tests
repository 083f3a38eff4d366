// What becomes of her edits when a signal or a lost terminal cuts the session off.
import io
import unix { SignalKind }
import server/scenarios { read_file }
import ./captioner { lose_terminal, open_editor, press, screen, type_keys, wait_out_warning }
import ./machine { is_in_some_file, locked_list, text_of, with_harbor, with_subtitles, with_words }

test "a signal saves her edits, if she made any" with scenarios {
  with_words(() => {
    is_edited = each(true, false)
    program = open_editor()
    if is_edited { press(program, "l", "#1 lock") }
    (signal, code) = each((SignalKind.term, 143), (SignalKind.hup, 129))
    program.signal(signal)
    expect program.wait_for_exit(10s) == code
    expect read_file("list.csv") == if is_edited { locked_list } else { none }
  })
}

test "her edits are saved if the terminal is lost" with scenarios {
  with_words(() => {
    program = open_editor()
    press(program, "l", "#1 lock")
    program.close_input()
    expect program.wait_for_exit(10s) is some(code) and code != 0
    expect read_file("list.csv") == locked_list
  })
}

test "a signal saves her edits again if the list has gone, and only then" with scenarios {
  with_words(() => {
    program = open_editor("--srt out.srt")
    press(program, "lw", "Saved 2 cards.")
    scenarios.write_file("out.srt", "touched up by hand")
    has_gone = each(true, false)
    if has_gone { scenarios.remove_file("list.csv") }
    lose_terminal(program)
    expect read_file("list.csv") == locked_list
    expect has_gone or read_file("out.srt") == "touched up by hand"
  })
}

test "her edits outlive a lost terminal, even if the list can't be saved" with scenarios {
  with_words(() => {
    program = open_editor(list: each("list.csv", "nowhere/list.csv"))
    scenarios.write_file("list.csv", "someone else's work")
    press(program, "l", "#1 lock")
    lose_terminal(program)
    expect is_in_some_file(locked_list) and read_file("list.csv") == "someone else's work"
  })
}

test "a signal doesn't overwrite the list that she was warned about" with scenarios {
  with_words(() => {
    program = open_editor()
    scenarios.write_file("list.csv", "someone else's work")
    press(program, "lw", "Save again")
    wait_out_warning()
    lose_terminal(program)
    expect read_file("list.csv") == "someone else's work" and is_in_some_file(locked_list)
  })
}

test "a signal saves just the list, if the subtitles' file has something else in it"
    with scenarios {
  with_harbor(() => {
    scenarios.write_file("h.srt", "mine")
    program = open_editor(with_subtitles)
    press(program, "l", "#1 lock")
    program.signal(:term)
    expect program.wait_for_exit(10s) is not none
    expect text_of("list.csv").contains("\n1,00:00:01:05,00:00:05:18,30,143,yes,")
    expect read_file("h.srt") == "mine" and read_file("rescued-list-1.csv") is none
    said = "only the list was saved, since the file for the subtitles has something else in it"
    expect program.stderr().contains(said)
  })
}

test "a spare list replaces no earlier one, and can be carried on from" with scenarios {
  with_words(() => {
    scenarios.write_file("rescued-list-1.csv", "last week's")
    program = open_editor(list: "nowhere/list.csv")
    press(program, "l", "#1 lock")
    program.signal(:term)
    expect program.wait_for_exit(10s) is not none
    expect program.stderr().contains("the list is in rescued-list-2.csv, since saving failed")
    expect read_file("rescued-list-1.csv") == "last week's"
    press(open_editor(list: "rescued-list-2.csv"), "", "#1 lock")
  })
}

test "a full disk keeps the session open, and a signal then prints the list" with scenarios {
  with_words(() => {
    program = open_editor()
    scenarios.main_host().edit_disk(disk => disk.free_bytes = 0)
    press(program, "lqw", "Not saved: ")
    program.signal(:term)
    expect program.wait_for_exit(10s) is not none
    expect program.stdout().contains("25,68,yes,Ann,Is anyone there?")
  })
}

// What she, or someone else, may do while a session is open.
type Event = edit_cards | save | colleague_saves | list_is_removed | folder_is_removed

type Ending = quit | signal | lost_terminal

test "however a session goes, nobody's work is lost" with scenarios {
  set_time_limit(120s)
  events = List.filled_by(4, _ => each(Event.all))
  with_words(() => {
    io.make_folders("out")
    program = open_editor(list: "out/list.csv")
    type_keys(program, "l")

    // `theirs` is a colleague's list, until she agrees to overwrite it. She does so by saving while
    // the screen warns her, unless they've saved again since the warning.
    var is_locked = true, theirs: Text? = none, was_warned = false
    for index, event in events {
      match event {
        :edit_cards => {
          type_keys(program, "l")
          is_locked = not is_locked
        }
        :save => {
          if was_warned and screen(program).contains("Save again") { theirs = none }
          type_keys(program, "w")
          was_warned = theirs is not none
          expect screen(program).contains("Save again") == was_warned
        }
        :colleague_saves => {
          list = "someone else's work, version {index}"
          io.make_folders("out")
          scenarios.write_file("out/list.csv", list)
          (theirs, was_warned) = (list, false)
        }
        :list_is_removed | :folder_is_removed => {
          io.remove_tree(if event is :list_is_removed { "out/list.csv" } else { "out" })
          theirs = none
        }
      }

      wait_out_warning()
      expect theirs is none or read_file("out/list.csv") == theirs
    }

    hers = if is_locked { locked_list } else { locked_list.replace("yes", "no") }
    match each(Ending.all) {
      :quit => {
        type_keys(program, "q")
        if screen(program).contains("Not saved yet.") { return }
      }
      :signal => program.signal(:term)
      :lost_terminal => lose_terminal(program)
    }

    expect program.wait_for_exit(10s) is not none
    expect theirs is none or read_file("out/list.csv") == theirs
    expect read_file("out/list.csv") == hers or is_in_some_file(hers)
  })
}
