// Saving and quitting, when nobody else's work is at risk.
import file_details
import io
import server/scenarios { read_file, run_command }
import ./captioner { leave, open_editor, press, screen, title, type_keys, wait_out_warning }
import ./machine { locked_list, with_cuts, with_harbor, with_words, words }

const cut_list = "2.4\n"

test "the list is saved, and the next session carries on from it" with scenarios {
  with_words(() => {
    leave(open_editor(), "lwq")
    expect read_file("list.csv") == locked_list

    program = open_editor()
    expect screen(program).contains("Is anyone there?")
    press(program, "j", "That would change a locked card.")
    leave(program, "q")
  })
}

test "subtitles are saved with the list, even if the list is up to date" with scenarios {
  with_words(() => {
    scenarios.write_file("list.csv", locked_list)
    leave(open_editor("--srt out.srt"), "qw")
    expect (read_file("out.srt") else "").starts_with("1\n00:00:01,000 --> 00:00:02,720\nIs anyone")
    leave(open_editor("--srt out.srt"), "q")
  })
}

test "a save doesn't need the inputs to be there still" with scenarios {
  with_words(() => {
    program = open_editor()
    scenarios.remove_file("words.csv")
    leave(program, "lwq")
    expect read_file("list.csv") == locked_list
  })
}

test "whatever fails during a save, the list is the old one or the new one" with scenarios {
  with_words(() => {
    old_list = locked_list.replace("yes", "no")
    scenarios.write_file("list.csv", old_list)
    program = open_editor("--srt out.srt")
    press(program, "l", "#1 lock")
    simulate(() => {
      program.type_text("qw")
      _ = program.wait_for_exit(1m)
    })

    scenarios.power_loss()
    list = read_file("list.csv")
    expect list == locked_list or (list == old_list and program.exit_code() != 0)
    expect read_file("words.csv") == words
  })
}

test "quitting asks first if there's anything to save" with scenarios {
  with_words(() => {
    (keys, list): (Str, Text?) = each(("w", locked_list), ("d", none), ("qd", none))
    program = open_editor()
    press(program, "l{each("q", "\x03")}", "Not saved yet.")
    if keys == "qd" { press(program, "\x1b", "q quit") }
    leave(program, keys)
    expect read_file("list.csv") == list
  })
}

test "quitting asks first if a file was removed or replaced since the save" with scenarios {
  with_words(() => {
    program = open_editor("--srt out.srt")
    press(program, "lw", "Saved 2 cards.")
    file = each("list.csv", "out.srt")
    if each(true, false) { scenarios.remove_file(file) } else { scenarios.write_file(file, "old") }
    press(program, "q", "Not saved yet.")
  })
}

test "the cards are unsaved just while they differ from those that were saved" with scenarios {
  with_harbor(() => {
    program = open_editor(with_cuts)
    press(program, "lw", "Saved 14 cards.")
    for (key, is_unsaved) in [("u", true), ("y", false), ("l", true), ("l", false)] {
      type_keys(program, key)
      expect title(program).contains("unsaved") == is_unsaved
    }

    leave(program, "q")
  })
}

test "undoing an edit that was half saved leaves the files out of date" with scenarios {
  with_words(() => {
    io.make_folders("out")
    program = open_editor("--srt out/film.srt")
    press(program, "w", "Saved 2 cards.")
    io.remove_tree("out")
    press(program, "lw", "Not saved: ")
    expect read_file("list.csv") == locked_list
    press(program, "uq", "Not saved yet.")
  })
}

test "an output that's also an input is refused at the start" with scenarios {
  with_words(() => {
    scenarios.write_file("cuts.txt", cut_list)
    input = each("words.csv", "./words.csv", "cuts.txt", "./cuts.txt")
    outputs = each("{input}", "list.csv --srt {input}")
    result = run_command("words.csv {outputs} --cuts cuts.txt")
    expect result.exit_code == 1 and result.stderr.contains("same file as an input")
    expect read_file("words.csv") == words and read_file("cuts.txt") == cut_list
  })
}

test "subtitles never replace an input or the list" with scenarios {
  with_words(() => {
    expect run_command("words.csv list.csv --srt words.csv").stderr.contains("same file")
    press(open_editor("--srt ./list.csv"), "lw", "same file")
    expect read_file("list.csv") == locked_list and read_file("words.csv") == words
  })
}

test "a save doesn't follow a link to an input that was made during the session" with scenarios {
  with_words(() => {
    scenarios.write_file("cuts.txt", cut_list)
    program = open_editor("--cuts cuts.txt --srt out.srt")
    (input, output): (Path, Path) = (each("words.csv", "cuts.txt"), each("list.csv", "out.srt"))
    file_details.make_symlink(input, output)

    // The second try overwrites a list that has changed, but mustn't get past this refusal.
    type_keys(program, "w")
    wait_out_warning()
    press(program, "wq", "Not saved yet.")
    press(program, "w", "same file as an input")
    expect read_file("words.csv") == words and read_file("cuts.txt") == cut_list
  })
}
