// What overrules a warning: a save with the very next key, once she has had a second to read it.
import sim
import tasks
import server/scenarios { becomes_true, read_file }
import ./captioner { leave, open_editor, press, screen, type_keys, wait_out_warning }
import ./machine { locked_list, text_of, with_harbor, with_words }

test "a warning that she typed past doesn't let the next save overwrite" with scenarios {
  with_words(() => {
    program = open_editor()
    scenarios.write_file("list.csv", "someone else's work")
    press(program, "lwq", "Not saved yet.")
    wait_out_warning()
    press(program, "w", "Save again")
    expect read_file("list.csv") == "someone else's work"
    wait_out_warning()
    leave(program, "w")
    expect read_file("list.csv") == locked_list
  })
}

test "a key with Ctrl ends a warning, as any other does" with scenarios {
  with_words(() => {
    program = open_editor()
    scenarios.write_file("list.csv", "someone else's work")
    press(program, "w", "Save again")
    type_keys(program, "\x1b[1;5C")
    wait_out_warning()
    type_keys(program, "w")
    expect read_file("list.csv") == "someone else's work"
  })
}

test "whatever is typed between two saves, the second only warns again" with scenarios {
  with_words(() => {
    program = open_editor("--srt out.srt")
    file = each("list.csv", "out.srt")
    scenarios.write_file(file, "someone else's work")
    press(program, "w", "Save again")

    // These are letters with Ctrl up to Y, an arrow with each mix of modifiers, and a paste.
    keys = List.filled_by(25, i => "{Char(u8(i + 1))}")
      + List.filled_by(16, i => "\x1b[1;{i + 1}C")
      + ["\x1b[200~pasted\x1b[201~"]
    type_keys(program, keys[each(0..keys.size)])
    wait_out_warning()
    expect not screen(program).contains("Save again")
    press(program, "w", "Save again")
    expect read_file(file) == "someone else's work"
  })
}

test "a w that comes too soon leaves the file alone and the warning up" with scenarios {
  with_harbor(() => {
    program = open_editor("--srt h.srt")
    file = each("h.srt", "list.csv")
    scenarios.write_file(file, "mine")
    (keys, times) = each(("ww", 1), ("www", 1), ("w", 90), ("qww", 1))
    for _ in 0..times {
      program.type_text(keys)
      _ = tasks.sleep(33ms)  // as a held key repeats
    }

    wait_out_warning()
    expect read_file(file) == "mine" and program.exit_code() is none
    expect screen(program).contains("Save again to overwrite {file}.")
    type_keys(program, "w")
    expect text_of(file).contains("ferry") and (program.exit_code() == 0) == (keys == "qww")
  })
}

table Press | pause: Duration | keys: Str {
  together  | 0ms             | "w"
  soon      | 600ms           | "w"
  nearly    | 980ms           | "w"
  in_time   | 1020ms          | "w"
  not_next  | 1020ms          | "zw"
}

test "a file is overwritten just if its warning was on the screen for the second before"
    with scenarios {
  set_time_limit(120s)
  presses = List.filled_by(3, _ => each(Press.all))
  with_words(() => {
    sim.set_max_delay(0ms)
    program = open_editor("--srt out.srt")
    file = each("list.csv", "out.srt")
    warning = "Save again to overwrite {file}."
    scenarios.write_file(file, "mine")
    program.type_text(each("w", "qw"))
    for next in presses {
      _ = tasks.sleep(max(next.pause - 1s, 0s))
      is_overruled = next.keys == "w" and next.pause >= 1s and screen(program).contains(warning)
      _ = tasks.sleep(min(next.pause, 1s))
      expect read_file(file) == "mine"
      program.type_text(next.keys)
      if is_overruled {
        expect becomes_true(1s, () => text_of(file).contains("Only me."))
        return
      }
    }

    // A save that came too soon isn't just put off.
    _ = tasks.sleep(5s)
    expect read_file(file) == "mine" and screen(program).contains(warning)
  })
}
