// Keys as a terminal sends them, and runs of them. view.tests has the job of each one.
import server/scenarios
import ./captioner { open_editor, press, screen, title, type_keys, wait_out_warning }
import ./machine { with_cuts, with_harbor, with_words }
import ./quick_answer { three_times, with_quick_answer }

test "after a redo, she can redo more or undo further back" with scenarios {
  with_harbor(() => {
    program = open_editor(with_cuts)
    first_screen = screen(program)
    for (keys, cards) in [("", 14), ("jjj", 11), ("uuu", 14), ("yy", 12), ("u", 13), ("yy", 11)] {
      type_keys(program, keys)
      expect title(program).contains(" of {cards} ")
    }

    press(program, "y", "There's nothing to redo.")
    type_keys(program, "uuu")
    expect screen(program) == first_screen
    press(program, "u", "There's nothing to undo.")
  })
}

test "Alt with a letter edits nothing and doesn't quit, and Esc alone goes back" with scenarios {
  with_quick_answer("2.56", program => {
    for key in ["b", "j", "l", "r", "."] { type_keys(program, "\x1b{key}") }
    expect three_times(program) == "25-73 75-87 89-113"
    press(program, "u", "There's nothing to undo.")

    press(program, "lq", "Not saved yet.")
    type_keys(program, "\x1bd")
    expect program.exit_code() is none and screen(program).contains("Not saved yet.")
    press(program, each("\x1b", "\x1b\x1b"), "q quit")
  })
}

test "Alt with any character does just what an unassigned key does" with scenarios {
  set_time_limit(120s)
  characters = List.filled_by(95, i => "{Char(u8(i + 32))}") + ["é", "東", "\r"]

  // These leave a message, the help, the question about quitting, and a warning with and without
  // it.
  before = each("ly", "l?", "lq", "lw", "lqw")
  character = characters[each(0..characters.size)]
  with_words(() => {
    (tried, plain) = (open_editor(), open_editor())
    scenarios.write_file("list.csv", "someone else's work")
    for (keys, same_as) in [(before, before), ("\x1b{character}"[..], "z"), ("w", "w")] {
      tried.type_text(keys)
      type_keys(plain, same_as)
      wait_out_warning()
      expect screen(tried) == screen(plain)
    }
  })
}
