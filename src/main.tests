// A scene runs the real main on a simulated machine. Those here are about starting: the options,
// the inputs and the opening screen. scenes/ has a file for each other subject.
import server/scenarios { read_file, run_command }
import ./scenes/captioner { leave, message, open_editor, screen }
import ./scenes/machine {
  locked_list, text_of, with_cuts, with_harbor, with_transcript, with_words, words,
}

// Every scene starts here, since only this file sees `main`.
pub fn with_files(files: [(Str, [u8])], scene: fn()) {
  scenarios.run(main, autostart: false, files: files, scene)
}

test "the cuts and each option shape what's saved" with scenarios {
  with_words(() => {
    scenarios.write_file("cuts.txt", "00:00:04:40\n")
    program = open_editor("--cuts cuts.txt --fps 50 --width 10 --cps 8")
    expect screen(program).contains("50 fps · 10 wide · 8 cps")
    leave(program, "wq")
    expect read_file("list.csv") == """
      card,in,out,in_frame,out_frame,locked,speaker,text
      1,00:00:01:00,00:00:03:00,50,150,no,Ann,Is anyone
      1,00:00:01:00,00:00:03:00,50,150,no,Ann,there?
      2,00:00:04:40,00:00:06:15,240,315,no,Bob,Only me.

      """
  })
}

test "an option that's out of range is refused" with scenarios {
  with_words(() => {
    expect run_command(
      "words.csv list.csv {each("--fps 0", "--fps 25.5", "--width 0", "--cps 0")}"
    ).exit_code == 2
  })
}

test "the help describes --names, which takes no value" with scenarios {
  with_words(() => {
    expect run_command("--help").stdout.contains("--names      name each new speaker")
    expect run_command("words.csv list.csv {each("--names=yes", "--names yes")}").exit_code == 2
  })
}

test "it says so if there's no terminal" with scenarios {
  with_words(() => {
    result = run_command("words.csv list.csv")
    expect result.exit_code == 1 and result.stderr.contains("can't use the terminal")
  })
}

test "a mistake in the transcript is reported with its line" with scenarios {
  with_words(() => {
    scenarios.write_file("bad.csv", "{words}\n9,8,Bob,oops\n")
    result = run_command("bad.csv list.csv")
    expect result.exit_code == 1
    expect result.stderr == "regrouper: \"bad.csv\", line 7: this word ends before it starts\n"
  })
}

test "a mistake in the cuts is reported with its line" with scenarios {
  with_words(() => {
    scenarios.write_file("cuts.txt", "4.8\n00:00:05:24\n")
    result = run_command("words.csv list.csv --cuts cuts.txt --fps 24")
    expect result.exit_code == 1 and result.stderr.contains("\"cuts.txt\", line 2: expected")
  })
}

test "a file that isn't this transcript's list is left alone" with scenarios {
  with_words(() => {
    scenarios.write_file("notes.txt", "shopping")
    expect run_command("words.csv notes.txt").stderr.contains("no column named card")
    expect run_command("words.csv ./words.csv").stderr.contains("same file as an input")
    expect read_file("notes.txt") == "shopping" and read_file("words.csv") == words
  })
}

test "she's told of cuts that start at 10:00:00:00, and they still do nothing" with scenarios {
  with_harbor(() => {
    leave(open_editor(), "wq")
    with_no_cuts = text_of("list.csv")
    scenarios.remove_file("list.csv")
    scenarios.write_file("cuts.txt", text_of("cuts.txt").replace("\n00:", "\n10:"))
    program = open_editor(with_cuts)
    expect message(program).contains("The cuts may have the wrong start")
    leave(program, "wq")
    expect text_of("list.csv") == with_no_cuts
  })
}

test "nothing is said of Harbor's own cuts, or of a file with only a comment" with scenarios {
  with_harbor(() => {
    if each(true, false) { scenarios.write_file("cuts.txt", "# none yet\n") }
    expect message(open_editor(with_cuts)) == ""
  })
}

test "cuts are doubted just if the first is after the speech or an hour in" with scenarios {
  (fps, last_of_hour) = each(("25", "00:59:59:24"), ("29.97", "00:59:59:29"))
  (end, first_cut, is_doubted) = each(
    ("6", "0", false),
    ("6", "6", false),
    ("6", "6.04", true),
    ("7200", last_of_hour, false),
    ("7200", "01:00:00:00", true),
    ("40000", "10:00:00:00", true),
  )
  with_transcript(words.replace("5.8", end), () => {
    scenarios.write_file("cuts.txt", each("{first_cut}", "20:00:00:00\n{first_cut}"))

    // Neither of the opening screen's messages hides the other.
    has_loss = each(true, false)
    if has_loss {
      scenarios.write_file("list.csv", locked_list.replace("Ann", "Anne"))
    }

    shown = message(open_editor("--cuts cuts.txt --fps {fps}"))
    expect shown.contains("wrong start, since timecodes count from 00:00:00:00") == is_doubted
    expect shown.contains("would change") == has_loss
  })
}
