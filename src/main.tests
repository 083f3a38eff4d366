// These tests run the real main on a simulated machine.
import csv
import server/scenarios { HostProcess, read_file, run_command }
import ./scenes/captioner {
  leave, lose_terminal, message, on_card, open_editor, press, right, screen, shown_times, type_keys,
  wait_out_warning,
}
import ./scenes/machine {
  locked_list, text_of, with_cuts, with_harbor, with_subtitles, with_transcript, with_words, words,
  write_list,
}

pub fn with_files(files: [(Str, [u8])], scene: fn()) {
  scenarios.run(main, autostart: false, files: files, scene)
}

test "the cuts and each option shape what's saved" with scenarios {
  with_words(() => {
    scenarios.write_file("cuts.txt", "00:00:04:40\n")
    program = open_editor("--cuts cuts.txt --fps 50 --width 10 --cps 8")
    expect screen(program).contains("50 fps · 10 wide · 8 cps")
    leave(program, "wq")
    expect read_file("list.csv") == """
      card,in,out,in_frame,out_frame,locked,speaker,text
      1,00:00:01:00,00:00:03:00,50,150,no,Ann,Is anyone
      1,00:00:01:00,00:00:03:00,50,150,no,Ann,there?
      2,00:00:04:40,00:00:06:15,240,315,no,Bob,Only me.

      """
  })
}

test "a file that isn't this transcript's list is left alone" with scenarios {
  with_words(() => {
    scenarios.write_file("notes.txt", "shopping")
    expect run_command("words.csv notes.txt").stderr.contains("no column named card")
    expect run_command("words.csv ./words.csv").stderr.contains("same file as an input")
    expect read_file("notes.txt") == "shopping" and read_file("words.csv") == words
  })
}

test "a mistake in the transcript is reported with its line" with scenarios {
  with_words(() => {
    scenarios.write_file("bad.csv", "{words}\n9,8,Bob,oops\n")
    result = run_command("bad.csv list.csv")
    expect result.exit_code == 1
    expect result.stderr == "regrouper: \"bad.csv\", line 7: this word ends before it starts\n"
  })
}

test "it says so if there's no terminal" with scenarios {
  with_words(() => {
    result = run_command("words.csv list.csv")
    expect result.exit_code == 1 and result.stderr.contains("can't use the terminal")
  })
}

test "a mistake in the cuts is reported with its line" with scenarios {
  with_words(() => {
    scenarios.write_file("cuts.txt", "4.8\n00:00:05:24\n")
    result = run_command("words.csv list.csv --cuts cuts.txt --fps 24")
    expect result.exit_code == 1 and result.stderr.contains("\"cuts.txt\", line 2: expected")
  })
}

test "an option that's out of range is refused" with scenarios {
  with_words(() => {
    expect run_command(
      "words.csv list.csv {each("--fps 0", "--fps 25.5", "--width 0", "--cps 0")}"
    ).exit_code == 2
  })
}

test "she's told of cuts that start at 10:00:00:00, and they still do nothing" with scenarios {
  with_harbor(() => {
    leave(open_editor(), "wq")
    with_no_cuts = text_of("list.csv")
    scenarios.remove_file("list.csv")
    scenarios.write_file("cuts.txt", text_of("cuts.txt").replace("\n00:", "\n10:"))
    program = open_editor(with_cuts)
    expect message(program).contains("The cuts may have the wrong start")
    leave(program, "wq")
    expect text_of("list.csv") == with_no_cuts
  })
}

test "nothing is said of Harbor's own cuts, or of a file with only a comment" with scenarios {
  with_harbor(() => {
    if each(true, false) { scenarios.write_file("cuts.txt", "# none yet\n") }
    expect message(open_editor(with_cuts)) == ""
  })
}

test "cuts are doubted just if the first is after the speech or an hour in" with scenarios {
  (fps, last_of_hour) = each(("25", "00:59:59:24"), ("29.97", "00:59:59:29"))
  (end, first_cut, is_doubted) = each(
    ("6", "0", false),
    ("6", "6", false),
    ("6", "6.04", true),
    ("7200", last_of_hour, false),
    ("7200", "01:00:00:00", true),
    ("40000", "10:00:00:00", true),
  )
  with_transcript(words.replace("5.8", end), () => {
    scenarios.write_file("cuts.txt", each("{first_cut}", "20:00:00:00\n{first_cut}"))

    // Neither of the opening screen's messages hides the other.
    has_loss = each(true, false)
    if has_loss {
      scenarios.write_file("list.csv", locked_list.replace("Ann", "Anne"))
    }

    shown = message(open_editor("--cuts cuts.txt --fps {fps}"))
    expect shown.contains("wrong start, since timecodes count from 00:00:00:00") == is_doubted
    expect shown.contains("would change") == has_loss
  })
}

// Types a key that has to be refused, so that it changes only the message.
fn expect_refusal(program: HostProcess, key: Str, reason: Str) {
  cards = Text(screen(program).cut_text("  speech").0)
  type_keys(program, key)
  expect message(program).contains(reason) and screen(program).starts_with(cards)
}

test "a set out keeps two frames from the next card, and each nudge is undone" with scenarios {
  with_harbor(() => {
    program = open_editor(with_subtitles)
    type_keys(program, "{on_card(3)},,,{on_card(2)}")
    expect_refusal(program, ">", "two frames before the next card")
    type_keys(program, "<<<<")
    expect shown_times(program, 2) == "145-220*"
    type_keys(program, "{on_card(3)},,,,")
    expect shown_times(program, 3) == "222*-250"
    expect_refusal(program, ",", "two frames before the next card")
    type_keys(program, "u".repeat(8))
    expect shown_times(program, 2) == "145-224" and shown_times(program, 3) == "226*-250"
  })
}

test "the in after a locked card holds still, even through regrouping" with scenarios {
  with_harbor(() => {
    program = open_editor(with_subtitles)
    type_keys(program, "{on_card(3)},,,{on_card(2)}l{on_card(3)}")
    for key in [".", ",", "x"] { expect_refusal(program, key, "a locked card's times") }
    type_keys(program, "<")
    expect shown_times(program, 2) == "145-224" and shown_times(program, 3) == "226*-249*"
    press(program, "r", "1 set time was dropped.")
    expect shown_times(program, 2) == "145-224" and shown_times(program, 3) == "226*-250"

    type_keys(program, on_card(1) + ",".repeat(25))
    expect shown_times(program, 1) == "5*-143"
    expect_refusal(program, ",", "within 1 s of its first word's start")
  })
}

test "set times stay with their words through a split and a join" with scenarios {
  with_harbor(() => {
    program = open_editor(with_subtitles)
    type_keys(program, "{on_card(6)}...<<")
    expect shown_times(program, 5) == "297-328" and shown_times(program, 6) == "330*-405*"
    expect screen(program).contains("This card: hurried")

    type_keys(program, "{right.repeat(7)}s")  // at "until"
    expect shown_times(program, 6) == "330*-375" and shown_times(program, 7) == "377-405*"
    expect message(program) == ""

    type_keys(program, "u{on_card(5)}j")
    expect shown_times(program, 5) == "297-405*" and message(program) == "1 set time was dropped."

    type_keys(program, "u{on_card(6)}...{right}")  // at "we"
    expect shown_times(program, 6) == "333*-405*"
    expect_refusal(program, "s", "cards can't overlap")
  })
}

// Saves the list with card 3's in three frames early, and returns it.
fn save_early_card() -> Text {
  leave(open_editor(with_subtitles), "{on_card(3)},,,wq")
  text_of("list.csv")
}

test "a set in is saved and comes back, and clearing it leaves no trace" with scenarios {
  with_harbor(() => {
    first = open_editor(with_subtitles)
    press(first, "w", "Saved 14 cards.")
    unedited = text_of("list.csv")
    type_keys(first, "{on_card(3)},,,")
    expect shown_times(first, 2) == "145-224" and shown_times(first, 3) == "226*-250"
    leave(first, "wq")
    rows = csv.rows(text_of("list.csv"), ',')
    expect rows[0][8..] == ["set_in", "set_out"]
    for row in rows[1..] {
      expect row[8..] == [if row[0] == "3" { "9.040" } else { "" }, ""]
    }

    expect text_of("h.srt").contains("\n3\n00:00:09,040 --> ")

    second = open_editor(with_subtitles)
    expect message(second) == ""
    expect shown_times(second, 2) == "145-224" and shown_times(second, 3) == "226*-250"
    press(second, "w", "Saved 14 cards.")
    leave(second, "{on_card(3)}xwq")
    expect text_of("list.csv") == unedited
  })
}

test "a set time in the list is in seconds, at whatever rate it's opened" with scenarios {
  with_harbor(() => {
    list = save_early_card()
    program = open_editor("{with_subtitles} --fps 50")
    expect shown_times(program, 3, "50").starts_with("452*-")
    expect message(program).contains("cards would change")

    scenarios.write_file("list.csv", list.replace("9.040", "9.04"))
    expect message(open_editor(with_subtitles)) == ""
  })
}

test "a list with a bad set time is refused, and left as it is" with scenarios {
  with_harbor(() => {
    list = save_early_card().replace("9.040", each("12", "soon"))
    scenarios.write_file("list.csv", list)
    result = run_command("words.csv list.csv {with_subtitles}")
    expect result.exit_code == 1 and result.stderr.contains("\"list.csv\", line 5: ")
    expect text_of("list.csv") == list
  })
}

test "a set time outlives a lost terminal" with scenarios {
  with_harbor(() => {
    list = save_early_card()
    scenarios.remove_file("list.csv")
    program = open_editor(with_subtitles)
    type_keys(program, "{on_card(3)},,,")
    lose_terminal(program)
    expect text_of("list.csv") == list
  })
}

// Saves the first grouping, and opens it again at a reading speed that hurries cards 5, 6 and 7.
fn open_hurried_harbor() -> HostProcess {
  leave(open_editor(with_subtitles), "wq")
  program = open_editor("{with_subtitles} --cps 16")
  type_keys(program, on_card(6))
  expect screen(program).contains("3 flagged") and screen(program).count("cps hurried") == 3
  program
}

// Saves past any warning, and returns each card's frames and set times.
fn saved_times(program: HostProcess) -> List<Text> {
  type_keys(program, "w")
  wait_out_warning()
  press(program, "w", "Saved 14 cards.")
  rows = csv.rows(text_of("list.csv"), ',')[1..].chunks_by(row => row[0]).map(rows => rows[0])
  rows.map(row => "{row[3]}-{row[4]} {row[8..].join(" ")}".trim_end())
}

test "balancing mends one of three hurried cards, as one step" with scenarios {
  with_harbor(() => {
    program = open_hurried_harbor()
    var expected = saved_times(program)

    // To mend card 6 too, card 5 would have to go at frame 320, just as its last word starts.
    expected[4] = "295-325 11.800"
    press(program, "b", "1 card was mended, and 2 are still short.")
    expect saved_times(program) == expected
    press(program, "n", "Card 7 of 14 · 2 flagged")

    press(program, "b", "0 cards were mended, and 2 are still short.")
    expect saved_times(program) == expected
    press(program, "u", "3 flagged")
    expect screen(program).count("cps hurried") == 3 and shown_times(program, 5) == "297-325"
  })
}

test "balancing retimes no locked card, and shortens none that stays short" with scenarios {
  with_harbor(() => {
    program = open_hurried_harbor()
    (keys, card_5, short) = each(("l", "297-325", 2), (",", "296*-325", 3))
    type_keys(program, "{on_card(5)}{keys}{on_card(6)}")
    before = saved_times(program)
    press(program, "b", "0 cards were mended, and {short} are still short.")
    expect shown_times(program, 5) == card_5 and saved_times(program) == before
  })
}

test "the help describes --names, which takes no value" with scenarios {
  with_words(() => {
    expect run_command("--help").stdout.contains("--names      name each new speaker")
    expect run_command("words.csv list.csv {each("--names=yes", "--names yes")}").exit_code == 2
  })
}

test "an out that's set at its last word's start is flagged, until it's cleared" with scenarios {
  var transcript = "start,end,speaker,word\n"
  for i, word in "One two three four five six.".words().list() {
    transcript.add("{i + 1},{i + 1}.4,Ann,{word}\n")
  }

  with_transcript(transcript, () => {
    write_list(["1,no,One two three four five six."])
    program = open_editor("--srt h.srt")
    for (keys, times) in [
      ("", "25-173"),
      ("<".repeat(22), "25-151*"),
      ("<", "25-150*"),
      ("x", "25-173"),
    ] {
      type_keys(program, keys)
      is_early = times == "25-150*"
      expect shown_times(program, 1) == times and screen(program).contains("ends early") == is_early
      expect screen(program).contains(if is_early { "1 flagged" } else { "0 flagged" })
    }
  })
}

// Bob's card is too brief, and can only borrow from Ann's first, whose last word starts at this
// time.
fn with_quick_answer(last_start: Str, scene: fn(HostProcess)) {
  transcript = """
    start,end,speaker,word
    1.0,1.3,Ann,Did
    1.4,1.7,Ann,you
    1.8,2.3,Ann,find
    {last_start},3.0,Ann,it?
    3.0,3.3,Bob,Yes.
    3.56,4.0,Ann,Good.
    """
  with_transcript(transcript, () => {
    write_list(["1,no,Did you find it?", "2,no,Yes.", "3,yes,Good."])
    program = open_editor("--srt h.srt")
    expect three_times(program) == "25-73 75-87 89-113"
    scene(program)
  })
}

fn three_times(program: HostProcess) -> Text {
  [1, 2, 3].map(card => shown_times(program, card)).join(" ")
}

test "balancing leaves a card short sooner than have another end early" with scenarios {
  (last_start, times, short) = each(
    ("2.76", "25-73 75-87 89-113", "1 is still short."),
    ("2.56", "25-65 67*-87 89-113", "0 are still short."),
  )
  with_quick_answer(last_start, program => {
    press(program, "b", short)
    expect three_times(program) == times
  })
}

test "her own in may end the card before it early, which is flagged" with scenarios {
  with_quick_answer("2.76", program => {
    type_keys(program, "{on_card(2)},,,")
    expect shown_times(program, 1) == "25-70" and not screen(program).contains("ends early")
    press(program, ",", "ends early")
    expect shown_times(program, 1) == "25-69"
  })
}

test "Alt with a letter edits nothing and doesn't quit, and Esc alone goes back" with scenarios {
  with_quick_answer("2.56", program => {
    for key in ["b", "j", "l", "r", "."] { type_keys(program, "\x1b{key}") }
    expect three_times(program) == "25-73 75-87 89-113"
    press(program, "u", "There's nothing to undo.")

    press(program, "lq", "Not saved yet.")
    type_keys(program, "\x1bd")
    expect program.exit_code() is none and screen(program).contains("Not saved yet.")
    press(program, each("\x1b", "\x1b\x1b"), "q quit")
  })
}

test "Alt with any character does just what an unassigned key does" with scenarios {
  set_time_limit(120s)
  characters = List.filled_by(95, i => "{Char(u8(i + 32))}") + ["é", "東", "\r"]

  // These leave a message, the help, the question about quitting, and a warning with and without
  // it.
  before = each("ly", "l?", "lq", "lw", "lqw")
  character = characters[each(0..characters.size)]
  with_words(() => {
    (tried, plain) = (open_editor(), open_editor())
    scenarios.write_file("list.csv", "someone else's work")
    for (keys, same_as) in [(before, before), ("\x1b{character}"[..], "z"), ("w", "w")] {
      tried.type_text(keys)
      type_keys(plain, same_as)
      wait_out_warning()
      expect screen(tried) == screen(plain)
    }
  })
}
