// Setting a card's in and out, and what becomes of them through edits and saves.
import csv
import server/scenarios { HostProcess, run_command }
import ./captioner {
  leave, lose_terminal, message, on_card, open_editor, press, right, screen, shown_times, type_keys,
}
import ./machine { text_of, with_harbor, with_subtitles, with_transcript, write_list }
import ./quick_answer { with_quick_answer }

// Types a key that has to be refused, so that it changes only the message.
fn expect_refusal(program: HostProcess, key: Str, reason: Str) {
  cards = Text(screen(program).cut_text("  speech").0)
  type_keys(program, key)
  expect message(program).contains(reason) and screen(program).starts_with(cards)
}

// Saves the list with card 3's in three frames early, and returns it.
fn save_early_card() -> Text {
  leave(open_editor(with_subtitles), "{on_card(3)},,,wq")
  text_of("list.csv")
}

test "a set out keeps two frames from the next card, and each nudge is undone" with scenarios {
  with_harbor(() => {
    program = open_editor(with_subtitles)
    type_keys(program, "{on_card(3)},,,{on_card(2)}")
    expect_refusal(program, ">", "two frames before the next card")
    type_keys(program, "<<<<")
    expect shown_times(program, 2) == "145-220*"
    type_keys(program, "{on_card(3)},,,,")
    expect shown_times(program, 3) == "222*-250"
    expect_refusal(program, ",", "two frames before the next card")
    type_keys(program, "u".repeat(8))
    expect shown_times(program, 2) == "145-224" and shown_times(program, 3) == "226*-250"
  })
}

test "the in after a locked card holds still, even through regrouping" with scenarios {
  with_harbor(() => {
    program = open_editor(with_subtitles)
    type_keys(program, "{on_card(3)},,,{on_card(2)}l{on_card(3)}")
    for key in [".", ",", "x"] { expect_refusal(program, key, "a locked card's times") }
    type_keys(program, "<")
    expect shown_times(program, 2) == "145-224" and shown_times(program, 3) == "226*-249*"
    press(program, "r", "1 set time was dropped.")
    expect shown_times(program, 2) == "145-224" and shown_times(program, 3) == "226*-250"

    type_keys(program, on_card(1) + ",".repeat(25))
    expect shown_times(program, 1) == "5*-143"
    expect_refusal(program, ",", "within 1 s of its first word's start")
  })
}

test "set times stay with their words through a split and a join" with scenarios {
  with_harbor(() => {
    program = open_editor(with_subtitles)
    type_keys(program, "{on_card(6)}...<<")
    expect shown_times(program, 5) == "297-328" and shown_times(program, 6) == "330*-405*"
    expect screen(program).contains("This card: hurried")

    type_keys(program, "{right.repeat(7)}s")  // at "until"
    expect shown_times(program, 6) == "330*-375" and shown_times(program, 7) == "377-405*"
    expect message(program) == ""

    type_keys(program, "u{on_card(5)}j")
    expect shown_times(program, 5) == "297-405*" and message(program) == "1 set time was dropped."

    type_keys(program, "u{on_card(6)}...{right}")  // at "we"
    expect shown_times(program, 6) == "333*-405*"
    expect_refusal(program, "s", "cards can't overlap")
  })
}

test "an out that's set at its last word's start is flagged, until it's cleared" with scenarios {
  var transcript = "start,end,speaker,word\n"
  for i, word in "One two three four five six.".words().list() {
    transcript.add("{i + 1},{i + 1}.4,Ann,{word}\n")
  }

  with_transcript(transcript, () => {
    write_list(["1,no,One two three four five six."])
    program = open_editor("--srt h.srt")
    for (keys, times) in [
      ("", "25-173"),
      ("<".repeat(22), "25-151*"),
      ("<", "25-150*"),
      ("x", "25-173"),
    ] {
      type_keys(program, keys)
      is_early = times == "25-150*"
      expect shown_times(program, 1) == times and screen(program).contains("ends early") == is_early
      expect screen(program).contains(if is_early { "1 flagged" } else { "0 flagged" })
    }
  })
}

test "her own in may end the card before it early, which is flagged" with scenarios {
  with_quick_answer("2.76", program => {
    type_keys(program, "{on_card(2)},,,")
    expect shown_times(program, 1) == "25-70" and not screen(program).contains("ends early")
    press(program, ",", "ends early")
    expect shown_times(program, 1) == "25-69"
  })
}

test "a set in is saved and comes back, and clearing it leaves no trace" with scenarios {
  with_harbor(() => {
    first = open_editor(with_subtitles)
    press(first, "w", "Saved 14 cards.")
    unedited = text_of("list.csv")
    type_keys(first, "{on_card(3)},,,")
    expect shown_times(first, 2) == "145-224" and shown_times(first, 3) == "226*-250"
    leave(first, "wq")
    rows = csv.rows(text_of("list.csv"), ',')
    expect rows[0][8..] == ["set_in", "set_out"]
    for row in rows[1..] {
      expect row[8..] == [if row[0] == "3" { "9.040" } else { "" }, ""]
    }

    expect text_of("h.srt").contains("\n3\n00:00:09,040 --> ")

    second = open_editor(with_subtitles)
    expect message(second) == ""
    expect shown_times(second, 2) == "145-224" and shown_times(second, 3) == "226*-250"
    press(second, "w", "Saved 14 cards.")
    leave(second, "{on_card(3)}xwq")
    expect text_of("list.csv") == unedited
  })
}

test "a set time in the list is in seconds, at whatever rate it's opened" with scenarios {
  with_harbor(() => {
    list = save_early_card()
    program = open_editor("{with_subtitles} --fps 50")
    expect shown_times(program, 3, "50").starts_with("452*-")
    expect message(program).contains("cards would change")

    scenarios.write_file("list.csv", list.replace("9.040", "9.04"))
    expect message(open_editor(with_subtitles)) == ""
  })
}

test "a list with a bad set time is refused, and left as it is" with scenarios {
  with_harbor(() => {
    list = save_early_card().replace("9.040", each("12", "soon"))
    scenarios.write_file("list.csv", list)
    result = run_command("words.csv list.csv {with_subtitles}")
    expect result.exit_code == 1 and result.stderr.contains("\"list.csv\", line 5: ")
    expect text_of("list.csv") == list
  })
}

test "a set time outlives a lost terminal" with scenarios {
  with_harbor(() => {
    list = save_early_card()
    scenarios.remove_file("list.csv")
    program = open_editor(with_subtitles)
    type_keys(program, "{on_card(3)},,,")
    lose_terminal(program)
    expect text_of("list.csv") == list
  })
}
