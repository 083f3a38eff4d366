// The labels that `--names` gives, on the screen and in the subtitles.
import csv
import server/scenarios { HostProcess, read_file, run_command, start_command }
import ./captioner {
  leave, message, on_card, open_editor, press, right, screen, shown_times, title, type_keys,
  wait_out_warning,
}
import ./machine {
  text_of, with_cuts, with_go_now, with_harbor, with_subtitles, with_transcript, with_words,
  write_list,
}

const with_names = "{with_subtitles} --names --width 60"

// Saves the list with the default options, and opens it again with names and no subtitles yet.
fn open_named_harbor() -> HostProcess {
  leave(open_editor(with_cuts), "wq")
  open_editor(with_names)
}

// Returns the lines of text of each card in the subtitles.
fn saved_lines() -> List<List<Text>> {
  text_of("h.srt").trim().split_text("\n\n").map(card => card.lines()[2..].map(line => Text(line)))
}

// Returns the text of the lines that the screen shows for the cursor's card.
fn shown_lines(program: HostProcess) -> List<Text> {
  rows = screen(program).lines().filter(row => row.starts_with("▌")).map(row => Text(row))
  rows[1..].map(row => Text((row.cut_text("┊").0.cut_text("  ").1 else "").trim()))
}

test "names label each change of speaker, and leave the list as it was" with scenarios {
  with_harbor(() => {
    program = open_named_harbor()
    list = text_of("list.csv")
    expect message(program) == ""
    press(program, "w", "Saved 14 cards.")
    expect text_of("list.csv") == list

    cards = saved_lines()
    var labels = List<Text>()
    for card, lines in cards {
      for at, line in lines {
        expect not line.has('-') and line.count(":") <= 1
        if line.cut_text(": ") is (name, some(_)) { labels.push("{card + 1}.{at + 1} {name}") }
      }
    }

    expect labels.join(", ")
      == "1.1 Mara, 2.1 Owen, 3.1 Mara, 4.1 Owen, 5.1 Mara, 8.1 Owen,"
        + " 10.1 Mara, 12.1 Owen, 14.1 Mara, 14.2 Owen"
    expect cards[13] == ["Mara: He's asleep.", "Owen: Then wake him up."]
    type_keys(program, on_card(14))
    expect cards[13].all(line => screen(program).contains("  {line} "))

    type_keys(program, on_card(5))
    expect cards[4] == ["Mara: Dr. Ellis said that"] and shown_times(program, 5) == "297-325"
    expect screen(program).cut_text(" #5 ").1?.lines()[0].trim_end().ends_with("17.0 cps") == true
    expect not screen(program).contains("This card:")
  })
}

test "a label has the whole name, and the first word always has one" with scenarios {
  (second, lines): (Str, List<Text>) = each(
    ("Dr. Anne-Marie Okafor", ["Zoë: Hi.", "Dr. Anne-Marie Okafor: Yes."]),
    ("Zoë", ["Zoë: Hi. Yes."]),
  )
  with_transcript("start,end,speaker,word\n1.0,1.3,Zoë,Hi.\n1.4,1.7,{second},Yes.\n", () => {
    program = start_command("--names words.csv list.csv --srt h.srt", has_terminal: true)
    press(program, "", "Zoë: Hi.")
    leave(program, "wq")
    expect saved_lines().flat_map(card => card) == lines
  })
}

test "a split or a join gives no label to someone who goes on speaking" with scenarios {
  with_harbor(() => {
    program = open_named_harbor()
    press(program, "{on_card(2)}{right.repeat(2)}sw", "Saved 15 cards.")  // at "That's"
    expect saved_lines()[1..3] == [["Owen: It hasn't."], ["That's the mail boat."]]
    expect shown_times(program, 2) == "145-172" and shown_times(program, 3) == "174-227"
    press(program, "{on_card(2)}jw", "Saved 14 cards.")
    expect saved_lines()[1] == ["Owen: It hasn't.", "That's the mail boat."]
  })
}

test "a label is pushed with its word into a line, but not into the list" with scenarios {
  with_harbor(() => {
    program = open_named_harbor()
    press(program, "{on_card(2)}{right}\{w", "Saved 14 cards.")  // at "hasn't."
    mixed = "back to the island after the storm. Owen: It hasn't."
    expect saved_lines()[0] == ["Mara: I never thought the ferry would come", mixed]
    expect saved_lines()[1] == ["That's the mail boat."] and shown_times(program, 1) == "30-172"
    expect screen(program).contains(mixed.replace(" Owen", "▼Owen"))  // There's a cut between them.
    expect screen(program).contains("This card: two speakers")
    expect csv.rows(text_of("list.csv"), ',')[2][7]
      == "back to the island after the storm. It hasn't."
  })
}

test "labels stay with their words through joins, and through undoing them" with scenarios {
  with_harbor(() => {
    program = open_named_harbor()
    press(program, "w", "Saved 14 cards.")
    unedited = text_of("h.srt")
    press(program, "{on_card(12)}jjw", "Saved 12 cards.")
    starts = ["Owen: Well,", "Get the lamp", "your brother", "Mara: He's", "Owen: Then"]
    expect saved_lines()[11].size == 5
    for at, line in saved_lines()[11] { expect line.starts_with(starts[at]) }
    press(program, "uuw", "Saved 14 cards.")
    expect text_of("h.srt") == unedited
  })
}

test "subtitles that were saved the other way get a warning, and the list none" with scenarios {
  with_harbor(() => {
    leave(open_named_harbor(), "wq")
    (list, named) = (text_of("list.csv"), text_of("h.srt"))
    same_way = open_editor(with_names)
    expect message(same_way) == ""
    press(same_way, "w", "Saved 14 cards.")
    leave(same_way, "q")

    for (options, last_card) in [
      ("{with_subtitles} --width 60", "- He's asleep. / - Then wake him up."),
      (with_names, "Mara: He's asleep. / Owen: Then wake him up."),
    ] {
      before = text_of("h.srt")
      program = open_editor(options)
      expect message(program) == ""
      press(program, "w", "Save again to overwrite h.srt.")
      expect not message(program).contains("list.csv") and text_of("h.srt") == before
      wait_out_warning()
      leave(program, "wq")
      expect saved_lines()[13].join(" / ") == last_card and text_of("list.csv") == list
    }

    expect text_of("h.srt") == named
  })
}

test "the first grouping and regrouping leave room for the labels" with scenarios {
  with_harbor(() => {
    (width, has_list) = (each(18, 24, 37), each(false, true))
    if has_list { leave(open_editor("--cuts cuts.txt --width {width}"), "wq") }
    program = open_editor("{with_subtitles} --names --width {width}")
    leave(program, if has_list { "rwq" } else { "wq" })
    expect saved_lines().all(card => card.size <= 2 and card.all(line => line.size <= width))
  })
}

const okafor = """
  start,end,speaker,word
  1.0,1.8,Detective Sergeant Okafor,"Unfortunately,"
  1.85,2.0,Detective Sergeant Okafor,he
  2.05,2.4,Detective Sergeant Okafor,left.
  """

test "a label that's too wide with its word stands on a line of its own" with scenarios {
  with_transcript(okafor, () => {
    width = each(37, 26)
    leave(open_editor("--srt h.srt --names --width {width}"), "wq")
    expect saved_lines()[0][0] == "Detective Sergeant Okafor:"
    expect saved_lines().all(card => card.size <= 2 and card.all(line => line.size <= width))
  })
}

test "a label's own line is one of the card's, but has no row in the list" with scenarios {
  with_transcript(okafor, () => {
    two_rows: List<Str> = [`1,no,"Unfortunately,"`, "1,no,he left."]
    (rows, width, lines): (List<Str>, Int, List<Text>) = each(
      (
        [`1,no,"Unfortunately, he left."`],
        37,
        ["Detective Sergeant Okafor:", "Unfortunately, he left."],
      ),
      (two_rows, 37, ["Detective Sergeant Okafor:", "Unfortunately,", "he left."]),
      (two_rows, 41, ["Detective Sergeant Okafor: Unfortunately,", "he left."]),
    )
    write_list(rows)
    program = open_editor("--srt h.srt --names --width {width}")
    expect shown_lines(program) == lines and not screen(program).contains("too wide")
    expect screen(program).contains("too many lines") == (lines.size == 3)
    leave(program, "wq")
    expect saved_lines() == [lines] and text_of("list.csv").lines().size == 1 + rows.size
  })
}

test "a label stands above on a locked card too, which keeps its times and its row" with scenarios {
  with_transcript("start,end,speaker,word\n1.0,1.4,Annabel,Go\n1.4,1.8,Annabel,home.\n", () => {
    write_list(["1,yes,Go home."])
    program = open_editor("--srt h.srt --names --width 10")
    expect shown_lines(program) == ["Annabel:", "Go home."] and shown_times(program, 1) == "25-58"
    expect screen(program).contains("#1 lock") and title(program).contains(" 0 flagged")
    leave(program, "wq")
    expect saved_lines() == [["Annabel:", "Go home."]]
    expect text_of("list.csv").lines()[1..]
      == ["1,00:00:01:00,00:00:02:08,25,58,yes,Annabel,Go home."]
  })
}

test "names are refused if the widest doesn't fit with its colon" with scenarios {
  with_words(() => {
    scenarios.write_file("words.csv", okafor.replace("word\n", "word\n0,1,Constable Ng,So?\n"))
    result = run_command("words.csv list.csv --srt h.srt --names --width {each(25, 5)}")
    expect result.exit_code == 1 and read_file("list.csv") is none and read_file("h.srt") is none
    expect result.stderr.contains("Detective Sergeant Okafor") and result.stderr.contains("26")
    scenarios.write_file("words.csv", okafor)
    leave(open_editor("--srt h.srt --width 25"), "wq")
  })
}

test "of two names that are equally too wide, the refusal gives the first" with scenarios {
  (first, second) = each(("Barnaby", "Annabel"), ("Annabel", "Barnaby"))
  with_go_now(first, second, () => {
    result = run_command("words.csv list.csv --names --width 7")
    expect result.exit_code == 1
    expect result.stderr == "regrouper: with --names, \"{first}\" needs a --width of at least 8\n"
  })
}
