import ./samples { layout_of, timeline_of, transcript_of }

fn list_of(script: Str) -> Text {
  timeline = timeline_of(script)
  write(captions.of(timeline, layout_of(script)), timeline.style.rate)
}

const scene = "Well, who's / there? * | Bob: \"Me.\" Ann: Oh."

test "the list has a row for each line" {
  expect list_of(scene) == """
    card,in,out,in_frame,out_frame,locked,speaker,text
    1,00:00:01:00,00:00:02:03,25,53,yes,Ann,"Well, who's"
    1,00:00:01:00,00:00:02:03,25,53,yes,Ann,there?
    2,00:00:02:05,00:00:03:13,55,88,no,Bob / Ann,\"""Me."" Oh."

    """
}

table Awkward | text: Str {
  plain       | "so"
  quoted      | "\"so\","
  dash        | "-"
  formula     | "=1"
  spaced      | "\u{a0}quoi\u{a0}?"
}

table Mark | text: Str {
  space    | ""
  line     | "/"
  card     | "|"
  locked   | "* |"
}

test "any layout is read back as it was saved" (parts: List<(Mark, Awkward)>) {
  marked = "So {parts.map(((mark, word)) => "{mark.text} {word.text}").join(" ")}"
  expect read(list_of(marked), transcript_of(marked)) == layout_of(marked)
}

test "a list that isn't of this transcript is refused" {
  (other, line, reason) = each(
    ("Well, who's here? \"Me.\" Oh.", 3, `it has "there?" where the transcript has "here?"`),
    ("Well, who's there? \"Me.\"", 4, `"Oh." is past the transcript's end`),
    ("Well, who's there? \"Me.\" Oh. Hi.", 4, `the list ends before the transcript's "Hi."`),
  )
  _ = read(list_of(scene), transcript_of(other)) catch e {
    expect e == BadInput { line, reason }
    return
  }

  expect false
}

test "a damaged list is refused" {
  rows = each("", "1,maybe,so", "1,no,\n1,no,so", "1,no,\"so")
  expect read("card,locked,text\n{rows}", transcript_of("so")) fails BadInput { .. }
}

test "a row may leave out cells at its end, but not one that's needed, and may add none" {
  so = transcript_of("so")
  expect read("card,locked,text,note\n1,no,so", so) == layout_of("so")
  row = each("1,no", "1,no,so,,")
  expect read("card,locked,text,note\n{row}", so) fails BadInput { line: 2, .. }
}

test "a column with no name is lost like any other, and a blank cell is no loss" {
  opened = "TEXT,in,card,locked,,by\nso, ,1,no,check, \n"
  expect loss_between(opened, list_of("so"))
    == Loss { columns: [Column { number: 5, name: "" }], cards: 0, locked_cards: 0 }
}
