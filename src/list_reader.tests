import ./caption_list { list_of, scene, write }
import ./captions
import ./house_style { HouseStyle }
import ./samples { layout_of, timeline_of }

table Awkward | text: Str {
  plain       | "so"
  quoted      | "\"so\","
  dash        | "-"
  formula     | "=1"
  spaced      | "\u{a0}quoi\u{a0}?"
}

table Mark | text: Str {
  space    | ""
  line     | "/"
  card     | "|"
  locked   | "* |"
}

test "any layout is read back as it was saved" (parts: List<(Mark, Awkward)>) {
  marked = "So {parts.map(((mark, word)) => "{mark.text} {word.text}").join(" ")}"
  expect read(list_of(marked), timeline_of(marked)) == layout_of(marked)
}

test "a list that isn't of this transcript is refused" {
  (other, line, reason) = each(
    ("Well, who's here? \"Me.\" Oh.", 3, `it has "there?" where the transcript has "here?"`),
    ("Well, who's there? \"Me.\"", 4, `"Oh." is past the transcript's end`),
    ("Well, who's there? \"Me.\" Oh. Hi.", 4, `the list ends before the transcript's "Hi."`),
  )
  _ = read(list_of(scene), timeline_of(other)) catch e {
    expect e == BadInput { line, reason }
    return
  }

  expect false
}

test "a damaged list is refused" {
  rows = each("", "1,maybe,so", "1,no,\n1,no,so", "1,no,\"so")
  expect read("card,locked,text\n{rows}", timeline_of("so")) fails BadInput { .. }
}

test "a row may leave out cells at its end, but not one that's needed, and may add none" {
  so = timeline_of("so")
  expect read("card,locked,text,note\n1,no,so", so) == layout_of("so")
  row = each("1,no", "1,no,so,,")
  expect read("card,locked,text,note\n{row}", so) fails BadInput { line: 2, .. }
}

test "set times are read back on their frames, at any rate" (rate: Rate, late: u16, length: u16) {
  timeline = timeline_of("+{each(0, 359_990_000)} so / so", style: HouseStyle { rate })
  set_in = timeline.entries[0] + Int(late) % rate.nominal
  set_out = set_in + 1 + Int(length) % rate.nominal
  grouping = layout_of(each("in={set_in} so / so", "in={set_in} so / so out={set_out} *"))
  list = write(captions.of(timeline, grouping), rate)
  expect read(list, timeline) == grouping
}

test "seconds may be typed on any of a card's rows, and go to the nearest frame" {
  (list, grouping) = each(
    ("text,set_in\n1,no,a\n1,no,b,0.81\n2,no,c", "in=20 a / b | c"),
    ("text,set_in\n1,no,a,0.79\n1,no,b, 0.8 \n2,no,c, ", "in=20 a / b | c"),
    ("SET_OUT,text\n1,no,,a b\n2,yes,30,c", "a b | c out=750 *"),
    ("text,set_out,in,set_in\n1,no,a b,1.5,0,0\n2,no,c,,9,1.6", "in=0 a b out=38 | in=40 c"),
  )
  expect read("card,locked,{list}", timeline_of("a b c")) == layout_of(grouping)
}

test "a list with a bad set time is refused, at a line that has it" {
  // The words are at 1, 1.4, 1.8 and 2.2 s, and these are the two cells of each one's row.
  (cells, line, reason) = each(
    ([",", "soon,", ",", ","], 3, "set_in has to be seconds"),
    ([",", ",", ",", ",{each("-1", "00:00:03:00", "360000")}"], 5, "set_out has to be seconds"),
    ([",", ",", ",", ",359999.999"], 5, "under 100 hours"),
    (["1,", "1.04,", ",", ","], 3, "different frames for set_in"),
    ([",1.5", ",1.4", ",", ","], 3, "different frames for set_out"),
    ([",", ",", ",", "3.24,"], 5, "within 1 s"),
    ([",1.6", ",", "0.76,", ","], 4, "within 1 s"),
    ([",", ",1.76", ",", ","], 3, "two frames before"),
    ([",", ",", ",1.8", ","], 4, "at least a frame"),
    ([",", "1.8,", ",", ","], 3, "can't overlap"),
    ([",", ",", "1,", ","], 4, "can't overlap"),
  )
  var list = "card,locked,text,set_in,set_out\n"
  for i, card in [1, 1, 2, 3] { list.add("{card},no,so,{cells[i]}\n") }
  _ = read(list, timeline_of("so so so so")) catch e {
    expect e.line == line and e.reason.contains(reason)
    return
  }

  expect false
}
