import ./samples { layout_of, timeline_of }

pub fn list_of(script: Str) -> Text {
  timeline = timeline_of(script)
  write(captions.of(timeline, layout_of(script)), timeline.style.rate)
}

pub const scene = "Well, who's / there? * | Bob: \"Me.\" Ann: Oh."

test "the list has a row for each line" {
  expect list_of(scene) == """
    card,in,out,in_frame,out_frame,locked,speaker,text
    1,00:00:01:00,00:00:02:03,25,53,yes,Ann,"Well, who's"
    1,00:00:01:00,00:00:02:03,25,53,yes,Ann,there?
    2,00:00:02:05,00:00:03:13,55,88,no,Bob / Ann,\"""Me."" Oh."

    """
}

const timed_scene = "in=20 Well, who's / there? | Bob: Me. out=60 | Ann: Oh."

test "set times are on every row of their card, in two more columns" {
  expect list_of(timed_scene) == """
    card,in,out,in_frame,out_frame,locked,speaker,text,set_in,set_out
    1,00:00:00:20,00:00:02:03,20,53,no,Ann,"Well, who's",0.800,
    1,00:00:00:20,00:00:02:03,20,53,no,Ann,there?,0.800,
    2,00:00:02:05,00:00:02:10,55,60,no,Bob,Me.,,2.400
    3,00:00:02:15,00:00:03:13,65,88,no,Ann,Oh.,,

    """
}
