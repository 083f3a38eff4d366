import ./house_style { HouseStyle }
import ./samples { layout_of, timeline_of }

test "a speaker who begins in the middle of a line gets a dash too" {
  script = "Who's there? Bob: Me."
  timeline = timeline_of(script)
  subtitles = write(captions.of(timeline, layout_of(script)), timeline.style.rate)
  expect subtitles.lines()[2] == "- Who's there? - Me."
}

test "subtitles have the frames' times, and a dash for each speaker who shares a card" {
  script = "Who's / there? | +3600000 Bob: Just / me. / Ann: Oh."
  rate = Rate { nominal: 30, is_ntsc: true }
  timeline = timeline_of(script, style: HouseStyle { rate })
  expect write(captions.of(timeline, layout_of(script)), rate) == """
    1
    00:00:01,001 --> 00:00:02,302
    Who's
    there?

    2
    01:00:01,798 --> 01:00:03,500
    - Just
    me.
    - Oh.


    """
}
