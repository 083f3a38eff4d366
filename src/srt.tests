import ./dialogue
import ./house_style { HouseStyle }
import ./samples { layout_of, timeline_of, with_names }

test "a speaker who begins in the middle of a line gets a dash too" {
  script = "Who's there? Bob: Me."
  timeline = timeline_of(script)
  subtitles = write(captions.of(timeline, layout_of(script)), timeline.style.rate)
  expect subtitles.lines()[2] == "- Who's there? - Me."
}

test "subtitles have the frames' times, and a dash for each speaker who shares a card" {
  script = "Who's / there? | +3600000 Bob: Just / me. / Ann: Oh."
  rate = Rate { nominal: 30, is_ntsc: true }
  timeline = timeline_of(script, style: HouseStyle { rate })
  expect write(captions.of(timeline, layout_of(script)), rate) == """
    1
    00:00:01,001 --> 00:00:02,302
    Who's
    there?

    2
    01:00:01,798 --> 01:00:03,500
    - Just
    me.
    - Oh.


    """
}

test "subtitles have the set times, and those that give way to them" {
  script = "Who's there? | in=40 Me. out=99"
  timeline = timeline_of(script)
  lines = write(captions.of(timeline, layout_of(script)), timeline.style.rate)
    .lines()
    .map(line => Text(line))
  expect lines[1] == "00:00:01,000 --> 00:00:01,520" and lines[5] == "00:00:01,600 --> 00:00:03,960"
}

table Joint | text: Str {
  space     | ""
  line      | "/"
  ann       | "Ann:"
  bob       | "Bob:"
  bob_line  | "/ Bob:"
}

test "a viewer can tell each change of speaker, and dashes are measured" (joints: List<Joint>) {
  script = "so {joints.map(joint => "{joint.text} so").join(" ")}"
  (timeline, grouping) = (timeline_of(script), layout_of(script))
  subtitles = write(captions.of(timeline, grouping), timeline.style.rate)
  lines = subtitles.trim().lines()[2..]

  // What lies between two dashes is one speaker's whole turn.
  turns = timeline.transcript.words.chunks_by(word => word.speaker).map(turn => turn.size)
  shown = lines.join(" ")
  expect shown.starts_with("-") == (turns.size > 1)
  expect shown.trim_prefix("-").split('-').map(part => part.words().count()) == turns

  card = grouping.cards[0]
  widths = card.lines().map(line => dialogue.shown_width(timeline, card.span(), line))
  expect widths == lines.map(line => line.size)
}

test "labels are measured as they're written" (joints: List<Joint>) {
  script = "so {joints.map(joint => "{joint.text} so").join(" ")}"
  (timeline, grouping) = (timeline_of(script, style: with_names), layout_of(script))
  subtitles = write(captions.of(timeline, grouping), timeline.style.rate)
  card = grouping.cards[0]
  expect card.lines().map(line => dialogue.shown_width(timeline, card.span(), line))
    == subtitles.trim().lines()[2..].map(line => line.size)
}

test "labels take the place of dashes, and someone who goes on speaking gets none" {
  script = "Who's / there? | Well? Zoë: Just / me. / Ann: Oh. | Good."
  timeline = timeline_of(script, style: with_names)
  subtitles = write(captions.of(timeline, layout_of(script)), timeline.style.rate)
  expect subtitles.trim().split_text("\n\n").map(card => card.lines()[2..].join(" / "))
    == ["Ann: Who's / there?", "Well? Zoë: Just / me. / Ann: Oh.", "Good."]
}
