import ./cuts { Cuts }
import ./house_style { HouseStyle }
import ./regroup
import ./samples { layout_of, seconds, timeline_of, with_names }
import ./timecode { Rate }
import ./transcript

// Returns the wording of the first card's flags, and then of its lines' flags.
fn flags_of(script: Str, cut_times: Str = "", style: HouseStyle = HouseStyle {}) -> Text {
  timeline = timeline_of(script, cut_times, style)
  card = layout_of(script).cards[0]
  times = timeline.times(card.span())
  found = of_card(timeline, card, times).map(flag => Text(flag.wording))
    + card.lines().flat_map(line => of_line(timeline, card, line).map(flag => Text(flag.wording())))
  expect is_flagged(timeline, card, times) == not found.is_empty()
  found.join(", ")
}

test "a card is hurried once it passes the reading speed" {
  // The card is up for exactly a second.
  expect flags_of("Seventeen letter. | +280 Yes.") == ""
  expect flags_of("Eighteen of these. | +-120 Yes.") == "hurried"
  expect flags_of("Eighteen of these. | +-120 Yes.", style: HouseStyle { reading_speed: 18 }) == ""
}

test "a card can be too brief, too long or too tall" {
  expect flags_of("No. | Yes.") == "too brief"
  expect flags_of("No. +6000 Yes.") == "too long"
  expect flags_of("One, / two, / three.") == "too many lines"
}

test "a cut is flagged near either end of a card, but not in its middle" {
  expect flags_of("One two three four five.", "2") == ""
  expect flags_of("One two three four five. | Six.", each("1.4", "2.6")) == "near a cut"
}

// A frame is a millisecond, so a limit that was fixed in frames would be far out.
const fine = HouseStyle { rate: Rate { nominal: 1000 } }

test "a card may be up for exactly 0.8 s or 7 s" {
  expect flags_of("No. | +402 Yes.", style: fine) == ""
  expect flags_of("No. | +401 Yes.", style: fine) == "too brief"
  expect flags_of("No. +5700 Yes.", style: fine) == ""
  expect flags_of("No. +5701 Yes.", style: fine) == "too long"
}

test "a cut may be exactly 0.5 s from an end of a card, or on it" {
  // The card is up from 1 s to 2.998 s, unless it goes on the cut.
  script = "One two three four five. | Six."
  expect flags_of(script, each("1", "1.5", "2.498", "2.9"), fine) == ""
  expect flags_of(script, each("1.499", "2.499"), fine) == "near a cut"
}

test "an automatic out may be early too, going by the frame nearest the last word's start" {
  // The next card comes at frame 55, so this one goes at 53, which is the nearest from 2.1 s.
  expect flags_of("So, +700 no. | +-300 Yes.") == "ends early"
  expect flags_of("So, +699 no. | +-299 Yes.") == ""
}

test "a line is too wide past the width, counting a speaker's dash" {
  narrow = HouseStyle { line_width: 9 }
  expect flags_of("Come here. / Now.", style: narrow) == "too wide"
  expect flags_of("Come now. / No.", style: narrow) == ""
  expect flags_of("Come now. / Bob: No.", style: narrow) == "too wide"
}

test "a label counts toward the width, in columns" {
  narrow = HouseStyle { ..with_names, line_width: 9 }
  expect flags_of(each("Now.", "Zoë: Now.", "東京: No.", "No. / Come now."), style: narrow) == ""
  expect flags_of(each("A, B.", "東京: A, B", "No. / Bob: A, B."), style: narrow) == "too wide"
  expect flags_of("A. B: No.", style: narrow) == "too wide, two speakers"
}

test "a label that stands above counts as a line, and not toward the width" {
  narrow = HouseStyle { ..with_names, line_width: 9 }
  expect flags_of(each("Come.", "東京: Now.", "Come, go."), style: narrow) == ""
  expect flags_of(each("Come here.", "Goodnight."), style: narrow) == "too wide"
  expect flags_of(each("No. / Bob: Come.", "Come. / Now."), style: narrow) == "too many lines"

  // In the middle of a line, a label stays beside its word.
  expect flags_of("A. Bob: Come. / No.", style: narrow) == "too wide, two speakers"
}

test "a label doesn't count toward the reading speed" {
  expect flags_of("Seventeen letter. | +280 Yes.", style: with_names) == ""
}

test "two speakers on a line and awkward breaks are flagged" {
  expect flags_of("Come here. Bob: No.") == "two speakers"
  expect flags_of("Give me the / red one.") == "splits a phrase"
  expect flags_of("We all went | home.") == "strands a word"
}

// A word starts every 0.4 s from 1.00, and lasts 0.38 s.
fn flight_to(name: Str) -> Timeline {
  sentence = "The crew will fly on Monday to {name} Louis and meet the mayor there at noon"
    + " before they go home again."
  var file = "start,end,speaker,word\n"
  for i, word in sentence.words().list() {
    file.add("{seconds(1000 + 400 * i)},{seconds(1380 + 400 * i)},Ann,{word}\n")
  }

  Timeline.new(transcript.parse(file), Cuts.new(), HouseStyle {})
}

const louis = 8

test "the first grouping doesn't cut a name in two" {
  cards = regroup.first_layout(flight_to(each("St.", "U.S.", "K."))).cards
  expect cards.all(card => card.lines().all(line => line.end != louis))
}

test "a line that ends in the middle of a name is flagged" {
  name = each("St.", "U.S.", "K.", "I.", "p.m.", "NASA.")
  timeline = flight_to(name)
  var grouping = regroup.first_layout(timeline)
  if grouping.card_at(louis).first() != louis { grouping.split_card(louis) }
  found = of_line(timeline, grouping.card_at(louis - 1), grouping.line_at(louis - 1))
  expect found.any(flag => flag.wording() == "splits a phrase") == ["St.", "U.S.", "K."].has(name)
}
