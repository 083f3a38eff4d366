import ./flags
import ./house_style { HouseStyle }
import ./samples { layout_of, picture_of, timeline_of, with_names }
import ./timecode { Rate }

fn written(timeline: Timeline, grouping: Layout) -> Text {
  picture_of(grouping, word => timeline.transcript.words[word].text)
}

fn grouped(script: Str, cut_times: Str = "", style: HouseStyle = HouseStyle {}) -> Text {
  timeline = timeline_of(script, cut_times, style)
  written(timeline, first_layout(timeline))
}

test "cards end with sentences, and lines with phrases" {
  expect grouped("We waited by the harbor wall until the last ferry came in. Nobody was on board.")
    == "We waited by the harbor wall / until the last ferry came in. | Nobody was on board."
}

test "a cut or a silence ends a card" {
  expect grouped("He turned around, saw the door") == "He turned around, saw the door"
  expect grouped("He turned around, saw the door", "2.2") == "He turned around, | saw the door"
  expect grouped("He turned around, +2000 saw the door") == "He turned around, | saw the door"
}

test "speakers who aren't hurried get a card each" {
  expect grouped("Are you ready? Bob: Yes, I am.") == "Are you ready? | Yes, I am."
}

test "a quick exchange shares a card, with a line for each speaker" {
  expect grouped("Ready? Bob: Yes.") == "Ready? / Yes."
  expect grouped("Ready? Bob: Yes.", style: HouseStyle { line_width: 7 }) == "Ready? | Yes."
}

test "a hurried sentence borrows time from the next" {
  expect grouped("Go to bed. It is late for all of us to be up.").starts_with("Go to bed. |")
  expect not grouped("Extraordinarily uncharacteristic. It is late for all of us to be up.")
    .contains("uncharacteristic. |")
}

test "a word that's too wide gets a line to itself" {
  expect grouped("see example.org/captions now", style: HouseStyle { line_width: 10 })
    == "see | example.org/captions / now"
}

test "a line has to fit with its label, and needs no room for a dash" {
  expect grouped("Go home.", style: HouseStyle { ..with_names, line_width: 13 }) == "Go home."
  expect grouped("Go home.", style: HouseStyle { ..with_names, line_width: 12 }) == "Go / home."
  exchange = "Ready? Bob: Yes."
  expect grouped(exchange, style: HouseStyle { ..with_names, line_width: 11 }) == "Ready? / Yes."
}

test "a label's own line leaves room for just one more" {
  style = HouseStyle { ..with_names, line_width: each(11, 13) }
  expect grouped("Anne-Marie: Go on now.", style: style) == "Go on now."
  expect grouped("Anne-Marie: Go on, go home.", style: style) == "Go on, | go home."
  expect grouped("So? Anne-Marie: Go.", style: style) == "So? | Go."
  expect grouped("Anne-Marie: example.org/captions now", style: style)
    == "example.org/captions | now"
}

test "a label counts when a card's two lines are evened out" {
  script = "Annabel: go go go go go go go"
  expect grouped(script, style: HouseStyle { ..with_names, line_width: 25 })
    == "go go / go go go go go"
}

// Every break here splits a phrase, so one card costs least. The next word would start 6.8 s in.
const slow_speech = "the +450 ".repeat(8)

test "a card's words start no more than 7 s apart, to the millisecond" {
  rate = each(Rate { nominal: 24 }, Rate { nominal: 25 }, Rate { nominal: 60, is_ntsc: true })
  expect not grouped("{slow_speech} +200 the", "8.4", HouseStyle { rate }).contains("|")
  expect grouped("{slow_speech} +201 the", "8.4", HouseStyle { rate }).contains("|")
}

test "cuts near two words that are over 7 s apart don't let them share a card" {
  expect grouped("{slow_speech} +300 the", "1.12 7.84 8.4").contains("|")
}

test "only the passage between the locked cards is regrouped" {
  script = "a | b | the * | big | red | dog. | and / so * | c | d"
  timeline = timeline_of(script)
  var grouping = layout_of(script)
  around(edit grouping, timeline, 4)
  expect written(timeline, grouping) == "a | b | the * | big red dog. | and / so * | c | d"
  expect around(edit grouping, timeline, 2) fails Refusal.locked
}

test "regrouping drops its passage's set times, except an in that follows a locked card" {
  script =
    "in=20 a out=30 | in=33 the * | in=44 big out=50 | in=54 dog. out=60 | in=64 so * | in=74 c"
  timeline = timeline_of(script)
  var grouping = layout_of(script)
  for word in [0, 3] { around(edit grouping, timeline, word) }
  expect written(timeline, grouping) == "a | in=33 the * | in=44 big dog. | in=64 so * | in=74 c"
}

table Token | text: Str {
  short     | "go"
  article   | "the"
  stop      | "home."
  long      | "extraordinary"
  pause     | "+900"
  slow      | "the +2200"
  rush      | "go +-300"
  ann       | "Ann:"
  bob       | "Bob:"
}

type Width = Int where 1 <= it <= 30

// Returns the cost of a card, or none if regrouping may not make it.
fn price(timeline: Timeline, scorer: Scorer, card: Card) -> Int? {
  (lines, words) = (card.lines(), timeline.transcript.words)
  if words[card.end() - 1].start - words[card.first()].start > 7000 { return none }
  if timeline.entries[card.end() - 1] - timeline.entries[card.first()] > 7 * 25 { return none }
  if flags.CardFlag.too_many_lines.applies(timeline, card, timeline.times(card.span())) {
    return none
  }

  for line in lines {
    found = flags.of_line(timeline, card, line)
    is_bare_word = line.end == line.first + 1
      and dialogue.mark_before(timeline, card.span(), line, line.first) is :plain | :label_above
    if found.has(:mixed_speakers) or (found.has(:too_wide) and not is_bare_word) { return none }
  }

  scorer.card_cost(card.span())
    + if lines is [top, bottom] { scorer.line_break_cost(top, bottom) } else { 0 }
}

// Tries every way to group the words from `first` on.
fn least_cost(timeline: Timeline, scorer: Scorer, first: Size) -> Int {
  count = timeline.transcript.words.size
  var costs = List<Int>()
  for end in first + 1..=count {
    var cards: List<Card> = [Card.new([first, end])]
    for middle in first + 1..end { cards.push(Card.new([first, middle, end])) }
    cost = cards.filter_map(card => price(timeline, scorer, card)).min() else continue
    costs.push(cost + if end < count { least_cost(timeline, scorer, end) } else { 0 })
  }

  costs.min() else panic("one word always makes a card")
}

test "no grouping that obeys the rules costs less" (tokens: [Token; 9], width: Width, cut: u8) {
  script = "So {tokens.map(token => Text(token.text)).join(" ")}"
  style = HouseStyle { line_width: width, names_speakers: each(false, true) }
  timeline = timeline_of(script, samples.seconds(Int(cut) * 20), style)
  scorer = Scorer.new(timeline, Span { first: 0, end: timeline.transcript.words.size })
  cards = first_layout(timeline).cards
  cost = cards.sum(card => price(timeline, scorer, card) else panic("a card breaks a rule"))
  expect cost == least_cost(timeline, scorer, 0)
}
