// What a line looks like to a viewer. A mark shows where a speaker begins, and takes up some of the
// line's width. It's a label if the speakers are named, or else a dash on a card that has several.
import unicode
import ./layout { Card, Span }
import ./timeline { Timeline }
import ./transcript { Word }

pub const dash = "- "
const after_name = ": "

// What a viewer sees just before a word. A `label_above` has a line to itself.
pub type Mark = plain | dash | label | label_above

// Returns the text that shares the word's line.
pub fn Mark.text(self, word: Word) -> Text {
  claim if self is :label { result == word.speaker + ": " }

  match self {
    :plain | :label_above => ""
    :dash => dash
    :label => word.speaker + after_name
  }
}

pub fn Mark.width(self, word: Word) -> Size {
  match self {
    :plain | :label_above => 0
    :dash => dash.size
    :label => unicode.display_width(word.speaker) + after_name.size
  }
}

// Returns the line that a `label_above` takes.
pub fn label_line(word: Word) -> Text { word.speaker + ":" }

pub fn label_line_width(word: Word) -> Int { unicode.display_width(word.speaker) + 1 }

// Says that any label would fit a line of its own.
pub spec fn names_fit(timeline: Timeline) -> Bool {
  not timeline.style.names_speakers or every word in timeline.transcript.words {
    unicode.display_width(word.speaker) + 1 <= timeline.style.line_width
  }
}

// Returns a word of the speaker with the widest name, if that's too wide to be a label.
pub fn find_unfit_name(timeline: Timeline) -> Word? {
  claim (result is none) == names_fit(timeline)

  if not timeline.style.names_speakers { return none }
  widest = try timeline.transcript.words.max_by(word => label_line_width(word))
  if label_line_width(widest) > timeline.style.line_width { widest } else { none }
}

// Whether a word has a label doesn't depend on the cards, so no edit can part the two.
fn has_label(timeline: Timeline, word: Size) -> Bool {
  timeline.style.names_speakers and timeline.transcript.starts_turn(word)
}

// Returns whether the line's first word has a label that's too wide to go beside it.
pub fn has_label_above(timeline: Timeline, line: Span) -> Bool {
  if not has_label(timeline, line.first) { return false }
  word = timeline.transcript.words[line.first]
  Mark.label.width(word) + word.width > timeline.style.line_width
}

// Returns the columns of its line that this word's label takes, or 0 if it has none there.
pub fn label_width(timeline: Timeline, line: Span, word: Size) -> Size {
  if not has_label(timeline, word) { return 0 }
  if word == line.first and has_label_above(timeline, line) { return 0 }
  Mark.label.width(timeline.transcript.words[word])
}

pub fn shown_line_count(timeline: Timeline, card: Card) -> Int {
  var count = card.line_count()
  for index in 0..card.line_count() {
    if has_label_above(timeline, card.line(index)) { count += 1 }
  }

  count
}

// Returns whether this card marks its speakers with dashes.
pub fn has_dashes(timeline: Timeline, card: Span) -> Bool {
  not timeline.style.names_speakers and not timeline.transcript.has_one_speaker(card)
}

pub fn mark_before(timeline: Timeline, card: Span, line: Span, word: Size) -> Mark {
  if word == line.first and has_label_above(timeline, line) { return :label_above }
  if has_label(timeline, word) { return :label }
  has_dash =
    has_dashes(timeline, card) and (word == card.first or timeline.transcript.starts_turn(word))
  if has_dash { :dash } else { :plain }
}

fn mark_width(timeline: Timeline, card: Span, line: Span, word: Size) -> Size {
  mark_before(timeline, card, line, word).width(timeline.transcript.words[word])
}

pub fn shown_width(timeline: Timeline, card: Span, line: Span) -> Int {
  // Regrouping's claims measure lines with this, so it mustn't come up short.
  claim result >= timeline.transcript.width(line)

  var width = timeline.transcript.width(line) + mark_width(timeline, card, line, line.first)
  if timeline.transcript.has_one_speaker(line) { return width }
  for word in line.first + 1..line.end { width += mark_width(timeline, card, line, word) }
  width
}
