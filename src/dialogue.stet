// What a line looks like to a viewer. A mark shows where a speaker begins, and takes up some of the
// line's width. It's a label if the speakers are named, or else a dash on a card that has several.
import unicode
import ./layout { Span }
import ./timeline { Timeline }
import ./transcript { Word }

pub const dash = "- "
const after_name = ": "

// What a viewer sees just before a word.
pub type Mark = plain | dash | label

pub fn Mark.text(self, word: Word) -> Text {
  claim if self is :label { result == word.speaker + ": " }

  match self {
    :plain => ""
    :dash => dash
    :label => word.speaker + after_name
  }
}

pub fn Mark.width(self, word: Word) -> Size {
  match self {
    :plain => 0
    :dash => dash.size
    :label => unicode.display_width(word.speaker) + after_name.size
  }
}

// A label doesn't depend on the cards, so no edit can part it from its word.
fn has_label(timeline: Timeline, word: Size) -> Bool {
  timeline.style.names_speakers and timeline.transcript.starts_turn(word)
}

// Returns the columns that this word's label takes, or 0 if it has none.
pub fn label_width(timeline: Timeline, word: Size) -> Size {
  if has_label(timeline, word) { Mark.label.width(timeline.transcript.words[word]) } else { 0 }
}

// Returns whether this card marks its speakers with dashes.
pub fn has_dashes(timeline: Timeline, card: Span) -> Bool {
  not timeline.style.names_speakers and not timeline.transcript.has_one_speaker(card)
}

pub fn mark_before(timeline: Timeline, card: Span, word: Size) -> Mark {
  if has_label(timeline, word) { return :label }
  has_dash =
    has_dashes(timeline, card) and (word == card.first or timeline.transcript.starts_turn(word))
  if has_dash { :dash } else { :plain }
}

fn mark_width(timeline: Timeline, card: Span, word: Size) -> Size {
  mark_before(timeline, card, word).width(timeline.transcript.words[word])
}

pub fn shown_width(timeline: Timeline, card: Span, line: Span) -> Int {
  // Regrouping's claims measure lines with this, so it mustn't come up short.
  claim result >= timeline.transcript.width(line)

  var width = timeline.transcript.width(line) + mark_width(timeline, card, line.first)
  if timeline.transcript.has_one_speaker(line) { return width }
  for word in line.first + 1..line.end { width += mark_width(timeline, card, word) }
  width
}
