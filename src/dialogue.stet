// What a line looks like to a viewer. On a card with several speakers, a dash marks where each
// begins, and it takes up some of the line's width.
import ./layout { Span }
import ./timeline { Timeline }

pub const dash = "- "

// What a viewer sees just before a word.
pub type Mark = plain | dash

pub fn Mark.text(self) -> Text {
  match self {
    :plain => ""
    :dash => dash
  }
}

pub fn Mark.width(self) -> Size {
  match self {
    :plain => 0
    :dash => dash.size
  }
}

pub fn mark_before(timeline: Timeline, card: Span, word: Size) -> Mark {
  transcript = timeline.transcript
  has_dash =
    not transcript.has_one_speaker(card) and (word == card.first or transcript.starts_turn(word))
  if has_dash { :dash } else { :plain }
}

pub fn shown_width(timeline: Timeline, card: Span, line: Span) -> Int {
  // Regrouping's claims measure lines with this, so it mustn't come up short.
  claim result >= timeline.transcript.width(line)

  transcript = timeline.transcript
  var width = transcript.width(line) + mark_before(timeline, card, line.first).width()
  if transcript.has_one_speaker(line) { return width }
  for word in line.first + 1..line.end { width += mark_before(timeline, card, word).width() }
  width
}
