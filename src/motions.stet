// Where the cursor can go from a word.
import ./dialogue
import ./layout { Layout, Span }
import ./timeline { Timeline }

pub type Motion =
  | previous_word
  | next_word
  | previous_line
  | next_line
  | previous_card
  | next_card
  | previous_flag
  | next_flag
  | first_word
  | last_word

// Returns the word that the motion leads to, which may be just off either end of the transcript.
// `flagged` has the first word of each card that has a flag.
pub fn Motion.destination(
  self,
  timeline: Timeline,
  layout: Layout,
  flagged: [Size],
  cursor: Size,
) -> Int? {
  card = layout.card_at(cursor)
  line = layout.line_at(cursor)
  match self {
    :previous_word => cursor - 1
    :next_word => cursor + 1
    :previous_line if line.first > 0 =>
      word_in_line_with_cursor(timeline, line, cursor, layout.line_at(line.first - 1))
    :next_line if line.end < layout.word_count =>
      word_in_line_with_cursor(timeline, line, cursor, layout.line_at(line.end))
    :previous_line | :next_line => none
    :previous_card => if card.first() > 0 { layout.card_at(card.first() - 1).first() } else { 0 }
    :next_card => card.end()
    :previous_flag => try (flagged.last_where(word => word < card.first()) else flagged.last())
    :next_flag => try (flagged.first_where(word => word > cursor) else flagged.first())
    :first_word => 0
    :last_word => layout.word_count - 1
  }
}

// Returns the word of another line that's straight above or below the cursor, or else its last. A
// label on the line counts as part of its word. `from` is the cursor's own line.
fn word_in_line_with_cursor(timeline: Timeline, from: Span, cursor: Size, line: Span) -> Size {
  words = timeline.transcript.words
  var column = dialogue.label_width(timeline, from, cursor)
  for word in from.first..cursor {
    column += dialogue.label_width(timeline, from, word) + words[word].width + 1
  }

  var next_start = 0
  for word in line.first..line.end {
    next_start += dialogue.label_width(timeline, line, word) + words[word].width + 1
    if next_start > column { return word }
  }

  line.end - 1
}
