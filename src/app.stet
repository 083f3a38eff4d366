// The state of an editing session. This module knows nothing about the screen or files.
import ./flags
import ./layout { Layout, Span }
import ./timeline { Timeline }

// The state is copied for each key, so what's large is frozen.
pub type App {
  pub readonly timeline: Frozen<Timeline>,
  pub readonly layout: Frozen<Layout>,
  // The word that the next edit applies to.
  pub readonly cursor: Size = 0,
  // The first word of each card that has a flag.
  pub readonly flagged: Frozen<List<Size>>,
}
  claim @cursor < @layout.word_count and @layout.word_count == @timeline.transcript.words.size

pub fn App.new(take timeline: Timeline, take layout: Layout) -> App {
  proved require layout.word_count == timeline.transcript.words.size

  flagged = find_flagged(timeline, layout)
  App { timeline: Frozen.of(timeline), layout: Frozen.of(layout), flagged }
}

fn find_flagged(timeline: Timeline, layout: Layout) -> Frozen<List<Size>> {
  Frozen.of(layout.cards.filter(card => flags.is_flagged(timeline, card)).map(card => card.first()))
}

pub type Motion =
  | previous_word
  | next_word
  | previous_line
  | next_line
  | previous_card
  | next_card
  | previous_flag
  | next_flag
  | first_word
  | last_word

// The cursor stays where it is if there's nowhere to go.
pub fn App.move(edit self, motion: Motion) {
  if @destination(motion) is some(word) and 0 <= word < @layout.word_count { @cursor = word }
}

fn App.destination(self, motion: Motion) -> Int? {
  layout = @layout.value
  card = layout.card_at(@cursor)
  line = layout.line_at(@cursor)
  flagged = @flagged.value
  match motion {
    :previous_word => @cursor - 1
    :next_word => @cursor + 1
    :previous_line if line.first > 0 => @word_in_line_with_cursor(layout.line_at(line.first - 1))
    :next_line if line.end < layout.word_count =>
      @word_in_line_with_cursor(layout.line_at(line.end))
    :previous_line | :next_line => none
    :previous_card => if card.first() > 0 { layout.card_at(card.first() - 1).first() } else { 0 }
    :next_card => card.end()
    :previous_flag => try (flagged.last_where(word => word < card.first()) else flagged.last())
    :next_flag => try (flagged.first_where(word => word > @cursor) else flagged.first())
    :first_word => 0
    :last_word => layout.word_count - 1
  }
}

// Returns the word of another line that's straight above or below the cursor, or else its last.
fn App.word_in_line_with_cursor(self, line: Span) -> Size {
  transcript = @timeline.transcript
  through_cursor = Span { first: @layout.value.line_at(@cursor).first, end: @cursor + 1 }
  column = transcript.width(through_cursor) - transcript.words[@cursor].width
  for word in line.first..line.end {
    if transcript.width(Span { first: line.first, end: word + 1 }) >= column { return word }
  }

  line.end - 1
}
