// Reads a saved caption list, which she or a spreadsheet may have edited.
import ./caption_list { Column }
import ./input { BadInput, Row }
import ./layout { Card, Layout, covers }
import ./timecode { Frame, Rate }
import ./timeline { Timeline }
import ./timing { Edge }
import ./transcript { Word }

const needed_columns: List<Column> = [:card, :locked, :text]
const optional_columns = Column.all.filter(column => column.is_set_time)

// A row has the cells of these, in this order.
const read_columns = needed_columns + optional_columns

fn cell_of(row: Row, column: Column) -> Str {
  row.cells[read_columns.find(column) else panic("this column isn't read")]
}

table set_column(edge: Edge) -> Column {
  :start => :set_in
  :end   => :set_out
}

// Reads the cards, lines, locks and set times of a list that has just this transcript's words. Its
// other times aren't read, since they follow from those.
pub fn read(text: Str, timeline: Timeline) -> Layout {
  claim if succeeds { timing.obeys_limits(timeline, result) }

  (transcript, rate) = (timeline.transcript, timeline.style.rate)
  rows = input.read_rows(
    text,
    needed_columns.map(column => column.heading),
    allows_short_rows: true,
    optional_columns: optional_columns.map(column => column.heading),
  )
  rows_by_card = rows.chunks_by(row => cell_of(row, :card))
  var cards = List<Card>(), count: Size = 0
  for card_rows in rows_by_card {
    invariant if cards.is_empty() { count == 0 } else { covers(cards, 0, count) }

    card = read_card(card_rows, transcript.words, count)
      .with_times(read_set_time(card_rows, :start, rate), read_set_time(card_rows, :end, rate))
    count = card.end()
    cards.push(card)
  }

  if count != transcript.words.size {
    line = rows.last()?.line else 1
    fail BadInput {
      line,
      reason: "the list ends before the transcript's \"{transcript.words[count].text}\"",
    }
  }

  grouping = Layout.new(cards, count)
  if timing.find_breach(timeline, grouping) is some(breach) {
    column = set_column(breach.edge)
    row = rows_by_card[breach.card].first_where(row => not cell_of(row, column).is_empty())
      else panic("the time that's at fault was set on some row")
    fail BadInput { line: row.line, reason: breach.limit.rule }
  }

  grouping
}

// Returns the frame that a card's rows give for its in or its out, if any of them does.
fn read_set_time(rows: [Row], edge: Edge, rate: Rate) -> Frame? {
  column = set_column(edge)
  var found: Frame? = none
  for row in rows {
    (line, cell) = (row.line, cell_of(row, column))
    if cell.is_empty() { continue }
    time = timecode.parse_seconds(cell) else fail BadInput {
      line,
      reason: "{column.heading} has to be seconds, such as 12.48, under 100 hours",
    }

    frame = rate.frames(time)
    if found is some(earlier) and earlier != frame {
      fail BadInput { line, reason: "this card's rows give different frames for {column.heading}" }
    }

    found = frame
  }

  found
}

fn read_card(rows: [Row], words: [Word], first: Size) -> Card {
  require rows.size > 0
  claim if succeeds { result.first() == first }

  var bounds: List<Size> = [first], is_locked = false
  for i, row in rows {
    match cell_of(row, :locked) {
      "yes" => is_locked = true
      "no" => {}
      else => fail BadInput { line: row.line, reason: "locked has to be yes or no" }
    }

    bounds.push(bounds[i] + match_words(row, words[bounds[i]..]))
  }

  Card.new(bounds, is_locked)
}

// Returns how many words the row has, once they're known to be the first of `expected`.
fn match_words(row: Row, expected: [Word]) -> Size {
  claim if succeeds { result > 0 }

  line = row.line
  found = cell_of(row, :text).words().list()
  if found.is_empty() { fail BadInput { line, reason: "this line has no words" } }
  for i, text in found {
    word = expected.get(i)
      else fail BadInput { line, reason: "\"{text}\" is past the transcript's end" }
    if text != word.text {
      fail BadInput { line, reason: "it has \"{text}\" where the transcript has \"{word.text}\"" }
    }
  }

  found.size
}
