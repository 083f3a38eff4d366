// Reads a saved caption list, which she or a spreadsheet may have edited.
import ./caption_list { set_columns }
import ./input { BadInput, Row }
import ./layout { Card, Layout, covers }
import ./timecode { Frame, Rate }
import ./timeline { Timeline }
import ./timing { Edge }
import ./transcript { Word }

// Reads the cards, lines, locks and set times of a list that has just this transcript's words. Its
// other times aren't read, since they follow from those.
pub fn read(text: Str, timeline: Timeline) -> Layout {
  claim if succeeds { timing.obeys_limits(timeline, result) }

  (transcript, rate) = (timeline.transcript, timeline.style.rate)
  rows = input.read_rows(
    text,
    ["card", "locked", "text"],
    allows_short_rows: true,
    optional_columns: ["set_in", "set_out"],
  )
  rows_by_card = rows.chunks_by(row => row.cells[0])
  var cards = List<Card>(), count: Size = 0
  for card_rows in rows_by_card {
    invariant if cards.is_empty() { count == 0 } else { covers(cards, 0, count) }

    card = read_card(card_rows, transcript.words, count)
      .with_times(read_set_time(card_rows, :start, rate), read_set_time(card_rows, :end, rate))
    count = card.end()
    cards.push(card)
  }

  if count != transcript.words.size {
    line = rows.last()?.line else 1
    fail BadInput {
      line,
      reason: "the list ends before the transcript's \"{transcript.words[count].text}\"",
    }
  }

  grouping = Layout.new(cards, count)
  if timing.find_breach(timeline, grouping) is some(breach) {
    row = rows_by_card[breach.card].first_where(row => not set_cell(row, breach.edge).is_empty())
      else panic("the time that's at fault was set on some row")
    fail BadInput { line: row.line, reason: breach.limit.rule }
  }

  grouping
}

fn set_cell(row: Row, edge: Edge) -> Str { row.cells[3 + Int(edge)] }

// Returns the frame that a card's rows give for its in or its out, if any of them does.
fn read_set_time(rows: [Row], edge: Edge, rate: Rate) -> Frame? {
  column = set_columns[Int(edge)]
  var found: Frame? = none
  for row in rows {
    (line, cell) = (row.line, set_cell(row, edge))
    if cell.is_empty() { continue }
    time = timecode.parse_seconds(cell) else fail BadInput {
      line,
      reason: "{column} has to be seconds, such as 12.48, under 100 hours",
    }

    frame = rate.frames(time)
    if found is some(earlier) and earlier != frame {
      fail BadInput { line, reason: "this card's rows give different frames for {column}" }
    }

    found = frame
  }

  found
}

fn read_card(rows: [Row], words: [Word], first: Size) -> Card {
  require rows.size > 0
  claim if succeeds { result.first() == first }

  var bounds: List<Size> = [first], is_locked = false
  for i, row in rows {
    match row.cells[1] {
      "yes" => is_locked = true
      "no" => {}
      else => fail BadInput { line: row.line, reason: "locked has to be yes or no" }
    }

    bounds.push(bounds[i] + match_words(row, words[bounds[i]..]))
  }

  Card.new(bounds, is_locked)
}

// Returns how many words the row has, once they're known to be the first of `expected`.
fn match_words(row: Row, expected: [Word]) -> Size {
  claim if succeeds { result > 0 }

  line = row.line
  found = row.cells[2].words().list()
  if found.is_empty() { fail BadInput { line, reason: "this line has no words" } }
  for i, text in found {
    word = expected.get(i)
      else fail BadInput { line, reason: "\"{text}\" is past the transcript's end" }
    if text != word.text {
      fail BadInput { line, reason: "it has \"{text}\" where the transcript has \"{word.text}\"" }
    }
  }

  found.size
}
