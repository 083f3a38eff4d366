// The saved caption list: a CSV table with a row for each line of each card.
import csv
import ./captions { Caption }
import ./input { BadInput, Row }
import ./layout { Card, Layout, covers, is_rising }
import ./timecode { Frame, Rate }
import ./timeline { Timeline }
import ./timing { Edge }
import ./transcript { Word }

const header: List<Text> = [
  "card", "in", "out", "in_frame", "out_frame", "locked", "speaker", "text",
]

// These follow the others, if any time is set.
const set_columns: List<Text> = ["set_in", "set_out"]

pub fn write(list: [Caption], rate: Rate) -> Text {
  var out = csv.Writer.for_programs(',', line_ending: :lf)
  has_set_times = list.any(caption => caption.is_in_set or caption.is_out_set)
  out.write_row(if has_set_times { header + set_columns } else { header })
  for index, caption in list {
    for line in caption.lines {
      var speakers = line.words.map(word => word.speaker)
      speakers.dedup()
      var row: List<Text> = [
        "{index + 1}",
        rate.timecode(caption.times.start),
        rate.timecode(caption.times.end),
        "{caption.times.start}",
        "{caption.times.end}",
        if caption.is_locked { "yes" } else { "no" },
        speakers.join(" / "),
        line.text(),
      ]

      if has_set_times {
        row.push(if caption.is_in_set { rate.seconds(caption.times.start) } else { "" })
        row.push(if caption.is_out_set { rate.seconds(caption.times.end) } else { "" })
      }

      out.write_row(row)
    }
  }

  out.take_text()
}

// Reads the cards, lines, locks and set times of a list that has just this transcript's words. Its
// other times aren't read, since they follow from those.
pub fn read(text: Str, timeline: Timeline) -> Layout {
  claim if succeeds { timing.obeys_limits(timeline, result) }

  (transcript, rate) = (timeline.transcript, timeline.style.rate)
  rows = input.read_rows(
    text,
    ["card", "locked", "text"],
    allows_short_rows: true,
    optional_columns: ["set_in", "set_out"],
  )
  rows_by_card = rows.chunks_by(row => row.cells[0])
  var cards = List<Card>(), count: Size = 0
  for card_rows in rows_by_card {
    invariant if cards.is_empty() { count == 0 } else { covers(cards, 0, count) }

    card = read_card(card_rows, transcript.words, count)
      .with_times(read_set_time(card_rows, :start, rate), read_set_time(card_rows, :end, rate))
    count = card.end()
    cards.push(card)
  }

  if count != transcript.words.size {
    line = rows.last()?.line else 1
    fail BadInput {
      line,
      reason: "the list ends before the transcript's \"{transcript.words[count].text}\"",
    }
  }

  grouping = Layout.new(cards, count)
  if timing.find_breach(timeline, grouping) is some(breach) {
    row = rows_by_card[breach.card].first_where(row => not set_cell(row, breach.edge).is_empty())
      else panic("the time that's at fault was set on some row")
    fail BadInput { line: row.line, reason: breach.limit.rule }
  }

  grouping
}

fn set_cell(row: Row, edge: Edge) -> Str { row.cells[3 + Int(edge)] }

// Returns the frame that a card's rows give for its in or its out, if any of them does.
fn read_set_time(rows: [Row], edge: Edge, rate: Rate) -> Frame? {
  column = set_columns[Int(edge)]
  var found: Frame? = none
  for row in rows {
    (line, cell) = (row.line, set_cell(row, edge))
    if cell.is_empty() { continue }
    time = timecode.parse_seconds(cell) else fail BadInput {
      line,
      reason: "{column} has to be seconds, such as 12.48, under 100 hours",
    }

    frame = rate.frames(time)
    if found is some(earlier) and earlier != frame {
      fail BadInput { line, reason: "this card's rows give different frames for {column}" }
    }

    found = frame
  }

  found
}

fn read_card(rows: [Row], words: [Word], first: Size) -> Card {
  require rows.size > 0
  claim if succeeds { result.first() == first }

  var bounds: List<Size> = [first], is_locked = false
  for i, row in rows {
    match row.cells[1] {
      "yes" => is_locked = true
      "no" => {}
      else => fail BadInput { line: row.line, reason: "locked has to be yes or no" }
    }

    bounds.push(bounds[i] + match_words(row, words[bounds[i]..]))
  }

  Card.new(bounds, is_locked)
}

// Returns how many words the row has, once they're known to be the first of `expected`.
fn match_words(row: Row, expected: [Word]) -> Size {
  claim if succeeds { result > 0 }

  line = row.line
  found = row.cells[2].words().list()
  if found.is_empty() { fail BadInput { line, reason: "this line has no words" } }
  for i, text in found {
    word = expected.get(i)
      else fail BadInput { line, reason: "\"{text}\" is past the transcript's end" }
    if text != word.text {
      fail BadInput { line, reason: "it has \"{text}\" where the transcript has \"{word.text}\"" }
    }
  }

  found.size
}

// A column that someone has added. Its number counts from 1, and its name may be blank.
pub data Column { number: Int, name: Text }

// The filled cells that a save would drop or change: whole columns, and those of some cards.
pub data Loss { columns: List<Column>, cards: Size, locked_cards: Size }

// Compares a list that `read` has accepted with what `write` gives for the same cards, which has
// the same rows in the same order.
pub fn loss_between(opened: Str, written: Str) -> Loss? {
  if opened == written { return none }
  (before, after) = (rows_of(opened), rows_of(written))
  names = before[0]
  sources = after[0].map(column => input.find_column(names, column))

  var columns = List<Column>()
  for at, name in names {
    if not sources.has(at) and before[1..].any(row => filled_cell(row, at) is not none) {
      columns.push(Column { number: at + 1, name: name.trim() })
    }
  }

  var is_locked_by_card = Map<Text, Bool>()
  for row in 1..before.size {
    [card, _, _, _, _, locked, ..] = after[row] else panic("a written row has every column")
    for column, source in sources {
      if source is some(at)
          and filled_cell(before[row], at) is some(cell)
          and not is_kept(cell, after[row][column], after[0][column]) {
        is_locked_by_card[card] = locked == "yes"
      }
    }
  }

  if columns.is_empty() and is_locked_by_card.is_empty() { return none }
  locked_cards = is_locked_by_card.count((_, is_locked) => is_locked)
  Loss { columns, cards: is_locked_by_card.size, locked_cards }
}

fn is_kept(cell: Str, written: Str, column: Text) -> Bool {
  cell == written or (set_columns.has(column) and timecode.are_same_seconds(cell, written))
}

fn rows_of(list: Str) -> List<List<Text>> {
  csv.rows(list, ',') catch _ { panic("the list has been read or written as CSV") }
}

fn filled_cell(row: [Text], at: Size) -> Str? {
  cell = try row.get(at)
  if cell.is_blank() { none } else { cell[..] }
}
