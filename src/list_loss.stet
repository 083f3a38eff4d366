// What a save would lose of the list that the session opened.
import csv
import ./caption_list
import ./input
import ./timecode

// A column that someone has added. Its number counts from 1, and its name may be blank.
pub data AddedColumn { number: Int, name: Text }

// The filled cells that a save would drop or change: whole columns, and those of some cards.
pub data Loss { columns: List<AddedColumn>, cards: Size, locked_cards: Size }

// Compares a list that has been read with the one that's written for the same cards, which has the
// same rows in the same order.
pub fn between(opened: Str, written: Str) -> Loss? {
  if opened == written { return none }
  (before, after) = (rows_of(opened), rows_of(written))
  names = before[0]
  sources = after[0].map(column => input.find_column(names, column))

  var columns = List<AddedColumn>()
  for at, name in names {
    if not sources.has(at) and before[1..].any(row => filled_cell(row, at) is not none) {
      columns.push(AddedColumn { number: at + 1, name: name.trim() })
    }
  }

  var is_locked_by_card = Map<Text, Bool>()
  for row in 1..before.size {
    [card, _, _, _, _, locked, ..] = after[row] else panic("a written row has every column")
    for column, source in sources {
      if source is some(at)
          and filled_cell(before[row], at) is some(cell)
          and not is_kept(cell, after[row][column], after[0][column]) {
        is_locked_by_card[card] = locked == "yes"
      }
    }
  }

  if columns.is_empty() and is_locked_by_card.is_empty() { return none }
  locked_cards = is_locked_by_card.count((_, is_locked) => is_locked)
  Loss { columns, cards: is_locked_by_card.size, locked_cards }
}

fn is_kept(cell: Str, written: Str, column: Text) -> Bool {
  cell == written
    or (caption_list.set_columns.has(column) and timecode.are_same_seconds(cell, written))
}

fn rows_of(list: Str) -> List<List<Text>> {
  csv.rows(list, ',') catch _ { panic("the list has been read or written as CSV") }
}

fn filled_cell(row: [Text], at: Size) -> Str? {
  cell = try row.get(at)
  if cell.is_blank() { none } else { cell[..] }
}
