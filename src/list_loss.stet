// What a save would lose of the list that the session opened.
import csv
import ./caption_list { Column }
import ./input
import ./timecode

// A column that someone has added. Its number counts from 1, and its name may be blank.
pub data AddedColumn { number: Int, name: Text }

// The filled cells that a save would drop or change: whole columns, and those of some cards.
pub data Loss { columns: List<AddedColumn>, cards: Size, locked_cards: Size }

// Compares a list that has been read with the one that's written for the same cards, which has the
// same rows in the same order.
pub fn between(opened: Str, written: Str) -> Loss? {
  if opened == written { return none }
  (before, after) = (rows_of(opened), rows_of(written))

  // Each column that's written, and where the opened list has it.
  sources = Column.all.first_items(after[0].size)
    .filter_map(column => (column, try input.find_column(before[0], column.heading)))

  var is_locked_by_card = Map<Text, Bool>()
  for row in 1..before.size {
    for (column, at) in sources {
      cell = filled_cell(before[row], at) else continue
      if not is_kept(cell, written_cell(after[row], column), column) {
        is_locked_by_card[written_cell(after[row], :card)] =
          written_cell(after[row], :locked) == "yes"
      }
    }
  }

  columns = added_columns(before, kept: sources.map(((_, at)) => at))
  if columns.is_empty() and is_locked_by_card.is_empty() { return none }
  locked_cards = is_locked_by_card.count((_, is_locked) => is_locked)
  Loss { columns, cards: is_locked_by_card.size, locked_cards }
}

// Returns the columns that have a filled cell, apart from those at the `kept` positions.
fn added_columns(rows: [List<Text>], kept: [Size]) -> List<AddedColumn> {
  var columns = List<AddedColumn>()
  for at, name in rows[0] {
    if not kept.has(at) and rows[1..].any(row => filled_cell(row, at) is not none) {
      columns.push(AddedColumn { number: at + 1, name: name.trim() })
    }
  }

  columns
}

fn is_kept(cell: Str, written: Str, column: Column) -> Bool {
  cell == written or (column.is_set_time and timecode.are_same_seconds(cell, written))
}

fn written_cell(row: [Text], column: Column) -> Str { row[Int(column)] }

fn rows_of(list: Str) -> List<List<Text>> {
  csv.rows(list, ',') catch _ { panic("the list has been read or written as CSV") }
}

fn filled_cell(row: [Text], at: Size) -> Str? {
  cell = try row.get(at)
  if cell.is_blank() { none } else { cell[..] }
}
