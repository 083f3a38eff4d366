// What the readers of the captioner's files have in common.
import csv

// A mistake in one of her files. Lines count from 1.
pub data BadInput { line: Int, reason: Text }

// One row of a table, with just the cells that were asked for.
pub data Row { line: Int, cells: List<Text> }

// Reads a CSV table that has a header. Each row's cells come trimmed, in the order of `columns`.
// With `allows_short_rows`, a row may stop once it has had those. The cells of `optional_columns`
// come after them, and are empty if they're missing.
pub fn read_rows(
  text: Str,
  columns: [Str],
  allows_short_rows: Bool = false,
  optional_columns: [Str] = [],
) -> List<Row> {
  claim if succeeds {
    every row in result { row.cells.size == columns.size + optional_columns.size }
  }

  header = csv.named_reader(text, ',') catch e { fail bad_csv(e) }
  var positions = List<Size>()
  for column in columns {
    position = find_column(header.names, column)
      else fail BadInput { line: 1, reason: "there's no column named {column}" }
    positions.push(position)
  }

  optional_positions = optional_columns.map(column => find_column(header.names, column))
  var reader = csv.reader(text, ','), rows = List<Row>()
  _ = reader.next() catch e { fail bad_csv(e) }
  while (reader.next() catch e { fail bad_csv(e) }) {
    (line, size) = (reader.line, reader.row.size)
    is_long_enough =
      size == header.names.size or (allows_short_rows and positions.all(at => at < size))
    if size > header.names.size or not is_long_enough {
      fail bad_csv(csv.ParseError { line, kind: :wrong_cell_count })
    }

    var cells = positions.map(at => Text(reader.row[at].trim()))
    for position in optional_positions {
      cells.push(if position is some(at) and at < size { reader.row[at].trim() } else { "" })
    }

    rows.push(Row { line, cells })
  }

  rows
}

pub fn find_column(names: [Text], column: Str) -> Size? {
  names.find_where(name => name.trim().equals_no_case_ascii(column))
}

fn bad_csv(error: csv.ParseError) -> BadInput {
  BadInput { line: error.line, reason: "{error.kind.message()}" }
}
