// What the readers of the captioner's files have in common.
import csv

// A mistake in one of her files. Lines count from 1.
pub data BadInput { line: Int, reason: Text }

// One row of a table, with just the cells that were asked for.
pub data Row { line: Int, cells: List<Text> }

// Reads a CSV table that has a header. Each row's cells come trimmed, in the order of `columns`.
pub fn read_rows(text: Str, columns: [Str]) -> List<Row> {
  claim if succeeds {
    every row in result { row.cells.size == columns.size }
  }

  var reader = csv.named_reader(text, ',') catch e { fail bad_csv(e) }
  var positions = List<Size>()
  for column in columns {
    position = reader.names.find_where(name => name.trim().equals_no_case_ascii(column))
      else fail BadInput { line: 1, reason: "there's no column named {column}" }
    positions.push(position)
  }

  var rows = List<Row>()
  while (reader.next() catch e { fail bad_csv(e) }) {
    rows.push(Row { line: reader.line, cells: positions.map(at => Text(reader.row[at].trim())) })
  }

  rows
}

fn bad_csv(error: csv.ParseError) -> BadInput {
  BadInput { line: error.line, reason: "{error.kind.message()}" }
}
