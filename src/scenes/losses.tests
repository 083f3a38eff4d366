// What she's told that a save would lose of the list that she opened.
import csv
import server/scenarios { read_file }
import ./captioner {
  leave, lose_terminal, message, open_editor, press, right, type_keys, wait_out_warning,
}
import ./machine { locked_list, text_of, with_cuts, with_harbor, with_words }

test "a list that a spreadsheet has saved is carried on from" with scenarios {
  with_words(() => {
    scenarios.write_file("list.csv", "\u{feff}{locked_list.replace("\n", "\r\n")}")
    leave(open_editor(), "wq")
    expect read_file("list.csv") == locked_list
  })
}

test "a list with a byte order mark, CR LF and quotes is saved with one key" with scenarios {
  with_harbor(() => {
    leave(open_editor(with_cuts), "wq")
    list = text_of("list.csv")
    rows = csv.rows(list, ',').map(row => "\"{row.join("\",\"")}\"\r\n")
    scenarios.write_file("list.csv", "\u{feff}{rows.join("")}")
    program = open_editor(with_cuts)
    expect message(program) == ""
    press(program, "w", "Saved 14 cards.")
    expect text_of("list.csv") == list
  })
}

test "a list is retimed for a new rate, once she has been warned" with scenarios {
  with_words(() => {
    scenarios.write_file("list.csv", locked_list)
    program = open_editor("--fps 50")
    press(program, "qw", "2 cards would change, 1 of them locked.")
    wait_out_warning()
    leave(program, "w")
    expect (read_file("list.csv") else "").contains("1,00:00:01:00,00:00:02:35,50,135,yes")
  })
}

test "a list that would be retimed is only saved past a warning" with scenarios {
  with_harbor(() => {
    leave(open_editor(with_cuts), "lwq")
    list = text_of("list.csv")
    program = open_editor()
    expect message(program).contains("9 cards would change, 1 of them locked.")
    press(program, "w", "Save again")
    expect message(program).contains("9 cards would change, 1 of them locked.")
    expect text_of("list.csv") == list and list.contains(",30,143,yes,")

    wait_out_warning()
    press(program, "w", "Saved 14 cards.")
    expect text_of("list.csv").contains(",30,150,yes,")
    type_keys(program, "lw")
    expect message(program) == "Saved 14 cards." and text_of("list.csv").contains(",30,150,no,")
  })
}

test "a column that was added to the list is named, and outlives a hangup" with scenarios {
  with_harbor(() => {
    leave(open_editor(with_cuts), "wq")

    // A spreadsheet gives every row the new cell, and someone with a text editor may not.
    cells = ["note", "check name"]
    blank = each(",", "")
    var list = ""
    for i, row in text_of("list.csv").lines() {
      list.add(if cells.get(i) is some(cell) { "{row},{cell}\n" } else { "{row}{blank}\n" })
    }

    scenarios.write_file("list.csv", list)
    program = open_editor(with_cuts)
    expect message(program).contains("The column \"note\" would go.")
    press(program, "l", "#1 lock")
    lose_terminal(program)
    expect text_of("list.csv") == list
    expect text_of("rescued-list-1.csv").contains("\n1,00:00:01:05,00:00:05:18,30,143,yes,")
  })
}

// What someone may do to a list, at some row and column, and still leave it fit to open.
type Tweak = retype | erase | pad | lock | renumber | add_column | drop_column | move_column

fn tweak(edit rows: List<List<Text>>, kind: Tweak, row: Int, column: Int) {
  is_needed = ["card", "locked", "text"].has(rows[0][column])
  match kind {
    :retype => if not is_needed { rows[row][column] = "two, \"or\"\nthree" }
    :erase => if not is_needed { rows[row][column] = "" }
    :pad => if not rows[row][column].is_empty() { rows[row][column].add(" ") }
    :lock => rows[row][rows[0].find("locked") else panic("it's needed")] = "yes"
    :renumber => rows[row][rows[0].find("card") else panic("it's needed")] = "2a"
    :add_column => {
      name = ["note", "Text", "by"].first_where(name => not rows[0].has(name)) else return
      for i, edit cells in rows {
        cells.push(if i == 0 { name } else { "" })
      }

      if column % 2 == 0 { rows[row][rows[0].size - 1] = "check" }
    }
    :drop_column => if not is_needed {
      for edit cells in rows { _ = cells.remove(column) }
    }
    :move_column => if rows[0][column] != "Text" {
      for edit cells in rows { cells.insert(0, cells.remove(column)) }
    }
  }
}

// Returns what she should have been told, going by what the save turned out to do to the cells.
fn changes_between(before: [List<Text>], after: [List<Text>]) -> List<Text> {
  var columns = Set<Text>(), cards = Map<Text, Bool>()
  for row in 1..before.size {
    for column, cell in before[row] {
      if cell.is_empty() { continue }
      match after[0].find(before[0][column]) {
        none => _ = columns.add(before[0][column])
        some(at) => if after[row][at] != cell { cards[after[row][0]] = after[row][5] == "yes" }
      }
    }
  }

  locked = cards.count((_, is_locked) => is_locked)
  count = "{cards.size.with_noun("card", "cards")} would change, {locked} of them locked."
  columns.map(name => "\"{name}\"") + if cards.is_empty() { [] } else { [count] }
}

test "she's told just what a save does to her list" (tweaks: List<(Tweak, u8, u8)>) with scenarios {
  set_time_limit(120s)
  var rows = csv.rows(locked_list.replace("Is anyone there?", "Is anyone"), ',')
  rows.insert(2, rows[1][..7] + ["there?"])
  for (kind, row, column) in tweaks {
    tweak(edit rows, kind, 1 + Int(row) % 3, Int(column) % rows[0].size)
  }

  var writer = csv.Writer.for_programs(',')
  for row in rows { writer.write_row(row) }
  list = writer.take_text()

  with_words(() => {
    scenarios.write_file("list.csv", list)
    program = open_editor()
    var messages: List<Text> = [message(program)]
    for keys in ["w", "{right}w"] {
      type_keys(program, keys)
      wait_out_warning()
      messages.push(message(program))
    }

    was_kept = text_of("list.csv") == list
    type_keys(program, "w")
    expect message(program).starts_with("Saved ")

    changes = changes_between(rows, csv.rows(text_of("list.csv"), ','))
    if changes.is_empty() {
      expect messages[0] == "" and messages[1].starts_with("Saved ")
    } else {
      expect was_kept
      for shown in messages {
        expect changes.all(change => shown.contains(change))
        expect shown.count("\"") / 2 + shown.count("would change") == changes.size
      }
    }
  })
}
