import ./samples { layout_of, picture_of }

fn numbered(layout: Layout) -> Text { picture_of(layout, word => "{word}") }

test "a layout lists its words by card and line" {
  expect numbered(layout_of("a b / c | d * | e / f")) == "0 1 / 2 | 3 * | 4 / 5"
}

test "each word is found on its card and line" {
  layout = layout_of("0 1 / 2 | 3 | 4 / 5")
  expect List.filled_by(6, word => layout.find_card(word)) == [0, 0, 0, 1, 2, 2]
  expect List.filled_by(6, word => layout.line_at(word).first) == [0, 0, 2, 3, 4, 5]
}

// Returns the layout after a change, or the name of the refusal.
fn after(picture: Str, change: fn(edit Layout) fails Refusal) -> Text {
  var layout = layout_of(picture)
  change(edit layout) catch refusal {
    expect numbered(layout) == picture
    return refusal.name
  }

  numbered(layout)
}

test "a card is split before a word" {
  expect after("0 1 / 2 3", layout => layout.split_card(1)) == "0 | 1 / 2 3"
  expect after("0 1 / 2 3", layout => layout.split_card(2)) == "0 1 | 2 3"
  expect after("0 1 / 2 3", layout => layout.split_card(3)) == "0 1 / 2 | 3"
  expect after("0 1 | 2 3", layout => layout.split_card(2)) == "starts_card"
  expect after("0 1 *", layout => layout.split_card(1)) == "locked"
}

test "a card is joined to the next" {
  expect after("0 / 1 | 2 3 | 4", layout => layout.join_cards(0)) == "0 / 1 / 2 3 | 4"
  expect after("0 | 1", layout => layout.join_cards(1)) == "nothing_after"
  expect after(each("0 * | 1", "0 | 1 *"), layout => layout.join_cards(0)) == "locked"
}

test "a line break is added or removed" {
  expect after("0 1 2", layout => layout.toggle_line_break(2)) == "0 1 / 2"
  expect after("0 / 1 / 2", layout => layout.toggle_line_break(1)) == "0 1 / 2"
  expect after("0 | 1", layout => layout.toggle_line_break(1)) == "starts_card"
  expect after("0 1 *", layout => layout.toggle_line_break(1)) == "locked"
}

test "a card is locked and unlocked" {
  expect after("0 | 1 2", layout => layout.toggle_lock(2)) == "0 | 1 2 *"
  expect after("0 * | 1 *", layout => layout.toggle_lock(0)) == "0 | 1 *"
}

test "words are pushed to the line above" {
  expect after("0 / 1 2 3", layout => layout.push_back(2, :line)) == "0 1 2 / 3"
  expect after("0 / 1 2", layout => layout.push_back(2, :line)) == "0 1 2"
  expect after("0 / 1 | 2 3 / 4", layout => layout.push_back(2, :line)) == "0 / 1 2 | 3 / 4"
  expect after("0 1", layout => layout.push_back(1, :line)) == "nothing_before"
}

test "words are pushed to the line below" {
  expect after("0 1 2 / 3", layout => layout.push_forward(1, :line)) == "0 / 1 2 3"
  expect after("0 / 1 2 | 3", layout => layout.push_forward(1, :line)) == "0 | 1 2 3"
  expect after("0 1 / 2", layout => layout.push_forward(2, :line)) == "nothing_after"
}

test "words are pushed to a neighboring card, unless it's locked" {
  expect after("0 | 1 / 2 3", layout => layout.push_back(2, :card)) == "0 1 / 2 | 3"
  expect after("0 1 / 2 | 3", layout => layout.push_forward(1, :card)) == "0 | 1 / 2 3"
  expect after("0 | 1 | 2", layout => layout.push_forward(1, :card)) == "0 | 1 2"
  expect after("0 * | 1 2", layout => layout.push_back(1, :card)) == "locked"
  expect after("0 1 | 2 *", layout => layout.push_forward(1, :card)) == "locked"
}

// The model keeps what comes before each word, and a card break after the last.
type Gap = space | line | card
type Edit = split | join | toggle_line_break | push_back(Unit) | push_forward(Unit)

fn Gap.ends(self, unit: Unit) -> Bool { self is :card or (self is :line and unit is :line) }

fn edit_model(edit gaps: List<Gap>, word: Int, change: Edit) {
  unit = match change {
    :push_back(pushed) | :push_forward(pushed) => pushed
    else => Unit.card
  }

  var first = word, end = word + 1
  while not gaps[first].ends(unit) { first -= 1 }
  while not gaps[end].ends(unit) { end += 1 }
  is_last = end == gaps.size - 1
  match change {
    :split => gaps[word] = :card
    :join => if not is_last { gaps[end] = :line }
    :toggle_line_break => if word != first {
      gaps[word] = if gaps[word] is :line { :space } else { :line }
    }
    :push_back(_) => if first > 0 { move_gap(edit gaps, first, word + 1) }
    :push_forward(_) => if not is_last { move_gap(edit gaps, end, word) }
  }
}

fn move_gap(edit gaps: List<Gap>, from: Int, to: Int) {
  moved = replace(edit gaps[from], :space)
  if gaps[to] is not :card { gaps[to] = moved }
}

fn try_edit(edit layout: Layout, word: Size, change: Edit) {
  {
    match change {
      :split => layout.split_card(word)
      :join => layout.join_cards(word)
      :toggle_line_break => layout.toggle_line_break(word)
      :push_back(unit) => layout.push_back(word, unit)
      :push_forward(unit) => layout.push_forward(word, unit)
    }
  } catch _ {}  // The model ignores an edit that's refused.
}

test "any edits match a plain model" (edits: List<(Edit, u8)>) {
  var layout = layout_of("0 1 / 2 3 | 4 5 6")
  var gaps: List<Gap> = [:card, :space, :line, :space, :card, :space, :space, :card]
  for (change, position) in edits {
    word = Int(position) % 7
    edit_model(edit gaps, word, change)
    try_edit(edit layout, word, change)

    var expected = "0"
    for i in 1..7 {
      expected.add(match gaps[i] {
        :space => " {i}"
        :line => " / {i}"
        :card => " | {i}"
      })
    }

    expect numbered(layout) == expected
  }
}

test "a set time lasts just while a card starts or ends on its word" (edits: List<(Edit, u8)>) {
  var layout = layout_of("in=0 0 1 / 2 out=2 | in=3 3 out=3 | 4 out=4 | in=5 5 / 6 out=6")

  // Each set time's frame is the number of its word.
  var ins: List<Int> = [0, 3, 5], outs: List<Int> = [2, 3, 4, 6]
  for (change, position) in edits {
    try_edit(edit layout, Int(position) % 7, change)
    ins.retain(word => layout.card_at(word).first() == word)
    outs.retain(word => layout.card_at(word).end() == word + 1)
    for card in layout.cards {
      expect card.set_in == if ins.has(card.first()) { card.first() } else { none }
      expect card.set_out == if outs.has(card.end() - 1) { card.end() - 1 } else { none }
    }
  }
}
