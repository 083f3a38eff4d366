import ./samples { layout_of, picture_of }

fn numbered(layout: Layout) -> Text { picture_of(layout, word => "{word}") }

test "a layout lists its words by card and line" {
  expect numbered(layout_of("a b / c | d * | e / f")) == "0 1 / 2 | 3 * | 4 / 5"
}

test "each word is found on its card and line" {
  layout = layout_of("0 1 / 2 | 3 | 4 / 5")
  expect List.filled_by(6, word => layout.find_card(word)) == [0, 0, 0, 1, 2, 2]
  expect List.filled_by(6, word => layout.line_at(word).first) == [0, 0, 2, 3, 4, 5]
}

// Returns the layout after a change, or the name of the refusal.
fn after(picture: Str, change: fn(edit Layout) fails Refusal) -> Text {
  var layout = layout_of(picture)
  change(edit layout) catch refusal {
    expect numbered(layout) == picture
    return refusal.name
  }

  numbered(layout)
}

test "a card is split before a word" {
  expect after("0 1 / 2 3", layout => layout.split_card(1)) == "0 | 1 / 2 3"
  expect after("0 1 / 2 3", layout => layout.split_card(2)) == "0 1 | 2 3"
  expect after("0 1 / 2 3", layout => layout.split_card(3)) == "0 1 / 2 | 3"
  expect after("0 1 | 2 3", layout => layout.split_card(2)) == "starts_card"
  expect after("0 1 *", layout => layout.split_card(1)) == "locked"
}

test "a card is joined to the next" {
  expect after("0 / 1 | 2 3 | 4", layout => layout.join_cards(0)) == "0 / 1 / 2 3 | 4"
  expect after("0 | 1", layout => layout.join_cards(1)) == "nothing_after"
  expect after(each("0 * | 1", "0 | 1 *"), layout => layout.join_cards(0)) == "locked"
}

test "a line break is added or removed" {
  expect after("0 1 2", layout => layout.toggle_line_break(2)) == "0 1 / 2"
  expect after("0 / 1 / 2", layout => layout.toggle_line_break(1)) == "0 1 / 2"
  expect after("0 | 1", layout => layout.toggle_line_break(1)) == "starts_card"
  expect after("0 1 *", layout => layout.toggle_line_break(1)) == "locked"
}

test "a card is locked and unlocked" {
  expect after("0 | 1 2", layout => layout.toggle_lock(2)) == "0 | 1 2 *"
  expect after("0 * | 1 *", layout => layout.toggle_lock(0)) == "0 | 1 *"
}
