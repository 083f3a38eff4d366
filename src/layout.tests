import ./samples { layout_of, picture_of }

fn numbered(layout: Layout) -> Text { picture_of(layout, word => "{word}") }

test "a layout lists its words by card and line" {
  expect numbered(layout_of("a b / c | d * | e / f")) == "0 1 / 2 | 3 * | 4 / 5"
}

test "each word is found on its card and line" {
  layout = layout_of("0 1 / 2 | 3 | 4 / 5")
  expect List.filled_by(6, word => layout.find_card(word)) == [0, 0, 0, 1, 2, 2]
  expect List.filled_by(6, word => layout.line_at(word).first) == [0, 0, 2, 3, 4, 5]
}
