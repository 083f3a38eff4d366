// Short ways for tests to write transcripts and layouts.
import ./layout { Card, Layout }

// Reads a layout such as "0 1 / 2 | 3 *", where / ends a line, | ends a card and * locks one. Any
// other token is a word.
pub fn layout_of(picture: Str) -> Layout {
  var cards = List<Card>(), count: Size = 0
  for part in picture.split('|') {
    var bounds: List<Size> = [count]
    for token in part.words() {
      if token == "/" { bounds.push(count) } else if token != "*" { count += 1 }
    }

    bounds.push(count)
    cards.push(Card.new(bounds, is_locked: part.contains("*")))
  }

  Layout.new(cards, count)
}

// Writes a layout as `layout_of` reads it.
pub fn picture_of(layout: Layout, word: fn(Int) -> Text) -> Text {
  layout.cards
    .map(card => {
      lines = card.lines().map(line => {
        List.filled_by(line.end - line.first, i => word(line.first + i)).join(" ")
      })

      lines.join(" / ") + if card.is_locked { " *" } else { "" }
    })
    .join(" | ")
}
