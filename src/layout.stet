// How the words are grouped into lines and cards. A layout holds only the positions of the breaks,
// so no edit can reorder a word, and its claim says that none is lost or repeated.
part edits

import ./timecode { Frame }

// The words from `first` up to, but not including, `end`.
pub data Span { first: Size, end: Size } where first < end

pub fn Span.has(self, word: Int) -> Bool { @first <= word < @end }

// `bounds` has the first word of each line, and then the word after the card. It's frozen so that
// the layouts in the undo history share it. A time that isn't set is automatic.
pub type Card {
  bounds: Frozen<List<Size>>,
  pub readonly is_locked: Bool = false,
  pub readonly set_in: Frame? = none,
  pub readonly set_out: Frame? = none,
}
  claim @bounds.size >= 2 and is_rising(@bounds.value)

pub spec fn is_rising(bounds: [Size]) -> Bool {
  every j in 0..bounds.size {
    every i in 0..j { bounds[i] < bounds[j] }
  }
}

pub fn Card.new(take bounds: List<Size>, is_locked: Bool = false) -> Card {
  proved require bounds.size >= 2 and is_rising(bounds)

  Card { bounds: Frozen.of(bounds), is_locked }
}

pub fn Card.with_times(self, set_in: Frame?, set_out: Frame?) -> Card {
  Card { ..self, set_in, set_out }
}

pub fn Card.first(self) -> Size { @bounds.value[0] }

pub fn Card.end(self) -> Size { @bounds.value[@bounds.size - 1] }

pub fn Card.span(self) -> Span { Span { first: @first(), end: @end() } }

pub fn Card.line_count(self) -> Size { @bounds.size - 1 }

pub fn Card.line(self, index: Size) -> Span {
  require index < @line_count()

  Span { first: @bounds.value[index], end: @bounds.value[index + 1] }
}

pub fn Card.lines(self) -> List<Span> { List.filled_by(@line_count(), index => @line(index)) }

// Returns the index of the line that has this word.
pub fn Card.find_line(self, word: Size) -> Size {
  require @span().has(word)
  claim result < @line_count() and @line(result).has(word)

  var index = 0
  while @bounds.value[index + 1] <= word { index += 1 }

  index
}

// Says that the cards hold just the words from `first` up to `end`, each once and in order.
pub spec fn covers(cards: [Card], first: Int, end: Int) -> Bool {
  cards.size > 0
    and cards[0].first() == first
    and cards[cards.size - 1].end() == end
    and every i in 1..cards.size { cards[i - 1].end() == cards[i].first() }
}

// Says that none of these cards has a set time.
pub spec fn is_automatic(cards: [Card]) -> Bool {
  every card in cards { card.set_in is none and card.set_out is none }
}

// Each card comes after all of the earlier ones, and not just after its neighbor.
pub proof fn cards_are_in_order(cards: [Card], first: Int, end: Int) {
  require covers(cards, first, end)
  claim every j in 0..cards.size {
    every i in 0..j { cards[i].end() <= cards[j].first() }
  }

  claim every card in cards { first <= card.first() and card.end() <= end }

  last = cards.size - 1
  if last > 0 {
    cards_are_in_order(cards[..last], first, cards[last].first())
  }
}

pub type Layout { pub readonly cards: List<Card>, pub readonly word_count: Size }
  // Every word is on exactly one card, in spoken order.
  claim covers(@cards, 0, @word_count)

pub fn Layout.new(take cards: List<Card>, word_count: Size) -> Layout {
  proved require covers(cards, 0, word_count)

  Layout { cards, word_count }
}

pub fn Layout.count_set_times(self) -> Int {
  @cards.count(card => card.set_in is not none) + @cards.count(card => card.set_out is not none)
}

// Returns the index of the card that has this word.
pub fn Layout.find_card(self, word: Size) -> Size {
  require word < @word_count
  claim result < @cards.size and @cards[result].span().has(word)

  var low = 0, high = @cards.size - 1
  while low < high {
    invariant 0 <= low <= high < @cards.size and @cards[low].first() <= word < @cards[high].end()

    middle = (low + high) / 2
    if word < @cards[middle].end() { high = middle } else { low = middle + 1 }
  }

  low
}

pub fn Layout.card_at(self, word: Size) -> Card { @cards[@find_card(word)] }

// Returns the indexes of the first and the last card around this word, as far as the nearest locked
// card on each side.
pub fn Layout.passage_at(self, word: Size) -> (Size, Size) {
  require word < @word_count, not @card_at(word).is_locked
  claim result.0 <= @find_card(word) <= result.1 < @cards.size
  claim every i in result.0..=result.1 { not @cards[i].is_locked }
  claim result.0 == 0 or @cards[result.0 - 1].is_locked
  claim result.1 + 1 == @cards.size or @cards[result.1 + 1].is_locked

  var low = @find_card(word), high = low
  while low > 0 and not @cards[low - 1].is_locked { low -= 1 }

  while high + 1 < @cards.size and not @cards[high + 1].is_locked { high += 1 }

  (low, high)
}

pub fn Layout.line_at(self, word: Size) -> Span {
  card = @card_at(word)
  card.line(card.find_line(word))
}
