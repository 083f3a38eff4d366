// The changes that can be made to a layout.
part of layout

pub table Refusal | message: Str {
  locked          | "That would change a locked card."
  locked_times    | "That would change a locked card's times."
  nothing_before  | "There's nothing before this."
  nothing_after   | "There's nothing after this."
  starts_card     | "This word already starts a card."
}

// Says that every card that was locked is still there, with the same lines.
pub spec fn keeps_locked_cards(before: Layout, after: Layout) -> Bool {
  every card in before.cards {
    if card.is_locked { after.cards.has(card) }
  }
}

// Says that a set time is still on its frame, if a card still starts or ends on its word.
pub spec fn keeps_set_times(before: [Card], after: [Card]) -> Bool {
  every card in before {
    every later in after {
      (card.set_in is none or later.first() != card.first() or later.set_in == card.set_in)
        and (card.set_out is none or later.end() != card.end() or later.set_out == card.set_out)
    }
  }
}

// Says that only this word's card changed, and only in its set times, which are now these.
pub spec fn sets_one_card(
  before: Layout,
  after: Layout,
  word: Int,
  set_in: Frame?,
  set_out: Frame?,
) -> Bool {
  after.cards.size == before.cards.size and every i, card in before.cards {
    after.cards[i] == if card.span().has(word) { card.with_times(set_in, set_out) } else { card }
  }
}

// Puts new cards in place of those from index `low` through `high`, unless one of them is locked.
// Every edit goes through here.
pub fn Layout.replace_cards(edit self, low: Size, high: Size, cards: [Card]) {
  proved require low <= high < @cards.size
  proved require covers(cards, @cards[low].first(), @cards[high].end())
  claim fails == any i in low..=high { (old @cards)[i].is_locked }
  claim if succeeds {
    @cards == (old @cards)[..low] + cards + (old @cards)[high + 1..]
  }

  claim if fails { identical(self, old self) }
  claim keeps_locked_cards(old self, self)
  claim if fails or keeps_set_times((old @cards)[low..high + 1], cards) {
    keeps_set_times(old @cards, @cards)
  }

  proof cards_are_in_order(@cards, 0, @word_count)
  proof cards_are_in_order(cards, @cards[low].first(), @cards[high].end())
  if @cards[low..high + 1].any(card => card.is_locked) { fail Refusal.locked }
  var replaced = copy @cards[..low]
  replaced.extend(cards)
  replaced.extend(@cards[high + 1..])
  @cards = replaced
}

// Says that this word's card was locked or unlocked, and that nothing else changed.
pub spec fn toggles_one_lock(before: Layout, after: Layout, word: Int) -> Bool {
  after.cards.size == before.cards.size and every i, card in before.cards {
    after.cards[i].bounds == card.bounds
      and after.cards[i].set_in == card.set_in
      and after.cards[i].set_out == card.set_out
      and (after.cards[i].is_locked != card.is_locked) == card.span().has(word)
  }
}

pub fn Layout.toggle_lock(edit self, word: Size) {
  claim toggles_one_lock(old self, self, word)

  proof cards_are_in_order(@cards, 0, @word_count)
  index = @find_card(word)
  @cards[index].is_locked = not @cards[index].is_locked
}

// Sets the times of this word's card. One that's none is automatic.
pub fn Layout.set_times(edit self, word: Size, set_in: Frame?, set_out: Frame?) {
  claim keeps_locked_cards(old self, self)
  claim if succeeds { sets_one_card(old self, self, word, set_in, set_out) }

  proof cards_are_in_order(@cards, 0, @word_count)
  index = @find_card(word)
  @replace_cards(index, index, [@cards[index].with_times(set_in, set_out)])
}

// Starts a new card at this word.
pub fn Layout.split_card(edit self, word: Size) {
  claim keeps_locked_cards(old self, self) and keeps_set_times(old @cards, @cards)

  proof cards_are_in_order(@cards, 0, @word_count)
  index = @find_card(word)
  if word == @cards[index].first() { fail Refusal.starts_card }
  @replace_cards(index, index, @cards[index].split_at(word))
}

// Joins this word's card to the next one. Both keep their lines.
pub fn Layout.join_cards(edit self, word: Size) {
  claim keeps_locked_cards(old self, self) and keeps_set_times(old @cards, @cards)

  proof cards_are_in_order(@cards, 0, @word_count)
  index = @find_card(word)
  if index + 1 == @cards.size { fail Refusal.nothing_after }
  @replace_cards(index, index + 1, [@cards[index].joined(@cards[index + 1])])
}

// Starts a new line at this word. If one starts here already, it joins the line above.
pub fn Layout.toggle_line_break(edit self, word: Size) {
  claim keeps_locked_cards(old self, self) and keeps_set_times(old @cards, @cards)

  proof cards_are_in_order(@cards, 0, @word_count)
  index = @find_card(word)
  card = @cards[index]
  if word == card.first() { fail Refusal.starts_card }
  starts_line = word == @line_at(word).first
  changed = if starts_line { card.without_break(word) } else { card.with_break(word) }
  @replace_cards(index, index, [changed])
}

// Whether words are pushed to the neighboring line, or to the neighboring card.
pub type Unit = line | card

// Moves this word, and those before it on its line or card, to the end of the previous one.
pub fn Layout.push_back(edit self, word: Size, unit: Unit) {
  claim keeps_locked_cards(old self, self) and keeps_set_times(old @cards, @cards)

  proof cards_are_in_order(@cards, 0, @word_count)
  first = @span_at(word, unit).first
  if first == 0 { fail Refusal.nothing_before }
  @move_break(first, word + 1)
}

// Moves this word, and those after it on its line or card, to the start of the next one.
pub fn Layout.push_forward(edit self, word: Size, unit: Unit) {
  claim keeps_locked_cards(old self, self) and keeps_set_times(old @cards, @cards)

  proof cards_are_in_order(@cards, 0, @word_count)
  end = @span_at(word, unit).end
  if end == @word_count { fail Refusal.nothing_after }
  @move_break(end, word)
}

fn Layout.span_at(self, word: Size, unit: Unit) -> Span {
  match unit {
    :line => @line_at(word)
    :card => @card_at(word).span()
  }
}

// Moves the break that's before the word `from`, so that it's before the word `to`. A line or a
// card that this leaves empty is gone.
fn Layout.move_break(edit self, from: Size, to: Size) {
  require 0 < from < @word_count, to != from
  claim keeps_locked_cards(old self, self) and keeps_set_times(old @cards, @cards)

  index = @find_card(from)
  card = @cards[index]
  if from == card.first() {
    both = @cards[index - 1].joined(card)
    @replace_cards(index - 1, index, both.without_break(from).split_at(to))
  } else {
    @replace_cards(index, index, [card.without_break(from).with_break(to)])
  }
}

// Returns this card with a line that starts at `word`, unless that's at either end of the card.
fn Card.with_break(self, word: Size) -> Card {
  claim result.span() == @span() and result.set_in == @set_in and result.set_out == @set_out

  if not (@first() < word < @end()) { return self }
  line = @find_line(word)
  if word == @line(line).first { return self }
  var bounds = copy @bounds.value
  bounds.insert(line + 1, word)
  Card.new(bounds).with_times(@set_in, @set_out)
}

// Returns this card with no line that starts at `word`, unless that's at either end of the card.
fn Card.without_break(self, word: Size) -> Card {
  claim result.span() == @span() and result.set_in == @set_in and result.set_out == @set_out

  if not (@first() < word < @end()) { return self }
  line = @find_line(word)
  if word != @line(line).first { return self }
  var bounds = copy @bounds.value
  _ = bounds.remove(line)
  Card.new(bounds).with_times(@set_in, @set_out)
}

// Returns the cards before and from `word`, or just this one if that's at either end of it.
fn Card.split_at(self, word: Size) -> List<Card> {
  claim covers(result, @first(), @end())
  claim result[0].set_in == @set_in and result[result.size - 1].set_out == @set_out
  claim result.size == 1 or (result.size == 2 and result[0].end() == word)

  if not (@first() < word < @end()) { return [self] }
  line = @find_line(word)
  var before = copy @bounds.value[..line + 1], after = copy @bounds.value[line..]
  if word != before[line] { before.push(word) }
  after[0] = word
  [Card.new(before).with_times(@set_in, none), Card.new(after).with_times(none, @set_out)]
}

fn Card.joined(self, next: Card) -> Card {
  proved require @end() == next.first()
  claim result.first() == @first() and result.end() == next.end()
  claim result.set_in == @set_in and result.set_out == next.set_out

  var bounds = copy @bounds.value
  bounds.extend(next.bounds.value[1..])
  Card.new(bounds).with_times(@set_in, next.set_out)
}
