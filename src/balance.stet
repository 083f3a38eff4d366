// Balancing. It moves the ins of a passage's cards, so that short ones borrow frames from others.
//
// A card's times depend only on its own in and the next card's, so the search goes a card at a
// time.
import ./flags { CardFlag }
import ./house_style { balancing_reach }
import ./layout { Card, Layout, Refusal }
import ./timecode { Frame }
import ./timeline { Timeline, Times }
import ./timing

// Moves the ins around this word, as far as the nearest locked card on each side.
pub fn around(edit grouping: Layout, timeline: Timeline, word: Size) {
  claim layout.keeps_locked_cards(old grouping, grouping)
  claim if succeeds { is_fair(timeline, old grouping, grouping) }

  if grouping.card_at(word).is_locked { fail Refusal.locked }
  (low, high) = grouping.passage_at(word)

  // The locked card before the passage has a say, since its out may follow the passage's first in.
  first = max(low - 1, 0)
  choices = choose_ins(timeline, grouping, first, high)
  var cards = List<Card>(), position = 0
  for index in first..=high {
    (card, choice) = (grouping.cards[index], choices[index - first][position])
    is_moved = choice.start != timing.in_of(timeline, card)
    cards.push(if is_moved { card.with_times(choice.start, card.set_out) } else { card })
    position = choice.next
  }

  var balanced = copy grouping
  balanced.replace_cards(low, high, cards[low - first..])
  if not is_fair(timeline, grouping, balanced) { panic("balancing harms no card") }
  grouping = balanced
}

// Checks the search's answer. Only automatic ins have changed, no card anywhere has a new flag, and
// none that's still short has lost any length. A line's flags don't depend on times.
pub fn is_fair(timeline: Timeline, before: Layout, after: Layout) -> Bool {
  if after.cards.size != before.cards.size { return false }
  for index, card in before.cards {
    later = after.cards[index]
    if later != card.with_times(card.set_in else later.set_in, card.set_out) { return false }

    (was, now) = (timing.of(timeline, before, index), timing.of(timeline, after, index))
    (had, has) = (flags.of_card(timeline, card, was), flags.of_card(timeline, later, now))
    if has.any(flag => not had.has(flag)) { return false }
    if (has.has(:hurried) or has.has(:brief)) and now.length() < was.length() { return false }
  }

  true
}

// Returns how many cards are hurried or too brief, in the passage that has this word.
pub fn count_short(timeline: Timeline, grouping: Layout, word: Size) -> Int {
  (low, high) = grouping.passage_at(word)
  var count = 0
  for index in low..=high {
    times = timing.of(timeline, grouping, index)
    if times.length() < flags.length_needed(timeline, grouping.cards[index]) { count += 1 }
  }

  count
}

// An in for a card, which is none past the last card. `next` is the position of the next card's
// choice. The counts of short cards and of moved frames run from here to the end of the passage.
data Choice { start: Frame?, next: Size = 0, short: Int = 0, moved: Int = 0 }

fn Choice.cost(self) -> (Int, Int) { (@short, @moved) }

// Returns the choices for each card from index `first` through the one after `last`, cheapest
// first. Their costs include the cards after them, so this works backward.
fn choose_ins(timeline: Timeline, grouping: Layout, first: Size, last: Size) -> List<List<Choice>> {
  count = last + 1 - first
  var choices = List.filled(count + 1, List<Choice>())
  choices[count] = [Choice { start: timing.next_in(timeline, grouping, last) }]
  for i in reverse 0..count {
    (card, before) = (grouping.cards[first + i], timing.of(timeline, grouping, first + i))
    choices[i] = possible_ins(timeline, card)
      .filter_map(start => choose_next(timeline, card, before, start, choices[i + 1]))
      .sorted_by(choice => choice.cost())
  }

  choices
}

fn possible_ins(timeline: Timeline, card: Card) -> List<Frame> {
  now = timing.in_of(timeline, card)
  var frames: List<Frame> = [now]
  is_on_cut = not timeline.cuts.between(now, now).is_empty()
  if card.is_locked or card.set_in is not none or is_on_cut { return frames }

  reach = timeline.style.rate.frames(balancing_reach)
  for frame in max(now - reach, 0)..=now + reach {
    if frame != now and timing.limit_on_in(timeline, card, frame) is none { frames.push(frame) }
  }

  frames
}

// Returns the best way to go on if the card comes at `start`, if there's any. `before` has its
// times as they were, and `later` the next card's choices, cheapest first.
fn choose_next(
  timeline: Timeline,
  card: Card,
  before: Times,
  start: Frame,
  later: [Choice],
) -> Choice? {
  needed = flags.length_needed(timeline, card)
  var best: Choice? = none, least_length = min(before.length(), needed)
  for next, onward in later {
    // At a high frame rate there are hundreds of choices, and this rules most out without timing
    // them.
    if (card.set_out else onward.start) is some(latest) and latest - start < least_length {
      continue
    }

    if timing.limit_between(card, start, onward.start) is not none { continue }
    times = timing.between(timeline, card, start, onward.start)
    if times.length() < least_length or not is_harmless(timeline, card, before, times) { continue }

    is_short = times.length() < needed
    short = onward.short + if is_short { 1 } else { 0 }
    choice = Choice { start, next, short, moved: onward.moved + (start - before.start).abs() }
    if not is_short {
      return if best is some(rival) and rival.cost() < choice.cost() { rival } else { choice }
    }

    // The rest cost at least as much, so only one that mends this card can do better.
    (best, least_length) = (choice, needed)
  }

  best
}

fn is_harmless(timeline: Timeline, card: Card, before: Times, after: Times) -> Bool {
  if card.is_locked { return after == before }
  CardFlag.all.all(
    flag => not flag.applies(timeline, card, after) or flag.applies(timeline, card, before)
  )
}
