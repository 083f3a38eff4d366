// The times that a layout's cards really have. Each is automatic, unless the captioner has set it.
import ./layout { Card, Layout }
import ./timecode { Frame }
import ./timeline { Timeline, Times }

pub fn in_of(timeline: Timeline, card: Card) -> Frame {
  card.set_in else timeline.entries[card.first()]
}

// Returns when the card after this one comes, if there is one.
pub fn next_in(timeline: Timeline, grouping: Layout, index: Size) -> Frame? {
  in_of(timeline, try grouping.cards.get(index + 1))
}

// Returns the times of a card that comes at `start`, if the next one comes at `next`.
pub fn between(timeline: Timeline, card: Card, start: Frame, next: Frame?) -> Times {
  Times { start, end: card.set_out else timeline.automatic_out(card.span(), start, next) }
}

pub fn of(timeline: Timeline, grouping: Layout, index: Size) -> Times {
  card = grouping.cards[index]
  between(timeline, card, in_of(timeline, card), next_in(timeline, grouping, index))
}
