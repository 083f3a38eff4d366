// The times that a layout's cards really have. Each is automatic, unless the captioner has set it.
import ./house_style { gap_frames, leeway }
import ./layout { Card, Layout, Refusal }
import ./timecode { Frame }
import ./timeline { Timeline, Times }

pub fn in_of(timeline: Timeline, card: Card) -> Frame {
  card.set_in else timeline.entries[card.first()]
}

// Returns when the card after this one comes, if there is one.
pub fn next_in(timeline: Timeline, grouping: Layout, index: Size) -> Frame? {
  in_of(timeline, try grouping.cards.get(index + 1))
}

// Stands for a card's out in claims. It's opaque to spare them the rules for an automatic one.
pub spec fn out_of(timeline: Timeline, card: Card, start: Frame, next: Frame?) -> Frame {
  opaque

  card.set_out else timeline.automatic_out(card.span(), start, next)
}

// Returns the times of a card that comes at `start`, if the next one comes at `next`.
pub fn between(timeline: Timeline, card: Card, start: Frame, next: Frame?) -> Times {
  claim result.start == start and result.end == out_of(timeline, card, start, next)

  Times { start, end: card.set_out else timeline.automatic_out(card.span(), start, next) }
}

pub fn of(timeline: Timeline, grouping: Layout, index: Size) -> Times {
  card = grouping.cards[index]
  between(timeline, card, in_of(timeline, card), next_in(timeline, grouping, index))
}

// Says that a card keeps to the limits, if it comes at `start` and the next one at `next`. An
// automatic out only needs the two ins to be in order.
spec fn fits(timeline: Timeline, card: Card, start: Frame, next: Frame?) -> Bool {
  rate = timeline.style.rate
  spoken = rate.frames(timeline.transcript.words[card.first()].start)
  (card.set_in is none
      or (spoken - rate.frames(1000) <= start <= spoken + rate.frames(1000)
        and rate.is_readable(start)))
    and (if next is some(frame) { start < frame })
    and (if card.set_out is some(out) {
      start < out and rate.is_readable(out) and if next is some(frame) { out + 2 <= frame }
    })
}

spec fn has_entries(timeline: Timeline, grouping: Layout) -> Bool {
  grouping.word_count == timeline.entries.size
    and every card in grouping.cards { card.end() <= timeline.entries.size }
}

pub spec fn obeys_limits(timeline: Timeline, grouping: Layout) -> Bool {
  has_entries(timeline, grouping) and every i, card in grouping.cards {
    fits(timeline, card, in_of(timeline, card), next_in(timeline, grouping, i))
  }
}

// With no time set, each card has the times that follow from its own words, and breaks no limit.
pub proof fn automatic_times_obey_limits(timeline: Timeline, grouping: Layout) {
  require grouping.word_count == timeline.transcript.words.size, layout.is_automatic(grouping.cards)
  claim obeys_limits(timeline, grouping)
  claim every i, card in grouping.cards {
    if of(timeline, grouping, i) returns real {
      if timeline.times(card.span()) returns automatic { real == automatic }
    }
  }

  layout.cards_are_in_order(grouping.cards, 0, grouping.word_count)
}

// The same cards have the same times with names as without, and keep to the limits just the same.
pub proof fn names_change_no_time(named: Timeline, plain: Timeline, grouping: Layout, index: Size) {
  require named.differs_only_in_names(plain), obeys_limits(plain, grouping)
  require index < grouping.cards.size
  claim obeys_limits(named, grouping)
  claim if of(named, grouping, index) returns with_names {
    if of(plain, grouping, index) returns without { with_names == without }
  }
}

pub table Limit | rule: Str {
  in_near_word  | "a set in has to be within 1 s of its first word's start"
  in_picture    | "a set time has to be at frame 0 or later, and under 100 hours"
  gap_after_out | "a set out has to be at least two frames before the next card"
  no_overlap    | "cards can't overlap, and each has to be up for at least a frame"
}

// A card's in or its out.
pub type Edge = start | end

// A limit that's broken, and a set time that's at fault. `card` is an index.
pub data Breach { limit: Limit, card: Size, edge: Edge }

// Returns the limit that rules out this frame as the card's set in, whatever the other cards do.
pub fn limit_on_in(timeline: Timeline, card: Card, frame: Frame) -> Limit? {
  rate = timeline.style.rate
  spoken = rate.frames(timeline.transcript.words[card.first()].start)
  if (frame - spoken).abs() > rate.frames(leeway) { return :in_near_word }
  if rate.is_readable(frame) { none } else { :in_picture }
}

// Returns the limit that a card breaks if it comes at `start`, and the next one at `next`.
pub fn limit_between(card: Card, start: Frame, next: Frame?) -> Limit? {
  out = card.set_out else {
    return if next is some(frame) and frame <= start { :no_overlap } else { none }
  }

  if out <= start { return :no_overlap }
  if next is some(frame) and out > frame - gap_frames { :gap_after_out } else { none }
}

pub fn find_breach(timeline: Timeline, grouping: Layout) -> Breach? {
  require grouping.word_count == timeline.transcript.words.size
  claim (result is none) == obeys_limits(timeline, grouping)

  proof layout.cards_are_in_order(grouping.cards, 0, grouping.word_count)

  // A time that's wrong by itself is found first, so that its neighbor isn't blamed for it.
  for index, card in grouping.cards {
    if card.set_in is some(frame) and limit_on_in(timeline, card, frame) is some(limit) {
      return Breach { limit, card: index, edge: :start }
    }

    if card.set_out is some(frame) and not timeline.style.rate.is_readable(frame) {
      return Breach { limit: :in_picture, card: index, edge: :end }
    }
  }

  for index, card in grouping.cards {
    next = next_in(timeline, grouping, index)
    limit = limit_between(card, in_of(timeline, card), next) else continue
    if card.set_out is not none { return Breach { limit, card: index, edge: :end } }

    // Two automatic ins are always in order, so one of these is set.
    return Breach { limit, card: if card.set_in is none { index + 1 } else { index }, edge: :start }
  }

  none
}

// Says that wherever a locked card is now, it has the times that it had.
pub spec fn keeps_locked_times(timeline: Timeline, before: Layout, after: Layout) -> Bool {
  every i, card in before.cards {
    every j, later in after.cards {
      if card.is_locked and later == card {
        start = in_of(timeline, card)
        out_of(timeline, card, start, next_in(timeline, after, j))
          == out_of(timeline, card, start, next_in(timeline, before, i))
      }
    }
  }
}

// Refuses an edit that breaks a limit, or that retimes a locked card by way of the next one's in.
pub fn check_edit(timeline: Timeline, before: Layout, after: Layout) {
  require before.word_count == after.word_count == timeline.transcript.words.size
  claim if succeeds {
    obeys_limits(timeline, after) and keeps_locked_times(timeline, before, after)
  }

  claim if layout.is_automatic(before.cards)
      and layout.is_automatic(after.cards)
      and layout.keeps_locked_cards(before, after) {
    succeeds
  }

  proof layout.cards_are_in_order(after.cards, 0, after.word_count)
  proof layout.cards_are_in_order(before.cards, 0, before.word_count)
  if find_breach(timeline, after) is some(breach) { fail breach.limit }
  for index, card in before.cards {
    if card.is_locked
        and of(timeline, after, after.find_card(card.first())) != of(timeline, before, index) {
      fail Refusal.locked_times
    }
  }
}

pub table Direction | frames: Int {
  earlier           | -1
  later             | 1
}

// Says that nothing changed but this one set time of this word's card.
pub spec fn moves_one_time(before: Layout, after: Layout, word: Int, edge: Edge) -> Bool {
  after.cards.size == before.cards.size and every i, card in before.cards {
    later = after.cards[i]
    later == card.with_times(later.set_in, later.set_out)
      and (later.set_in == card.set_in or (card.span().has(word) and edge is :start))
      and (later.set_out == card.set_out or (card.span().has(word) and edge is :end))
  }
}

// Sets one of the times of this word's card, a frame from where it is.
pub fn nudge(
  edit grouping: Layout,
  timeline: Timeline,
  word: Size,
  edge: Edge,
  direction: Direction,
) {
  claim layout.keeps_locked_cards(old grouping, grouping)
  claim if succeeds { moves_one_time(old grouping, grouping, word, edge) }

  proof layout.cards_are_in_order(grouping.cards, 0, grouping.word_count)
  index = grouping.find_card(word)
  (card, times) = (grouping.cards[index], of(timeline, grouping, index))
  from = if edge is :start { times.start } else { times.end }
  frame = Frame.of(from + direction.frames) else fail Limit.in_picture
  match edge {
    :start => grouping.set_times(word, frame, card.set_out)
    :end => grouping.set_times(word, card.set_in, frame)
  }
}
