// Automatic regrouping. It finds the cards that cost least in all, among those that obey the rules.
import unicode
import ./captions { Caption, Line }
import ./dialogue
import ./house_style { longest_card }
import ./layout { Card, Layout, Refusal, Span, covers }
import ./scoring { Scorer }
import ./timecode { Frame }
import ./timeline { Timeline }
import ./timing

// Says that a card has at most two lines, counting a label's own, and words that start within 7 s.
// Each line has one speaker, and fits the width with its dash or label. The exception is a bare
// word that's too wide by itself, which has nothing else on its line.
pub spec fn obeys_rules(timeline: Timeline, card: Card) -> Bool {
  card.end() <= timeline.transcript.words.size
    and card.line_count() <= 2
    and (card.line_count() == 1 or have_no_label_above(timeline, card.line(0), card.line(1)))
    and starts_within_7_seconds(timeline, card.first(), card.end() - 1)
    and every i in 0..card.line_count() { line_obeys_rules(timeline, card.span(), card.line(i)) }
}

spec fn have_no_label_above(timeline: Timeline, top: Span, bottom: Span) -> Bool {
  not dialogue.has_label_above(timeline, top) and not dialogue.has_label_above(timeline, bottom)
}

spec fn starts_within_7_seconds(timeline: Timeline, first: Int, last: Int) -> Bool {
  timeline.transcript.words[last].start - timeline.transcript.words[first].start <= 7000
}

spec fn line_obeys_rules(timeline: Timeline, card: Span, line: Span) -> Bool {
  transcript = timeline.transcript
  width = dialogue.shown_width(timeline, card, line)
  is_bare_word = line.end == line.first + 1 and width == transcript.words[line.first].width
  transcript.has_one_speaker(line) and (width <= timeline.style.line_width or is_bare_word)
}

// Says the same of a line as a viewer gets it, without the measures that regrouping itself uses.
spec fn is_fit_to_show(line: Line, line_width: Int) -> Bool {
  Line { words, marks } = line
  has_dash = marks[0] is :dash
  label = if marks[0] is :label { unicode.display_width(words[0].speaker) + 2 } else { 0 }
  columns = label + words.sum(word => word.width) + words.size - 1 + if has_dash { 2 } else { 0 }
  (columns <= line_width or (words.size == 1 and columns == words[0].width))
    and (marks[0] is not :label_above or unicode.display_width(words[0].speaker) + 1 <= line_width)
    and (every word in words { word.speaker == words[0].speaker })
    and every i in 1..marks.size { marks[i] is :plain }
}

// The rules hold of the caption that `captions.of` makes for a card, and not only of the card.
pub proof fn caption_obeys_rules(timeline: Timeline, card: Card, caption: Caption, next: Frame?) {
  require obeys_rules(timeline, card), caption.shows(timeline, card, next)
  require dialogue.names_fit(timeline)
  claim caption.lines.size + caption.lines.count(line => line.marks[0] is :label_above) <= 2
  claim every line in caption.lines { is_fit_to_show(line, timeline.style.line_width) }

  prove every i, line in caption.lines { is_fit_to_show(line, timeline.style.line_width) } by {
    span = card.line(i)
    prove line_obeys_rules(timeline, card.span(), span)
    prove line.words == timeline.transcript.words[span.first..span.end]
    prove every word in span.first + 1..span.end { not timeline.transcript.starts_turn(word) }
    prove every k in 1..line.marks.size { line.marks[k] is :plain }
    prove line.marks[0] == dialogue.mark_before(timeline, card.span(), span, span.first)
    prove line.words.sum(word => word.width) + line.words.size - 1
      == timeline.transcript.width(span)
  }
}

// Groups a whole transcript.
pub fn first_layout(timeline: Timeline) -> Layout {
  claim result.word_count == timeline.transcript.words.size
  claim every card in result.cards { obeys_rules(timeline, card) }
  claim layout.is_automatic(result.cards) and timing.obeys_limits(timeline, result)

  count = timeline.transcript.words.size
  Layout.new(group(timeline, Span { first: 0, end: count }), count)
}

// Says that no locked card has either of these words, or any word between them.
spec fn are_in_one_passage(grouping: Layout, word: Int, other: Int) -> Bool {
  every card in grouping.cards {
    if card.is_locked {
      card.end() <= min(word, other) or max(word, other) < card.first()
    }
  }
}

// Says that every card in this word's passage now obeys the rules, and the rest are as they were.
pub spec fn regroups_passage(timeline: Timeline, before: Layout, after: Layout, word: Int) -> Bool {
  every card in after.cards {
    if are_in_one_passage(before, word, card.first()) {
      obeys_rules(timeline, card)
    } else {
      before.cards.has(card)
    }
  }
}

// Regroups the cards around this word, as far as the nearest locked card on each side.
pub fn around(edit grouping: Layout, timeline: Timeline, word: Size) {
  require word < grouping.word_count, grouping.word_count == timeline.transcript.words.size
  claim fails == (old grouping).card_at(word).is_locked
  claim layout.keeps_locked_cards(old grouping, grouping)
  claim if succeeds { regroups_passage(timeline, old grouping, grouping, word) }
  claim if layout.is_automatic((old grouping).cards) { layout.is_automatic(grouping.cards) }

  if grouping.card_at(word).is_locked { fail Refusal.locked }
  (low, high) = grouping.passage_at(word)
  proof layout.cards_are_in_order(grouping.cards, 0, grouping.word_count)
  passage = Span { first: grouping.cards[low].first(), end: grouping.cards[high].end() }

  // These are just the words between the nearest locks.
  prove every other in passage.first..passage.end { are_in_one_passage(grouping, word, other) }
  prove every other in 0..passage.first { not are_in_one_passage(grouping, word, other) }
  prove every other in passage.end..grouping.word_count {
    not are_in_one_passage(grouping, word, other)
  }

  // A locked card's out may depend on the in that follows it.
  cards = group(timeline, passage, set_in: if low > 0 { grouping.cards[low].set_in } else { none })
  proof layout.cards_are_in_order(cards, passage.first, passage.end)
  grouping.replace_cards(low, high, cards)
}

// A card that starts at some word. Its second line starts at `middle`, which is `end` if it has
// only one.
data Choice { middle: Size, end: Size, cost: Int }

spec fn is_allowed(timeline: Timeline, first: Size, choice: Choice) -> Bool {
  Choice { middle, end, .. } = choice
  if not (first < middle <= end <= timeline.transcript.words.size) { return false }
  (card, top) = (Span { first, end }, Span { first, end: middle })
  starts_within_7_seconds(timeline, first, end - 1)
    and line_obeys_rules(timeline, card, top)
    and if middle < end {
      bottom = Span { first: middle, end }
      line_obeys_rules(timeline, card, bottom) and have_no_label_above(timeline, top, bottom)
    }
}

// `set_in` is for the first card, and the other times are automatic.
fn group(timeline: Timeline, passage: Span, set_in: Frame? = none) -> List<Card> {
  require passage.end <= timeline.transcript.words.size
  claim covers(result, passage.first, passage.end)
  claim every card in result { obeys_rules(timeline, card) }
  claim if set_in is none { layout.is_automatic(result) }

  choices = choose_cards(timeline, passage)
  var cards = List<Card>(), first = passage.first
  while first < passage.end {
    invariant if cards.is_empty() {
      first == passage.first
    } else {
      covers(cards, passage.first, first)
    }

    Choice { middle, end, .. } = choices[first - passage.first]
    cards.push(if middle == end { Card.new([first, end]) } else { Card.new([first, middle, end]) })
    first = end
  }

  cards[0] = cards[0].with_times(set_in, none)
  cards
}

// Returns the best card to start at each word of the passage. Its cost includes the cards after it,
// so this works backward.
fn choose_cards(timeline: Timeline, passage: Span) -> List<Choice> {
  require passage.end <= timeline.transcript.words.size
  claim result.size == passage.end - passage.first
  claim every i in 0..result.size {
    result[i].end <= passage.end and is_allowed(timeline, passage.first + i, result[i])
  }

  scorer = Scorer.new(timeline, passage)
  count = passage.end - passage.first
  var choices = List.filled(count, Choice { middle: 0, end: 0, cost: 0 })
  for i in reverse 0..count {
    // The choices for the later words are final, and only the earlier ones are still placeholders.
    invariant choices.size == count and every j in i..count {
      choices[j].end <= passage.end and is_allowed(timeline, passage.first + j, choices[j])
    }

    choices[i] = choose_card(timeline, scorer, passage.first + i, choices[i + 1..])
  }

  choices
}

// `later` has the choices for the rest of the passage's words.
fn choose_card(timeline: Timeline, scorer: Scorer, first: Size, later: [Choice]) -> Choice {
  require first + later.size < timeline.transcript.words.size
  claim result.end <= first + 1 + later.size and is_allowed(timeline, first, result)

  words = timeline.transcript.words
  longest = timeline.style.rate.frames(longest_card)
  var best: Choice? = none
  for last in first..first + 1 + later.size {
    if words[last].start - words[first].start > longest_card { break }

    // Crowded words are spread out to one a frame, so this keeps the search short among them too.
    if timeline.entries[last] - timeline.entries[first] > longest { break }

    // If these words can't share a card, then more of them can't either.
    span = Span { first, end: last + 1 }
    lines = choose_lines(timeline, scorer, span) else break
    cost_of_rest = later.get(last - first)?.cost else 0
    cost = lines.cost + scorer.card_cost(span) + cost_of_rest
    if best is some(rival) and rival.cost < cost { continue }
    best = Choice { ..lines, cost }
  }

  best else panic("a word can always have a card to itself")
}

// Returns the best way to set these words on one line or two, if there's any.
fn choose_lines(timeline: Timeline, scorer: Scorer, span: Span) -> Choice? {
  require span.end <= timeline.transcript.words.size
  proved require starts_within_7_seconds(timeline, span.first, span.end - 1)
  claim if result is some(choice) {
    choice.end == span.end and is_allowed(timeline, span.first, choice)
  }

  claim if span.end == span.first + 1 { result is not none }

  if fits(timeline, span, has_dash: false) {
    return Choice { middle: span.end, end: span.end, cost: 0 }
  }

  has_dash = dialogue.has_dashes(timeline, span)
  var best: Choice? = none
  for middle in span.first + 1..span.end {
    invariant if best is some(choice) {
      choice.end == span.end and is_allowed(timeline, span.first, choice)
    }

    (top, bottom) = (Span { first: span.first, end: middle }, Span { first: middle, end: span.end })
    if not (fits(timeline, top, has_dash) and fits(timeline, bottom, has_dash)) { continue }

    // A label's own line would be a third.
    if dialogue.has_label_above(timeline, top) or dialogue.has_label_above(timeline, bottom) {
      continue
    }

    cost = scorer.line_break_cost(top, bottom)
    if best is some(rival) and rival.cost <= cost { continue }
    best = Choice { middle, end: span.end, cost }
  }

  best
}

fn fits(timeline: Timeline, line: Span, has_dash: Bool) -> Bool {
  if line.end == line.first + 1 and not has_dash { return true }
  room = timeline.style.line_width - if has_dash { dialogue.dash.size } else { 0 }
  timeline.transcript.has_one_speaker(line)
    and dialogue.label_width(timeline, line, line.first) + timeline.transcript.width(line) <= room
}
