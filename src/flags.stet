// What's wrong with a card, for the captioner to mend or to let stand.
import ./dialogue
import ./house_style { flicker, longest_card, max_lines, shortest_card }
import ./layout { Card, Span }
import ./phrasing
import ./timeline { Timeline, Times }

pub table CardFlag | wording: Str {
  hurried          | "hurried"
  brief            | "too brief"
  overlong         | "too long"
  too_many_lines   | "too many lines"
  near_cut         | "near a cut"
  ends_early       | "ends early"
}

pub type LineFlag = too_wide | mixed_speakers | awkward_break(phrasing.Break)

pub fn LineFlag.wording(self) -> Str {
  match self {
    :too_wide => "too wide"
    :mixed_speakers => "two speakers"
    :awkward_break(kind) => kind.complaint else panic("an awkward break has a complaint")
  }
}

pub fn of_card(timeline: Timeline, card: Card, times: Times) -> List<CardFlag> {
  CardFlag.all.filter(flag => flag.applies(timeline, card, times))
}

pub fn CardFlag.applies(self, timeline: Timeline, card: Card, times: Times) -> Bool {
  rate = timeline.style.rate
  match self {
    :hurried => times.length() < timeline.reading_time(card.span())
    :brief => times.length() < rate.frames(shortest_card)
    :overlong => times.length() > rate.frames(longest_card)
    :too_many_lines => dialogue.shown_line_count(timeline, card) > max_lines
    :near_cut => is_near_cut(timeline, times)
    :ends_early => times.end <= rate.frames(timeline.transcript.words[card.end() - 1].start)
  }
}

// Returns how long a card has to be up, to be neither hurried nor too brief.
pub fn length_needed(timeline: Timeline, card: Card) -> Int {
  max(timeline.reading_time(card.span()), timeline.style.rate.frames(shortest_card))
}

// Returns whether the picture cuts just after a card comes or just before it goes.
pub fn is_near_cut(timeline: Timeline, times: Times) -> Bool {
  margin = timeline.style.rate.frames(flicker)
  timeline.cuts.between(times.start + 1, times.end - 1)
    .any(cut => cut - times.start < margin or times.end - cut < margin)
}

pub fn of_line(timeline: Timeline, card: Card, line: Span) -> List<LineFlag> {
  transcript = timeline.transcript
  var found = List<LineFlag>()
  if dialogue.shown_width(timeline, card.span(), line) > timeline.style.line_width {
    found.push(:too_wide)
  }

  if not transcript.has_one_speaker(line) { found.push(:mixed_speakers) }
  ending = phrasing.break_before(transcript.words, line.end)
  if ending.complaint is not none { found.push(:awkward_break(ending)) }
  found
}

// Says that the card is gone by the frame at which its last word starts.
pub spec fn misses_last_word(timeline: Timeline, card: Card, times: Times) -> Bool {
  times.end <= timeline.style.rate.frames(timeline.transcript.words[card.end() - 1].start)
}

pub fn is_flagged(timeline: Timeline, card: Card, times: Times) -> Bool {
  require card.end() <= timeline.transcript.words.size
  claim if misses_last_word(timeline, card, times) { result }

  not of_card(timeline, card, times).is_empty()
    or card.lines().any(line => not of_line(timeline, card, line).is_empty())
}
