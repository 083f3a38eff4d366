// What regrouping pays for each fault of a card. The scale is that of `phrasing.Break`, where
// ending a card at an unremarkable place costs 100. These are matters of taste, and none of them
// can make regrouping break a rule.
import ./dialogue
import ./flags
import ./house_style { longest_card, shortest_card }
import ./layout { Span }
import ./phrasing { Break }
import ./timeline { Timeline }

const each_card = 50
const second_line = 15
const second_sentence = 40
const second_speaker = 70
const crossed_cut = 80
const near_cut = 120

// A card that's up for the wrong time pays this, and more for each millisecond that it's out by.
const mistimed = 100
const millis_per_point = 4

// A silence longer than this inside a card gives away words well before they're spoken.
const tolerable_silence = 700

// `breaks` has the break after each word of the passage, which is slow to work out.
pub type Scorer { timeline: read Timeline, first: Size, breaks: List<Break> }

pub fn Scorer.new(timeline: Timeline, passage: Span) -> Scorer {
  words = timeline.transcript.words
  count = passage.end - passage.first
  breaks = List.filled_by(count, i => phrasing.break_before(words, passage.first + i + 1))
  Scorer { timeline, first: passage.first, breaks }
}

fn Scorer.break_before(self, word: Size) -> Break { @breaks[word - 1 - @first] }

// Returns the cost of a card with these words, wherever its lines break.
pub fn Scorer.card_cost(self, span: Span) -> Int {
  each_card + @break_before(span.end).cost + @timing_cost(span) + @content_cost(span)
}

fn Scorer.timing_cost(self, span: Span) -> Int {
  rate = @timeline.style.rate
  times = @timeline.times(span)
  length = times.length()
  frames_out = [
    @timeline.reading_time(span) - length,
    rate.frames(shortest_card) - length,
    length - rate.frames(longest_card),
  ]

  var cost = crossed_cut * @timeline.cuts.between(times.start + 1, times.end - 1).size
  if flags.is_near_cut(@timeline, times) { cost += near_cut }
  for frames in frames_out {
    if frames > 0 { cost += mistimed + rate.millis(frames) / millis_per_point }
  }

  cost
}

fn Scorer.content_cost(self, span: Span) -> Int {
  words = @timeline.transcript.words
  var cost = 0
  for at in span.first + 1..span.end {
    silence = words[at].start - words[at - 1].end
    if silence > tolerable_silence { cost += (silence - tolerable_silence) / millis_per_point }
    if @break_before(at) is :sentence { cost += second_sentence }
    if @break_before(at) is :turn { cost += second_speaker }
  }

  cost
}

// Returns the cost of breaking a card into these two lines. Lines of a similar width read best.
pub fn Scorer.line_break_cost(self, top: Span, bottom: Span) -> Int {
  imbalance = (@width(top) - @width(bottom)).abs()
  second_line + @break_before(bottom.first).cost * 2 / 3 + imbalance
}

// Dashes are left out, since they'd add the same to both lines.
fn Scorer.width(self, line: Span) -> Int {
  dialogue.label_width(@timeline, line, line.first) + @timeline.transcript.width(line)
}
