// The finished captions, from which every saved file is written.
import unicode
import ./dialogue { Mark }
import ./layout { Card, Layout, Span }
import ./timecode { Frame }
import ./timeline { Timeline, Times, is_in_step }
import ./timing
import ./transcript { Word }

// `marks` has what comes before each word.
pub data Line { words: List<Word>, marks: List<Mark> }

pub data Caption {
  times: Times,
  lines: List<Line>,
  is_locked: Bool,
  is_in_set: Bool,
  is_out_set: Bool,
}

pub fn Line.text(self) -> Text { @words.map(word => word.text).join(" ") }

// Returns the text as a viewer gets it, with a mark where each speaker begins. That's two lines if
// a label stands above.
pub fn Line.shown_text(self) -> Text {
  text = List.filled_by(@words.size, i => @marks[i].text(@words[i]) + @words[i].text).join(" ")
  if @marks[0] is :label_above { "{dialogue.label_line(@words[0])}\n{text}" } else { text }
}

spec fn words_of(lines: [Line]) -> [Word] { lines.flat_map(line => line.words) }

// A card's slot runs from its own in to the next card's.
spec fn is_in_its_slot(timeline: Timeline, grouping: Layout, index: Size, times: Times) -> Bool {
  timing.in_of(timeline, grouping.cards[index]) == times.start
    and times.start < times.end
    and if timing.next_in(timeline, grouping, index) is some(next) { times.end <= next }
}

// Says that the caption has the card's lock, lines and times, if the next card comes at `next`.
// That leaves nothing of it open.
pub spec fn Caption.shows(self, timeline: Timeline, card: Card, next: Frame?) -> Bool {
  card.end() <= timeline.transcript.words.size
    and @is_locked == card.is_locked
    and @times.start == (card.set_in else timeline.entries[card.first()])
    and @times.end == timing.out_of(timeline, card, @times.start, next)
    and @is_in_set == (card.set_in is not none)
    and @is_out_set == (card.set_out is not none)
    and are_lines_of(@lines, timeline, card)
}

spec fn are_lines_of(lines: [Line], timeline: Timeline, card: Card) -> Bool {
  lines.size == card.line_count()
    and every i in 0..lines.size { is_line_of(lines[i], timeline, card.span(), card.line(i)) }
}

spec fn is_line_of(line: Line, timeline: Timeline, card: Span, span: Span) -> Bool {
  line.words == timeline.transcript.words[span.first..span.end]
    and line.marks.size == line.words.size
    and every i, mark in line.marks {
      mark == dialogue.mark_before(timeline, card, span, span.first + i)
    }
}

// Says that an automatic in is in step with the card's first word. With an automatic out, the card
// stays until it has done its job, or until the next is due.
spec fn is_well_timed(timeline: Timeline, card: Card, times: Times, next_in: Frame?) -> Bool {
  (words, rate) = (timeline.transcript.words, timeline.style.rate)
  (card.set_in is not none or is_in_step(words, rate, card.first(), times.start))
    and (card.set_out is not none
      or timeline.has_done_its_job(card.span(), times.start, times.end)
      or (next_in is some(next) and times.end >= next - 2))
}

pub fn of(timeline: Timeline, grouping: Layout) -> List<Caption> {
  proved require timing.obeys_limits(timeline, grouping)

  // There's a caption for each card, as the captioner left it.
  claim result.size == grouping.cards.size
  claim every i in 0..result.size {
    result[i].shows(timeline, grouping.cards[i], timing.next_in(timeline, grouping, i))
  }

  claim every i in 0..result.size {
    is_well_timed(
      timeline,
      grouping.cards[i],
      result[i].times,
      timing.next_in(timeline, grouping, i),
    )
  }

  // Every word appears exactly once, in spoken order.
  claim result.flat_map(caption => words_of(caption.lines)) == timeline.transcript.words

  // Each caption is up for at least a frame, and is gone before any later one comes.
  claim every caption in result { caption.times.start < caption.times.end }
  claim every j in 0..result.size {
    every i in 0..j { result[i].times.end <= result[j].times.start }
  }

  cards = grouping.cards
  var captions = List<Caption>()
  for at, card in cards {
    invariant captions.size == at
    invariant captions.flat_map(caption => words_of(caption.lines))
      == timeline.transcript.words[..if at == 0 { 0 } else { cards[at - 1].end() }]
    invariant every i in 0..at { is_in_its_slot(timeline, grouping, i, captions[i].times) }

    captions.push(Caption {
      times: timing.of(timeline, grouping, at),
      lines: lines_of(timeline, card),
      is_locked: card.is_locked,
      is_in_set: card.set_in is not none,
      is_out_set: card.set_out is not none,
    })
  }

  captions
}

// A locked card that an edit has kept has the same caption as before, whatever became of the
// others: the same words, lines and times.
pub proof fn locked_card_same_caption(
  timeline: Timeline,
  before: Layout,
  after: Layout,
  i: Size,
  j: Size,
) {
  require timing.obeys_limits(timeline, before), timing.obeys_limits(timeline, after)
  require i < before.cards.size, j < after.cards.size, before.cards[i] == after.cards[j]
  require before.cards[i].is_locked, timing.keeps_locked_times(timeline, before, after)
  claim if of(timeline, before) returns earlier {
    if of(timeline, after) returns later { earlier[i] == later[j] }
  }

  (one, other) = (of(timeline, before)[i].lines, of(timeline, after)[j].lines)
  prove every k in 0..one.size { one[k] == other[k] } by {
    prove every m in 0..one[k].marks.size { one[k].marks[m] == other[k].marks[m] }
    prove one[k].marks == other[k].marks
  }
}

// Says that with names, a line has a label on just the transcript's first word and each word whose
// speaker is new, and no dash. The label stands above just if it's too wide with the line's first
// word. Without names there's no label. `first` is the line's first word.
spec fn names_each_change(line: Line, timeline: Timeline, first: Int) -> Bool {
  words = timeline.transcript.words
  line.marks.size == line.words.size and every i, mark in line.marks {
    is_new = first + i == 0 or words[first + i - 1].speaker != line.words[i].speaker
    together = unicode.display_width(line.words[i].speaker) + 2 + line.words[i].width
    label: Mark = if i == 0 and together > timeline.style.line_width {
      :label_above
    } else {
      :label
    }

    if timeline.style.names_speakers {
      mark == if is_new { label } else { Mark.plain }
    } else {
      mark is :plain | :dash
    }
  }
}

// The caption that `of` makes for any card names every change of speaker, wherever its lines break.
pub proof fn caption_names_speakers(
  timeline: Timeline,
  card: Card,
  caption: Caption,
  next: Frame?,
) {
  require caption.shows(timeline, card, next)
  claim every i, line in caption.lines { names_each_change(line, timeline, card.line(i).first) }
}

fn lines_of(timeline: Timeline, card: Card) -> List<Line> {
  require card.end() <= timeline.transcript.words.size
  claim words_of(result) == timeline.transcript.words[card.first()..card.end()]
  claim are_lines_of(result, timeline, card)

  var lines = List<Line>()
  for index in 0..card.line_count() {
    span = card.line(index)
    words = timeline.transcript.words[span.first..span.end]
    marks = List.filled_by(
      words.size,
      i => dialogue.mark_before(timeline, card.span(), span, span.first + i),
    )
    lines.push(Line { words, marks })
  }

  lines
}
