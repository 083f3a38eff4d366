// The finished captions, from which every saved file is written.
import ./dialogue
import ./layout { Card, Layout, Span }
import ./timeline { Timeline, Times, is_in_step }
import ./timing
import ./transcript { Transcript, Word }

// `has_dash` says whether the line starts with a dash.
pub data Line { words: List<Word>, has_dash: Bool }

pub data Caption {
  times: Times,
  lines: List<Line>,
  is_locked: Bool,
  is_in_set: Bool,
  is_out_set: Bool,
}

pub fn Line.text(self) -> Text { @words.map(word => word.text).join(" ") }

// Returns the text as a viewer gets it, with a dash where each speaker begins.
pub fn Line.shown_text(self) -> Text {
  turns = @words.chunks_by(word => word.speaker).map(turn => turn.map(word => word.text).join(" "))
  "{if @has_dash { dialogue.dash } else { "" }}{turns.join(" {dialogue.dash}")}"
}

spec fn words_of(lines: [Line]) -> [Word] { lines.flat_map(line => line.words) }

// A card's slot runs from its own entry to the next card's.
spec fn is_in_its_slot(timeline: Timeline, card: Card, times: Times) -> Bool {
  timeline.entries.get(card.first()) == times.start
    and times.start < times.end
    and if timeline.entries.get(card.end()) is some(next) { times.end <= next }
}

// Says that the caption has the card's lock, lines and times. That leaves nothing of it open.
pub spec fn Caption.shows(self, timeline: Timeline, card: Card) -> Bool {
  card.end() <= timeline.transcript.words.size
    and @is_locked == card.is_locked
    and @times == timeline.times(card.span())
    and are_lines_of(@lines, timeline.transcript, card)
}

spec fn are_lines_of(lines: [Line], transcript: Transcript, card: Card) -> Bool {
  lines.size == card.line_count()
    and every i in 0..lines.size { is_line_of(lines[i], transcript, card.span(), card.line(i)) }
}

spec fn is_line_of(line: Line, transcript: Transcript, card: Span, span: Span) -> Bool {
  line.words == transcript.words[span.first..span.end]
    and line.has_dash == dialogue.has_dash(transcript, card, span.first)
}

// Says that a caption of these words comes in step with the first. It stays until it has done its
// job, or until the next is due.
spec fn is_well_timed(timeline: Timeline, span: Span, times: Times) -> Bool {
  is_in_step(timeline.transcript.words, timeline.style.rate, span.first, times.start)
    and (timeline.has_done_its_job(span, times.start, times.end)
      or (timeline.entries.get(span.end) is some(next) and times.end >= next - 2))
}

pub fn of(timeline: Timeline, grouping: Layout) -> List<Caption> {
  require grouping.word_count == timeline.transcript.words.size

  // There's a caption for each card, as the captioner left it.
  claim result.size == grouping.cards.size
  claim every i in 0..result.size { result[i].shows(timeline, grouping.cards[i]) }
  claim every i in 0..result.size {
    is_well_timed(timeline, grouping.cards[i].span(), result[i].times)
  }

  // Every word appears exactly once, in spoken order.
  claim result.flat_map(caption => words_of(caption.lines)) == timeline.transcript.words

  // Each caption is up for at least a frame, and is gone before any later one comes.
  claim every caption in result { caption.times.start < caption.times.end }
  claim every j in 0..result.size {
    every i in 0..j { result[i].times.end <= result[j].times.start }
  }

  cards = grouping.cards
  var captions = List<Caption>()
  for at, card in cards {
    invariant captions.size == at
    invariant captions.flat_map(caption => words_of(caption.lines))
      == timeline.transcript.words[..if at == 0 { 0 } else { cards[at - 1].end() }]
    invariant every i in 0..at { is_in_its_slot(timeline, cards[i], captions[i].times) }

    captions.push(Caption {
      times: timing.of(timeline, grouping, at),
      lines: lines_of(timeline.transcript, card),
      is_locked: card.is_locked,
      is_in_set: card.set_in is not none,
      is_out_set: card.set_out is not none,
    })
  }

  captions
}

// A card that's in two layouts has the same caption in both, whatever became of the others. So an
// edit that keeps a locked card keeps its words, its lines and its times.
pub proof fn same_card_same_caption(
  timeline: Timeline,
  before: Layout,
  after: Layout,
  i: Size,
  j: Size,
) {
  require before.word_count == after.word_count == timeline.transcript.words.size
  require i < before.cards.size, j < after.cards.size, before.cards[i] == after.cards[j]
  claim if of(timeline, before) returns earlier {
    if of(timeline, after) returns later { earlier[i] == later[j] }
  }
}

fn lines_of(transcript: Transcript, card: Card) -> List<Line> {
  require card.end() <= transcript.words.size
  claim words_of(result) == transcript.words[card.first()..card.end()]
  claim are_lines_of(result, transcript, card)

  var lines = List<Line>()
  for index in 0..card.line_count() {
    span = card.line(index)
    has_dash = dialogue.has_dash(transcript, card.span(), span.first)
    lines.push(Line { words: transcript.words[span.first..span.end], has_dash })
  }

  lines
}
