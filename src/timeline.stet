// When cards come and go, unless the captioner has set their times.
//
// Each word has an *entry*, the frame at which a card that starts with it appears. The entries
// depend only on the speech and the cuts, so a card's automatic times follow from its own words.
// That's why regrouping can judge each card by itself.
import ./cuts { Cuts }
import ./house_style { HouseStyle, flicker, gap_frames, linger, shortest_card, slack }
import ./layout { Span }
import ./timecode { Frame, Rate }
import ./transcript { Transcript, Word }

// A card is up from frame `start`, and is gone at frame `end`.
pub data Times { start: Frame, end: Frame }

pub fn Times.length(self) -> Int { @end - @start }

pub type Timeline {
  pub readonly transcript: Transcript,
  pub readonly cuts: Cuts,
  pub readonly style: HouseStyle,
  pub readonly entries: List<Frame>,
}
  claim @entries.size == @transcript.words.size and layout.is_rising(@entries)
  claim every i in 0..@entries.size { is_in_step(@transcript.words, @style.rate, i, @entries[i]) }

// Says that this frame is in step with a word: at most 0.5 s before it starts, or 0.12 s after.
// It's later only if it has to wait, by a frame for each, for words that are crowded in before it.
pub spec fn is_in_step(words: [Word], rate: Rate, word: Int, frame: Int) -> Bool {
  frame >= rate.frames(words[word].start) - rate.frames(500) and any i in 0..=word {
    frame <= rate.frames(words[i].start) + rate.frames(120) + word - i
  }
}

pub fn Timeline.new(take transcript: Transcript, take cuts: Cuts, style: HouseStyle) -> Timeline {
  var entries = List<Frame>()
  for i, word in transcript.words {
    invariant entries.size == i and layout.is_rising(entries)

    previous_end = if i > 0 { style.rate.frames(transcript.words[i - 1].end) } else { 0 }
    earliest = if i > 0 { entries[i - 1] + 1 } else { 0 }
    entries.push(find_entry(word, previous_end, earliest, cuts, style.rate))
  }

  Timeline { transcript, cuts, style, entries }
}

pub spec fn Timeline.differs_only_in_names(self, other: Timeline) -> Bool {
  identical(@transcript, other.transcript)
    and identical(@cuts, other.cuts)
    and @entries == other.entries
    and @style == HouseStyle { ..other.style, names_speakers: @style.names_speakers }
}

// Naming the speakers moves no entry.
pub proof fn names_change_no_entry(transcript: Transcript, cuts: Cuts, style: HouseStyle) {
  claim if Timeline.new(transcript, cuts, HouseStyle {
    ..style,
    names_speakers: true,
  }) returns named {
    if Timeline.new(transcript, cuts, HouseStyle { ..style, names_speakers: false }) returns plain {
      named.differs_only_in_names(plain)
    }
  }
}

// A card comes with its first word, or on a nearby cut, but never before frame `earliest`.
fn find_entry(word: Word, previous_end: Frame, earliest: Frame, cuts: Cuts, rate: Rate) -> Frame {
  claim result >= earliest

  // The card is in step with the speech, unless words are crowded more than one to a frame.
  claim result >= rate.frames(word.start) - rate.frames(flicker)
  claim result <= rate.frames(word.start) + rate.frames(slack) or result == earliest

  // It leaves its word's start only for a cut, and not for one past the word's middle.
  claim result == max(rate.frames(word.start), earliest)
    or (cuts.has(result) and 2 * result <= rate.frames(word.start) + rate.frames(word.end))

  start = rate.frames(word.start)
  middle = (start + rate.frames(word.end)) / 2

  // Coming early mustn't take away the card before while its last word is still being spoken.
  low = max(start - rate.frames(flicker), min(previous_end, start) - rate.frames(slack))
  high = min(start + rate.frames(slack), middle)
  cuts.between(max(low, earliest), high).last() else max(start, earliest)
}

// Returns the frame by which all of these words have been spoken.
pub fn Timeline.speech_end(self, span: Span) -> Frame {
  require span.end <= @entries.size
  claim every i in span.first..span.end { @style.rate.frames(@transcript.words[i].end) <= result }
  claim any i in span.first..span.end { @style.rate.frames(@transcript.words[i].end) == result }

  var latest = @transcript.words[span.first].end
  for word in @transcript.words[span.first..span.end] { latest = max(latest, word.end) }
  @style.rate.frames(latest)
}

// Returns how many frames a viewer needs to read these words.
pub fn Timeline.reading_time(self, span: Span) -> Frame {
  require span.end <= @entries.size
  claim @style.rate.is_enough(result, @transcript.width(span), @style.reading_speed)
  claim not @style.rate.is_enough(result - 1, @transcript.width(span), @style.reading_speed)

  @style.rate.frames_for(@transcript.width(span), @style.reading_speed)
}

// Says that by this frame a card with these words, which came at `start`, has been up for 0.8 s and
// for long enough to be read, and that they've been spoken, to within 0.12 s.
pub spec fn Timeline.has_done_its_job(self, span: Span, start: Int, frame: Int) -> Bool {
  (rate, length) = (@style.rate, frame - start)
  length >= max(rate.frames(800), 1)
    and length >= @reading_time(span)
    and frame >= @speech_end(span) - rate.frames(120)
}

// Returns the times of a card that has these words, if its own and the next card's are automatic.
pub fn Timeline.times(self, span: Span) -> Times {
  require span.end <= @entries.size
  claim result.start == @entries[span.first] and result.start < result.end
  claim if span.end < @entries.size { result.end <= @entries[span.end] }

  start = @entries[span.first]
  Times { start, end: @automatic_out(span, start, @entries.get(span.end)) }
}

// Returns when a card with these words goes, if it comes at `start` and the next one at `next_in`.
pub fn Timeline.automatic_out(self, span: Span, start: Frame, next_in: Frame?) -> Frame {
  require span.end <= @entries.size
  claim start < result
  claim if next_in is some(next) and start < next { result <= max(next - 2, start + 1) }

  // A card is never taken from a viewer who's still reading or hearing it, except to make way for
  // the next.
  claim (next_in is some(next) and result >= next - 2) or @has_done_its_job(span, start, result)

  // Once it has done its job, it stays past no cut.
  claim every frame in start..result {
    if @has_done_its_job(span, start, frame) { not @cuts.has(frame) }
  }

  // Nor does it outstay its job and its 0.5 s after the speech by more than another 0.5 s.
  spec half_second = @style.rate.frames(500)
  claim every frame in @speech_end(span) + half_second..result - half_second {
    not @has_done_its_job(span, start, frame)
  }

  rate = @style.rate
  spoken = @speech_end(span)
  to_read = max(@reading_time(span), max(rate.frames(shortest_card), 1))
  needed = max(start + to_read, spoken - rate.frames(slack))
  var end = max(needed, spoken + rate.frames(linger))
  var last_cut = end + rate.frames(flicker)
  if next_in is some(next) {
    limit = max(next - gap_frames, start + 1)
    if end > limit or next - end < rate.frames(flicker) { end = limit }
    last_cut = min(last_cut, limit)
  }

  // Once the card has done its job, it goes with the shot.
  @cuts.between(needed, last_cut).first() else end
}
