// What a line looks like to a viewer. On a card with several speakers, a dash marks where each
// begins, and it takes up some of the line's width.
import ./layout { Span }
import ./transcript { Transcript }

pub const dash = "- "

// Returns whether a dash comes before this word of the card.
pub fn has_dash(transcript: Transcript, card: Span, word: Size) -> Bool {
  words = transcript.words
  not transcript.has_one_speaker(card)
    and (word == card.first or words[word - 1].speaker != words[word].speaker)
}

pub fn shown_width(transcript: Transcript, card: Span, line: Span) -> Int {
  // Regrouping's claims measure lines with this, so it mustn't come up short.
  claim result >= transcript.width(line)

  first_dash = if has_dash(transcript, card, line.first) { 1 } else { 0 }
  transcript.width(line) + dash.size * (first_dash + transcript.speaker_changes(line))
}
