// What a line looks like to a viewer. On a card with several speakers, a dash marks where each
// begins, and it takes up some of the line's width.
import ./layout { Span }
import ./transcript { Transcript }

pub const dash = "- "

pub fn has_dash(transcript: Transcript, card: Span, line: Span) -> Bool {
  words = transcript.words
  not transcript.has_one_speaker(card)
    and (line.first == card.first or words[line.first - 1].speaker != words[line.first].speaker)
}

pub fn shown_width(transcript: Transcript, card: Span, line: Span) -> Int {
  // Regrouping's claims measure lines with this, so it mustn't come up short.
  claim result >= transcript.width(line)

  transcript.width(line) + if has_dash(transcript, card, line) { dash.size } else { 0 }
}
