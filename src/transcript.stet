// The words that were spoken. Nothing changes them once they're read, so the rest of the program
// refers to a word by its position.
import unicode
import ./input { BadInput, Row }
import ./timecode { Millis }

// `width` is how many columns the text takes.
pub data Word { text: Text, width: Size, speaker: Text, start: Millis, end: Millis }

pub type Transcript { pub readonly words: List<Word> }
  claim @words.size > 0
  // The words are in spoken order.
  claim every i in 1..@words.size { @words[i - 1].start <= @words[i].start }

// Reads a CSV table that has a row for each word.
pub fn parse(text: Str) -> Transcript {
  var words = List<Word>()
  for row in input.read_rows(text, ["start", "end", "speaker", "word"]) {
    word = parse_word(row)
    if words.last() is some(previous) and word.start < previous.start {
      fail BadInput { line: row.line, reason: "this word starts before the one above it" }
    }

    words.push(word)
  }

  if words.is_empty() { fail BadInput { line: 1, reason: "there are no words" } }
  Transcript { words }
}

fn parse_word(row: Row) -> Word {
  line = row.line
  start = parse_time(row.cells[0], line)
  end = parse_time(row.cells[1], line)
  (speaker, text) = (row.cells[2], row.cells[3])
  if end < start {
    fail BadInput { line, reason: "this word ends before it starts" }
  }

  if speaker.is_empty() { fail BadInput { line, reason: "the speaker is missing" } }
  if text.is_empty() { fail BadInput { line, reason: "the word is missing" } }
  if text.has(' ') {
    fail BadInput { line, reason: "each word needs a row of its own" }
  }

  if has_control_char(text) or has_control_char(speaker) {
    fail BadInput { line, reason: "there's a control character in this row" }
  }

  Word { text, width: unicode.display_width(text), speaker, start, end }
}

fn parse_time(cell: Str, line: Int) -> Millis {
  timecode.parse_seconds(cell)
    else fail BadInput { line, reason: "expected seconds, such as 12.48, under 100 hours" }
}

// These would break a line of a caption, or be taken as commands by a terminal.
fn has_control_char(text: Str) -> Bool {
  text.char_list().any(c => c is '\0'..='\x1f' | '\x7f'..='\u{9f}' | '\u{2028}' | '\u{2029}')
}
