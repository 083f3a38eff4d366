// The words that were spoken. Nothing changes them once they're read, so the rest of the program
// refers to a word by its position.
import unicode
import ./input { BadInput, Row }
import ./layout { Span }
import ./timecode { Millis }

// `width` is how many columns the text takes.
pub data Word { text: Text, width: Size, speaker: Text, start: Millis, end: Millis }

// Regrouping measures millions of lines, so `offsets` has the column at which each word would start
// if all were on one line, and `turn_starts` has the word at which its speaker began to talk.
pub type Transcript { pub readonly words: List<Word>, offsets: List<Size>, turn_starts: List<Size> }
  claim @words.size > 0
  // The words are in spoken order.
  claim every i in 1..@words.size { @words[i - 1].start <= @words[i].start }
  claim every word in @words { word.width == unicode.display_width(word.text) }
  claim are_offsets(@offsets, @words) and are_turn_starts(@turn_starts, @words)

spec fn are_offsets(offsets: [Size], words: [Word]) -> Bool {
  offsets.size == words.size + 1
    and every i in 0..offsets.size { offsets[i] == words[..i].sum(word => word.width) + i }
}

spec fn are_turn_starts(starts: [Size], words: [Word]) -> Bool {
  starts.size == words.size and every i in 0..starts.size { is_turn_start(words, starts[i], i) }
}

spec fn is_turn_start(words: [Word], start: Int, word: Int) -> Bool {
  0 <= start <= word < words.size
    and (start == 0 or words[start - 1].speaker != words[word].speaker)
    and every i in start..word { words[i].speaker == words[word].speaker }
}

// Returns the columns that these words take, with a space between each and the next.
pub fn Transcript.width(self, span: Span) -> Int {
  require span.end <= @words.size
  claim result == @words[span.first..span.end].sum(word => word.width) + span.end - span.first - 1

  @offsets[span.end] - @offsets[span.first] - 1
}

pub fn Transcript.has_one_speaker(self, span: Span) -> Bool {
  require span.end <= @words.size
  claim result
    == every i in span.first..span.end { @words[i].speaker == @words[span.end - 1].speaker }

  @turn_starts[span.end - 1] <= span.first
}

// Returns whether this is the first word, or has another speaker than the word before it.
pub fn Transcript.starts_turn(self, word: Size) -> Bool {
  require word < @words.size
  claim result == (word == 0 or @words[word - 1].speaker != @words[word].speaker)

  @turn_starts[word] == word
}

fn find_offsets(words: [Word]) -> List<Size> {
  claim are_offsets(result, words)

  var offsets: List<Size> = [0]
  for i, word in words { offsets.push(offsets[i] + word.width + 1) }

  offsets
}

fn find_turn_starts(words: [Word]) -> List<Size> {
  claim are_turn_starts(result, words)

  var starts = List<Size>()
  for i, word in words {
    continues = i > 0 and words[i - 1].speaker == word.speaker
    starts.push(if continues { starts[i - 1] } else { i })
  }

  starts
}

// Reads a CSV table that has a row for each word.
pub fn parse(text: Str) -> Transcript {
  var words = List<Word>()
  for row in input.read_rows(text, ["start", "end", "speaker", "word"]) {
    word = parse_word(row)
    if words.last() is some(previous) and word.start < previous.start {
      fail BadInput { line: row.line, reason: "this word starts before the one above it" }
    }

    words.push(word)
  }

  if words.is_empty() { fail BadInput { line: 1, reason: "there are no words" } }
  Transcript { offsets: find_offsets(words), turn_starts: find_turn_starts(words), words }
}

fn parse_word(row: Row) -> Word {
  line = row.line
  start = parse_time(row.cells[0], line)
  end = parse_time(row.cells[1], line)
  (speaker, text) = (row.cells[2], row.cells[3])
  if end < start {
    fail BadInput { line, reason: "this word ends before it starts" }
  }

  if speaker.is_empty() { fail BadInput { line, reason: "the speaker is missing" } }
  if text.is_empty() { fail BadInput { line, reason: "the word is missing" } }
  if text.has(' ') {
    fail BadInput { line, reason: "each word needs a row of its own" }
  }

  if has_control_char(text) or has_control_char(speaker) {
    fail BadInput { line, reason: "there's a control character in this row" }
  }

  Word { text, width: unicode.display_width(text), speaker, start, end }
}

fn parse_time(cell: Str, line: Int) -> Millis {
  timecode.parse_seconds(cell)
    else fail BadInput { line, reason: "expected seconds, such as 12.48, under 100 hours" }
}

// These would break a line of a caption, or be taken as commands by a terminal.
fn has_control_char(text: Str) -> Bool {
  text.char_list().any(c => c is '\0'..='\x1f' | '\x7f'..='\u{9f}' | '\u{2028}' | '\u{2029}')
}
