// The files that a scene starts with, and ways to look at those that it leaves. The transcript is
// always words.csv.
import io
import server/scenarios { read_file }
import /src/main { with_files }

// Two cards: "Is anyone there?" and "Only me."
pub const words = """
  start,end,speaker,word
  1.0,1.4,Ann,Is
  1.4,1.8,Ann,anyone
  1.8,2.2,Ann,there?
  5.0,5.4,Bob,Only
  5.4,5.8,Bob,me.
  """

// What's saved for `words`, once the first card is locked.
pub const locked_list = """
  card,in,out,in_frame,out_frame,locked,speaker,text
  1,00:00:01:00,00:00:02:18,25,68,yes,Ann,Is anyone there?
  2,00:00:05:00,00:00:06:08,125,158,no,Bob,Only me.

  """

pub fn with_transcript(transcript: Str, scene: fn()) {
  with_files([("words.csv", transcript)], scene)
}

pub fn with_words(scene: fn()) { with_transcript(words, scene) }

// Two cards of one word each, with a long silence between them.
pub fn with_go_now(first_speaker: Str, second_speaker: Str, scene: fn()) {
  transcript = """
    start,end,speaker,word
    1.0,1.4,{first_speaker},Go.
    9.0,9.4,{second_speaker},Now.
    """
  with_transcript(transcript, scene)
}

const harbor_words: [u8] = embed "../../examples/harbor.csv"
const harbor_cuts: [u8] = embed "../../examples/harbor-cuts.txt"

pub fn with_harbor(scene: fn()) {
  with_files([("words.csv", harbor_words), ("cuts.txt", harbor_cuts)], scene)
}

// Options for the harbor example.
pub const with_cuts = "--cuts cuts.txt"
pub const with_subtitles = "--cuts cuts.txt --srt h.srt"

// Each row has a card's number, whether it's locked, and a line of its text.
pub fn write_list(rows: [Str]) {
  scenarios.write_file("list.csv", "card,locked,text\n{rows.join("\n")}")
}

pub fn text_of(path: Str) -> Text { read_file(path) else panic("{path} is missing") }

pub fn is_in_some_file(list: Str) -> Bool {
  io.list(".").any(entry => entry.stat.kind is :file and read_file(entry.name) == list)
}
