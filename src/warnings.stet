// What the captioner is warned of, at opening and before a save destroys something.
import io
import printf
import unicode
import ./list_loss { AddedColumn, Loss }
import ./timeline { Timeline }

// A file that's too large to read, or that may not be read, is known by its size, time and
// identity.
pub type Contents = bytes(Frozen<List<u8>>) | unread(io.Stat)

// Someone's work, in a file that a save would replace. A list has a `loss` if it's still as it was
// opened.
pub type Conflict { name: Text, contents: Contents, loss: Loss? }

pub Conflict is Equal

pub spec fn Conflict.is_about(self, bytes: [u8]) -> Bool {
  @contents is :bytes(held) and held.value == bytes
}

// A long path keeps its end, which has the file's own name.
const name_width = 50

pub fn Conflict.new(path: Path, take contents: Contents, take loss: Loss? = none) -> Conflict {
  name = unicode.truncate_start(printf.replace_control_chars(path.display()), name_width)
  Conflict { name, contents, loss }
}

// The files that a save left alone. The list was saved unless it's one of them.
pub data Warning { list: Conflict?, subtitles: Conflict? }
  where list is not none or subtitles is not none

pub fn Warning.reason(self) -> Text {
  list = @list else return "the file for the subtitles has something else in it"
  if list.loss is none { return "the list was changed by something else" }
  "the list holds things that a save would lose"
}

pub fn Warning.notice(self) -> Text {
  var lines = List<Text>(), names = List<Text>()
  if @list is some(conflict) {
    lines.push("Not saved: {@reason()}.")
    if conflict.loss is some(loss) { lines.append(describe(loss)) }
    names.push(conflict.name)
  } else {
    lines.push("Only the list was saved.")
  }

  if @subtitles is some(conflict) {
    lines.push("The file for the subtitles has something else in it.")
    names.push(conflict.name)
  }

  lines.push("Save again to overwrite {names.join(" and ")}.")
  lines.join("\n")
}

pub fn at_opening(timeline: Timeline, loss: Loss?) -> Text {
  var lines = List<Text>()
  if loss is some(found) {
    lines.push("The list holds things that a save would lose.")
    lines.append(describe(found))
  }

  (words, rate) = (timeline.transcript.words, timeline.style.rate)
  if timeline.cuts.suspect_start(rate.frames(words[words.size - 1].end), rate) is some(cut) {
    lines.push("The cuts may have the wrong start, since timecodes count from 00:00:00:00.")
    lines.push("The first is at {rate.timecode(cut)}.")
  }

  lines.join("\n")
}

fn describe(loss: Loss) -> List<Text> {
  var lines = List<Text>()
  if loss.cards > 0 {
    cards = loss.cards.with_noun("card", "cards")
    lines.push("{cards} would change, {loss.locked_cards} of them locked.")
  }

  if not loss.columns.is_empty() {
    noun = if loss.columns.size == 1 { "column" } else { "columns" }
    lines.push("The {noun} {listed(loss.columns)} would go.")
  }

  lines
}

// These keep the longest warning within an 80 by 24 screen, with room left for the cards.
const column_name_width = 24
const all_columns_width = 500

fn listed(columns: [AddedColumn]) -> Text {
  var mentions = List<Text>(), width = 0
  for column in columns {
    name = unicode.truncate(printf.replace_control_chars(column.name), column_name_width)
    mention = if name.is_empty() { "#{column.number}" } else { "\"{name}\"" }
    width += unicode.display_width("{mention}, ")
    if width > all_columns_width {
      return "{mentions.join(", ")} and {columns.size - mentions.size} more"
    }

    mentions.push(mention)
  }

  mentions.join(", ")
}
