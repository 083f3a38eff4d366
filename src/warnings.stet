// What a save would destroy, and how the captioner is told.
import io
import printf
import unicode

// A file that's too large to read, or that may not be read, is known by its size, time and
// identity.
pub type Contents = bytes(Frozen<List<u8>>) | unread(io.Stat)

// Someone's work, in a file that a save would replace.
pub type Conflict { name: Text, contents: Contents }

pub Conflict is Equal

// A long path keeps its end, which has the file's own name.
const name_width = 50

pub fn Conflict.new(path: Path, take contents: Contents) -> Conflict {
  name = unicode.truncate_start(printf.replace_control_chars(path.display()), name_width)
  Conflict { name, contents }
}

// The files that a save left alone. The list was saved unless it's one of them.
pub data Warning { list: Conflict?, subtitles: Conflict? }
  where list is not none or subtitles is not none

pub fn Warning.reason(self) -> Text {
  if @list is none { return "the file for the subtitles has something else in it" }
  "the list was changed by something else"
}

pub fn Warning.notice(self) -> Text {
  var lines = List<Text>(), names = List<Text>()
  if @list is some(conflict) {
    lines.push("Not saved: {@reason()}.")
    names.push(conflict.name)
  } else {
    lines.push("Only the list was saved.")
  }

  if @subtitles is some(conflict) {
    lines.push("The file for the subtitles has something else in it.")
    names.push(conflict.name)
  }

  lines.push("Save again to overwrite {names.join(" and ")}.")
  lines.join("\n")
}
