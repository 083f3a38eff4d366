// Shortens the speakers' names for the board's margin, in such a way that no two look alike.
import unicode
import ./transcript { Word }

pub const name_width = 9

// A long name keeps its end as well as its start, since SPEAKER_00 and SPEAKER_01 differ there.
const end_width = 4

// Returns the short name for each speaker's whole one.
pub fn short_names(words: [Word]) -> Map<Text, Text> {
  var by_name = Map<Text, Text>(), taken = Set<Text>()
  for word in words {
    name = word.speaker
    if by_name.has(name) { continue }
    var short_name = shortened(name), number = 2
    while taken.has(short_name) {
      suffix = "#{number}"
      short_name = unicode.truncate(name, name_width - suffix.size) + suffix
      number += 1
    }

    taken.add(short_name)
    by_name[name] = short_name
  }

  by_name
}

fn shortened(name: Str) -> Text {
  if unicode.display_width(name) <= name_width { return name }
  unicode.truncate(name, name_width - end_width) + unicode.truncate_start(name, end_width, "")
}
