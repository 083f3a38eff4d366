// Shortens the speakers' names for the board's margin, in such a way that no two look alike.
import unicode
import ./transcript { Word }

pub const name_width = 9

// A long name keeps its end as well as its start, since SPEAKER_00 and SPEAKER_01 differ there.
const end_width = 4

// `short_names` is keyed by the speakers' whole names.
pub type Margin { short_names: Map<Text, Text> }

pub fn Margin.new(words: [Word]) -> Margin {
  var short_names = Map<Text, Text>(), taken = Set<Text>()
  for word in words {
    name = word.speaker
    if short_names.has(name) { continue }
    var short_name = shortened(name), number = 2
    while taken.has(short_name) {
      suffix = "#{number}"
      short_name = unicode.truncate(name, name_width - suffix.size) + suffix
      number += 1
    }

    taken.add(short_name)
    short_names[name] = short_name
  }

  Margin { short_names }
}

pub fn Margin.short_name(self, speaker: Str) -> Text {
  @short_names.get(speaker) else panic("every speaker has a short name")
}

fn shortened(name: Str) -> Text {
  if unicode.display_width(name) <= name_width { return name }
  unicode.truncate(name, name_width - end_width) + unicode.truncate_start(name, end_width, "")
}
