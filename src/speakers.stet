// Shortens the speakers' names for the screen, in such a way that no two look alike.
import unicode
import ./transcript { Word }

pub const label_width = 9

// A long name keeps its end as well as its start, since SPEAKER_00 and SPEAKER_01 differ there.
const end_width = 4

// Returns the label for each speaker's name.
pub fn labels(words: [Word]) -> Map<Text, Text> {
  var labels = Map<Text, Text>(), taken = Set<Text>()
  for word in words {
    name = word.speaker
    if labels.has(name) { continue }
    var label = shortened(name), number = 2
    while taken.has(label) {
      suffix = "#{number}"
      label = unicode.truncate(name, label_width - suffix.size) + suffix
      number += 1
    }

    taken.add(label)
    labels[name] = label
  }

  labels
}

fn shortened(name: Str) -> Text {
  if unicode.display_width(name) <= label_width { return name }
  unicode.truncate(name, label_width - end_width) + unicode.truncate_start(name, end_width, "")
}
