// The saved caption list: a CSV table with a row for each line of each card.
import csv
import ./captions { Caption }
import ./timecode { Rate }

const header: List<Text> = [
  "card", "in", "out", "in_frame", "out_frame", "locked", "speaker", "text",
]

// These follow the others, if any time is set.
pub const set_columns: List<Text> = ["set_in", "set_out"]

pub fn write(list: [Caption], rate: Rate) -> Text {
  var out = csv.Writer.for_programs(',', line_ending: :lf)
  has_set_times = list.any(caption => caption.is_in_set or caption.is_out_set)
  out.write_row(if has_set_times { header + set_columns } else { header })
  for index, caption in list {
    for line in caption.lines {
      var speakers = line.words.map(word => word.speaker)
      speakers.dedup()
      var row: List<Text> = [
        "{index + 1}",
        rate.timecode(caption.times.start),
        rate.timecode(caption.times.end),
        "{caption.times.start}",
        "{caption.times.end}",
        if caption.is_locked { "yes" } else { "no" },
        speakers.join(" / "),
        line.text(),
      ]

      if has_set_times {
        row.push(if caption.is_in_set { rate.seconds(caption.times.start) } else { "" })
        row.push(if caption.is_out_set { rate.seconds(caption.times.end) } else { "" })
      }

      out.write_row(row)
    }
  }

  out.take_text()
}
