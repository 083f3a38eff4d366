// The saved caption list: a CSV table with a row for each line of each card.
import csv
import ./captions { Caption, Line }
import ./timecode { Rate }

// The columns, in the order in which they're written. Those for set times have to be last, since
// they're left out if no time is set.
pub table Column | heading: Str | is_set_time: Bool {
  card           | "card"       | false
  in_timecode    | "in"         | false
  out_timecode   | "out"        | false
  in_frame       | "in_frame"   | false
  out_frame      | "out_frame"  | false
  locked         | "locked"     | false
  speaker        | "speaker"    | false
  text           | "text"       | false
  set_in         | "set_in"     | true
  set_out        | "set_out"    | true
}

pub fn write(list: [Caption], rate: Rate) -> Text {
  has_set_times = list.any(caption => caption.is_in_set or caption.is_out_set)
  columns = Column.all.filter(column => has_set_times or not column.is_set_time)
  var out = csv.Writer.for_programs(',', line_ending: :lf)
  out.write_row(columns.map(column => Text(column.heading)))
  for index, caption in list {
    for line in caption.lines {
      out.write_row(columns.map(column => cell(column, index + 1, caption, line, rate)))
    }
  }

  out.take_text()
}

fn cell(column: Column, card_number: Int, caption: Caption, line: Line, rate: Rate) -> Text {
  times = caption.times
  match column {
    :card => "{card_number}"
    :in_timecode => rate.timecode(times.start)
    :out_timecode => rate.timecode(times.end)
    :in_frame => "{times.start}"
    :out_frame => "{times.end}"
    :locked => if caption.is_locked { "yes" } else { "no" }
    :speaker => speakers_of(line)
    :text => line.text()
    :set_in => if caption.is_in_set { rate.seconds(times.start) } else { "" }
    :set_out => if caption.is_out_set { rate.seconds(times.end) } else { "" }
  }
}

fn speakers_of(line: Line) -> Text {
  var speakers = line.words.map(word => word.speaker)
  speakers.dedup()
  speakers.join(" / ")
}
