// Writes captions as SubRip subtitles, which most players and editors can open.
import ./captions { Caption }
import ./timecode { Frame, Rate }

pub fn write(list: [Caption], rate: Rate) -> Text {
  var out = ""
  for index, caption in list {
    out.add("{index + 1}\n")
    out.add("{timestamp(caption.times.start, rate)} --> {timestamp(caption.times.end, rate)}\n")
    for line in caption.lines { out.add("{line.shown_text()}\n") }
    out.add("\n")
  }

  out
}

// SubRip has no frames, so this is the nearest millisecond to the frame's start.
fn timestamp(frame: Frame, rate: Rate) -> Text {
  millis = rate.millis(frame)
  "{timecode.clock_time(millis / 1000)},{(millis % 1000).zero_pad(3)}"
}
