// The camera cuts. Each is the first frame of a new shot.
import ./input { BadInput }
import ./timecode { Frame, Rate }

pub type Cuts { frames: List<Frame> = [] }
  claim @frames.is_sorted()

pub spec fn Cuts.has(self, frame: Int) -> Bool {
  any cut in @frames { cut == frame }
}

pub fn Cuts.new() -> Cuts { Cuts {} }

// Reads a cut from each line, in seconds or as a timecode, and in any order.
pub fn parse(text: Str, rate: Rate) -> Cuts {
  var frames = List<Frame>()
  for index, line in text.replace("\r\n", "\n").replace("\r", "\n").lines() {
    entry = line.cut('#').0.trim()
    if entry.is_empty() { continue }
    frame = parse_frame(entry, rate) else fail BadInput {
      line: index + 1,
      reason: "expected seconds, or a timecode from 00:00:00:00 to 99:59:59:{rate.nominal - 1}",
    }

    frames.push(frame)
  }

  frames.sort()
  frames.dedup()
  Cuts { frames }
}

fn parse_frame(text: Str, rate: Rate) -> Frame? {
  if text.has(':') { return rate.parse_timecode(text) }
  rate.frames(try timecode.parse_seconds(text))
}

// Returns the cuts from frame `low` through frame `high`, in order.
pub fn Cuts.between(self, low: Int, high: Int) -> [Frame] {
  claim every cut in result { low <= cut <= high and @has(cut) }
  claim every frame in low..=high {
    if @has(frame) {
      any cut in result { cut == frame }
    }
  }

  claim result.is_sorted()

  later = @frames[@frames.partition_point(cut => cut < low)..]
  later[..later.partition_point(cut => cut <= high)]
}

// Returns the first cut, if it's so late that the timecodes may not have started at zero.
pub fn Cuts.suspect_start(self, speech_end: Frame, rate: Rate) -> Frame? {
  first = try @frames.first()
  one_hour = 3600 * rate.nominal  // as a timecode counts, even at an NTSC rate
  if first > speech_end or first >= one_hour { first } else { none }
}
