// Times and frames, and how they are written.

// A timecode has two digits for its hours.
const max_millis = 100 * 3_600_000 - 1

// A time in milliseconds from the start of the picture.
pub type Millis = Int where 0 <= it <= max_millis

// Reads seconds, such as "12" or "12.48", to the nearest millisecond.
pub fn parse_seconds(text: Str) -> Millis? {
  (whole, fraction) = text.cut('.')
  seconds = Millis.of(try whole.parse_digits(10)) else return none
  digits = fraction else "0"
  if digits.is_empty() or not digits.bytes.all(byte => byte.is_digit()) { return none }

  ten_thousandths = try digits.first_bytes(4).pad_end(4, '0').to_int()
  Millis.of(seconds * 1000 + (ten_thousandths + 5) / 10)
}

// Returns whether both are seconds, and exactly the same number, as "9.04" and "9.040" are.
pub fn are_same_seconds(a: Str, b: Str) -> Bool {
  parse_seconds(a) is some(time) and parse_seconds(b) == time and decimals(a) == decimals(b)
}

fn decimals(seconds: Str) -> Str {
  var digits = seconds.cut('.').1 else ""
  while digits.strip_suffix("0") is some(rest) { digits = rest }

  digits
}

// A frame's number, counted from 0. There's no type for a part of a frame.
pub type Frame = Size

// A word's time is only known to the millisecond, so a frame can't be shorter.
type FramesPerSecond = Int where 1 <= it <= 1000

// An NTSC rate, such as 29.97, shows its `nominal` 30 frames in 1.001 seconds.
pub data Rate { nominal: FramesPerSecond, is_ntsc: Bool = false }

const ntsc_rates: List<(Text, FramesPerSecond)> = [
  ("23.976", 24),
  ("29.97", 30),
  ("47.952", 48),
  ("59.94", 60),
  ("119.88", 120),
]

pub Rate is Shown {
  fn text(self) -> Text {
    ntsc = ntsc_rates.first_where(((_, nominal)) => @is_ntsc and nominal == @nominal)
    ntsc?.0 else "{@nominal}"
  }
}

pub Rate is FromText {
  misfit = "must be a whole number up to 1000, or 23.976, 29.97, 47.952, 59.94 or 119.88"

  fn read(text: Str) -> Rate? {
    for (name, nominal) in ntsc_rates {
      if name == text { return Rate { nominal, is_ntsc: true } }
    }

    Rate { nominal: try FramesPerSecond.of(try text.parse_digits(10)) }
  }
}

// How many milliseconds `nominal` frames take.
fn Rate.period(self) -> Int {
  if @is_ntsc { 1001 } else { 1000 }
}

// Returns the nearest whole number of frames.
pub fn Rate.frames(self, time: Millis) -> Frame {
  claim is_nearest(result, time * @nominal, if @is_ntsc { 1001 } else { 1000 })

  (time * @nominal + @period() / 2) / @period()
}

// Says that no whole number is nearer to the fraction than this one. A half goes up.
spec fn is_nearest(whole: Int, numerator: Int, denominator: Int) -> Bool {
  -denominator < 2 * (whole * denominator - numerator) <= denominator
}

// Returns when this frame begins, to the nearest millisecond.
pub fn Rate.millis(self, frame: Frame) -> Int {
  claim is_nearest(result, frame * if @is_ntsc { 1001 } else { 1000 }, @nominal)

  (frame * @period() + @nominal / 2) / @nominal
}

// Returns whether this frame's time is one that can be read from a file.
pub fn Rate.is_readable(self, frame: Frame) -> Bool {
  frame <= max_millis and @millis(frame) <= max_millis
}

// Says that `count` things fit in this many frames, at `per_second` of them a second.
pub spec fn Rate.is_enough(self, frames: Int, count: Int, per_second: Int) -> Bool {
  frames * (if @is_ntsc { 1001 } else { 1000 }) * per_second >= count * 1000 * @nominal
}

// Returns the fewest frames in which `count` things fit, at `per_second` of them a second.
pub fn Rate.frames_for(self, count: Size, per_second: Int) -> Frame {
  require per_second > 0
  claim @is_enough(result, count, per_second) and not @is_enough(result - 1, count, per_second)

  (count * 1000 * @nominal).ceil_div(@period()).ceil_div(per_second)
}

// Writes when this frame begins, in seconds to three decimals.
pub fn Rate.seconds(self, frame: Frame) -> Text {
  millis = @millis(frame)
  "{millis / 1000}.{(millis % 1000).zero_pad(3)}"
}

// Writes HH:MM:SS:FF. No numbers are dropped, so at an NTSC rate it runs slower than a clock.
pub fn Rate.timecode(self, frame: Frame) -> Text {
  "{clock_time(frame / @nominal)}:{(frame % @nominal).zero_pad(2)}"
}

pub fn Rate.parse_timecode(self, text: Str) -> Frame? {
  [some(hours), some(minutes), some(seconds), some(frames)] =
    text.split(':').map(field => field.parse_digits(10)) else return none
  if hours >= 100 or minutes >= 60 or seconds >= 60 or frames >= @nominal { return none }
  ((Int(hours) * 60 + Int(minutes)) * 60 + Int(seconds)) * @nominal + Int(frames)
}

// Writes HH:MM:SS.
pub fn clock_time(seconds: Int) -> Text {
  "{(seconds / 3600).zero_pad(2)}:{(seconds / 60 % 60).zero_pad(2)}:{(seconds % 60).zero_pad(2)}"
}
