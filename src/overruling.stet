// When a warning is overruled: by a save with the very next key, once the warning has been on the
// screen for a second. A save that comes sooner starts the second again, and any other key ends the
// warning. So she can only overrule one that she has just seen.
import screen_io { ScreenIo }
import ./warnings { Warning }

const time_to_see_warning = 1s

pub type Outcome = no_warning | dismissed | too_soon | overruled(Warning)

// Decides what a key does to the warning that's `shown`, which stays up only if the key is too
// soon. Call this once for every key, even with no warning, since each starts the time again.
pub fn at_key(edit shown: Warning?, is_save: Bool) -> Outcome {
  claim (result is :no_warning) == ((old shown) is none)
  claim (result is :overruled(_))
    == ((old shown) is not none
      and is_save
      and last take_time_on_screen returned time
      and time >= 1s)

  time_on_screen = take_time_on_screen()
  if shown is not none and is_save and time_on_screen < time_to_see_warning { return :too_soon }
  warning = shown.take() else return :no_warning
  if is_save { :overruled(warning) } else { :dismissed }
}

// Returns how long she had to see what came of the key before.
fn take_time_on_screen() -> Duration { Idle.restart() }

// The time spent waiting for a key. The widgets wait only once the terminal has taken their last
// frame, so this leaves out any time that the screen was behind.
shared port Idle = Stopwatch { add, restart }

default Idle = Stopwatch {}

type Stopwatch { total: Duration = 0s }

fn Stopwatch.add(edit self, time: Duration) { @total += time }

fn Stopwatch.restart(edit self) -> Duration { replace(edit @total, 0s) }

// The widgets have to read their keys through this, or no time is counted.
pub data TimedScreen {}

pub TimedScreen is ScreenIo {
  forward size, palette, is_full_screen, hold, release, write, draw, wait_for_resize, suspend

  fn read(self, max_bytes: Size) -> ScreenIo.read {
    began = Clock.monotonic()
    input = ScreenIo.read(max_bytes)
    Idle.add(Clock.monotonic() - began)
    input
  }
}
