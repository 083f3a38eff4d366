// Stands between the widgets and the terminal, which may stop taking output at any time. A signal
// then interrupts a draw, but no other way of writing. So all output goes by way of a draw. This
// is also where it's known how long a frame has been on the screen.
import screen_io { ScreenIo }
import terminal

// What has been written, and will go out with the next draw. What's left at the end isn't needed,
// since leaving the screen resets the terminal.
shared port Unsent = Buffer { add, take_all }

default Unsent = Buffer {}

type Buffer { text: Text = "" }

fn Buffer.add(edit self, text: Str) { @text.add(text) }

fn Buffer.take_all(edit self) -> Text { replace(edit @text, "") }

type HeldBack {}

HeldBack is Stdout {
  forward write_unbuffered

  fn write(self, data: [u8]) { Unsent.add(data.utf8_lossy()) }

  fn flush(self) -> Stdout.flush { :done }
}

// The time spent waiting for a key. The widgets wait only once the terminal has taken their last
// frame, so this leaves out any time that the screen was behind.
shared port Idle = Stopwatch { add, restart }

default Idle = Stopwatch {}

type Stopwatch { total: Duration = 0s }

fn Stopwatch.add(edit self, time: Duration) { @total += time }

fn Stopwatch.restart(edit self) -> Duration { replace(edit @total, 0s) }

// Call this once for each key. It returns how long she had to see what came of the key before.
pub fn take_time_on_screen() -> Duration { Idle.restart() }

pub data Display { screen: terminal.Screen }

pub Display is ScreenIo {
  forward size, palette, is_full_screen, hold, release

  fn write(self, text: Str) { Unsent.add(text) }

  fn draw(self, text: Str) -> ScreenIo.draw { ScreenIo.draw(Unsent.take_all() + text) }

  fn read(self, max_bytes: Size) -> ScreenIo.read {
    began = Clock.monotonic()
    input = ScreenIo.read(max_bytes)
    Idle.add(Clock.monotonic() - began)
    input
  }

  // This sets the screen up again at a SIGCONT, which often comes just after a SIGTERM.
  fn wait_for_resize(self) -> ScreenIo.wait_for_resize {
    with Stdout = HeldBack {} {
      if @screen.wait_for_resize() { :resized } else { :canceled }
    }
  }

  // Suspending has to put the terminal back itself, so it waits until that's taking output.
  fn suspend(self) -> ScreenIo.suspend {
    match ScreenIo.draw(Unsent.take_all()) {
      :done => ScreenIo.suspend()
      :timed_out | :canceled | :malformed => :unavailable
    }
  }
}
