// Stands between the widgets and the terminal, which may stop taking output at any time. A signal
// then interrupts a draw, but no other way of writing. So all output goes by way of a draw.
import screen_io { ScreenIo }
import terminal

// What has been written, and will go out with the next draw. What's left at the end isn't needed,
// since leaving the screen resets the terminal.
shared port Unsent = Buffer { add, take_all }

default Unsent = Buffer {}

type Buffer { text: Text = "" }

fn Buffer.add(edit self, text: Str) { @text.add(text) }

fn Buffer.take_all(edit self) -> Text { replace(edit @text, "") }

type HeldBack {}

HeldBack is Stdout {
  forward write_unbuffered

  fn write(self, data: [u8]) { Unsent.add(data.utf8_lossy()) }

  fn flush(self) -> Stdout.flush { :done }
}

pub data Display { screen: terminal.Screen }

pub Display is ScreenIo {
  forward size, palette, is_full_screen, hold, release, read

  fn write(self, text: Str) { Unsent.add(text) }

  fn draw(self, text: Str) -> ScreenIo.draw { ScreenIo.draw(Unsent.take_all() + text) }

  // This sets the screen up again at a SIGCONT, which often comes just after a SIGTERM.
  fn wait_for_resize(self) -> ScreenIo.wait_for_resize {
    with Stdout = HeldBack {} {
      if @screen.wait_for_resize() { :resized } else { :canceled }
    }
  }

  // Suspending has to put the terminal back itself, so it waits until that's taking output.
  fn suspend(self) -> ScreenIo.suspend {
    match ScreenIo.draw(Unsent.take_all()) {
      :done => ScreenIo.suspend()
      :timed_out | :canceled | :malformed => :unavailable
    }
  }
}
