// regrouper TRANSCRIPT
//
// Reads the captioner's files, and runs the editor on the terminal.
import cli
import io
import screen_io { ScreenIo }
import system
import terminal
import extra/term_ui as ui
import ./app { App }
import ./input { BadInput }
import ./transcript
import ./view

// Groups the timed words of TRANSCRIPT into caption cards.
data Options { transcript: cli.File }

Options is cli.Cli { transcript as "TRANSCRIPT" }

// How long the program has to finish after a signal such as SIGTERM.
const time_to_stop = 5s

type Failure { message: LogLine }

fn read_file(path: Path) -> Text {
  io.read_text(path) catch e { fail Failure { message: "{e}" } }
}

fn mistake_in(path: Path, mistake: BadInput) -> Failure {
  reason = system.unquoted_line(mistake.reason)
  Failure { message: "{path.display()}, line {mistake.line}: {reason}" }
}

// Takes over the terminal, runs the view until it ends, and then puts the terminal back.
fn run_on_screen(edit app: App) -> ui.Ending {
  (ending, received) = terminal.full_screen(time_to_stop, screen => with ScreenIo = screen.io() {
    ui.run(edit app, (edit draft, edit provider) => with ui.View = edit provider {
      view.show(edit draft)
    })
  }) catch e {
    fail Failure { message: "can't use the terminal: {e}" }
  }

  // If a signal stopped the program, it exits by that signal once main has returned.
  if received is some(signal) { Signals.exit_with_signal(signal) }
  ending
}

fn run(options: Options) -> ui.Ending {
  path = options.transcript.path()
  words = transcript.parse(read_file(path)) catch BadInput(e) { fail mistake_in(path, e) }
  var app = App.new(words)
  run_on_screen(edit app)
}

fn main() -> u8 {
  options = cli.read<Options>("regrouper") catch e { return cli.report(e) }
  ending = run(options) catch failure { return io.report(1, "regrouper: {failure.message}") }
  match ending {
    :quit => 0
    :interrupted => 130  // as a shell reports Ctrl-C
  }
}
