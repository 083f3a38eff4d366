// regrouper TRANSCRIPT
//
// Reads the captioner's files, and runs the editor on the terminal.
import cli
import io
import screen_io { ScreenIo }
import system
import terminal
import extra/term_ui as ui
import ./app { App }
import ./cuts { Cuts }
import ./house_style { HouseStyle, Positive }
import ./input { BadInput }
import ./regroup
import ./timecode { Rate }
import ./timeline { Timeline }
import ./transcript
import ./view

// Groups the timed words of TRANSCRIPT into caption cards.
data Options {
  transcript: cli.File,  // a CSV table with the columns start, end, speaker and word
  cuts: cli.File?,  // the camera cuts, one on each line, in seconds or as HH:MM:SS:FF
  fps: Rate = HouseStyle {}.rate,  // frames a second
  width: Positive = HouseStyle {}.line_width,  // characters on a line
  cps: Positive = HouseStyle {}.reading_speed,  // characters that a viewer reads in a second
}

Options is cli.Cli { transcript as "TRANSCRIPT", fps as "--fps RATE" }

// How long the program has to finish after a signal such as SIGTERM.
const time_to_stop = 5s

type Failure { message: LogLine }

fn read_file(path: Path) -> Text {
  io.read_text(path) catch e { fail Failure { message: "{e}" } }
}

fn mistake_in(path: Path, mistake: BadInput) -> Failure {
  reason = system.unquoted_line(mistake.reason)
  Failure { message: "{path.display()}, line {mistake.line}: {reason}" }
}

fn load_timeline(transcript_path: Path, cuts_path: Path?, style: HouseStyle) -> Timeline {
  words = transcript.parse(read_file(transcript_path)) catch BadInput(e) {
    fail mistake_in(transcript_path, e)
  }

  path = cuts_path else return Timeline.new(words, Cuts.new(), style)
  shots = cuts.parse(read_file(path), style.rate) catch BadInput(e) { fail mistake_in(path, e) }
  Timeline.new(words, shots, style)
}

// Takes over the terminal, runs the view until it ends, and then puts the terminal back.
fn run_on_screen(edit app: App) -> ui.Ending {
  (ending, received) = terminal.full_screen(time_to_stop, screen => with ScreenIo = screen.io() {
    ui.run(edit app, (edit draft, edit provider) => with ui.View = edit provider {
      view.show(edit draft)
    })
  }) catch e {
    fail Failure { message: "can't use the terminal: {e}" }
  }

  // If a signal stopped the program, it exits by that signal once main has returned.
  if received is some(signal) { Signals.exit_with_signal(signal) }
  ending
}

fn run(options: Options) -> ui.Ending {
  style = HouseStyle { rate: options.fps, line_width: options.width, reading_speed: options.cps }
  timeline = load_timeline(options.transcript.path(), options.cuts?.path(), style)
  var app = App.new(timeline, regroup.first_layout(timeline))
  run_on_screen(edit app)
}

fn main() -> u8 {
  options = cli.read<Options>("regrouper") catch e { return cli.report(e) }
  ending = run(options) catch failure { return io.report(1, "regrouper: {failure.message}") }
  match ending {
    :quit => 0
    :interrupted => 130  // as a shell reports Ctrl-C
  }
}
