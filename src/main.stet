// regrouper TRANSCRIPT LIST
//
// Reads the captioner's files, and runs the editor on the terminal.
import cli
import io
import screen_io { ScreenIo }
import system
import terminal
import extra/term_ui as ui
import ./app { App }
import ./caption_list
import ./captions
import ./cuts { Cuts }
import ./house_style { HouseStyle, Positive }
import ./input { BadInput }
import ./regroup
import ./saving { Files, Problem }
import ./timecode { Rate }
import ./timeline { Timeline }
import ./transcript
import ./view { Screen }
import ./warnings

// Groups the timed words of TRANSCRIPT into caption cards, and saves them in LIST.
data Options {
  transcript: cli.File,  // a CSV table with the columns start, end, speaker and word
  list: cli.File,  // the caption list. If it's there already, the work carries on from it
  cuts: cli.File?,  // the camera cuts, one on each line, in seconds or as HH:MM:SS:FF
  srt: cli.File?,  // also save the captions here, as SubRip subtitles
  fps: Rate = HouseStyle {}.rate,  // frames a second
  width: Positive = HouseStyle {}.line_width,  // characters on a line
  cps: Positive = HouseStyle {}.reading_speed,  // characters that a viewer reads in a second
  names: Bool,  // name each new speaker, as in "Owen: Quite.", in place of dashes
}

Options is cli.Cli {
  transcript as "TRANSCRIPT", list as "LIST", fps as "--fps RATE"
}

// A save is the only way in which a file is changed, and only `open_session` says which files. A
// spare list is always a new file.
claim never uses files except [files.read, Files.save, saving.save_spare]
claim never uses Files.open except [open_session]

// How long the program has to finish after a signal such as SIGTERM.
const time_to_stop = 5s

data State { screen: Screen, files: Files }

type Failure { message: LogLine }

fn read_input(path: Path) -> Text {
  io.read_text(path) catch e { fail Failure { message: "{e}" } }
}

fn mistake_in(path: Path, mistake: BadInput) -> Failure {
  reason = system.unquoted_line(mistake.reason)
  Failure { message: "{path.display()}, line {mistake.line}: {reason}" }
}

fn load_timeline(transcript_path: Path, cuts_path: Path?, style: HouseStyle) -> Timeline {
  words = transcript.parse(read_input(transcript_path)) catch BadInput(e) {
    fail mistake_in(transcript_path, e)
  }

  path = cuts_path else return Timeline.new(words, Cuts.new(), style)
  shots = cuts.parse(read_input(path), style.rate) catch BadInput(e) { fail mistake_in(path, e) }
  Timeline.new(words, shots, style)
}

fn open_session(options: Options) -> State {
  // Saving knows the files that she named, and every one that mustn't be overwritten.
  claim if succeeds {
    result.files.writes_to(options.list.path(), options.srt?.path())
  }

  claim if succeeds { result.files.inputs.has(options.transcript.path()) }
  claim if succeeds and options.cuts is some(file) { result.files.inputs.has(file.path()) }

  // With no list to carry on from, she starts with cards that obey regrouping's rules.
  claim if succeeds and result.files.last_seen is none {
    every card in result.screen.app.layout.cards {
      regroup.obeys_rules(result.screen.app.timeline.value, card)
    }
  }

  style = HouseStyle {
    rate: options.fps,
    line_width: options.width,
    reading_speed: options.cps,
    names_speakers: options.names,
  }

  timeline = load_timeline(options.transcript.path(), options.cuts?.path(), style)
  var inputs: List<Path> = [options.transcript.path()]
  if options.cuts is some(file) { inputs.push(file.path()) }
  var files = Files.open(options.list.path(), options.srt?.path(), inputs) catch e {
    fail match e {
      Problem(problem) => Failure { message: system.unquoted_line(problem.message()) }
      io.Error(error) => Failure { message: "{error}" }
    }
  }

  layout = if files.last_seen is some(list) {
    caption_list.read(list.value, timeline) catch e { fail mistake_in(options.list.path(), e) }
  } else {
    regroup.first_layout(timeline)
  }

  files.start_from(timeline, layout)
  is_saved = files.are_up_to_date(timeline, layout)
  var app = App.new(timeline, layout)
  if is_saved { app.mark_saved() }
  app.notice = warnings.at_opening(app.timeline.value, files.loss)
  State { screen: Screen { app }, files }
}

// Takes over the terminal, runs the view until it ends, and then puts the terminal back.
fn run_on_screen(edit state: State) -> ui.Ending {
  // With the mouse off, the terminal still lets her select and copy text.
  options = ui.Options { uses_mouse: false, uses_alt: false }
  (ending, received) = terminal.full_screen(time_to_stop, screen => with ScreenIo = screen.io() {
    ui.run(edit state, options, (edit draft, edit provider) => with ui.View = edit provider {
      files = copy draft.files  // Two closures can't share what one of them edits.
      view.show(
        edit draft.screen,
        (app, overruled) => draft.files.save(app.timeline.value, app.layout.value, overruled),
        app => files.are_up_to_date(app.timeline.value, app.layout.value),
      )
    })
  }) catch e {
    fail Failure { message: "can't use the terminal: {e}" }
  }

  // If a signal stopped the program, it exits by that signal once main has returned.
  if received is some(signal) { Signals.exit_with_signal(signal) }
  ending
}

// She can't be asked once a signal has come or the terminal has gone, so her edits are kept.
fn rescue_edits(edit state: State) {
  // Only she can choose to overwrite someone else's changes.
  claim before Files.save(_, _, _, overruled) { overruled is none }

  app = state.screen.app
  if not app.was_edited() { return }
  (timeline, layout) = (app.timeline.value, app.layout.value)
  if app.is_saved() and state.files.is_list_up_to_date(timeline, layout) { return }
  state.files.save(timeline, layout, overruled: none) catch problem {
    reason = system.unquoted_line(problem.message())
    if problem is :would_lose_work(warning) and warning.list is none {
      fail Failure { message: "only the list was saved, since {reason}" }
    }

    place = keep_elsewhere(caption_list.write(captions.of(timeline, layout), timeline.style.rate))
    fail Failure { message: "the list is {place}, since saving failed: {reason}" }
  }
}

// Returns where she can find the list. Printing it is the last resort, as the terminal may be gone.
fn keep_elsewhere(list: Str) -> LogLine {
  name = saving.save_spare(list) catch _ {
    Console.print(list.trim_end())
    return "printed above"
  }

  "in {name}"
}

fn run(options: Options) -> u8 {
  // Unless she quit, her edits get their chance to be saved, even if the terminal has failed.
  claim after run_on_screen(_) returned :interrupted { rescue_edits called }
  claim after run_on_screen(_) failed _ { rescue_edits called }

  var state = open_session(options)
  ending = run_on_screen(edit state) catch failure {
    rescue_edits(edit state)
    fail failure
  }

  if ending is :quit { return 0 }
  rescue_edits(edit state)
  130  // as a shell reports an interruption
}

fn main() -> u8 {
  options = cli.read<Options>("regrouper") catch e { return cli.report(e) }
  run(options) catch failure { io.report(1, "regrouper: {failure.message}") }
}
