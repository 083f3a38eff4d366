// regrouper TRANSCRIPT LIST
//
// Reads the captioner's files, and runs the editor on the terminal.
import cli
import io
import screen_io { ScreenIo }
import system
import tasks
import terminal
import extra/term_ui as ui
import ./app { App }
import ./caption_list
import ./captions
import ./cuts { Cuts }
import ./dialogue
import ./display { Display }
import ./house_style { HouseStyle, Positive }
import ./input { BadInput }
import ./list_reader
import ./overruling { TimedScreen }
import ./regroup
import ./saving { Files, Problem }
import ./timecode { Rate }
import ./timeline { Timeline }
import ./transcript
import ./view { Screen }
import ./warnings

// Groups the timed words of TRANSCRIPT into caption cards, and saves them in LIST.
data Options {
  transcript: cli.File,  // a CSV table with the columns start, end, speaker and word
  list: cli.File,  // the caption list. If it's there already, the work carries on from it
  cuts: cli.File?,  // the camera cuts, one on each line, in seconds or as HH:MM:SS:FF
  srt: cli.File?,  // also save the captions here, as SubRip subtitles
  fps: Rate = HouseStyle {}.rate,  // frames a second
  width: Positive = HouseStyle {}.line_width,  // characters on a line
  cps: Positive = HouseStyle {}.reading_speed,  // characters that a viewer reads in a second
  names: Bool,  // name each new speaker, as in "Owen: Quite.", in place of dashes
}

Options is cli.Cli {
  transcript as "TRANSCRIPT", list as "LIST", fps as "--fps RATE"
}

// A save is the only way in which a file is changed, and only `open_session` says which files. A
// spare list is always a new file.
claim never uses files except [files.read, Files.save, saving.save_spare]
claim never uses Files.open except [open_session]

// How long the program has to finish after a signal such as SIGTERM.
const time_to_stop = 5s

data State { screen: Screen, files: Files }

// `list` has edits that no file would take. Printing it is the last resort, as the terminal may be
// gone.
type Failure { message: LogLine, list: Text? = none }

fn read_input(path: Path) -> Text {
  io.read_text(path) catch e { fail Failure { message: "{e}" } }
}

fn mistake_in(path: Path, mistake: BadInput) -> Failure {
  reason = system.unquoted_line(mistake.reason)
  Failure { message: "{path.display()}, line {mistake.line}: {reason}" }
}

fn load_timeline(transcript_path: Path, cuts_path: Path?, style: HouseStyle) -> Timeline {
  words = transcript.parse(read_input(transcript_path)) catch BadInput(e) {
    fail mistake_in(transcript_path, e)
  }

  path = cuts_path else return Timeline.new(words, Cuts.new(), style)
  shots = cuts.parse(read_input(path), style.rate) catch BadInput(e) { fail mistake_in(path, e) }
  Timeline.new(words, shots, style)
}

fn open_session(options: Options) -> State {
  // Saving knows the files that she named, and every one that mustn't be overwritten.
  claim if succeeds {
    result.files.writes_to(options.list.path(), options.srt?.path())
  }

  claim if succeeds { result.files.inputs.has(options.transcript.path()) }
  claim if succeeds and options.cuts is some(file) { result.files.inputs.has(file.path()) }

  // With no list to carry on from, she starts with cards that obey regrouping's rules.
  claim if succeeds and result.files.last_seen is none {
    every card in result.screen.app.layout.cards {
      regroup.obeys_rules(result.screen.app.timeline.value, card)
    }
  }

  claim if succeeds { dialogue.names_fit(result.screen.app.timeline.value) }

  style = HouseStyle {
    rate: options.fps,
    line_width: options.width,
    reading_speed: options.cps,
    names_speakers: options.names,
  }

  timeline = load_timeline(options.transcript.path(), options.cuts?.path(), style)
  if dialogue.find_unfit_name(timeline) is some(word) {
    (name, width) = (system.unquoted_line(word.speaker), dialogue.label_line_width(word))
    fail Failure { message: "with --names, \"{name}\" needs a --width of at least {width}" }
  }

  var inputs: List<Path> = [options.transcript.path()]
  if options.cuts is some(file) { inputs.push(file.path()) }
  var files = Files.open(options.list.path(), options.srt?.path(), inputs) catch e {
    fail match e {
      Problem(problem) => Failure { message: system.unquoted_line(problem.message()) }
      io.Error(error) => Failure { message: "{error}" }
    }
  }

  layout = if files.last_seen is some(list) {
    list_reader.read(list.value, timeline) catch e { fail mistake_in(options.list.path(), e) }
  } else {
    regroup.first_layout(timeline)
  }

  files.start_from(timeline, layout)
  is_saved = files.are_up_to_date(timeline, layout)
  var app = App.new(timeline, layout)
  if is_saved { app.mark_saved() }
  app.notice = warnings.at_opening(app.timeline.value, files.loss)
  State { screen: Screen.new(app), files }
}

// Runs the view until it ends. Her edits are rescued before the terminal is put back, since that
// waits for as long as the terminal takes no output.
fn run_editor(edit state: State, screen: terminal.Screen) {
  // Her edits get their chance to be saved, unless she has chosen what becomes of them.
  claim if state.screen.mode is :finished { rescue_edits never called } else { rescue_edits called }

  // With the mouse off, the terminal still lets her select and copy text.
  options = ui.Options { uses_mouse: false }
  with ScreenIo = Display { screen }, ScreenIo = TimedScreen {} {
    _ = ui.run(edit state, options, (edit draft, edit provider) => with ui.View = edit provider {
      drop_keys_once_cut_off()
      files = copy draft.files  // Two closures can't share what one of them edits.
      view.show(
        edit draft.screen,
        (app, overruled) => draft.files.save(app.timeline.value, app.layout.value, overruled),
        app => files.are_up_to_date(app.timeline.value, app.layout.value),
      )
    })
  }

  if state.screen.mode is not :finished { as_cleanup(() => rescue_edits(edit state)) }
}

// After a signal there's little time to save her edits, and the keys that are waiting may take
// long. A terminal that has gone doesn't always send one.
fn drop_keys_once_cut_off() {
  ui.intercept_keys(_ => {
    is_cut_off = not tasks.yield_now() or not Terminal.is_terminal(:input)
    if is_cut_off { ui.quit() }
    is_cut_off
  })
}

// She can't be asked once a signal has come or the terminal has gone, so her edits are kept.
fn rescue_edits(edit state: State) {
  // Only she can choose to overwrite someone else's changes.
  claim before Files.save(_, _, _, overruled) { overruled is none }

  app = state.screen.app
  if not app.was_edited() { return }
  (timeline, layout) = (app.timeline.value, app.layout.value)
  if app.is_saved() and state.files.is_list_up_to_date(timeline, layout) { return }
  state.files.save(timeline, layout, overruled: none) catch problem {
    reason = system.unquoted_line(problem.message())
    if problem is :would_lose_work(warning) and warning.list is none {
      fail Failure { message: "only the list was saved, since {reason}" }
    }

    list = caption_list.write(captions.of(timeline, layout), timeline.style.rate)
    name = saving.save_spare(list) catch _ {
      fail Failure { message: "the list is printed above, since saving failed: {reason}", list }
    }

    fail Failure { message: "the list is in {name}, since saving failed: {reason}" }
  }
}

fn run(options: Options) -> u8 {
  var state = open_session(options)
  (_, received) = terminal.full_screen(time_to_stop, screen => with ScreenIo = screen.io() {
    run_editor(edit state, screen)
  }) catch e {
    fail match e {
      Failure(failure) => failure
      terminal.NoTerminal(reason) => Failure { message: "can't use the terminal: {reason}" }
      system.FsError(reason) => Failure { message: "can't use the terminal: {reason}" }
    }
  }

  // If a signal stopped the program, it exits by that signal once main has returned.
  if received is some(signal) { Signals.exit_with_signal(signal) }
  if state.screen.mode is :finished { return 0 }
  130  // as a shell reports an interruption
}

fn main() -> u8 {
  options = cli.read<Options>("regrouper") catch e { return cli.report(e) }
  run(options) catch failure {
    if failure.list is some(list) { Console.print(list.trim_end()) }
    io.report(1, "regrouper: {failure.message}")
  }
}
