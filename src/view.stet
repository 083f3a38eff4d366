// Puts the screen together, and passes keys on to the app.
import cores
import extra/term_ui as ui
import extra/tui { Style }
import ./app { App, Edit }
import ./board
import ./keys { Mode }
import ./margin { Margin }
import ./overruling
import ./saving { Problem }
import ./strip
import ./warnings { Warning }

// `warning` is what the notice warns her of, if it says that a save would lose work.
pub data Screen {
  app: App,
  margin: Frozen<Margin>,
  mode: Mode = :editing,
  warning: Warning? = none,
}

pub fn Screen.new(take app: App) -> Screen {
  Screen { margin: Frozen.of(Margin.new(app.timeline.transcript.words)), app }
}

// This runs several times for each key, so the state changes only inside a handler.
pub fn show(
  edit screen: Screen,
  save: fn(App, Warning?) fails Problem,
  is_on_disk: fn(App) -> Bool,
) {
  ui.on_event(event => handle(edit screen, event, save, is_on_disk))

  title_bar(screen.app)
  if screen.mode is :reading_help {
    ui.panel("Keys", height: :fill, padding: (1, 0), () => ui.text(keys.help))
  } else {
    work_area(screen.app, screen.margin.value)
  }

  ui.text(screen.app.notice, style: board.warning)
  match screen.mode {
    :editing | :finished => ui.label(keys.hint, style: board.dim)
    :reading_help => ui.label("Press any key to go back.", style: board.dim)
    :confirming_quit => ui.text(
      "Not saved yet. w saves and quits, d discards and quits, Esc goes back.",
      style: Style { ..board.warning, reverse: true },
    )
  }
}

// Returns whether the event was taken.
fn handle(
  edit screen: Screen,
  event: tui.Event,
  save: fn(App, Warning?) fails Problem,
  is_on_disk: fn(App) -> Bool,
) -> Bool {
  // A warning is overruled only by a key that came after a second with the screen up to date.
  claim before try_to_save(_, warned, _) {
    warned is none or (last overruling.take_time_on_screen returned time and time >= 1s)
  }

  command = keys.command_for(screen.mode, event)
  outcome = overruling.at_key(edit screen.warning, is_save: command is some(:save))
  var overruled: Warning? = none
  match outcome {
    :no_warning => {}
    :dismissed => screen.app.notice = ""
    :too_soon => return true
    :overruled(warning) => overruled = warning
  }

  job = command else return false
  screen.app.notice = ""
  match job {
    :move(motion) => screen.app.move(motion)
    :change(change) => apply_unless_stopped(edit screen.app, change)
    :undo => screen.app.undo()
    :redo => screen.app.redo()
    :save => try_to_save(edit screen, overruled, save)
    :help => screen.mode = :reading_help
    :quit => quit_or_ask(edit screen, is_on_disk)
    :discard => screen.mode = :finished
    :go_back => screen.mode = :editing
    :no_job => {}
  }

  if screen.mode is :finished { ui.quit() }
  true
}

// An edit may take longer than a signal allows. So it's made on a copy, which a signal drops.
fn apply_unless_stopped(edit app: App, change: Edit) {
  edited = cores.compute(() => {
    var draft = copy app
    draft.apply(change)
    draft
  })

  if edited is some(finished) { app = finished }
}

// If something else has changed the files, this session may have the only copy of her work.
fn quit_or_ask(edit screen: Screen, is_on_disk: fn(App) -> Bool) {
  if screen.app.is_saved() and not is_on_disk(screen.app) {
    screen.app.mark_unsaved()
    screen.app.notice = "Something else has changed or removed the saved files."
  }

  screen.mode = if screen.app.is_saved() { :finished } else { :confirming_quit }
}

fn try_to_save(edit screen: Screen, overruled: Warning?, save: fn(App, Warning?) fails Problem) {
  edit app = screen.app
  save(app, overruled) catch problem {
    app.mark_unsaved()
    if problem is :would_lose_work(warning) {
      (screen.warning, app.notice) = (warning, warning.notice())
    } else {
      app.notice = "Not saved: {problem.message()}."
    }

    return
  }

  app.mark_saved()
  app.notice = "Saved {app.layout.cards.size.with_noun("card", "cards")}."
  if screen.mode is :confirming_quit { screen.mode = :finished }
}

// On a short screen, the cards need all of the room. On others the row of flags is kept even if
// it's blank, so that the cards don't jump.
fn work_area(app: App, margin: Margin) {
  ui.with_size((columns, rows) => {
    has_room = rows >= 3 * strip.height
    ui.canvas((edit frame) => board.draw(edit frame, app, margin))
    summary = board.flag_summary(app, columns)
    if has_room or not summary.is_empty() { ui.text(summary, style: board.warning) }
    if has_room {
      ui.canvas(height: :fixed(strip.height), (edit frame) => strip.draw(edit frame, app))
    }
  })
}

fn title_bar(app: App) {
  style = app.timeline.style
  card = app.layout.value.find_card(app.cursor) + 1
  ui.row(style: Style { reverse: true }, () => {
    ui.label(" Card {card} of {app.layout.cards.size} · {app.flagged.size} flagged")
    if not app.is_saved() { ui.label(" · unsaved") }
    ui.spacer()
    ui.label("{style.rate} fps · {style.line_width} wide · {style.reading_speed} cps ")
  })
}
