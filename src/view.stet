// Puts the screen together, and passes keys on to the app.
import extra/term_ui as ui
import extra/tui { Style }
import ./app { App }
import ./board
import ./keys { Command }

// This runs several times for each key, so the state changes only inside a handler.
pub fn show(edit app: App) {
  ui.on_event(event => {
    :key(key, :plain) = event else return false
    obey(edit app, keys.command_for(key) else return false)
    true
  })

  title_bar(app)
  ui.canvas((edit frame) => board.draw(edit frame, app))
  ui.text(app.notice, style: board.warning)
  ui.label(keys.hint, style: board.dim)
}

fn obey(edit app: App, command: Command) {
  app.notice = ""
  match command {
    :move(motion) => app.move(motion)
    :change(change) => app.apply(change)
    :undo => app.undo()
    :redo => app.redo()
    :quit => ui.quit()
  }
}

fn title_bar(app: App) {
  style = app.timeline.style
  card = app.layout.value.find_card(app.cursor) + 1
  ui.row(style: Style { reverse: true }, () => {
    ui.label(" Card {card} of {app.layout.cards.size} · {app.flagged.size} flagged")
    ui.spacer()
    ui.label("{style.rate} fps · {style.line_width} wide · {style.reading_speed} cps ")
  })
}
