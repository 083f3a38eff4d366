// What the screen shows, and what each key does.
import extra/term_ui as ui
import ./app { App }

pub fn show(edit app: App) {
  words = app.timeline.transcript.words
  ui.scroll_list("words", words.size, i => ui.label("{words[i].speaker}: {words[i].text}"))
  if ui.is_pressed(:char('q'), help: "quit") { ui.quit() }
  ui.key_help()
}
