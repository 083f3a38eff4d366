import extra/term_ui as ui
import ./samples { app_of }

fn drawn(app: App) -> tui.Frame {
  var frame = tui.Frame.new((48, height))
  draw(edit frame, app)
  frame
}

fn text_of(frame: tui.Frame) -> Text {
  frame.text().lines().map(row => Text(row.trim_end())).join("\n")
}

test "cuts, cards and speech line up under the ruler" {
  expect text_of(drawn(app_of("Go to bed. | +2800 Not just yet.", "3 5"))) == """
    ────────┬00:00:00────────────────┬00:00:05──────
      cuts                 ▼         ▼
      cards      1                   2
      speech     ██▄▄▄▄              ▄▄▄▄▄▄
    """
}

test "a card's bar starts at its set in" {
  rows = text_of(drawn(app_of("in=0 Go to bed. out=120 | +2800 Not just yet."))).lines()
  expect rows[2] == "  cards 1                        2"
}

test "the strip follows the cursor" {
  var app = app_of("Go. | +3598600 Now.")
  app.move(:last_word)
  expect text_of(drawn(app)).contains("┬01:00:00") and ui.highlighted_text(drawn(app)).trim() == "2"
}
