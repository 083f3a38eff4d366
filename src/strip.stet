// Draws the seconds around the cursor from left to right, so that the captioner can see how the
// cards sit against the speech and the cuts.
import extra/tui { Style }
import ./app { App }
import ./board
import ./timecode { Frame, Rate }
import ./timing
import ./transcript { Word }

pub const height = 4

const heading_width = 8
const columns_per_second = 5

// `left` is the column, counted from the start of the picture, at which the strip begins.
data Scale { rate: Rate, left: Int, width: Int }

// Seconds are those of the timecode, so that the ruler agrees with the cards' headings.
fn column_of(rate: Rate, frame: Frame) -> Int { frame * columns_per_second / rate.nominal }

fn Scale.x(self, frame: Frame) -> Int { column_of(@rate, frame) - @left }

fn Scale.frame_at(self, x: Int) -> Int {
  ((@left + x) * @rate.nominal).ceil_div(columns_per_second)
}

pub fn draw(edit frame: tui.Frame, app: App) {
  rate = app.timeline.style.rate
  width = max(frame.columns - heading_width, 0)
  left = max(column_of(rate, app.timeline.entries[app.cursor]) - width / 2, 0)
  scale = Scale { rate, left, width }

  var tracks = tui.Frame.new((width, height))
  draw_ruler(edit tracks, scale)
  for cut in app.timeline.cuts.between(scale.frame_at(0), scale.frame_at(width)) {
    tracks.put(scale.x(cut), 1, board.cut_mark, board.cut_style)
  }

  draw_cards(edit tracks, scale, app)
  draw_speech(edit tracks, scale, app)

  for y, heading in ["────────", "  cuts", "  cards", "  speech"] {
    frame.put(0, y, heading, board.dim)
  }

  frame.put_frame(heading_width, 0, tracks)
}

fn draw_ruler(edit tracks: tui.Frame, scale: Scale) {
  tracks.put(0, 0, "─".repeat(scale.width), board.dim)
  for x in 0..scale.width {
    column = scale.left + x
    if column % (5 * columns_per_second) == 0 {
      tracks.put(x, 0, "┬{timecode.clock_time(column / columns_per_second)}", board.dim)
    }
  }
}

fn draw_cards(edit tracks: tui.Frame, scale: Scale, app: App) {
  timeline = app.timeline.value
  cards = app.layout.cards

  // Of the cards that come before the strip begins, only the last can reach into it.
  earlier = cards.partition_point(card => scale.x(timing.in_of(timeline, card)) < 0)
  for index in max(earlier - 1, 0)..cards.size {
    card = cards[index]
    times = timing.of(timeline, app.layout.value, index)
    x = scale.x(times.start)
    if x >= scale.width { break }

    style = if card.span().has(app.cursor) {
      board.current_style
    } else if app.flagged.value.has(card.first()) {
      board.warning
    } else if card.is_locked {
      board.locked_style
    } else {
      Style {}
    }

    // The last column is left blank, to part the card from the next.
    length = max(scale.x(times.end) - x - 1, 1)
    number = "{index + 1}"
    bar = if number.size <= length { number } else { "" }
    tracks.put(x, 2, bar.pad_end(length), Style { ..style, reverse: true })
  }
}

fn draw_speech(edit tracks: tui.Frame, scale: Scale, app: App) {
  words = app.timeline.transcript.words
  end = words.partition_point(word => scale.x(scale.rate.frames(word.start)) < scale.width)
  for word in words[..end] { draw_word(edit tracks, scale, word, "▄", board.dim) }
  draw_word(edit tracks, scale, words[app.cursor], "█", board.current_style)
}

fn draw_word(edit tracks: tui.Frame, scale: Scale, word: Word, mark: Str, style: Style) {
  start = scale.x(scale.rate.frames(word.start))
  end = max(scale.x(scale.rate.frames(word.end)), start + 1)
  for x in max(start, 0)..min(end, scale.width) { tracks.put(x, 3, mark, style) }
}
