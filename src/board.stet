// Draws the list of cards, scrolled so that the cursor's line is in the middle.
import extra/tui { Style }
import ./app { App }
import ./dialogue
import ./flags
import ./layout { Card, Span }
import ./margin { Margin, name_width }
import ./timecode { Frame }
import ./timeline { Timeline, Times }
import ./timing
import ./transcript { Word }

pub const dim = Style { dim: true }
pub const warning = Style { color: :yellow, bold: true }
pub const cut_style = Style { color: :magenta, bold: true }
pub const locked_style = Style { color: :green }
pub const current_style = Style { color: :cyan, bold: true }

const margin_column = 2
const text_column = margin_column + name_width + 2
pub const cut_mark = "▼"

// Cards and lines are given by their indexes. `cuts` are those between two frames that no card
// covers. A `label` stands above its line.
type Row =
  | heading(card: Size)
  | label(card: Size, line: Size)
  | line(card: Size, line: Size)
  | cuts(low: Int, high: Int)

pub fn draw(edit frame: tui.Frame, app: App, margin: Margin) {
  layout = app.layout.value
  current = layout.find_card(app.cursor)

  // Every card takes at least two rows, so these are enough to fill the frame.
  var rows = List<Row>()
  for index in max(current - frame.rows, 0)..min(current + frame.rows + 1, layout.cards.size) {
    add_rows(edit rows, app, index)
  }

  cursor_row = rows.find(:line(current, layout.cards[current].find_line(app.cursor)))
    else panic("the cursor's card is among the rows")
  top = max(min(cursor_row - frame.rows / 2, rows.size - frame.rows), 0)
  for y, row in rows[top..].first_items(frame.rows) {
    match row {
      :heading(card) => draw_heading(edit frame, y, app, card)
      :label(card, line) =>
        draw_label(edit frame, y, app.timeline.value, layout.cards[card].line(line), margin)
      :line(card, line) => draw_line(edit frame, y, app, card, line, margin)
      :cuts(low, high) => draw_cuts(edit frame, y, app.timeline.value, low, high)
    }

    if row is :heading(card) | :label(card, _) | :line(card, _) and card == current {
      frame.put(0, y, "▌", current_style)
    }
  }
}

fn add_rows(edit rows: List<Row>, app: App, index: Size) {
  timeline = app.timeline.value
  cards = app.layout.cards
  gap_start = if index > 0 { app.times_of(index - 1).end } else { 0 }
  gap_end = timing.in_of(timeline, cards[index])
  if not timeline.cuts.between(gap_start, gap_end).is_empty() {
    rows.push(:cuts(gap_start, gap_end))
  }

  rows.push(:heading(index))
  for line in 0..cards[index].line_count() {
    if dialogue.has_label_above(timeline, cards[index].line(line)) {
      rows.push(:label(index, line))
    }

    rows.push(:line(index, line))
  }
}

fn draw_cuts(edit frame: tui.Frame, y: Int, timeline: Timeline, low: Int, high: Int) {
  cuts = timeline.cuts.between(low, high)
  last = timeline.style.rate.timecode(cuts[cuts.size - 1])
  subject = if cuts.size == 1 { "cut" } else { "{cuts.size} cuts, the last" }
  frame.put(text_column, y, "{cut_mark} {subject} at {last}", Style { ..cut_style, bold: false })
}

fn draw_heading(edit frame: tui.Frame, y: Int, app: App, index: Size) {
  (timeline, card, times) = (app.timeline.value, app.layout.cards[index], app.times_of(index))
  rate = timeline.style.rate
  seconds = F64(rate.millis(times.length())) / 1000.0
  speed = F64(timeline.transcript.width(card.span())) / seconds
  frame.put(margin_column, y, "#{index + 1}", dim)
  if card.is_locked { frame.append(" lock", locked_style) }
  figures = "{rate.timecode(times.start)}{set_mark(card.set_in)}"
    + " → {rate.timecode(times.end)}{set_mark(card.set_out)}"
    + " {seconds.to_fixed(1).pad_start(4)}s {speed.to_fixed(1).pad_start(4)} cps "
  frame.put(text_column, y, figures, dim)
  put_flags(edit frame, text_column + figures.char_count(), y, card_flag_wordings(app, index))
}

fn set_mark(set_time: Frame?) -> Str {
  if set_time is none { "" } else { "*" }
}

fn card_flag_wordings(app: App, index: Size) -> List<Text> {
  found = flags.of_card(app.timeline.value, app.layout.cards[index], app.times_of(index))
  found.map(flag => Text(flag.wording))
}

fn line_flag_wordings(timeline: Timeline, card: Card, line: Span) -> List<Text> {
  flags.of_line(timeline, card, line).map(flag => Text(flag.wording()))
}

// An ellipsis stands for the flags that don't fit whole.
fn put_flags(edit frame: tui.Frame, x: Int, y: Int, take wordings: List<Text>) {
  var text = wordings.join(", ")
  while x + text.char_count() > frame.columns and wordings.pop() is not none {
    text = wordings.map(wording => "{wording}, ").join("") + "…"
  }

  frame.put(x, y, text, warning)
}

// Lists every flag of the cursor's card, since the board may not have room for them. The lines'
// flags get a row of their own if they need one.
pub fn flag_summary(app: App, columns: Int) -> Text {
  index = app.layout.value.find_card(app.cursor)
  (timeline, card) = (app.timeline.value, app.layout.cards[index])
  of_lines = Set.of(card.lines().flat_map(line => line_flag_wordings(timeline, card, line))).keys()
  parts =
    [card_flag_wordings(app, index).join(", "), of_lines.join(", ")].filter(part => part != "")
  if parts.is_empty() { return "" }
  on_one_row = "This card: {parts.join(", ")}"
  if on_one_row.size <= columns { on_one_row } else { "This card: {parts.join(",\n")}" }
}

// `left` is where the line's text begins.
fn put_speaker(edit frame: tui.Frame, left: Int, y: Int, word: Word, margin: Margin) {
  speaker = margin.short_name(word.speaker)
  frame.put(left - text_column + margin_column, y, speaker, Style { color: :blue })
}

// The rule marks the right edge of a line that's as wide as it may be.
fn put_rule(edit frame: tui.Frame, left: Int, y: Int, limit: Int) {
  if limit < frame.columns { frame.put(left + limit, y, "┊", dim) }
}

fn draw_label(edit frame: tui.Frame, y: Int, timeline: Timeline, line: Span, margin: Margin) {
  word = timeline.transcript.words[line.first]
  put_speaker(edit frame, text_column, y, word, margin)
  frame.put(text_column, y, dialogue.label_line(word), Style {})
  put_rule(edit frame, text_column, y, timeline.style.line_width)
}

fn draw_line(
  edit frame: tui.Frame,
  y: Int,
  app: App,
  card_index: Size,
  line_index: Size,
  margin: Margin,
) {
  (timeline, card) = (app.timeline.value, app.layout.cards[card_index])
  (line, limit) = (card.line(line_index), timeline.style.line_width)
  left = scrolled_left(app, card, line, frame.columns)
  put_speaker(edit frame, left, y, timeline.transcript.words[line.first], margin)

  gaps = put_words(edit frame, left, y, app, card, line)
  width = gaps[gaps.size - 1]
  if width <= limit { put_rule(edit frame, left, y, limit) }

  // A cut's mark goes over the rule, if they meet.
  for gap in gaps_with_cuts(app, card_index, line) {
    frame.put(left + gaps[gap], y, cut_mark, cut_style)
  }

  put_line_flags(edit frame, left, y, width, limit, line_flag_wordings(timeline, card, line))
}

// Returns where the line's text begins. One that runs off the screen slides left, to keep the
// cursor in sight.
fn scrolled_left(app: App, card: Card, line: Span, columns: Int) -> Int {
  if not line.has(app.cursor) { return text_column }
  through_cursor = Span { first: line.first, end: app.cursor + 1 }
  min(text_column, columns - dialogue.shown_width(app.timeline.value, card.span(), through_cursor))
}

// Draws each word with its dash or label. Returns the line's gaps, counted from `left`: the blank
// column before each word, and then the one after the last.
fn put_words(
  edit frame: tui.Frame,
  left: Int,
  y: Int,
  app: App,
  card: Card,
  line: Span,
) -> List<Int> {
  timeline = app.timeline.value
  var gaps: List<Int> = [-1], start = 0
  for at in line.first..line.end {
    word = timeline.transcript.words[at]
    mark = dialogue.mark_before(timeline, card.span(), line, at)
    end = start + mark.width(word) + word.width
    color = word_color(is_past_rule: end > timeline.style.line_width, is_locked: card.is_locked)
    frame.put(left + start, y, mark.text(word), Style {})
    frame.put(left + end - word.width, y, word.text, Style { color, reverse: at == app.cursor })
    gaps.push(end)
    start = end + 1
  }

  gaps
}

table word_color(is_past_rule: Bool, is_locked: Bool) -> tui.Color {
  true  | _     => :red
  false | true  => :green
  false | false => :usual
}

// The flags go past the rule, or nearer the words if the screen has no room there.
fn put_line_flags(
  edit frame: tui.Frame,
  left: Int,
  y: Int,
  width: Int,
  limit: Int,
  take wordings: List<Text>,
) {
  room = frame.columns - left - wordings.join(", ").size - 2
  put_flags(edit frame, left + max(width, min(limit, room)) + 2, y, wordings)
}

// Returns the indexes of those of the line's gaps in which the picture cuts.
fn gaps_with_cuts(app: App, card_index: Size, line: Span) -> List<Int> {
  (card, times) = (app.layout.cards[card_index], app.times_of(card_index))

  // A cut between two lines of a card is marked on the second.
  last = if line.end == card.end() { line.end } else { line.end - 1 }
  var found = List<Int>()
  for word in line.first..=last {
    if has_cut_before(app.timeline.value, card, word, times) { found.push(word - line.first) }
  }

  found
}

// Returns whether the picture cuts between this word and the one before, while the card is up. Set
// times may have it up before its first word, or into the next card's.
fn has_cut_before(timeline: Timeline, card: Card, word: Size, times: Times) -> Bool {
  after = if word == card.first() { times.start } else { timeline.entries[word - 1] }
  until = if word == card.end() { times.end } else { timeline.entries[word] }
  not timeline.cuts.between(max(after, times.start) + 1, min(until, times.end - 1)).is_empty()
}
