// Short ways for tests to write transcripts and layouts.
import ./app { App }
import ./cuts
import ./house_style { HouseStyle }
import ./layout { Card, Layout }
import ./timeline { Timeline }
import ./transcript { Transcript }

// Turns a script such as "Ann: Hello +800 there. Bob: Hi." into a transcript's file. The first word
// is at 1 s, each takes 400 ms, and +800 is a pause of that many. A layout's marks are skipped.
pub fn transcript_file(script: Str) -> Text {
  var file = "start,end,speaker,word\n", speaker = "Ann", time = 1000
  for token in script.words() {
    if ["/", "|", "*"].has(token) or is_set_time(token) { continue }
    if token.strip_suffix(":") is some(name) {
      speaker = name
    } else if token.strip_prefix("+")?.to_int() is some(pause) {
      time += pause
    } else {
      quoted = token.replace("\"", "\"\"")
      file.add("{seconds(time)},{seconds(time + 400)},{speaker},\"{quoted}\"\n")
      time += 400
    }
  }

  file
}

fn is_set_time(token: Str) -> Bool { token.starts_with("in=") or token.starts_with("out=") }

// Returns the frame of a token such as "in=30", if there's one with this prefix.
fn set_time(card: Str, prefix: Str) -> Size? {
  Size.of(try card.words().filter_map(token => token.strip_prefix(prefix)?.to_int()).first())
}

pub fn seconds(millis: Int) -> Text { "{millis / 1000}.{(millis % 1000).zero_pad(3)}" }

pub fn transcript_of(script: Str) -> Transcript { transcript.parse(transcript_file(script)) }

// The style that `--names` gives.
pub const with_names = HouseStyle { names_speakers: true }

// `cut_times` are in seconds, with spaces between them.
pub fn timeline_of(
  script: Str,
  cut_times: Str = "",
  style: HouseStyle = HouseStyle {},
) -> Timeline {
  Timeline.new(transcript_of(script), cuts.parse(cut_times.replace(" ", "\n"), style.rate), style)
}

// Reads a layout such as "0 1 / 2 | 3 *", where / ends a line, | ends a card and * locks one.
// in=30 and out=50 set a card's times, in frames. Any other token is a word, apart from a script's
// speakers and pauses.
pub fn layout_of(picture: Str) -> Layout {
  var cards = List<Card>(), count: Size = 0
  for part in picture.split('|') {
    var bounds: List<Size> = [count]
    for token in part.words() {
      if token.ends_with(":") or token.starts_with("+") or is_set_time(token) { continue }
      if token == "/" { bounds.push(count) } else if token != "*" { count += 1 }
    }

    bounds.push(count)
    card = Card.new(bounds, is_locked: part.contains("*"))
    cards.push(card.with_times(set_time(part, "in="), set_time(part, "out=")))
  }

  Layout.new(cards, count)
}

// Writes a layout as `layout_of` reads it.
pub fn picture_of(layout: Layout, word: fn(Int) -> Text) -> Text {
  layout.cards
    .map(card => {
      lines = card.lines().map(line => {
        List.filled_by(line.end - line.first, i => word(line.first + i)).join(" ")
      })

      set_in = card.set_in.map(frame => "in={frame} ") else ""
      set_out = card.set_out.map(frame => " out={frame}") else ""
      set_in + lines.join(" / ") + set_out + if card.is_locked { " *" } else { "" }
    })
    .join(" | ")
}

// Starts a session on a script, grouped by its marks.
pub fn app_of(script: Str, cut_times: Str = "", style: HouseStyle = HouseStyle {}) -> App {
  App.new(timeline_of(script, cut_times, style), layout_of(script))
}

// Writes a session's layout with its words.
pub fn grouping_of(app: App) -> Text {
  picture_of(app.layout.value, word => app.timeline.transcript.words[word].text)
}
