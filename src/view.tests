// A Session runs the view with no terminal.
import unicode
import ./cuts
import ./flags
import ./house_style { HouseStyle }
import ./samples { app_of, grouping_of, layout_of, with_names }
import ./timeline { Timeline }
import ./transcript

const right = "\x1b[C"
const end = "\x1b[F"

fn frame_after(edit app: App, typed: Str, size: (Int, Int) = (80, 24)) -> tui.Frame {
  var session = ui.Session.new(size)
  session.send_keys(typed)
  var screen = Screen.new(app)
  frame = session.render((edit provider) => with ui.View = edit provider {
    show(edit screen, (_, _) => {}, _ => true)
  })

  app = screen.app
  frame
}

fn rows_of(frame: tui.Frame) -> List<Text> { frame.text().lines().map(row => Text(row.trim_end())) }

test "cards are shown with their times, speakers, cuts and flags" {
  var app = app_of("Give me the / red one. | Now? / Bob: Yes. * | Unquestionably! | Go.", "1.8 3")
  expect rows_of(frame_after(edit app, ""))[1..11].join("\n") == """
    ▌ #1         00:00:01:00 → 00:00:02:23  1.9s 10.4 cps
    ▌ Ann        Give me▼the                          ┊ splits a phrase
    ▌ Ann        red one.                             ┊
                 ▼ cut at 00:00:03:00
      #2 lock    00:00:03:00 → 00:00:03:18  0.7s 12.5 cps too brief
      Ann        - Now?                               ┊
      Bob        - Yes.                               ┊
      #3         00:00:03:20 → 00:00:04:03  0.3s 46.9 cps hurried, too brief
      Bob        Unquestionably!                      ┊
      #4         00:00:04:05 → 00:00:05:03  0.9s  3.3 cps
    """
  expect frame_after(edit app, "n").text().contains("Card 2 of 4 · 3 flagged")
}

test "a star follows each set time, and the flags go by the real times" {
  var app = app_of("Go to bed. | in=43 Not just yet. out=80 | Yes, now. out=100")
  rows = rows_of(frame_after(edit app, ""))
  expect [rows[1], rows[3], rows[5]].join("\n") == """
    ▌ #1         00:00:01:00 → 00:00:01:16  0.6s 15.6 cps too brief, ends early
      #2         00:00:01:18* → 00:00:03:05*  1.5s  8.8 cps
      #3         00:00:03:10 → 00:00:04:00*  0.6s 15.0 cps too brief
    """
  expect app.flagged.value == [0, 6]
}

test "a cut is marked once, wherever set times put it" {
  // The words are at frames 25, 35, 45 and 55, and the cut is on the third.
  (script, marked) = each(
    ("a b | c d", "▼ cut at 00:00:01:20"),
    ("a b | in=40 c d", " ▼c d "),
    ("a b | in=47 c d", "▼ cut at 00:00:01:20"),
    ("a b out=48 | in=50 c d", " a b▼ "),
    ("a | b out=46 | in=56 c d", " b▼ "),
    ("a out=46 | in=50 b c d", " a▼ "),
    ("a b out=30 | in=60 c d", "▼ cut at 00:00:01:20"),
  )
  var app = app_of(script, "1.8")
  cards = frame_after(edit app, "").text().cut_text("────").0
  expect cards.contains(marked) and cards.count("▼") == 1
}

test "a line with two speakers has a dash for each, as its subtitle does" {
  var app = app_of("Who's there? Bob: Me.", "1.8")
  expect rows_of(frame_after(edit app, ""))[2]
    == "▌ Ann        - Who's there?▼- Me.                 ┊ two speakers"
}

test "a label is part of its line, with the whole name" {
  var app = app_of("SPEAKER_00: Who's there? 東京: Me. / Only me.", "1.8", with_names)
  expect rows_of(frame_after(edit app, ""))[2..4].join("\n") == """
    ▌ SPEA…R_00  SPEAKER_00: Who's there?▼東京: Me.   ┊ two speakers
    ▌ 東京       Only me.                             ┊
    """
}

test "the cursor is on a word and in sight, however long the label" {
  name = "N".repeat(each(3, 200))
  var app = app_of("{name}: first {name}2: second", style: with_names)
  for (keys, word) in [("", "first"), (right, "second")] {
    highlighted = ui.highlighted_text(frame_after(edit app, keys))
    expect highlighted.contains(word) and not highlighted.contains("N")
  }
}

// Returns what the screen calls each of these speakers, who get a line each.
fn shown_names(names: [Str]) -> List<Text> {
  var app = app_of(names.map(name => "{name}: Yes.").join(" / "))
  rows = rows_of(frame_after(edit app, ""))[2..2 + names.size]
  rows.map(row => Text(row.trim_prefix("▌").cut_text("Yes.").0.trim_chars(ascii_set(" -"))))
}

test "speakers who are numbered, as speech recognizers do it, can be told apart" {
  shown = shown_names(["SPEAKER_00", "SPEAKER_01"])
  expect shown[0].ends_with("00") and shown[1].ends_with("01")
}

table NamePart | text: Str {
  role         | "Officer"
  one          | "1"
  two          | "2"
  remark       | "(radio)"
  wide         | "警察官"
}

test "two speakers look alike only if they're the same" (parts: [[NamePart; 3]; 6]) {
  names = parts.map(name => name.map(part => part.text).join(""))
  shown = shown_names(names.map(name => name[..]))
  for i, name in names {
    expect shown.find(shown[i]) == names.find(name)
    expect unicode.display_width(name) > 9 or shown[i] == name
    expect unicode.display_width(shown[i]) <= 9
  }
}

test "the cursor is in sight, however long the list or the line" {
  var app = app_of("first second {each("so it goes | ", "so / ", "so ").repeat(200)} last")
  expect ui.highlighted_text(frame_after(edit app, right)).contains("second")
  expect ui.highlighted_text(frame_after(edit app, end)).contains("last")
}

test "each editing key does its job" {
  (typed, expected) = each(
    ("[", "a / b c d e | f / g | h"),
    ("\x1b[B[", "a / b c | d e f g | h"),
    ("\x1b[B\{", "a / b c d e f / g | h"),
    ("]", "a / b c | d / e f g | h"),
    ("\{", "a / b c d e | f / g | h"),
    ("}", "a / b c | d | e f / g h"),
    ("\r", "a / b c | d / e f / g | h"),
    ("s", "a / b c | d | e f / g | h"),
    ("j", "a / b c | d e f / g / h"),
    ("l", "a / b c | d e f / g * | h"),
    ("r", "a b c d e f g h"),
    (",", "a / b c | in=54 d e f / g | h"),
    (".", "a / b c | in=56 d e f / g | h"),
    ("<", "a / b c | d e f / g out=92 | h"),
    ("<<<>", "a / b c | d e f / g out=91 | h"),
    (",.", "a / b c | in=55 d e f / g | h"),
    (",<x", "a / b c | d e f / g | h"),
    ("su", "a / b c | d e f / g | h"),
    ("suy", "a / b c | d | e f / g | h"),
  )
  var app = app_of("a / b c | d e f / g | h")
  _ = frame_after(edit app, "{right.repeat(4)}{typed}")
  expect grouping_of(app) == expected
}

test "each moving key does its job" {
  (typed, word) = each(
    ("\x1b[D", "five"),
    (right, "seven"),
    ("\x1b[A", "Three"),
    ("\x1b[B", "Never."),
    ("\x1b[5~", "No."),
    ("\x1b[6~", "Never."),
    ("\x1b[H", "Go"),
    (end, "now."),
    ("p", "No."),
    ("n", "Never."),
    ("x", "six"),
  )
  var app = app_of("Go to bed. | No. | Three four, / five six seven eight. | Never. | Go on now.")
  _ = frame_after(edit app, "{right.repeat(7)}{typed}")
  expect app.timeline.transcript.words[app.cursor].text == word and not app.was_edited()
}

test "the strip of time is shown, unless the cards need the room" {
  var app = app_of("Go to bed.")
  expect frame_after(edit app, "").text().contains("speech")
  expect not frame_after(edit app, "", (80, 10)).text().contains("speech")
}

test "a refusal is shown until the next key" {
  var app = app_of("Go to * | bed.")
  expect frame_after(edit app, "j").text().contains("That would change a locked card.")
  expect not frame_after(edit app, right).text().contains("That would")
}

test "a key that would break a limit changes nothing, and says why" {
  (script, typed, reason) = each(
    ("+1000 in=25 a", ",", "within 1 s of its first word's start"),
    ("+1000 in=75 a", ".", "within 1 s of its first word's start"),
    ("+-600 in=0 a", ",", "at frame 0 or later"),
    ("+359998000 a out=8999999", ">", "under 100 hours"),
    ("+359998400 in=8999999 a", ".", "under 100 hours"),
    ("a | b", ">", "two frames before the next card"),
    ("a out=33 | b", "{right},", "two frames before the next card"),
    ("a out=38 | in=40 b", "{right}x", "two frames before the next card"),
    ("a out=26", each("<", "."), "up for at least a frame"),
    ("in=34 a | b", each(".", "{right},"), "can't overlap"),
    ("in=10 a | in=20 b", "x", "can't overlap"),
    ("in=20 a out=50 *", each(",", ".", "<", ">", "x", "b"), "would change a locked card."),
    ("a * | in=33 b", "{right}{each(",", ".", "x")}", "a locked card's times"),
  )
  var app = app_of(script)
  expect frame_after(edit app, typed).text().contains(reason) and not app.was_edited()
}

test "the in after a locked card can move, so long as that card's out doesn't" {
  var app = app_of(each("a * | +5000 b", "a out=30 * | b"))
  before = app.times_of(1).start
  _ = frame_after(edit app, "{right},,")
  expect app.times_of(1).start == before - 2
}

test "the help fits the screen, and the key that closes it does nothing else" {
  var app = app_of("Go to | bed.")
  shown = frame_after(edit app, "?").text()
  expect keys.help.lines().all(line => shown.contains(line))
  expect [",  .", "<  >", "│ x ", "│ b "].all(key => shown.contains(key))
  expect frame_after(edit app, "?j").text().contains("Go to") and grouping_of(app) == "Go to | bed."
}

type Columns = Int where 0 <= it <= 100
type Rows = Int where 0 <= it <= 30

test "any keys can be typed on a screen of any size" (choices: List<u8>, size: (Columns, Rows)) {
  all_keys: List<Str> = [
    "\x1b[A",
    "\x1b[B",
    right,
    "\x1b[D",
    "\x1b[5~",
    "\x1b[6~",
    "\x1b[H",
    end,
    "n",
    "p",
    "[",
    "]",
    "\{",
    "}",
    "\r",
    "s",
    "j",
    "l",
    "r",
    ",",
    ".",
    "<",
    ">",
    "x",
    "b",
    "u",
    "y",
    "w",
    "?",
    "q",
  ]
  script = "Go to / bed. | Bob: 東京, {"x".repeat(90)} | +-400 not * | Ann: Yes, / +9000 right now."
  style = HouseStyle { names_speakers: each(false, true) }
  var app = app_of(script, "0 1.5 2.3 3.5 3.6 8 9 99", style)
  typed = choices.map(choice => all_keys[Int(choice) % all_keys.size]).join("")
  _ = frame_after(edit app, typed, (size.0, size.1))
  expect grouping_of(app).words().filter(word => not "/|*".contains(word) and not word.has('='))
    == app.timeline.transcript.words.map(word => word.text[..])
}

test "a screen may be too short for any card" {
  var app = app_of("Go to bed.")
  _ = frame_after(edit app, "l", each((0, 0), (80, 2)))
  expect grouping_of(app) == "Go to bed. *"
}

test "three flags of a card can be read at 80 columns" {
  words = transcript.parse("""
    start,end,speaker,word
    1.00,1.30,Ann,Absolutely
    1.30,1.60,Ann,not.
    1.72,2.20,Bob,Why?
    """)
  style = HouseStyle {}
  timeline = Timeline.new(words, cuts.parse("1.40", style.rate), style)
  var app = App.new(timeline, layout_of("Absolutely not. | Why?"))
  shown = frame_after(edit app, "").text()
  expect ["hurried", "too brief", "near a cut"].all(flag => shown.contains(flag))
  expect shown.contains("cps hurried, too brief, …")
}

table Piece     | text: Str {
  word          | "boat"
  leaning_word  | "the"
  sentence_end  | "home."
  wide_words    | "unquestionably extraordinary circumstances"
  other_speaker | "Bob: no Ann: yes"
  quick_word    | "+-400 quickly"
  pause         | "+7000 well"
  line          | "/ so"
  many_lines    | "/ a, / b, / c, / d, / e, / f, / g, / h, / i, / j, / k, / l,"
}

test "every flag of the cursor's card is on an 80 by 24 screen" (pieces: List<Piece>, cursor: u8) {
  var app = app_of("So {pieces.map(piece => piece.text).join(" ")}", each("", "1.3"))
  for _ in 0..Int(cursor) % app.layout.word_count { app.move(:next_word) }
  shown = frame_after(edit app, "").text()
  (timeline, card) = (app.timeline.value, app.layout.cards[0])
  for flag in flags.of_card(timeline, card, app.times_of(0)) { expect shown.contains(flag.wording) }
  for line in card.lines() {
    for flag in flags.of_line(timeline, card, line) { expect shown.contains(flag.wording()) }
  }
}
