// What a captioner does in a scene: she opens the editor, types, and reads the screen.
import tasks
import extra/tui
import server/scenarios { HostProcess, becomes_true, start_command }
import /src/timecode { Rate }

pub fn open_editor(options: Str = "", list: Str = "list.csv") -> HostProcess {
  program = start_command("words.csv {list} {options}", has_terminal: true)
  press(program, "", "q quit")
  program
}

pub const right = "\x1b[C"
const home = "\x1b[H"
const page_down = "\x1b[6~"

// Returns the keys that go to the start of this card.
pub fn on_card(number: Int) -> Text { home + page_down.repeat(number - 1) }

// Types the keys, and waits for the screen to show the text.
pub fn press(program: HostProcess, keys: Str, expected: Str) {
  program.type_text(keys)
  expect becomes_true(5s, () => screen(program).contains(expected))
}

// Types the keys, and lets the program deal with them.
pub fn type_keys(program: HostProcess, keys: Str) {
  program.type_text(keys)
  _ = tasks.sleep(500ms)
}

// Leaves any warning on the screen for long enough that a save overrules it. No other helper does.
// So a test that a save overwrites nothing needs this too, or it may pass just by being too quick.
pub fn wait_out_warning() { _ = tasks.sleep(1.5s) }

// Types the keys, which have to end the session cleanly.
pub fn leave(program: HostProcess, keys: Str) {
  program.type_text(keys)
  expect program.wait_for_exit(5s) == 0
}

// As when its window is closed, or the connection to it drops.
pub fn lose_terminal(program: HostProcess) {
  program.close_output()
  program.signal(:hup)
  expect program.wait_for_exit(10s) is not none
}

pub fn screen(program: HostProcess) -> Text {
  var pane = tui.Pane.new(80, 24, 0)
  _ = pane.push(program.terminal_output().bytes)
  pane.frame(0).text()
}

pub fn title(program: HostProcess) -> Text { screen(program).lines()[0] }

// Returns the rows between the strip of time and the keys' hint, as one line.
pub fn message(program: HostProcess) -> Text {
  rows = screen(program).cut_text("  speech").1 else panic("the strip is on the screen")
  rows.lines()[1..].filter(row => not row.contains("q quit")).join(" ").words().list().join(" ")
}

// Returns the times that the screen gives a card, in frames and with their stars, as in "226*-250".
pub fn shown_times(program: HostProcess, card: Int, fps: Str = "25") -> Text {
  rate = Rate.read(fps) else panic("it's a rate")
  heading = screen(program).cut_text(" #{card} ").1 else panic("card {card} is off the screen")
  times = heading.lines()[0].words().filter_map(word => {
    "{try rate.parse_timecode(word.trim_suffix("*"))}{if word.ends_with("*") { "*" } else { "" }}"
  })

  times.join("-")
}
