// These tests run the real main on a simulated machine.
import extra/tui
import server/scenarios { HostProcess, becomes_true, run_command, start_command }

const words = """
  start,end,speaker,word
  1.0,1.4,Ann,Is
  1.4,1.8,Ann,anyone
  1.8,2.2,Ann,there?
  5.0,5.4,Bob,Only
  5.4,5.8,Bob,me.
  """

fn with_files(scene: fn()) {
  scenarios.run(main, autostart: false, files: [("words.csv", words)], scene)
}

fn screen(program: HostProcess) -> Text {
  var pane = tui.Pane.new(80, 24, 0)
  _ = pane.push(program.terminal_output().bytes)
  pane.frame(0).text()
}

// Types the keys, and waits for the screen to show the text.
fn press(program: HostProcess, keys: Str, expected: Str) {
  program.type_text(keys)
  expect becomes_true(5s, () => screen(program).contains(expected))
}

fn open_editor(arguments: Str) -> HostProcess {
  program = start_command(arguments, has_terminal: true)
  press(program, "", "anyone")
  program
}

test "it shows the transcript until q is pressed" with scenarios {
  with_files(() => {
    program = open_editor("words.csv")
    program.type_text("q")
    expect program.wait_for_exit(5s) == 0
  })
}

test "a mistake in the transcript is reported with its line" with scenarios {
  with_files(() => {
    scenarios.write_file("bad.csv", "{words}\n9,8,Bob,oops\n")
    result = run_command("bad.csv")
    expect result.exit_code == 1
    expect result.stderr == "regrouper: \"bad.csv\", line 7: this word ends before it starts\n"
  })
}

test "it says so if there's no terminal" with scenarios {
  with_files(() => {
    result = run_command("words.csv")
    expect result.exit_code == 1 and result.stderr.contains("can't use the terminal")
  })
}

test "a mistake in the cuts is reported with its line" with scenarios {
  with_files(() => {
    scenarios.write_file("cuts.txt", "4.8\n00:00:05:24\n")
    result = run_command("words.csv --cuts cuts.txt --fps 24")
    expect result.exit_code == 1 and result.stderr.contains("\"cuts.txt\", line 2: expected")
  })
}

test "an option that's out of range is refused" with scenarios {
  with_files(() => {
    expect run_command(
      "words.csv {each("--fps 0", "--fps 25.5", "--width 0", "--cps 0")}"
    ).exit_code == 2
  })
}
