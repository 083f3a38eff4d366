// What the board shows of her files. view.tests has the rest, drawn with no terminal.
import server/scenarios
import ./captioner { leave, open_editor, screen, shown_times }
import ./machine { text_of, with_go_now }

test "the cuts between two cards share one row" with scenarios {
  with_go_now("Ann", "Ann", () => {
    scenarios.write_file("cuts.txt", "4\n6\n")
    program = open_editor("--cuts cuts.txt")
    expect shown_times(program, 1) == "25-48" and shown_times(program, 2) == "225-248"
    shown = screen(program)
    rows = shown.lines()
    expect rows[2].contains("Go.") and rows[4].contains("#2")
    expect rows[3].trim() == "▼ 2 cuts, the last at 00:00:06:00"
  })
}

test "names that would look alike in the margin get a number there, and are saved whole"
    with scenarios {
  with_go_now("Officer 1 (radio)", "Officer 2 (radio)", () => {
    program = open_editor()
    expect screen(program).contains("Offi…dio)  Go.")
      and screen(program).contains("Office…#2  Now.")
    leave(program, "wq")
    expect text_of("list.csv").contains(",Officer 1 (radio),Go.\n")
    expect text_of("list.csv").contains(",Officer 2 (radio),Now.\n")
  })
}
