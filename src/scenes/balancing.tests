// Balancing, as she sees it. balance.tests compares its answers with trying every move.
import csv
import server/scenarios { HostProcess }
import ./captioner {
  leave, on_card, open_editor, press, screen, shown_times, type_keys, wait_out_warning,
}
import ./machine { text_of, with_harbor, with_subtitles }
import ./quick_answer { three_times, with_quick_answer }

// Saves the first grouping, and opens it again at a reading speed that hurries cards 5, 6 and 7.
fn open_hurried_harbor() -> HostProcess {
  leave(open_editor(with_subtitles), "wq")
  program = open_editor("{with_subtitles} --cps 16")
  type_keys(program, on_card(6))
  expect screen(program).contains("3 flagged") and screen(program).count("cps hurried") == 3
  program
}

// Saves past any warning, and returns each card's frames and set times.
fn saved_times(program: HostProcess) -> List<Text> {
  type_keys(program, "w")
  wait_out_warning()
  press(program, "w", "Saved 14 cards.")
  rows = csv.rows(text_of("list.csv"), ',')[1..].chunks_by(row => row[0]).map(rows => rows[0])
  rows.map(row => "{row[3]}-{row[4]} {row[8..].join(" ")}".trim_end())
}

test "balancing mends one of three hurried cards, as one step" with scenarios {
  with_harbor(() => {
    program = open_hurried_harbor()
    var expected = saved_times(program)

    // To mend card 6 too, card 5 would have to go at frame 320, just as its last word starts.
    expected[4] = "295-325 11.800"
    press(program, "b", "1 card was mended, and 2 are still short.")
    expect saved_times(program) == expected
    press(program, "n", "Card 7 of 14 · 2 flagged")

    press(program, "b", "0 cards were mended, and 2 are still short.")
    expect saved_times(program) == expected
    press(program, "u", "3 flagged")
    expect screen(program).count("cps hurried") == 3 and shown_times(program, 5) == "297-325"
  })
}

test "balancing retimes no locked card, and shortens none that stays short" with scenarios {
  with_harbor(() => {
    program = open_hurried_harbor()
    (keys, card_5, short) = each(("l", "297-325", 2), (",", "296*-325", 3))
    type_keys(program, "{on_card(5)}{keys}{on_card(6)}")
    before = saved_times(program)
    press(program, "b", "0 cards were mended, and {short} are still short.")
    expect shown_times(program, 5) == card_5 and saved_times(program) == before
  })
}

test "balancing leaves a card short sooner than have another end early" with scenarios {
  (last_start, times, short) = each(
    ("2.76", "25-73 75-87 89-113", "1 is still short."),
    ("2.56", "25-65 67*-87 89-113", "0 are still short."),
  )
  with_quick_answer(last_start, program => {
    press(program, "b", short)
    expect three_times(program) == times
  })
}
