import ./samples { app_of }

fn word_after(script: Str, motions: [Motion]) -> Text {
  var app = app_of(script)
  for motion in motions { app.move(motion) }
  app.timeline.transcript.words[app.cursor].text
}

const poem = "Twinkle, twinkle, / a b c d e star, | how | wonderful"

test "the cursor moves by words and cards, and stops at the ends" {
  expect word_after(poem, [:next_word, :next_word]) == "a"
  expect word_after(poem, [:next_card, :next_card, :next_card]) == "wonderful"
  expect word_after(poem, [:last_word, :previous_card, :previous_word]) == "star,"
  expect word_after(poem, [each(:previous_word, :previous_line, :previous_card)]) == "Twinkle,"
  expect word_after(poem, [:last_word, each(:next_word, :next_line)]) == "wonderful"
}

test "the cursor keeps its column from line to line" {
  expect word_after(poem, [:next_word, :next_line]) == "e"
  expect word_after(poem, [:next_word, :next_line, :next_line]) == "how"
  expect word_after(poem, [:next_card, :previous_word, :previous_line]) == "twinkle,"
}

test "the cursor goes round the flagged cards" {
  script = "Go to bed. | No. | Go to bed. | Never. | Go to bed."
  expect word_after(script, [:next_flag]) == "No."
  expect word_after(script, [:next_flag, :next_flag, :next_flag]) == "No."
  expect word_after(script, [:previous_flag]) == "Never."
  expect word_after("Go to bed.", [:next_word, :next_flag]) == "to"
}
