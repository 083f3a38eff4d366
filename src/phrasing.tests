import ./samples { layout_of, transcript_of }

// Judges the break at the script's |.
fn judge(script: Str) -> Break {
  break_before(transcript_of(script).words, layout_of(script).cards[0].end())
}

test "speakers, punctuation and long pauses make good breaks" {
  expect judge("give me the | Bob: no") == :turn
  expect judge(each("Go home. | Now.", "“What for?” | Now.", "It was I. | Yes.")) == :sentence
  expect judge("If you want to, | go.") == :clause
  expect judge("give me the | +1000 thing") == :pause
}

test "a break is better before a phrase than inside it" {
  expect judge(each("we walked home | with the dog", "do come in | and sit down")) == :phrase
  expect judge("the big red | +300 dog barked") == :phrase
  expect judge(each("the big red | dog barked", "a big cup | of hot tea")) == :plain
}

test "a word that leans on the next shouldn't end a line" {
  last = each("the", "“The", "to", "and", "we’ll", "Dr.")
  expect judge("all was well {last} | one two three") == :dangling
}

test "one word shouldn't be parted from its sentence" {
  expect judge("It rained. Nobody | came to see us.") == :stranded
  expect judge("so then Bob: nobody | came to see us") == :stranded
  expect judge(each("We all went | home. It rained.", "we all went | home")) == :stranded
}
