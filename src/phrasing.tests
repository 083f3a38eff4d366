import ./samples { layout_of, transcript_of }

// Judges the break at the script's |.
fn judge(script: Str) -> Break {
  break_before(transcript_of(script).words, layout_of(script).cards[0].end())
}

test "speakers, punctuation and long pauses make good breaks" {
  expect judge("give me the | Bob: no") == :turn
  expect judge(each("Go home. | Now.", "“What for?” | Now.", "It was I. | Yes.")) == :sentence
  expect judge("If you want to, | go.") == :clause
  expect judge("give me the | +1000 thing") == :pause
}

test "a break is better before a phrase than inside it" {
  expect judge(each("we walked home | with the dog", "do come in | and sit down")) == :phrase
  expect judge("the big red | +300 dog barked") == :phrase
  expect judge(each("the big red | dog barked", "a big cup | of hot tea")) == :plain
}

test "a word that leans on the next shouldn't end a line" {
  last = each("the", "“The", "to", "and", "we’ll", "Dr.")
  expect judge("all was well {last} | one two three") == :dangling
}

test "one word shouldn't be parted from its sentence" {
  expect judge("It rained. Nobody | came to see us.") == :stranded
  expect judge("so then Bob: nobody | came to see us") == :stranded
  expect judge(each("We all went | home. It rained.", "we all went | home")) == :stranded
}

// Judges the breaks before the word, after it and after the next.
fn breaks_around(word: Str) -> List<Break> {
  words = transcript_of("we flew out {word} Louis last night").words
  [3, 4, 5].map(at => break_before(words, at))
}

test "St., Mt. and initials count as Dr. does, and any other full stop ends a sentence" {
  initials = ["A.", "I.", "Z."]
  pairs = initials.flat_map(first => initials.map(second => first + second))
  like_doctor = pairs + ["A.", "Z.", "St.", "Mt.", "ST.", "mt."]

  letters = ["", "A", "I", "Z", "k", "É", "1", "."]
  word = if each(true, false) {
    List.filled_by(3, _ => letters[each(0..letters.size)]).join("") + "."
  } else {
    each("St.", "Mt.", "ST.", "mt.", "1st.", "East.")
  }

  model = if like_doctor.has(word) { "Dr." } else { "end." }
  (opening, closing) = each(("", ""), ("“", ""), ("(", ")"))
  expect breaks_around("{opening}{word}{closing}") == breaks_around(model)
}

test "initials may be many, but each needs its full stop" {
  expect judge("we joined the U.S.S.R. | Navy last week") == :dangling
  expect judge("we flew out {each("U.S", "K", "St")} | Louis last night") == :plain
  expect judge("we flew to the U.S., | and then home") == :clause
}
