import ./samples { transcript_of }

const header = "start,end,speaker,word\n"

test "columns are found by name, and others are ignored" {
  words = parse("\u{feff}Word, speaker,score,start,end\r\n\"Well,\",Ann,0.9, 1.5 ,2\r\n").words
  expect words == [Word { text: "Well,", width: 5, speaker: "Ann", start: 1500, end: 2000 }]
}

test "a word's width is in columns, not bytes" {
  words = parse("{header}0,1,Ann,café\n1,2,Ann,cafe\u{301}\n2,3,Ann,東京\n").words
  expect words.map(word => word.width) == [4, 4, 4]
}

test "words may overlap, and those that start together keep their order" {
  words = parse("{header}1,5,Ann,b\n1,1,Bob,a\n2,3,Bob,c\n").words
  expect words.map(word => word.text) == ["b", "a", "c"]
}

test "a bad row is refused, with its line" {
  (row, reason) = each(
    ("0.5,2,Ann,early", "starts before"),
    ("3,2,Ann,backward", "ends before"),
    ("soon,2,Ann,word", "expected seconds"),
    ("1,2,,word", "speaker is missing"),
    ("1,2,Ann, ", "word is missing"),
    ("1,2,Ann,New York", "row of its own"),
    ("1,2,Ann,\"two\nlines\"", "control character"),
    ("1,2,Ann\x1b,word", "control character"),
    ("1,2,Ann,Well,", "cells"),
  )
  _ = parse("{header}1,2,Ann,fine\n{row}\n") catch e {
    expect e.line == 3 and e.reason.contains(reason)
    return
  }

  expect false
}

test "a word is refused if it starts before the one above, though it's after the first" {
  expect parse("{header}1,2,Ann,a\n5,6,Ann,b\n4.999,6,Ann,c\n") fails BadInput { line: 4, .. }
}

test "a table needs its columns and a word" {
  expect parse(header) fails BadInput { reason: "there are no words", .. }
  expect parse("start,end,word\n") fails BadInput { reason: "there's no column named speaker", .. }
  expect parse("") fails BadInput { line: 1, .. }
}

test "a run of words is measured with its spaces" {
  words = transcript_of("one three 東京")
  expect words.width(Span { first: 0, end: 1 }) == 3
  expect words.width(Span { first: 1, end: 3 }) == 10
}

test "a run has one speaker only if nobody interrupts" {
  words = transcript_of("Ann: so then Bob: yes Ann: anyway")
  expect words.has_one_speaker(Span { first: 0, end: 2 })
  expect not words.has_one_speaker(Span { first: 1, end: each(3, 4) })
}

test "a row of the transcript needs every cell, even one that isn't used" {
  expect parse("start,end,speaker,word,score\n1,2,Ann,Well") fails BadInput { line: 2, .. }
}
