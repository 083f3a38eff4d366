import ./samples { layout_of, timeline_of }

// Returns each card's frames. At 25 a second, the first word is at frame 25 and each takes 10.
fn frames(script: Str, cut_times: Str = "") -> List<(Int, Int)> {
  timeline = timeline_of(script, cut_times)
  layout_of(script).cards.map(card => {
    times = timeline.times(card.span())
    (Int(times.start), Int(times.end))
  })
}

test "a card comes with its first word, and lingers after its last" {
  expect frames("so it goes") == [(25, 68)]
}

test "a card stays until it can be read, if there's room" {
  long_word = "x".repeat(34)
  expect frames(long_word) == [(25, 75)]
  expect frames("{long_word} | +800 next") == [(25, 53), (55, 78)]
}

test "a gap that would flicker is closed to two frames" {
  expect frames("a b | +1000 c")[0] == (25, 68)
  expect frames("a b | +1040 c")[0] == (25, 58)
}

test "a card comes on a cut that's just before or just inside its first word" {
  expect frames("a b", "0.6")[0].0 == 15 and frames("a b", "1.12")[0].0 == 28
  expect frames("a b", each("0.4", "1.16"))[0].0 == 25
}

test "a card doesn't come early over the word before" {
  expect frames("a b | c", "1.72") == [(25, 41), (43, 68)]
  expect frames("a b | c", "1.6") == [(25, 43), (45, 68)]
}

test "a card goes on a cut, but not before it has been read" {
  expect frames("a b c", "2.2") == [(25, 55)] and frames("a b c", "3") == [(25, 75)]
  expect frames("x".repeat(34), "1.6") == [(25, 75)]
}

test "words at one instant still get a frame each" {
  expect frames("a | +-400 b | +-400 c") == [(25, 26), (26, 27), (27, 48)]
}

test "a card stays for a long word that a later one overlaps" {
  words = transcript.parse("start,end,speaker,word\n1,5,Ann,Nooo!\n2,2.4,Bob,Hush.")
  timeline = Timeline.new(words, Cuts.new(), HouseStyle {})
  expect timeline.times(Span { first: 0, end: 2 }) == Times { start: 25, end: 138 }
}
