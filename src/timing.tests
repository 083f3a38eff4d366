import ./samples { layout_of, timeline_of }

// Returns each card's frames. At 25 a second, the first word is at frame 25 and each takes 10.
fn frames(script: Str) -> List<(Int, Int)> {
  (timeline, grouping) = (timeline_of(script), layout_of(script))
  List.filled_by(grouping.cards.size, index => {
    times = of(timeline, grouping, index)
    (Int(times.start), Int(times.end))
  })
}

test "an automatic out gives way to a set in, and follows it" {
  expect frames("a b | c d") == [(25, 43), (45, 78)]
  expect frames("a b | in=40 c d") == [(25, 38), (40, 78)]
  expect frames("a b | in=50 c d") == [(25, 48), (50, 78)]
}

test "an automatic out gives its card 0.8 s from a set in" {
  expect frames("in=45 a") == [(45, 65)]
}

test "a set out stays where it is" {
  expect frames("a b out=30 | in=50 c d out=500") == [(25, 30), (50, 500)]
}
