// The costs are matters of taste, so these tests only ask that a fault costs something.
import ./house_style { HouseStyle }
import ./samples { layout_of, timeline_of }
import ./timecode { Rate }

// Returns the cost of the script's first card.
fn cost_of(script: Str, cut_times: Str = "", style: HouseStyle = HouseStyle {}) -> Int {
  timeline = timeline_of(script, cut_times, style)
  scorer = Scorer.new(timeline, Span { first: 0, end: timeline.entries.size })
  scorer.card_cost(layout_of(script).cards[0].span())
}

test "a cut inside a card costs more near an end, and nothing on the end" {
  script = "One two three four five."
  expect cost_of(script, "3") == cost_of(script) < cost_of(script, "2") < cost_of(script, "1.4")
}

test "a card costs more if it's too brief or too long, at any rate" {
  style = HouseStyle { rate: Rate { nominal: each(25, 100) } }
  expect cost_of("No. | +300 Yes.", "", style) > cost_of("No. | +500 Yes.", "", style)
  expect cost_of("so ".repeat(17), "", style) > cost_of("so ".repeat(16), "", style)
  expect cost_of("so ".repeat(16), "", style) == cost_of("so so", "", style)
}

test "a second speaker on a card costs more" {
  expect cost_of("go on Bob: go on") > cost_of("go on go on")
}
