import random
import ./samples { layout_of, seconds, timeline_of }

// Returns each card's frames. At 25 a second, the first word is at frame 25 and each takes 10.
fn frames(script: Str, cut_times: Str = "") -> List<(Int, Int)> {
  timeline = timeline_of(script, cut_times)
  layout_of(script).cards.map(card => {
    times = timeline.times(card.span())
    (Int(times.start), Int(times.end))
  })
}

test "a card comes with its first word, and lingers after its last" {
  expect frames("so it goes") == [(25, 68)]
}

test "a card stays until it can be read, if there's room" {
  long_word = "x".repeat(34)
  expect frames(long_word) == [(25, 75)]
  expect frames("{long_word} | +800 next") == [(25, 53), (55, 78)]
}

test "a gap that would flicker is closed to two frames" {
  expect frames("a b | +1000 c")[0] == (25, 68)
  expect frames("a b | +1040 c")[0] == (25, 58)
}

test "a card comes on a cut that's just before or just inside its first word" {
  expect frames("a b", "0.6")[0].0 == 15 and frames("a b", "1.12")[0].0 == 28
  expect frames("a b", each("0.4", "1.16"))[0].0 == 25
}

test "a card doesn't come early over the word before" {
  expect frames("a b | c", "1.72") == [(25, 41), (43, 68)]
  expect frames("a b | c", "1.6") == [(25, 43), (45, 68)]
}

test "a card goes on a cut, but not before it has been read" {
  expect frames("a b c", "2.2") == [(25, 55)] and frames("a b c", "3") == [(25, 75)]
  expect frames("x".repeat(34), "1.6") == [(25, 75)]
}

test "of several cuts in reach, a card comes on the last and goes on the first" {
  expect frames("a b c", "0.6 0.8 1.08 2.4 2.6 3") == [(27, 60)]
}

test "a card doesn't come on a cut past the middle of its first word" {
  // The word is on frames 25 to 29, and a card may otherwise come as late as frame 28.
  words = transcript.parse("start,end,speaker,word\n1,1.16,Ann,Oh.")
  (cut, entry) = each(("1.08", 27), ("1.12", 25))
  style = HouseStyle {}
  expect Timeline.new(words, cuts.parse(cut, style.rate), style).entries == [entry]
}

test "the shortest card is up for 0.8 s at any rate" {
  (nominal, length) = each((10, 8), (25, 20), (50, 40), (1000, 800))
  words = transcript.parse("start,end,speaker,word\n1,1.1,Ann,Oh.")
  timeline = Timeline.new(words, Cuts.new(), HouseStyle { rate: Rate { nominal } })
  expect timeline.times(Span { first: 0, end: 1 }).length() == length
}

test "words at one instant still get a frame each" {
  expect frames("a | +-400 b | +-400 c") == [(25, 26), (26, 27), (27, 48)]
}

test "a card stays for a long word that a later one overlaps" {
  words = transcript.parse("start,end,speaker,word\n1,5,Ann,Nooo!\n2,2.4,Bob,Hush.")
  timeline = Timeline.new(words, Cuts.new(), HouseStyle {})
  expect timeline.times(Span { first: 0, end: 2 }) == Times { start: 25, end: 138 }
}

// The model follows the rules in NOTES.md a frame at a time, with its own figures and arithmetic.
// `frames` frames take `millis` milliseconds, and its words and cuts are in milliseconds.
data Model { frames: Int, millis: Int, speed: Int, words: List<Word>, cuts: List<Int> }

fn Model.nearest(self, time: Int) -> Int { (2 * time * @frames + @millis) / (2 * @millis) }

fn Model.is_cut(self, frame: Int) -> Bool { @cuts.any(cut => @nearest(cut) == frame) }

fn Model.entries(self) -> List<Int> {
  var entries = List<Int>()
  for i, word in @words {
    start = @nearest(word.start)
    free = (entries.last() else -1) + 1
    var entry = max(start, free)
    for frame in max(start - @nearest(500), free)..=start + @nearest(120) {
      is_past_middle = 2 * frame > start + @nearest(word.end)
      overlap = if i > 0 { min(@nearest(@words[i - 1].end), start) - frame } else { 0 }
      if @is_cut(frame) and not is_past_middle and overlap <= @nearest(120) { entry = frame }
    }

    entries.push(entry)
  }

  entries
}

fn Model.exit(self, words: [Word], entry: Int, next: Int?) -> Int {
  characters = words.map(word => word.text).join(" ").size
  spoken = @nearest(words.map(word => Int(word.end)).max() else panic("a card has words"))
  var done = max(entry + max(@nearest(800), 1), spoken - @nearest(120))
  while (done - entry) * @millis * @speed < characters * 1000 * @frames { done += 1 }

  wanted = max(done, spoken + @nearest(500))
  last_chance = next.map(frame => max(frame - 2, entry + 1))
  for frame in done..=wanted + @nearest(500) {
    if @is_cut(frame) and frame <= (last_chance else frame) { return frame }
  }

  (some(coming), some(limit)) = (next, last_chance) else return wanted
  if coming - wanted < @nearest(500) { limit } else { min(wanted, limit) }
}

// Returns six words that may be crowded, overlap or stand apart, with cuts among them.
fn random_model(edit rng: random.Rng, rate: Rate) -> Model {
  var words = List<Word>(), start = 0
  for _ in 0..6 {
    start += rng.below([1, 200, 800, 2500][rng.below(4)])
    end = start + rng.below([1, 300, 1500][rng.below(3)])
    width = 1 + rng.below(12)
    words.push(Word { text: "x".repeat(width), width, speaker: "Ann", start, end })
  }

  Model {
    frames: rate.nominal,
    millis: if rate.is_ntsc { 1001 } else { 1000 },
    speed: 10 + rng.below(20),
    words,
    cuts: List.filled_by(rng.below(20), _ => rng.below(start + 3000)),
  }
}

test "every card is timed as a plain model times it, at any rate" (seed: u64) {
  var rng = random.new(seed)
  for name in ["1", "3", "12", "23.976", "25", "29.97", "50", "119.88", "1000"] {
    rate = Rate.read(name) else panic("it's a rate")
    model = random_model(edit rng, rate)
    rows = model.words.map(word => "{seconds(word.start)},{seconds(word.end)},Ann,{word.text}\n")
    timeline = Timeline.new(
      transcript.parse("start,end,speaker,word\n{rows.join("")}"),
      cuts.parse(model.cuts.map(cut => seconds(cut)).join("\n"), rate),
      HouseStyle { rate, reading_speed: model.speed },
    )

    entries = model.entries()
    for end in 1..=entries.size {
      for first in 0..end {
        exit = model.exit(model.words[first..end], entries[first], entries.get(end))
        expect timeline.times(Span { first, end }) == Times { start: entries[first], end: exit }

        // The same rules hold when the two ins are somewhere else.
        second = model.nearest(1000)
        start = max(entries[first] - second + rng.below(2 * second + 1), 0)
        next: Frame? = if end < entries.size { start + 1 + rng.below(4 * second) } else { none }
        expect timeline.automatic_out(Span { first, end }, start, next)
          == model.exit(model.words[first..end], start, next)
      }
    }
  }
}
