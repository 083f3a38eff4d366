import ./caption_list
import ./captions
import ./house_style { HouseStyle }
import ./list_reader
import ./srt
import ./samples { app_of, grouping_of, timeline_of, with_names }

fn word_after(script: Str, motions: [Motion], style: HouseStyle = HouseStyle {}) -> Text {
  var app = app_of(script, style: style)
  for motion in motions { app.move(motion) }
  app.timeline.transcript.words[app.cursor].text
}

const poem = "Twinkle, twinkle, / a b c d e star, | how | wonderful"

test "the cursor moves by words and cards, and stops at the ends" {
  expect word_after(poem, [:next_word, :next_word]) == "a"
  expect word_after(poem, [:next_card, :next_card, :next_card]) == "wonderful"
  expect word_after(poem, [:last_word, :previous_card, :previous_word]) == "star,"
  expect word_after(poem, [each(:previous_word, :previous_line, :previous_card)]) == "Twinkle,"
  expect word_after(poem, [:last_word, each(:next_word, :next_line)]) == "wonderful"
}

test "the cursor keeps its column from line to line" {
  expect word_after(poem, [:next_word, :next_line]) == "e"
  expect word_after(poem, [:next_word, :next_line, :next_line]) == "how"
  expect word_after(poem, [:next_card, :previous_word, :previous_line]) == "twinkle,"
}

test "the cursor's column counts the labels, and it lands on none of them" {
  // Ann: a b Bob: c d
  // ee ff gg hh ii jj
  script = "a b Bob: c d / ee ff gg hh ii jj"
  for steps, below in ["ff", "gg", "ii", "jj"] {
    motions = List.filled(steps, Motion.next_word) + [:next_line]
    expect word_after(script, motions, with_names) == below
  }

  for steps, above in ["a", "a", "a", "c", "c", "c"] {
    motions = List.filled(4 + steps, Motion.next_word) + [:previous_line]
    expect word_after(script, motions, with_names) == above
  }
}

test "a label that stands above takes no columns, and the cursor passes it" {
  (script, style) = ("aaa b c / Bob: ddd e f", HouseStyle { ..with_names, line_width: 7 })
  expect word_after(script, [:next_word, :next_line], style) == "e"
  expect word_after("aaa b c / ddd e f", [:next_line], style) == "ddd"
  expect word_after("aaa b c / ddd e f", [:last_word, :previous_line], style) == "c"
}

test "the cursor goes round the flagged cards" {
  script = "Go to bed. | No. | Go to bed. | Never. | Go to bed."
  expect word_after(script, [:next_flag]) == "No."
  expect word_after(script, [:next_flag, :next_flag, :next_flag]) == "No."
  expect word_after(script, [:previous_flag]) == "Never."
  expect word_after(script, [:previous_flag, :previous_flag]) == "No."
  expect word_after("Go to bed.", [:next_word, :next_flag]) == "to"
}

test "an edit is undone and redone, at the word where it was made" {
  var app = app_of("Go to bed. | Sleep well now.")
  app.move(:next_word)
  app.apply(:split)
  expect app.flagged.value == [0, 1]

  app.move(:last_word)
  app.undo()
  expect grouping_of(app) == "Go to bed. | Sleep well now."
  expect app.cursor == 1 and app.flagged.size == 0

  app.redo()
  expect grouping_of(app) == "Go | to bed. | Sleep well now."
  app.undo()
  app.apply(:join)
  app.redo()
  expect app.notice == "There's nothing to redo."
}

test "an edit that was redone can be undone again" {
  var app = app_of("Go to | bed.")
  app.apply(:join)
  app.undo()
  app.redo()
  app.undo()
  expect grouping_of(app) == "Go to | bed."
}

test "an edit that changes nothing says why, and isn't a step to undo" {
  var app = app_of("Go to bed.")
  app.apply(:join)
  expect app.notice == "There's nothing after this."
  app.apply(:regroup)
  expect app.notice == "Regrouping found nothing better." and app.past.is_empty()
}

test "an edit says how many set times it dropped, and undo brings them back" {
  (change, grouping, notice): (Edit, Str, Str) = each(
    (:split, "in=24 Go | to out=40 | in=44 bed. out=70", ""),
    (:toggle_line_break, "in=24 Go / to out=40 | in=44 bed. out=70", ""),
    (:join, "in=24 Go to / bed. out=70", "2 set times were dropped."),
    (:push_forward(:card), "in=24 Go | to bed. out=70", "2 set times were dropped."),
    (
      :regroup,
      "Go to bed.",
      "Regrouping changed 2 cards. Press u to undo. 4 set times were dropped.",
    ),
  )
  script = "in=24 Go to out=40 | in=44 bed. out=70"
  var app = app_of(script)
  app.move(:next_word)
  app.apply(change)
  expect grouping_of(app) == grouping and app.notice == notice
  app.undo()
  expect grouping_of(app) == script
}

test "an edit of the words is refused if its cards would break a limit" {
  (script, change): (Str, Edit) = each(
    ("a Bob: b Cy: c Di: d | in=31 e *", :regroup),
    ("a * | in=48 b, +-300 Bob: c Cy: d Di: e", :regroup),
    ("a b c out=30", :split),
    ("a b c | in=30 d", :split),
    ("a | b c out=40 | d", :push_back(:card)),
  )
  var app = app_of(script)
  app.move(:next_word)
  app.apply(change)
  expect app.notice.starts_with("Not changed: ") and not app.was_edited()
}

type Step = move(Motion) | change(Edit)

fn locked_cards(app: App) -> List<(layout.Card, Times)> {
  timed = List.filled_by(app.layout.cards.size, i => (app.layout.cards[i], app.times_of(i)))
  timed.filter(((card, _)) => card.is_locked)
}

test "locked cards stay put, and undo retraces any edits" (steps: List<Step>) {
  script = "Go to / bed. | Bob: No, not | yet. * | Ann: Yes, / right now."
  var app = app_of(script, "2.3 3.5"), seen: List<Text> = [grouping_of(app)]
  for step in steps {
    locked = locked_cards(app)
    match step {
      :move(motion) => app.move(motion)
      :change(change) => app.apply(change)
    }

    expect step is :change(:toggle_lock) or locked_cards(app) == locked
    seen.push(grouping_of(app))
  }

  seen.dedup()
  for grouping in reverse seen {
    expect grouping_of(app) == grouping
    app.undo()
  }

  expect app.notice == "There's nothing to undo."
}

test "whatever is done, no cards overlap and the list reads back the same" (
  steps: List<(Step, u8)>,
) {
  var app =
    app_of("in=15 Go to / bed. | Bob: No, +-390 not | yet. out=72 | Ann: Yes, / right now.", "2.3")
  for (step, count) in steps {
    // It takes many nudges to reach a limit.
    for _ in 0..=count % 30 {
      match step {
        :move(motion) => app.move(motion)
        :change(change) => app.apply(change)
      }

      if step is not :change(:nudge(_, _)) { break }
    }

    timeline = app.timeline.value
    list = captions.of(timeline, app.layout.value)
    expect list.flat_map(caption => [caption.times.start + 1, caption.times.end]).is_sorted()
    expect list_reader.read(caption_list.write(list, timeline.style.rate), timeline)
      == app.layout.value
  }
}

test "whatever is done, names mark each change of speaker and change no time" (steps: List<Step>) {
  script =
    "Ann: Go to / bed. | Bob: No, +-390 not | yet. Zoë: Why? / Ann: Yes, | right now. Bob: Oh."
  var app = app_of(script, "2.3 3.5", HouseStyle { ..with_names, line_width: each(6, 37) })
  unnamed = timeline_of(script, "2.3 3.5")
  rate = unnamed.style.rate
  for step in steps {
    match step {
      :move(motion) => app.move(motion)
      :change(change) => app.apply(change)
    }

    list = captions.of(app.timeline.value, app.layout.value)
    cards = srt.write(list, rate).trim().split_text("\n\n")
    expect cards.map(card => card.lines()[2..].join(" ")).join(" ")
      == "Ann: Go to bed. Bob: No, not yet. Zoë: Why? Ann: Yes, right now. Bob: Oh."

    // The list has each card's times, and is the same without names.
    saved = caption_list.write(list, rate)
    expect caption_list.write(captions.of(unnamed, list_reader.read(saved, unnamed)), rate) == saved
  }
}
