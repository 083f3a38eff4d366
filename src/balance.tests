import random
import ./cuts
import ./house_style { HouseStyle }
import ./samples { layout_of, picture_of, seconds, timeline_of }
import ./timecode { Rate }
import ./transcript

// Balances the last passage. The first word is at frame 25, each takes 10, and a card needs 20.
fn balanced(script: Str, cut_times: Str = "") -> Text {
  timeline = timeline_of(script, cut_times)
  var grouping = layout_of(script)
  around(edit grouping, timeline, grouping.word_count - 1)
  picture_of(grouping, word => timeline.transcript.words[word].text)
}

test "a short card borrows just the frames that it needs, from either side" {
  expect balanced("in=25 a b | c d e") == "in=25 a b | in=47 c d e"
  expect balanced("a b c | d e | in=75 f") == "a b c | in=53 d e | in=75 f"
}

test "frames are borrowed through a card that has none to spare" {
  expect balanced("in=25 a b | c +80 d | e") == "in=25 a b | in=47 c d | in=69 e"
}

test "of two cards that need the same spare frames, the one that needs fewer gets them" {
  expect balanced("in=28 a b | c d e +-120 | f g | in=93 h")
    == "in=28 a b | c d e | in=71 f g | in=93 h"
}

test "an in moves by 0.3 s at most, and not for a card that it can't mend" {
  expect balanced("in=31 a b | c") == "in=31 a b | in=53 c"
  expect balanced("in=32 a b | c") == "in=32 a b | c"
}

test "an in stays if it's on a cut, or if a locked card's out follows it" {
  expect balanced("in=25 a b | c", "1.8") == "in=25 a b | c"
  expect balanced("a b c * | d e | in=75 f") == "a b c * | d e | in=75 f"
  expect balanced("a b c out=50 * | d e | in=75 f") == "a b c out=50 * | in=53 d e | in=75 f"
}

test "no card is mended by bringing one near a cut" {
  expect balanced("in=25 a b | c d e", "2.32") == "in=25 a b | c d e"
}

test "balancing is refused on a locked card" {
  var grouping = layout_of("a * | b")
  expect around(edit grouping, timeline_of("a b"), 0) fails Refusal.locked
}

test "the last check turns down a new flag, a shorter short card, and a set time that moved" {
  script = "in=25 a b | c d e | f g"
  (after, is_accepted) = each(
    ("in=25 a b | in=47 c d e | f g", true),
    ("in=25 a b | in=46 c d e | f g", true),
    ("in=25 a b | in=44 c d e | f g", false),
    ("in=25 a b | in=47 c d e | in=68 f g", false),
    ("in=23 a b | c d e | f g", false),
    ("in=25 a b | c d e out=73 | f g", false),
    ("in=25 a b | c d / e | f g", false),
    ("in=25 a b c d e f g", false),
  )
  expect is_fair(timeline_of(script), layout_of(script), layout_of(after)) == is_accepted
}

// Returns how long a card's speech lasts, in milliseconds. Most are around the time that a card
// needs, where a few frames decide whether it's short. Some are crowded, and some are around the
// 7 s at which a few more frames would make them too long.
fn random_length(edit rng: random.Rng) -> Int {
  match rng.below(6) {
    0 => rng.below(300)
    1 => 6600 + rng.below(900)
    else => 500 + rng.below(1200)
  }
}

// Returns a few cards that may be crowded, hurried, overlong, near cuts, locked or partly set.
fn random_scene(
  edit rng: random.Rng,
  rate: Rate,
  card_count: Int,
  has_two_words: Bool,
) -> (Timeline, Layout) {
  var file = "start,end,speaker,word\n", time = rng.below(1000)
  for _ in 0..card_count {
    length = random_length(edit rng)
    file.add("{seconds(time)},{seconds(time + length)},Ann,{"x".repeat(1 + rng.below(24))}\n")
    if has_two_words {
      file.add(
        "{seconds(time + length - rng.below(min(length, 400) + 1))},{seconds(time + length)},Ann,x\n"
      )
    }

    time += length + if rng.below(4) == 0 { rng.below(1500) } else { 0 }
  }

  cut_times = List.filled_by(rng.below(5), _ => seconds(rng.below(time + 1000)))
  timeline = Timeline.new(
    transcript.parse(file),
    cuts.parse(cut_times.join("\n"), rate),
    HouseStyle { rate },
  )
  var grouping =
    layout_of(List.filled(card_count, if has_two_words { "x x" } else { "x" }).join(" | "))
  for index in 0..card_count {
    (word, times) = (grouping.cards[index].first(), timing.of(timeline, grouping, index))
    set_in: Frame? = if rng.below(6) == 0 { Frame.of(times.start + rng.below(7) - 3) } else { none }
    set_out: Frame? = if rng.below(6) == 0 { Frame.of(times.end - rng.below(4)) } else { none }
    var edited = copy grouping
    edited.set_times(word, set_in, set_out)
    if timing.find_breach(timeline, edited) is none { grouping = edited }
    if index != 1 and rng.below(4) == 0 { grouping.toggle_lock(word) }
  }

  (timeline, grouping)
}

// The model judges a whole layout. It returns how many cards are short and how many frames were
// moved, or none if the layout breaks a limit, retimes a locked card, gives a card a new flag or
// shortens one that stays short.
fn judge(timeline: Timeline, before: Layout, after: Layout) -> (Int, Int)? {
  timing.check_edit(timeline, before, after) catch _ { return none }
  var short = 0, moved = 0
  for i, card in after.cards {
    (was, now) = (timing.of(timeline, before, i), timing.of(timeline, after, i))
    (had, has) = (flags.of_card(timeline, card, was), flags.of_card(timeline, card, now))
    if has.any(flag => not had.has(flag)) { return none }
    last_start = timeline.style.rate.frames(timeline.transcript.words[card.end() - 1].start)
    if now.end <= last_start < was.end { return none }
    if has.has(:hurried) or has.has(:brief) {
      if now.length() < was.length() { return none }
      short += 1
    }

    moved += (now.start - was.start).abs()
  }

  (short, moved)
}

// Returns every layout that has some of the ins around the second card moved.
fn every_move(timeline: Timeline, grouping: Layout) -> List<Layout> {
  reach = timeline.style.rate.frames(300)
  var layouts: List<Layout> = [grouping]
  for i, card in grouping.cards {
    entry = timeline.entries[card.first()]
    is_outside = grouping.cards[min(i, 1)..max(i, 1) + 1].any(other => other.is_locked)
    is_on_cut = timeline.cuts.between(entry, entry).size > 0
    if is_outside or is_on_cut or card.set_in is not none { continue }
    for layout in copy layouts {
      for frame in max(entry - reach, 0)..=entry + reach {
        var moved = copy layout
        moved.set_times(card.first(), frame, card.set_out)
        if frame != entry { layouts.push(moved) }
      }
    }
  }

  layouts
}

test "no moves that the rules allow leave fewer cards short, or move fewer frames" (seed: u64) {
  set_time_limit(120s)
  has_two_words = each(false, true)
  var rng = random.new(seed)
  for (nominal, card_count) in [(1, 5), (5, 5), (10, 4), (25, 3), (60, 2)] {
    (timeline, before) = random_scene(edit rng, Rate { nominal }, card_count, has_two_words)
    var after = copy before
    around(edit after, timeline, before.cards[1].first())
    layouts = every_move(timeline, before)
    expect layouts.has(after)
    expect judge(timeline, before, after)
      == layouts.filter_map(layout => judge(timeline, before, layout)).min()
  }
}

// Few cards have their last word near the edge, so this takes more than the test above can afford.
test "balancing a long scene harms no card, and ends none before its last word" (seed: u64) {
  var rng = random.new(seed)
  (timeline, before) = random_scene(edit rng, Rate { nominal: 25 }, 200, has_two_words: true)
  var after = copy before
  for cards in before.cards.chunks_by(card => card.is_locked) {
    if not cards[0].is_locked { around(edit after, timeline, cards[0].first()) }
  }

  expect judge(timeline, before, after) is not none
}
