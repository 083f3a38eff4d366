// The state of an editing session. This module knows nothing about the screen or files.
import ./balance
import ./edit_report
import ./flags
import ./layout { Layout, Refusal, Unit }
import ./motions { Motion }
import ./regroup
import ./timeline { Timeline, Times }
import ./timing { Direction, Edge, Limit }

// A layout that undo or redo can return to, and the word at which it was edited.
data Version { layout: Frozen<Layout>, cursor: Size }

spec fn Version.is_of(self, timeline: Timeline) -> Bool {
  @cursor < @layout.word_count and timing.obeys_limits(timeline, @layout.value)
}

// The state is copied for each key, so what's large is frozen.
pub type App {
  pub readonly timeline: Frozen<Timeline>,
  pub readonly layout: Frozen<Layout>,
  // The word that the next edit applies to.
  pub readonly cursor: Size = 0,
  // The first word of each card that has a flag.
  pub readonly flagged: Frozen<List<Size>>,
  // What came of the last key, for the status line.
  pub notice: Text = "",
  // The layout that the files hold, if it's one of this session's.
  saved: Frozen<Layout>? = none,
  past: List<Version> = [],
  future: List<Version> = [],
}
  claim @cursor < @layout.word_count and @layout.word_count == @timeline.transcript.words.size
  // No key, and no undo, leaves times that break a limit.
  claim timing.obeys_limits(@timeline.value, @layout.value)
  claim every version in @past { version.is_of(@timeline.value) }
  claim every version in @future { version.is_of(@timeline.value) }
  // The flags are never those of an earlier layout.
  claim @flagged == find_flagged(@timeline.value, @layout.value)
  // Automatic times follow from the timeline, so only an edit can retime a card.
  claim every method { identical(@timeline, old @timeline) }

pub fn App.new(take timeline: Timeline, take layout: Layout) -> App {
  proved require timing.obeys_limits(timeline, layout)
  claim identical(result.timeline.value, old timeline) and result.layout.value == old layout

  flagged = find_flagged(timeline, layout)
  App { timeline: Frozen.of(timeline), layout: Frozen.of(layout), flagged }
}

fn find_flagged(timeline: Timeline, layout: Layout) -> Frozen<List<Size>> {
  var flagged = List<Size>()
  for index, card in layout.cards {
    times = timing.of(timeline, layout, index)
    if flags.is_flagged(timeline, card, times) { flagged.push(card.first()) }
  }

  Frozen.of(flagged)
}

pub fn App.times_of(self, index: Size) -> Times { timing.of(@timeline.value, @layout.value, index) }

pub fn App.mark_saved(edit self) { @saved = @layout }

// After a save has failed, or something else has changed the files, there's no telling what they
// hold.
pub fn App.mark_unsaved(edit self) { @saved = none }

pub fn App.is_saved(self) -> Bool { @saved == @layout }

pub fn App.was_edited(self) -> Bool { @past.size + @future.size > 0 }

pub type Edit =
  | push_back(Unit)
  | push_forward(Unit)
  | toggle_line_break
  | split
  | join
  | toggle_lock
  | regroup
  | nudge(Edge, Direction)
  | clear_times
  | balance

// Says what an edit at this word may do to the set times.
spec fn respects_set_times(
  timeline: Timeline,
  before: Layout,
  after: Layout,
  word: Int,
  change: Edit,
) -> Bool {
  match change {
    :nudge(edge, _) => timing.moves_one_time(before, after, word, edge)
    :clear_times => layout.sets_one_card(before, after, word, none, none)
    :regroup => regroup.regroups_passage(timeline, before, after, word)
    :balance => balance.is_fair(timeline, before, after)
    else => layout.keeps_set_times(before.cards, after.cards)
  }
}

// Makes an edit at the cursor, or says in the notice why it can't.
pub fn App.apply(edit self, change: Edit) {
  spec before = (old @layout).value
  claim if change is :toggle_lock {
    layout.toggles_one_lock(before, @layout.value, old @cursor)
  } else {
    layout.keeps_locked_cards(before, @layout.value)
  }

  claim if change is not :toggle_lock and @layout != old @layout {
    timing.keeps_locked_times(@timeline.value, before, @layout.value)
  }

  claim @layout == old @layout
    or respects_set_times(@timeline.value, before, @layout.value, old @cursor, change)

  // Only a set time can stand in the way of regrouping.
  claim if change is :regroup and not before.card_at(old @cursor).is_locked {
    regroup.regroups_passage(@timeline.value, before, @layout.value, old @cursor)
      or (@layout == old @layout and not layout.is_automatic(before.cards))
  }

  // Each change is one step to undo.
  claim @past
    == if @layout == old @layout {
      old @past
    } else {
      old @past + [Version { layout: old @layout, cursor: old @cursor }]
    }

  edited = edited_layout(@layout.value, @timeline.value, @cursor, change) catch e {
    @notice = match e {
      Refusal(refusal) => refusal.message
      Limit(limit) => "Not changed: {limit.rule}."
    }

    return
  }

  @notice = edit_report.describe(change, @timeline.value, @layout.value, edited, @cursor)
  if edited == @layout.value { return }
  @past.push(Version { layout: @layout, cursor: @cursor })
  @future.clear()
  @show(Version { layout: Frozen.of(edited), cursor: @cursor })
}

fn edited_layout(current: Layout, timeline: Timeline, word: Size, change: Edit) -> Layout {
  proved require timing.obeys_limits(timeline, current), word < current.word_count
  claim if succeeds { timing.obeys_limits(timeline, result) }
  claim if succeeds and change is not :toggle_lock {
    timing.keeps_locked_times(timeline, current, result)
  }

  claim if succeeds { respects_set_times(timeline, current, result, word, change) }
  claim if change is :toggle_lock { succeeds and layout.toggles_one_lock(current, result, word) }
  claim if succeeds and change is not :toggle_lock { layout.keeps_locked_cards(current, result) }
  claim if change is :regroup and not current.card_at(word).is_locked {
    if succeeds {
      regroup.regroups_passage(timeline, current, result, word)
    } else {
      not layout.is_automatic(current.cards)
    }
  }

  proof layout.cards_are_in_order(current.cards, 0, current.word_count)
  var edited = copy current
  match change {
    :push_back(unit) => edited.push_back(word, unit)
    :push_forward(unit) => edited.push_forward(word, unit)
    :toggle_line_break => edited.toggle_line_break(word)
    :split => edited.split_card(word)
    :join => edited.join_cards(word)
    :toggle_lock => edited.toggle_lock(word)
    :regroup => regroup.around(edit edited, timeline, word)
    :nudge(edge, direction) => timing.nudge(edit edited, timeline, word, edge, direction)
    :clear_times => edited.set_times(word, none, none)
    :balance => balance.around(edit edited, timeline, word)
  }

  if change is not :toggle_lock { timing.check_edit(timeline, current, edited) }
  edited
}

pub fn App.undo(edit self) {
  claim @layout == ((old @past).last()?.layout else old @layout)
  claim (old @past).is_empty() or @future.last()?.layout == old @layout
  claim @past == (old @past)[..max(old @past.size - 1, 0)]

  version = @past.pop() else {
    @notice = "There's nothing to undo."
    return
  }

  @future.push(Version { layout: @layout, cursor: version.cursor })
  @show(version)
}

pub fn App.redo(edit self) {
  claim @layout == ((old @future).last()?.layout else old @layout)
  claim (old @future).is_empty() or @past.last()?.layout == old @layout
  claim @future == (old @future)[..max(old @future.size - 1, 0)]

  version = @future.pop() else {
    @notice = "There's nothing to redo."
    return
  }

  @past.push(Version { layout: @layout, cursor: version.cursor })
  @show(version)
}

fn App.show(edit self, version: Version) {
  proved require version.is_of(@timeline.value)

  @flagged = find_flagged(@timeline.value, version.layout.value)
  (@layout, @cursor) = (version.layout, version.cursor)
}

// The cursor stays where it is if there's nowhere to go.
pub fn App.move(edit self, motion: Motion) {
  claim @layout == old @layout and @past == old @past and @future == old @future

  destination = motion.destination(@timeline.value, @layout.value, @flagged.value, @cursor)
  if destination is some(word) and 0 <= word < @layout.word_count { @cursor = word }
}
