// What the status line says of an edit that has been made.
import ./app { Edit }
import ./balance
import ./layout { Layout }
import ./timeline { Timeline }

// `word` is where the edit was made. The result is empty if there's nothing to say.
pub fn describe(
  change: Edit,
  timeline: Timeline,
  before: Layout,
  after: Layout,
  word: Size,
) -> Text {
  match change {
    :push_back(_) | :push_forward(_) | :split | :join => describe_dropped(before, after)
    :regroup => "{describe_regrouping(before, after)} {describe_dropped(before, after)}".trim_end()
    :balance => describe_balancing(timeline, before, after, word)
    :toggle_line_break | :toggle_lock | :nudge(_, _) | :clear_times => ""
  }
}

fn describe_dropped(before: Layout, after: Layout) -> Text {
  dropped = before.count_set_times() - after.count_set_times()
  if dropped == 0 {
    ""
  } else {
    "{dropped.with_noun("set time was", "set times were")} dropped."
  }
}

fn describe_balancing(timeline: Timeline, before: Layout, after: Layout, word: Size) -> Text {
  short = balance.count_short(timeline, after, word)
  mended = balance.count_short(timeline, before, word) - short
  "{mended.with_noun("card was", "cards were")} mended, and {short.with_noun("is", "are")} still short."
}

// The changes may be off the screen, so the captioner is told how many there are.
fn describe_regrouping(before: Layout, after: Layout) -> Text {
  changed = before.cards.count(card => after.card_at(card.first()) != card)
  if changed == 0 { return "Regrouping found nothing better." }
  "Regrouping changed {changed.with_noun("card", "cards")}. Press u to undo."
}
