// Runs the meter on saved histories. A history has no limit, so it's saved in pieces, and a view
// loads just the few that it needs:
// - Its *row* has the first few counted views and unlocked running stories.
// - Each other story or running story has a *mark* of its own.
// - The later counted views are its *overflow*, of which a view only needs the size.
// - A *scan* is a view's going through the marks for a running story. The last one is noted, so
//   that the next view there can start from the stories that have joined since.
part histories/loading, histories/saving, histories/scanning

import ./catalog { RunningId, StoryId }
import ./meter { CountedView, History, Mark, Outcome, View }
import ./month { Month }
import ./plain_meter {
  PlainHistory, merge_settles, merges_alike, part_changes_alike, part_decides_alike,
  part_merges_alike, view_settles,
}
import ./reader { Reader }
import ./saved {
  can_load_in_part, has_joined, is_after, only_adds_for, only_adds_overflow, only_grows_history,
  save_keeps_form, saved_of, scans_hold_for, whole_history,
}
import ./state { Marks, Regroupings, RunningMarks, Scans, State }

// How many free views the reader has had.
pub fn used(state: State, month: Month, reader: Reader) -> Int {
  claim result == whole_history(state, month, reader).counted.size

  state.history_row(month, reader).counted.size + state.overflow_size(month, reader)
}

pub fn view(edit state: State, month: Month, reader: Reader, facts: View) -> Outcome {
  spec earlier = whole_history(old state, month, reader)
  spec groups = (old state.grouping).contents()

  claim only_grows_history(old state, state, month, reader)
  claim if result is :gift { facts.has_gift }
  claim if result is (:earlier_unlock | :gift | :free_view) {
    whole_history(state, month, reader).stories.has(facts.story)
  }

  // It's just as if the whole history had been loaded.
  claim if can_load_in_part(old state, month, reader) {
    result == earlier.outcome(facts, groups)
      and whole_history(state, month, reader) == earlier.after_view(facts, groups)
      and scans_hold_for(state, month, reader)
  }

  var loaded = load_story(state, month, reader, facts.story)
  scanned = scan(state, month, reader, facts, edit loaded)
  var history = copy loaded.history
  outcome = history.view(facts, state.grouping, unloaded: loaded.overflow_size)
  save(edit state, month, reader, loaded, history)
  spec later = whole_history(state, month, reader)
  proof if can_load_in_part(old state, month, reader) {
    asked = facts.after_using(loaded.overflow_size)
    part_changes_alike(loaded.history.plain(), earlier, later, asked, facts, groups)
    if not earlier.shuts_out(facts) { view_settles(earlier, later, facts, groups) }
  }

  if scanned is some(running) { state.scans.put((month, reader, running), state.last_id) }
  outcome
}

pub fn merge(edit state: State, month: Month, account: Reader, visitor: Reader) {
  spec own = whole_history(old state, month, account)
  spec theirs = whole_history(old state, month, visitor)

  claim only_grows_history(old state, state, month, account)
  claim whole_history(state, month, account)
    == own.after_merge(theirs, (old state.grouping).contents())
  claim if scans_hold_for(old state, month, account) { scans_hold_for(state, month, account) }

  loaded = load_all_but_overflow(state, month, account)
  anonymous = load_whole(state, month, visitor)
  var history = copy loaded.history
  history.merge(anonymous, state.grouping)
  save(edit state, month, account, loaded, history)
  spec (merged, groups) = (whole_history(state, month, account), state.grouping.contents())
  proof part_merges_alike(loaded.history.plain(), own, merged, anonymous.plain(), groups)
  proof merges_alike(own, own, anonymous.plain(), theirs, groups, groups)
  proof merge_settles(merged, own, theirs, groups)

  // The visitor may bring unlocked stories to running stories that were scanned without them. That
  // doesn't matter in one that's unlocked for the month.
  unsettled = anonymous.all_open_running(state.grouping).difference(history.running_stories)
  prove every story: StoryId {
    if state.grouping.row(story) is some(id) and own.is_settled(story, id) {
      merged.is_settled(story, id) or unsettled.has(id)
    }
  }

  forget_scans(edit state.scans, month, account, unsettled)
}
