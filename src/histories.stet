// Runs the meter on saved histories. A history has no limit, so it's saved in pieces, and a view
// loads just the few that it needs:
// - Its *row* has the first few counted views and unlocked running stories.
// - Each other story or running story has a *mark* of its own.
// - The later counted views are its *overflow*, of which a view only needs the size.
// - A *scan* is a view's going through the marks for a running story. The time of the last is
//   saved, so that the next view there can start from the stories that have joined since.
import ./catalog { RunningId, StoryId }
import ./meter { CountedView, History, Mark, Outcome, View }
import ./month { Month }
import ./plain_meter {
  PlainHistory, merge_is_fair, merge_settles, merges_alike, part_merges_alike, part_changes_alike,
  part_decides_alike, view_settles,
}
import ./reader { Reader }
import ./saved {
  scans_hold_for, edits_just_histories, has_joined, joins_are_recorded, only_adds_overflow,
  only_adds_for, save_keeps_form, saved_of, whole_history,
}
import ./state { Scans, Marks, Regroupings, RunningMarks, State }

// How many counted views and running stories a row takes. One that an older version saved may have
// more.
const room_in_row = 32

// How many free views the reader has had.
pub fn used(state: State, month: Month, reader: Reader) -> Int {
  claim result == whole_history(state, month, reader).counted.size

  state.history_row(month, reader).used() + state.overflow_size(month, reader)
}

pub fn view(edit state: State, month: Month, reader: Reader, facts: View) -> Outcome {
  spec earlier = whole_history(old state, month, reader)
  spec groups = (old state.grouping).contents()

  claim edits_just_histories(old state, state)
  claim if saved_of(old state).are_well_formed() { saved_of(state).are_well_formed() }
  claim only_adds_for(old state, state, month, reader)
  claim if result is :gift { facts.has_gift }
  claim if result is (:earlier_unlock | :gift | :free_view) {
    whole_history(state, month, reader).stories.has(facts.story)
  }

  // It's just as if the whole history had been loaded.
  claim if joins_are_recorded(old state) and scans_hold_for(old state, month, reader) {
    result == earlier.outcome(facts, groups)
      and whole_history(state, month, reader) == earlier.after_view(facts, groups)
      and scans_hold_for(state, month, reader)
  }

  // A reader who's shut out keeps nothing in the running story, so it mustn't be saved as scanned.
  is_shut_out = facts.restriction is not none
    and load_part(state, month, reader, [facts.story], none).shuts_out(facts)
  running = state.grouping.get(facts.story)
  others = if running is some(id) and not is_shut_out {
    unscanned(state, month, reader, facts, id)
  } else {
    []
  }

  loaded = load_part(state, month, reader, others + [facts.story], running)
  asked = less_overflow(state, month, reader, facts)
  prove loaded.plain().stands_in_for(earlier, asked, facts, groups)
  var history = copy loaded
  outcome = history.view(asked, state.grouping)
  if history != loaded { save(edit state, month, reader, loaded, history) }
  spec later = whole_history(state, month, reader)
  prove every id: RunningId {
    later.running_stories.has(id)
      == (earlier.running_stories.has(id) or history.running_stories.has(id))
  }

  prove every story: StoryId {
    later.stories.has(story) == (earlier.stories.has(story) or history.stories.has(story))
  }

  prove every story: StoryId {
    later.free_reads.has(story) == (earlier.free_reads.has(story) or history.free_reads.has(story))
  }

  prove later.is_joined(earlier, history.plain(), loaded.counted.size)
  prove is_shut_out == earlier.shuts_out(facts)
  proof if joins_are_recorded(old state) and scans_hold_for(old state, month, reader) {
    part_changes_alike(loaded.plain(), earlier, later, asked, facts, groups)
    if not is_shut_out { view_settles(earlier, later, facts, groups) }
  }

  if running is some(id) and not others.is_empty() {
    state.scans.put((month, reader, id), state.last_id)
  }

  outcome
}

// The view as it's put to a history that was loaded without its overflow.
fn less_overflow(state: State, month: Month, reader: Reader, facts: View) -> View {
  View { ..facts, allowance: max(facts.allowance - state.overflow_size(month, reader), 0) }
}

pub fn merge(edit state: State, month: Month, account: Reader, visitor: Reader) {
  spec own = whole_history(old state, month, account)
  spec theirs = whole_history(old state, month, visitor)

  claim edits_just_histories(old state, state)
  claim if saved_of(old state).are_well_formed() { saved_of(state).are_well_formed() }
  claim only_adds_for(old state, state, month, account)
  claim whole_history(state, month, account)
    == own.after_merge(theirs, (old state.grouping).contents())
  claim if own.is_well_formed() {
    whole_history(state, month, account).counts_fairly(own, theirs, (old state.grouping).contents())
  }

  claim if scans_hold_for(old state, month, account) { scans_hold_for(state, month, account) }

  loaded = load_all_but_overflow(state, month, account)
  anonymous = load_whole(state, month, visitor)
  var history = copy loaded
  history.merge(anonymous, state.grouping)
  save(edit state, month, account, loaded, history)
  spec (merged, groups) = (whole_history(state, month, account), state.grouping.contents())
  proof part_merges_alike(loaded.plain(), own, merged, anonymous.plain(), groups)
  proof merges_alike(own, own, anonymous.plain(), theirs, groups, groups)
  proof merge_is_fair(merged, own, theirs, groups)
  proof merge_settles(merged, own, theirs, groups)

  // The visitor may bring unlocked stories to running stories that were scanned without them. That
  // doesn't matter in one that's unlocked for the month.
  unsettled = anonymous.all_open_running(state.grouping).difference(history.running_stories)
  prove every story: StoryId {
    if state.grouping.row(story) is some(id) and own.is_settled(story, id) {
      merged.is_settled(story, id) or unsettled.has(id)
    }
  }

  forget_scans(edit state.scans, month, account, unsettled)
}

fn forget_scans(edit scans: Scans, month: Month, reader: Reader, running: Set<RunningId>) {
  claim every key: (Month, Reader, RunningId) {
    scans.row(key)
      == if key.0 == month and key.1 == reader and running.has(key.2) {
        none
      } else {
        (old scans).row(key)
      }
  }

  for id in running {
    invariant every key: (Month, Reader, RunningId) {
      scans.row(key)
        == if key.0 == month and key.1 == reader and running.has(key.2) and not _rest.has(key.2) {
          none
        } else {
          (old scans).row(key)
        }
    }

    scans.remove((month, reader, id))
  }
}

fn load_whole(state: State, month: Month, reader: Reader) -> History {
  claim result.plain() == whole_history(state, month, reader)

  load_all_but_overflow(state, month, reader).with_counted(load_overflow(state, month, reader))
}

fn load_all_but_overflow(state: State, month: Month, reader: Reader) -> History {
  claim result.plain()
    == PlainHistory { ..whole_history(state, month, reader), counted: result.plain().counted }
  claim saved_of(state).row(month, reader).is_row_of(result)

  marks = all_marks(state.marks, month, reader)
  state.history_row(month, reader)
    .with_marks(marks, all_running_marks(state.running_marks, month, reader))
}

fn load_overflow(state: State, month: Month, reader: Reader) -> List<CountedView> {
  claim result.map(it => it.plain()) == saved_of(state).overflow_of(month, reader)

  var found = List<CountedView>()
  for number in 0..state.overflow_size(month, reader) {
    invariant found.size == number
    invariant every at, it in found { state.overflow.row((month, reader, at)) == some(it) }

    found.push(
      state.overflow.get((month, reader, number)) else panic("a counted view is never removed")
    )
  }

  found
}

fn all_running_marks(marks: RunningMarks, month: Month, reader: Reader) -> Set<RunningId> {
  claim every id: RunningId {
    result.has(id) == (marks.row((month, reader, id)) is not none)
  }

  var found = Set<RunningId>()
  for row in marks.all().under((month, reader)) {
    invariant every id: RunningId {
      found.has(id)
        == (marks.row((month, reader, id)) is not none
          and not _rest.rows_left().has((month, reader, id)))
    }

    prove row.key().0 == month
    prove row.key().1 == reader
    found.add(row.key().2)
  }

  found
}

fn all_marks(marks: Marks, month: Month, reader: Reader) -> Map<StoryId, Mark> {
  claim every story: StoryId { result.get(story) == marks.row((month, reader, story)) }

  var found = Map<StoryId, Mark>()
  for row in marks.all().under((month, reader)) {
    invariant every story: StoryId {
      found.get(story)
        == if _rest.rows_left().has((month, reader, story)) {
          none
        } else {
          marks.row((month, reader, story))
        }
    }

    prove row.key().0 == month
    prove row.key().1 == reader
    found[row.key().2] = row.value()
  }

  found
}

// Loads the row, and the marks of just these stories and this running story.
fn load_part(
  state: State,
  month: Month,
  reader: Reader,
  stories: [StoryId],
  running: RunningId?,
) -> History {
  spec whole = whole_history(state, month, reader)

  claim saved_of(state).row(month, reader).is_row_of(result)
  claim result.plain().is_part_of(whole)
  claim if running is some(id) {
    result.running_stories.has(id) == whole.running_stories.has(id)
  }

  claim every story: StoryId {
    if stories.has(story) or state.marks.row((month, reader, story)) is none {
      result.plain().agrees_on(whole, story)
    }
  }

  var found = Map<StoryId, Mark>()
  for done, story in stories {
    invariant every it: StoryId {
      found.get(it)
        == if stories[..done].has(it) { state.marks.row((month, reader, it)) } else { none }
    }

    if state.marks.get((month, reader, story)) is some(mark) { found[story] = mark }
  }

  var found_running = Set<RunningId>()
  if running is some(id) and state.running_marks.has((month, reader, id)) { found_running.add(id) }
  state.history_row(month, reader).with_marks(found, found_running)
}

// The other stories whose marks may matter to this view, of a story in `running`. Those that were
// in it at the last scan only matter to the view that first unlocks it.
fn unscanned(
  state: State,
  month: Month,
  reader: Reader,
  facts: View,
  running: RunningId,
) -> List<StoryId> {
  spec whole = whole_history(state, month, reader)

  proved require state.grouping.row(facts.story) == some(running)
  claim if joins_are_recorded(state) and scans_hold_for(state, month, reader) {
    every story: StoryId {
      if state.grouping.row(story) == some(running)
          and state.marks.row((month, reader, story)) is not none {
        result.has(story) or whole.can_skip(story, running, facts, state.grouping.contents())
      }
    }
  }

  scanned = state.scans.get((month, reader, running)) else 0
  newcomers = joined_since(state, month, reader, running, scanned)
  if scanned == 0 { return newcomers }
  part = load_part(state, month, reader, newcomers + [facts.story], running)
  asked = less_overflow(state, month, reader, facts)
  proof if scans_hold_for(state, month, reader) {
    part_decides_alike(part.plain(), whole, asked, facts, state.grouping.contents())
  }

  is_first_unlock =
    not part.running_stories.has(running) and part.would_unlock(asked, state.grouping)
  if is_first_unlock { joined_since(state, month, reader, running, 0) } else { newcomers }
}

// A list that has each story that the reader has a mark for, and that was put in `running` after
// the event with this number. It's all that were put there or all of theirs, whichever are fewer.
fn joined_since(
  state: State,
  month: Month,
  reader: Reader,
  running: RunningId,
  number: Int,
) -> List<StoryId> {
  claim every story: StoryId {
    if has_joined(state.regroupings, story, running, number)
        and state.marks.row((month, reader, story)) is not none {
      result.has(story)
    }
  }

  joined = count_joined(state.regroupings, running, number)
  if joined == 0 { return [] }
  few_marked(state.marks, month, reader, joined) else all_joined(state.regroupings, running, number)
}

// The stories that the reader has a mark for, unless there are more than `most`.
fn few_marked(marks: Marks, month: Month, reader: Reader, most: Int) -> List<StoryId>? {
  claim if result is some(stories) {
    every story: StoryId {
      marks.row((month, reader, story)) is none or stories.has(story)
    }
  }

  var marked = List<StoryId>()
  for row in marks.all().under((month, reader)) {
    invariant every story: StoryId {
      marks.row((month, reader, story)) is none
        or _rest.rows_left().has((month, reader, story))
        or marked.has(story)
    }

    if marked.size == most { return none }
    marked.push(row.key().2)
  }

  marked
}

fn count_joined(regroupings: Regroupings, running: RunningId, after: Int) -> Int {
  claim every number: Int {
    if number > after
        and regroupings.row(number) is some(change)
        and change.running == some(running) {
      result > 0
    }
  }

  regroupings.all_with_key(it => it.running, running).after(after).count()
}

fn all_joined(regroupings: Regroupings, running: RunningId, after: Int) -> List<StoryId> {
  claim every number: Int {
    if number > after
        and regroupings.row(number) is some(change)
        and change.running == some(running) {
      result.has(change.story)
    }
  }

  regroupings.all_with_key(it => it.running, running).after(after).values().map(it => it.story)
}

// Saves what `history` has gained since it was `loaded`.
fn save(edit state: State, month: Month, reader: Reader, loaded: History, history: History) {
  proved require saved_of(state).row(month, reader).is_row_of(loaded)
  proved require loaded.plain().is_part_of(whole_history(state, month, reader))
  proved require history.includes(loaded)
  proved require history.counted.entry_list().starts_with(loaded.counted.entry_list())
  claim edits_just_histories(old state, state)
  claim if saved_of(old state).are_well_formed() { saved_of(state).are_well_formed() }
  claim only_adds_for(old state, state, month, reader) and identical(state.scans, old state.scans)
  claim whole_history(state, month, reader)
    .is_joined(whole_history(old state, month, reader), history.plain(), loaded.counted.size)

  earlier = state.history_row(month, reader)
  has_room = history.used() + history.running_stories.size <= room_in_row
    and state.overflow_size(month, reader) == 0
  row = if has_room { earlier.with_counts_of(history) } else { copy earlier }
  if row != earlier { state.histories.put((month, reader), copy row) }

  running =
    history.running_stories.difference(loaded.running_stories).difference(row.running_stories)
  add_running_marks(edit state.running_marks, month, reader, running)
  unlocked = history.stories.difference(loaded.stories).difference(row.stories)
  add_marks(edit state.marks, month, reader, unlocked, Mark { is_unlocked: true })
  free_reads = history.free_reads.difference(loaded.free_reads)
  add_marks(edit state.marks, month, reader, free_reads, Mark { is_free_read: true })
  add_overflow(edit state, month, reader, history.counted_from(row.used()))
  prove every id: RunningId {
    saved_of(state).row(month, reader).running_stories.has(id) == row.running_stories.has(id)
  }

  prove every story: StoryId {
    saved_of(state).mark(month, reader, story).is_unlocked
      == (saved_of(old state).mark(month, reader, story).is_unlocked or unlocked.has(story))
  }

  prove every story: StoryId {
    saved_of(state).mark(month, reader, story).is_free_read
      == (saved_of(old state).mark(month, reader, story).is_free_read or free_reads.has(story))
  }

  prove every story: StoryId {
    saved_of(state).row(month, reader).stories.has(story) == row.stories.has(story)
  }

  prove every story: StoryId {
    saved_of(state).row(month, reader).free_reads.has(story) == earlier.free_reads.has(story)
  }

  prove saved_of(state).row(month, reader).counted.entry_list() == row.counted.entry_list()
  prove saved_of(state).overflow_of(month, reader)
    == saved_of(old state).overflow_of(month, reader)
      + history.counted.entry_list()[row.counted.size..]
  proof save_keeps_form(old state, state, month, reader, history, loaded.counted.size)
}

fn add_overflow(edit state: State, month: Month, reader: Reader, views: [CountedView]) {
  claim identical(state, State {
    ..old state,
    overflow: state.overflow,
    overflow_sizes: state.overflow_sizes,
  })

  claim only_adds_overflow(saved_of(old state), saved_of(state), month, reader)
  claim saved_of(state).overflow_of(month, reader)
    == saved_of(old state).overflow_of(month, reader) + views.map(it => it.plain())

  if views.is_empty() { return }
  first = state.overflow_size(month, reader)
  for done, counted in views {
    invariant every number: Int {
      state.overflow.row((month, reader, number))
        == if first <= number < first + done {
          some(views[number - first])
        } else {
          (old state.overflow).row((month, reader, number))
        }
    }

    state.overflow.insert((month, reader, first + done), counted)
  }

  state.overflow_sizes.put((month, reader), first + views.size)
}

fn add_running_marks(
  edit marks: RunningMarks,
  month: Month,
  reader: Reader,
  added: Set<RunningId>,
) {
  claim every key: (Month, Reader, RunningId) {
    (marks.row(key) is not none)
      == ((old marks).row(key) is not none
        or (key.0 == month and key.1 == reader and added.has(key.2)))
  }

  for id in added {
    invariant every key: (Month, Reader, RunningId) {
      (marks.row(key) is not none)
        == ((old marks).row(key) is not none
          or (key.0 == month and key.1 == reader and added.has(key.2) and not _rest.has(key.2)))
    }

    marks.put((month, reader, id), ())
  }
}

fn add_marks(edit marks: Marks, month: Month, reader: Reader, stories: Set<StoryId>, added: Mark) {
  claim every key: (Month, Reader, StoryId) {
    marks.row(key)
      == if key.0 == month and key.1 == reader and stories.has(key.2) {
        some(added.joined_to((old marks).row(key)))
      } else {
        (old marks).row(key)
      }
  }

  for story in stories {
    invariant every key: (Month, Reader, StoryId) {
      marks.row(key)
        == if key.0 == month and key.1 == reader and stories.has(key.2) and not _rest.has(key.2) {
          some(added.joined_to((old marks).row(key)))
        } else {
          (old marks).row(key)
        }
    }

    key = (month, reader, story)
    marks.put(key, added.joined_to(marks.get(key)))
  }
}
