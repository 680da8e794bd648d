// Runs the meter on saved histories. A history has no limit, so it's saved in pieces, and a view
// loads just the few that it needs:
// - Its *row* has the first few counted views and unlocked running stories.
// - Each other story or running story has a *mark* of its own.
// - The later counted views are its *overflow*, of which a view only needs the size.
// - A *scan* is a view's going through the marks for a running story. The time of the last is
//   saved, so that the next view there can start from the stories that have joined since.
import ./catalog { RunningId, StoryId }
import ./meter { CountedView, History, Mark, Outcome, View }
import ./month { Month }
import ./plain_meter {
  PlainHistory, merge_is_fair, merge_settles, merges_alike, part_merges_alike, part_changes_alike,
  part_decides_alike, view_settles,
}
import ./reader { Reader }
import ./saved {
  scans_hold_for, edits_just_histories, has_joined, is_after, joins_are_recorded,
  only_adds_overflow, only_adds_for, save_keeps_form, saved_of, whole_history,
}
import ./state { Scans, Marks, Regroupings, RunningMarks, State }

// How many counted views and running stories a row takes. One that an older version saved may have
// more.
const room_in_row = 32

// How many free views the reader has had.
pub fn used(state: State, month: Month, reader: Reader) -> Int {
  claim result == whole_history(state, month, reader).counted.size

  state.history_row(month, reader).counted.size + state.overflow_size(month, reader)
}

pub fn view(edit state: State, month: Month, reader: Reader, facts: View) -> Outcome {
  spec earlier = whole_history(old state, month, reader)
  spec groups = (old state.grouping).contents()

  claim edits_just_histories(old state, state)
  claim if saved_of(old state).are_well_formed() { saved_of(state).are_well_formed() }
  claim only_adds_for(old state, state, month, reader)
  claim if result is :gift { facts.has_gift }
  claim if result is (:earlier_unlock | :gift | :free_view) {
    whole_history(state, month, reader).stories.has(facts.story)
  }

  // It's just as if the whole history had been loaded.
  claim if joins_are_recorded(old state) and scans_hold_for(old state, month, reader) {
    result == earlier.outcome(facts, groups)
      and whole_history(state, month, reader) == earlier.after_view(facts, groups)
      and scans_hold_for(state, month, reader)
  }

  var loaded = load_story(state, month, reader, facts.story)
  scanned = scan(state, month, reader, facts, edit loaded)
  var history = copy loaded.history
  outcome = history.view(facts, state.grouping, unloaded: loaded.overflow_size)
  if history != loaded.history { save(edit state, month, reader, loaded, history) }
  spec later = whole_history(state, month, reader)
  prove every id: RunningId {
    later.running_stories.has(id)
      == (earlier.running_stories.has(id) or history.running_stories.has(id))
  }

  prove every story: StoryId {
    later.stories.has(story) == (earlier.stories.has(story) or history.stories.has(story))
  }

  prove every story: StoryId {
    later.free_reads.has(story) == (earlier.free_reads.has(story) or history.free_reads.has(story))
  }

  prove later.is_joined(earlier, history.plain(), loaded.history.counted.size)
  proof if joins_are_recorded(old state) and scans_hold_for(old state, month, reader) {
    asked = facts.after_using(loaded.overflow_size)
    part_changes_alike(loaded.history.plain(), earlier, later, asked, facts, groups)
    if not earlier.shuts_out(facts) { view_settles(earlier, later, facts, groups) }
  }

  if scanned is some(running) { state.scans.put((month, reader, running), state.last_id) }
  outcome
}

pub fn merge(edit state: State, month: Month, account: Reader, visitor: Reader) {
  spec own = whole_history(old state, month, account)
  spec theirs = whole_history(old state, month, visitor)

  claim edits_just_histories(old state, state)
  claim if saved_of(old state).are_well_formed() { saved_of(state).are_well_formed() }
  claim only_adds_for(old state, state, month, account)
  claim whole_history(state, month, account)
    == own.after_merge(theirs, (old state.grouping).contents())
  claim if own.is_well_formed() {
    whole_history(state, month, account).counts_fairly(own, theirs, (old state.grouping).contents())
  }

  claim if scans_hold_for(old state, month, account) { scans_hold_for(state, month, account) }

  loaded = load_all_but_overflow(state, month, account)
  anonymous = load_whole(state, month, visitor)
  var history = copy loaded.history
  history.merge(anonymous, state.grouping)
  save(edit state, month, account, loaded, history)
  spec (merged, groups) = (whole_history(state, month, account), state.grouping.contents())
  proof part_merges_alike(loaded.history.plain(), own, merged, anonymous.plain(), groups)
  proof merges_alike(own, own, anonymous.plain(), theirs, groups, groups)
  proof merge_is_fair(merged, own, theirs, groups)
  proof merge_settles(merged, own, theirs, groups)

  // The visitor may bring unlocked stories to running stories that were scanned without them. That
  // doesn't matter in one that's unlocked for the month.
  unsettled = anonymous.all_open_running(state.grouping).difference(history.running_stories)
  prove every story: StoryId {
    if state.grouping.row(story) is some(id) and own.is_settled(story, id) {
      merged.is_settled(story, id) or unsettled.has(id)
    }
  }

  forget_scans(edit state.scans, month, account, unsettled)
}

fn forget_scans(edit scans: Scans, month: Month, reader: Reader, running: Set<RunningId>) {
  claim every key: (Month, Reader, RunningId) {
    scans.row(key)
      == if key.0 == month and key.1 == reader and running.has(key.2) {
        none
      } else {
        (old scans).row(key)
      }
  }

  for id in running {
    invariant every key: (Month, Reader, RunningId) {
      scans.row(key)
        == if key.0 == month and key.1 == reader and running.has(key.2) and not _rest.has(key.2) {
          none
        } else {
          (old scans).row(key)
        }
    }

    scans.remove((month, reader, id))
  }
}

// As much of a saved history as has been loaded.
data Loaded {
  row: History,
  history: History,  // the row, with the marks that have been loaded
  overflow_size: Size,
}

spec fn Loaded.is_from(self, state: State, month: Month, reader: Reader) -> Bool {
  identical(@row, saved_of(state).row(month, reader))
    and @overflow_size == saved_of(state).overflow_size(month, reader)
    and @row.is_row_of(@history)
    and @history.plain().is_part_of(whole_history(state, month, reader))
}

fn load_row(state: State, month: Month, reader: Reader) -> Loaded {
  row = state.history_row(month, reader)
  Loaded { row, history: row, overflow_size: state.overflow_size(month, reader) }
}

// Loads the row, and the marks of just this story and its running story.
fn load_story(state: State, month: Month, reader: Reader, story: StoryId) -> Loaded {
  spec whole = whole_history(state, month, reader)

  claim result.is_from(state, month, reader) and result.history.plain().agrees_on(whole, story)
  claim if state.grouping.row(story) is some(id) {
    result.history.running_stories.has(id) == whole.running_stories.has(id)
  }

  var running_marks = Set<RunningId>()
  if state.grouping.get(story) is some(id) and state.running_marks.has((month, reader, id)) {
    running_marks.add(id)
  }

  var loaded = load_row(state, month, reader)
  loaded.history.add_marks(marks_of(state.marks, month, reader, [story]), running_marks)
  loaded
}

// Loads the marks of these stories as well.
fn load_more(state: State, month: Month, reader: Reader, stories: [StoryId], edit loaded: Loaded) {
  spec whole = whole_history(state, month, reader)

  proved require loaded.is_from(state, month, reader)
  claim loaded.is_from(state, month, reader)
  claim every id: RunningId {
    loaded.history.running_stories.has(id) == (old loaded).history.running_stories.has(id)
  }

  claim every story: StoryId {
    if stories.has(story) or (old loaded).history.plain().agrees_on(whole, story) {
      loaded.history.plain().agrees_on(whole, story)
    }
  }

  loaded.history.add_marks(marks_of(state.marks, month, reader, stories), Set())
}

fn load_all_but_overflow(state: State, month: Month, reader: Reader) -> Loaded {
  claim result.is_from(state, month, reader)
  claim result.history.plain() == PlainHistory {
    ..whole_history(state, month, reader),
    counted: result.history.plain().counted,
  }

  var loaded = load_row(state, month, reader)
  marks = all_marks(state.marks, month, reader)
  loaded.history.add_marks(marks, all_running_marks(state.running_marks, month, reader))
  loaded
}

fn load_whole(state: State, month: Month, reader: Reader) -> History {
  claim result.plain() == whole_history(state, month, reader)

  loaded = load_all_but_overflow(state, month, reader)
  loaded.history.with_counted(load_overflow(state, month, reader))
}

fn load_overflow(state: State, month: Month, reader: Reader) -> List<CountedView> {
  claim result.map(it => it.plain()) == saved_of(state).overflow_of(month, reader)

  var found = List<CountedView>()
  for number in 0..state.overflow_size(month, reader) {
    invariant found.size == number
    invariant every at, it in found { state.overflow.row((month, reader, at)) == some(it) }

    found.push(
      state.overflow.get((month, reader, number)) else panic("a counted view is never removed")
    )
  }

  found
}

fn all_running_marks(marks: RunningMarks, month: Month, reader: Reader) -> Set<RunningId> {
  claim every id: RunningId {
    result.has(id) == (marks.row((month, reader, id)) is not none)
  }

  var found = Set<RunningId>()
  for row in marks.all().under((month, reader)) {
    invariant every id: RunningId {
      found.has(id)
        == (marks.row((month, reader, id)) is not none
          and not _rest.rows_left().has((month, reader, id)))
    }

    prove row.key().0 == month
    prove row.key().1 == reader
    found.add(row.key().2)
  }

  found
}

fn all_marks(marks: Marks, month: Month, reader: Reader) -> Map<StoryId, Mark> {
  claim every story: StoryId { result.get(story) == marks.row((month, reader, story)) }

  var found = Map<StoryId, Mark>()
  for row in marks.all().under((month, reader)) {
    invariant every story: StoryId {
      found.get(story)
        == if _rest.rows_left().has((month, reader, story)) {
          none
        } else {
          marks.row((month, reader, story))
        }
    }

    prove row.key().0 == month
    prove row.key().1 == reader
    found[row.key().2] = row.value()
  }

  found
}

fn marks_of(marks: Marks, month: Month, reader: Reader, stories: [StoryId]) -> Map<StoryId, Mark> {
  claim every story: StoryId {
    result.get(story) == if stories.has(story) { marks.row((month, reader, story)) } else { none }
  }

  var found = Map<StoryId, Mark>()
  for done, story in stories {
    invariant every it: StoryId {
      found.get(it) == if stories[..done].has(it) { marks.row((month, reader, it)) } else { none }
    }

    if marks.get((month, reader, story)) is some(mark) { found[story] = mark }
  }

  found
}

// Loads the marks of the other stories in this view's running story, as far as they may matter to
// it. Returns that running story if there was anything to go through, so that the scan is saved.
fn scan(
  state: State,
  month: Month,
  reader: Reader,
  facts: View,
  edit loaded: Loaded,
) -> RunningId? {
  spec whole = whole_history(state, month, reader)
  spec groups = state.grouping.contents()

  proved require loaded.is_from(state, month, reader)
  proved require loaded.history.plain()
    .stands_in_for(whole, facts.after_using(loaded.overflow_size), facts, groups)
  claim loaded.is_from(state, month, reader)
  claim loaded.history.plain()
    .stands_in_for(whole, facts.after_using(loaded.overflow_size), facts, groups)
  claim result is none or (result == state.grouping.row(facts.story) and not whole.shuts_out(facts))
  claim if joins_are_recorded(state) and scans_hold_for(state, month, reader) {
    loaded.history.plain().has_enough_for(whole, facts, groups)
  }

  running = try state.grouping.get(facts.story)

  // A reader who's shut out is refused whatever the marks say, and the view keeps none of them.
  if loaded.history.shuts_out(facts) { return none }

  last_scan = state.scans.get((month, reader, running))
  var others = joined_since(state, month, reader, running, last_scan)
  load_more(state, month, reader, others, edit loaded)
  proof if joins_are_recorded(state) and scans_hold_for(state, month, reader) {
    asked = facts.after_using(loaded.overflow_size)
    part_decides_alike(loaded.history.plain(), whole, asked, facts, groups)
  }

  // The stories that were there at the last scan only matter to the view that first unlocks it.
  if last_scan is not none
      and not loaded.history.running_stories.has(running)
      and loaded.history.would_unlock(facts, state.grouping, loaded.overflow_size) {
    others = joined_since(state, month, reader, running, none)
    load_more(state, month, reader, others, edit loaded)
  }

  if others.is_empty() { none } else { running }
}

// A list that has each story that the reader has a mark for, and that was put in `running` after
// this scan, or ever if there's none. It's all that were put there or all of theirs, whichever are
// fewer.
fn joined_since(
  state: State,
  month: Month,
  reader: Reader,
  running: RunningId,
  last_scan: Int?,
) -> List<StoryId> {
  claim every story: StoryId {
    if has_joined(state.regroupings, story, running, last_scan)
        and state.marks.row((month, reader, story)) is not none {
      result.has(story)
    }
  }

  joined = count_joined(state.regroupings, running, last_scan)
  if joined == 0 { return [] }
  few_marked(state.marks, month, reader, joined)
    else all_joined(state.regroupings, running, last_scan)
}

// The stories that the reader has a mark for, unless there are more than `most`.
fn few_marked(marks: Marks, month: Month, reader: Reader, most: Int) -> List<StoryId>? {
  claim if result is some(stories) {
    every story: StoryId {
      marks.row((month, reader, story)) is none or stories.has(story)
    }
  }

  var marked = List<StoryId>()
  for row in marks.all().under((month, reader)) {
    invariant every story: StoryId {
      marks.row((month, reader, story)) is none
        or _rest.rows_left().has((month, reader, story))
        or marked.has(story)
    }

    if marked.size == most { return none }
    marked.push(row.key().2)
  }

  marked
}

fn count_joined(regroupings: Regroupings, running: RunningId, after: Int?) -> Int {
  claim every number: Int {
    if is_after(number, after)
        and regroupings.row(number) is some(change)
        and change.running == some(running) {
      result > 0
    }
  }

  joins = regroupings.all_with_key(it => it.running, running)
  if after is some(number) { joins.after(number).count() } else { joins.count() }
}

fn all_joined(regroupings: Regroupings, running: RunningId, after: Int?) -> List<StoryId> {
  claim every number: Int {
    if is_after(number, after)
        and regroupings.row(number) is some(change)
        and change.running == some(running) {
      result.has(change.story)
    }
  }

  joins = regroupings.all_with_key(it => it.running, running)
  changes = if after is some(number) { joins.after(number).values() } else { joins.values() }
  changes.map(it => it.story)
}

// What a history has gained, sorted by where it's saved.
data Gains {
  row: History,
  running_stories: Set<RunningId>,
  unlocked: Set<StoryId>,
  free_reads: Set<StoryId>,
  overflow: List<CountedView>,
}

// The row takes the counted views and running stories if it has room for them all.
fn gains_of(history: History, loaded: Loaded) -> Gains {
  proved require loaded.row.counted.size <= history.counted.size

  has_room =
    history.counted.size + history.running_stories.size <= room_in_row and loaded.overflow_size == 0
  row = if has_room { loaded.row.with_counts_of(history) } else { copy loaded.row }
  earlier = loaded.history
  Gains {
    running_stories: history.running_stories
      .difference(earlier.running_stories)
      .difference(row.running_stories),
    unlocked: history.stories.difference(earlier.stories).difference(row.stories),
    free_reads: history.free_reads.difference(earlier.free_reads),
    overflow: history.counted_from(row.counted.size),
    row,
  }
}

// Saves what `history` has gained since it was loaded.
fn save(edit state: State, month: Month, reader: Reader, loaded: Loaded, history: History) {
  proved require loaded.is_from(state, month, reader)
  proved require history.includes(loaded.history)
  proved require history.counted.entry_list().starts_with(loaded.history.counted.entry_list())
  claim edits_just_histories(old state, state)
  claim if saved_of(old state).are_well_formed() { saved_of(state).are_well_formed() }
  claim only_adds_for(old state, state, month, reader) and identical(state.scans, old state.scans)
  claim whole_history(state, month, reader).is_joined(
    whole_history(old state, month, reader),
    history.plain(),
    loaded.history.counted.size,
  )

  gains = gains_of(history, loaded)
  spec (row, unlocked, free_reads) = (gains.row, gains.unlocked, gains.free_reads)
  if gains.row != loaded.row { state.histories.put((month, reader), gains.row) }
  add_running_marks(edit state.running_marks, month, reader, gains.running_stories)
  add_marks(edit state.marks, month, reader, gains.unlocked, Mark { is_unlocked: true })
  add_marks(edit state.marks, month, reader, gains.free_reads, Mark { is_free_read: true })
  add_overflow(edit state, month, reader, gains.overflow)
  prove every id: RunningId {
    saved_of(state).row(month, reader).running_stories.has(id) == row.running_stories.has(id)
  }

  prove every story: StoryId {
    saved_of(state).mark(month, reader, story).is_unlocked
      == (saved_of(old state).mark(month, reader, story).is_unlocked or unlocked.has(story))
  }

  prove every story: StoryId {
    saved_of(state).mark(month, reader, story).is_free_read
      == (saved_of(old state).mark(month, reader, story).is_free_read or free_reads.has(story))
  }

  prove every story: StoryId {
    saved_of(state).row(month, reader).stories.has(story) == row.stories.has(story)
  }

  prove every story: StoryId {
    saved_of(state).row(month, reader).free_reads.has(story) == loaded.row.free_reads.has(story)
  }

  prove saved_of(state).row(month, reader).counted.entry_list() == row.counted.entry_list()
  prove saved_of(state).overflow_of(month, reader)
    == saved_of(old state).overflow_of(month, reader)
      + history.counted.entry_list()[row.counted.size..]
  proof save_keeps_form(old state, state, month, reader, history, loaded.history.counted.size)
}

fn add_overflow(edit state: State, month: Month, reader: Reader, views: [CountedView]) {
  claim identical(state, State {
    ..old state,
    overflow: state.overflow,
    overflow_sizes: state.overflow_sizes,
  })

  claim only_adds_overflow(saved_of(old state), saved_of(state), month, reader)
  claim saved_of(state).overflow_of(month, reader)
    == saved_of(old state).overflow_of(month, reader) + views.map(it => it.plain())

  if views.is_empty() { return }
  first = state.overflow_size(month, reader)
  for done, counted in views {
    invariant every number: Int {
      state.overflow.row((month, reader, number))
        == if first <= number < first + done {
          some(views[number - first])
        } else {
          (old state.overflow).row((month, reader, number))
        }
    }

    state.overflow.insert((month, reader, first + done), counted)
  }

  state.overflow_sizes.put((month, reader), first + views.size)
}

fn add_running_marks(
  edit marks: RunningMarks,
  month: Month,
  reader: Reader,
  added: Set<RunningId>,
) {
  claim every key: (Month, Reader, RunningId) {
    (marks.row(key) is not none)
      == ((old marks).row(key) is not none
        or (key.0 == month and key.1 == reader and added.has(key.2)))
  }

  for id in added {
    invariant every key: (Month, Reader, RunningId) {
      (marks.row(key) is not none)
        == ((old marks).row(key) is not none
          or (key.0 == month and key.1 == reader and added.has(key.2) and not _rest.has(key.2)))
    }

    marks.put((month, reader, id), ())
  }
}

fn add_marks(edit marks: Marks, month: Month, reader: Reader, stories: Set<StoryId>, added: Mark) {
  claim every key: (Month, Reader, StoryId) {
    marks.row(key)
      == if key.0 == month and key.1 == reader and stories.has(key.2) {
        some(added.joined_to((old marks).row(key)))
      } else {
        (old marks).row(key)
      }
  }

  for story in stories {
    invariant every key: (Month, Reader, StoryId) {
      marks.row(key)
        == if key.0 == month and key.1 == reader and stories.has(key.2) and not _rest.has(key.2) {
          some(added.joined_to((old marks).row(key)))
        } else {
          (old marks).row(key)
        }
    }

    key = (month, reader, story)
    marks.put(key, added.joined_to(marks.get(key)))
  }
}
