// Runs the meter on saved histories. A reader may read any number of stories, so a history's row
// only gains those that cost a free view. Each of the others has a mark of its own, and a view
// loads just the few that it needs. Once it has been through the marks for a running story, it
// saves a check, so that the next view there can start from the stories that have joined since.
import ./catalog { RunningId, StoryId }
import ./meter { History, Mark, Outcome, View, counts_fairly }
import ./month { Month }
import ./plain_meter { merges_alike, part_changes_alike, part_decides_alike, view_settles }
import ./reader { Reader }
import ./saved {
  checks_hold_for, edits_just_histories, has_joined, joins_are_recorded, only_adds_for, saved_of,
  whole_history,
}
import ./state { Checks, Marks, Regroupings, State }

pub fn view(edit state: State, month: Month, reader: Reader, facts: View) -> Outcome {
  spec earlier = whole_history(old state, month, reader)
  spec groups = (old state.grouping).contents()

  claim edits_just_histories(old state, state)
  claim only_adds_for(old state, state, month, reader)
  claim if result is :gift { facts.has_gift }
  claim if result is (:earlier_unlock | :gift | :free_view) {
    whole_history(state, month, reader).stories.has(facts.story)
  }

  // It's just as if the whole history had been loaded.
  claim if joins_are_recorded(old state) and checks_hold_for(old state, month, reader) {
    result == earlier.outcome(facts, groups)
      and whole_history(state, month, reader) == earlier.after_view(facts, groups)
      and checks_hold_for(state, month, reader)
  }

  // A reader who's shut out keeps nothing in the running story, so it mustn't be saved as checked.
  is_shut_out = facts.restriction is not none
    and load_part(state, month, reader, [facts.story]).shuts_out(facts)
  running = if is_shut_out { none } else { state.grouping.get(facts.story) }
  others = if running is some(id) { unchecked(state, month, reader, facts, id) } else { [] }
  loaded = load_part(state, month, reader, others + [facts.story])
  var history = copy loaded
  outcome = history.view(facts, state.grouping)
  if history != loaded { save(edit state, month, reader, loaded, history) }
  spec later = whole_history(state, month, reader)
  prove every id: RunningId {
    later.running_stories.has(id) == history.running_stories.has(id)
  }

  prove every story: StoryId {
    later.stories.has(story) == (earlier.stories.has(story) or history.stories.has(story))
  }

  prove every story: StoryId {
    later.free_reads.has(story) == (earlier.free_reads.has(story) or history.free_reads.has(story))
  }

  prove later.is_joined(earlier, history.plain())
  prove is_shut_out == earlier.shuts_out(facts)
  proof if joins_are_recorded(old state) and checks_hold_for(old state, month, reader) {
    part_changes_alike(loaded.plain(), earlier, later, facts, groups)
    if not is_shut_out { view_settles(earlier, later, facts, groups) }
  }

  if running is some(id) and not others.is_empty() {
    state.checks.put((month, reader, id), state.last_id)
  }

  outcome
}

pub fn merge(edit state: State, month: Month, account: Reader, visitor: Reader) {
  spec own = whole_history(old state, month, account)
  spec theirs = whole_history(old state, month, visitor)

  claim edits_just_histories(old state, state)
  claim only_adds_for(old state, state, month, account)
  claim whole_history(state, month, account)
    == own.after_merge(theirs, (old state.grouping).contents())
  claim counts_fairly(saved_of(state).row(month, account), own, theirs, state.grouping)
  claim checks_hold_for(state, month, account)

  loaded = load_whole(state, month, account)
  anonymous = load_whole(state, month, visitor)
  var history = copy loaded
  history.merge(anonymous, state.grouping)
  proof merges_alike(
    loaded.plain(),
    own,
    anonymous.plain(),
    theirs,
    state.grouping.contents(),
    state.grouping.contents(),
  )
  save(edit state, month, account, loaded, history)
  forget_checks(edit state.checks, month, account)
}

// The visitor's stories may be in running stories that were checked without them.
fn forget_checks(edit checks: Checks, month: Month, reader: Reader) {
  claim every key: (Month, Reader, RunningId) {
    checks.row(key) == if key.0 == month and key.1 == reader { none } else { (old checks).row(key) }
  }

  _ = checks.remove_range(:under((month, reader)))
}

fn load_whole(state: State, month: Month, reader: Reader) -> History {
  claim result.plain() == whole_history(state, month, reader)
  claim saved_of(state).row(month, reader).is_row_of(result)

  state.history_row(month, reader).with_marks(all_marks(state.marks, month, reader))
}

fn all_marks(marks: Marks, month: Month, reader: Reader) -> Map<StoryId, Mark> {
  claim every story: StoryId { result.get(story) == marks.row((month, reader, story)) }

  var found = Map<StoryId, Mark>()
  for row in marks.all().under((month, reader)) {
    invariant every story: StoryId {
      found.get(story)
        == if _rest.rows_left().has((month, reader, story)) {
          none
        } else {
          marks.row((month, reader, story))
        }
    }

    prove row.key().0 == month
    prove row.key().1 == reader
    found[row.key().2] = row.value()
  }

  found
}

// Loads the row, and the marks of just these stories.
fn load_part(state: State, month: Month, reader: Reader, stories: [StoryId]) -> History {
  spec whole = whole_history(state, month, reader)

  claim saved_of(state).row(month, reader).is_row_of(result)
  claim result.plain().is_part_of(whole)
  claim every story: StoryId {
    if stories.has(story) or state.marks.row((month, reader, story)) is none {
      result.plain().agrees_on(whole, story)
    }
  }

  var found = Map<StoryId, Mark>()
  for done, story in stories {
    invariant every it: StoryId {
      found.get(it)
        == if stories[..done].has(it) { state.marks.row((month, reader, it)) } else { none }
    }

    if state.marks.get((month, reader, story)) is some(mark) { found[story] = mark }
  }

  state.history_row(month, reader).with_marks(found)
}

// The other stories whose marks may matter to this view, of a story in `running`. Those that were
// in it at the last check only matter to the view that first unlocks it.
fn unchecked(
  state: State,
  month: Month,
  reader: Reader,
  facts: View,
  running: RunningId,
) -> List<StoryId> {
  spec whole = whole_history(state, month, reader)

  proved require state.grouping.row(facts.story) == some(running)
  claim if joins_are_recorded(state) and checks_hold_for(state, month, reader) {
    every story: StoryId {
      if state.grouping.row(story) == some(running)
          and state.marks.row((month, reader, story)) is not none {
        result.has(story) or whole.can_skip(story, running, facts, state.grouping.contents())
      }
    }
  }

  checked = state.checks.get((month, reader, running)) else 0
  newcomers = joined_since(state, month, reader, running, checked)
  if checked == 0 { return newcomers }
  part = load_part(state, month, reader, newcomers + [facts.story])
  proof if checks_hold_for(state, month, reader) {
    part_decides_alike(part.plain(), whole, facts, state.grouping.contents())
  }

  is_first_unlock =
    not part.running_stories.has(running) and part.would_unlock(facts, state.grouping)
  if is_first_unlock { joined_since(state, month, reader, running, 0) } else { newcomers }
}

// A list that has each story that the reader has a mark for, and that was put in `running` after
// the event with this number. It's all that were put there or all of theirs, whichever are fewer.
fn joined_since(
  state: State,
  month: Month,
  reader: Reader,
  running: RunningId,
  number: Int,
) -> List<StoryId> {
  claim every story: StoryId {
    if has_joined(state.regroupings, story, running, number)
        and state.marks.row((month, reader, story)) is not none {
      result.has(story)
    }
  }

  joined = count_joined(state.regroupings, running, number)
  if joined == 0 { return [] }
  few_marked(state.marks, month, reader, joined) else all_joined(state.regroupings, running, number)
}

// The stories that the reader has a mark for, unless there are more than `most`.
fn few_marked(marks: Marks, month: Month, reader: Reader, most: Int) -> List<StoryId>? {
  claim if result is some(stories) {
    every story: StoryId {
      marks.row((month, reader, story)) is none or stories.has(story)
    }
  }

  var marked = List<StoryId>()
  for row in marks.all().under((month, reader)) {
    invariant every story: StoryId {
      marks.row((month, reader, story)) is none
        or _rest.rows_left().has((month, reader, story))
        or marked.has(story)
    }

    if marked.size == most { return none }
    marked.push(row.key().2)
  }

  marked
}

fn count_joined(regroupings: Regroupings, running: RunningId, after: Int) -> Int {
  claim every number: Int {
    if number > after
        and regroupings.row(number) is some(change)
        and change.running == some(running) {
      result > 0
    }
  }

  regroupings.all_with_key(it => it.running, running).after(after).count()
}

fn all_joined(regroupings: Regroupings, running: RunningId, after: Int) -> List<StoryId> {
  claim every number: Int {
    if number > after
        and regroupings.row(number) is some(change)
        and change.running == some(running) {
      result.has(change.story)
    }
  }

  regroupings.all_with_key(it => it.running, running).after(after).values().map(it => it.story)
}

// Saves what `history` has gained since it was `loaded`.
fn save(edit state: State, month: Month, reader: Reader, loaded: History, history: History) {
  proved require saved_of(state).row(month, reader).is_row_of(loaded)
  proved require loaded.plain().is_part_of(whole_history(state, month, reader))
  proved require history.includes(loaded)
  proved require history.counted.entry_list().starts_with(loaded.counted.entry_list())
  claim edits_just_histories(old state, state)
  claim only_adds_for(old state, state, month, reader) and identical(state.checks, old state.checks)
  claim whole_history(state, month, reader)
    .is_joined(whole_history(old state, month, reader), history.plain())
  claim saved_of(state).row(month, reader).counted == history.counted

  earlier = state.history_row(month, reader)
  row = earlier.with_counts_of(history)
  if row != earlier { state.histories.put((month, reader), copy row) }

  unlocked = history.stories.difference(loaded.stories).difference(row.stories)
  add_marks(edit state.marks, month, reader, unlocked, Mark { is_unlocked: true })
  free_reads = history.free_reads.difference(loaded.free_reads)
  add_marks(edit state.marks, month, reader, free_reads, Mark { is_free_read: true })
  prove every id: RunningId {
    saved_of(state).row(month, reader).running_stories.has(id) == history.running_stories.has(id)
  }

  prove every story: StoryId {
    saved_of(state).mark(month, reader, story).is_unlocked
      == (saved_of(old state).mark(month, reader, story).is_unlocked or unlocked.has(story))
  }

  prove every story: StoryId {
    saved_of(state).mark(month, reader, story).is_free_read
      == (saved_of(old state).mark(month, reader, story).is_free_read or free_reads.has(story))
  }

  prove every story: StoryId {
    saved_of(state).row(month, reader).stories.has(story) == row.stories.has(story)
  }

  prove every story: StoryId {
    saved_of(state).row(month, reader).free_reads.has(story) == earlier.free_reads.has(story)
  }
}

fn add_marks(edit marks: Marks, month: Month, reader: Reader, stories: Set<StoryId>, added: Mark) {
  claim every key: (Month, Reader, StoryId) {
    marks.row(key)
      == if key.0 == month and key.1 == reader and stories.has(key.2) {
        some(added.joined_to((old marks).row(key)))
      } else {
        (old marks).row(key)
      }
  }

  for story in stories {
    invariant every key: (Month, Reader, StoryId) {
      marks.row(key)
        == if key.0 == month and key.1 == reader and stories.has(key.2) and not _rest.has(key.2) {
          some(added.joined_to((old marks).row(key)))
        } else {
          (old marks).row(key)
        }
    }

    key = (month, reader, story)
    marks.put(key, added.joined_to(marks.get(key)))
  }
}
