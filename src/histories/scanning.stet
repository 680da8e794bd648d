// Finds the marks that matter to a view of a story that's in a running story.
part of histories

// Loads the marks of the other stories in this view's running story, as far as they may matter to
// it. Returns that running story if there was anything to go through, so that the scan is saved.
fn scan(
  state: State,
  month: Month,
  reader: Reader,
  facts: View,
  edit loaded: Loaded,
) -> RunningId? {
  spec whole = whole_history(state, month, reader)
  spec groups = state.grouping.contents()

  proved require loaded.is_from(state, month, reader)
  proved require loaded.history.plain()
    .stands_in_for(whole, facts.after_using(loaded.overflow_size), facts, groups)
  claim loaded.is_from(state, month, reader)
  claim loaded.history.plain()
    .stands_in_for(whole, facts.after_using(loaded.overflow_size), facts, groups)
  claim result is none or (result == state.grouping.row(facts.story) and not whole.shuts_out(facts))
  claim if can_load_in_part(state, month, reader) {
    loaded.history.plain().has_enough_for(whole, facts, groups)
  }

  running = try state.grouping.get(facts.story)

  // A reader who's shut out is refused whatever the marks say, and the view keeps none of them.
  if loaded.history.shuts_out(facts) { return none }

  last_scan = state.scans.get((month, reader, running))
  var others = joined_since(state, month, reader, running, last_scan)
  load_more(state, month, reader, others, edit loaded)
  proof if can_load_in_part(state, month, reader) {
    asked = facts.after_using(loaded.overflow_size)
    part_decides_alike(loaded.history.plain(), whole, asked, facts, groups)
  }

  // The stories that were there at the last scan only matter to the view that first unlocks it.
  if last_scan is not none
      and not loaded.history.running_stories.has(running)
      and loaded.history.would_unlock(facts, state.grouping, loaded.overflow_size) {
    others = joined_since(state, month, reader, running, none)
    load_more(state, month, reader, others, edit loaded)
  }

  if others.is_empty() { none } else { running }
}

// A list that has each story that the reader has a mark for, and that was put in `running` after
// this scan, or ever if there's none. It's all that were put there or all of theirs, whichever are
// fewer.
fn joined_since(
  state: State,
  month: Month,
  reader: Reader,
  running: RunningId,
  last_scan: Int?,
) -> List<StoryId> {
  claim every story: StoryId {
    if has_joined(state.regroupings, story, running, last_scan)
        and state.marks.row((month, reader, story)) is not none {
      result.has(story)
    }
  }

  joined = count_joined(state.regroupings, running, last_scan)
  if joined == 0 { return [] }
  few_marked(state.marks, month, reader, joined)
    else all_joined(state.regroupings, running, last_scan)
}

// The stories that the reader has a mark for, unless there are more than `most`.
fn few_marked(marks: Marks, month: Month, reader: Reader, most: Int) -> List<StoryId>? {
  claim if result is some(stories) {
    every story: StoryId {
      marks.row((month, reader, story)) is none or stories.has(story)
    }
  }

  var marked = List<StoryId>()
  for row in marks.all().under((month, reader)) {
    invariant every story: StoryId {
      marks.row((month, reader, story)) is none
        or _rest.rows_left().has((month, reader, story))
        or marked.has(story)
    }

    if marked.size == most { return none }
    marked.push(row.key().2)
  }

  marked
}

fn count_joined(regroupings: Regroupings, running: RunningId, after: Int?) -> Int {
  claim every number: Int {
    if is_after(number, after)
        and regroupings.row(number) is some(change)
        and change.running == some(running) {
      result > 0
    }
  }

  joins = regroupings.all_with_key(it => it.running, running)
  if after is some(number) { joins.after(number).count() } else { joins.count() }
}

fn all_joined(regroupings: Regroupings, running: RunningId, after: Int?) -> List<StoryId> {
  claim every number: Int {
    if is_after(number, after)
        and regroupings.row(number) is some(change)
        and change.running == some(running) {
      result.has(change.story)
    }
  }

  joins = regroupings.all_with_key(it => it.running, running)
  changes = if after is some(number) { joins.after(number).values() } else { joins.values() }
  changes.map(it => it.story)
}

fn forget_scans(edit scans: Scans, month: Month, reader: Reader, running: Set<RunningId>) {
  claim every key: (Month, Reader, RunningId) {
    scans.row(key)
      == if key.0 == month and key.1 == reader and running.has(key.2) {
        none
      } else {
        (old scans).row(key)
      }
  }

  for id in running {
    invariant every key: (Month, Reader, RunningId) {
      scans.row(key)
        == if key.0 == month and key.1 == reader and running.has(key.2) and not _rest.has(key.2) {
          none
        } else {
          (old scans).row(key)
        }
    }

    scans.remove((month, reader, id))
  }
}
