// Runs the meter on saved histories. A reader may read any number of stories, so a history's row
// only has those that cost a free view. Each of the others has a mark of its own, and a view loads
// just the few that it needs.
import ./catalog { RunningId, StoryId }
import ./meter { History, Mark, Outcome, View }
import ./month { Month }
import ./reader { Reader }
import ./state { State }

pub fn view(edit state: State, month: Month, reader: Reader, facts: View) -> Outcome {
  running = state.grouping.get(facts.story)
  others = if running is some(id) { unchecked(state, month, reader, facts, id) } else { [] }
  loaded = load_part(state, month, reader, others + [facts.story])
  var history = copy loaded
  outcome = history.view(facts, state.grouping)
  if history != loaded { save(edit state, month, reader, loaded, history) }
  if running is some(id) and not others.is_empty() {
    state.checks.put((month, reader, id), state.last_id)
  }

  outcome
}

pub fn merge(edit state: State, month: Month, account: Reader, visitor: Reader) {
  loaded = load_whole(state, month, account)
  var history = copy loaded
  history.merge(load_whole(state, month, visitor), state.grouping)
  save(edit state, month, account, loaded, history)

  // The visitor's stories may be in running stories that were checked without them.
  _ = state.checks.remove_range(:under((month, account)))
}

fn load_whole(state: State, month: Month, reader: Reader) -> History {
  var history = state.history_row(month, reader)
  for row in state.marks.all().under((month, reader)) { history.add_mark(row.key().2, row.value()) }
  history
}

// Loads the row, and the marks of just these stories.
fn load_part(state: State, month: Month, reader: Reader, stories: [StoryId]) -> History {
  var history = state.history_row(month, reader)
  for story in stories {
    if state.marks.get((month, reader, story)) is some(mark) { history.add_mark(story, mark) }
  }

  history
}

// The other stories whose marks may matter to this view, of a story in `running`. Those that were
// in it at the last check only matter to the view that first unlocks it.
fn unchecked(
  state: State,
  month: Month,
  reader: Reader,
  facts: View,
  running: RunningId,
) -> List<StoryId> {
  checked = state.checks.get((month, reader, running)) else 0
  newcomers = joined_since(state, month, reader, running, checked)
  if checked == 0 { return newcomers }
  part = load_part(state, month, reader, newcomers + [facts.story])
  is_first_unlock =
    not part.running_stories.has(running) and part.would_unlock(facts, state.grouping)
  if is_first_unlock { joined_since(state, month, reader, running, 0) } else { newcomers }
}

// A list that has each story that the reader has a mark for, and that was put in `running` after
// the event with this number. It's all that were put there or all of theirs, whichever are fewer.
fn joined_since(
  state: State,
  month: Month,
  reader: Reader,
  running: RunningId,
  number: Int,
) -> List<StoryId> {
  joined = state.regroupings.all_with_key(it => it.running, running).after(number).count()
  if joined == 0 { return [] }

  var marked = List<StoryId>()
  for row in state.marks.all().under((month, reader)) {
    if marked.size == joined {
      joins = state.regroupings.all_with_key(it => it.running, running).after(number).values()
      return joins.map(join => join.story)
    }

    marked.push(row.key().2)
  }

  marked
}

// Saves what `history` has gained since it was `loaded`.
fn save(edit state: State, month: Month, reader: Reader, loaded: History, history: History) {
  earlier = state.history_row(month, reader)
  row = earlier.with_counts_of(history)
  if row != earlier { state.histories.put((month, reader), copy row) }

  for story in history.stories {
    if loaded.stories.has(story) or row.stories.has(story) { continue }
    mark = state.marks.get((month, reader, story)) else Mark {}
    state.marks.put((month, reader, story), Mark { ..mark, is_unlocked: true })
  }

  for story in history.free_reads {
    if loaded.free_reads.has(story) { continue }
    mark = state.marks.get((month, reader, story)) else Mark {}
    state.marks.put((month, reader, story), Mark { ..mark, is_free_read: true })
  }
}
