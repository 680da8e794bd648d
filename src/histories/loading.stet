// Loads a saved history, in whole or in part.
part of histories

// As much of a saved history as has been loaded.
data Loaded {
  row: History,
  history: History,  // the row, with the marks that have been loaded
  overflow_size: Size,
}

spec fn Loaded.is_from(self, state: State, month: Month, reader: Reader) -> Bool {
  identical(@row, saved_of(state).row(month, reader))
    and @overflow_size == saved_of(state).overflow_size(month, reader)
    and @row.is_row_of(@history)
    and @history.plain().is_part_of(whole_history(state, month, reader))
}

fn load_row(state: State, month: Month, reader: Reader) -> Loaded {
  row = state.history_row(month, reader)
  Loaded { row, history: row, overflow_size: state.overflow_size(month, reader) }
}

// Loads the row, and the marks of just this story and its running story.
fn load_story(state: State, month: Month, reader: Reader, story: StoryId) -> Loaded {
  spec whole = whole_history(state, month, reader)

  claim result.is_from(state, month, reader) and result.history.plain().agrees_on(whole, story)
  claim if state.grouping.row(story) is some(id) {
    result.history.running_stories.has(id) == whole.running_stories.has(id)
  }

  var running_marks = Set<RunningId>()
  if state.grouping.get(story) is some(id) and state.running_marks.has((month, reader, id)) {
    running_marks.add(id)
  }

  var loaded = load_row(state, month, reader)
  loaded.history.add_marks(marks_of(state.marks, month, reader, [story]), running_marks)
  loaded
}

// Loads the marks of these stories as well.
fn load_more(state: State, month: Month, reader: Reader, stories: [StoryId], edit loaded: Loaded) {
  spec whole = whole_history(state, month, reader)

  proved require loaded.is_from(state, month, reader)
  claim loaded.is_from(state, month, reader)
  claim every id: RunningId {
    loaded.history.running_stories.has(id) == (old loaded).history.running_stories.has(id)
  }

  claim every story: StoryId {
    if stories.has(story) or (old loaded).history.plain().agrees_on(whole, story) {
      loaded.history.plain().agrees_on(whole, story)
    }
  }

  loaded.history.add_marks(marks_of(state.marks, month, reader, stories), Set())
}

fn load_all_but_overflow(state: State, month: Month, reader: Reader) -> Loaded {
  claim result.is_from(state, month, reader)
  claim result.history.plain() == PlainHistory {
    ..whole_history(state, month, reader),
    counted: result.history.plain().counted,
  }

  var loaded = load_row(state, month, reader)
  marks = all_marks(state.marks, month, reader)
  loaded.history.add_marks(marks, all_running_marks(state.running_marks, month, reader))
  loaded
}

fn load_whole(state: State, month: Month, reader: Reader) -> History {
  claim result.plain() == whole_history(state, month, reader)

  loaded = load_all_but_overflow(state, month, reader)
  loaded.history.with_counted(load_overflow(state, month, reader))
}

fn load_overflow(state: State, month: Month, reader: Reader) -> List<CountedView> {
  claim result.map(it => it.plain()) == saved_of(state).overflow_of(month, reader)

  var found = List<CountedView>()
  for number in 0..state.overflow_size(month, reader) {
    invariant found.size == number
    invariant every at, it in found { state.overflow.row((month, reader, at)) == some(it) }

    found.push(
      state.overflow.get((month, reader, number)) else panic("a counted view is never removed")
    )
  }

  found
}

fn marks_of(marks: Marks, month: Month, reader: Reader, stories: [StoryId]) -> Map<StoryId, Mark> {
  claim every story: StoryId {
    result.get(story) == if stories.has(story) { marks.row((month, reader, story)) } else { none }
  }

  var found = Map<StoryId, Mark>()
  for story in stories {
    if marks.get((month, reader, story)) is some(mark) { found[story] = mark }
  }

  found
}

fn all_marks(marks: Marks, month: Month, reader: Reader) -> Map<StoryId, Mark> {
  claim every story: StoryId { result.get(story) == marks.row((month, reader, story)) }

  var found = Map<StoryId, Mark>()
  for row in marks.all().under((month, reader)) {
    invariant every story: StoryId {
      found.get(story)
        == if _rest.rows_left().has((month, reader, story)) {
          none
        } else {
          marks.row((month, reader, story))
        }
    }

    prove row.key().0 == month
    prove row.key().1 == reader
    found[row.key().2] = row.value()
  }

  found
}

fn all_running_marks(marks: RunningMarks, month: Month, reader: Reader) -> Set<RunningId> {
  claim every id: RunningId {
    result.has(id) == (marks.row((month, reader, id)) is not none)
  }

  var found = Set<RunningId>()
  for row in marks.all().under((month, reader)) {
    invariant every id: RunningId {
      found.has(id)
        == (marks.row((month, reader, id)) is not none
          and not _rest.rows_left().has((month, reader, id)))
    }

    prove row.key().0 == month
    prove row.key().1 == reader
    found.add(row.key().2)
  }

  found
}
