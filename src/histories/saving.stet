// Saves what a view or a sign-in has added to a history.
part of histories

// How many counted views and running stories a row takes. One that an older version saved may have
// more.
const room_in_row = 32

// What a history has gained, sorted by where it's saved.
data Gains {
  row: History,
  running_stories: Set<RunningId>,
  unlocked: Set<StoryId>,
  free_reads: Set<StoryId>,
  overflow: List<CountedView>,
}

// The row takes the counted views and running stories if it has room for them all.
fn gains_of(history: History, loaded: Loaded) -> Gains {
  proved require loaded.row.counted.size <= history.counted.size

  has_room =
    history.counted.size + history.running_stories.size <= room_in_row and loaded.overflow_size == 0
  row = if has_room { loaded.row.with_counts_of(history) } else { copy loaded.row }
  earlier = loaded.history
  Gains {
    running_stories: history.running_stories
      .difference(earlier.running_stories)
      .difference(row.running_stories),
    unlocked: history.stories.difference(earlier.stories).difference(row.stories),
    free_reads: history.free_reads.difference(earlier.free_reads),
    overflow: history.counted_from(row.counted.size),
    row,
  }
}

// Saves what `history` has gained since it was loaded.
fn save(edit state: State, month: Month, reader: Reader, loaded: Loaded, history: History) {
  proved require loaded.is_from(state, month, reader)
  proved require history.includes(loaded.history)
  proved require history.counted.entry_list().starts_with(loaded.history.counted.entry_list())
  claim only_grows_history(old state, state, month, reader)
    and identical(state.scans, old state.scans)
  claim whole_history(state, month, reader).is_joined(
    whole_history(old state, month, reader),
    history.plain(),
    loaded.history.counted.size,
  )

  if history == loaded.history { return }
  gains = gains_of(history, loaded)
  spec (row, unlocked, free_reads) = (gains.row, gains.unlocked, gains.free_reads)
  if gains.row != loaded.row { state.histories.put((month, reader), gains.row) }
  add_running_marks(edit state.running_marks, month, reader, gains.running_stories)
  add_marks(edit state.marks, month, reader, gains.unlocked, Mark { is_unlocked: true })
  add_marks(edit state.marks, month, reader, gains.free_reads, Mark { is_free_read: true })
  add_overflow(edit state, month, reader, gains.overflow)

  // The rest is proof: first of what each table now holds, and then of what they add up to.
  prove only_adds_for(old state, state, month, reader)
  prove every id: RunningId {
    saved_of(state).row(month, reader).running_stories.has(id) == row.running_stories.has(id)
  }

  prove every story: StoryId {
    saved_of(state).mark(month, reader, story).is_unlocked
      == (saved_of(old state).mark(month, reader, story).is_unlocked or unlocked.has(story))
  }

  prove every story: StoryId {
    saved_of(state).mark(month, reader, story).is_free_read
      == (saved_of(old state).mark(month, reader, story).is_free_read or free_reads.has(story))
  }

  prove every story: StoryId {
    saved_of(state).row(month, reader).stories.has(story) == row.stories.has(story)
  }

  prove every story: StoryId {
    saved_of(state).row(month, reader).free_reads.has(story) == loaded.row.free_reads.has(story)
  }

  prove saved_of(state).row(month, reader).counted.entry_list() == row.counted.entry_list()
  prove saved_of(state).overflow_of(month, reader)
    == saved_of(old state).overflow_of(month, reader)
      + history.counted.entry_list()[row.counted.size..]
  spec (earlier, later) =
    (whole_history(old state, month, reader), whole_history(state, month, reader))
  prove later.counted == earlier.counted + history.plain().counted[loaded.history.counted.size..]
  prove every id: RunningId {
    later.running_stories.has(id)
      == (earlier.running_stories.has(id) or history.running_stories.has(id))
  }

  prove every story: StoryId {
    later.stories.has(story) == (earlier.stories.has(story) or history.stories.has(story))
  }

  prove every story: StoryId {
    later.free_reads.has(story) == (earlier.free_reads.has(story) or history.free_reads.has(story))
  }

  proof save_keeps_form(old state, state, month, reader, history, loaded.history.counted.size)
}

fn add_running_marks(
  edit marks: RunningMarks,
  month: Month,
  reader: Reader,
  added: Set<RunningId>,
) {
  claim every key: (Month, Reader, RunningId) {
    (marks.row(key) is not none)
      == ((old marks).row(key) is not none
        or (key.0 == month and key.1 == reader and added.has(key.2)))
  }

  for id in added {
    invariant every key: (Month, Reader, RunningId) {
      (marks.row(key) is not none)
        == ((old marks).row(key) is not none
          or (key.0 == month and key.1 == reader and added.has(key.2) and not _rest.has(key.2)))
    }

    marks.put((month, reader, id), ())
  }
}

fn add_marks(edit marks: Marks, month: Month, reader: Reader, stories: Set<StoryId>, added: Mark) {
  claim every key: (Month, Reader, StoryId) {
    marks.row(key)
      == if key.0 == month and key.1 == reader and stories.has(key.2) {
        some(added.joined_to((old marks).row(key)))
      } else {
        (old marks).row(key)
      }
  }

  for story in stories {
    invariant every key: (Month, Reader, StoryId) {
      marks.row(key)
        == if key.0 == month and key.1 == reader and stories.has(key.2) and not _rest.has(key.2) {
          some(added.joined_to((old marks).row(key)))
        } else {
          (old marks).row(key)
        }
    }

    key = (month, reader, story)
    marks.put(key, added.joined_to(marks.get(key)))
  }
}

fn add_overflow(edit state: State, month: Month, reader: Reader, views: [CountedView]) {
  claim identical(state, State {
    ..old state,
    overflow: state.overflow,
    overflow_sizes: state.overflow_sizes,
  })

  claim only_adds_overflow(saved_of(old state), saved_of(state), month, reader)
  claim saved_of(state).overflow_of(month, reader)
    == saved_of(old state).overflow_of(month, reader) + views.map(it => it.plain())

  if views.is_empty() { return }
  first = state.overflow_size(month, reader)
  for done, counted in views {
    invariant every number: Int {
      state.overflow.row((month, reader, number))
        == if first <= number < first + done {
          some(views[number - first])
        } else {
          (old state.overflow).row((month, reader, number))
        }
    }

    state.overflow.insert((month, reader, first + done), counted)
  }

  state.overflow_sizes.put((month, reader), first + views.size)
}
