// What the saved rows, marks, overflow and scans add up to, for proofs alone.
import server/store
import ./catalog { Grouping, RunningId, StoryId }
import ./invariants { watched_part }
import ./meter { CountedView, History, Mark }
import ./month { Month }
import ./plain_meter { PlainCountedView, PlainHistory }
import ./reader { Reader }
import ./state { OverflowSizes, Overflow, Marks, Regroupings, RunningMarks, State }

pub spec data Saved {
  histories: store.Table<(Month, Reader), History, store.OnDisk>,
  marks: Marks,
  running_marks: RunningMarks,
  overflow: Overflow,
  overflow_sizes: OverflowSizes,
}

pub spec fn saved_of(state: State) -> Saved {
  Saved {
    histories: state.histories,
    marks: state.marks,
    running_marks: state.running_marks,
    overflow: state.overflow,
    overflow_sizes: state.overflow_sizes,
  }
}

pub spec fn Saved.row(self, month: Month, reader: Reader) -> History {
  @histories.row((month, reader)) else History()
}

pub spec fn Saved.mark(self, month: Month, reader: Reader, story: StoryId) -> Mark {
  @marks.row((month, reader, story)) else Mark {}
}

spec fn Saved.marked(self, month: Month, reader: Reader) -> SpecSet<StoryId> {
  opaque

  claim every story: StoryId {
    result.has(story) == (@marks.row((month, reader, story)) is not none)
  }

  keys = @marks.contents().keys()
  SpecSet.of(keys.filter(key => key.0 == month and key.1 == reader).map(key => key.2))
}

spec fn Saved.marked_running(self, month: Month, reader: Reader) -> SpecSet<RunningId> {
  opaque

  claim every id: RunningId {
    result.has(id) == (@running_marks.row((month, reader, id)) is not none)
  }

  keys = @running_marks.contents().keys()
  SpecSet.of(keys.filter(key => key.0 == month and key.1 == reader).map(key => key.2))
}

pub spec fn Saved.overflow_size(self, month: Month, reader: Reader) -> Size {
  @overflow_sizes.row((month, reader)) else 0
}

// Each number below the count has a row, so the default is never used.
pub spec fn Saved.overflow_at(self, month: Month, reader: Reader, number: Int) -> PlainCountedView {
  found = if 0 <= number <= Int.max_value() { @overflow.row((month, reader, number)) } else { none }
  (found else CountedView { story: StoryId(0), running: none }).plain()
}

pub spec fn Saved.overflow_of(self, month: Month, reader: Reader) -> [PlainCountedView] {
  opaque

  claim result.size == @overflow_size(month, reader)
  claim every number, it in result { it == @overflow_at(month, reader, number) }

  range_list(0, @overflow_size(month, reader)).map(number => @overflow_at(month, reader, number))
}

// A reader's whole history, which is their row and all of their marks and overflow.
pub spec fn Saved.whole(self, month: Month, reader: Reader) -> PlainHistory {
  opaque

  claim every story: StoryId {
    result.stories.has(story)
      == (@row(month, reader).stories.has(story) or @mark(month, reader, story).is_unlocked)
  }

  claim every story: StoryId {
    result.free_reads.has(story)
      == (@row(month, reader).free_reads.has(story) or @mark(month, reader, story).is_free_read)
  }

  claim every id: RunningId {
    result.running_stories.has(id)
      == (@row(month, reader).running_stories.has(id)
        or @running_marks.row((month, reader, id)) is not none)
  }

  claim result.counted == @row(month, reader).counted.entry_list() + @overflow_of(month, reader)

  row = @row(month, reader).plain()
  marked = @marked(month, reader)
  PlainHistory {
    counted: row.counted + @overflow_of(month, reader),
    running_stories: row.running_stories.union(@marked_running(month, reader)),
    stories: row.stories.union(marked.filter(story => @mark(month, reader, story).is_unlocked)),
    free_reads: row.free_reads.union(
      marked.filter(story => @mark(month, reader, story).is_free_read)
    ),
  }
}

pub spec fn whole_history(state: State, month: Month, reader: Reader) -> PlainHistory {
  saved_of(state).whole(month, reader)
}

// Whether each counted view, of any reader, is saved along with its unlock.
pub spec fn Saved.has_well_formed_histories(self) -> Bool {
  opaque
  every month: Month, reader: Reader { @whole(month, reader).is_well_formed() }
}

// Whether nothing has changed but histories, marks, overflow and scans.
spec fn edits_just_histories(before: State, after: State) -> Bool {
  identical(after, State {
    ..before,
    histories: after.histories,
    marks: after.marks,
    running_marks: after.running_marks,
    overflow: after.overflow,
    overflow_sizes: after.overflow_sizes,
    scans: after.scans,
  })
}

// Whether those have only changed for this reader and this month, and the history has lost nothing.
pub spec fn only_adds_for(before: State, after: State, month: Month, reader: Reader) -> Bool {
  (earlier, later) = (saved_of(before).row(month, reader), saved_of(after).row(month, reader))
  after.histories.differs_only_at(before.histories, (month, reader))
    and (before.histories.row((month, reader)) is none
      or after.histories.row((month, reader)) is not none)
    and later.includes(earlier)
    and (every story, _ in earlier.counted { later.counted.has(story) })
    and only_adds_marks(saved_of(before), saved_of(after), month, reader)
    and only_adds_running_marks(before.running_marks, after.running_marks, month, reader)
    and only_adds_overflow(saved_of(before), saved_of(after), month, reader)
    and every key: (Month, Reader, RunningId) {
      (key.0 == month and key.1 == reader) or after.scans.row(key) == before.scans.row(key)
    }
}

// What a view, a sign-in or a save may do to the store, before its visit is recorded.
pub spec fn only_grows_history(before: State, after: State, month: Month, reader: Reader) -> Bool {
  edits_just_histories(before, after)
    and only_adds_for(before, after, month, reader)
    and if saved_of(before).has_well_formed_histories() {
      saved_of(after).has_well_formed_histories()
    }
}

spec fn only_adds_marks(before: Saved, after: Saved, month: Month, reader: Reader) -> Bool {
  every key: (Month, Reader, StoryId) {
    if key.0 != month or key.1 != reader {
      after.marks.row(key) == before.marks.row(key)
    } else if before.marks.row(key) is some(earlier) {
      after.marks.row(key) is some(later)
        and (later.is_unlocked or not earlier.is_unlocked)
        and (later.is_free_read or not earlier.is_free_read)
    } else {
      true
    }
  }
}

spec fn only_adds_running_marks(
  before: RunningMarks,
  after: RunningMarks,
  month: Month,
  reader: Reader,
) -> Bool {
  every key: (Month, Reader, RunningId) {
    after.row(key) == before.row(key)
      or (key.0 == month and key.1 == reader and before.row(key) is none)
  }
}

pub spec fn only_adds_overflow(before: Saved, after: Saved, month: Month, reader: Reader) -> Bool {
  after.overflow_sizes.differs_only_at(before.overflow_sizes, (month, reader))
    and after.overflow_size(month, reader) >= before.overflow_size(month, reader)
    and every key: (Month, Reader, Int) {
      after.overflow.row(key) == before.overflow.row(key)
        or (key.0 == month and key.1 == reader and before.overflow.row(key) is none)
    }
}

pub spec fn is_after(number: Int, earlier: Int?) -> Bool {
  if earlier is some(it) { number > it }
}

// Whether the story was put in `running` after the event with this number, or ever if there's none.
pub spec fn has_joined(
  regroupings: Regroupings,
  story: StoryId,
  running: RunningId,
  after: Int?,
) -> Bool {
  any number: Int {
    is_after(number, after)
      and regroupings.row(number) is some(change)
      and change.story == story
      and change.running == some(running)
  }
}

// Whether each story's joining of its running story is on record.
spec fn joins_are_recorded(state: State) -> Bool {
  state.last_id >= 0 and every story: StoryId {
    if state.grouping.row(story) is some(running) {
      has_joined(state.regroupings, story, running, none)
    }
  }
}

// Whether each story in a running story is settled for this reader, or has joined since their
// scan.
pub spec fn scans_hold_for(state: State, month: Month, reader: Reader) -> Bool {
  (every running: RunningId {
    if state.scans.row((month, reader, running)) is some(number) { number <= state.last_id }
  })
    and every story: StoryId {
      if state.grouping.row(story) is some(running)
          and state.scans.row((month, reader, running)) is some(number) {
        whole_history(state, month, reader).is_settled(story, running)
          or has_joined(state.regroupings, story, running, number)
      }
    }
}

// Whether a view by this reader can rely on their scans, to find all the marks that matter to it.
pub spec fn can_load_in_part(state: State, month: Month, reader: Reader) -> Bool {
  joins_are_recorded(state) and scans_hold_for(state, month, reader)
}

// Whether that's so of every reader.
pub spec fn scans_are_right(state: State) -> Bool { all_scans_hold(watched_part(state)) }

spec fn all_scans_hold(state: State) -> Bool {
  opaque
  joins_are_recorded(state)
    and every month: Month, reader: Reader { scans_hold_for(state, month, reader) }
}

pub proof fn other_histories_stand(before: State, after: State, month: Month, reader: Reader) {
  require only_adds_for(before, after, month, reader)
  claim every its_month: Month, other: Reader {
    (its_month == month and other == reader)
      or whole_history(after, its_month, other) == whole_history(before, its_month, other)
  }

  prove every its_month: Month, other: Reader {
    (its_month == month and other == reader)
      or saved_of(after).overflow_of(its_month, other)
        == saved_of(before).overflow_of(its_month, other)
  }
}

pub proof fn save_keeps_form(
  before: State,
  after: State,
  month: Month,
  reader: Reader,
  part: History,
  start: Int,
) {
  require only_adds_for(before, after, month, reader)
  require whole_history(after, month, reader)
    .is_joined(whole_history(before, month, reader), part.plain(), start)
  claim if saved_of(before).has_well_formed_histories() {
    saved_of(after).has_well_formed_histories()
  }

  other_histories_stand(before, after, month, reader)
  prove if whole_history(before, month, reader).is_well_formed() {
    whole_history(after, month, reader).is_well_formed()
  }
}
