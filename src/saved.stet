// What the saved rows, marks and checks add up to, for proofs alone. Every change keeps
// `checks_are_right` true, and from that a view is proved to load all the marks that matter.
import server/store
import ./catalog { Grouping, RunningId, StoryId }
import ./meter { History, Mark }
import ./month { Month }
import ./plain_meter { PlainHistory }
import ./reader { Reader }
import ./state { Marks, Regroupings, State }

pub spec data Saved { histories: store.Table<(Month, Reader), History, store.OnDisk>, marks: Marks }

pub spec fn saved_of(state: State) -> Saved {
  Saved { histories: state.histories, marks: state.marks }
}

pub spec fn Saved.row(self, month: Month, reader: Reader) -> History {
  @histories.row((month, reader)) else History()
}

pub spec fn Saved.mark(self, month: Month, reader: Reader, story: StoryId) -> Mark {
  @marks.row((month, reader, story)) else Mark {}
}

spec fn Saved.marked(self, month: Month, reader: Reader) -> SpecSet<StoryId> {
  opaque

  claim every story: StoryId {
    result.has(story) == (@marks.row((month, reader, story)) is not none)
  }

  keys = @marks.contents().keys()
  SpecSet.of(keys.filter(key => key.0 == month and key.1 == reader).map(key => key.2))
}

// A reader's whole history, which is their row and all of their marks.
pub spec fn Saved.whole(self, month: Month, reader: Reader) -> PlainHistory {
  opaque

  claim every story: StoryId {
    result.stories.has(story)
      == (@row(month, reader).stories.has(story) or @mark(month, reader, story).is_unlocked)
  }

  claim every story: StoryId {
    result.free_reads.has(story)
      == (@row(month, reader).free_reads.has(story) or @mark(month, reader, story).is_free_read)
  }

  claim every id: RunningId {
    result.running_stories.has(id) == @row(month, reader).running_stories.has(id)
  }

  claim result.counted == @row(month, reader).counted.entry_list()

  row = @row(month, reader).plain()
  marked = @marked(month, reader)
  PlainHistory {
    ..row,
    stories: row.stories.union(marked.filter(story => @mark(month, reader, story).is_unlocked)),
    free_reads: row.free_reads.union(
      marked.filter(story => @mark(month, reader, story).is_free_read)
    ),
  }
}

pub spec fn whole_history(state: State, month: Month, reader: Reader) -> PlainHistory {
  saved_of(state).whole(month, reader)
}

// Whether nothing has changed but histories, marks and checks.
pub spec fn edits_just_histories(before: State, after: State) -> Bool {
  identical(after, State {
    ..before,
    histories: after.histories,
    marks: after.marks,
    checks: after.checks,
  })
}

// Whether those have only changed for this reader and this month, and the history has lost nothing.
pub spec fn only_adds_for(before: State, after: State, month: Month, reader: Reader) -> Bool {
  (earlier, later) = (saved_of(before).row(month, reader), saved_of(after).row(month, reader))
  after.histories.differs_only_at(before.histories, (month, reader))
    and (before.histories.row((month, reader)) is none
      or after.histories.row((month, reader)) is not none)
    and later.includes(earlier)
    and (every story, _ in earlier.counted { later.counted.has(story) })
    and only_adds_marks(saved_of(before), saved_of(after), month, reader)
    and every key: (Month, Reader, RunningId) {
      (key.0 == month and key.1 == reader) or after.checks.row(key) == before.checks.row(key)
    }
}

spec fn only_adds_marks(before: Saved, after: Saved, month: Month, reader: Reader) -> Bool {
  every key: (Month, Reader, StoryId) {
    if key.0 != month or key.1 != reader {
      after.marks.row(key) == before.marks.row(key)
    } else if before.marks.row(key) is some(earlier) {
      after.marks.row(key) is some(later)
        and (later.is_unlocked or not earlier.is_unlocked)
        and (later.is_free_read or not earlier.is_free_read)
    } else {
      true
    }
  }
}

// Whether the story was put in `running` after the event with this number.
pub spec fn has_joined(
  regroupings: Regroupings,
  story: StoryId,
  running: RunningId,
  after: Int,
) -> Bool {
  any number: Int {
    number > after
      and regroupings.row(number) is some(change)
      and change.story == story
      and change.running == some(running)
  }
}

// Whether each story's joining of its running story is on record.
pub spec fn joins_are_recorded(state: State) -> Bool {
  state.last_id >= 0 and every story: StoryId {
    if state.grouping.row(story) is some(running) {
      has_joined(state.regroupings, story, running, 0)
    }
  }
}

// Whether each story in a running story is settled for this reader, or has joined since their
// check.
pub spec fn checks_hold_for(state: State, month: Month, reader: Reader) -> Bool {
  (every running: RunningId {
    if state.checks.row((month, reader, running)) is some(number) { number <= state.last_id }
  })
    and every story: StoryId {
      if state.grouping.row(story) is some(running)
          and state.checks.row((month, reader, running)) is some(number) {
        whole_history(state, month, reader).is_settled(story, running)
          or has_joined(state.regroupings, story, running, number)
      }
    }
}

pub spec fn checks_are_right(state: State) -> Bool {
  opaque
  joins_are_recorded(state)
    and every month: Month, reader: Reader { checks_hold_for(state, month, reader) }
}

pub proof fn new_state_has_right_checks() { claim checks_are_right(State {}) }

pub proof fn other_histories_stand(before: State, after: State, month: Month, reader: Reader) {
  require only_adds_for(before, after, month, reader)
  claim every its_month: Month, other: Reader {
    (its_month == month and other == reader)
      or whole_history(after, its_month, other) == whole_history(before, its_month, other)
  }
}

pub proof fn visit_keeps_checks(before: State, after: State, month: Month, reader: Reader) {
  require only_adds_for(before, after, month, reader) and after.last_id >= before.last_id
  require identical(after.grouping, before.grouping)
    and identical(after.regroupings, before.regroupings)
  require checks_are_right(before) and checks_hold_for(after, month, reader)
  claim checks_are_right(after)

  other_histories_stand(before, after, month, reader)
}
