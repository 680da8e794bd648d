// What the saved rows, marks, charges and checks add up to, for proofs alone. Every change keeps
// `checks_are_right` true, and from that a view is proved to load all the marks that matter.
import server/store
import ./catalog { Grouping, RunningId, StoryId }
import ./meter { Charge, History, Mark }
import ./month { Month }
import ./plain_meter { Counted, PlainHistory }
import ./reader { Reader }
import ./state { ChargeCounts, Charges, Marks, Regroupings, RunningMarks, State }

pub spec data Saved {
  histories: store.Table<(Month, Reader), History, store.OnDisk>,
  marks: Marks,
  running_marks: RunningMarks,
  charges: Charges,
  charge_counts: ChargeCounts,
}

pub spec fn saved_of(state: State) -> Saved {
  Saved {
    histories: state.histories,
    marks: state.marks,
    running_marks: state.running_marks,
    charges: state.charges,
    charge_counts: state.charge_counts,
  }
}

pub spec fn Saved.row(self, month: Month, reader: Reader) -> History {
  @histories.row((month, reader)) else History()
}

pub spec fn Saved.mark(self, month: Month, reader: Reader, story: StoryId) -> Mark {
  @marks.row((month, reader, story)) else Mark {}
}

spec fn Saved.marked(self, month: Month, reader: Reader) -> SpecSet<StoryId> {
  opaque

  claim every story: StoryId {
    result.has(story) == (@marks.row((month, reader, story)) is not none)
  }

  keys = @marks.contents().keys()
  SpecSet.of(keys.filter(key => key.0 == month and key.1 == reader).map(key => key.2))
}

spec fn Saved.marked_running(self, month: Month, reader: Reader) -> SpecSet<RunningId> {
  opaque

  claim every id: RunningId {
    result.has(id) == (@running_marks.row((month, reader, id)) is not none)
  }

  keys = @running_marks.contents().keys()
  SpecSet.of(keys.filter(key => key.0 == month and key.1 == reader).map(key => key.2))
}

pub spec fn Saved.charge_count(self, month: Month, reader: Reader) -> Size {
  @charge_counts.row((month, reader)) else 0
}

// Each number below the count has a row, so the default is never used.
pub spec fn Saved.charge(self, month: Month, reader: Reader, number: Int) -> Counted {
  found = if 0 <= number <= Int.max_value() { @charges.row((month, reader, number)) } else { none }
  (found else Charge { story: StoryId(0), running: none }).plain()
}

pub spec fn Saved.charged(self, month: Month, reader: Reader) -> [Counted] {
  opaque

  claim result.size == @charge_count(month, reader)
  claim every number, it in result { it == @charge(month, reader, number) }

  range_list(0, @charge_count(month, reader)).map(number => @charge(month, reader, number))
}

// A reader's whole history, which is their row and all of their marks and charges.
pub spec fn Saved.whole(self, month: Month, reader: Reader) -> PlainHistory {
  opaque

  claim every story: StoryId {
    result.stories.has(story)
      == (@row(month, reader).stories.has(story) or @mark(month, reader, story).is_unlocked)
  }

  claim every story: StoryId {
    result.free_reads.has(story)
      == (@row(month, reader).free_reads.has(story) or @mark(month, reader, story).is_free_read)
  }

  claim every id: RunningId {
    result.running_stories.has(id)
      == (@row(month, reader).running_stories.has(id)
        or @running_marks.row((month, reader, id)) is not none)
  }

  claim result.counted == @row(month, reader).counted.entry_list() + @charged(month, reader)

  row = @row(month, reader).plain()
  marked = @marked(month, reader)
  PlainHistory {
    counted: row.counted + @charged(month, reader),
    running_stories: row.running_stories.union(@marked_running(month, reader)),
    stories: row.stories.union(marked.filter(story => @mark(month, reader, story).is_unlocked)),
    free_reads: row.free_reads.union(
      marked.filter(story => @mark(month, reader, story).is_free_read)
    ),
  }
}

pub spec fn whole_history(state: State, month: Month, reader: Reader) -> PlainHistory {
  saved_of(state).whole(month, reader)
}

pub spec fn Saved.has_what_was_paid_for(self) -> Bool {
  opaque
  every month: Month, reader: Reader { @whole(month, reader).has_what_it_paid_for() }
}

// That covers a new store, and one that an older version saved.
pub proof fn rows_have_what_was_paid_for(saved: Saved) {
  require every key: (Month, Reader) { saved.charge_counts.row(key) is none }
  claim saved.has_what_was_paid_for()
}

// Whether nothing has changed but histories, marks, charges and checks.
pub spec fn edits_just_histories(before: State, after: State) -> Bool {
  identical(after, State {
    ..before,
    histories: after.histories,
    marks: after.marks,
    running_marks: after.running_marks,
    charges: after.charges,
    charge_counts: after.charge_counts,
    checks: after.checks,
  })
}

// Whether those have only changed for this reader and this month, and the history has lost nothing.
pub spec fn only_adds_for(before: State, after: State, month: Month, reader: Reader) -> Bool {
  (earlier, later) = (saved_of(before).row(month, reader), saved_of(after).row(month, reader))
  after.histories.differs_only_at(before.histories, (month, reader))
    and (before.histories.row((month, reader)) is none
      or after.histories.row((month, reader)) is not none)
    and later.includes(earlier)
    and (every story, _ in earlier.counted { later.counted.has(story) })
    and only_adds_marks(saved_of(before), saved_of(after), month, reader)
    and only_adds_running_marks(before.running_marks, after.running_marks, month, reader)
    and only_adds_charges(saved_of(before), saved_of(after), month, reader)
    and every key: (Month, Reader, RunningId) {
      (key.0 == month and key.1 == reader) or after.checks.row(key) == before.checks.row(key)
    }
}

spec fn only_adds_marks(before: Saved, after: Saved, month: Month, reader: Reader) -> Bool {
  every key: (Month, Reader, StoryId) {
    if key.0 != month or key.1 != reader {
      after.marks.row(key) == before.marks.row(key)
    } else if before.marks.row(key) is some(earlier) {
      after.marks.row(key) is some(later)
        and (later.is_unlocked or not earlier.is_unlocked)
        and (later.is_free_read or not earlier.is_free_read)
    } else {
      true
    }
  }
}

spec fn only_adds_running_marks(
  before: RunningMarks,
  after: RunningMarks,
  month: Month,
  reader: Reader,
) -> Bool {
  every key: (Month, Reader, RunningId) {
    after.row(key) == before.row(key)
      or (key.0 == month and key.1 == reader and before.row(key) is none)
  }
}

pub spec fn only_adds_charges(before: Saved, after: Saved, month: Month, reader: Reader) -> Bool {
  after.charge_counts.differs_only_at(before.charge_counts, (month, reader))
    and after.charge_count(month, reader) >= before.charge_count(month, reader)
    and every key: (Month, Reader, Int) {
      after.charges.row(key) == before.charges.row(key)
        or (key.0 == month and key.1 == reader and before.charges.row(key) is none)
    }
}

// Whether the story was put in `running` after the event with this number.
pub spec fn has_joined(
  regroupings: Regroupings,
  story: StoryId,
  running: RunningId,
  after: Int,
) -> Bool {
  any number: Int {
    number > after
      and regroupings.row(number) is some(change)
      and change.story == story
      and change.running == some(running)
  }
}

// Whether each story's joining of its running story is on record.
pub spec fn joins_are_recorded(state: State) -> Bool {
  state.last_id >= 0 and every story: StoryId {
    if state.grouping.row(story) is some(running) {
      has_joined(state.regroupings, story, running, 0)
    }
  }
}

// Whether each story in a running story is settled for this reader, or has joined since their
// check.
pub spec fn checks_hold_for(state: State, month: Month, reader: Reader) -> Bool {
  (every running: RunningId {
    if state.checks.row((month, reader, running)) is some(number) { number <= state.last_id }
  })
    and every story: StoryId {
      if state.grouping.row(story) is some(running)
          and state.checks.row((month, reader, running)) is some(number) {
        whole_history(state, month, reader).is_settled(story, running)
          or has_joined(state.regroupings, story, running, number)
      }
    }
}

pub spec fn checks_are_right(state: State) -> Bool {
  opaque
  joins_are_recorded(state)
    and every month: Month, reader: Reader { checks_hold_for(state, month, reader) }
}

pub proof fn new_state_has_right_checks() { claim checks_are_right(State {}) }

pub proof fn other_histories_stand(before: State, after: State, month: Month, reader: Reader) {
  require only_adds_for(before, after, month, reader)
  claim every its_month: Month, other: Reader {
    (its_month == month and other == reader)
      or whole_history(after, its_month, other) == whole_history(before, its_month, other)
  }

  prove every its_month: Month, other: Reader {
    (its_month == month and other == reader)
      or saved_of(after).charged(its_month, other) == saved_of(before).charged(its_month, other)
  }
}

pub proof fn save_keeps_what_was_paid_for(
  before: State,
  after: State,
  month: Month,
  reader: Reader,
  part: History,
  start: Int,
) {
  require only_adds_for(before, after, month, reader)
  require whole_history(after, month, reader)
    .is_joined(whole_history(before, month, reader), part.plain(), start)
  claim if saved_of(before).has_what_was_paid_for() { saved_of(after).has_what_was_paid_for() }

  other_histories_stand(before, after, month, reader)
  prove if whole_history(before, month, reader).has_what_it_paid_for() {
    whole_history(after, month, reader).has_what_it_paid_for()
  }
}

pub proof fn visit_keeps_checks(before: State, after: State, month: Month, reader: Reader) {
  require only_adds_for(before, after, month, reader) and after.last_id >= before.last_id
  require identical(after.grouping, before.grouping)
    and identical(after.regroupings, before.regroupings)
  require checks_are_right(before) and checks_hold_for(after, month, reader)
  claim checks_are_right(after)

  other_histories_stand(before, after, month, reader)
}
