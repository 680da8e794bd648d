// What the recorded visits and regroupings add up to, for proofs alone, and why each kind of
// change keeps the saved data true to that record.
import server/store
import ./catalog { RunningId, StoryId }
import ./invariants { watched_part }
import ./meter { Outcome }
import ./month { Month, month_of }
import ./plain_meter { Groups, PlainHistory, empty_history, merges_alike, views_alike }
import ./reader { Reader, account, visitor }
import ./saved { only_adds_for, other_histories_stand, whole_history }
import ./selection { Selection }
import ./state { Regroupings, State }
import ./visit { RecordedSignIn, RecordedView, Regrouping, Visit }

// Each of its methods says how things stood just after the event with some number.
pub spec data Past {
  visits: store.Table<(Month, Int), Visit, store.OnDisk>,
  regroupings: Regroupings,
}

pub spec fn past_of(state: State) -> Past {
  Past { visits: state.visits, regroupings: state.regroupings }
}

pub spec fn Past.groups(self, number: Int) -> Groups {
  decreases number

  if not (0 < number <= Int.max_value()) { return SpecMap<StoryId, RunningId>() }
  earlier = @groups(number - 1)
  change = @regroupings.row(number) else return earlier
  running = change.running else return earlier.without(change.story)
  earlier.with_entry(change.story, running)
}

pub spec fn Past.history(self, month: Month, reader: Reader, number: Int) -> PlainHistory {
  decreases number

  if not (0 < number <= Int.max_value()) { return empty_history() }
  earlier = @history(month, reader, number - 1)
  match @visits.row((month, number)) {
    some(:view(view)) if view.reader == reader =>
      earlier.after_view(view.facts, @groups(number - 1))
    some(:sign_in(sign_in)) if account(sign_in.account_id) == reader => {
      anonymous = @history(month, visitor(sign_in.visitor_id), number - 1)
      earlier.after_merge(anonymous, @groups(number - 1))
    }
    else => earlier
  }
}

pub spec fn Past.has_spent(self, month: Month, code: Text, number: Int) -> Bool {
  decreases number

  if not (0 < number <= Int.max_value()) { return false }
  @has_spent(month, code, number - 1)
    or (@visits.row((month, number)) is some(:view(view))
      and view.outcome is :gift
      and view.gift_code == some(code))
}

// How many views the selected stories had in the month, refusals included.
pub spec fn Past.viewed(self, month: Month, selection: Selection, number: Int) -> Int {
  decreases number

  if not (0 < number <= Int.max_value()) { return 0 }
  is_one = @visits.row((month, number)) is some(:view(view)) and selection.has(view.facts.story)
  @viewed(month, selection, number - 1) + if is_one { 1 } else { 0 }
}

// How many of those had this outcome.
pub spec fn Past.decided(
  self,
  month: Month,
  selection: Selection,
  outcome: Outcome,
  number: Int,
) -> Int {
  decreases number

  if not (0 < number <= Int.max_value()) { return 0 }
  is_one = @visits.row((month, number)) is some(:view(view))
    and selection.has(view.facts.story)
    and view.outcome == outcome
  @decided(month, selection, outcome, number - 1) + if is_one { 1 } else { 0 }
}

// Whether this view's outcome follows from the events before it.
pub spec fn Past.explains(self, month: Month, number: Int, view: RecordedView) -> Bool {
  view.outcome == @history(month, view.reader, number - 1).outcome(view.facts, @groups(number - 1))
    and view.facts.has_gift
      == (view.gift_code is some(code) and not @has_spent(month, code, number - 1))
}

// Whether each event has a number of its own, up to `last`, and each view is explained.
pub spec fn Past.is_sound(self, last: Int) -> Bool {
  last >= 0
    and (every number: Int { @regroupings.row(number) is none or 0 < number <= last })
    and every month: Month, number: Int {
      if @visits.row((month, number)) is some(visit) {
        0 < number <= last
          and @regroupings.row(number) is none
          and if visit is :view(view) { @explains(month, number, view) }
      }
    }
}

pub spec fn was_spent_in(state: State, month: Month, code: Text) -> Bool {
  state.gifts.row(code)?.spent_at is some(spent) and month_of(spent) == month
}

// Whether the saved grouping, histories and spent gifts are just what the record adds up to.
pub spec fn is_on_record(state: State) -> Bool { adds_up(watched_part(state)) }

spec fn adds_up(state: State) -> Bool {
  opaque
  past = past_of(state)
  past.is_sound(state.last_id)
    and state.grouping.contents() == past.groups(state.last_id)
    and (every month: Month, reader: Reader {
      whole_history(state, month, reader) == past.history(month, reader, state.last_id)
    })
    and every month: Month, code: Text {
      was_spent_in(state, month, code) == past.has_spent(month, code, state.last_id)
    }
}

// Whether `after` has recorded this one visit since `before`, and regrouped nothing.
pub spec fn records(before: State, after: State, month: Month, visit: Visit) -> Bool {
  after.last_id == before.last_id + 1
    and after.visits.row((month, after.last_id)) == some(visit)
    and after.visits.differs_only_at(before.visits, (month, after.last_id))
    and identical(after.regroupings, before.regroupings)
    and identical(after.grouping, before.grouping)
}

pub proof fn view_is_on_record(before: State, after: State, month: Month, view: RecordedView) {
  spec earlier = whole_history(before, month, view.reader)
  spec groups = before.grouping.contents()

  require records(before, after, month, :view(view))
  require view.outcome == earlier.outcome(view.facts, groups)
  require whole_history(after, month, view.reader) == earlier.after_view(view.facts, groups)
  require only_adds_for(before, after, month, view.reader)
  require view.facts.has_gift
    == (view.gift_code is some(code) and not was_spent_in(before, month, code))
  require every any_month: Month, code: Text {
    was_spent_in(after, any_month, code)
      == (was_spent_in(before, any_month, code)
        or (any_month == month and view.outcome is :gift and view.gift_code == some(code)))
  }

  claim if is_on_record(before) { is_on_record(after) }

  if not is_on_record(before) { return }
  (past, later, last) = (past_of(before), past_of(after), before.last_id)
  earlier_events_stand(past, later, last)
  other_histories_stand(before, after, month, view.reader)
  views_alike(
    earlier,
    past.history(month, view.reader, last),
    view.facts,
    groups,
    past.groups(last),
  )
  prove later.explains(month, last + 1, view)
  prove later.is_sound(last + 1)
  prove whole_history(after, month, view.reader) == later.history(month, view.reader, last + 1)
  prove every any_month: Month, other: Reader {
    whole_history(after, any_month, other) == later.history(any_month, other, last + 1)
  }
}

pub proof fn sign_in_is_on_record(
  before: State,
  after: State,
  month: Month,
  sign_in: RecordedSignIn,
) {
  spec reader = account(sign_in.account_id)
  spec own = whole_history(before, month, reader)
  spec anonymous = whole_history(before, month, visitor(sign_in.visitor_id))
  spec groups = before.grouping.contents()

  require records(before, after, month, :sign_in(sign_in))
  require whole_history(after, month, reader) == own.after_merge(anonymous, groups)
  require only_adds_for(before, after, month, reader)
  require identical(after.gifts, before.gifts)

  claim if is_on_record(before) { is_on_record(after) }

  if not is_on_record(before) { return }
  (past, later, last) = (past_of(before), past_of(after), before.last_id)
  earlier_events_stand(past, later, last)
  other_histories_stand(before, after, month, reader)
  merges_alike(
    own,
    past.history(month, reader, last),
    anonymous,
    past.history(month, visitor(sign_in.visitor_id), last),
    groups,
    past.groups(last),
  )
  prove later.is_sound(last + 1)
  prove after.grouping.contents() == later.groups(last + 1)
  prove every any_month: Month, code: Text {
    was_spent_in(after, any_month, code) == later.has_spent(any_month, code, last + 1)
  }

  prove whole_history(after, month, reader) == later.history(month, reader, last + 1)
  prove every any_month: Month, other: Reader {
    whole_history(after, any_month, other) == later.history(any_month, other, last + 1)
  }
}

pub proof fn regrouping_is_on_record(before: State, after: State, change: Regrouping) {
  require identical(after, State {
    ..before,
    grouping: after.grouping,
    regroupings: after.regroupings,
    last_id: after.last_id,
  })

  require after.last_id == before.last_id + 1
  require after.grouping.row(change.story) == change.running
    and after.grouping.differs_only_at(before.grouping, change.story)
  require after.regroupings.row(after.last_id) == some(change)
    and after.regroupings.differs_only_at(before.regroupings, after.last_id)
  claim if is_on_record(before) { is_on_record(after) }

  if is_on_record(before) {
    earlier_events_stand(past_of(before), past_of(after), before.last_id)
  }
}

// Moving the clock or taking a number is no event, so it needs no record.
pub proof fn bookkeeping_is_on_record(before: State, after: State) {
  require identical(after, State { ..before, clock: after.clock, last_id: after.last_id })
  require before.last_id <= after.last_id <= before.last_id + 1
  claim if is_on_record(before) { is_on_record(after) }
}

// Whether `later` has just the same events as this, up to `last`.
pub spec fn Past.is_start_of(self, later: Past, last: Int) -> Bool {
  (every number: Int {
    number > last or later.regroupings.row(number) == @regroupings.row(number)
  })
    and every month: Month, number: Int {
      number > last or later.visits.row((month, number)) == @visits.row((month, number))
    }
}

// Recording an event changes nothing about those before it.
proof fn earlier_events_stand(past: Past, later: Past, last: Int) {
  require past.is_start_of(later, last) and past.is_sound(last)
  claim identical(later.groups(last), past.groups(last))

  claim every month: Month, reader: Reader {
    identical(later.history(month, reader, last), past.history(month, reader, last))
  } by {
    history_stands(past, later, last, month, reader, last)
  }

  claim every month: Month, code: Text {
    later.has_spent(month, code, last) == past.has_spent(month, code, last)
  }

  claim every month: Month, number: Int {
    if past.visits.row((month, number)) is some(:view(view)) { later.explains(month, number, view) }
  } by {
    if past.visits.row((month, number)) is some(:view(recorded)) {
      history_stands(past, later, last, month, recorded.reader, number - 1)
    }
  }
}

proof fn history_stands(
  past: Past,
  later: Past,
  last: Int,
  month: Month,
  reader: Reader,
  number: Int,
) {
  require past.is_start_of(later, last) and number <= last
  claim identical(later.history(month, reader, number), past.history(month, reader, number))
  decreases number

  if 0 < number <= Int.max_value() {
    history_stands(past, later, last, month, reader, number - 1)
    if past.visits.row((month, number)) is some(:sign_in(sign_in)) {
      history_stands(past, later, last, month, visitor(sign_in.visitor_id), number - 1)
    }
  }
}
