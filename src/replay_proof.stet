// Why an unchanged replay tells what really happened. After each event, it has the grouping, the
// histories and the spent gifts that the record adds up to, which are what the paywall had.
part of replay

spec fn Replay.plain_history(self, reader: Reader) -> PlainHistory {
  replayed = @readers.get(reader) else return empty_history()
  replayed.indexed.history.plain()
}

spec fn history_in(readers: Map<Reader, Replayed>, reader: Reader) -> History {
  readers.get(reader)?.indexed.history else History()
}

// Whether every view so far has come out as it was recorded.
spec fn Replay.has_agreed(self) -> Bool {
  @replayed_views == @recorded_views
    and every _, it in @readers { it.fate.would_be_walled == it.fate.was_walled }
}

// Whether these are the selected stories' views, up to the event with this number.
spec fn Outcomes.are_recorded(
  self,
  past: Past,
  month: Month,
  selection: Selection,
  number: Int,
) -> Bool {
  @total() == past.viewed(month, selection, number) and every outcome: Outcome {
    @count(outcome) == past.decided(month, selection, outcome, number)
  }
}

// Whether this stands as the paywall did just after the event with this number.
spec fn Replay.has_repeated(self, past: Past, month: Month, number: Int) -> Bool {
  opaque
  @proposal.changes_nothing()
    and @has_agreed()
    and @grouping.contents() == past.groups(number)
    and (every reader: Reader {
      @plain_history(reader) == past.history(month, reader, number)
    })
    and every code: Text {
      @spent_gifts.has(code) == past.has_spent(month, code, number)
    }
}

// The same, where `applied` is how many regroupings there had been by then.
spec fn Replay.has_reached(self, state: State, month: Month, number: Int, applied: Int) -> Bool {
  regroupings = state.regroupings.entries()
  0 <= number <= state.last_id
    and @proposal.changes_nothing()
    and @has_repeated(past_of(state), month, number)
    and 0 <= applied <= regroupings.size
    and every at, it in regroupings { (at < applied) == (it.0 <= number) }
}

spec fn are_visits_after(
  rows: SpecMap<(Month, Int), Visit>,
  past: Past,
  month: Month,
  done: Int,
) -> Bool {
  every number: Int {
    rows.has((month, number)) == (number > done and past.visits.row((month, number)) is not none)
  }
}

spec fn has_no_visit(past: Past, month: Month, after: Int, through: Int) -> Bool {
  0 <= after <= through <= Int.max_value() and every number: Int {
    if after < number <= through { past.visits.row((month, number)) is none }
  }
}

spec fn has_no_event(past: Past, month: Month, after: Int, through: Int) -> Bool {
  has_no_visit(past, month, after, through) and every number: Int {
    if after < number <= through { past.regroupings.row(number) is none }
  }
}

// Whether the event with this number is this visit, and nothing else.
spec fn is_visit(past: Past, month: Month, number: Int, visit: Visit) -> Bool {
  number > 0
    and past.visits.row((month, number)) == some(visit)
    and past.regroupings.row(number) is none
    and if visit is :view(view) { past.explains(month, number, view) }
}

// This and the next say what one visit does to a replay whose policy is unchanged.
spec fn Replay.is_after_view(self, before: Replay, recorded: RecordedView) -> Bool {
  opaque
  has_gift = recorded.gift_code is some(code) and not before.spent_gifts.has(code)
  facts = View { ..recorded.facts, has_gift }
  earlier = before.plain_history(recorded.reader)
  outcome = earlier.outcome(facts, before.grouping.contents())
  identical(@proposal, before.proposal)
    and identical(@grouping, before.grouping)
    and @plain_history(recorded.reader) == earlier.after_view(facts, before.grouping.contents())
    and @changes_no_history_but(recorded.reader, before)
    and (every code: Text {
      @spent_gifts.has(code)
        == (before.spent_gifts.has(code) or (outcome is :gift and recorded.gift_code == some(code)))
    })
    and if before.has_agreed() and outcome == recorded.outcome { @has_agreed() }
}

spec fn Replay.is_after_sign_in(self, before: Replay, recorded: RecordedSignIn) -> Bool {
  opaque
  reader = account(recorded.account_id)
  anonymous = before.plain_history(visitor(recorded.visitor_id))
  identical(@proposal, before.proposal)
    and identical(@grouping, before.grouping)
    and identical(@spent_gifts, before.spent_gifts)
    and @plain_history(reader)
      == before.plain_history(reader).after_merge(anonymous, before.grouping.contents())
    and @changes_no_history_but(reader, before)
    and @recorded_views == before.recorded_views
    and if before.has_agreed() { @has_agreed() }
}

spec fn Replay.changes_no_history_but(self, reader: Reader, before: Replay) -> Bool {
  every other: Reader {
    other == reader or identical(@plain_history(other), before.plain_history(other))
  }
}

proof fn repeats_regrouping(
  before: Replay,
  after: Replay,
  past: Past,
  month: Month,
  done: Int,
  number: Int,
) {
  require number <= Int.max_value() and has_no_event(past, month, done, number - 1)
  require before.has_repeated(past, month, done) and past.visits.row((month, number)) is none
  require past.regroupings.row(number) is some(change)
    and after.grouping.row(change.story) == change.running
    and after.grouping.differs_only_at(before.grouping, change.story)
  require identical(after.proposal, before.proposal)
    and identical(after.readers, before.readers)
    and identical(after.spent_gifts, before.spent_gifts)
    and after.recorded_views == before.recorded_views
    and after.replayed_views == before.replayed_views
  claim after.has_repeated(past, month, number)

  skips_gap(before, past, month, done, number - 1)
}

proof fn repeats_visit(
  before: Replay,
  after: Replay,
  past: Past,
  month: Month,
  done: Int,
  number: Int,
) {
  require number <= Int.max_value() and has_no_event(past, month, done, number - 1)
  require before.has_repeated(past, month, done)
  require past.visits.row((month, number)) is some(visit)
    and is_visit(past, month, number, visit)
    and match visit {
      :view(view) => after.is_after_view(before, view)
      :sign_in(sign_in) => after.is_after_sign_in(before, sign_in)
    }

  claim after.has_repeated(past, month, number)

  skips_gap(before, past, month, done, number - 1)
  match past.visits.row((month, number)) {
    some(:view(view)) => repeats_view(before, after, past, month, number, view)
    some(:sign_in(sign_in)) => repeats_sign_in(before, after, past, month, number, sign_in)
    none => {}
  }
}

proof fn repeats_view(
  before: Replay,
  after: Replay,
  past: Past,
  month: Month,
  number: Int,
  view: RecordedView,
) {
  require is_visit(past, month, number, :view(view))
  require before.has_repeated(past, month, number - 1) and after.is_after_view(before, view)
  claim after.has_repeated(past, month, number)

  views_alike(
    before.plain_history(view.reader),
    past.history(month, view.reader, number - 1),
    view.facts,
    before.grouping.contents(),
    past.groups(number - 1),
  )
  prove after.plain_history(view.reader) == past.history(month, view.reader, number)
}

proof fn repeats_sign_in(
  before: Replay,
  after: Replay,
  past: Past,
  month: Month,
  number: Int,
  sign_in: RecordedSignIn,
) {
  require is_visit(past, month, number, :sign_in(sign_in))
  require before.has_repeated(past, month, number - 1) and after.is_after_sign_in(before, sign_in)
  claim after.has_repeated(past, month, number)

  (own, anonymous) = (account(sign_in.account_id), visitor(sign_in.visitor_id))
  merges_alike(
    before.plain_history(own),
    past.history(month, own, number - 1),
    before.plain_history(anonymous),
    past.history(month, anonymous, number - 1),
    before.grouping.contents(),
    past.groups(number - 1),
  )
  prove after.plain_history(own) == past.history(month, own, number)
}

// Ids, and other months' visits, take up numbers too. Passing over those changes nothing.
proof fn skips_gap(replay: Replay, past: Past, month: Month, from: Int, to: Int) {
  require has_no_event(past, month, from, to) and replay.has_repeated(past, month, from)
  claim replay.has_repeated(past, month, to)
  decreases to

  if from < to { skips_gap(replay, past, month, from, to - 1) }
}

proof fn no_more_are_decided(past: Past, month: Month, selection: Selection, from: Int, to: Int) {
  require has_no_visit(past, month, from, to)
  claim past.viewed(month, selection, to) == past.viewed(month, selection, from)
  claim every outcome: Outcome {
    past.decided(month, selection, outcome, to) == past.decided(month, selection, outcome, from)
  }

  decreases to

  if from < to { no_more_are_decided(past, month, selection, from, to - 1) }
}
