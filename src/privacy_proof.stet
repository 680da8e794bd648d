// Proves that a reader learns nothing of what another has read. Nothing calls this code.
part of reader_routes

type Told = decided(Decision) | refused(error.Error)

// The replies to GET /meter, and then to POST /views.
fn told(edit state: State, reader: Reader, name: Str, code: Str?, now: Moment) -> (Meter, Told) {
  meter = meter_of(state, reader, now)
  decision = decide(edit state, reader, name, code, now) catch e { return (meter, :refused(e)) }
  (meter, :decided(decision))
}

// `other` may be the account that this browser has signed in to.
pub fn others_history_is_hidden(
  edit state: State,
  reader: Reader,
  name: Str,
  code: Str?,
  now: Moment,
  other: Reader,
  month: Month,
  history: History,
  marked: (StoryId, Mark),
  marked_running: RunningId,
  counted: (Int, CountedView),
  overflow_size: Size,
  scanned: (RunningId, Int),
) -> ProofOnly<Bool> fails nothing {
  claim if can_load_in_part(old state, month_of(now), reader) { result }

  if other == reader { return proof_only(true) }
  var changed = copy state

  // allow(lost-edit): it's only compared with the original
  changed.histories.put((month, other), history)
  changed.marks.put((month, other, marked.0), marked.1)
  changed.running_marks.put((month, other, marked_running), ())
  changed.overflow.put((month, other, counted.0), counted.1)
  changed.overflow_sizes.put((month, other), overflow_size)
  changed.scans.put((month, other, scanned.0), scanned.1)
  spec (own, same) =
    (whole_history(state, month_of(now), reader), whole_history(changed, month_of(now), reader))
  prove saved_of(state).overflow_of(month_of(now), reader)
    == saved_of(changed).overflow_of(month_of(now), reader)
  prove own == same  // and the replies depend on no other history
  prove if can_load_in_part(state, month_of(now), reader) {
    can_load_in_part(changed, month_of(now), reader)
  }

  proof if state.story_names.row(name) is some(story) {
    facts = paywall.facts_of(state, reader, story, code, now)
    prove identical(facts, paywall.facts_of(changed, reader, story, code, now))
    views_alike(own, same, facts, state.grouping.contents(), state.grouping.contents())
  }

  first = told(edit state, reader, name, code, now)
  second = told(edit changed, reader, name, code, now)

  // The replies agree, part by part. Without these steps, the proof takes the longer search.
  prove first.0 == second.0
  prove if can_load_in_part(old state, month_of(now), reader) {
    whole_history(state, month_of(now), reader).counted.size
      == whole_history(changed, month_of(now), reader).counted.size
  }

  prove if can_load_in_part(old state, month_of(now), reader)
      and first.1 is :decided(one)
      and second.1 is :decided(two) {
    one.reason == two.reason and one.gift == two.gift and one.meter.used == two.meter.used
  }

  prove (first.1 is :refused(_)) == (second.1 is :refused(_))
  prove if first.1 is :refused(one) and second.1 is :refused(two) { identical(one, two) }
  prove if can_load_in_part(old state, month_of(now), reader) { identical(first.1, second.1) }

  proof_only(identical(first, second))
}
