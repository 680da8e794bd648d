// Proves that a reader learns nothing of what another has read. Nothing calls this code.
part of reader_routes

type Told = decided(Decision) | refused(error.Error)

// The replies to GET /meter, and then to POST /views.
fn told(edit state: State, reader: Reader, name: Str, code: Str?, now: Moment) -> (Meter, Told) {
  meter = meter_of(state, reader, now)
  decision = decide(edit state, reader, name, code, now) catch e { return (meter, :refused(e)) }
  (meter, :decided(decision))
}

// `other` may be the account that this browser has signed in to.
pub fn others_history_is_hidden(
  edit state: State,
  reader: Reader,
  name: Str,
  code: Str?,
  now: Moment,
  other: Reader,
  month: Month,
  history: History,
) -> ProofOnly<Bool> fails nothing {
  claim result

  if other == reader { return proof_only(true) }
  var changed = copy state

  // allow(lost-edit): it's only compared with the original
  changed.histories.put((month, other), history)
  prove identical(
    changed.histories.row((month_of(now), reader)),
    state.histories.row((month_of(now), reader)),
  )
  first = told(edit state, reader, name, code, now)
  second = told(edit changed, reader, name, code, now)
  prove first.0 == second.0
  proof_only(identical(first, second))
}
