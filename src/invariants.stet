// The three things that the proofs suppose of saved data. A new store has them all, and
// `State.rules` has every change prove that it keeps them. Nothing tests them as the server runs.
import ./catalog { RunningId, StoryId }
import ./month { Month }
import ./past { Past, is_on_record, past_of }
import ./reader { Reader }
import ./saved {
  Saved, has_joined, only_adds_for, other_histories_stand, saved_of, scans_are_right,
  scans_hold_for,
}
import ./state { State }

// They're kept one by one, since data from an older version is only known to have the first two.
// 1. A counted view is never saved without its unlock. So a sign-in counts fairly.
// 2. No scan hides a mark that a view needs. So a view comes out as if it had loaded them all.
// 3. Whatever changes a grouping, a history or a spent gift records that. So an unchanged replay
//    tells what really happened.
pub spec fn keeps_invariants(before: State, after: State) -> Bool {
  (if saved_of(before).has_well_formed_histories() { saved_of(after).has_well_formed_histories() })
    and (if scans_are_right(before) { scans_are_right(after) })
    and if scans_are_right(before) and is_on_record(before) { is_on_record(after) }
}

// Just the tables that they're about. A change to any other then keeps them with no proof.
pub spec fn watched_part(state: State) -> State {
  claim identical(saved_of(result), saved_of(state)) and identical(past_of(result), past_of(state))

  State {
    grouping: state.grouping,
    gifts: state.gifts,
    histories: state.histories,
    marks: state.marks,
    running_marks: state.running_marks,
    overflow: state.overflow,
    overflow_sizes: state.overflow_sizes,
    scans: state.scans,
    visits: state.visits,
    regroupings: state.regroupings,
    last_id: state.last_id,
  }
}

pub proof fn new_state_has_invariants() {
  claim saved_of(State {}).has_well_formed_histories()
  claim scans_are_right(State {})
  claim is_on_record(State {})
}

// Older versions saved no overflow.
pub proof fn older_data_is_well_formed(saved: Saved) {
  require every key: (Month, Reader) { saved.overflow_sizes.row(key) is none }
  claim saved.has_well_formed_histories()
}

// Versions that made no scans kept the grouping on record too, so their data has right scans.
pub proof fn older_data_has_right_scans(state: State) {
  require state.last_id >= 0 and state.grouping.contents() == past_of(state).groups(state.last_id)
  require every key: (Month, Reader, RunningId) { state.scans.row(key) is none }
  claim scans_are_right(state)

  prove every story: StoryId {
    if state.grouping.row(story) is some(running) {
      has_joined(state.regroupings, story, running, none)
    }
  } by {
    grouped_by_joining(past_of(state), story, state.last_id)
  }
}

proof fn grouped_by_joining(past: Past, story: StoryId, number: Int) {
  claim if past.groups(number).get(story) is some(running) {
    has_joined(past.regroupings, story, running, none)
  }

  decreases number

  if 0 < number <= Int.max_value() { grouped_by_joining(past, story, number - 1) }
}

pub proof fn visit_keeps_scans(before: State, after: State, month: Month, reader: Reader) {
  require only_adds_for(before, after, month, reader) and after.last_id >= before.last_id
  require identical(after.grouping, before.grouping)
    and identical(after.regroupings, before.regroupings)
  require scans_are_right(before) and scans_hold_for(after, month, reader)
  claim scans_are_right(after)

  other_histories_stand(before, after, month, reader)
}
