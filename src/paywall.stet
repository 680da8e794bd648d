// Applies the meter to the stored data.
import ./catalog { StoryId }
import ./gift { GiftStatus, status_of }
import ./meter { Outcome, View }
import ./month { month_of }
import ./reader { Reader, account, visitor }
import ./state { State }

// `gift` is how the reader's gift link stood when they came, if they had one.
pub data Answer { outcome: Outcome, gift: GiftStatus? }

pub fn view(edit state: State, reader: Reader, story: StoryId, code: Str?, now: Moment) -> Answer {
  month = month_of(now)
  gift = code.map(given => status_of(state.gifts.get(given), story, now))
  facts = View {
    story,
    allowance: state.policy.free_views,
    is_free: state.story(story).is_free(now),
    is_subscriber: state.is_subscriber(reader, now),
    has_gift: gift is some(:valid),
  }

  earlier = state.history(month, reader)
  var history = copy earlier
  outcome = history.view(facts, state.grouping)
  if history != earlier { state.histories.put((month, reader), history) }
  if outcome is :gift and code is some(spent) {
    _ = state.gifts.update(spent, row => { row.spent_at = now })
  }

  Answer { outcome, gift }
}

// Merges a visitor's history for this month into an account's. The visitor keeps their own, so that
// signing out neither locks their stories nor gives them a new allowance.
pub fn sign_in(edit state: State, visitor_id: Str, account_id: Str, now: Moment) {
  month = month_of(now)
  var history = state.history(month, account(account_id))
  history.merge(state.history(month, visitor(visitor_id)), state.grouping)
  state.histories.put((month, account(account_id)), history)
}
