// Applies the meter to the stored data.
import ./catalog { StoryId }
import ./meter { Outcome, View }
import ./month { month_of }
import ./reader { Reader }
import ./state { State }

pub fn view(edit state: State, reader: Reader, story: StoryId, now: Moment) -> Outcome {
  month = month_of(now)
  var history = state.history(month, reader)
  outcome = history.view(View { story, allowance: state.policy.free_views })
  if outcome is :free_view { state.histories.put((month, reader), history) }
  outcome
}
