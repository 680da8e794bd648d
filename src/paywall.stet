// Applies the meter to the stored data.
import ./catalog { StoryId }
import ./meter { Outcome, View }
import ./month { month_of }
import ./reader { Reader }
import ./state { State }

pub fn view(edit state: State, reader: Reader, story: StoryId, now: Moment) -> Outcome {
  month = month_of(now)
  earlier = state.history(month, reader)
  var history = copy earlier
  is_free = state.story(story).is_free(now)
  outcome =
    history.view(View { story, allowance: state.policy.free_views, is_free }, state.grouping)
  if history != earlier { state.histories.put((month, reader), history) }
  outcome
}
