// Applies the meter to the stored data.
import ./catalog { StoryId }
import ./meter { Outcome, View }
import ./month { month_of }
import ./reader { Reader }
import ./state { State }

pub fn view(edit state: State, reader: Reader, story: StoryId, now: Moment) -> Outcome {
  month = month_of(now)
  facts = View {
    story,
    allowance: state.policy.free_views,
    is_free: state.story(story).is_free(now),
    is_subscriber: state.is_subscriber(reader, now),
  }

  earlier = state.history(month, reader)
  var history = copy earlier
  outcome = history.view(facts, state.grouping)
  if history != earlier { state.histories.put((month, reader), history) }
  outcome
}
