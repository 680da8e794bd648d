import tasks
import ./month { month_of }

const january = month_of(Moment.epoch())

// At this size, going through a history at each visit would take minutes.
const stories = 50_000

type Placing = alone | in_two | in_its_own
type Reading = by_the_account | by_one_browser | by_many_browsers
type Terms = subscribed | with_gifts | one_unlock

fn view_of(reader: Reader, number: Int, terms: Terms) -> Visit {
  is_subscriber = terms is :subscribed and number > 0
  facts = View { story: StoryId(number), allowance: 1, is_subscriber }
  gift_code = if terms is :with_gifts { some("{number}") } else { none }
  :view(RecordedView { reader, facts, gift_code, outcome: :wall })
}

// Each story is read once, and a browser signs in after each that it reads.
fn heavy_month(placing: Placing, reading: Reading, terms: Terms, is_regrouped: Bool) -> State {
  var state = State {}
  for number in 0..stories {
    match placing {
      :alone => {}
      :in_two => state.regroup(StoryId(number), RunningId(number % 2))
      :in_its_own => state.regroup(StoryId(number), RunningId(number))
    }

    reader = match reading {
      :by_the_account => account("heavy")
      :by_one_browser => visitor("kiosk")
      :by_many_browsers => visitor("{number}")
    }

    state.record(january, view_of(reader, number, terms))
    if not reader.is_account {
      state.record(january, :sign_in(RecordedSignIn { visitor_id: reader.id, account_id: "heavy" }))
    }

    if is_regrouped {
      state.regroup(StoryId(number / 2), RunningId(stories + number % 2))
    }
  }

  state
}

test "a replay's time is in step with the month's visits, however one reader came by them" {
  set_time_limit(5m)
  state = heavy_month(each(Placing.all), each(Reading.all), each(Terms.all), each(false, true))
  limits = tasks.Limits { cpu: :total(3s) }
  report = tasks.isolated(limits: limits, () => run(state, january, Proposal {}, :every_story))
  expect report.readers == 1 and report.recorded.views.wall == stories
}
