// Each test breaks a rule in `State.rules` on purpose. The routes never do, so nothing else would
// notice if a rule were weakened or removed.
import ./meter { View }
import ./month { month_of }
import ./reader { visitor }
import ./visit { RecordedSignIn }

const key = (month_of(Moment.epoch()), visitor("ann"))
const mark_key = (key.0, key.1, StoryId(3))

fn history_with(stories: [Int], running: Int = 10, has_gift: Bool = false) -> History {
  var history = History(), grouping = Grouping()
  grouping.put(StoryId(1), RunningId(running))
  for story in stories {
    _ = history.view(View { story: StoryId(story), allowance: 5, has_gift }, grouping)
  }

  history
}

fn gift_spent_at(spent_at: Moment?) -> Gift {
  given_at = Moment.epoch()
  Gift { giver: "bo", story: StoryId(1), given_at, expires_at: given_at + 24h, spent_at }
}

// Returns whether the rules allow this edit, of a State in which Ann has unlocked the one story.
fn is_allowed(make_edit: fn(edit State)) -> Bool {
  var before = State {}
  before.story_names.insert("storm", StoryId(1))
  before.running_names.insert("weather", RunningId(10))
  before.histories.insert(key, history_with([1]))
  before.marks.insert(mark_key, Mark { is_unlocked: true, is_free_read: true })
  before.running_marks.insert((key.0, key.1, RunningId(11)), ())
  before.overflow.insert((key.0, key.1, 0), CountedView {
    story: StoryId(3),
    running: RunningId(11),
  })

  before.overflow_sizes.insert(key, 1)
  before.policy.gift_days = 1
  before.subscriptions.insert("bo", Moment.epoch() + 1h)
  before.subscriptions.insert("lapsed", Moment.epoch())
  before.gifts.insert("fresh", gift_spent_at(none))
  before.gifts.insert("spent", gift_spent_at(Moment.epoch()))
  before.visits.insert((key.0, 1), :sign_in(RecordedSignIn { visitor_id: "v", account_id: "ann" }))
  before.regroupings.insert(2, Regrouping { story: StoryId(1), running: none })
  var after = copy before, tx = saved_state.fake_tx("", Moment.epoch())
  make_edit(edit after)
  saved_state.run_rules(before, after, edit tx)
  tx.broken_rule is none
}

test "a name always leads to the same story" {
  expect is_allowed(state => state.story_names.put("flood", StoryId(1)))
  expect not is_allowed(state => state.story_names.put("storm", StoryId(2)))
  expect not is_allowed(state => state.story_names.remove("storm"))
  expect not is_allowed(state => state.running_names.put("weather", RunningId(11)))
}

test "nothing that's unlocked is locked again" {
  expect is_allowed(state => state.histories.put(key, history_with([1, 2])))
  expect not is_allowed(state => state.histories.put(key, history_with([2])))
  expect not is_allowed(state => state.histories.put(key, history_with([1], running: 11)))
  expect not is_allowed(state => state.histories.remove(key))
  expect not is_allowed(state => state.running_marks.remove((key.0, key.1, RunningId(11))))
}

test "a story's unlock or free read is never forgotten" {
  expect is_allowed(state => state.marks.put((key.0, key.1, StoryId(4)), Mark {
    is_free_read: true,
  }))

  expect not is_allowed(state => state.marks.put(mark_key, Mark { is_unlocked: true }))
  expect not is_allowed(state => state.marks.put(mark_key, Mark { is_free_read: true }))
  expect not is_allowed(state => state.marks.remove(mark_key))
}

test "a free view is never handed back" {
  expect not is_allowed(state => state.histories.put(key, history_with([1], has_gift: true)))
  expect not is_allowed(state => state.overflow.remove((key.0, key.1, 0)))
  expect not is_allowed(state => state.overflow_sizes.put(key, 0))
  expect not is_allowed(state => state.overflow_sizes.remove(key))
}

test "a gift is only spent once" {
  later = Moment.epoch() + 1h
  expect is_allowed(state => state.gifts.put("fresh", gift_spent_at(later)))
  expect not is_allowed(state => state.gifts.put("spent", gift_spent_at(later)))
  expect not is_allowed(state => state.gifts.put("spent", gift_spent_at(none)))
}

test "a new link is a subscriber's, and lasts gift_days" {
  gift = gift_spent_at(none)
  expect is_allowed(state => state.gifts.put("new", gift))
  for unfair in [
    Gift { ..gift, giver: "ann" },
    Gift { ..gift, giver: "lapsed" },
    Gift { ..gift, given_at: gift.given_at - 1h },
    Gift { ..gift, expires_at: gift.given_at + 23h },
    Gift { ..gift, expires_at: gift.given_at + 24h * 30 },
  ] {
    expect not is_allowed(state => state.gifts.put("new", unfair))
  }
}

test "a link keeps its terms, and isn't spent late" {
  gift = gift_spent_at(none)
  expect is_allowed(state => state.gifts.put("fresh", gift_spent_at(gift.expires_at - 1ms)))
  expect not is_allowed(state => state.gifts.remove("fresh"))
  for altered in [
    Gift { ..gift, giver: "ann" },
    Gift { ..gift, story: StoryId(2) },
    Gift { ..gift, expires_at: gift.expires_at - 1h },
    gift_spent_at(gift.expires_at),
  ] {
    expect not is_allowed(state => state.gifts.put("fresh", altered))
  }
}

test "the record of a month is only added to" {
  expect is_allowed(state => state.regroup(StoryId(1), RunningId(10)))
  expect not is_allowed(state => state.visits.remove((key.0, 1)))
  expect not is_allowed(state => state.regroupings.remove(2))
}
