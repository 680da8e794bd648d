fn read_story(edit history: History, story: Int, allowance: Allowance = 2) -> Outcome {
  history.view(View { story: StoryId(story), allowance }, Grouping())
}

test "the wall comes once the allowance is used, but not for a story that's unlocked" {
  var history = History()
  outcomes = [1, 1, 2, 3, 1, 2].map(story => read_story(edit history, story))
  expect outcomes
    == [:free_view, :earlier_unlock, :free_view, :wall, :earlier_unlock, :earlier_unlock]
  expect history.counted.size == 2
}

test "a lower allowance takes nothing back" {
  var history = History()
  expect read_story(edit history, 1) == :free_view
  expect read_story(edit history, 2, allowance: 0) == :wall
  expect read_story(edit history, 1, allowance: 0) == :earlier_unlock
}

const places: List<RunningId?> = [none, some(RunningId(10)), some(RunningId(11))]

// Story 0 is in the first of these places, story 1 in the second, and so on.
fn grouping_of(chosen: [Int]) -> Grouping {
  var grouping = Grouping()
  for story, place in chosen {
    catalog.regroup(edit grouping, StoryId(story), places[place])
  }

  grouping
}

fn history_of(stories: [Int], grouping: Grouping) -> History {
  var history = History()
  for story in stories {
    _ = history.view(View { story: StoryId(story), allowance: 5 }, grouping)
  }

  history
}

test "two stories that share a running story count as one, whoever read which, in any order" {
  earlier = [each(0..3), each(0..3)]
  later = [each(0..3), each(0..3)]
  do_share = [1, 2].any(place => [0, 1].all(it => earlier[it] == place or later[it] == place))

  order = each([0, 1], [1, 0])
  read_signed_in = each(0, 1)
  var own = history_of(order[..read_signed_in], grouping_of(earlier))
  own.merge(history_of(order[read_signed_in..], grouping_of(earlier)), grouping_of(later))
  expect own.counted.size == if do_share { 1 } else { 2 }
}

test "a story that moved between two running stories covers both, if it was read first" {
  for (order, used) in [([0, 1, 2], 1), ([1, 0, 2], 2)] {
    var own = History()
    own.merge(history_of(order, grouping_of([1, 0, 0])), grouping_of([2, 1, 2]))
    expect own.counted.size == used
  }
}

test "an unlocked running story only opens a restricted story that has been read" {
  grouping = grouping_of([1, 1])
  var history = history_of([0], grouping)
  outcomes = [0, 1, 1].map(story => {
    view = View { story: StoryId(story), allowance: 5, restriction: :accounts_only }
    history.view(view, grouping)
  })

  expect outcomes == [:earlier_unlock, :accounts_only, :accounts_only]
  expect history == history_of([0], grouping)
}
