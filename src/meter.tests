fn read_story(edit history: History, story: Int, allowance: Allowance = 2) -> Outcome {
  history.view(View { story: StoryId(story), allowance }, Grouping())
}

test "the wall comes once the allowance is used, but not for a story that's unlocked" {
  var history = History()
  outcomes = [1, 1, 2, 3, 1, 2].map(story => read_story(edit history, story))
  expect outcomes
    == [:free_view, :earlier_unlock, :free_view, :wall, :earlier_unlock, :earlier_unlock]
  expect history.used() == 2
}

test "a lower allowance takes nothing back" {
  var history = History()
  expect read_story(edit history, 1) == :free_view
  expect read_story(edit history, 2, allowance: 0) == :wall
  expect read_story(edit history, 1, allowance: 0) == :earlier_unlock
}
