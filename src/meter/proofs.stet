// What ties the meter to the plain one, and a proof about several views. None of this runs.
part of meter

pub spec fn History.plain(self) -> PlainHistory {
  claim every story: StoryId { result.stories.has(story) == @stories.has(story) }
  claim every id: RunningId { result.running_stories.has(id) == @running_stories.has(id) }
  claim every story: StoryId { result.free_reads.has(story) == @free_reads.has(story) }

  PlainHistory {
    stories: SpecSet.of(@stories.keys()),
    running_stories: SpecSet.of(@running_stories.keys()),
    counted: @counted.entry_list(),
    free_reads: SpecSet.of(@free_reads.keys()),
  }
}

// For proofs: this view, with what's left of its allowance once so many free views are used.
pub spec fn View.after_using(self, views: Size) -> View {
  View { ..self, allowance: max(@allowance - views, 0) }
}

proof fn keeps_plainly(earlier: History, later: History, grouping: Grouping) {
  require later.has_kept_open_reads(earlier, grouping)
  claim later.plain() == earlier.plain().keeping_open_reads(grouping.contents())

  (before, groups) = (earlier.plain(), grouping.contents())
  prove every story: StoryId { grouping.row(story) == groups.get(story) }
  prove every id: RunningId {
    earlier.has_unlocked_running(id, grouping) == before.opens_running(id, groups)
  }

  prove every story: StoryId {
    later.stories.has(story) == before.keeping_open_reads(groups).stories.has(story)
  }

  prove every id: RunningId {
    later.running_stories.has(id) == before.keeping_open_reads(groups).running_stories.has(id)
  }
}

// Proves that a reader who has read a story, however they were let in, and then uses an unlock of
// its running story, never pays to go back to it. Editors may regroup anything, and change any
// audience, between the views. Nothing calls this code.
pub fn going_back_is_free(
  edit history: History,
  views: [View; 3],
  groupings: [Grouping; 3],
) -> Bool {
  claim result

  [first, unlocking, back] = views
  running = groupings[1].get(unlocking.story)
  if running is none or groupings[1].get(first.story) != running { return true }
  if history.view(first, groupings[0]).is_refusal() { return true }
  was_unlocked = history.opens(unlocking.story, groupings[1])
  outcome = history.view(unlocking, groupings[1])
  if outcome is (:accounts_only | :subscribers_only) { return true }
  if not (was_unlocked or outcome is (:gift | :free_view)) { return true }
  again = history.view(View { ..back, story: first.story }, groupings[2])
  again is (:emergency | :subscription | :earlier_unlock)
}
