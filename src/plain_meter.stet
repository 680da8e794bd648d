// The meter as plain values, for proofs alone. History.view and History.merge claim to do exactly
// this, which is how a replay is known to repeat what the paywall did.
import ./catalog { RunningId, StoryId }
import ./meter { Outcome, View }

pub type Groups = SpecMap<StoryId, RunningId>

// A story that cost a free view, and the running story that it was in then.
pub type Counted = MapEntry<StoryId, RunningId?>

// `counted` is a list, since a merge depends on the order of the visitor's views.
pub spec data PlainHistory {
  stories: SpecSet<StoryId>,
  running_stories: SpecSet<RunningId>,
  counted: List<Counted>,
  free_reads: SpecSet<StoryId>,
}

pub spec fn empty_history() -> PlainHistory {
  PlainHistory {
    stories: SpecSet<StoryId>(),
    running_stories: SpecSet<RunningId>(),
    counted: [],
    free_reads: SpecSet<StoryId>(),
  }
}

pub spec fn PlainHistory.opens_running(self, running: RunningId?, groups: Groups) -> Bool {
  running is some(id)
    and (@running_stories.has(id)
      or any story: StoryId { @stories.has(story) and groups.get(story) == some(id) })
}

pub spec fn PlainHistory.opens(self, story: StoryId, groups: Groups) -> Bool {
  @stories.has(story) or @opens_running(groups.get(story), groups)
}

pub spec fn PlainHistory.outcome(self, view: View, groups: Groups) -> Outcome {
  if view.is_free { return :emergency }
  if view.is_subscriber { return :subscription }
  if @opens(view.story, groups) { return :earlier_unlock }
  if view.has_gift { return :gift }
  if @counted.size < view.allowance { :free_view } else { :wall }
}

pub spec fn PlainHistory.after_view(self, view: View, groups: Groups) -> PlainHistory {
  outcome = @outcome(view, groups)
  is_free_read = outcome is (:emergency | :subscription)
  free_reads = if is_free_read { @free_reads.with_key(view.story) } else { @free_reads }
  if not @opens(view.story, groups) and outcome is not (:gift | :free_view) {
    return PlainHistory { ..self, free_reads }
  }

  running = groups.get(view.story)
  kept = @free_reads.filter(story => running is not none and groups.get(story) == running)
  PlainHistory {
    free_reads,
    stories: @stories.with_key(view.story).union(kept),
    running_stories: if running is some(id) {
      @running_stories.with_key(id)
    } else {
      @running_stories
    },
    counted: if outcome is :free_view {
      @counted + [Counted { key: view.story, value: running }]
    } else {
      @counted
    },
  }
}

// Whether counting `earlier` has already paid for `later`.
pub spec fn pays_for(earlier: Counted, later: Counted, groups: Groups) -> Bool {
  running_now = groups.get(later.key)
  earlier.key == later.key
    or (later.value is not none
      and (earlier.value == later.value or groups.get(earlier.key) == later.value))
    or (running_now is not none
      and (earlier.value == running_now or groups.get(earlier.key) == running_now))
}

// Those of a visitor's free views that a merge adds to this history.
pub spec fn PlainHistory.new_among(self, views: [Counted], groups: Groups) -> [Counted] {
  last = views.last() else return []
  added = @new_among(views[..views.size - 1], groups)
  is_paid_for = @opens(last.key, groups)
    or @opens_running(last.value, groups)
    or any earlier in added { pays_for(earlier, last, groups) }
  if is_paid_for { added } else { added + [last] }
}

// The running stories that these stories are in.
pub spec fn groups_of(stories: SpecSet<StoryId>, groups: Groups) -> SpecSet<RunningId> {
  SpecSet.of(stories.keys().filter_map(story => groups.get(story)))
}

pub spec fn PlainHistory.after_merge(self, other: PlainHistory, groups: Groups) -> PlainHistory {
  free_reads = @free_reads.union(other.free_reads)
  kept = free_reads.filter(story => {
    @opens_running(groups.get(story), groups) or other.opens_running(groups.get(story), groups)
  })

  PlainHistory {
    free_reads,
    stories: @stories.union(other.stories).union(kept),
    running_stories: @running_stories.union(other.running_stories).union(groups_of(kept, groups)),
    counted: @counted + @new_among(other.counted, groups),
  }
}

// Equal sets and maps may be in different orders, so it takes a lemma to use one for the other.
pub proof fn views_alike(
  a: PlainHistory,
  b: PlainHistory,
  view: View,
  a_groups: Groups,
  b_groups: Groups,
) {
  require a == b and a_groups == b_groups
  claim a.outcome(view, a_groups) == b.outcome(view, b_groups)
  claim a.after_view(view, a_groups) == b.after_view(view, b_groups)
}

pub proof fn merges_alike(
  a: PlainHistory,
  b: PlainHistory,
  a_other: PlainHistory,
  b_other: PlainHistory,
  a_groups: Groups,
  b_groups: Groups,
) {
  require a == b and a_other == b_other and a_groups == b_groups
  claim a.after_merge(a_other, a_groups) == b.after_merge(b_other, b_groups)

  adds_alike(a, b, a_other.counted, a_groups, b_groups)
}

proof fn adds_alike(
  a: PlainHistory,
  b: PlainHistory,
  views: [Counted],
  a_groups: Groups,
  b_groups: Groups,
) {
  require a == b and a_groups == b_groups
  claim a.new_among(views, a_groups) == b.new_among(views, b_groups)

  if views.last() is some(last) {
    adds_alike(a, b, views[..views.size - 1], a_groups, b_groups)
  }
}
