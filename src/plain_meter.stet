// The meter as plain values, for proofs alone. History.view and History.merge claim to do exactly
// this, which is how a replay is known to repeat what the paywall did.
import ./catalog { RunningId, StoryId }
import ./meter { Outcome, View }

pub type Groups = SpecMap<StoryId, RunningId>

// An entry of `History.counted`: a story that cost a free view, and its running story at the time.
pub type PlainCountedView = MapEntry<StoryId, RunningId?>

// `counted` is a list, since a merge depends on the order of the visitor's views.
pub spec data PlainHistory {
  stories: SpecSet<StoryId>,
  running_stories: SpecSet<RunningId>,
  counted: List<PlainCountedView>,
  free_reads: SpecSet<StoryId>,
}

pub spec fn empty_history() -> PlainHistory {
  PlainHistory {
    stories: SpecSet<StoryId>(),
    running_stories: SpecSet<RunningId>(),
    counted: [],
    free_reads: SpecSet<StoryId>(),
  }
}

pub spec fn PlainHistory.includes(self, other: PlainHistory) -> Bool {
  @stories.has_all(other.stories) and @running_stories.has_all(other.running_stories)
}

pub spec fn PlainHistory.opens_running(self, running: RunningId?, groups: Groups) -> Bool {
  running is some(id)
    and (@running_stories.has(id)
      or any story: StoryId { @stories.has(story) and groups.get(story) == some(id) })
}

pub spec fn PlainHistory.opens(self, story: StoryId, groups: Groups) -> Bool {
  @stories.has(story) or @opens_running(groups.get(story), groups)
}

pub spec fn PlainHistory.has_read(self, story: StoryId) -> Bool {
  @stories.has(story) or @free_reads.has(story)
}

pub spec fn PlainHistory.shuts_out(self, view: View) -> Bool {
  view.restriction is not none
    and not (view.is_free or view.is_subscriber or view.has_gift or @has_read(view.story))
}

pub spec fn PlainHistory.outcome(self, view: View, groups: Groups) -> Outcome {
  if view.is_free { return :emergency }
  if view.is_subscriber { return :subscription }
  if @opens(view.story, groups) and (view.restriction is none or @has_read(view.story)) {
    return :earlier_unlock
  }

  if view.has_gift { return :gift }
  if view.restriction is some(:accounts_only) { return :accounts_only }
  if view.restriction is some(:subscribers_only) { return :subscribers_only }
  if @counted.size < view.allowance { :free_view } else { :wall }
}

// Whether the view uses an unlock, or makes one.
pub spec fn PlainHistory.unlocks(self, view: View, groups: Groups) -> Bool {
  (@opens(view.story, groups) and not @shuts_out(view))
    or @outcome(view, groups) is (:gift | :free_view)
}

pub spec fn PlainHistory.after_view(self, view: View, groups: Groups) -> PlainHistory {
  outcome = @outcome(view, groups)
  is_free_read = outcome is (:emergency | :subscription)
  free_reads = if is_free_read { @free_reads.with_key(view.story) } else { @free_reads }
  if not @unlocks(view, groups) { return PlainHistory { ..self, free_reads } }

  running = groups.get(view.story)
  kept = @free_reads.filter(story => running is not none and groups.get(story) == running)
  PlainHistory {
    free_reads,
    stories: @stories.with_key(view.story).union(kept),
    running_stories: if running is some(id) {
      @running_stories.with_key(id)
    } else {
      @running_stories
    },
    counted: if outcome is :free_view {
      @counted + [PlainCountedView { key: view.story, value: running }]
    } else {
      @counted
    },
  }
}

// Whether `later` needn't be counted once `earlier` is.
pub spec fn covers(earlier: PlainCountedView, later: PlainCountedView, groups: Groups) -> Bool {
  running_now = groups.get(later.key)
  earlier.key == later.key
    or (later.value is not none
      and (earlier.value == later.value or groups.get(earlier.key) == later.value))
    or (running_now is not none
      and (earlier.value == running_now or groups.get(earlier.key) == running_now))
}

// Those of a visitor's counted views that a merge adds to this history.
pub spec fn PlainHistory.new_among(
  self,
  views: [PlainCountedView],
  groups: Groups,
) -> [PlainCountedView] {
  last = views.last() else return []
  added = @new_among(views[..views.size - 1], groups)
  is_covered = @opens(last.key, groups)
    or @opens_running(last.value, groups)
    or any earlier in added { covers(earlier, last, groups) }
  if is_covered { added } else { added + [last] }
}

// The running stories that these stories are in.
spec fn groups_of(stories: SpecSet<StoryId>, groups: Groups) -> SpecSet<RunningId> {
  opaque

  claim every id: RunningId {
    result.has(id) == any story: StoryId { stories.has(story) and groups.get(story) == some(id) }
  }

  SpecSet.of(stories.keys().filter_map(story => groups.get(story)))
}

// This, once each free read that's in an unlocked running story has been opened again.
pub spec fn PlainHistory.keeping_open_reads(self, groups: Groups) -> PlainHistory {
  opaque

  claim identical(result.counted, @counted) and identical(result.free_reads, @free_reads)
  claim every story: StoryId {
    result.stories.has(story)
      == (@stories.has(story)
        or (@free_reads.has(story) and @opens_running(groups.get(story), groups)))
  }

  claim every id: RunningId {
    result.running_stories.has(id)
      == (@running_stories.has(id)
        or (@opens_running(id, groups)
          and any story: StoryId { @free_reads.has(story) and groups.get(story) == some(id) }))
  }

  kept = @free_reads.filter(story => @opens_running(groups.get(story), groups))
  kept_running = groups_of(@free_reads, groups).filter(id => @opens_running(id, groups))
  PlainHistory {
    ..self,
    stories: @stories.union(kept),
    running_stories: @running_stories.union(kept_running),
  }
}

pub spec fn PlainHistory.pooled_with(self, other: PlainHistory, groups: Groups) -> PlainHistory {
  PlainHistory {
    stories: @stories.union(other.stories),
    running_stories: @running_stories.union(other.running_stories),
    counted: @counted + @new_among(other.counted, groups),
    free_reads: @free_reads.union(other.free_reads),
  }
}

pub spec fn PlainHistory.after_merge(self, other: PlainHistory, groups: Groups) -> PlainHistory {
  @pooled_with(other, groups).keeping_open_reads(groups)
}

// Whether each counted view's story and running story are unlocked, as they are in any `History`.
pub spec fn PlainHistory.is_well_formed(self) -> Bool {
  opaque
  every view in @counted {
    @stories.has(view.key) and if view.value is some(id) { @running_stories.has(id) }
  }
}

spec fn PlainHistory.lacks(self, view: PlainCountedView, groups: Groups) -> Bool {
  not @opens(view.key, groups) and not @opens_running(view.value, groups)
}

// A view is for its story, the running story that it was in then, and the one that it's in now.
spec fn are_for_the_same(a: PlainCountedView, b: PlainCountedView, groups: Groups) -> Bool {
  a.key == b.key or any id: RunningId {
    (a.value == some(id) or groups.get(a.key) == some(id))
      and (b.value == some(id) or groups.get(b.key) == some(id))
  }
}

// Whether merging `other` into `own` to make this handed no view back, and counted nothing twice.
pub spec fn PlainHistory.counts_fairly(
  self,
  own: PlainHistory,
  other: PlainHistory,
  groups: Groups,
) -> Bool {
  opaque
  own.counted.size <= @counted.size
    and @counted[..own.counted.size] == own.counted
    and own.adds_fairly(@counted[own.counted.size..], other.counted, groups)
}

spec fn PlainHistory.adds_fairly(
  self,
  added: [PlainCountedView],
  views: [PlainCountedView],
  groups: Groups,
) -> Bool {
  (every view in views {
    if @lacks(view, groups) {
      any it in added { are_for_the_same(it, view, groups) }
    }
  })
    and (every it in added { views.has(it) and @lacks(it, groups) })
    and (every it in added {
      every own in @counted { not are_for_the_same(own, it, groups) }
    })
    and every at, it in added {
      every before in 0..at { not are_for_the_same(added[before], it, groups) }
    }
}

pub proof fn merge_is_fair(
  merged: PlainHistory,
  own: PlainHistory,
  other: PlainHistory,
  groups: Groups,
) {
  require merged == own.after_merge(other, groups)
  claim if own.is_well_formed() { merged.counts_fairly(own, other, groups) }

  if own.is_well_formed() { new_views_are_fair(own, other.counted, groups) }
}

proof fn new_views_are_fair(own: PlainHistory, views: [PlainCountedView], groups: Groups) {
  require own.is_well_formed()
  claim own.adds_fairly(own.new_among(views, groups), views, groups)

  // The test that a merge makes is the one that fairness asks for.
  prove every a: PlainCountedView, b: PlainCountedView {
    covers(a, b, groups) == are_for_the_same(a, b, groups)
  }

  if not views.is_empty() { new_views_are_fair(own, views[..views.size - 1], groups) }
}

// Equal sets and maps may be in different orders, so it takes a lemma to use one for the other.
pub proof fn views_alike(
  a: PlainHistory,
  b: PlainHistory,
  view: View,
  a_groups: Groups,
  b_groups: Groups,
) {
  require a == b and a_groups == b_groups
  claim a.outcome(view, a_groups) == b.outcome(view, b_groups)
  claim a.after_view(view, a_groups) == b.after_view(view, b_groups)
}

pub proof fn merges_alike(
  a: PlainHistory,
  b: PlainHistory,
  a_other: PlainHistory,
  b_other: PlainHistory,
  a_groups: Groups,
  b_groups: Groups,
) {
  require a == b and a_other == b_other and a_groups == b_groups
  claim a.after_merge(a_other, a_groups) == b.after_merge(b_other, b_groups)

  adds_alike(a, b, a_other.counted, a_groups, b_groups)
  keeps_alike(
    a.pooled_with(a_other, a_groups),
    b.pooled_with(b_other, b_groups),
    a_groups,
    b_groups,
  )
}

pub proof fn keeps_alike(a: PlainHistory, b: PlainHistory, a_groups: Groups, b_groups: Groups) {
  require a == b and a_groups == b_groups
  claim a.keeping_open_reads(a_groups) == b.keeping_open_reads(b_groups)
}

proof fn adds_alike(
  a: PlainHistory,
  b: PlainHistory,
  views: [PlainCountedView],
  a_groups: Groups,
  b_groups: Groups,
) {
  require a.stories == b.stories and a.running_stories == b.running_stories and a_groups == b_groups
  claim a.new_among(views, a_groups) == b.new_among(views, b_groups)

  if views.last() is some(last) {
    adds_alike(a, b, views[..views.size - 1], a_groups, b_groups)
  }
}

// Whether a story that's in `running` is as a view there leaves it. If the running story is
// unlocked for the month, so is the story if it was read for free. If not, the story is locked.
pub spec fn PlainHistory.is_settled(self, story: StoryId, running: RunningId) -> Bool {
  if @running_stories.has(running) {
    @stories.has(story) or not @free_reads.has(story)
  } else {
    not @stories.has(story)
  }
}

// Whether this has nothing unlocked or read that `whole` hasn't.
pub spec fn PlainHistory.is_part_of(self, whole: PlainHistory) -> Bool {
  whole.includes(self) and whole.free_reads.has_all(@free_reads)
}

pub spec fn PlainHistory.agrees_on(self, whole: PlainHistory, story: StoryId) -> Bool {
  @stories.has(story) == whole.stories.has(story)
    and @free_reads.has(story) == whole.free_reads.has(story)
}

// Whether this is a part of `whole` that has the view's story and its running story, and `asked` is
// the view with an allowance that makes up for the counted views that it lacks.
pub spec fn PlainHistory.stands_in_for(
  self,
  whole: PlainHistory,
  asked: View,
  view: View,
  groups: Groups,
) -> Bool {
  @is_part_of(whole)
    and @agrees_on(whole, view.story)
    and (if groups.get(view.story) is some(id) {
      @running_stories.has(id) == whole.running_stories.has(id)
    })
    and asked == (View { ..view, allowance: asked.allowance })
    and (@counted.size < asked.allowance) == (whole.counted.size < view.allowance)
}

// Whether this is `earlier` with all that's in `part`, whose counted views are new from `start` on.
pub spec fn PlainHistory.is_joined(
  self,
  earlier: PlainHistory,
  part: PlainHistory,
  start: Int,
) -> Bool {
  0 <= start <= part.counted.size
    and @counted == earlier.counted + part.counted[start..]
    and (every id: RunningId {
      @running_stories.has(id) == (earlier.running_stories.has(id) or part.running_stories.has(id))
    })
    and (every story: StoryId {
      @stories.has(story) == (earlier.stories.has(story) or part.stories.has(story))
    })
    and every story: StoryId {
      @free_reads.has(story) == (earlier.free_reads.has(story) or part.free_reads.has(story))
    }
}

// A merge makes the same changes to a part of a history that only lacks counted views.
pub proof fn part_merges_alike(
  part: PlainHistory,
  whole: PlainHistory,
  later: PlainHistory,
  other: PlainHistory,
  groups: Groups,
) {
  require part == PlainHistory { ..whole, counted: part.counted }
  require later.is_joined(whole, part.after_merge(other, groups), part.counted.size)
  claim later == whole.after_merge(other, groups)

  adds_alike(part, whole, other.counted, groups, groups)
  prove every id: RunningId {
    part.pooled_with(other, groups).opens_running(id, groups)
      == whole.pooled_with(other, groups).opens_running(id, groups)
  }
}

// A view is decided alike by a part of a history, if all that it lacks of the running story is
// settled.
pub proof fn part_decides_alike(
  part: PlainHistory,
  whole: PlainHistory,
  asked: View,
  view: View,
  groups: Groups,
) {
  require part.stands_in_for(whole, asked, view, groups)
  require every story: StoryId {
    if groups.get(story) is some(running) and groups.get(view.story) == some(running) {
      part.agrees_on(whole, story) or whole.is_settled(story, running)
    }
  }

  claim part.outcome(asked, groups) == whole.outcome(view, groups)
  claim part.unlocks(asked, groups) == whole.unlocks(view, groups)
}

// Whether a view can do without this story of its running story.
spec fn PlainHistory.can_skip(
  self,
  story: StoryId,
  running: RunningId,
  view: View,
  groups: Groups,
) -> Bool {
  @is_settled(story, running) and (@running_stories.has(running) or not @unlocks(view, groups))
}

// Whether the view can do without all that this part lacks of its running story.
pub spec fn PlainHistory.has_enough_for(
  self,
  whole: PlainHistory,
  view: View,
  groups: Groups,
) -> Bool {
  whole.shuts_out(view) or every story: StoryId {
    if groups.get(story) is some(running) and groups.get(view.story) == some(running) {
      @agrees_on(whole, story) or whole.can_skip(story, running, view, groups)
    }
  }
}

// If it can, it makes the same changes to the part as to the whole.
pub proof fn part_changes_alike(
  part: PlainHistory,
  whole: PlainHistory,
  later: PlainHistory,
  asked: View,
  view: View,
  groups: Groups,
) {
  require part.stands_in_for(whole, asked, view, groups)
  require part.has_enough_for(whole, view, groups)
  require later.is_joined(whole, part.after_view(asked, groups), part.counted.size)
  claim part.outcome(asked, groups) == whole.outcome(view, groups)
  claim later == whole.after_view(view, groups)

  if not whole.shuts_out(view) { part_decides_alike(part, whole, asked, view, groups) }
}

// Unless the reader is shut out, a view settles every story in its running story, and unsettles no
// other.
pub proof fn view_settles(earlier: PlainHistory, later: PlainHistory, view: View, groups: Groups) {
  require later == earlier.after_view(view, groups) and not earlier.shuts_out(view)
  claim every story: StoryId {
    if groups.get(story) is some(running)
        and (groups.get(view.story) == some(running) or earlier.is_settled(story, running)) {
      later.is_settled(story, running)
    }
  }
}

// A merge only unsettles a story that the visitor has unlocked, in a running story that isn't.
pub proof fn merge_settles(
  merged: PlainHistory,
  own: PlainHistory,
  other: PlainHistory,
  groups: Groups,
) {
  require merged == own.after_merge(other, groups)
  claim every story: StoryId {
    if groups.get(story) is some(running) and own.is_settled(story, running) {
      merged.is_settled(story, running)
        or (other.stories.has(story) and not merged.running_stories.has(running))
    }
  }
}
