// The meter as plain values, for proofs alone. History.view and History.merge claim to do exactly
// this, which is how a replay is known to repeat what the paywall did. Its parts, in
// plain_meter/, have what's proved about it.
part plain_meter/equal_histories, plain_meter/fair_sign_in, plain_meter/loading_in_part

import ./catalog { RunningId, StoryId }
import ./meter { Outcome, View }

pub type Groups = SpecMap<StoryId, RunningId>

// An entry of `History.counted`: a story that cost a free view, and its running story at the time.
pub type PlainCountedView = MapEntry<StoryId, RunningId?>

// `counted` is a list, since a merge depends on the order of the visitor's views.
pub spec data PlainHistory {
  stories: SpecSet<StoryId>,
  running_stories: SpecSet<RunningId>,
  counted: List<PlainCountedView>,
  free_reads: SpecSet<StoryId>,
}

pub spec fn empty_history() -> PlainHistory {
  PlainHistory {
    stories: SpecSet<StoryId>(),
    running_stories: SpecSet<RunningId>(),
    counted: [],
    free_reads: SpecSet<StoryId>(),
  }
}

pub spec fn PlainHistory.includes(self, other: PlainHistory) -> Bool {
  @stories.has_all(other.stories) and @running_stories.has_all(other.running_stories)
}

pub spec fn PlainHistory.opens_running(self, running: RunningId?, groups: Groups) -> Bool {
  running is some(id)
    and (@running_stories.has(id)
      or any story: StoryId { @stories.has(story) and groups.get(story) == some(id) })
}

pub spec fn PlainHistory.opens(self, story: StoryId, groups: Groups) -> Bool {
  @stories.has(story) or @opens_running(groups.get(story), groups)
}

pub spec fn PlainHistory.has_read(self, story: StoryId) -> Bool {
  @stories.has(story) or @free_reads.has(story)
}

pub spec fn PlainHistory.shuts_out(self, view: View) -> Bool {
  view.restriction is not none
    and not (view.is_free or view.is_subscriber or view.has_gift or @has_read(view.story))
}

pub spec fn PlainHistory.outcome(self, view: View, groups: Groups) -> Outcome {
  if view.is_free { return :emergency }
  if view.is_subscriber { return :subscription }
  if @opens(view.story, groups) and (view.restriction is none or @has_read(view.story)) {
    return :earlier_unlock
  }

  if view.has_gift { return :gift }
  if view.restriction is some(:accounts_only) { return :accounts_only }
  if view.restriction is some(:subscribers_only) { return :subscribers_only }
  if @counted.size < view.allowance { :free_view } else { :wall }
}

// Whether the view uses an unlock, or makes one.
pub spec fn PlainHistory.unlocks(self, view: View, groups: Groups) -> Bool {
  (@opens(view.story, groups) and not @shuts_out(view))
    or @outcome(view, groups) is (:gift | :free_view)
}

pub spec fn PlainHistory.after_view(self, view: View, groups: Groups) -> PlainHistory {
  outcome = @outcome(view, groups)
  is_free_read = outcome is (:emergency | :subscription)
  free_reads = if is_free_read { @free_reads.with_key(view.story) } else { @free_reads }
  if not @unlocks(view, groups) { return PlainHistory { ..self, free_reads } }

  running = groups.get(view.story)
  kept = @free_reads.filter(story => running is not none and groups.get(story) == running)
  PlainHistory {
    free_reads,
    stories: @stories.with_key(view.story).union(kept),
    running_stories: if running is some(id) {
      @running_stories.with_key(id)
    } else {
      @running_stories
    },
    counted: if outcome is :free_view {
      @counted + [PlainCountedView { key: view.story, value: running }]
    } else {
      @counted
    },
  }
}

// Whether `later` needn't be counted once `earlier` is.
pub spec fn covers(earlier: PlainCountedView, later: PlainCountedView, groups: Groups) -> Bool {
  running_now = groups.get(later.key)
  earlier.key == later.key
    or (later.value is not none
      and (earlier.value == later.value or groups.get(earlier.key) == later.value))
    or (running_now is not none
      and (earlier.value == running_now or groups.get(earlier.key) == running_now))
}

// Those of a visitor's counted views that a merge adds to this history.
pub spec fn PlainHistory.new_among(
  self,
  views: [PlainCountedView],
  groups: Groups,
) -> [PlainCountedView] {
  last = views.last() else return []
  added = @new_among(views[..views.size - 1], groups)
  is_covered = @opens(last.key, groups)
    or @opens_running(last.value, groups)
    or any earlier in added { covers(earlier, last, groups) }
  if is_covered { added } else { added + [last] }
}

// The running stories that these stories are in.
spec fn groups_of(stories: SpecSet<StoryId>, groups: Groups) -> SpecSet<RunningId> {
  opaque

  claim every id: RunningId {
    result.has(id) == any story: StoryId { stories.has(story) and groups.get(story) == some(id) }
  }

  SpecSet.of(stories.keys().filter_map(story => groups.get(story)))
}

// This, once each free read that's in an unlocked running story has been opened again.
pub spec fn PlainHistory.keeping_open_reads(self, groups: Groups) -> PlainHistory {
  opaque

  claim identical(result.counted, @counted) and identical(result.free_reads, @free_reads)
  claim every story: StoryId {
    result.stories.has(story)
      == (@stories.has(story)
        or (@free_reads.has(story) and @opens_running(groups.get(story), groups)))
  }

  claim every id: RunningId {
    result.running_stories.has(id)
      == (@running_stories.has(id)
        or (@opens_running(id, groups)
          and any story: StoryId { @free_reads.has(story) and groups.get(story) == some(id) }))
  }

  kept = @free_reads.filter(story => @opens_running(groups.get(story), groups))
  kept_running = groups_of(@free_reads, groups).filter(id => @opens_running(id, groups))
  PlainHistory {
    ..self,
    stories: @stories.union(kept),
    running_stories: @running_stories.union(kept_running),
  }
}

pub spec fn PlainHistory.pooled_with(self, other: PlainHistory, groups: Groups) -> PlainHistory {
  PlainHistory {
    stories: @stories.union(other.stories),
    running_stories: @running_stories.union(other.running_stories),
    counted: @counted + @new_among(other.counted, groups),
    free_reads: @free_reads.union(other.free_reads),
  }
}

pub spec fn PlainHistory.after_merge(self, other: PlainHistory, groups: Groups) -> PlainHistory {
  @pooled_with(other, groups).keeping_open_reads(groups)
}
