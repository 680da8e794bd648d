// When a part of a history will do for the whole, which is why histories.stet may load just a part.
part of plain_meter

// Whether a story that's in `running` is as a view there leaves it. If the running story is
// unlocked for the month, so is the story if it was read for free. If not, the story is locked.
pub spec fn PlainHistory.is_settled(self, story: StoryId, running: RunningId) -> Bool {
  if @running_stories.has(running) {
    @stories.has(story) or not @free_reads.has(story)
  } else {
    not @stories.has(story)
  }
}

// Whether this has nothing unlocked or read that `whole` hasn't.
pub spec fn PlainHistory.is_part_of(self, whole: PlainHistory) -> Bool {
  whole.includes(self) and whole.free_reads.has_all(@free_reads)
}

pub spec fn PlainHistory.agrees_on(self, whole: PlainHistory, story: StoryId) -> Bool {
  @stories.has(story) == whole.stories.has(story)
    and @free_reads.has(story) == whole.free_reads.has(story)
}

// Whether this is a part of `whole` that has the view's story and its running story, and `asked` is
// the view with an allowance that makes up for the counted views that it lacks.
pub spec fn PlainHistory.stands_in_for(
  self,
  whole: PlainHistory,
  asked: View,
  view: View,
  groups: Groups,
) -> Bool {
  @is_part_of(whole)
    and @agrees_on(whole, view.story)
    and (if groups.get(view.story) is some(id) {
      @running_stories.has(id) == whole.running_stories.has(id)
    })
    and asked == (View { ..view, allowance: asked.allowance })
    and (@counted.size < asked.allowance) == (whole.counted.size < view.allowance)
}

// Whether this is `earlier` with all that's in `part`, whose counted views are new from `start` on.
pub spec fn PlainHistory.is_joined(
  self,
  earlier: PlainHistory,
  part: PlainHistory,
  start: Int,
) -> Bool {
  0 <= start <= part.counted.size
    and @counted == earlier.counted + part.counted[start..]
    and (every id: RunningId {
      @running_stories.has(id) == (earlier.running_stories.has(id) or part.running_stories.has(id))
    })
    and (every story: StoryId {
      @stories.has(story) == (earlier.stories.has(story) or part.stories.has(story))
    })
    and every story: StoryId {
      @free_reads.has(story) == (earlier.free_reads.has(story) or part.free_reads.has(story))
    }
}

// A merge makes the same changes to a part of a history that only lacks counted views.
pub proof fn part_merges_alike(
  part: PlainHistory,
  whole: PlainHistory,
  later: PlainHistory,
  other: PlainHistory,
  groups: Groups,
) {
  require part == PlainHistory { ..whole, counted: part.counted }
  require later.is_joined(whole, part.after_merge(other, groups), part.counted.size)
  claim later == whole.after_merge(other, groups)

  adds_alike(part, whole, other.counted, groups, groups)
  prove every id: RunningId {
    part.pooled_with(other, groups).opens_running(id, groups)
      == whole.pooled_with(other, groups).opens_running(id, groups)
  }
}

// A view is decided alike by a part of a history, if all that it lacks of the running story is
// settled.
pub proof fn part_decides_alike(
  part: PlainHistory,
  whole: PlainHistory,
  asked: View,
  view: View,
  groups: Groups,
) {
  require part.stands_in_for(whole, asked, view, groups)
  require every story: StoryId {
    if groups.get(story) is some(running) and groups.get(view.story) == some(running) {
      part.agrees_on(whole, story) or whole.is_settled(story, running)
    }
  }

  claim part.outcome(asked, groups) == whole.outcome(view, groups)
  claim part.unlocks(asked, groups) == whole.unlocks(view, groups)
}

// Whether a view can do without this story of its running story.
spec fn PlainHistory.can_skip(
  self,
  story: StoryId,
  running: RunningId,
  view: View,
  groups: Groups,
) -> Bool {
  @is_settled(story, running) and (@running_stories.has(running) or not @unlocks(view, groups))
}

// Whether the view can do without all that this part lacks of its running story.
pub spec fn PlainHistory.has_enough_for(
  self,
  whole: PlainHistory,
  view: View,
  groups: Groups,
) -> Bool {
  whole.shuts_out(view) or every story: StoryId {
    if groups.get(story) is some(running) and groups.get(view.story) == some(running) {
      @agrees_on(whole, story) or whole.can_skip(story, running, view, groups)
    }
  }
}

// If it can, it makes the same changes to the part as to the whole.
pub proof fn part_changes_alike(
  part: PlainHistory,
  whole: PlainHistory,
  later: PlainHistory,
  asked: View,
  view: View,
  groups: Groups,
) {
  require part.stands_in_for(whole, asked, view, groups)
  require part.has_enough_for(whole, view, groups)
  require later.is_joined(whole, part.after_view(asked, groups), part.counted.size)
  claim part.outcome(asked, groups) == whole.outcome(view, groups)
  claim later == whole.after_view(view, groups)

  if not whole.shuts_out(view) { part_decides_alike(part, whole, asked, view, groups) }
}

// Unless the reader is shut out, a view settles every story in its running story, and unsettles no
// other.
pub proof fn view_settles(earlier: PlainHistory, later: PlainHistory, view: View, groups: Groups) {
  require later == earlier.after_view(view, groups) and not earlier.shuts_out(view)
  claim every story: StoryId {
    if groups.get(story) is some(running)
        and (groups.get(view.story) == some(running) or earlier.is_settled(story, running)) {
      later.is_settled(story, running)
    }
  }
}

// A merge only unsettles a story that the visitor has unlocked, in a running story that isn't.
pub proof fn merge_settles(
  merged: PlainHistory,
  own: PlainHistory,
  other: PlainHistory,
  groups: Groups,
) {
  require merged == own.after_merge(other, groups)
  claim every story: StoryId {
    if groups.get(story) is some(running) and own.is_settled(story, running) {
      merged.is_settled(story, running)
        or (other.stories.has(story) and not merged.running_stories.has(running))
    }
  }
}
