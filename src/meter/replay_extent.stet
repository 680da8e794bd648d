// For replays: a history's sets only grow, at their ends. So when a visitor signs in to the same
// account again, a replay can merge just what they've gained since.
part of meter

// How much a history held at some moment.
pub data ReplayExtent { stories: Size = 0, running_stories: Size = 0, free_reads: Size = 0 }

pub fn History.extent(self) -> ReplayExtent {
  ReplayExtent {
    stories: @stories.size,
    running_stories: @running_stories.size,
    free_reads: @free_reads.size,
  }
}

spec fn grew_from<K: Key + Copy>(later: Set<K>, earlier: Set<K>) -> Bool {
  later.keys().starts_with(earlier.keys())
}

spec fn has_start_of<K: Key + Copy>(own: Set<K>, other: Set<K>, count: Size) -> Bool {
  count <= other.size and every at in 0..count { own.has(other.keys()[at]) }
}

fn keys_from<K: Key + Copy>(keys: Set<K>, start: Size) -> Set<K> {
  claim every key: K {
    result.has(key) == any at in start..keys.size { keys.keys()[at] == key }
  }

  var found = Set<K>()
  for at in start..keys.size { found.add(keys.key_at(at)) }
  found
}

pub spec fn History.grew_from(self, earlier: History) -> Bool {
  grew_from(@stories, earlier.stories)
    and grew_from(@running_stories, earlier.running_stories)
    and grew_from(@free_reads, earlier.free_reads)
}

// Whether this has all that `other` had when it was of that extent.
pub spec fn History.has_start_of(self, other: History, extent: ReplayExtent) -> Bool {
  opaque
  has_start_of(@stories, other.stories, extent.stories)
    and has_start_of(@running_stories, other.running_stories, extent.running_stories)
    and has_start_of(@free_reads, other.free_reads, extent.free_reads)
}

// What this has gained since it was of that extent, and all of its counted views, which are few.
pub fn History.since(self, extent: ReplayExtent) -> History {
  claim result.plain().counted == @plain().counted
  claim every own: History {
    if own.has_start_of(self, extent) { own.gains_alike(result, self) }
  }

  var stories = keys_from(@stories, extent.stories)
  var running_stories = keys_from(@running_stories, extent.running_stories)
  for story, running in @counted {
    stories.add(story)
    if running is some(id) { running_stories.add(id) }
  }

  History {
    stories,
    running_stories,
    counted: @counted,
    free_reads: keys_from(@free_reads, extent.free_reads),
  }
}

pub spec fn History.gains_alike(self, a: History, b: History) -> Bool {
  (every story: StoryId {
    @stories.has(story) or a.stories.has(story) == b.stories.has(story)
  })
    and (every story: StoryId {
      @free_reads.has(story) or a.free_reads.has(story) == b.free_reads.has(story)
    })
    and every id: RunningId {
      @running_stories.has(id) or a.running_stories.has(id) == b.running_stories.has(id)
    }
}

pub proof fn gains_merge_alike(
  own: History,
  gained: History,
  whole: History,
  groups: plain_meter.Groups,
) {
  require own.gains_alike(gained, whole) and gained.plain().counted == whole.plain().counted
  claim own.plain().after_merge(gained.plain(), groups)
    == own.plain().after_merge(whole.plain(), groups)

  keeps_alike(
    own.plain().pooled_with(gained.plain(), groups),
    own.plain().pooled_with(whole.plain(), groups),
    groups,
    groups,
  )
}

pub proof fn merged_has_start(
  merged: History,
  own: History,
  other: History,
  groups: plain_meter.Groups,
) {
  require merged.plain() == own.plain().after_merge(other.plain(), groups)
  claim merged.has_start_of(other, other.extent())
}

// That stays so, whichever of the two grows.
pub proof fn growth_keeps_starts(earlier: History, later: History) {
  require later.grew_from(earlier)
  claim every other: History, extent: ReplayExtent {
    if earlier.has_start_of(other, extent) { later.has_start_of(other, extent) }
  }

  claim every own: History, extent: ReplayExtent {
    if own.has_start_of(earlier, extent) { own.has_start_of(later, extent) }
  }
}
