// What it means for a sign-in to count views fairly, and why the plain meter's does.
part of plain_meter

// Whether merging `other` into `own` to make this handed no view back, and counted nothing twice.
pub spec fn PlainHistory.counts_fairly(
  self,
  own: PlainHistory,
  other: PlainHistory,
  groups: Groups,
) -> Bool {
  opaque
  own.counted.size <= @counted.size
    and @counted[..own.counted.size] == own.counted
    and own.adds_fairly(@counted[own.counted.size..], other.counted, groups)
}

spec fn PlainHistory.adds_fairly(
  self,
  added: [PlainCountedView],
  views: [PlainCountedView],
  groups: Groups,
) -> Bool {
  (every view in views {
    if @lacks(view, groups) {
      any it in added { are_for_the_same(it, view, groups) }
    }
  })
    and (every it in added { views.has(it) and @lacks(it, groups) })
    and (every it in added {
      every own in @counted { not are_for_the_same(own, it, groups) }
    })
    and every at, it in added {
      every before in 0..at { not are_for_the_same(added[before], it, groups) }
    }
}

spec fn PlainHistory.lacks(self, view: PlainCountedView, groups: Groups) -> Bool {
  not @opens(view.key, groups) and not @opens_running(view.value, groups)
}

// A view is for its story, the running story that it was in then, and the one that it's in now.
spec fn are_for_the_same(a: PlainCountedView, b: PlainCountedView, groups: Groups) -> Bool {
  a.key == b.key or any id: RunningId {
    (a.value == some(id) or groups.get(a.key) == some(id))
      and (b.value == some(id) or groups.get(b.key) == some(id))
  }
}

// Whether each counted view's story and running story are unlocked, as they are in any `History`.
pub spec fn PlainHistory.is_well_formed(self) -> Bool {
  opaque
  every view in @counted {
    @stories.has(view.key) and if view.value is some(id) { @running_stories.has(id) }
  }
}

pub proof fn merge_is_fair(
  merged: PlainHistory,
  own: PlainHistory,
  other: PlainHistory,
  groups: Groups,
) {
  require merged == own.after_merge(other, groups)
  claim if own.is_well_formed() { merged.counts_fairly(own, other, groups) }

  if own.is_well_formed() { new_views_are_fair(own, other.counted, groups) }
}

proof fn new_views_are_fair(own: PlainHistory, views: [PlainCountedView], groups: Groups) {
  require own.is_well_formed()
  claim own.adds_fairly(own.new_among(views, groups), views, groups)

  // The test that a merge makes is the one that fairness asks for.
  prove every a: PlainCountedView, b: PlainCountedView {
    covers(a, b, groups) == are_for_the_same(a, b, groups)
  }

  if not views.is_empty() { new_views_are_fair(own, views[..views.size - 1], groups) }
}
