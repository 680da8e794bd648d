// For replays: a history that's held in memory over many visits. Once it's long, it indexes its
// stories by running story, so that no visit has to go through them all.
part of meter

// A history of up to this size is quick to search, and isn't worth an index's memory.
const longest_unindexed = 100

fn History.total_size(self) -> Int { @stories.size + @free_reads.size + @running_stories.size }

pub fn History.is_long(self) -> Bool { @total_size() > longest_unindexed }

// A regrouping. A list of them that only grows tells each index what it has missed.
pub data Move { story: StoryId, from: RunningId? }

pub type ReplayHistory {
  pub readonly history: History = History(),
  index: Box<ReplayIndex>? = none,
  moves_seen: Size = 0,
}

pub fn ReplayHistory.new() -> ReplayHistory { ReplayHistory {} }

// Whether `moves` has every regrouping that the index has missed.
pub spec fn ReplayHistory.can_catch_up(self, grouping: Grouping, moves: [Move]) -> Bool {
  opaque
  if @index is some(index) {
    index.fits_but_for(@history, grouping, moves, @moves_seen)
      and index.has_touched_enough(@history.running_stories)
  }
}

// Brings the index up to date, or makes it anew if that's less work.
fn ReplayHistory.refresh(edit self, grouping: Grouping, moves: [Move]) {
  proved require @can_catch_up(grouping, moves)
  claim identical(@history, old @history) and @moves_seen == moves.size
  claim if @index is some(index) {
    index.fits(@history, grouping) and index.has_touched_enough(@history.running_stories)
  }

  seen = replace(edit @moves_seen, moves.size)
  if edit @index is some(index) and moves.size - seen <= @history.total_size() {
    index.catch_up(@history, grouping, moves, seen)
  } else {
    @index = if @history.is_long() { Box.of(ReplayIndex(@history, grouping)) } else { none }
  }
}

pub fn ReplayHistory.view(edit self, view: View, grouping: Grouping, moves: [Move]) -> Outcome {
  proved require @can_catch_up(grouping, moves)
  claim @can_catch_up(grouping, moves)
  claim result == (old @history).plain().outcome(view, grouping.contents())
  claim @history.grew_from(old @history)
  claim @history.plain() == (old @history).plain().after_view(view, grouping.contents())

  @refresh(grouping, moves)
  edit index = @index else return @history.view(view, grouping)
  @history.replay_view(edit index.value, view, grouping)
}

pub fn ReplayHistory.merge(edit self, other: History, grouping: Grouping, moves: [Move]) {
  proved require @can_catch_up(grouping, moves)
  claim @can_catch_up(grouping, moves)
  claim @history.grew_from(old @history)
  claim @history.plain() == (old @history).plain().after_merge(other.plain(), grouping.contents())

  @refresh(grouping, moves)
  edit index = @index else return @history.merge(other, grouping)
  @history.replay_merge(edit index.value, other, grouping)
}

pub proof fn move_is_caught_up(
  history: ReplayHistory,
  before: Grouping,
  after: Grouping,
  moves: [Move],
  story: StoryId,
) {
  require after.differs_only_at(before, story)
  claim if history.can_catch_up(before, moves) {
    history.can_catch_up(after, moves + [Move { story, from: before.row(story) }])
  }
}

// Does what `view` does, by the index.
fn History.replay_view(
  edit self,
  edit index: ReplayIndex,
  view: View,
  grouping: Grouping,
) -> Outcome {
  proved require index.fits(self, grouping) and index.has_touched_enough(@running_stories)
  claim index.fits(self, grouping) and index.has_touched_enough(@running_stories)
  claim result == (old self).plain().outcome(view, grouping.contents())
  claim @grew_from(old self)
  claim @plain() == (old self).plain().after_view(view, grouping.contents())

  running = grouping.get(view.story)
  is_unlocked = @stories.has(view.story) or (running is some(id) and index.opens(id, self))
  proof index_opens_rightly(index, self, grouping)
  prove is_unlocked == @has_unlocked(view.story, grouping)
  prove is_unlocked == @plain().opens(view.story, grouping.contents())
  outcome = @decide(view, running, is_unlocked, @counted.size)
  prove outcome == (old self).plain().outcome(view, grouping.contents())
  prove @stories.has(view.story) == (old self).plain().unlocks(view, grouping.contents())
  index.file(view.story, self, grouping)
  prove index.fits(self, grouping)
  prove every id in @running_stories {
    (old @running_stories).has(id) or (running == some(id) and @stories.has(view.story))
  }

  if @stories.has(view.story) and running is some(id) {
    prove @running_stories.has(id)
    @replay_keep_free_reads(edit index, id)
    prove every story: StoryId {
      @stories.has(story)
        == ((old @stories).has(story)
          or story == view.story
          or ((old @free_reads).has(story) and grouping.row(story) == running))
    }
  }

  outcome
}

// Does what `merge` does, by the index.
fn History.replay_merge(edit self, edit index: ReplayIndex, other: History, grouping: Grouping) {
  proved require index.fits(self, grouping) and index.has_touched_enough(@running_stories)
  claim index.fits(self, grouping) and index.has_touched_enough(@running_stories)
  claim @grew_from(old self)
  claim @plain() == (old self).plain().after_merge(other.plain(), grouping.contents())

  shared = other.all_open_running(grouping).filter(running => index.opens(running, self))
  @pool_with(other, shared, grouping)
  index.file_all(other.stories, self, grouping)
  index.file_all(other.free_reads, self, grouping)
  prove index.adds_to(old index, self, grouping)
  prove index.has_touched_enough(old @running_stories)
  index.touched.add_all(other.running_stories)
  prove every id in @running_stories { (old @running_stories).has(id) or index.touched.has(id) }

  spec groups = grouping.contents()
  spec pooled = self
  proof keeps_alike(@plain(), (old self).plain().pooled_with(other.plain(), groups), groups, groups)
  @replay_keep_open_reads(edit index, grouping)
  proof keeps_plainly(pooled, self, grouping)
}

// Does what `keep_free_reads` does, and unlocks the running story if it kept any.
fn History.replay_keep_free_reads(edit self, edit index: ReplayIndex, running: RunningId) {
  claim @grew_from(old self)
  claim identical(@counted, old @counted) and identical(@free_reads, old @free_reads)
  claim every story: StoryId {
    @stories.has(story) == ((old @stories).has(story) or (old index).free_reads.has(running, story))
  }

  claim every id: RunningId {
    @running_stories.has(id)
      == ((old @running_stories).has(id)
        or (id == running and any story: StoryId { (old index).free_reads.has(running, story) }))
  }

  claim identical(index.unlocked, old index.unlocked)
    and identical(index.touched, old index.touched)
  claim every id: RunningId, story: StoryId {
    index.free_reads.has(id, story) == ((old index).free_reads.has(id, story) and id != running)
  }

  kept = index.free_reads.take_all_in(running)
  @stories.add_all(kept)
  if not kept.is_empty() { @running_stories.add(running) }
}

fn History.replay_keep_open_reads(edit self, edit index: ReplayIndex, grouping: Grouping) {
  proved require index.fits(self, grouping) and index.has_touched_enough(@running_stories)
  claim index.fits(self, grouping) and index.has_touched_enough(@running_stories)
  claim @has_kept_open_reads(old self, grouping)
  claim @grew_from(old self)

  open = replace(edit index.touched, Set()).filter(running => index.opens(running, self))
  proof index_opens_rightly(old index, self, grouping)
  prove every id: RunningId {
    open.has(id) == ((old index).touched.has(id) and (old index).opens(id, self))
  }

  prove every id: RunningId, story: StoryId {
    if index.free_reads.has(id, story) { open.has(id) == @has_unlocked_running(id, grouping) }
  }

  for running in open {
    invariant identical(@counted, old @counted) and identical(@free_reads, old @free_reads)
    invariant identical(index.unlocked, old index.unlocked)
    invariant every id: RunningId, story: StoryId {
      index.free_reads.has(id, story)
        == ((old index).free_reads.has(id, story) and (_rest.has(id) or not open.has(id)))
    }

    invariant every story: StoryId {
      @stories.has(story)
        == ((old @stories).has(story) or any id: RunningId {
          (old index).free_reads.has(id, story) and not index.free_reads.has(id, story)
        })
    }

    invariant every id: RunningId {
      @running_stories.has(id)
        == ((old @running_stories).has(id) or any story: StoryId {
          (old index).free_reads.has(id, story) and not index.free_reads.has(id, story)
        })
    }

    @replay_keep_free_reads(edit index, running)
  }
}
