// A history that's held in memory over many visits, as in a replay. Once it's long, it indexes its
// stories by running story, so that no visit has to go through them all.
part of meter

// A history of up to this size is quick to search, and isn't worth an index's memory.
const longest_unindexed = 100

fn History.total_size(self) -> Int { @stories.size + @free_reads.size + @running_stories.size }

pub fn History.is_long(self) -> Bool { @total_size() > longest_unindexed }

// A regrouping. A list of them that only grows tells each index what it has missed.
pub data Move { story: StoryId, from: RunningId? }

type StoriesByRunning { sets: Map<RunningId, Set<StoryId>> = Map() }

spec fn StoriesByRunning.has(self, running: RunningId, story: StoryId) -> Bool {
  opaque
  @sets.get(running) is some(stories) and stories.has(story)
}

fn StoriesByRunning.has_any_in(self, running: RunningId) -> Bool {
  claim result == any story: StoryId { @has(running, story) }

  @sets.get(running) is some(stories) and not stories.is_empty()
}

fn StoriesByRunning.add(edit self, running: RunningId, story: StoryId) {
  claim every id: RunningId, it: StoryId {
    @has(id, it) == ((old self).has(id, it) or (id == running and it == story))
  }

  @sets.get_or_insert(running, Set()).add(story)
}

fn StoriesByRunning.remove(edit self, running: RunningId, story: StoryId) {
  claim every id: RunningId, it: StoryId {
    @has(id, it) == ((old self).has(id, it) and not (id == running and it == story))
  }

  if edit @sets.get(running) is some(stories) { stories.swap_remove(story) }
}

fn StoriesByRunning.take_all_in(edit self, running: RunningId) -> Set<StoryId> {
  claim every it: StoryId { result.has(it) == (old self).has(running, it) }
  claim every id: RunningId, it: StoryId {
    @has(id, it) == ((old self).has(id, it) and id != running)
  }

  @sets.swap_remove(running) else Set()
}

// It may leave out an unlocked story whose running story is unlocked for the month.
type Index {
  unlocked: StoriesByRunning = StoriesByRunning {},
  free_reads: StoriesByRunning = StoriesByRunning {},

  // The running stories in which the next sign-in may have free reads to keep.
  touched: Set<RunningId> = Set(),
}

// Whether the story is listed wherever it has to be.
spec fn Index.has_filed(self, story: StoryId, history: History, grouping: Grouping) -> Bool {
  if grouping.row(story) is some(running)
      and not (history.stories.has(story) and history.running_stories.has(running)) {
    (@unlocked.has(running, story) or not history.stories.has(story))
      and (@free_reads.has(running, story) or not history.free_reads.has(story))
  }
}

spec fn Index.lists(self, running: RunningId, story: StoryId) -> Bool {
  @unlocked.has(running, story) or @free_reads.has(running, story)
}

// What's so of an index however the stories have moved since.
spec fn Index.is_of(self, history: History) -> Bool {
  (every running: RunningId, story: StoryId {
    if @unlocked.has(running, story) { history.stories.has(story) }
  })
    and every running: RunningId, story: StoryId {
      if @free_reads.has(running, story) { history.free_reads.has(story) }
    }
}

spec fn Index.is_placed_by(self, grouping: Grouping) -> Bool {
  every running: RunningId, story: StoryId {
    if @lists(running, story) { grouping.row(story) == some(running) }
  }
}

// Whether `touched` has each running story that has free reads listed, and is either in `open` or
// has an unlocked story listed.
spec fn Index.has_touched_enough(self, open: Set<RunningId>) -> Bool {
  every running: RunningId, story: StoryId {
    if @free_reads.has(running, story) and not @touched.has(running) {
      not open.has(running) and every other: StoryId { not @unlocked.has(running, other) }
    }
  }
}

spec fn Index.fits(self, history: History, grouping: Grouping) -> Bool {
  @is_of(history)
    and @is_placed_by(grouping)
    and every story: StoryId { @has_filed(story, history, grouping) }
}

// The same, but for the moves from this position on.
spec fn Index.fits_but_for(
  self,
  history: History,
  grouping: Grouping,
  moves: [Move],
  seen: Int,
) -> Bool {
  0 <= seen <= moves.size
    and @is_of(history)
    and (every running: RunningId, story: StoryId {
      if @lists(running, story) {
        grouping.row(story) == some(running) or any at in seen..moves.size {
          moves[at].story == story and moves[at].from == some(running)
        }
      }
    })
    and every story: StoryId {
      @has_filed(story, history, grouping)
        or any at in seen..moves.size { moves[at].story == story }
    }
}

// Whether this is `earlier`, with some more of the history's stories filed.
spec fn Index.adds_to(self, earlier: Index, history: History, grouping: Grouping) -> Bool {
  (every running in earlier.touched { @touched.has(running) })
    and (every running: RunningId, story: StoryId {
      @unlocked.has(running, story) == earlier.unlocked.has(running, story)
        or (@unlocked.has(running, story)
          and @touched.has(running)
          and history.stories.has(story)
          and grouping.row(story) == some(running))
    })
    and every running: RunningId, story: StoryId {
      @free_reads.has(running, story) == earlier.free_reads.has(running, story)
        or (@free_reads.has(running, story)
          and @touched.has(running)
          and history.free_reads.has(story)
          and grouping.row(story) == some(running))
    }
}

fn Index.file(edit self, story: StoryId, history: History, grouping: Grouping) {
  claim @adds_to(old self, history, grouping) and @has_filed(story, history, grouping)

  if not history.has_read(story) { return }
  running = grouping.get(story) else return
  if history.stories.has(story) {
    if history.running_stories.has(running) { return }
    @unlocked.add(running, story)
  }

  if history.free_reads.has(story) { @free_reads.add(running, story) }
  @touched.add(running)
}

fn Index.file_all(edit self, stories: Set<StoryId>, history: History, grouping: Grouping) {
  claim @adds_to(old self, history, grouping)
  claim every story in stories { @has_filed(story, history, grouping) }

  for story in stories { @file(story, history, grouping) }
}

fn Index.new(history: History, grouping: Grouping) -> Index {
  claim result.fits(history, grouping) and result.has_touched_enough(history.running_stories)

  var index = Index {}
  index.file_all(history.stories, history, grouping)
  index.file_all(history.free_reads, history, grouping)
  index
}

fn Index.catch_up(edit self, history: History, grouping: Grouping, moves: [Move], seen: Size) {
  proved require @fits_but_for(history, grouping, moves, seen)
  proved require @has_touched_enough(history.running_stories)
  claim @fits(history, grouping) and @has_touched_enough(history.running_stories)

  for at in seen..moves.size {
    invariant @fits_but_for(history, grouping, moves, at)

    move = moves[at]
    if move.from is some(running) {
      @unlocked.remove(running, move.story)
      @free_reads.remove(running, move.story)
    }

    @file(move.story, history, grouping)
  }
}

fn Index.opens(self, running: RunningId, history: History) -> Bool {
  history.running_stories.has(running) or @unlocked.has_any_in(running)
}

proof fn index_opens_rightly(index: Index, history: History, grouping: Grouping) {
  require index.fits(history, grouping)
  claim every id: RunningId {
    index.opens(id, history) == history.has_unlocked_running(id, grouping)
  }
}

// Does what `keep_free_reads` does, and unlocks the running story if it kept any.
fn History.keep_by(edit self, edit index: Index, running: RunningId) {
  claim @grew_from(old self)
  claim identical(@counted, old @counted) and identical(@free_reads, old @free_reads)
  claim every story: StoryId {
    @stories.has(story) == ((old @stories).has(story) or (old index).free_reads.has(running, story))
  }

  claim every id: RunningId {
    @running_stories.has(id)
      == ((old @running_stories).has(id)
        or (id == running and any story: StoryId { (old index).free_reads.has(running, story) }))
  }

  claim identical(index.unlocked, old index.unlocked)
    and identical(index.touched, old index.touched)
  claim every id: RunningId, story: StoryId {
    index.free_reads.has(id, story) == ((old index).free_reads.has(id, story) and id != running)
  }

  kept = index.free_reads.take_all_in(running)
  @stories.add_all(kept)
  if not kept.is_empty() { @running_stories.add(running) }
}

fn History.view_by(edit self, edit index: Index, view: View, grouping: Grouping) -> Outcome {
  proved require index.fits(self, grouping) and index.has_touched_enough(@running_stories)
  claim index.fits(self, grouping) and index.has_touched_enough(@running_stories)
  claim result == (old self).plain().outcome(view, grouping.contents())
  claim @grew_from(old self)
  claim @plain() == (old self).plain().after_view(view, grouping.contents())

  running = grouping.get(view.story)
  is_unlocked = @stories.has(view.story) or (running is some(id) and index.opens(id, self))
  proof index_opens_rightly(index, self, grouping)
  prove is_unlocked == @has_unlocked(view.story, grouping)
  prove is_unlocked == @plain().opens(view.story, grouping.contents())
  outcome = @decide(view, running, is_unlocked, @counted.size)
  prove outcome == (old self).plain().outcome(view, grouping.contents())
  prove @stories.has(view.story) == (old self).plain().unlocks(view, grouping.contents())
  index.file(view.story, self, grouping)
  prove index.fits(self, grouping)
  prove every id in @running_stories {
    (old @running_stories).has(id) or (running == some(id) and @stories.has(view.story))
  }

  if @stories.has(view.story) and running is some(id) {
    prove @running_stories.has(id)
    @keep_by(edit index, id)
    prove every story: StoryId {
      @stories.has(story)
        == ((old @stories).has(story)
          or story == view.story
          or ((old @free_reads).has(story) and grouping.row(story) == running))
    }
  }

  outcome
}

fn History.keep_open_reads_by(edit self, edit index: Index, grouping: Grouping) {
  proved require index.fits(self, grouping) and index.has_touched_enough(@running_stories)
  claim index.fits(self, grouping) and index.has_touched_enough(@running_stories)
  claim @has_kept_open_reads(old self, grouping)
  claim @grew_from(old self)

  open = replace(edit index.touched, Set()).filter(running => index.opens(running, self))
  proof index_opens_rightly(old index, self, grouping)
  prove every id: RunningId {
    open.has(id) == ((old index).touched.has(id) and (old index).opens(id, self))
  }

  prove every id: RunningId, story: StoryId {
    if index.free_reads.has(id, story) { open.has(id) == @has_unlocked_running(id, grouping) }
  }

  for running in open {
    invariant identical(@counted, old @counted) and identical(@free_reads, old @free_reads)
    invariant identical(index.unlocked, old index.unlocked)
    invariant every id: RunningId, story: StoryId {
      index.free_reads.has(id, story)
        == ((old index).free_reads.has(id, story) and (_rest.has(id) or not open.has(id)))
    }

    invariant every story: StoryId {
      @stories.has(story)
        == ((old @stories).has(story) or any id: RunningId {
          (old index).free_reads.has(id, story) and not index.free_reads.has(id, story)
        })
    }

    invariant every id: RunningId {
      @running_stories.has(id)
        == ((old @running_stories).has(id) or any story: StoryId {
          (old index).free_reads.has(id, story) and not index.free_reads.has(id, story)
        })
    }

    @keep_by(edit index, running)
  }
}

fn History.merge_by(edit self, edit index: Index, other: History, grouping: Grouping) {
  proved require index.fits(self, grouping) and index.has_touched_enough(@running_stories)
  claim index.fits(self, grouping) and index.has_touched_enough(@running_stories)
  claim @grew_from(old self)
  claim @plain() == (old self).plain().after_merge(other.plain(), grouping.contents())

  shared = other.all_open_running(grouping).filter(running => index.opens(running, self))
  @pool_with(other, shared, grouping)
  index.file_all(other.stories, self, grouping)
  index.file_all(other.free_reads, self, grouping)
  prove index.adds_to(old index, self, grouping)
  prove index.has_touched_enough(old @running_stories)
  index.touched.add_all(other.running_stories)
  prove every id in @running_stories { (old @running_stories).has(id) or index.touched.has(id) }

  spec groups = grouping.contents()
  spec pooled = self
  proof keeps_alike(@plain(), (old self).plain().pooled_with(other.plain(), groups), groups, groups)
  @keep_open_reads_by(edit index, grouping)
  proof keeps_plainly(pooled, self, grouping)
}

pub type IndexedHistory {
  pub readonly history: History = History(),
  index: Box<Index>? = none,
  moves_seen: Size = 0,
}

pub fn IndexedHistory.new() -> IndexedHistory { IndexedHistory {} }

// Whether `moves` has every regrouping that the index has missed.
pub spec fn IndexedHistory.can_catch_up(self, grouping: Grouping, moves: [Move]) -> Bool {
  opaque
  if @index is some(index) {
    index.fits_but_for(@history, grouping, moves, @moves_seen)
      and index.has_touched_enough(@history.running_stories)
  }
}

// Brings the index up to date, or makes it anew if that's less work.
fn IndexedHistory.refresh(edit self, grouping: Grouping, moves: [Move]) {
  proved require @can_catch_up(grouping, moves)
  claim identical(@history, old @history) and @moves_seen == moves.size
  claim if @index is some(index) {
    index.fits(@history, grouping) and index.has_touched_enough(@history.running_stories)
  }

  seen = replace(edit @moves_seen, moves.size)
  if edit @index is some(index) and moves.size - seen <= @history.total_size() {
    index.catch_up(@history, grouping, moves, seen)
  } else {
    @index = if @history.is_long() { Box.of(Index(@history, grouping)) } else { none }
  }
}

pub fn IndexedHistory.view(edit self, view: View, grouping: Grouping, moves: [Move]) -> Outcome {
  proved require @can_catch_up(grouping, moves)
  claim @can_catch_up(grouping, moves)
  claim result == (old @history).plain().outcome(view, grouping.contents())
  claim @history.grew_from(old @history)
  claim @history.plain() == (old @history).plain().after_view(view, grouping.contents())

  @refresh(grouping, moves)
  edit index = @index else return @history.view(view, grouping)
  @history.view_by(edit index.value, view, grouping)
}

pub fn IndexedHistory.merge(edit self, other: History, grouping: Grouping, moves: [Move]) {
  proved require @can_catch_up(grouping, moves)
  claim @can_catch_up(grouping, moves)
  claim @history.grew_from(old @history)
  claim @history.plain() == (old @history).plain().after_merge(other.plain(), grouping.contents())

  @refresh(grouping, moves)
  edit index = @index else return @history.merge(other, grouping)
  @history.merge_by(edit index.value, other, grouping)
}

pub proof fn move_is_caught_up(
  history: IndexedHistory,
  before: Grouping,
  after: Grouping,
  moves: [Move],
  story: StoryId,
) {
  require after.differs_only_at(before, story)
  claim if history.can_catch_up(before, moves) {
    history.can_catch_up(after, moves + [Move { story, from: before.row(story) }])
  }
}
