// For replays: an index of a long history's stories, by the running story that each is in.
part of meter

type StoriesByRunning { sets: Map<RunningId, Set<StoryId>> = Map() }

spec fn StoriesByRunning.has(self, running: RunningId, story: StoryId) -> Bool {
  opaque
  @sets.get(running) is some(stories) and stories.has(story)
}

fn StoriesByRunning.has_any_in(self, running: RunningId) -> Bool {
  claim result == any story: StoryId { @has(running, story) }

  @sets.get(running) is some(stories) and not stories.is_empty()
}

fn StoriesByRunning.add(edit self, running: RunningId, story: StoryId) {
  claim every id: RunningId, it: StoryId {
    @has(id, it) == ((old self).has(id, it) or (id == running and it == story))
  }

  @sets.get_or_insert(running, Set()).add(story)
}

fn StoriesByRunning.remove(edit self, running: RunningId, story: StoryId) {
  claim every id: RunningId, it: StoryId {
    @has(id, it) == ((old self).has(id, it) and not (id == running and it == story))
  }

  if edit @sets.get(running) is some(stories) { stories.swap_remove(story) }
}

fn StoriesByRunning.take_all_in(edit self, running: RunningId) -> Set<StoryId> {
  claim every it: StoryId { result.has(it) == (old self).has(running, it) }
  claim every id: RunningId, it: StoryId {
    @has(id, it) == ((old self).has(id, it) and id != running)
  }

  @sets.swap_remove(running) else Set()
}

// It may leave out an unlocked story whose running story is unlocked for the month.
type ReplayIndex {
  unlocked: StoriesByRunning = StoriesByRunning {},
  free_reads: StoriesByRunning = StoriesByRunning {},

  // The running stories in which the next sign-in may have free reads to keep.
  touched: Set<RunningId> = Set(),
}

// Whether the story is listed wherever it has to be.
spec fn ReplayIndex.has_filed(self, story: StoryId, history: History, grouping: Grouping) -> Bool {
  if grouping.row(story) is some(running)
      and not (history.stories.has(story) and history.running_stories.has(running)) {
    (@unlocked.has(running, story) or not history.stories.has(story))
      and (@free_reads.has(running, story) or not history.free_reads.has(story))
  }
}

spec fn ReplayIndex.lists(self, running: RunningId, story: StoryId) -> Bool {
  @unlocked.has(running, story) or @free_reads.has(running, story)
}

// What's so of an index however the stories have moved since.
spec fn ReplayIndex.is_of(self, history: History) -> Bool {
  (every running: RunningId, story: StoryId {
    if @unlocked.has(running, story) { history.stories.has(story) }
  })
    and every running: RunningId, story: StoryId {
      if @free_reads.has(running, story) { history.free_reads.has(story) }
    }
}

spec fn ReplayIndex.is_placed_by(self, grouping: Grouping) -> Bool {
  every running: RunningId, story: StoryId {
    if @lists(running, story) { grouping.row(story) == some(running) }
  }
}

// Whether `touched` has each running story that has free reads listed, and is either in `open` or
// has an unlocked story listed.
spec fn ReplayIndex.has_touched_enough(self, open: Set<RunningId>) -> Bool {
  every running: RunningId, story: StoryId {
    if @free_reads.has(running, story) and not @touched.has(running) {
      not open.has(running) and every other: StoryId { not @unlocked.has(running, other) }
    }
  }
}

spec fn ReplayIndex.fits(self, history: History, grouping: Grouping) -> Bool {
  @is_of(history)
    and @is_placed_by(grouping)
    and every story: StoryId { @has_filed(story, history, grouping) }
}

// The same, but for the moves from this position on.
spec fn ReplayIndex.fits_but_for(
  self,
  history: History,
  grouping: Grouping,
  moves: [Move],
  seen: Int,
) -> Bool {
  0 <= seen <= moves.size
    and @is_of(history)
    and (every running: RunningId, story: StoryId {
      if @lists(running, story) {
        grouping.row(story) == some(running) or any at in seen..moves.size {
          moves[at].story == story and moves[at].from == some(running)
        }
      }
    })
    and every story: StoryId {
      @has_filed(story, history, grouping)
        or any at in seen..moves.size { moves[at].story == story }
    }
}

// Whether this is `earlier`, with some more of the history's stories filed.
spec fn ReplayIndex.adds_to(
  self,
  earlier: ReplayIndex,
  history: History,
  grouping: Grouping,
) -> Bool {
  (every running in earlier.touched { @touched.has(running) })
    and (every running: RunningId, story: StoryId {
      @unlocked.has(running, story) == earlier.unlocked.has(running, story)
        or (@unlocked.has(running, story)
          and @touched.has(running)
          and history.stories.has(story)
          and grouping.row(story) == some(running))
    })
    and every running: RunningId, story: StoryId {
      @free_reads.has(running, story) == earlier.free_reads.has(running, story)
        or (@free_reads.has(running, story)
          and @touched.has(running)
          and history.free_reads.has(story)
          and grouping.row(story) == some(running))
    }
}

fn ReplayIndex.file(edit self, story: StoryId, history: History, grouping: Grouping) {
  claim @adds_to(old self, history, grouping) and @has_filed(story, history, grouping)

  if not history.has_read(story) { return }
  running = grouping.get(story) else return
  if history.stories.has(story) {
    if history.running_stories.has(running) { return }
    @unlocked.add(running, story)
  }

  if history.free_reads.has(story) { @free_reads.add(running, story) }
  @touched.add(running)
}

fn ReplayIndex.file_all(edit self, stories: Set<StoryId>, history: History, grouping: Grouping) {
  claim @adds_to(old self, history, grouping)
  claim every story in stories { @has_filed(story, history, grouping) }

  for story in stories { @file(story, history, grouping) }
}

fn ReplayIndex.new(history: History, grouping: Grouping) -> ReplayIndex {
  claim result.fits(history, grouping) and result.has_touched_enough(history.running_stories)

  var index = ReplayIndex {}
  index.file_all(history.stories, history, grouping)
  index.file_all(history.free_reads, history, grouping)
  index
}

fn ReplayIndex.catch_up(
  edit self,
  history: History,
  grouping: Grouping,
  moves: [Move],
  seen: Size,
) {
  proved require @fits_but_for(history, grouping, moves, seen)
  proved require @has_touched_enough(history.running_stories)
  claim @fits(history, grouping) and @has_touched_enough(history.running_stories)

  for at in seen..moves.size {
    invariant @fits_but_for(history, grouping, moves, at)

    move = moves[at]
    if move.from is some(running) {
      @unlocked.remove(running, move.story)
      @free_reads.remove(running, move.story)
    }

    @file(move.story, history, grouping)
  }
}

fn ReplayIndex.opens(self, running: RunningId, history: History) -> Bool {
  history.running_stories.has(running) or @unlocked.has_any_in(running)
}

proof fn index_opens_rightly(index: ReplayIndex, history: History, grouping: Grouping) {
  require index.fits(history, grouping)
  claim every id: RunningId {
    index.opens(id, history) == history.has_unlocked_running(id, grouping)
  }
}
