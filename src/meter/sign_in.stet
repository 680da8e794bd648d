// How a visitor's history is merged into an account's.
part of meter

// Takes in the history of a visitor who has signed in.
pub fn History.merge(edit self, other: History, grouping: Grouping) {
  // The result has all that either had unlocked or read for free. All that it gains besides is each
  // free read that's in a running story that either had unlocked, and so that running story.
  claim @includes(old self) and @includes(other)
  claim every story: StoryId {
    @free_reads.has(story) == ((old @free_reads).has(story) or other.free_reads.has(story))
  }

  claim every story: StoryId {
    @stories.has(story)
      == ((old @stories).has(story)
        or other.stories.has(story)
        or (@free_reads.has(story)
          and ((old self).has_unlocked(story, grouping) or other.has_unlocked(story, grouping))))
  }

  claim every running: RunningId {
    @running_stories.has(running)
      == ((old @running_stories).has(running)
        or other.running_stories.has(running)
        or any story in @free_reads {
          @stories.has(story) and grouping.row(story) == some(running)
        })
  }

  // No story is counted twice, and signing in doesn't win views back.
  claim @plain().counts_fairly((old self).plain(), other.plain(), grouping.contents())
  claim @counted.size >= old @counted.size

  // So a visitor's view of a story that stands alone and is new to the account is always counted.
  claim every story, running in other.counted {
    if running is none and grouping.row(story) is none and not (old @stories).has(story) {
      @counted.has(story)
    }
  }

  // It does what the plain meter does, which the proofs about saving and replays rest on.
  claim @grew_from(old self)
  claim @plain() == (old self).plain().after_merge(other.plain(), grouping.contents())

  @pool_with(other, @all_open_running(grouping), grouping)
  prove every id: RunningId {
    @has_unlocked_running(id, grouping)
      == ((old self).has_unlocked_running(id, grouping) or other.has_unlocked_running(id, grouping))
  }

  spec groups = grouping.contents()
  spec pooled = self
  proof keeps_alike(@plain(), (old self).plain().pooled_with(other.plain(), groups), groups, groups)
  @keep_open_reads(grouping)
  proof keeps_plainly(pooled, self, grouping)
  proof merge_is_fair(@plain(), (old self).plain(), other.plain(), groups)
  prove every view in other.counted.entry_list() {
    if view.value is none and groups.get(view.key) is none and not (old @stories).has(view.key) {
      any it in @counted.entry_list() { it.key == view.key }
    }
  } by {
    unfold @plain().counts_fairly((old self).plain(), other.plain(), groups)
  }
}

// Takes in all that a visitor has. Each of their counted views is counted here too, unless this
// history already has what it unlocked. `open` says which of their running stories this has too.
fn History.pool_with(edit self, other: History, take open: Set<RunningId>, grouping: Grouping) {
  proved require @shares_just(open, other, grouping)

  // The result has all that either had unlocked, and no more.
  claim @includes(old self) and @includes(other)
  claim every story in @stories { (old @stories).has(story) or other.stories.has(story) }
  claim every running in @running_stories {
    (old @running_stories).has(running) or other.running_stories.has(running)
  }

  claim @grew_from(old self)
  claim @plain() == (old self).plain().pooled_with(other.plain(), grouping.contents())

  spec own = @plain()
  spec views = other.counted.entry_list()
  spec var done = 0
  spec var added: List<PlainCountedView> = []
  for story, running in other.counted {
    // So far, this is `own` and the views in `added`.
    invariant 0 <= done <= views.size and _rest.entry_list() == views[done..]
    invariant added == own.new_among(views[..done], grouping.contents())
    invariant @counted.entry_list() == own.counted + added
    invariant every held: StoryId {
      @stories.has(held) == (own.stories.has(held) or any view in added { view.key == held })
    }

    invariant every held: RunningId {
      @running_stories.has(held)
        == (own.running_stories.has(held) or any view in added { view.value == some(held) })
    }

    invariant @shares_just(open, other, grouping)

    spec done += 1
    if @covers(story, other, open, grouping) { continue }
    @unlock(story, running)
    @counted[story] = running
    if running is some(id) { open.add(id) }
    if grouping.get(story) is some(id) { open.add(id) }
    spec added = added + [views[done - 1]]
  }

  @stories.add_all(other.stories)
  @running_stories.add_all(other.running_stories)
  @free_reads.add_all(other.free_reads)
}

// Whether this history already has what one of a visitor's counted views unlocked.
fn History.covers(
  self,
  story: StoryId,
  other: History,
  open: Set<RunningId>,
  grouping: Grouping,
) -> Bool {
  proved require @shares_just(open, other, grouping) and other.counted.has(story)
  claim result
    == (@plain().opens(story, grouping.contents())
      or @plain().opens_running(other.counted[story], grouping.contents()))

  @stories.has(story)
    or (other.counted[story] is some(then) and open.has(then))
    or (grouping.get(story) is some(now) and open.has(now))
}

// Unlocks what was read for free and is in any running story that's unlocked.
fn History.keep_open_reads(edit self, grouping: Grouping) {
  claim @has_kept_open_reads(old self, grouping)
  claim @grew_from(old self)

  open = @all_open_running(grouping)
  for story in @free_reads {
    invariant every running: RunningId {
      @running_stories.has(running)
        == ((old @running_stories).has(running)
          or (open.has(running) and any seen in @free_reads {
            not _rest.has(seen) and grouping.row(seen) == some(running)
          }))
    }

    if grouping.get(story) is some(id) and open.has(id) {
      @stories.add(story)
      @running_stories.add(id)
    }
  }
}

pub fn History.all_open_running(self, grouping: Grouping) -> Set<RunningId> {
  claim every id: RunningId { result.has(id) == @has_unlocked_running(id, grouping) }

  var open = copy @running_stories
  for story in @stories {
    if grouping.get(story) is some(id) { open.add(id) }
  }

  open
}

// Whether, of the running stories that `other` has unlocked, this has just those that are in
// `open`.
spec fn History.shares_just(
  self,
  open: Set<RunningId>,
  other: History,
  grouping: Grouping,
) -> Bool {
  opaque
  every id: RunningId {
    if other.has_unlocked_running(id, grouping) {
      open.has(id) == @has_unlocked_running(id, grouping)
    }
  }
}

spec fn History.has_kept_open_reads(self, earlier: History, grouping: Grouping) -> Bool {
  identical(@counted, earlier.counted)
    and identical(@free_reads, earlier.free_reads)
    and (every story: StoryId {
      @stories.has(story)
        == (earlier.stories.has(story)
          or (@free_reads.has(story)
            and earlier.has_unlocked_running(grouping.row(story), grouping)))
    })
    and every running: RunningId {
      @running_stories.has(running)
        == (earlier.running_stories.has(running)
          or (earlier.has_unlocked_running(running, grouping)
            and any story in @free_reads { grouping.row(story) == some(running) }))
    }
}
