// How a visitor's history is merged into an account's.
part of meter

// Takes in the history of a visitor who has signed in.
pub fn History.merge(edit self, other: History, grouping: Grouping) {
  // The result has all that either had unlocked or read for free. All that it gains besides is each
  // free read that's in a running story that either had unlocked, and so that running story.
  claim @includes(old self) and @includes(other)
  claim every story: StoryId {
    @free_reads.has(story) == ((old @free_reads).has(story) or other.free_reads.has(story))
  }

  claim every story: StoryId {
    @stories.has(story)
      == ((old @stories).has(story)
        or other.stories.has(story)
        or (@free_reads.has(story)
          and ((old self).has_unlocked(story, grouping) or other.has_unlocked(story, grouping))))
  }

  claim every running: RunningId {
    @running_stories.has(running)
      == ((old @running_stories).has(running)
        or other.running_stories.has(running)
        or any story in @free_reads {
          @stories.has(story) and grouping.row(story) == some(running)
        })
  }

  // No story is counted twice, and signing in doesn't win views back.
  claim @counts_once(old self, other, grouping)
  claim @refunds_nothing(old self, other, grouping)
  claim @counted.size >= old @counted.size

  // So a visitor's view of a story that stands alone and is new to the account is always counted.
  claim every story, running in other.counted {
    if running is none and grouping.row(story) is none and not (old @stories).has(story) {
      @counted.has(story)
    }
  }

  // This is for the proof about replays.
  claim @grew_from(old self)
  claim @plain() == (old self).plain().after_merge(other.plain(), grouping.contents())

  @pool_with(other, @all_open_running(grouping), grouping)
  prove every id: RunningId {
    @has_unlocked_running(id, grouping)
      == ((old self).has_unlocked_running(id, grouping) or other.has_unlocked_running(id, grouping))
  }

  spec groups = grouping.contents()
  spec pooled = self
  proof keeps_alike(@plain(), (old self).plain().pooled_with(other.plain(), groups), groups, groups)
  @keep_open_reads(grouping)
  proof keeps_plainly(pooled, self, grouping)
}

// Takes in all that a visitor has. Each of their counted views is counted here too, unless this
// history already has what it unlocked. `open` says which of their running stories this has too.
fn History.pool_with(edit self, other: History, take open: Set<RunningId>, grouping: Grouping) {
  proved require @shares_just(open, other, grouping)

  // The result has all that either had unlocked, and no more.
  claim @includes(old self) and @includes(other)
  claim every story in @stories { (old @stories).has(story) or other.stories.has(story) }
  claim every running in @running_stories {
    (old @running_stories).has(running) or other.running_stories.has(running)
  }

  // No story is counted twice, and signing in doesn't win views back.
  claim @counts_once(old self, other, grouping)
  claim @refunds_nothing(old self, other, grouping)
  claim @counted.size >= old @counted.size

  // This is for the proof about replays.
  claim @grew_from(old self)
  claim @plain() == (old self).plain().pooled_with(other.plain(), grouping.contents())

  spec own = @plain()
  spec views = other.counted.entry_list()
  spec var done = 0
  spec var added: List<PlainCountedView> = []
  for story, running in other.counted {
    // So far, this is `own` and the views in `added`.
    invariant 0 <= done <= views.size and _rest.entry_list() == views[done..]
    invariant added == own.new_among(views[..done], grouping.contents())
    invariant @counted.entry_list() == own.counted + added
    invariant every held: StoryId {
      @stories.has(held) == (own.stories.has(held) or any view in added { view.key == held })
    }

    invariant every held: RunningId {
      @running_stories.has(held)
        == (own.running_stories.has(held) or any view in added { view.value == some(held) })
    }

    invariant @shares_just(open, other, grouping)
    invariant @counts_once(old self, other, grouping)
    invariant every held in @stories {
      (old @stories).has(held) or (@counted.has(held) and not (old @counted).has(held))
    }

    invariant every held in @running_stories {
      (old @running_stories).has(held) or @has_added_under(old self, held, grouping)
    }

    invariant every seen, its_running in other.counted {
      if not _rest.has(seen) and (old self).lacks(seen, its_running, grouping) {
        @counted.has(seen)
          or @has_added_under(old self, its_running, grouping)
          or @has_added_under(old self, grouping.row(seen), grouping)
      }
    }

    spec done += 1
    if @covers(story, other, open, grouping) { continue }
    @unlock(story, running)
    @counted[story] = running
    if running is some(id) { open.add(id) }
    if grouping.get(story) is some(id) { open.add(id) }
    spec added = added + [views[done - 1]]
  }

  @stories.add_all(other.stories)
  @running_stories.add_all(other.running_stories)
  @free_reads.add_all(other.free_reads)
}

// Whether this history already has what one of a visitor's counted views unlocked.
fn History.covers(
  self,
  story: StoryId,
  other: History,
  open: Set<RunningId>,
  grouping: Grouping,
) -> Bool {
  proved require @shares_just(open, other, grouping) and other.counted.has(story)
  claim result == not @lacks(story, other.counted[story], grouping)
  claim result
    == (@plain().opens(story, grouping.contents())
      or @plain().opens_running(other.counted[story], grouping.contents()))

  @stories.has(story)
    or (other.counted[story] is some(then) and open.has(then))
    or (grouping.get(story) is some(now) and open.has(now))
}

// Unlocks what was read for free and is in any running story that's unlocked.
fn History.keep_open_reads(edit self, grouping: Grouping) {
  claim @has_kept_open_reads(old self, grouping)
  claim @grew_from(old self)

  open = @all_open_running(grouping)
  for story in @free_reads {
    invariant every running: RunningId {
      @running_stories.has(running)
        == ((old @running_stories).has(running)
          or (open.has(running) and any seen in @free_reads {
            not _rest.has(seen) and grouping.row(seen) == some(running)
          }))
    }

    if grouping.get(story) is some(id) and open.has(id) {
      @stories.add(story)
      @running_stories.add(id)
    }
  }
}

pub fn History.all_open_running(self, grouping: Grouping) -> Set<RunningId> {
  claim every id: RunningId { result.has(id) == @has_unlocked_running(id, grouping) }

  var open = copy @running_stories
  for story in @stories {
    if grouping.get(story) is some(id) { open.add(id) }
  }

  open
}

// Whether, of the running stories that `other` has unlocked, this has just those that are in
// `open`.
spec fn History.shares_just(
  self,
  open: Set<RunningId>,
  other: History,
  grouping: Grouping,
) -> Bool {
  opaque
  every id: RunningId {
    if other.has_unlocked_running(id, grouping) {
      open.has(id) == @has_unlocked_running(id, grouping)
    }
  }
}

spec fn History.has_kept_open_reads(self, earlier: History, grouping: Grouping) -> Bool {
  identical(@counted, earlier.counted)
    and identical(@free_reads, earlier.free_reads)
    and (every story: StoryId {
      @stories.has(story)
        == (earlier.stories.has(story)
          or (@free_reads.has(story)
            and earlier.has_unlocked_running(grouping.row(story), grouping)))
    })
    and every running: RunningId {
      @running_stories.has(running)
        == (earlier.running_stories.has(running)
          or (earlier.has_unlocked_running(running, grouping)
            and any story in @free_reads { grouping.row(story) == some(running) }))
    }
}

// Whether a visitor's view of `story`, which was in `running` then, unlocked something that this
// history doesn't have.
spec fn History.lacks(self, story: StoryId, running: RunningId?, grouping: Grouping) -> Bool {
  not @has_unlocked(story, grouping) and not @has_unlocked_running(running, grouping)
}

// Whether this counts a view that `own` doesn't, of a story that was or now is in `running`.
spec fn History.has_added_under(
  self,
  own: History,
  running: RunningId?,
  grouping: Grouping,
) -> Bool {
  running is not none and any added, its_running in @counted {
    not own.counted.has(added) and (its_running == running or grouping.row(added) == running)
  }
}

// Whether merging `other` into `own` to make this history handed no view back. All of the account's
// stay counted. So does each of the visitor's that's new to the account, unless another of theirs
// was added for the same running story.
pub spec fn History.refunds_nothing(
  self,
  own: History,
  other: History,
  grouping: Grouping,
) -> Bool {
  (every story, running in own.counted { @counted.get(story) == some(running) })
    and every story, running in other.counted {
      if own.lacks(story, running, grouping) {
        @counted.has(story)
          or @has_added_under(own, running, grouping)
          or @has_added_under(own, grouping.row(story), grouping)
      }
    }
}

// Whether that merge counted nothing twice. A view is only added if the visitor spent it, on
// something that's new to the account, and not for a running story that has a view already. A
// view is for both the running story that its story was in then, and the one that it's in now.
pub spec fn History.counts_once(self, own: History, other: History, grouping: Grouping) -> Bool {
  every added, running in @counted {
    if not own.counted.has(added) {
      other.counted.get(added) == some(running)
        and own.lacks(added, running, grouping)
        and every story, its_running in @counted {
          if story != added {
            not any id: RunningId {
              (running == some(id) or grouping.row(added) == some(id))
                and (its_running == some(id) or grouping.row(story) == some(id))
            }
          }
        }
    }
  }
}

// The plain meter's statement of a fair sign-in says all that these two do.
pub proof fn fairness_says_it_all(
  merged: History,
  own: History,
  other: History,
  grouping: Grouping,
) {
  require merged.plain().counts_fairly(own.plain(), other.plain(), grouping.contents())
  claim merged.counts_once(own, other, grouping)
  claim merged.refunds_nothing(own, other, grouping)

  prove every story, running in own.counted { merged.counted.get(story) == some(running) }
  prove every story, running in other.counted {
    if own.lacks(story, running, grouping) {
      merged.counted.has(story)
        or merged.has_added_under(own, running, grouping)
        or merged.has_added_under(own, grouping.row(story), grouping)
    }
  } by {
    if other.counted.has(story) and own.lacks(story, other.counted[story], grouping) {
      view_stays_counted(merged, own, other, story, other.counted[story], grouping)
    }
  }
}

proof fn view_stays_counted(
  merged: History,
  own: History,
  other: History,
  story: StoryId,
  running: RunningId?,
  grouping: Grouping,
) {
  require merged.plain().counts_fairly(own.plain(), other.plain(), grouping.contents())
  require other.counted.get(story) == some(running) and own.lacks(story, running, grouping)
  claim merged.counted.has(story)
    or merged.has_added_under(own, running, grouping)
    or merged.has_added_under(own, grouping.row(story), grouping)

  groups = grouping.contents()
  view = PlainCountedView { key: story, value: running }
  added = merged.counted.entry_list()[own.counted.size..]
  prove other.counted.entry_list().has(view)
  prove not own.plain().opens(story, groups) and not own.plain().opens_running(running, groups)
  prove any it in added { plain_meter.are_for_the_same(it, view, groups) }
  prove every it in added {
    merged.counted.get(it.key) == some(it.value) and not own.counted.has(it.key)
  }
}
