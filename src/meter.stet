// The meter: what one reader has unlocked in one month, and how each view is decided.
part extent, indexed_history

import server/store
import ./audience { Restriction }
import ./catalog { Grouping, RunningId, StoryId }
import ./plain_meter { PlainCountedView, PlainHistory, keeps_alike }

// The limit keeps a visitor's free views few enough to go through at each sign-in.
pub type Allowance = Int where 0 <= it <= 1_000

// The facts about a view, apart from the reader's history.
pub data View {
  story: StoryId,
  allowance: Allowance,
  is_free: Bool = false,
  is_subscriber: Bool = false,
  has_gift: Bool = false,
  restriction: Restriction? = none,  // none for a reader who's in the story's audience
}

// Why the reader may open the story, or why not.
pub type Outcome =
  | emergency
  | subscription
  | earlier_unlock
  | gift
  | free_view
  | wall
  | accounts_only
  | subscribers_only

pub fn Outcome.is_refusal(self) -> Bool { self is (:wall | :accounts_only | :subscribers_only) }

pub type History {
  // Each story that the reader has read and had unlocked, and each running story that one was in at
  // the time. Both are kept, so that regrouping can't take either away.
  pub readonly stories: Set<StoryId> = Set(),
  pub readonly running_stories: Set<RunningId> = Set(),

  // The counted views: each story that cost a free view, and the running story that it was in then.
  pub readonly counted: Map<StoryId, RunningId?> = Map(),

  // The stories that were opened in an emergency or as a subscriber, which doesn't unlock them.
  pub readonly free_reads: Set<StoryId> = Set(),
}
  claim every story, running in @counted {
    @stories.has(story) and if running is some(id) { @running_stories.has(id) }
  }

pub History is store.Row

pub fn History.new() -> History { History {} }

// What a history has of one story.
pub data Mark { is_unlocked: Bool = false, is_free_read: Bool = false }

pub fn Mark.joined_to(self, earlier: Mark?) -> Mark {
  other = earlier else return self
  Mark {
    is_unlocked: @is_unlocked or other.is_unlocked,
    is_free_read: @is_free_read or other.is_free_read,
  }
}

// A story that cost a free view, and the running story that it was in then.
pub data CountedView { story: StoryId, running: RunningId? }

pub spec fn CountedView.plain(self) -> PlainCountedView {
  PlainCountedView { key: @story, value: @running }
}

pub fn History.add_marks(edit self, marks: Map<StoryId, Mark>, running_marks: Set<RunningId>) {
  claim (old self).is_row_of(self)
  claim every id: RunningId {
    @running_stories.has(id) == ((old @running_stories).has(id) or running_marks.has(id))
  }

  claim every story: StoryId {
    @stories.has(story) == ((old @stories).has(story) or marks.get(story)?.is_unlocked == true)
  }

  claim every story: StoryId {
    @free_reads.has(story)
      == ((old @free_reads).has(story) or marks.get(story)?.is_free_read == true)
  }

  for story, mark in marks {
    if mark.is_unlocked { @stories.add(story) }
    if mark.is_free_read { @free_reads.add(story) }
  }

  @running_stories.add_all(running_marks)
}

// This with more counted views, whose stories and running stories it already has.
pub fn History.with_counted(take self, views: [CountedView]) -> History {
  claim identical(result.stories, old @stories) and identical(result.free_reads, old @free_reads)
  claim identical(result.running_stories, old @running_stories)
  claim result.counted.entry_list() == (old @counted).entry_list() + views.map(it => it.plain())

  for view in views {
    if @counted.has(view.story) { panic("a story is only counted once") }
    if not @stories.has(view.story) or (view.running is some(id) and not @running_stories.has(id)) {
      panic("a counted view stays unlocked")
    }

    @counted[view.story] = view.running
  }

  self
}

// The counted views from this position on.
pub fn History.counted_from(self, start: Size) -> List<CountedView> {
  proved require start <= @counted.size
  claim result.map(it => it.plain()) == @counted.entry_list()[start..]

  @counted.entry_list()[start..].map(it => CountedView { story: it.key, running: it.value })
}

// Whether `loaded` is this with some marks added.
pub spec fn History.is_row_of(self, loaded: History) -> Bool {
  identical(loaded.counted, @counted)
    and loaded.includes(self)
    and every story in @free_reads { loaded.free_reads.has(story) }
}

// This with the counted views and running stories of a later history, and none of its other
// stories.
pub fn History.with_counts_of(self, later: History) -> History {
  claim every story: StoryId {
    result.stories.has(story) == (@stories.has(story) or later.counted.has(story))
  }

  claim identical(result.running_stories, later.running_stories)
    and identical(result.counted, later.counted)
  claim identical(result.free_reads, @free_reads)

  History {
    ..self,
    stories: @stories.union(Set.of(later.counted.keys())),
    running_stories: later.running_stories,
    counted: later.counted,
  }
}

pub spec fn History.plain(self) -> PlainHistory {
  claim every story: StoryId { result.stories.has(story) == @stories.has(story) }
  claim every id: RunningId { result.running_stories.has(id) == @running_stories.has(id) }
  claim every story: StoryId { result.free_reads.has(story) == @free_reads.has(story) }

  PlainHistory {
    stories: SpecSet.of(@stories.keys()),
    running_stories: SpecSet.of(@running_stories.keys()),
    counted: @counted.entry_list(),
    free_reads: SpecSet.of(@free_reads.keys()),
  }
}

// A running story is unlocked by any unlocked story that was in it when opened, or is in it now.
spec fn History.has_unlocked_running(self, running: RunningId?, grouping: Grouping) -> Bool {
  running is some(id)
    and (@running_stories.has(id) or any story in @stories { grouping.row(story) == some(id) })
}

pub spec fn History.has_unlocked(self, story: StoryId, grouping: Grouping) -> Bool {
  @stories.has(story) or @has_unlocked_running(grouping.row(story), grouping)
}

// Whether this has all that `other` has unlocked, however the stories are grouped from now on.
pub spec fn History.includes(self, other: History) -> Bool {
  (every story in other.stories { @stories.has(story) })
    and (every running in other.running_stories { @running_stories.has(running) })
}

// Whether a visitor's view of `story`, which was in `running` then, unlocked something that this
// history doesn't have.
spec fn History.lacks(self, story: StoryId, running: RunningId?, grouping: Grouping) -> Bool {
  not @has_unlocked(story, grouping) and not @has_unlocked_running(running, grouping)
}

// Whether this counts a view that `own` doesn't, of a story that was or now is in `running`.
spec fn History.has_added_under(
  self,
  own: History,
  running: RunningId?,
  grouping: Grouping,
) -> Bool {
  running is not none and any added, its_running in @counted {
    not own.counted.has(added) and (its_running == running or grouping.row(added) == running)
  }
}

// Whether merging `other` into `own` to make this history handed no view back. All of the account's
// stay counted. So does each of the visitor's that's new to the account, unless another of theirs
// was added for the same running story.
pub spec fn History.refunds_nothing(
  self,
  own: History,
  other: History,
  grouping: Grouping,
) -> Bool {
  (every story, running in own.counted { @counted.get(story) == some(running) })
    and every story, running in other.counted {
      if own.lacks(story, running, grouping) {
        @counted.has(story)
          or @has_added_under(own, running, grouping)
          or @has_added_under(own, grouping.row(story), grouping)
      }
    }
}

// Whether that merge counted nothing twice. A view is only added if the visitor spent it, on
// something that's new to the account, and not for a running story that has a view already. A
// view is for both the running story that its story was in then, and the one that it's in now.
pub spec fn History.counts_once(self, own: History, other: History, grouping: Grouping) -> Bool {
  every added, running in @counted {
    if not own.counted.has(added) {
      other.counted.get(added) == some(running)
        and own.lacks(added, running, grouping)
        and every story, its_running in @counted {
          if story != added {
            not any id: RunningId {
              (running == some(id) or grouping.row(added) == some(id))
                and (its_running == some(id) or grouping.row(story) == some(id))
            }
          }
        }
    }
  }
}

fn History.opens_running(self, running: RunningId?, grouping: Grouping) -> Bool {
  claim result == @has_unlocked_running(running, grouping)
  claim result == @plain().opens_running(running, grouping.contents())

  id = running else return false
  @running_stories.has(id) or @stories.any(story => grouping.get(story) == some(id))
}

pub fn History.all_open_running(self, grouping: Grouping) -> Set<RunningId> {
  claim every id: RunningId { result.has(id) == @has_unlocked_running(id, grouping) }

  var open = copy @running_stories
  for story in @stories {
    if grouping.get(story) is some(id) { open.add(id) }
  }

  open
}

fn History.opens(self, story: StoryId, grouping: Grouping) -> Bool {
  claim result == @has_unlocked(story, grouping)
  claim result == @plain().opens(story, grouping.contents())

  @stories.has(story) or @opens_running(grouping.get(story), grouping)
}

fn History.has_read(self, story: StoryId) -> Bool { @stories.has(story) or @free_reads.has(story) }

// Whether the view is refused whatever other stories are unlocked.
pub fn History.shuts_out(self, view: View) -> Bool {
  claim result == @plain().shuts_out(view)

  view.restriction is not none
    and not (view.is_free or view.is_subscriber or view.has_gift or @has_read(view.story))
}

fn History.unlock(edit self, story: StoryId, running: RunningId?) {
  @stories.add(story)
  if running is some(id) { @running_stories.add(id) }
}

// Unlocks what was read for free and is in this running story, as opening it again would.
fn History.keep_free_reads(edit self, running: RunningId, grouping: Grouping) {
  claim @grew_from(old self)
  claim every story: StoryId {
    @stories.has(story)
      == ((old @stories).has(story)
        or (@free_reads.has(story) and grouping.row(story) == some(running)))
  }

  for story in @free_reads {
    if grouping.get(story) == some(running) { @stories.add(story) }
  }
}

// The first row that fits wins, so a way in that costs nothing is always tried before one that
// does.
table choose(
  is_free: Bool,
  is_subscriber: Bool,
  can_use_unlock: Bool,
  has_gift: Bool,
  restriction: Restriction?,
  has_views_left: Bool,
) -> Outcome {
  true | _    | _    | _    | _                       | _     => :emergency
  _    | true | _    | _    | _                       | _     => :subscription
  _    | _    | true | _    | _                       | _     => :earlier_unlock
  _    | _    | _    | true | _                       | _     => :gift
  _    | _    | _    | _    | some(:accounts_only)    | _     => :accounts_only
  _    | _    | _    | _    | some(:subscribers_only) | _     => :subscribers_only
  _    | _    | _    | _    | none                    | true  => :free_view
  _    | _    | _    | _    | none                    | false => :wall
}

// Decides a view, and notes what it unlocked and what it cost. If this is only part of a saved
// history, `unloaded` is how many counted views it lacks.
pub fn History.view(edit self, view: View, grouping: Grouping, unloaded: Size = 0) -> Outcome {
  spec used = old @counted.size + unloaded
  spec was_unlocked = (old self).has_unlocked(view.story, grouping)
  spec had_read = (old @stories).has(view.story) or (old @free_reads).has(view.story)
  spec is_in_audience = view.restriction is none
  spec could_open =
    view.is_free or view.is_subscriber or (was_unlocked and (is_in_audience or had_read))
  spec needs_view = not could_open and not view.has_gift

  // Nothing is spent on what the reader could already open, and a gift goes before a free view.
  claim if could_open { result is (:emergency | :subscription | :earlier_unlock) }
  claim (result is :gift) == (not could_open and view.has_gift)
  claim (result is :free_view) == (needs_view and is_in_audience and used < view.allowance)

  // Those with no way in are all refused, and nobody else is. Only the audience gets the wall.
  claim (result is :wall) == (needs_view and is_in_audience and used >= view.allowance)
  claim (result is :accounts_only) == (needs_view and view.restriction is some(:accounts_only))
  claim (result is :subscribers_only)
    == (needs_view and view.restriction is some(:subscribers_only))
  claim if result.is_refusal() { identical(self, old self) }

  // A free view costs one, and nothing else costs any.
  claim @counted.size == old @counted.size + if result is :free_view { 1 } else { 0 }
  claim if result is :free_view { @counted.size + unloaded <= view.allowance }
  claim if result is :free_view { @counted.get(view.story) == some(grouping.row(view.story)) }
  claim every story, running in old @counted { @counted.get(story) == some(running) }

  // The story stays unlocked under any grouping, and nothing else is locked again.
  claim @stories.has(view.story)
    == ((was_unlocked and not result.is_refusal()) or result is (:gift | :free_view))
  claim @includes(old self)

  // Its running story is unlocked along with it. So is what was read for free in that, and nothing
  // else is.
  claim every story: StoryId {
    story == view.story
      or @stories.has(story)
        == ((old @stories).has(story)
          or (@stories.has(view.story)
            and (old @free_reads).has(story)
            and grouping.row(story) is not none
            and grouping.row(story) == grouping.row(view.story)))
  }

  claim every running: RunningId {
    @running_stories.has(running)
      == ((old @running_stories).has(running)
        or (@stories.has(view.story) and grouping.row(view.story) == some(running)))
  }

  // Reading a locked story for free unlocks nothing.
  claim if (view.is_free or view.is_subscriber) and not was_unlocked { (old self).includes(self) }

  // A story that's opened in an emergency or as a subscriber is remembered.
  claim every story: StoryId {
    @free_reads.has(story)
      == ((old @free_reads).has(story)
        or (story == view.story and (view.is_free or view.is_subscriber)))
  }

  // It does what the plain meter does, which the proofs about saving and replays rest on.
  claim @grew_from(old self)
  claim result == (old self).plain().outcome(view.after_using(unloaded), grouping.contents())
  claim @plain() == (old self).plain().after_view(view.after_using(unloaded), grouping.contents())

  running = grouping.get(view.story)
  outcome = @decide(view, running, @opens(view.story, grouping), @counted.size + unloaded)
  if @stories.has(view.story) and running is some(id) { @keep_free_reads(id, grouping) }
  outcome
}

// The part of a view that's about its own story, which is in `running`.
fn History.decide(
  edit self,
  view: View,
  running: RunningId?,
  is_unlocked: Bool,
  used: Int,
) -> Outcome {
  can_use_unlock = is_unlocked and (view.restriction is none or @has_read(view.story))
  outcome = choose(
    view.is_free,
    view.is_subscriber,
    can_use_unlock,
    view.has_gift,
    view.restriction,
    used < view.allowance,
  )
  if outcome.is_refusal() { return outcome }

  if is_unlocked or outcome is (:gift | :free_view) { @unlock(view.story, running) }
  if outcome is :free_view { @counted[view.story] = running }
  if outcome is (:emergency | :subscription) { @free_reads.add(view.story) }
  outcome
}

// For proofs: this view, with what's left of its allowance once so many free views are used.
pub spec fn View.after_using(self, views: Size) -> View {
  View { ..self, allowance: max(@allowance - views, 0) }
}

// Whether the story would be unlocked after this view.
pub fn History.would_unlock(self, view: View, grouping: Grouping, unloaded: Size) -> Bool {
  claim result == @plain().unlocks(view.after_using(unloaded), grouping.contents())

  var trial = copy self
  _ = trial.view(view, grouping, unloaded)
  trial.stories.has(view.story)
}

// Takes in the history of a visitor who has signed in.
pub fn History.merge(edit self, other: History, grouping: Grouping) {
  // The result has all that either had unlocked or read for free. All that it gains besides is each
  // free read that's in a running story that either had unlocked, and so that running story.
  claim @includes(old self) and @includes(other)
  claim every story: StoryId {
    @free_reads.has(story) == ((old @free_reads).has(story) or other.free_reads.has(story))
  }

  claim every story: StoryId {
    @stories.has(story)
      == ((old @stories).has(story)
        or other.stories.has(story)
        or (@free_reads.has(story)
          and ((old self).has_unlocked(story, grouping) or other.has_unlocked(story, grouping))))
  }

  claim every running: RunningId {
    @running_stories.has(running)
      == ((old @running_stories).has(running)
        or other.running_stories.has(running)
        or any story in @free_reads {
          @stories.has(story) and grouping.row(story) == some(running)
        })
  }

  // No story is counted twice, and signing in doesn't win views back.
  claim @counts_once(old self, other, grouping)
  claim @refunds_nothing(old self, other, grouping)
  claim @counted.size >= old @counted.size

  // So a visitor's view of a story that stands alone and is new to the account is always counted.
  claim every story, running in other.counted {
    if running is none and grouping.row(story) is none and not (old @stories).has(story) {
      @counted.has(story)
    }
  }

  // This is for the proof about replays.
  claim @grew_from(old self)
  claim @plain() == (old self).plain().after_merge(other.plain(), grouping.contents())

  @pool_with(other, @all_open_running(grouping), grouping)
  prove every id: RunningId {
    @has_unlocked_running(id, grouping)
      == ((old self).has_unlocked_running(id, grouping) or other.has_unlocked_running(id, grouping))
  }

  spec groups = grouping.contents()
  spec pooled = self
  proof keeps_alike(@plain(), (old self).plain().pooled_with(other.plain(), groups), groups, groups)
  @keep_open_reads(grouping)
  proof keeps_plainly(pooled, self, grouping)
}

spec fn History.has_kept_open_reads(self, earlier: History, grouping: Grouping) -> Bool {
  identical(@counted, earlier.counted)
    and identical(@free_reads, earlier.free_reads)
    and (every story: StoryId {
      @stories.has(story)
        == (earlier.stories.has(story)
          or (@free_reads.has(story)
            and earlier.has_unlocked_running(grouping.row(story), grouping)))
    })
    and every running: RunningId {
      @running_stories.has(running)
        == (earlier.running_stories.has(running)
          or (earlier.has_unlocked_running(running, grouping)
            and any story in @free_reads { grouping.row(story) == some(running) }))
    }
}

proof fn keeps_plainly(earlier: History, later: History, grouping: Grouping) {
  require later.has_kept_open_reads(earlier, grouping)
  claim later.plain() == earlier.plain().keeping_open_reads(grouping.contents())

  (before, groups) = (earlier.plain(), grouping.contents())
  prove every story: StoryId { grouping.row(story) == groups.get(story) }
  prove every id: RunningId {
    earlier.has_unlocked_running(id, grouping) == before.opens_running(id, groups)
  }

  prove every story: StoryId {
    later.stories.has(story) == before.keeping_open_reads(groups).stories.has(story)
  }

  prove every id: RunningId {
    later.running_stories.has(id) == before.keeping_open_reads(groups).running_stories.has(id)
  }
}

// Unlocks what was read for free and is in any running story that's unlocked.
fn History.keep_open_reads(edit self, grouping: Grouping) {
  claim @has_kept_open_reads(old self, grouping)
  claim @grew_from(old self)

  open = @all_open_running(grouping)
  for story in @free_reads {
    invariant every running: RunningId {
      @running_stories.has(running)
        == ((old @running_stories).has(running)
          or (open.has(running) and any seen in @free_reads {
            not _rest.has(seen) and grouping.row(seen) == some(running)
          }))
    }

    if grouping.get(story) is some(id) and open.has(id) {
      @stories.add(story)
      @running_stories.add(id)
    }
  }
}

// Whether, of the running stories that `other` has unlocked, this has just those that are in
// `open`.
spec fn History.shares_just(
  self,
  open: Set<RunningId>,
  other: History,
  grouping: Grouping,
) -> Bool {
  opaque
  every id: RunningId {
    if other.has_unlocked_running(id, grouping) {
      open.has(id) == @has_unlocked_running(id, grouping)
    }
  }
}

// Whether this history already has what one of a visitor's counted views unlocked.
fn History.covers(
  self,
  story: StoryId,
  other: History,
  open: Set<RunningId>,
  grouping: Grouping,
) -> Bool {
  proved require @shares_just(open, other, grouping) and other.counted.has(story)
  claim result == not @lacks(story, other.counted[story], grouping)
  claim result
    == (@plain().opens(story, grouping.contents())
      or @plain().opens_running(other.counted[story], grouping.contents()))

  @stories.has(story)
    or (other.counted[story] is some(then) and open.has(then))
    or (grouping.get(story) is some(now) and open.has(now))
}

// Takes in all that a visitor has. Each of their counted views is counted here too, unless this
// history already has what it unlocked. `open` says which of their running stories this has too.
fn History.pool_with(edit self, other: History, take open: Set<RunningId>, grouping: Grouping) {
  proved require @shares_just(open, other, grouping)

  // The result has all that either had unlocked, and no more.
  claim @includes(old self) and @includes(other)
  claim every story in @stories { (old @stories).has(story) or other.stories.has(story) }
  claim every running in @running_stories {
    (old @running_stories).has(running) or other.running_stories.has(running)
  }

  // No story is counted twice, and signing in doesn't win views back.
  claim @counts_once(old self, other, grouping)
  claim @refunds_nothing(old self, other, grouping)
  claim @counted.size >= old @counted.size

  // This is for the proof about replays.
  claim @grew_from(old self)
  claim @plain() == (old self).plain().pooled_with(other.plain(), grouping.contents())

  spec own = @plain()
  spec views = other.counted.entry_list()
  spec var done = 0
  spec var added: List<PlainCountedView> = []
  for story, running in other.counted {
    // So far, this is `own` and the views in `added`.
    invariant 0 <= done <= views.size and _rest.entry_list() == views[done..]
    invariant added == own.new_among(views[..done], grouping.contents())
    invariant @counted.entry_list() == own.counted + added
    invariant every held: StoryId {
      @stories.has(held) == (own.stories.has(held) or any view in added { view.key == held })
    }

    invariant every held: RunningId {
      @running_stories.has(held)
        == (own.running_stories.has(held) or any view in added { view.value == some(held) })
    }

    invariant @shares_just(open, other, grouping)
    invariant @counts_once(old self, other, grouping)
    invariant every held in @stories {
      (old @stories).has(held) or (@counted.has(held) and not (old @counted).has(held))
    }

    invariant every held in @running_stories {
      (old @running_stories).has(held) or @has_added_under(old self, held, grouping)
    }

    invariant every seen, its_running in other.counted {
      if not _rest.has(seen) and (old self).lacks(seen, its_running, grouping) {
        @counted.has(seen)
          or @has_added_under(old self, its_running, grouping)
          or @has_added_under(old self, grouping.row(seen), grouping)
      }
    }

    spec done += 1
    if @covers(story, other, open, grouping) { continue }
    @unlock(story, running)
    @counted[story] = running
    if running is some(id) { open.add(id) }
    if grouping.get(story) is some(id) { open.add(id) }
    spec added = added + [views[done - 1]]
  }

  @stories.add_all(other.stories)
  @running_stories.add_all(other.running_stories)
  @free_reads.add_all(other.free_reads)
}

// Proves that a reader who has read a story, however they were let in, and then uses an unlock of
// its running story, never pays to go back to it. Editors may regroup anything, and change any
// audience, between the views. Nothing calls this code.
pub fn going_back_is_free(
  edit history: History,
  views: [View; 3],
  groupings: [Grouping; 3],
) -> Bool {
  claim result

  [first, unlocking, back] = views
  running = groupings[1].get(unlocking.story)
  if running is none or groupings[1].get(first.story) != running { return true }
  if history.view(first, groupings[0]).is_refusal() { return true }
  was_unlocked = history.opens(unlocking.story, groupings[1])
  outcome = history.view(unlocking, groupings[1])
  if outcome is (:accounts_only | :subscribers_only) { return true }
  if not (was_unlocked or outcome is (:gift | :free_view)) { return true }
  again = history.view(View { ..back, story: first.story }, groupings[2])
  again is (:emergency | :subscription | :earlier_unlock)
}
