// The meter: what one reader has unlocked in one month, and how each view is decided. Its
// parts, in meter/, have sign-ins and what only saving, replays or proofs need.
part meter/sign_in, meter/saving, meter/proofs
part meter/replay_extent, meter/replay_history, meter/replay_index

import server/store
import ./audience { Restriction }
import ./catalog { Grouping, RunningId, StoryId }
import ./plain_meter { PlainCountedView, PlainHistory, keeps_alike, merge_is_fair }

// The limit keeps a visitor's free views few enough to go through at each sign-in.
pub type Allowance = Int where 0 <= it <= 1_000

// The facts about a view, apart from the reader's history.
pub data View {
  story: StoryId,
  allowance: Allowance,
  is_free: Bool = false,
  is_subscriber: Bool = false,
  has_gift: Bool = false,
  restriction: Restriction? = none,  // none for a reader who's in the story's audience
}

// Why the reader may open the story, or why not.
pub type Outcome =
  | emergency
  | subscription
  | earlier_unlock
  | gift
  | free_view
  | wall
  | accounts_only
  | subscribers_only

pub fn Outcome.is_refusal(self) -> Bool { self is (:wall | :accounts_only | :subscribers_only) }

pub type History {
  // Each story that the reader has read and had unlocked, and each running story that one was in at
  // the time. Both are kept, so that regrouping can't take either away.
  pub readonly stories: Set<StoryId> = Set(),
  pub readonly running_stories: Set<RunningId> = Set(),

  // The counted views: each story that cost a free view, and the running story that it was in then.
  pub readonly counted: Map<StoryId, RunningId?> = Map(),

  // The stories that were opened in an emergency or as a subscriber, which doesn't unlock them.
  pub readonly free_reads: Set<StoryId> = Set(),
}
  claim every story, running in @counted {
    @stories.has(story) and if running is some(id) { @running_stories.has(id) }
  }

pub History is store.Row

pub fn History.new() -> History { History {} }

// The first row that fits wins, so a way in that costs nothing is always tried before one that
// does.
table choose(
  is_free: Bool,
  is_subscriber: Bool,
  can_use_unlock: Bool,
  has_gift: Bool,
  restriction: Restriction?,
  has_views_left: Bool,
) -> Outcome {
  true | _    | _    | _    | _                       | _     => :emergency
  _    | true | _    | _    | _                       | _     => :subscription
  _    | _    | true | _    | _                       | _     => :earlier_unlock
  _    | _    | _    | true | _                       | _     => :gift
  _    | _    | _    | _    | some(:accounts_only)    | _     => :accounts_only
  _    | _    | _    | _    | some(:subscribers_only) | _     => :subscribers_only
  _    | _    | _    | _    | none                    | true  => :free_view
  _    | _    | _    | _    | none                    | false => :wall
}

// Decides a view, and notes what it unlocked and what it cost. If this is only part of a saved
// history, `unloaded` is how many counted views it lacks.
pub fn History.view(edit self, view: View, grouping: Grouping, unloaded: Size = 0) -> Outcome {
  spec used = old @counted.size + unloaded
  spec was_unlocked = (old self).has_unlocked(view.story, grouping)
  spec had_read = (old @stories).has(view.story) or (old @free_reads).has(view.story)
  spec is_in_audience = view.restriction is none
  spec could_open =
    view.is_free or view.is_subscriber or (was_unlocked and (is_in_audience or had_read))
  spec needs_view = not could_open and not view.has_gift

  // Nothing is spent on what the reader could already open, and a gift goes before a free view.
  claim if could_open { result is (:emergency | :subscription | :earlier_unlock) }
  claim (result is :gift) == (not could_open and view.has_gift)
  claim (result is :free_view) == (needs_view and is_in_audience and used < view.allowance)

  // Those with no way in are all refused, and nobody else is. Only the audience gets the wall.
  claim (result is :wall) == (needs_view and is_in_audience and used >= view.allowance)
  claim (result is :accounts_only) == (needs_view and view.restriction is some(:accounts_only))
  claim (result is :subscribers_only)
    == (needs_view and view.restriction is some(:subscribers_only))
  claim if result.is_refusal() { identical(self, old self) }

  // A free view costs one, and nothing else costs any.
  claim @counted.size == old @counted.size + if result is :free_view { 1 } else { 0 }
  claim if result is :free_view { @counted.size + unloaded <= view.allowance }
  claim if result is :free_view { @counted.get(view.story) == some(grouping.row(view.story)) }
  claim every story, running in old @counted { @counted.get(story) == some(running) }

  // The story stays unlocked under any grouping, and nothing else is locked again.
  claim @stories.has(view.story)
    == ((was_unlocked and not result.is_refusal()) or result is (:gift | :free_view))
  claim @includes(old self)

  // Its running story is unlocked along with it. So is what was read for free in that, and nothing
  // else is.
  claim every story: StoryId {
    story == view.story
      or @stories.has(story)
        == ((old @stories).has(story)
          or (@stories.has(view.story)
            and (old @free_reads).has(story)
            and grouping.row(story) is not none
            and grouping.row(story) == grouping.row(view.story)))
  }

  claim every running: RunningId {
    @running_stories.has(running)
      == ((old @running_stories).has(running)
        or (@stories.has(view.story) and grouping.row(view.story) == some(running)))
  }

  // Reading a locked story for free unlocks nothing.
  claim if (view.is_free or view.is_subscriber) and not was_unlocked { (old self).includes(self) }

  // A story that's opened in an emergency or as a subscriber is remembered.
  claim every story: StoryId {
    @free_reads.has(story)
      == ((old @free_reads).has(story)
        or (story == view.story and (view.is_free or view.is_subscriber)))
  }

  // It does what the plain meter does, which the proofs about saving and replays rest on.
  claim @grew_from(old self)
  claim result == (old self).plain().outcome(view.after_using(unloaded), grouping.contents())
  claim @plain() == (old self).plain().after_view(view.after_using(unloaded), grouping.contents())

  running = grouping.get(view.story)
  outcome = @decide(view, running, @opens(view.story, grouping), @counted.size + unloaded)
  if @stories.has(view.story) and running is some(id) { @keep_free_reads(id, grouping) }
  outcome
}

// The part of a view that's about its own story, which is in `running`.
fn History.decide(
  edit self,
  view: View,
  running: RunningId?,
  is_unlocked: Bool,
  used: Int,
) -> Outcome {
  can_use_unlock = is_unlocked and (view.restriction is none or @has_read(view.story))
  outcome = choose(
    view.is_free,
    view.is_subscriber,
    can_use_unlock,
    view.has_gift,
    view.restriction,
    used < view.allowance,
  )
  if outcome.is_refusal() { return outcome }

  if is_unlocked or outcome is (:gift | :free_view) { @unlock(view.story, running) }
  if outcome is :free_view { @counted[view.story] = running }
  if outcome is (:emergency | :subscription) { @free_reads.add(view.story) }
  outcome
}

fn History.opens(self, story: StoryId, grouping: Grouping) -> Bool {
  claim result == @has_unlocked(story, grouping)
  claim result == @plain().opens(story, grouping.contents())

  @stories.has(story) or @opens_running(grouping.get(story), grouping)
}

fn History.opens_running(self, running: RunningId?, grouping: Grouping) -> Bool {
  claim result == @has_unlocked_running(running, grouping)
  claim result == @plain().opens_running(running, grouping.contents())

  id = running else return false
  @running_stories.has(id) or @stories.any(story => grouping.get(story) == some(id))
}

fn History.has_read(self, story: StoryId) -> Bool { @stories.has(story) or @free_reads.has(story) }

fn History.unlock(edit self, story: StoryId, running: RunningId?) {
  @stories.add(story)
  if running is some(id) { @running_stories.add(id) }
}

// Unlocks what was read for free and is in this running story, as opening it again would.
fn History.keep_free_reads(edit self, running: RunningId, grouping: Grouping) {
  claim @grew_from(old self)
  claim every story: StoryId {
    @stories.has(story)
      == ((old @stories).has(story)
        or (@free_reads.has(story) and grouping.row(story) == some(running)))
  }

  for story in @free_reads {
    if grouping.get(story) == some(running) { @stories.add(story) }
  }
}

pub spec fn History.has_unlocked(self, story: StoryId, grouping: Grouping) -> Bool {
  @stories.has(story) or @has_unlocked_running(grouping.row(story), grouping)
}

// A running story is unlocked by any unlocked story that was in it when opened, or is in it now.
spec fn History.has_unlocked_running(self, running: RunningId?, grouping: Grouping) -> Bool {
  running is some(id)
    and (@running_stories.has(id) or any story in @stories { grouping.row(story) == some(id) })
}

// Whether this has all that `other` has unlocked, however the stories are grouped from now on.
pub spec fn History.includes(self, other: History) -> Bool {
  (every story in other.stories { @stories.has(story) })
    and (every running in other.running_stories { @running_stories.has(running) })
}
