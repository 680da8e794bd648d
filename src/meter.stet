// The meter: what one reader has unlocked in one month, and how each view is decided.
import server/store
import ./catalog { Grouping, RunningId, StoryId }

// The limit keeps a history small enough to save whole at each unlock.
pub type Allowance = Int where 0 <= it <= 1_000

// The facts about a view, apart from the reader's history.
pub data View {
  story: StoryId,
  allowance: Allowance,
  is_free: Bool = false,
  is_subscriber: Bool = false,
  has_gift: Bool = false,
}

// Why the reader may open the story, or `wall` if they may not.
pub type Outcome = emergency | subscription | earlier_unlock | gift | free_view | wall

pub type History {
  // Each story that the reader has opened by an unlock, and each running story that one was in at
  // the time. Both are kept, so that regrouping can't take either away.
  pub readonly stories: Set<StoryId> = Set(),
  pub readonly running_stories: Set<RunningId> = Set(),

  // The stories that cost a free view, with the running story that each was in then.
  pub readonly counted: Map<StoryId, RunningId?> = Map(),
}
  claim every story, running in @counted {
    @stories.has(story) and if running is some(id) { @running_stories.has(id) }
  }

pub History is store.Row

pub fn History.new() -> History { History {} }

// How many free views the reader has had.
pub fn History.used(self) -> Size { @counted.size }

// A story is unlocked if the reader has opened it, or any story that was or now is in the running
// story that it's in.
pub spec fn History.has_unlocked(self, story: StoryId, grouping: Grouping) -> Bool {
  @stories.has(story)
    or (grouping.row(story) is some(running)
      and (@running_stories.has(running)
        or any other in @stories { grouping.row(other) == some(running) }))
}

// Whether this has all that `other` has unlocked, however the stories are grouped from now on.
pub spec fn History.includes(self, other: History) -> Bool {
  (every story in other.stories { @stories.has(story) })
    and (every running in other.running_stories { @running_stories.has(running) })
}

fn History.opens(self, story: StoryId, grouping: Grouping) -> Bool {
  claim result == @has_unlocked(story, grouping)

  if @stories.has(story) { return true }
  running = grouping.get(story) else return false
  @running_stories.has(running) or @stories.any(other => grouping.get(other) == some(running))
}

fn History.unlock(edit self, story: StoryId, running: RunningId?) {
  @stories.add(story)
  if running is some(id) { @running_stories.add(id) }
}

// The first row that fits wins, so a way in that costs nothing is always tried before one that
// does.
table choose(
  is_free: Bool,
  is_subscriber: Bool,
  is_unlocked: Bool,
  has_gift: Bool,
  has_views_left: Bool,
) -> Outcome {
  true | _    | _    | _    | _    => :emergency
  _    | true | _    | _    | _    => :subscription
  _    | _    | true | _    | _    => :earlier_unlock
  _    | _    | _    | true | _    => :gift
  _    | _    | _    | _    | true => :free_view
  _    | _    | _    | _    | _    => :wall
}

// Decides a view, and notes what it unlocked and what it cost.
pub fn History.view(edit self, view: View, grouping: Grouping) -> Outcome {
  spec was_unlocked = (old self).has_unlocked(view.story, grouping)
  spec could_open = view.is_free or view.is_subscriber or was_unlocked

  // Nothing is spent on what the reader could already open, and a gift goes before a free view.
  claim if could_open { result is not (:gift | :free_view | :wall) }
  claim (result is :gift) == (not could_open and view.has_gift)
  claim (result is :free_view)
    == (not could_open and not view.has_gift and old @counted.size < view.allowance)

  // The wall is for those with no way in, and for all of them.
  claim (result is :wall)
    == (not could_open and not view.has_gift and old @counted.size >= view.allowance)

  // A free view costs one, and nothing else costs any.
  claim @counted.size == old @counted.size + if result is :free_view { 1 } else { 0 }
  claim if result is :free_view { @counted.size <= view.allowance }

  // The story stays unlocked under any grouping, and nothing else is locked again.
  claim @stories.has(view.story) == (was_unlocked or result is (:gift | :free_view))
  claim @includes(old self)

  // Its running story is unlocked along with it, and nothing else is.
  claim every story in @stories { story == view.story or (old @stories).has(story) }
  claim every running: RunningId {
    @running_stories.has(running)
      == ((old @running_stories).has(running)
        or (@stories.has(view.story) and grouping.row(view.story) == some(running)))
  }

  is_unlocked = @opens(view.story, grouping)
  outcome =
    choose(view.is_free, view.is_subscriber, is_unlocked, view.has_gift, @used() < view.allowance)

  running = grouping.get(view.story)
  if is_unlocked or outcome is (:gift | :free_view) { @unlock(view.story, running) }
  if outcome is :free_view { @counted[view.story] = running }
  outcome
}

// Takes in the history of a visitor who has signed in. Each of their free views is counted here
// too, unless it bought something that this history already has.
pub fn History.merge(edit self, other: History, grouping: Grouping) {
  // The result has all that either had unlocked, and no more.
  claim @includes(old self) and @includes(other)
  claim every story in @stories { (old @stories).has(story) or other.stories.has(story) }
  claim every running in @running_stories {
    (old @running_stories).has(running) or other.running_stories.has(running)
  }

  // A view is only added if the visitor spent it, on something that the account couldn't open.
  claim every story, _ in @counted {
    (old @counted).has(story)
      or (other.counted.has(story) and not (old self).has_unlocked(story, grouping))
  }

  // No view is added for a running story that has one already.
  claim every added, _ in @counted {
    if not (old @counted).has(added) and grouping.row(added) is some(running) {
      every story, _ in @counted { story == added or grouping.row(story) != some(running) }
    }
  }

  // Signing in doesn't win views back. All of the account's stay counted, and so does each of the
  // visitor's for a story that stands alone and is new to the account.
  claim every story, _ in old @counted { @counted.has(story) }
  claim every story, running in other.counted {
    if running is none and grouping.row(story) is none and not (old @stories).has(story) {
      @counted.has(story)
    }
  }

  for story, running in other.counted {
    invariant every held in @stories { (old @stories).has(held) or @counted.has(held) }
    invariant every held in @running_stories {
      (old @running_stories).has(held) or other.running_stories.has(held)
    }

    if @opens(story, grouping) { continue }
    if running is some(id) and @running_stories.has(id) { continue }
    @unlock(story, running)
    @counted[story] = running
  }

  @stories.add_all(other.stories)
  @running_stories.add_all(other.running_stories)
}
