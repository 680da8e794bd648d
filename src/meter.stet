// The meter: what one reader has unlocked in one month, and how each view is decided.
import server/store
import ./catalog { StoryId }

pub type Allowance = Int where 0 <= it <= 1_000_000

// The facts about a view, apart from the reader's history.
pub data View { story: StoryId, allowance: Allowance }

// Why the reader may open the story, or `wall` if they may not.
pub type Outcome = earlier_unlock | free_view | wall

pub type History {
  pub readonly stories: Set<StoryId> = Set(),  // every story that's unlocked
  pub readonly counted: Set<StoryId> = Set(),  // those that cost a free view
}
  claim every story in @counted { @stories.has(story) }

pub History is store.Row

pub fn History.new() -> History { History {} }

// How many free views the reader has had.
pub fn History.used(self) -> Size { @counted.size }

pub fn History.opens(self, story: StoryId) -> Bool { @stories.has(story) }

// The first row that fits wins, so a way in that costs nothing is always tried before one that
// does.
table choose(is_unlocked: Bool, has_views_left: Bool) -> Outcome {
  true  | _     => :earlier_unlock
  false | true  => :free_view
  false | false => :wall
}

// Decides a view, and notes what it unlocked and what it cost.
pub fn History.view(edit self, view: View) -> Outcome {
  spec could_open = (old self).opens(view.story)

  // Nothing is spent on what the reader could already open.
  claim if could_open { result is not :free_view and result is not :wall }

  // The wall is for those with no way in, and for all of them.
  claim (result is :wall) == (not could_open and old @counted.size >= view.allowance)

  // A free view costs one, and nothing else costs any.
  claim @counted.size == old @counted.size + if result is :free_view { 1 } else { 0 }
  claim if result is :free_view { @counted.size <= view.allowance }

  // What was paid for is unlocked, and nothing is ever locked again.
  claim if result is :free_view { @stories.has(view.story) }
  claim every story in old @stories { @stories.has(story) }

  outcome = choose(@opens(view.story), @used() < view.allowance)
  if outcome is :free_view {
    @stories.add(view.story)
    @counted.add(view.story)
  }

  outcome
}
