// The stories that a replay reports on.
import ./catalog { StoryId }

pub type Selection = every_story | only(Set<StoryId>)

pub fn Selection.has(self, story: StoryId) -> Bool {
  match self {
    :every_story => true
    :only(stories) => stories.has(story)
  }
}
