// What editors say about stories.
import server/store
import ./audience { Audience }

pub const longest_name = 500  // in bytes

// What the site and the editors call a story, such as its slug or its path. A new name has to be a
// `Segment` too, but a saved one may not be.
pub type Name = Text where 1 <= it.size <= longest_name and it != "." and it != ".."

// The meter only knows ids. They never change, so it takes no notice of a renaming.
pub type StoryId = distinct Int
pub type RunningId = distinct Int

// A story is free during an emergency, which lasts until a set time, or else until an editor ends
// it.
pub data Emergency { until: Moment? }

pub data Story { name: Name, emergency: Emergency? = none, audience: Audience = :everyone }

pub fn Story.is_free(self, now: Moment) -> Bool {
  emergency = @emergency else return false
  until = emergency.until else return true
  now < until
}

// Several stories that the meter counts as one.
pub data RunningStory { name: Name }

// The running story that each story is in, if it's in one.
pub type Grouping = store.Table<StoryId, RunningId>

pub fn regroup(edit grouping: Grouping, story: StoryId, running: RunningId?) {
  if running is some(id) { grouping.put(story, id) } else { grouping.remove(story) }
}
