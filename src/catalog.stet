// What editors say about stories.

// What the site and the editors call a story, such as its slug or its path. A URL can't hold a
// segment that's only dots.
pub type Name = Text where 1 <= it.size <= 500 and it != "." and it != ".."

// A story's identity, which never changes and is never shown.
pub type StoryId = distinct Int

pub data Story { name: Name }
