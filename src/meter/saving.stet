// What histories.stet needs in order to save a history in pieces, and put it together again.
part of meter

// What a history has of one story.
pub data Mark { is_unlocked: Bool = false, is_free_read: Bool = false }

pub fn Mark.joined_to(self, earlier: Mark?) -> Mark {
  other = earlier else return self
  Mark {
    is_unlocked: @is_unlocked or other.is_unlocked,
    is_free_read: @is_free_read or other.is_free_read,
  }
}

// A story that cost a free view, and the running story that it was in then.
pub data CountedView { story: StoryId, running: RunningId? }

pub spec fn CountedView.plain(self) -> PlainCountedView {
  PlainCountedView { key: @story, value: @running }
}

pub fn History.add_marks(edit self, marks: Map<StoryId, Mark>, running_marks: Set<RunningId>) {
  claim (old self).is_row_of(self)
  claim every id: RunningId {
    @running_stories.has(id) == ((old @running_stories).has(id) or running_marks.has(id))
  }

  claim every story: StoryId {
    @stories.has(story) == ((old @stories).has(story) or marks.get(story)?.is_unlocked == true)
  }

  claim every story: StoryId {
    @free_reads.has(story)
      == ((old @free_reads).has(story) or marks.get(story)?.is_free_read == true)
  }

  for story, mark in marks {
    if mark.is_unlocked { @stories.add(story) }
    if mark.is_free_read { @free_reads.add(story) }
  }

  @running_stories.add_all(running_marks)
}

// This with more counted views, whose stories and running stories it already has.
pub fn History.with_counted(take self, views: [CountedView]) -> History {
  claim identical(result.stories, old @stories) and identical(result.free_reads, old @free_reads)
  claim identical(result.running_stories, old @running_stories)
  claim result.counted.entry_list() == (old @counted).entry_list() + views.map(it => it.plain())

  for view in views {
    if @counted.has(view.story) { panic("a story is only counted once") }
    if not @stories.has(view.story) or (view.running is some(id) and not @running_stories.has(id)) {
      panic("a counted view stays unlocked")
    }

    @counted[view.story] = view.running
  }

  self
}

// The counted views from this position on.
pub fn History.counted_from(self, start: Size) -> List<CountedView> {
  proved require start <= @counted.size
  claim result.map(it => it.plain()) == @counted.entry_list()[start..]

  @counted.entry_list()[start..].map(it => CountedView { story: it.key, running: it.value })
}

// Whether `loaded` is this with some marks added.
pub spec fn History.is_row_of(self, loaded: History) -> Bool {
  identical(loaded.counted, @counted)
    and loaded.includes(self)
    and every story in @free_reads { loaded.free_reads.has(story) }
}

// This with the counted views and running stories of a later history, and none of its other
// stories.
pub fn History.with_counts_of(self, later: History) -> History {
  claim every story: StoryId {
    result.stories.has(story) == (@stories.has(story) or later.counted.has(story))
  }

  claim identical(result.running_stories, later.running_stories)
    and identical(result.counted, later.counted)
  claim identical(result.free_reads, @free_reads)

  History {
    ..self,
    stories: @stories.union(Set.of(later.counted.keys())),
    running_stories: later.running_stories,
    counted: later.counted,
  }
}

// Whether the view is refused whatever other stories are unlocked.
pub fn History.shuts_out(self, view: View) -> Bool {
  claim result == @plain().shuts_out(view)

  view.restriction is not none
    and not (view.is_free or view.is_subscriber or view.has_gift or @has_read(view.story))
}

// Whether the story would be unlocked after this view.
pub fn History.would_unlock(self, view: View, grouping: Grouping, unloaded: Size) -> Bool {
  claim result == @plain().unlocks(view.after_using(unloaded), grouping.contents())

  var trial = copy self
  _ = trial.view(view, grouping, unloaded)
  trial.stories.has(view.story)
}
