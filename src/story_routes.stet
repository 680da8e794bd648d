// The editors' routes for stories.
import json { Json }
import server/http { Created, Reply, Request, Response, SignedIn, WithSlashes }
import server/verbs { Verbs }
import ./catalog { Name, Story, StoryId }
import ./names
import ./paging { Wanted }
import ./state { State, database }

pub fn add_routes(edit router: http.Router<Text>) {
  router.read("GET /stories", list)
  router.read("GET /stories/:name*", show)
  router.write("POST /stories", add)
  router.write("PATCH /stories/:name*", change)
}

data ShownStory is Json { name: Text }

fn shown(state: State, id: StoryId) -> ShownStory { ShownStory { name: state.story(id).name } }

data Stories { stories: List<ShownStory>, next: Text? }
Stories is Json { writes_null = true }

// Lists the newest first.
fn list(_: SignedIn<Text>, request: Request, wanted: Wanted) -> Stories {
  database.read(request, state => {
    walk = state.stories.all().reversed()
    page = walk.page(wanted.from, wanted.limit, (id, _) => some(shown(state, id)))
    Stories { stories: page.items, next: page.next }
  })
}

fn show(_: SignedIn<Text>, request: Request, name: WithSlashes) -> ShownStory {
  database.read(request, state => shown(state, state.story_named(name.text)))
}

data NewStory is Json { name: Name }

fn add(editor: SignedIn<Text>, request: Request, new: NewStory) -> Response {
  database.write(request, editor, (state, _) => {
    id = StoryId(state.next_id())
    names.give(edit state.story_names, new.name, id)
    state.stories.insert(id, Story { name: new.name })
    Created(shown(state, id)).respond()
  })
}

// A field that's left out stays as it is.
data Changes is Json { name: Name? }

fn change(
  editor: SignedIn<Text>,
  request: Request,
  name: WithSlashes,
  changes: Changes,
) -> Response {
  database.write(request, editor, (state, _) => {
    id = state.story_named(name.text)
    var story = state.story(id)
    if changes.name is some(new_name) {
      names.give(edit state.story_names, new_name, id)
      story.name = new_name
    }

    state.stories.put(id, story)
    http.json_of(200, shown(state, id))
  })
}
