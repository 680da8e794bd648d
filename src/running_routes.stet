// The editors' routes for running stories. A story is put in one by the routes for stories.
import json { Json }
import server/http { Created, Reply, Request, Response, SignedIn, WithSlashes }
import server/verbs { Verbs }
import ./catalog { Name, RunningId, RunningStory }
import ./names
import ./paging { Wanted }
import ./segment { Segment }
import ./state { database }

pub fn add_routes(edit router: http.Router<Text>) {
  router.read("GET /running-stories", list)
  router.write("POST /running-stories", add)
  router.write("PATCH /running-stories/:name*", rename)
}

data NewName is Json { name: Segment }
data Named { name: Name }

data RunningStories { running_stories: List<Named>, next: Text? }
RunningStories is Json { writes_null = true }

// Lists the newest first.
fn list(_: SignedIn<Text>, request: Request, wanted: Wanted) -> RunningStories {
  database.read(request, state => {
    walk = state.running_stories.all().reversed()
    page = walk.page(wanted.from, wanted.limit, (_, running) => some(Named { name: running.name }))
    RunningStories { running_stories: page.items, next: page.next }
  })
}

fn add(editor: SignedIn<Text>, request: Request, new: NewName) -> Response {
  database.write(request, editor, (state, _) => {
    id = RunningId(state.next_id())
    names.give(edit state.running_names, new.name, id)
    state.running_stories.insert(id, RunningStory { name: new.name })
    Created(new).respond()
  })
}

fn rename(editor: SignedIn<Text>, request: Request, name: WithSlashes, new: NewName) -> Response {
  database.write(request, editor, (state, _) => {
    id = state.running_named(name.text)
    names.give(edit state.running_names, new.name, id)
    state.running_stories.put(id, RunningStory { name: new.name })
    http.json_of(200, new)
  })
}
