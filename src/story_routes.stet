// The editors' routes for stories.
import error
import json { Json }
import server/http { Created, Request, Reply, Response, SignedIn }
import server/verbs { Verbs }
import ./catalog { Name, StoryId }
import ./state { database }

pub fn add_routes(edit router: http.Router<Text>) { router.write("POST /stories", add) }

data NewStory is Json { name: Name }

fn add(editor: SignedIn<Text>, request: Request, new: NewStory) -> Response {
  database.write(request, editor, (state, _) => {
    if state.story_names.has(new.name) { fail error.conflict(code: "name_taken") }
    id = StoryId(state.next_id())
    state.story_names.insert(new.name, id)
    Created(new).respond()
  })
}
