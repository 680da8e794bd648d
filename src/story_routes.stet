// The editors' routes for stories.
import json { Json }
import server/http { Created, Reply, Request, Response, SignedIn, WithSlashes }
import server/verbs { Verbs }
import ./audience { Audience, given_audience }
import ./catalog { Emergency, Name, Story, StoryId }
import ./names
import ./paging { Wanted }
import ./segment { Segment }
import ./state { State, database }

pub fn add_routes(edit router: http.Router<Text>) {
  router.read("GET /stories", list)
  router.read("GET /stories/:name*", show)
  router.write("POST /stories", add)
  router.write("PATCH /stories/:name*", change)
}

data EmergencyJson { until: Moment? }
EmergencyJson is Json { writes_null = true }

fn stored(sent: EmergencyJson?) -> Emergency? { sent.map(it => Emergency { until: it.until }) }

data ShownStory { name: Text, emergency: EmergencyJson?, running_story: Text?, audience: Audience }
ShownStory is Json { writes_null = true }

fn shown(state: State, id: StoryId) -> ShownStory {
  story = state.story(id)
  emergency = story.emergency.map(it => EmergencyJson { until: it.until })
  running_story = state.grouping.get(id).map(running => state.running_story(running).name)
  ShownStory { name: story.name, emergency, running_story, audience: story.audience }
}

fn group(edit state: State, id: StoryId, running_name: Str?) {
  running = running_name.map(name => state.running_named(name))
  state.regroup(id, running)
}

data Stories { stories: List<ShownStory>, next: Text? }
Stories is Json { writes_null = true }

// Lists the newest first.
fn list(_: SignedIn<Text>, request: Request, wanted: Wanted) -> Stories {
  database.read(request, state => {
    walk = state.stories.all().reversed()
    page = walk.page(wanted.from, wanted.limit, (id, _) => some(shown(state, id)))
    Stories { stories: page.items, next: page.next }
  })
}

fn show(_: SignedIn<Text>, request: Request, name: WithSlashes) -> ShownStory {
  database.read(request, state => shown(state, state.story_named(name.text)))
}

data NewStory is Json {
  name: Segment,
  emergency: EmergencyJson?,
  running_story: Name?,
  audience: Audience??,
}

fn add(editor: SignedIn<Text>, request: Request, new: NewStory) -> Response {
  audience = given_audience(new.audience) else :everyone
  database.write(request, editor, (state, _) => {
    id = StoryId(state.next_id())
    names.give(edit state.story_names, new.name, id)
    state.stories.insert(id, Story { name: new.name, emergency: stored(new.emergency), audience })
    group(edit state, id, new.running_story)
    Created(shown(state, id)).respond()
  })
}

// A field that's left out stays as it is, and a null ends an emergency or a grouping.
data Changes is Json {
  name: Segment?,
  emergency: EmergencyJson??,
  running_story: Name??,
  audience: Audience??,
}

fn change(
  editor: SignedIn<Text>,
  request: Request,
  name: WithSlashes,
  changes: Changes,
) -> Response {
  new_audience = given_audience(changes.audience)
  database.write(request, editor, (state, _) => {
    id = state.story_named(name.text)
    var story = state.story(id)
    if changes.name is some(new_name) {
      names.give(edit state.story_names, new_name, id)
      story.name = new_name
    }

    if changes.emergency is some(emergency) { story.emergency = stored(emergency) }
    if new_audience is some(audience) { story.audience = audience }
    state.stories.put(id, story)
    if changes.running_story is some(running_name) { group(edit state, id, running_name) }
    http.json_of(200, shown(state, id))
  })
}
