// What the scenes share. A scene runs the real server on a simulated network, disk and clock,
// starting on 2027-03-01 just after 09:00 UTC.
import json
import server/scenarios { Reply, TestClient, as_user }
import ./main

pub fn with_server(scene: fn()) {
  tokens = ["EDITOR_TOKENS=eve:[REDACTED]", "SITE_TOKENS=web:[REDACTED]"]
  scenarios.run(main.main, settings: tokens, scene)
}

pub fn editor() -> TestClient {
  as_user("eve").with_header("authorization", "Bearer [REDACTED]")
}

pub fn site() -> TestClient {
  as_user("web").with_header("authorization", "Bearer [REDACTED]")
}

pub fn add_stories(names: [Str]) {
  for name in names {
    expect editor().post("/stories", json.object().put("name", name).finish()).status() == 201
  }
}

pub fn change_story(name: Str, changes: Str) {
  expect editor().patch("/stories/{name}", changes).status() == 200
}

pub fn add_running_story(name: Str, stories: [Str]) {
  expect editor().post("/running-stories", json.object().put("name", name).finish()).status() == 201
  for story in stories {
    body = json.object().put("name", story).put("running_story", name).finish()
    expect editor().post("/stories", body).status() == 201
  }
}

pub fn set_allowance(views: Int) {
  expect editor().patch("/policy", json.object().put("free_views", views).finish()).status() == 200
}

pub fn subscribe(account: Str) {
  paid = site().put("/accounts/{account}/subscription", `{"until":"2030-01-01T00:00:00Z"}`)
  expect paid.json_at("is_active") == "true"
}

// A reader, as the site names them.
pub data Who { field: Text, id: Text }

pub fn guest(id: Str) -> Who { Who { field: "visitor", id } }
pub fn member(id: Str) -> Who { Who { field: "account", id } }

pub fn Who.asks_for(self, story: Str) -> Reply {
  site().post("/views", json.object().put(@field, @id).put("story", story).finish())
}

// Views a story, and returns the reason for the decision.
pub fn Who.reads(self, story: Str) -> Text { @asks_for(story).text_at("reason") }

pub fn Who.used(self) -> Int { site().get("/meter?{@field}={@id}").int_at("used") }
