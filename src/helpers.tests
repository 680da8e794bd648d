// What the scenes share. A scene runs the real server on a simulated network, disk and clock,
// starting on 2027-03-01 just after 09:00 UTC.
import json
import server/scenarios { Reply, TestClient, as_user }
import ./main
import ./meter { Outcome }

pub fn with_server(scene: fn()) {
  tokens = ["EDITOR_TOKENS=eve:[REDACTED]", "SITE_TOKENS=web:[REDACTED]"]
  scenarios.run(main.main, settings: tokens, scene)
}

pub fn editor() -> TestClient {
  as_user("eve").with_header("authorization", "Bearer [REDACTED]")
}

pub fn site() -> TestClient {
  as_user("web").with_header("authorization", "Bearer [REDACTED]")
}

// Who may call a route, and the holder of the other kind of token.
pub data Callers { allowed: TestClient, other: TestClient }

pub fn callers_of(path: Str) -> Callers {
  is_for_site = ["/views", "/meter", "/sign-ins"].has(path) or path.starts_with("/accounts/")
  if is_for_site { return Callers { allowed: site(), other: editor() } }
  Callers { allowed: editor(), other: site() }
}

pub fn add_stories(names: [Str]) {
  for name in names {
    expect editor().post("/stories", json.object().put("name", name).finish()).status() == 201
  }
}

pub fn change_story(name: Str, changes: Str) {
  expect editor().patch("/stories/{name}", changes).status() == 200
}

pub fn set_audience(story: Str, audience: Str) {
  change_story(story, json.object().put("audience", audience).finish())
}

pub fn add_running_story(name: Str, stories: [Str]) {
  expect editor().post("/running-stories", json.object().put("name", name).finish()).status() == 201
  for story in stories {
    body = json.object().put("name", story).put("running_story", name).finish()
    expect editor().post("/stories", body).status() == 201
  }
}

pub fn set_policy(field: Str, value: Int?) {
  expect editor().patch("/policy", json.object().put(field, value).finish()).status() == 200
}

pub fn set_allowance(views: Int) { set_policy("free_views", views) }

pub fn subscribe(account: Str, until: Str = "2030-01-01T00:00:00Z") {
  body = json.object().put("until", until).finish()
  reply = site().put("/accounts/{account}/subscription", body)
  expect reply.status() == 200 and reply.json_at("is_active") == "true"
}

// The subscription has ended once a scene is an hour old.
pub fn subscribe_for_first_hour(account: Str) { subscribe(account, until: "2027-03-01T10:00:00Z") }

// Returns the code of a new gift link, from the subscriber "giver".
pub fn gift_of(story: Str) -> Text {
  subscribe("giver")
  site().post("/accounts/giver/gifts", json.object().put("story", story).finish()).text_at("code")
}

pub fn replay_march(policy: Str = "") -> Reply {
  separator = if policy.is_empty() { "" } else { "," }
  editor().post("/replays", `{"month":"2027-03"` + separator + policy + "}")
}

// One side of a report, without the reasons that have no views, as in "2 wall, 1 walled".
pub fn tally(report: Reply, side: Str) -> Text {
  views = Outcome.all.filter_map(reason => {
    count = report.int_at("{side}.views.{reason.name}")
    if count == 0 { none } else { some("{count} {reason.name}") }
  })

  (views + ["{report.int_at("{side}.readers_walled")} walled"]).join(", ")
}

pub fn expect_no_change(report: Reply, readers: Int, both_sides: Str) {
  expect report.status() == 200 and report.int_at("readers") == readers
  expect tally(report, "recorded") == both_sides and tally(report, "replayed") == both_sides
  expect report.int_at("newly_walled") == 0 and report.int_at("no_longer_walled") == 0
}

// A reader, as the site names them.
pub data Who { field: Text, id: Text }

pub fn guest(id: Str) -> Who { Who { field: "visitor", id } }
pub fn member(id: Str) -> Who { Who { field: "account", id } }

pub fn Who.asks_for(self, story: Str, gift: Str? = none) -> Reply {
  site()
    .post("/views", json.object().put(@field, @id).put("story", story).put("gift", gift).finish())
}

// Views a story, and returns the reason for the decision.
pub fn Who.reads(self, story: Str) -> Text { @asks_for(story).text_at("reason") }

// Views a story by a gift link, and returns the reason and how the link stood.
pub fn Who.follows(self, gift: Str, story: Str) -> (Text, Text) {
  reply = @asks_for(story, gift)
  (reply.text_at("reason"), reply.text_at("gift"))
}

// Signs this visitor in, and returns how many free views the account has then used.
pub fn Who.signs_in_as(self, account: Str) -> Int {
  body = json.object().put("visitor", @id).put("account", account).finish()
  site().post("/sign-ins", body).int_at("used")
}

pub fn Who.used(self) -> Int { site().get("/meter?{@field}={@id}").int_at("used") }
