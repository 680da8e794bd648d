// What holds of every route: who may call it, what it gives away, and that no request breaks it.
import json
import server/access_test { Customer }
import server/request_search
import server/scenarios { TestClient, anonymous, served_routes }
import server/two_worlds
import ./helpers {
  add_running_story, add_stories, callers_of, change_story, editor, gift_of, guest, member,
  replay_march, set_allowance, site, with_server,
}

with scenarios

test "each route refuses strangers, and all tokens but those of its own kind" {
  with_server(() => {
    forger = anonymous().with_header("authorization", "Bearer [REDACTED]")
    for (method, path) in served_routes() {
      if path == "/healthz" { continue }
      callers = callers_of(path)
      for client in [anonymous(), copy forger, callers.other] {
        expect client.call(method, path, "").status() == 401
      }

      expect callers.allowed.call(method, path, "").status() != 401
    }
  })
}

test "editors and strangers can't tell who read a story" {
  (one, other) = each(
    (member("ann"), guest("phone")),
    (member("ann"), member("bo")),
    (guest("laptop"), guest("phone")),
  )

  two_worlds.run(with_server, worlds => {
    add_stories(["a"])

    // A replay can give accounts their own allowance, so editors can tell one from a visitor.
    var outsiders: List<TestClient> = [anonymous()]
    if one.field == other.field { outsiders.push(editor()) }
    _ = worlds.secretly_either(
      owner: site(),
      outsiders,
      () => one.asks_for("a"),
      () => other.asks_for("a"),
    )

    _ = one.used()  // The site can tell.
    expect replay_march(`"free_views":0`).int_at("readers") == 1
    expect replay_march(`"only":["a"]`).int_at("readers") == 1
  })
}

// Uses each route once, which gives the search requests to vary.
fn set_up_newsroom(name: Str) -> Customer {
  set_allowance(1)
  add_running_story(name, ["{name}-1", "{name}-2"])
  expect editor()
      .patch("/running-stories/{name}", json.object().put("name", "{name}-live").finish())
      .status()
    == 200
  change_story("{name}-2", `{"running_story":null,"emergency":{"until":"2027-03-01T09:00:00Z"}}`)
  _ = [guest(name).reads("{name}-1"), guest(name).follows(gift_of("{name}-2"), "{name}-2").0]
  _ = guest(name).signs_in_as(name)
  expect replay_march().status() == 200
  narrowed = json.object().put("month", "2027-03").put("only", ["{name}-1"]).finish()
  expect editor().post("/replays", narrowed).status() == 200
  Customer { people: [editor(), site()] }
}

test "no sequence of requests breaks a rule or gets a 500" (seed: request_search.Seed) {
  set_time_limit(5m)
  request_search.run(with_server, seed, set_up_newsroom)
}
