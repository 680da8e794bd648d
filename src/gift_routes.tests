import tasks
import server/scenarios { day, move_clock }
import ./helpers {
  add_running_story, add_stories, change_story, editor, gift_of, guest, member, set_allowance,
  set_policy, site, subscribe, with_server,
}

with scenarios

test "a gift comes before the allowance, and unlocks its story for one reader" {
  with_server(() => {
    add_stories(["a"])
    code = gift_of("a")
    change_story("a", `{"name":"renamed"}`)
    expect guest("ann").follows(code, "renamed") == ("gift", "valid")
    expect guest("ann").reads("a") == "earlier_unlock" and guest("ann").used() == 0
    expect guest("bo").follows(code, "a") == ("free_view", "already_spent")
    expect site().get("/accounts/giver/gifts").json_at("gifts.0.is_spent") == "true"
  })
}

test "a gift isn't spent on what the reader could already open" {
  with_server(() => {
    add_running_story("storm", ["warning", "shelters"])
    code = gift_of("shelters")
    expect member("giver").follows(code, "shelters") == ("subscription", "valid")
    _ = guest("ann").reads("warning")
    expect guest("ann").follows(code, "shelters") == ("earlier_unlock", "valid")
    change_story("shelters", `{"emergency":{}}`)
    expect guest("bo").follows(code, "shelters") == ("emergency", "valid")
    change_story("shelters", `{"emergency":null}`)
    expect guest("bo").follows(code, "shelters") == ("gift", "valid")
    expect guest("bo").reads("warning") == "earlier_unlock"
  })
}

test "a link opens nothing if it's made up, for another story, or too old" {
  with_server(() => {
    add_stories(["a", "b"])
    set_allowance(0)
    (first, second) = (gift_of("a"), gift_of("a"))
    for code in ["guess", ""] {
      expect guest("ann").follows(code, "a") == ("wall", "unknown")
    }

    expect guest("ann").follows(first, "b") == ("wall", "other_story")
    move_clock(30 * day - 1m)
    expect guest("ann").follows(first, "a") == ("gift", "valid")
    move_clock(1m)
    expect guest("bo").follows(second, "a") == ("wall", "expired")
  })
}

test "a subscriber is let in by a link that has had tracking junk added to its code" {
  with_server(() => {
    add_stories(["a"])
    mangled = gift_of("a") + "?utm_content=" + "x".repeat(500)
    expect member("giver").asks_for("a", mangled).status() == 200
  })
}

test "whatever is in a made-up code, the reader is treated as if they had no link" {
  // A table's key may have 8,192 bytes, and a body 65,536.
  code = each("x", "é", "/.", "\u{0}").repeat(each(1, 501, 10_000))
  with_server(() => {
    add_stories(["a", "b", "shelters"])
    change_story("shelters", `{"emergency":{}}`)
    set_allowance(1)
    subscribe("bo")
    expect member("bo").follows(code, "a") == ("subscription", "unknown")
    for (story, reason) in [
      ("shelters", "emergency"),
      ("a", "free_view"),
      ("a", "earlier_unlock"),
      ("b", "wall"),
    ] {
      expect guest("ann").follows(code, story) == (reason, "unknown")
    }
  })
}

test "a link lasts the gift_days of when it was made, even if the subscription ends" {
  days = each(1, 7, 45, 3650)
  with_server(() => {
    add_stories(["a"])
    set_allowance(0)
    set_policy("gift_days", days)
    (first, second) = (gift_of("a"), gift_of("a"))
    set_policy("gift_days", 20)
    expect site().delete("/accounts/giver/subscription").status() == 204
    expect site().get("/accounts/giver/gifts").is_time_near("gifts.0.expires_at", days * day)
    move_clock(days * day - 1m)
    expect guest("ann").follows(first, "a") == ("gift", "valid")
    move_clock(1m)
    expect guest("bo").follows(second, "a") == ("wall", "expired")
  })
}

test "a gift's unlock ends with the month, and its link stays spent" {
  with_server(() => {
    add_stories(["a"])
    move_clock(29 * day)
    code = gift_of("a")
    expect guest("ann").follows(code, "a") == ("gift", "valid")
    move_clock(2 * day)
    expect guest("ann").follows(code, "a") == ("free_view", "already_spent")
  })
}

test "only a subscriber gives, and only so many a month" {
  with_server(() => {
    add_stories(["a"])
    expect editor().patch("/policy", `{"gifts_per_month":1}`).status() == 200
    expect site().post("/accounts/ann/gifts", `{"story":"a"}`).status() == 403
    subscribe("ann")
    statuses = simulate(only: [], () => {
      tasks.map_index(2, _ => site().post("/accounts/ann/gifts", `{"story":"a"}`).status())
    })

    expect statuses.sorted() == [201, 409]
    expect site().get("/accounts/an/gifts").body == `{"remaining":1,"gifts":[],"next":null}`
    move_clock(31 * day)
    newest = site().post("/accounts/ann/gifts", `{"story":"a"}`).text_at("code")
    listed = site().get("/accounts/ann/gifts")
    expect listed.int_at("remaining") == 0 and listed.int_at("gifts.size") == 2
    expect listed.text_at("gifts.0.code") == newest
  })
}

test "a gift that's spent or expired still counts, and a lower quota applies at once" {
  with_server(() => {
    add_stories(["a"])
    set_policy("gift_days", 1)
    codes = [gift_of("a"), gift_of("a"), gift_of("a")]
    expect guest("ann").follows(codes[0], "a") == ("gift", "valid")
    move_clock(2 * day)
    expect site().get("/accounts/giver/gifts").int_at("remaining") == 7
    set_policy("gifts_per_month", 2)
    expect site().get("/accounts/giver/gifts").int_at("remaining") == 0
    expect site().post("/accounts/giver/gifts", `{"story":"a"}`).text_at("error") == "no_gifts_left"
  })
}

test "a retry under an idempotency key gets the same link" {
  with_server(() => {
    add_stories(["a"])
    subscribe("ann")
    client = site().with_header("idempotency-key", "k")
    codes = [1, 2].map(_ => client.post("/accounts/ann/gifts", `{"story":"a"}`).text_at("code"))
    expect codes[0] == codes[1] and site().get("/accounts/ann/gifts").int_at("remaining") == 9
  })
}

test "when readers follow a link at once, only one gets the gift" {
  with_server(() => {
    add_stories(["a"])
    set_allowance(0)
    code = gift_of("a")
    reasons = simulate(only: [], () => tasks.map_index(3, i => guest("v{i}").follows(code, "a").0))
    expect reasons.sorted() == ["gift", "wall", "wall"]
  })
}

test "whatever fails, a gift isn't spent without unlocking its story" {
  with_server(() => {
    add_stories(["a"])
    code = gift_of("a")
    _ = simulate(() => guest("ann").asks_for("a", code))
    retried = guest("ann").follows(code, "a")
    expect retried == ("gift", "valid") or retried == ("earlier_unlock", "already_spent")
    expect guest("ann").used() == 0
  })
}

// Each link on a page, as its story and whether it's spent.
fn links_on(page: scenarios.Reply) -> List<(Text, Bool)> {
  List.filled_by(
    page.int_at("gifts.size"),
    at => (page.text_at("gifts.{at}.story"), page.json_at("gifts.{at}.is_spent") == "true"),
  )
}

test "a giver's links are listed newest first, in pages, under their stories' latest names" {
  with_server(() => {
    add_stories(["a", "b", "c"])
    subscribe("sue")
    codes = ["a", "b", "c"].map(story => {
      site().post("/accounts/sue/gifts", json.object().put("story", story).finish()).text_at("code")
    })

    expect guest("v").follows(codes[0], "a") == ("gift", "valid")
    change_story("a", `{"name":"lead"}`)
    first = site().get("/accounts/sue/gifts?limit=2")
    last = site().get("/accounts/sue/gifts?limit=2&from={first.text_at("next")}")
    expect links_on(first) == [("c", false), ("b", false)]
    expect links_on(last) == [("lead", true)] and last.json_at("next") == "null"
    expect first.int_at("remaining") == 7 and last.int_at("remaining") == 7
  })
}
