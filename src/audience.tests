import server/scenarios { day, hour, move_clock }
import ./helpers {
  add_running_story, add_stories, change_story, gift_of, guest, member, set_allowance, set_audience,
  set_policy, site, subscribe, with_server,
}

with scenarios

const v = guest("v")
const w = guest("w")
const ann = member("ann")
const sue = member("sue")

fn with_scandal(scene: fn()) {
  with_server(() => {
    set_allowance(1)
    add_running_story("scandal", ["report", "probe"])
    add_stories(["sport", "arts", "letters"])
    set_audience("probe", "subscribers")
    set_audience("letters", "accounts")
    subscribe("sue")
    scene()
  })
}

fn visit_as_visitor_and_subscriber() {
  expect v.asks_for("probe").body.starts_with(`{"allowed":false,"reason":"subscribers_only",`)
  refused = v.asks_for("letters")
  expect refused.status() == 200 and refused.int_at("meter.used") == 0
  expect refused.body.starts_with(`{"allowed":false,"reason":"accounts_only",`)
  expect v.reads("report") == "free_view" and v.used() == 1
  expect v.reads("probe") == "subscribers_only" and v.reads("sport") == "wall"
  expect sue.reads("probe") == "subscription" and sue.reads("letters") == "subscription"
}

test "neither a free view nor an unlocked running story opens a story for another audience" {
  with_scandal(visit_as_visitor_and_subscriber)
}

test "a gift opens a restricted story and its running story, and is spent even if that was unlocked" {
  with_scandal(() => {
    code = gift_of("probe")
    expect v.reads("report") == "free_view"
    expect v.follows(code, "probe") == ("gift", "valid") and v.used() == 1
    expect v.reads("probe") == "earlier_unlock"
    expect w.follows(code, "probe") == ("subscribers_only", "already_spent") and w.used() == 0
    fresh = gift_of("probe")
    expect v.follows(fresh, "probe") == ("earlier_unlock", "valid")
    expect w.follows(fresh, "probe") == ("gift", "valid")
    expect w.reads("report") == "earlier_unlock" and w.used() == 0
  })
}

test "a story that's restricted later stays open to those who read it, and a refusal keeps nothing" {
  with_scandal(() => {
    set_audience("probe", "everyone")
    expect v.reads("probe") == "free_view" and w.reads("report") == "free_view"
    set_audience("probe", "subscribers")
    expect v.reads("probe") == "earlier_unlock" and w.reads("probe") == "subscribers_only"
    change_story("probe", `{"running_story":null,"audience":"everyone"}`)
    expect w.reads("probe") == "wall"
  })
}

test "a restricted story that was read in an emergency opens again once it's unlocked" {
  with_scandal(() => {
    change_story("probe", `{"emergency":{}}`)
    expect v.reads("probe") == "emergency"
    change_story("probe", `{"emergency":null}`)
    expect v.reads("probe") == "subscribers_only" and v.used() == 0
    expect v.reads("report") == "free_view"
    expect v.reads("probe") == "earlier_unlock" and v.used() == 1
  })
}

test "an account gets its own allowance and stories, and the browser doesn't" {
  with_scandal(() => {
    set_policy("account_free_views", 3)
    expect v.reads("sport") == "free_view" and v.reads("arts") == "wall"
    expect site()
      .post("/sign-ins", `{"visitor":"v","account":"ann"}`).body
      .starts_with(`{"allowance":3,"used":1,"remaining":2,`)
    expect ["letters", "arts", "report"].map(it => ann.reads(it))
      == ["free_view", "free_view", "wall"]
    expect v.asks_for("letters").body.contains(`"accounts_only","meter":{"allowance":1,`)
    set_policy("account_free_views", none)
    expect ann.asks_for("letters").body
      .contains(`"earlier_unlock","meter":{"allowance":1,"used":3,"remaining":0,`)
  })
}

test "an account takes on a restricted story at a sign-in" {
  with_scandal(() => {
    expect v.follows(gift_of("probe"), "probe") == ("gift", "valid")
    expect ann.reads("report") == "free_view" and ann.reads("probe") == "subscribers_only"
    expect v.signs_in_as("ann") == 1 and ann.reads("probe") == "earlier_unlock"
  })
}

test "a refusal keeps no free read, and doesn't stop the next view from keeping it" {
  comes_back = each(false, true)
  with_scandal(() => {
    change_story("sport", `{"emergency":{}}`)
    expect v.reads("sport") == "emergency" and v.reads("report") == "free_view"
    change_story("sport", `{"emergency":null,"running_story":"scandal"}`)
    expect v.reads("probe") == "subscribers_only"
    if comes_back { expect v.reads("report") == "earlier_unlock" }
    change_story("sport", `{"running_story":null}`)
    expect v.reads("sport") == if comes_back { "earlier_unlock" } else { "wall" }
  })
}

test "an account leaves the subscribers when its subscription runs out" {
  with_scandal(() => {
    expect site().put("/accounts/sue/subscription", `{"until":"2027-03-01T10:00:00Z"}`).status()
      == 200
    expect sue.reads("probe") == "subscription"
      and guest("sue").reads("probe") == "subscribers_only"
    move_clock(hour)
    expect sue.reads("probe") == "subscribers_only" and sue.reads("letters") == "free_view"
  })
}

test "last month's read doesn't open a restricted story" {
  with_scandal(() => {
    expect v.follows(gift_of("probe"), "probe") == ("gift", "valid")
    move_clock(31 * day)
    expect v.reads("report") == "free_view" and v.reads("probe") == "subscribers_only"
  })
}
