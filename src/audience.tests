import tasks
import server/scenarios { day, hour, move_clock }
import ./helpers {
  add_running_story, add_stories, change_story, editor, expect_no_change, gift_of, guest, member,
  replay_march, set_allowance, set_audience, set_policy, site, subscribe, subscribe_for_first_hour,
  tally, with_server,
}

with scenarios

const v = guest("v")
const w = guest("w")
const ann = member("ann")
const sue = member("sue")

fn with_scandal(scene: fn()) {
  with_server(() => {
    set_allowance(1)
    add_running_story("scandal", ["report", "probe"])
    add_stories(["sport", "arts", "letters"])
    set_audience("probe", "subscribers")
    set_audience("letters", "accounts")
    subscribe("sue")
    scene()
  })
}

fn visit_as_visitor_and_subscriber() {
  expect v.asks_for("probe").body.starts_with(`{"allowed":false,"reason":"subscribers_only",`)
  refused = v.asks_for("letters")
  expect refused.status() == 200 and refused.int_at("meter.used") == 0
  expect refused.body.starts_with(`{"allowed":false,"reason":"accounts_only",`)
  expect v.reads("report") == "free_view" and v.used() == 1
  expect v.reads("probe") == "subscribers_only" and v.reads("sport") == "wall"
  expect sue.reads("probe") == "subscription" and sue.reads("letters") == "subscription"
}

test "neither a free view nor an unlocked running story opens a story for another audience" {
  with_scandal(visit_as_visitor_and_subscriber)
}

test "a gift opens a restricted story and its running story, and is spent even if that was unlocked" {
  with_scandal(() => {
    code = gift_of("probe")
    expect v.reads("report") == "free_view"
    expect v.follows(code, "probe") == ("gift", "valid") and v.used() == 1
    expect v.reads("probe") == "earlier_unlock"
    expect w.follows(code, "probe") == ("subscribers_only", "already_spent") and w.used() == 0
    fresh = gift_of("probe")
    expect v.follows(fresh, "probe") == ("earlier_unlock", "valid")
    expect w.follows(fresh, "probe") == ("gift", "valid")
    expect w.reads("report") == "earlier_unlock" and w.used() == 0
  })
}

test "a story that's restricted later stays open to those who read it, and a refusal keeps nothing" {
  with_scandal(() => {
    set_audience("probe", "everyone")
    expect v.reads("probe") == "free_view" and w.reads("report") == "free_view"
    set_audience("probe", "subscribers")
    expect v.reads("probe") == "earlier_unlock" and w.reads("probe") == "subscribers_only"
    change_story("probe", `{"running_story":null,"audience":"everyone"}`)
    expect w.reads("probe") == "wall"
  })
}

test "a restricted story that was read in an emergency opens again once it's unlocked" {
  with_scandal(() => {
    change_story("probe", `{"emergency":{}}`)
    expect v.reads("probe") == "emergency"
    change_story("probe", `{"emergency":null}`)
    expect v.reads("probe") == "subscribers_only" and v.used() == 0
    expect v.reads("report") == "free_view"
    expect v.reads("probe") == "earlier_unlock" and v.used() == 1
  })
}

test "an account gets its own allowance and stories, and the browser doesn't" {
  with_scandal(() => {
    set_policy("account_free_views", 3)
    expect v.reads("sport") == "free_view" and v.reads("arts") == "wall"
    expect site()
      .post("/sign-ins", `{"visitor":"v","account":"ann"}`).body
      .starts_with(`{"allowance":3,"used":1,"remaining":2,`)
    expect ["letters", "arts", "report"].map(it => ann.reads(it))
      == ["free_view", "free_view", "wall"]
    expect v.asks_for("letters").body.contains(`"accounts_only","meter":{"allowance":1,`)
    set_policy("account_free_views", none)
    expect ann.asks_for("letters").body
      .contains(`"earlier_unlock","meter":{"allowance":1,"used":3,"remaining":0,`)
  })
}

test "an account takes on a restricted story at a sign-in" {
  with_scandal(() => {
    expect v.follows(gift_of("probe"), "probe") == ("gift", "valid")
    expect ann.reads("report") == "free_view" and ann.reads("probe") == "subscribers_only"
    expect v.signs_in_as("ann") == 1 and ann.reads("probe") == "earlier_unlock"
  })
}

test "a refusal keeps no free read, and doesn't stop the next view from keeping it" {
  comes_back = each(false, true)
  with_scandal(() => {
    change_story("sport", `{"emergency":{}}`)
    expect v.reads("sport") == "emergency" and v.reads("report") == "free_view"
    change_story("sport", `{"emergency":null,"running_story":"scandal"}`)
    expect v.reads("probe") == "subscribers_only"
    if comes_back { expect v.reads("report") == "earlier_unlock" }
    change_story("sport", `{"running_story":null}`)
    expect v.reads("sport") == if comes_back { "earlier_unlock" } else { "wall" }
  })
}

test "an account leaves the subscribers when its subscription runs out" {
  with_scandal(() => {
    subscribe_for_first_hour("sue")
    expect sue.reads("probe") == "subscription"
      and guest("sue").reads("probe") == "subscribers_only"
    move_clock(hour)
    expect sue.reads("probe") == "subscribers_only" and sue.reads("letters") == "free_view"
  })
}

test "last month's read doesn't open a restricted story" {
  with_scandal(() => {
    expect v.follows(gift_of("probe"), "probe") == ("gift", "valid")
    move_clock(31 * day)
    expect v.reads("report") == "free_view" and v.reads("probe") == "subscribers_only"
  })
}

test "a replay uses the audiences of each visit's time, unless they're turned off or listed" {
  with_scandal(() => {
    visit_as_visitor_and_subscriber()
    set_audience("probe", "everyone")
    same = replay_march()
    expect same.json_at("replayed") == same.json_at("recorded")
    expect tally(same, "replayed")
      == "2 subscription, 1 free_view, 1 wall, 1 accounts_only, 2 subscribers_only, 1 walled"
    expect tally(replay_march(`"audiences":false`), "replayed")
      == "2 subscription, 2 earlier_unlock, 1 free_view, 2 wall, 1 walled"
    listed =
      replay_march(`"audiences":false,"stories":[{"name":"report","audience":"subscribers"}]`)
    expect tally(listed, "replayed")
      == "2 subscription, 1 earlier_unlock, 1 free_view, 2 wall, 1 subscribers_only, 1 walled"
  })
}

test "a replay gives accounts its free_views just where their own is null, and any refusal walls" {
  with_scandal(() => {
    expect ann.reads("sport") == "free_view" and ann.reads("arts") == "wall"
    set_policy("account_free_views", 2)
    expect ann.reads("arts") == "free_view" and ann.reads("report") == "wall"
    expect tally(replay_march(`"free_views":5`), "replayed")
      == "1 earlier_unlock, 2 free_view, 1 wall, 1 walled"

    policy = `"free_views":5,"account_free_views":null`
    shared = replay_march(policy)
    expect tally(shared, "replayed") == "1 earlier_unlock, 3 free_view, 0 walled"
    expect shared.int_at("no_longer_walled") == 1

    listed = replay_march(policy + `,"stories":[{"name":"sport","audience":"subscribers"}]`)
    expect tally(listed, "replayed")
      == "1 earlier_unlock, 2 free_view, 1 subscribers_only, 1 walled"
    expect listed.int_at("no_longer_walled") == 0
  })
}

test "a listed story's access leaves its audience, but one that's free lets everyone in" {
  with_scandal(() => {
    _ = [v.reads("probe"), ann.reads("probe")]
    for (changes, replayed) in [
      (`"access":"metered"`, "2 subscribers_only, 2 walled"),
      (`"access":"free"`, "2 emergency, 0 walled"),
      (`"access":"free","audience":"accounts"`, "2 emergency, 0 walled"),
      (`"audience":"accounts"`, "1 free_view, 1 accounts_only, 1 walled"),
      (`"audience":"everyone"`, "2 free_view, 0 walled"),
    ] {
      expect tally(replay_march(`"stories":[{"name":"probe",` + changes + "}]"), "replayed")
        == replayed
    }

    for value in ["null", `"staff"`] {
      expect replay_march(`"stories":[{"name":"probe","audience":` + value + "}]").status() == 400
    }
  })
}

test "views that race a change of audience and of allowance are replayed as they happened" {
  with_scandal(() => {
    code = gift_of("sport")
    replies = simulate(only: [], () => tasks.map_index(4, i => match i {
      0 => v.asks_for("sport", code)
      1 => ann.asks_for("sport", code)
      2 => editor().patch("/stories/sport", `{"audience":"accounts"}`)
      else => editor().patch("/policy", `{"account_free_views":0}`)
    }))

    reasons = replies[..2].map(it => it.text_at("reason"))
    expect reasons is (["gift", "free_view" | "wall"] | ["free_view" | "accounts_only", "gift"])
    expect v.used() + ann.used() == reasons.count(it => it == "free_view")
    report = replay_march()
    expect reasons.all(it => report.int_at("replayed.views.{it}") == 1)
  })
}

test "each account that signs in on a browser takes on the story that its gift opened" {
  with_server(() => {
    add_stories(["probe"])
    set_audience("probe", "subscribers")
    expect v.follows(gift_of("probe"), "probe") == ("gift", "valid")
    for account in ["ann", "bo"] {
      expect v.signs_in_as(account) == 0 and member(account).reads("probe") == "earlier_unlock"
    }

    expect member("cy").reads("probe") == "subscribers_only"
    expect_no_change(replay_march(), 3, "2 earlier_unlock, 1 gift, 1 subscribers_only, 1 walled")
    without_links = replay_march(`"gift_links":false`)
    expect tally(without_links, "replayed") == "4 subscribers_only, 3 walled"
    expect without_links.int_at("newly_walled") == 2
  })
}
