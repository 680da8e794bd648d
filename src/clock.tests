import json
import random
import server/scenarios {
  DiskFault, day, hour, kill, main_host, move_clock, set_disk_fault, start, wait,
}
import ./helpers {
  add_stories, change_story, editor, guest, member, set_allowance, set_policy, site, subscribe,
  subscribe_for_first_hour, with_server,
}

with scenarios

// From the start of a scene.
const until_april = 30 * day + 15 * hour

fn expect_true_meter(visitor: Str, new_story: Str) {
  shown = site().get("/meter?visitor={visitor}")
  viewed = guest(visitor).asks_for(new_story)
  expect viewed.text_at("reason")
    == if shown.int_at("remaining") > 0 { "free_view" } else { "wall" }
  expect viewed.text_at("meter.resets_at") == shown.text_at("resets_at")
}

fn expect_true_gifts(subscriber: Str) {
  remaining = site().get("/accounts/{subscriber}/gifts").int_at("remaining")
  given = site().post("/accounts/{subscriber}/gifts", `{"story":"a"}`)
  expect given.status() == if remaining > 0 { 201 } else { 409 }
}

fn expect_true_subscription(account: Str) {
  is_active = site().get("/accounts/{account}/subscription").json_at("is_active") == "true"
  expect (member(account).reads("a") == "subscription") == is_active
}

test "the meter and the gifts that are left stay true if the clock goes back over a month's end" {
  step_back = each(30s, 5m)
  with_server(() => {
    add_stories(["a", "b"])
    set_allowance(1)
    set_policy("gifts_per_month", 1)
    subscribe("sue")
    move_clock(until_april + 5s)
    expect guest("v").reads("a") == "free_view"
    expect site().post("/accounts/sue/gifts", `{"story":"a"}`).status() == 201
    move_clock(-1 * step_back)
    expect_true_meter("v", "b")
    expect_true_gifts("sue")
  })
}

test "a subscription is shown truly if the clock goes back over its end" {
  with_server(() => {
    add_stories(["a"])
    set_allowance(0)
    subscribe_for_first_hour("ann")
    move_clock(hour + 5s)
    expect member("ann").reads("a") == "wall"
    move_clock(-1 * 30s)
    expect_true_subscription("ann")
  })
}

// Ann's subscription ends with the month, and the clock stays within a few minutes of that.
test "what's shown is what a reader then gets, however the clock has been moved" {
  set_time_limit(2m)
  var rng = random.new(each(0..100))
  with_server(() => {
    add_stories(["a"])
    set_allowance(2)
    set_policy("gifts_per_month", 2)
    subscribe("sue")
    subscribe("ann", until: "2027-04-01T00:00:00Z")
    move_clock(until_april)
    var seconds = 0
    for step in 0..60 {
      match rng.below(12) {
        0..=4 => {
          next = rng.between(-9, 9) * 10
          move_clock((next - seconds) * 1s)
          seconds = next
        }
        5 => wait(5s)
        6 => expect guest("v").asks_for("unknown").status() == 404
        7 => {
          add_stories(["new-{step}"])
          expect_true_meter("v", "new-{step}")
        }
        8 => expect_true_gifts("sue")
        9..=10 => expect_true_subscription("ann")
        else => {
          kill()
          start([])
        }
      }
    }
  })
}

test "looking saves nothing, and works on a full or a broken disk" {
  fault = each(DiskFault.ok, :full, :error)
  with_server(() => {
    add_stories(["a"])
    set_disk_fault(fault)
    _ = guest("v").asks_for("a")
    move_clock(-1 * 30s)
    changes = main_host().edit_disk(disk => disk.changes_tried)
    for path in ["/meter?visitor=w", "/accounts/ann/gifts", "/accounts/ann/subscription"] {
      expect site().get(path).status() == 200
    }

    expect main_host().edit_disk(disk => disk.changes_tried) == changes
  })
}

test "a small step back of the clock takes no unlock away, and brings no emergency back" {
  with_server(() => {
    add_stories(["a", "b"])
    set_allowance(1)
    change_story("b", `{"emergency":{"until":"2027-04-01T00:00:00Z"}}`)
    move_clock(until_april + 5s)
    expect guest("v").reads("a") == "free_view"
    move_clock(-1 * 55s)
    expect guest("v").reads("a") == "earlier_unlock" and guest("v").reads("b") == "wall"
    move_clock(-1 * 10s)
    expect guest("v").reads("b") == "emergency"
  })
}

fn expect_meter(visitor: Str, remaining: Int, resets_on: Str) {
  shown = site().get("/meter?visitor={visitor}")
  expect shown.int_at("remaining") == remaining
  expect shown.text_at("resets_at") == "{resets_on}T00:00:00.000Z"
}

test "time stands still through a small step back across a restart, and follows a larger one" {
  with_server(() => {
    add_stories(["a", "b"])
    set_allowance(1)
    move_clock(until_april + 5s)
    expect guest("v").reads("a") == "free_view"
    kill()
    move_clock(-1 * 30s)
    start([])
    expect_meter("v", 0, "2027-05-01")
    expect guest("v").reads("b") == "wall"
    move_clock(-1 * 5m)
    expect_meter("v", 1, "2027-04-01")
    expect guest("v").reads("b") == "free_view"
  })
}

test "a time at or past either end of the calendar is kept" {
  with_server(() => {
    add_stories(["a", "b"])
    (until, is_ahead) = each(
      ("9999-12-31T23:59:59Z", true),
      ("9999-12-31T23:59:59-23:00", true),
      ("0000-01-01T00:00:00Z", false),
      ("0000-01-01T00:00:00+23:00", false),
    )

    sent = json.object().put("until", until).finish()
    expect site().put("/accounts/ann/subscription", sent).status() == 200
    change_story("a", `{"emergency":` + sent + "}")
    kill()
    start([])
    expect editor().get("/stories").status() == 200
    expect member("ann").reads("a") == if is_ahead { "emergency" } else { "free_view" }
    expect member("ann").reads("b") == if is_ahead { "subscription" } else { "free_view" }
  })
}
