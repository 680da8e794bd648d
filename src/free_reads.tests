// What becomes of a story that was read in an emergency or as a subscriber.
import tasks
import server/scenarios { day, kill, move_clock, start }
import ./helpers {
  add_running_story, add_stories, change_story, editor, gift_of, guest, member, replay_march,
  set_allowance, site, subscribe, with_server,
}

with scenarios

fn with_storm(scene: fn()) {
  with_server(() => {
    set_allowance(1)
    add_running_story("storm", ["shelters", "warning"])
    add_stories(["sport"])
    change_story("shelters", `{"emergency":{}}`)
    scene()
  })
}

fn end_emergency() { change_story("shelters", `{"emergency":null}`) }

fn split_off_shelters() {
  change_story("shelters", `{"emergency":null,"running_story":null}`)
}

test "a story that was read in an emergency is kept once a free view opens its running story" {
  (allowance, is_restarted) = (each(1, 5), each(true, false))
  with_storm(() => {
    set_allowance(allowance)
    v = guest("v")
    expect v.reads("shelters") == "emergency" and v.used() == 0
    if is_restarted {
      kill()
      start([])
    }

    expect v.reads("warning") == "free_view" and v.used() == 1
    split_off_shelters()
    expect v.reads("shelters") == "earlier_unlock" and v.used() == 1
  })
}

test "an unlocked story that was read while it was free stays unlocked when it's regrouped" {
  with_server(() => {
    add_running_story("storm", ["warning", "shelters"])
    change_story("shelters", `{"emergency":{}}`)
    expect guest("ann").reads("warning") == "free_view"
    expect guest("ann").reads("shelters") == "emergency"
    change_story("shelters", `{"emergency":null,"running_story":null}`)
    expect guest("ann").reads("shelters") == "earlier_unlock"
  })
}

test "a story that was read as a subscriber is kept once a gift opens its running story" {
  with_storm(() => {
    end_emergency()
    ann = member("ann")
    subscribe("ann")
    expect ann.reads("shelters") == "subscription"
    expect site().delete("/accounts/ann/subscription").status() == 204
    expect ann.follows(gift_of("warning"), "warning") == ("gift", "valid") and ann.used() == 0
    split_off_shelters()
    expect ann.reads("shelters") == "earlier_unlock" and ann.used() == 0
  })
}

test "a sign-in keeps what the visitor read for the account, and not for the browser" {
  with_storm(() => {
    (v, ann) = (guest("v"), member("ann"))
    expect v.reads("shelters") == "emergency" and ann.reads("warning") == "free_view"
    expect v.signs_in_as("ann") == 1
    split_off_shelters()
    expect ann.reads("shelters") == "earlier_unlock" and ann.used() == 1
    expect v.reads("shelters") == "free_view" and v.used() == 1
  })
}

test "reading for free unlocks nothing by itself" {
  with_storm(() => {
    v = guest("v")
    expect v.reads("shelters") == "emergency" and v.reads("sport") == "free_view"
    end_emergency()
    expect v.reads("shelters") == "wall" and v.reads("warning") == "wall"
  })
}

test "a story that wasn't read isn't kept" {
  with_storm(() => {
    expect guest("v").reads("warning") == "free_view"
    split_off_shelters()
    expect guest("v").reads("shelters") == "wall"
  })
}

test "a replay keeps a story that was read for free, by its own running stories" {
  with_storm(() => {
    _ = [guest("v").reads("shelters"), guest("v").reads("warning")]
    split_off_shelters()
    _ = guest("v").reads("shelters")
    kept = `{"emergency":1,"subscription":0,"earlier_unlock":1,"gift":0,"free_view":1,"wall":0,`
      + `"accounts_only":0,"subscribers_only":0}`
    same = replay_march()
    expect same.json_at("recorded.views") == kept and same.json_at("replayed.views") == kept
    apart = replay_march(`"running_stories":false`)
    expect apart.json_at("replayed.views")
      == `{"emergency":1,"subscription":0,"earlier_unlock":0,"gift":0,"free_view":1,"wall":1,`
        + `"accounts_only":0,"subscribers_only":0}`
    expect apart.int_at("newly_walled") == 1
  })
}

test "a story that was read last month isn't kept" {
  with_storm(() => {
    move_clock(30 * day)  // to 31 March
    expect guest("v").reads("shelters") == "emergency"
    move_clock(day)
    expect guest("v").reads("warning") == "free_view"
    split_off_shelters()
    expect guest("v").reads("shelters") == "wall"
  })
}

test "opening a story that's unlocked keeps what was read for free, whatever the view's reason" {
  reason = each("earlier_unlock", "emergency", "subscription")
  with_storm(() => {
    ann = member("ann")
    expect ann.reads("shelters") == "emergency" and ann.reads("sport") == "free_view"
    change_story("sport", `{"running_story":"storm"}`)
    if reason == "emergency" { change_story("sport", `{"emergency":{}}`) }
    if reason == "subscription" { subscribe("ann") }
    expect ann.reads("sport") == reason
    expect site().delete("/accounts/ann/subscription").status() == 204
    split_off_shelters()
    expect ann.reads("shelters") == "earlier_unlock" and ann.used() == 1
  })
}

test "a story that only passes through an unlocked running story isn't kept" {
  with_storm(() => {
    v = guest("v")
    change_story("shelters", `{"running_story":null}`)
    expect v.reads("shelters") == "emergency" and v.reads("warning") == "free_view"
    change_story("shelters", `{"running_story":"storm"}`)
    split_off_shelters()
    expect v.reads("shelters") == "wall"
  })
}

test "a sign-in keeps a running story for the month only if a story in it was read for free" {
  was_read = each(true, false)
  with_storm(() => {
    ann = member("ann")
    if was_read { expect ann.reads("shelters") == "emergency" }
    expect guest("v").reads("sport") == "free_view"
    change_story("sport", `{"running_story":"storm"}`)
    expect guest("v").signs_in_as("ann") == 1
    change_story("sport", `{"running_story":null}`)
    split_off_shelters()
    expect ann.reads("warning") == if was_read { "earlier_unlock" } else { "wall" }
  })
}

test "a story that a replay wouldn't have let the reader open isn't kept in it" {
  with_storm(() => {
    set_allowance(0)
    expect guest("v").reads("shelters") == "emergency"
    expect guest("v").follows(gift_of("warning"), "warning") == ("gift", "valid")
    split_off_shelters()
    expect guest("v").reads("shelters") == "earlier_unlock"
    metered = replay_march(`"emergencies":false`)
    expect metered.int_at("replayed.views.wall") == 2
  })
}

test "a sign-in opens a running story that the account had been refused" {
  with_storm(() => {
    (v, ann) = (guest("v"), member("ann"))
    set_allowance(0)
    expect v.follows(gift_of("sport"), "sport") == ("gift", "valid")
    change_story("sport", `{"running_story":"storm"}`)
    add_stories(["flood"])
    change_story("flood", `{"emergency":{}}`)
    expect ann.reads("flood") == "emergency" and ann.reads("warning") == "wall"
    expect v.signs_in_as("ann") == 0 and ann.reads("warning") == "earlier_unlock"
  })
}

test "every story that was read for free in a running story is kept" {
  with_storm(() => {
    change_story("sport", `{"running_story":"storm","emergency":{}}`)
    expect ["shelters", "sport", "warning"].map(story => guest("v").reads(story))
      == ["emergency", "emergency", "free_view"]
    split_off_shelters()
    expect guest("v").reads("shelters") == "earlier_unlock"
  })
}

test "stories that are read for free at the same time are all kept" {
  with_storm(() => {
    stories = ["shelters", "warning", "roads"]
    expect editor()
        .post("/stories", `{"name":"roads","running_story":"storm","emergency":{}}`)
        .status()
      == 201
    _ = simulate(only: [], () => tasks.map_index(3, i => guest("v").reads(stories[i])))
    for story in stories {
      change_story(story, `{"emergency":null,"running_story":null}`)
    }

    expect stories.all(story => guest("v").reads(story) == "earlier_unlock")
      and guest("v").used() == 1
  })
}
