import server/scenarios
import ./helpers {
  add_running_story, add_stories, change_story, expect_no_change, gift_of, guest, member,
  replay_march, set_allowance, set_audience, subscribe, tally, with_server,
}

with scenarios

const v = guest("v")
const w = guest("w")

fn after_six_views(scene: fn()) {
  with_server(() => {
    set_allowance(1)
    add_running_story("scandal", ["probe"])
    add_stories(["sport", "arts", "letters"])
    set_audience("probe", "subscribers")
    subscribe("sue")
    expect ["sport", "arts", "probe"].map(story => v.reads(story))
      == ["free_view", "wall", "subscribers_only"]
    expect w.reads("arts") == "free_view" and w.reads("arts") == "earlier_unlock"
    expect member("sue").reads("probe") == "subscription"
    scene()
  })
}

test "a replay of one story says how many readers it turned away" {
  after_six_views(() => {
    report = replay_march(`"only":["probe"]`)
    expect_no_change(report, 2, "1 subscription, 1 subscribers_only, 1 walled")
  })
}

test "a reader only counts as walled if they were refused a selected story" {
  after_six_views(() => {
    expect_no_change(replay_march(`"only":["sport"]`), 1, "1 free_view, 0 walled")
    report = replay_march(`"only":["sport"],"free_views":0`)
    expect tally(report, "replayed") == "1 wall, 1 walled" and report.int_at("newly_walled") == 1
  })
}

test "a reader is no longer walled once the selected stories let them in" {
  after_six_views(() => {
    report = replay_march(`"only":["sport","arts"],"free_views":2`)
    expect report.int_at("readers") == 2 and report.int_at("no_longer_walled") == 1
    expect tally(report, "recorded") == "1 earlier_unlock, 2 free_view, 1 wall, 1 walled"
    expect tally(report, "replayed") == "1 earlier_unlock, 3 free_view, 0 walled"

    whole = replay_march(`"free_views":2`)
    expect whole.int_at("readers") == 3 and whole.int_at("no_longer_walled") == 0
  })
}

test "a story that's selected by two names counts once, as does a reader who signs in" {
  after_six_views(() => {
    _ = v.signs_in_as("ann")
    change_story("sport", `{"name":"football"}`)
    expect member("ann").reads("football") == "earlier_unlock"
    for names in [`["sport","football"]`, `["sport"]`, `["football","football"]`] {
      report = replay_march(`"only":` + names)
      expect_no_change(report, 1, "1 earlier_unlock, 1 free_view, 0 walled")
    }
  })
}

test "a story that nobody asked for has no readers and no views" {
  after_six_views(() => expect_no_change(replay_march(`"only":["letters"]`), 0, "0 walled"))
}

test "selecting every story, or null, is the same as leaving it out" {
  after_six_views(() => {
    whole = replay_march()
    views = "1 subscription, 1 earlier_unlock, 2 free_view, 1 wall, 1 subscribers_only"
    expect_no_change(whole, 3, "{views}, 1 walled")
    expect replay_march(`"only":["probe","sport","arts","letters"]`).body == whole.body
    expect replay_march(`"only":null`).body == whole.body
  })
}

test "a selection is a list of one or more stories' names" {
  after_six_views(() => {
    for names in ["[]", `"probe"`, "[null]", `[""]`] {
      expect replay_march(`"only":` + names).status() == 400
    }

    for names in [`["probe","nope"]`, `["scandal"]`] {
      refused = replay_march(`"only":` + names)
      expect refused.status() == 404 and refused.text_at("error") == "unknown_story"
    }
  })
}

test "a free view that was spent on a story outside the selection stays spent" {
  after_six_views(() => {
    for policy in [`"only":["arts"]`, `"only":["arts"],"free_views":1,"gift_links":false`] {
      expect_no_change(replay_march(policy), 2, "1 earlier_unlock, 1 free_view, 1 wall, 1 walled")
    }

    freed = replay_march(`"only":["arts"],"stories":[{"name":"sport","access":"free"}]`)
    expect tally(freed, "replayed") == "1 earlier_unlock, 2 free_view, 0 walled"
  })
}

test "a gift for a story outside the selection unlocks its running story, for one reader" {
  after_six_views(() => {
    change_story("letters", `{"running_story":"scandal"}`)
    code = gift_of("probe")
    expect v.follows(code, "probe") == ("gift", "valid")
    expect w.follows(code, "probe") == ("subscribers_only", "already_spent")
    expect v.reads("letters") == "earlier_unlock" and w.reads("letters") == "wall"
    expect_no_change(replay_march(`"only":["letters"]`), 2, "1 earlier_unlock, 1 wall, 1 walled")
  })
}
