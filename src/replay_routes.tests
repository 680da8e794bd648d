import tasks
import server/scenarios { Reply, day, kill, move_clock, start }
import ./helpers {
  add_running_story, add_stories, change_story, editor, gift_of, guest, member, replay_march,
  set_allowance, set_policy, tally, with_server,
}

with scenarios

fn walled(report: Reply) -> Int { report.int_at("replayed.readers_walled") }

test "a replay says how many readers another allowance would have stopped, and changes nothing" {
  with_server(() => {
    add_stories(["a", "b", "c"])
    set_allowance(2)
    for story in ["a", "b", "c", "c"] { _ = guest("ann").reads(story) }
    for story in ["a", "b", "a"] { _ = guest("bo").reads(story) }
    expect replay_march(`"free_views":1`).body
      == `{"readers":2,`
        + `"recorded":{"readers_walled":1,"views":`
        + `{"emergency":0,"subscription":0,"earlier_unlock":1,"gift":0,"free_view":4,"wall":2,`
        + `"accounts_only":0,"subscribers_only":0}},`
        + `"replayed":{"readers_walled":2,"views":`
        + `{"emergency":0,"subscription":0,"earlier_unlock":1,"gift":0,"free_view":2,"wall":4,`
        + `"accounts_only":0,"subscribers_only":0}},`
        + `"newly_walled":1,"no_longer_walled":0}`
    expect replay_march(`"free_views":3`).int_at("no_longer_walled") == 1
    expect guest("bo").used() == 2 and guest("ann").reads("c") == "wall"
  })
}

test "a replay merges histories, and counts someone who signs in as one reader" {
  with_server(() => {
    add_stories(["a", "b", "c"])
    for story in ["a", "b"] { _ = guest("phone").reads(story) }
    _ = [guest("phone").signs_in_as("ann"), guest("idle").signs_in_as("bo")]
    _ = member("ann").reads("c")
    expect replay_march().int_at("readers") == 1
    expect [0, 1, 2, 3].map(views => walled(replay_march(`"free_views":` + "{views}")))
      == [1, 1, 1, 0]
  })
}

test "an unchanged replay uses the allowance and the grouping of each visit's own time" {
  with_server(() => {
    move_clock(-2 * day)
    add_running_story("storm", ["a", "b", "c"])
    _ = guest("february").reads("a")
    move_clock(2 * day)
    set_allowance(1)
    _ = [guest("ann").reads("a"), guest("ann").reads("b")]
    change_story("c", `{"running_story":null}`)
    expect guest("ann").reads("c") == "wall"
    change_story("c", `{"running_story":"storm"}`)
    set_allowance(0)
    report = replay_march()
    expect report.json_at("replayed") == report.json_at("recorded")
    expect report.int_at("readers") == 1 and walled(report) == 1
  })
}

// The proof about replays trusts the store for this.
test "a saved history keeps the order of its views, which a merge can depend on" {
  (order, reason) = each((["a", "b", "c"], "free_view"), (["b", "a", "c"], "wall"))
  with_server(() => {
    add_running_story("storm", ["a"])
    add_running_story("flood", [])
    add_stories(["b", "c", "d"])
    for story in order { _ = guest("phone").reads(story) }
    for story in ["a", "c"] { change_story(story, `{"running_story":"flood"}`) }
    change_story("b", `{"running_story":"storm"}`)
    set_allowance(2)
    kill()
    start([])
    _ = guest("phone").signs_in_as("ann")
    expect member("ann").reads("d") == reason
    report = replay_march()
    expect report.json_at("replayed") == report.json_at("recorded")
  })
}

test "it keeps that order for the views that its row had no room for" {
  (order, used, reason) = each((["a", "b", "c"], 41, "free_view"), (["b", "a", "c"], 42, "wall"))
  with_server(() => {
    set_allowance(50)
    add_running_story("storm", ["a"])
    add_running_story("flood", [])
    add_stories(["b", "c", "d"])
    for number in 0..40 {
      add_stories(["s{number}"])
      expect guest("v").reads("s{number}") == "free_view"
    }

    for story in order { expect guest("v").reads(story) == "free_view" }
    for story in ["a", "c"] { change_story(story, `{"running_story":"flood"}`) }
    change_story("b", `{"running_story":"storm"}`)
    set_allowance(42)
    kill()
    start([])
    expect guest("v").signs_in_as("ann") == used and member("ann").reads("d") == reason
    report = replay_march()
    expect report.json_at("replayed") == report.json_at("recorded")
  })
}

test "views, a sign-in and a regrouping at the same time are replayed as they happened" {
  with_server(() => {
    set_allowance(1)
    add_running_story("storm", ["a", "b"])
    _ = guest("phone").reads("a")
    _ = simulate(only: [], () => tasks.map_index(4, i => match i {
      0 => guest("phone").signs_in_as("ann")
      1 => editor().patch("/stories/b", `{"running_story":null}`).status()
      2 => guest("phone").asks_for("b").status()
      else => member("ann").asks_for("b").status()
    }))

    report = replay_march()
    expect report.json_at("replayed") == report.json_at("recorded")
    expect ["free_view", "earlier_unlock", "wall"].sum(it => report.int_at("replayed.views.{it}"))
      == 3
  })
}

test "a gift goes to the first reader who would have needed it" {
  with_server(() => {
    add_stories(["a"])
    code = gift_of("a")
    _ = guest("ann").reads("a")
    _ = [guest("ann").follows(code, "a"), guest("bo").follows(code, "a")]
    report = replay_march(`"free_views":0`)
    expect report.int_at("replayed.views.gift") == 1 and walled(report) == 2
  })
}

test "a gift that was spent in another month stays spent" {
  // A later month comes first if the machine's clock is set back.
  away = each(-2 * day, 31 * day)
  with_server(() => {
    add_stories(["a"])
    set_allowance(0)
    move_clock(away)
    code = gift_of("a")
    expect guest("ann").follows(code, "a") == ("gift", "valid")
    move_clock(-1 * away)
    expect guest("bo").follows(code, "a") == ("wall", "already_spent")
    report = replay_march()
    expect report.json_at("replayed") == report.json_at("recorded") and walled(report) == 1
    expect replay_march(`"free_views":1`).int_at("replayed.views.free_view") == 1
  })
}

test "a gift that was spent this month is left for the next reader, if the first didn't need it" {
  with_server(() => {
    add_stories(["a", "b"])
    code = gift_of("b")
    _ = guest("ann").reads("a")
    expect guest("ann").follows(code, "b") == ("gift", "valid")
    expect guest("bo").follows(code, "b") == ("free_view", "already_spent")
    report =
      replay_march(`"stories":[{"name":"a","running_story":"x"},{"name":"b","running_story":"x"}]`)
    for reason in ["free_view", "earlier_unlock", "gift"] {
      expect report.int_at("replayed.views.{reason}") == 1
    }
  })
}

test "spending a gift doesn't change the replay of a month that's over" {
  with_server(() => {
    add_stories(["a"])
    change_story("a", `{"emergency":{"until":"2027-04-01T00:00:00Z"}}`)
    move_clock(29 * day)
    code = gift_of("a")
    expect guest("ann").follows(code, "a") == ("emergency", "valid")
    move_clock(2 * day)
    expect guest("bo").follows(code, "a") == ("gift", "valid")
    expect replay_march(`"emergencies":false`).int_at("replayed.views.gift") == 1
  })
}

test "a month with no visits has no readers, and a month has to be one" {
  with_server(() => {
    expect replay_march().int_at("readers") == 0
    expect editor().post("/replays", `{"month":"2027-13"}`).status() == 400
    expect editor().post("/replays", `{"month":"9999-12"}`).status() == 200
  })
}

test "a replay can do without gift links, emergencies or running stories" {
  with_server(() => {
    set_allowance(1)
    add_running_story("storm", ["a", "b"])
    add_stories(["gifted", "shelters"])
    change_story("shelters", `{"emergency":{}}`)
    for name in ["ann", "bo", "cy"] { _ = guest(name).reads("a") }
    _ = [guest("ann").reads("b"), guest("bo").reads("shelters")]
    _ = guest("cy").follows(gift_of("gifted"), "gifted")
    expect walled(replay_march()) == 0
    for (switch, reason) in [
      ("gift_links", "gift"),
      ("emergencies", "emergency"),
      ("running_stories", "earlier_unlock"),
    ] {
      report = replay_march("\"{switch}\":false")
      expect walled(report) == 1 and report.int_at("replayed.views.{reason}") == 0
    }
  })
}

test "a replay can meter, free or regroup a story" {
  with_server(() => {
    set_allowance(1)
    add_running_story("storm", ["a"])
    add_stories(["b", "c"])
    change_story("c", `{"emergency":{}}`)
    expect ["a", "b", "c"].map(story => guest("ann").reads(story))
      == ["free_view", "wall", "emergency"]
    for (stories, walls) in [
      (`{"name":"b","access":"free"}`, 0),
      (`{"name":"c","access":"metered"}`, 2),
      (`{"name":"b","running_story":"storm"}`, 0),
      (`{"name":"b","running_story":"storm"},{"name":"a","running_story":null}`, 1),
      (`{"name":"b","running_story":"new"},{"name":"a","running_story":"new"}`, 0),
      (`{"name":"b","running_story":"new"},{"name":"a","running_story":"other"}`, 1),
    ] {
      expect replay_march(`"stories":[` + stories + "]").int_at("replayed.views.wall") == walls
    }

    expect replay_march(`"stories":[{"name":"typo"}]`).status() == 404
    expect replay_march(`"stories":[{"name":"a"},{"name":"a"}]`).status() == 400
  })
}

test "a replay lists a story by any of its names, but only once, and a null access changes nothing" {
  with_server(() => {
    set_allowance(0)
    add_stories(["a"])
    change_story("a", `{"emergency":{}}`)
    expect guest("v").reads("a") == "emergency"
    change_story("a", `{"name":"b"}`)
    for (access, replayed) in [
      ("null", "1 emergency, 0 walled"),
      (`"metered"`, "1 wall, 1 walled"),
    ] {
      report = replay_march(`"stories":[{"name":"a","access":` + access + "}]")
      expect tally(report, "replayed") == replayed
    }

    refused = replay_march(`"stories":[{"name":"a"},{"name":"b"}]`)
    expect refused.status() == 400 and refused.text_at("error") == "story_listed_twice"
  })
}

test "a story that's listed as free stays free when emergencies are turned off" {
  with_server(() => {
    set_allowance(0)
    add_stories(["a", "b", "c"])
    for story in ["b", "c"] { change_story(story, `{"emergency":{}}`) }
    for story in ["a", "b", "c"] { _ = guest("ann").reads(story) }
    report =
      replay_march(`"emergencies":false,"stories":[{"name":"a","access":"free"},{"name":"b"}]`)
    expect report.int_at("replayed.views.emergency") == 1
    expect report.int_at("replayed.views.wall") == 2
  })
}

test "stories that are listed together stay together when running stories are turned off" {
  with_server(() => {
    set_allowance(1)
    add_running_story("storm", ["a", "b", "c"])
    _ = guest("ann").reads("a")
    change_story("b", `{"running_story":null}`)
    for story in ["b", "b", "c"] { _ = guest("ann").reads(story) }
    together = `[{"name":"a","running_story":"storm"},{"name":"b","running_story":"storm"}]`
    report = replay_march(`"running_stories":false,"stories":` + together)
    expect report.int_at("replayed.views.earlier_unlock") == 2
    expect report.int_at("replayed.views.wall") == 1
  })
}

test "an allowance that a replay leaves out stays as it was at each visit" {
  with_server(() => {
    add_stories(["a", "b", "c", "d"])
    set_allowance(1)
    set_policy("account_free_views", 3)
    for story in ["a", "b", "c", "d"] { _ = [guest("v").reads(story), member("ann").reads(story)] }
    set_allowance(2)
    set_policy("account_free_views", none)
    for (policy, by_visitor, by_account) in [
      ("", 1, 3),
      (`"free_views":0`, 0, 3),
      (`"account_free_views":0`, 1, 0),
      (`"account_free_views":1000`, 1, 4),
      (`"account_free_views":null`, 1, 1),
      (`"account_free_views":null,"free_views":4`, 4, 4),
    ] {
      expect replay_march(policy).int_at("replayed.views.free_view") == by_visitor + by_account
    }

    for views in ["-1", "1001"] {
      expect replay_march(`"account_free_views":` + views).status() == 400
    }
  })
}

test "a heavy visitor's later sign-ins are replayed in full, for each account" {
  with_server(() => {
    names = List.filled_by(120, number => "s{number}")
    add_stories(names.map(it => it[..]))
    set_allowance(120)
    set_policy("account_free_views", 0)
    for at, name in names {
      expect guest("v").reads(name) == "free_view"
      if at < 95 { continue }
      account = ["ann", "bo"][at % 2]
      expect member(account).reads(name) == "wall" and guest("v").signs_in_as(account) == at + 1
      expect [0, at - 1, at].all(it => member(account).reads(names[it]) == "earlier_unlock")
    }

    report = replay_march()
    expect report.json_at("replayed") == report.json_at("recorded")
  })
}
