import server/scenarios { hour, kill, move_clock, start }
import ./helpers { add_stories, change_story, editor, guest, set_allowance, with_server }

with scenarios

test "a story survives a crash, and its name can't be used again" {
  with_server(() => {
    add_stories(["storm"])
    kill()
    start([])
    expect editor().post("/stories", `{"name":"storm"}`).status() == 409
  })
}

test "a renamed story stays unlocked, under both of its names" {
  with_server(() => {
    add_stories(["storm"])
    expect guest("ann").reads("storm") == "free_view"
    change_story("storm", `{"name":"hurricane"}`)
    for name in ["hurricane", "storm"] { expect guest("ann").reads(name) == "earlier_unlock" }
    expect editor().get("/stories/storm").text_at("name") == "hurricane"
  })
}

test "a story can take back an old name, and no other story can have it" {
  with_server(() => {
    add_stories(["storm", "budget"])
    change_story("storm", `{"name":"hurricane"}`)
    expect editor().post("/stories", `{"name":"storm"}`).status() == 409
    expect editor().patch("/stories/budget", `{"name":"storm"}`).status() == 409
    change_story("hurricane", `{"name":"storm"}`)
    expect editor().get("/stories/hurricane").text_at("name") == "storm"
  })
}

test "stories are listed in pages, and a name may be a path" {
  with_server(() => {
    add_stories(["a", "b", "world/2027/storm"])
    expect editor().get("/stories/world%2F2027%2Fstorm").status() == 200
    expect editor().get("/stories/world").status() == 404
    first = editor().get("/stories?limit=2")
    expect first.text_at("stories.0.name") == "world/2027/storm"
    last = editor().get("/stories?limit=2&from={first.text_at("next")}")
    expect last.text_at("stories.0.name") == "a" and last.json_at("next") == "null"
  })
}

test "a story costs nothing during an emergency, and is metered once an editor ends that" {
  with_server(() => {
    expect editor().post("/stories", `{"name":"shelters","emergency":{}}`).body
      == `{"name":"shelters","emergency":{"until":null},"running_story":null,"audience":"everyone"}`
    change_story("shelters", `{"name":"open-shelters"}`)
    expect guest("ann").reads("shelters") == "emergency" and guest("ann").used() == 0
    change_story("shelters", `{"emergency":null}`)
    expect guest("ann").reads("shelters") == "free_view"
  })
}

test "an emergency gets a reader past the wall until its set time" {
  with_server(() => {
    add_stories(["shelters"])
    set_allowance(0)
    change_story("shelters", `{"emergency":{"until":"2027-03-01T10:00:00Z"}}`)
    expect guest("ann").reads("shelters") == "emergency"
    move_clock(hour)
    expect guest("ann").reads("shelters") == "wall"
  })
}

test "a story can't be given a name that would leave editors unable to change it" {
  with_server(() => {
    add_stories(["storm"])
    named =
      json.object().put("name", each("./shelters", "world/../shelters", "shelters\n")).finish()
    expect editor().post("/stories", named).status() == 400
    expect editor().patch("/stories/storm", named).status() == 400
  })
}

test "a story's audience is shown with it, and stays until it's changed" {
  with_server(() => {
    added = editor().post("/stories", `{"name":"probe","audience":"subscribers"}`)
    expect added.text_at("audience") == "subscribers"
    change_story("probe", `{"name":"inquiry","emergency":null}`)
    kill()
    start([])
    expect editor().get("/stories/probe").text_at("audience") == "subscribers"
    changed = editor().patch("/stories/probe", `{"audience":"accounts"}`)
    expect changed.text_at("audience") == "accounts"
    expect editor().get("/stories").text_at("stories.0.audience") == "accounts"
  })
}

test "an audience that's unknown or null is refused" {
  with_server(() => {
    add_stories(["probe"])
    for value in [
      "null",
      `"staff"`,
      `"Accounts"`,
      `""`,
      "1",
      "false",
      `["accounts"]`,
      `{"accounts":[]}`,
      `{"accounts":null}`,
    ] {
      body = `{"name":"inquiry","audience":` + value + "}"
      expect editor().post("/stories", body).status() == 400
      expect editor().patch("/stories/probe", body).status() == 400
    }

    expect editor().get("/stories/inquiry").status() == 404
  })
}
