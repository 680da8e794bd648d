import server/scenarios { kill, start }
import ./helpers { add_stories, change_story, editor, guest, with_server }

with scenarios

test "a story survives a crash, and its name can't be used again" {
  with_server(() => {
    add_stories(["storm"])
    kill()
    start([])
    expect editor().post("/stories", `{"name":"storm"}`).status() == 409
  })
}

test "a renamed story stays unlocked, under both of its names" {
  with_server(() => {
    add_stories(["storm"])
    expect guest("ann").reads("storm") == "free_view"
    change_story("storm", `{"name":"hurricane"}`)
    for name in ["hurricane", "storm"] { expect guest("ann").reads(name) == "earlier_unlock" }
    expect editor().get("/stories/storm").text_at("name") == "hurricane"
  })
}

test "a story can take back an old name, and no other story can have it" {
  with_server(() => {
    add_stories(["storm", "budget"])
    change_story("storm", `{"name":"hurricane"}`)
    expect editor().post("/stories", `{"name":"storm"}`).status() == 409
    expect editor().patch("/stories/budget", `{"name":"storm"}`).status() == 409
    change_story("hurricane", `{"name":"storm"}`)
    expect editor().get("/stories/hurricane").text_at("name") == "storm"
  })
}

test "stories are listed in pages, and a name may be a path" {
  with_server(() => {
    add_stories(["a", "b", "world/2027/storm"])
    expect editor().get("/stories/world%2F2027%2Fstorm").status() == 200
    expect editor().get("/stories/world").status() == 404
    first = editor().get("/stories?limit=2")
    expect first.text_at("stories.0.name") == "world/2027/storm"
    last = editor().get("/stories?limit=2&from={first.text_at("next")}")
    expect last.text_at("stories.0.name") == "a" and last.json_at("next") == "null"
  })
}
