import server/scenarios
import ./helpers { add_running_story, add_stories, change_story, editor, guest, with_server }

with scenarios

test "one free view opens a running story, including what's added later" {
  with_server(() => {
    add_running_story("election", ["polls", "results"])
    ann = guest("ann")
    expect ann.reads("polls") == "free_view" and ann.reads("results") == "earlier_unlock"
    added = editor().post("/stories", `{"name":"recount","running_story":"election"}`)
    expect added.text_at("running_story") == "election"
    expect ann.reads("recount") == "earlier_unlock" and ann.used() == 1
  })
}

test "a story that was read stays unlocked when it leaves its running story, and so does that" {
  with_server(() => {
    add_running_story("election", ["polls", "results", "recount", "markets"])
    ann = guest("ann")
    _ = [ann.reads("polls"), ann.reads("results")]
    for story in ["polls", "results", "markets"] { change_story(story, `{"running_story":null}`) }
    for story in ["polls", "results", "recount"] { expect ann.reads(story) == "earlier_unlock" }
    expect ann.reads("markets") == "free_view"
  })
}

test "an unlocked story opens the running story that it joins" {
  with_server(() => {
    add_stories(["tremor"])
    expect guest("ann").reads("tremor") == "free_view"
    add_running_story("earthquake", ["rescue"])
    change_story("tremor", `{"running_story":"earthquake"}`)
    expect guest("ann").reads("rescue") == "earlier_unlock"
  })
}

test "a renamed running story stays unlocked" {
  with_server(() => {
    add_running_story("storm", ["warning", "landfall"])
    expect guest("ann").reads("warning") == "free_view"
    change_story("warning", `{"running_story":null}`)
    expect editor().patch("/running-stories/storm", `{"name":"hurricane"}`).status() == 200
    expect guest("ann").reads("landfall") == "earlier_unlock"
    expect editor().get("/stories/landfall").text_at("running_story") == "hurricane"
    expect editor().get("/running-stories").json_at("running_stories") == `[{"name":"hurricane"}]`
    expect editor().post("/running-stories", `{"name":"storm"}`).status() == 409
  })
}

test "a running story answers to each name that it has had, and no other can take one" {
  with_server(() => {
    for name in ["storm", "budget"] { add_running_story(name, []) }
    add_stories(["a"])
    expect editor().patch("/running-stories/storm", `{"name":"hurricane"}`).status() == 200
    for name in [`"storm"`, `"hurricane"`] {
      grouped = editor().patch("/stories/a", `{"running_story":` + name + "}")
      expect grouped.text_at("running_story") == "hurricane"
      expect editor().patch("/running-stories/budget", `{"name":` + name + "}").status() == 409
    }
  })
}

test "a change that names an unknown running story does nothing" {
  with_server(() => {
    add_stories(["a"])
    refused = editor().patch("/stories/a", `{"name":"b","running_story":"typo"}`)
    expect refused.status() == 404 and refused.text_at("error") == "unknown_running_story"
    expect editor().get("/stories/b").status() == 404
  })
}

test "running stories are listed newest first, in pages of 1 to 200" {
  with_server(() => {
    for name in ["storm", "budget", "election"] { add_running_story(name, []) }
    expect editor().patch("/running-stories/storm", `{"name":"hurricane"}`).status() == 200
    first = editor().get("/running-stories?limit=2")
    expect first.json_at("running_stories") == `[{"name":"election"},{"name":"budget"}]`
    expect editor().get("/running-stories?limit=2&from={first.text_at("next")}").body
      == `{"running_stories":[{"name":"hurricane"}],"next":null}`
    expect [1, 200, 0, 201].map(limit => editor().get("/running-stories?limit={limit}").status())
      == [200, 200, 400, 400]
  })
}
