import json
import server/scenarios
import ./helpers { add_stories, editor, guest, member, site, with_server }

with scenarios

test "a name or an id has 1 to 500 bytes, isn't just a dot or two, and is compared exactly" {
  with_server(() => {
    add_stories(["news"])
    accepted: List<Text> = ["ann", "Ann", "ann ", "...", "é".repeat(250)]
    refused: List<Text> = ["", ".", "..", "é".repeat(250) + "x"]
    for name in accepted + refused {
      named = json.object().put("name", name).finish()
      for path in ["/stories", "/running-stories"] {
        expect editor().post(path, named).status() == if accepted.has(name) { 201 } else { 400 }
      }
    }

    for id in accepted {
      expect [guest(id), member(id)].all(it => it.reads("news") == "free_view")
    }

    for id in refused {
      expect [guest(id), member(id)].all(it => it.asks_for("news").status() == 400)
    }
  })
}

// Each ASCII character, and every text of up to four pieces that could mean something in a path.
fn awkward_names() -> List<Text> {
  var names = List<Text>(), longest: List<Text> = [""]
  for _ in 0..4 {
    longest = longest.flat_map(start => ["é", ".", "/", "\\", ";", "%2e"].map(it => start + it))
    names.extend(longest)
  }

  for byte in 0..128 { names.push("x{Char(u8(byte))}") }
  names
}

test "a new name or an account's id is accepted exactly when a path can lead to it" {
  set_time_limit(2m)
  with_server(() => {
    add_stories(["news"])
    for name in awkward_names() {
      (escaped, named) = (name.percent_encode(), json.object().put("name", name).finish())
      is_reachable = editor().get("/stories/{escaped}").text_at("error") == "unknown_story"
      statuses = [
        editor().post("/stories", named).status(),
        editor().patch("/stories/{escaped}", named).status(),
        editor().post("/running-stories", named).status(),
        editor().patch("/running-stories/{escaped}", named).status(),
        member(name).asks_for("news").status(),
        site()
          .post("/sign-ins", json.object().put("visitor", "v").put("account", name).finish())
          .status(),
        site().get("/meter?account={escaped}").status(),
        site().get("/accounts/{escaped}/subscription").status(),
      ]
      expected = if is_reachable { [201, 200, 201, 200, 200, 200, 200, 200] } else { [400; 8] }
      expect (name, statuses) == (name, expected)
    }
  })
}
