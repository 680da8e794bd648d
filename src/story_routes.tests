import server/scenarios { kill, start }
import ./helpers { add_stories, editor, with_server }

with scenarios

test "a story survives a crash, and its name can't be used again" {
  with_server(() => {
    add_stories(["storm"])
    kill()
    start([])
    expect editor().post("/stories", `{"name":"storm"}`).status() == 409
  })
}
