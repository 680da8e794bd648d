// These tests run the real server on a simulated network, disk and clock.
import server/scenarios { anonymous, kill, start }
import ./helpers { editor, tokens }

with scenarios

fn with_server(scene: fn()) { scenarios.run(main, settings: tokens, scene) }

test "a story survives a crash, and its name can't be used again" {
  with_server(() => {
    expect editor().post("/stories", `{"name":"storm"}`).status() == 201
    kill()
    start([])
    expect editor().post("/stories", `{"name":"storm"}`).status() == 409
  })
}

test "a stranger can't add a story" {
  with_server(() => {
    expect anonymous().post("/stories", `{"name":"storm"}`).status() == 401
  })
}
