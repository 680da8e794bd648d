import server/scenarios { anonymous, set_disk_fault, wait }
import ./helpers { add_stories, change_story, editor, guest, with_server }

with scenarios

fn health() -> Int { anonymous().get("/healthz").status() }

test "the health check fails while a full disk refuses views, and recovers by itself" {
  with_server(() => {
    add_stories(["shelters"])
    change_story("shelters", `{"emergency":{}}`)
    expect health() == 200
    set_disk_fault(:full)
    expect guest("v").asks_for("shelters").status() == 507
    wait(1s)
    expect health() == 503 and editor().get("/policy").status() == 200
    set_disk_fault(:ok)
    expect guest("v").reads("shelters") == "emergency"
    wait(60s)
    expect health() == 200
  })
}
