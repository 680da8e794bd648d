import tasks
import server/scenarios {
  DiskFault, anonymous, hour, move_clock, served_routes, set_disk_fault, wait,
}
import ./helpers {
  add_running_story, add_stories, callers_of, change_story, editor, guest, set_allowance, site,
  subscribe, with_server,
}

with scenarios

fn health() -> Int { anonymous().get("/healthz").status() }

test "the health check fails while a full disk refuses views, and recovers by itself" {
  with_server(() => {
    add_stories(["shelters"])
    change_story("shelters", `{"emergency":{}}`)
    expect health() == 200
    set_disk_fault(:full)
    expect guest("v").asks_for("shelters").status() == 507
    wait(1s)
    expect health() == 503 and editor().get("/policy").status() == 200
    set_disk_fault(:ok)
    wait(1s)  // The store tries the disk again in its own time, as the 507's retry-after says.
    expect guest("v").reads("shelters") == "emergency"
    wait(59s)
    expect health() == 200
  })
}

test "the health check fails for 60 seconds after a failing disk refuses a view" {
  with_server(() => {
    add_stories(["a"])
    set_disk_fault(:error)
    expect guest("v").asks_for("a").status() == 503
    wait(1s)
    expect health() == 503
    expect editor().get("/policy").status() == 200
      and site().get("/meter?visitor=w").status() == 200
    set_disk_fault(:ok)
    wait(5s)
    expect guest("w").reads("a") == "free_view"
    wait(53s)
    expect health() == 503
    wait(2s)
    expect health() == 200
  })
}

// A request that would succeed, for each route that saves.
const writes: List<(Text, Text, Text)> = [
  ("POST", "/views", `{"visitor":"v","story":"a"}`),
  ("POST", "/sign-ins", `{"visitor":"v","account":"ann"}`),
  ("PUT", "/accounts/bo/subscription", `{"until":"2030-01-01T00:00:00Z"}`),
  ("DELETE", "/accounts/ann/subscription", ""),
  ("POST", "/accounts/ann/gifts", `{"story":"a"}`),
  ("POST", "/stories", `{"name":"b"}`),
  ("PATCH", "/stories/a", `{"name":"b"}`),
  ("POST", "/running-stories", `{"name":"flood"}`),
  ("PATCH", "/running-stories/storm", `{"name":"flood"}`),
  ("PATCH", "/policy", `{"free_views":1}`),
]

test "any write that's refused for want of room fails the health check for 60 seconds" {
  (method, path, body) = each(writes)
  with_server(() => {
    expect served_routes().count(it => it.0 != "GET" and it.1 != "/replays") == writes.size
    add_running_story("storm", ["a"])
    subscribe("ann")
    set_disk_fault(:full)
    expect callers_of(path).allowed.call(method, path, body).status() == 507
    for seconds in 1..=62 {
      wait(1s)
      if seconds != 60 {
        expect (seconds, health()) == (seconds, if seconds < 60 { 503 } else { 200 })
      }
    }
  })
}

// This names no status, so it holds however the store words a refusal.
test "however the disk fails, the health check fails just when a good write was lately refused" {
  (method, path, body) = each(writes)
  fault = each(DiskFault.full, :error, :error_after(1), :error_after(2), :slow(2s))
  with_server(() => {
    add_running_story("storm", ["a"])
    subscribe("ann")
    set_disk_fault(fault)

    // A store that already knows of the fault refuses in another way than at first.
    for is_view in [false, true, true, true] {
      reply = if is_view {
        guest("w").asks_for("a")
      } else {
        callers_of(path).allowed.call(method, path, body)
      }

      for pause in [1s, 57s] {
        wait(pause)
        expect health() == if reply.status() < 300 { 200 } else { 503 }
      }

      wait(3s)
      expect health() == 200
    }
  })
}

test "the 60 seconds run from the last refusal, whatever is saved since and however the clock is set" {
  shift = each(-1 * hour, hour)
  with_server(() => {
    add_stories(["a"])
    set_disk_fault(:full)
    for pause in [0s, 50s] {
      wait(pause)
      statuses =
        simulate(only: [], () => tasks.map_index(3, i => guest("v{i}").asks_for("a").status()))
      expect statuses == [507, 507, 507]
    }

    set_disk_fault(:ok)
    wait(50s)
    move_clock(shift)
    expect guest("v").reads("a") == "free_view" and health() == 503
    wait(11s)
    expect health() == 200
  })
}

test "no other refusal fails the health check" {
  with_server(() => {
    add_stories(["a"])
    set_allowance(0)
    statuses = [
      guest("v").asks_for("a").status(),
      guest("").asks_for("a").status(),
      anonymous().post("/views", "\{}").status(),
      site().post("/accounts/ann/gifts", `{"story":"a"}`).status(),
      guest("v").asks_for("b").status(),
      editor().post("/stories", `{"name":"a"}`).status(),
      guest("v").asks_for("a", "x".repeat(70_000)).status(),
    ]
    expect statuses == [200, 400, 401, 403, 404, 409, 413]
    wait(1s)
    expect health() == 200
  })
}
