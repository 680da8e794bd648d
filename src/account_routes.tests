import server/scenarios { hour, move_clock }
import ./helpers {
  add_stories, guest, member, site, subscribe, subscribe_for_first_hour, with_server,
}

with scenarios

test "a subscriber spends no free views until the subscription runs out" {
  with_server(() => {
    add_stories(["a", "b"])
    ann = member("ann")
    expect ann.reads("a") == "free_view"
    subscribe_for_first_hour("ann")
    expect ann.reads("a") == "subscription" and ann.reads("b") == "subscription" and ann.used() == 1
    move_clock(hour)
    expect site().get("/accounts/ann/subscription").json_at("is_active") == "false"
    expect ann.reads("a") == "earlier_unlock" and ann.reads("b") == "free_view"
  })
}

test "a subscription is only its account's, and can be ended at once" {
  with_server(() => {
    add_stories(["a"])
    subscribe("ann")
    expect guest("ann").reads("a") == "free_view" and member("bo").reads("a") == "free_view"
    expect site().delete("/accounts/ann/subscription").status() == 204
    expect site().get("/accounts/ann/subscription").body == `{"is_active":false,"until":null}`
    expect member("ann").reads("a") == "free_view"
  })
}
