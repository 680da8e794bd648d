import tasks
import server/scenarios { day, hour, move_clock }
import ./helpers { add_stories, guest, member, site, with_server }

with scenarios

test "a reader gets five stories a month, and can always go back to them" {
  with_server(() => {
    add_stories(["a", "b", "c", "d", "e", "f"])
    ann = guest("ann")
    expect ann.asks_for("a").body
      == `{"allowed":true,"reason":"free_view","meter":{"allowance":5,"used":1,"remaining":4,"resets_at":"2027-04-01T00:00:00.000Z"}}`
    for story in ["b", "c", "d", "e"] { expect ann.reads(story) == "free_view" }
    expect ann.asks_for("f").body.starts_with(`{"allowed":false,"reason":"wall",`)
    expect ann.reads("a") == "earlier_unlock" and ann.used() == 5
    expect member("ann").reads("f") == "free_view"

    move_clock(30 * day + 14 * hour)  // to the last hour of March
    expect ann.reads("f") == "wall"
    move_clock(hour)
    expect ann.used() == 0 and ann.reads("a") == "free_view"
  })
}

test "a view needs one reader and a known story" {
  with_server(() => {
    add_stories(["a"])
    expect site().post("/views", `{"story":"a"}`).status() == 400
    expect site().post("/views", `{"story":"a","visitor":"v","account":"ann"}`).status() == 400
    expect site().post("/views", `{"story":"a","visitor":""}`).status() == 400
    expect guest("v").asks_for("b").status() == 404 and guest("v").used() == 0
  })
}

test "tabs that open at once don't pay twice, or get past the allowance" {
  with_server(() => {
    add_stories(["a", "b", "c", "d", "e", "f"])
    for story in ["a", "b", "c", "d"] { _ = guest("ann").reads(story) }
    tabs = ["e", "f", "e", "f"]
    reasons = simulate(only: [], () => tasks.map_index(4, i => guest("ann").reads(tabs[i])))
    expect reasons.sorted() == ["earlier_unlock", "free_view", "wall", "wall"]
  })
}

test "whatever fails, an unlock that was reported is kept, and asking again costs no more" {
  with_server(() => {
    add_stories(["a"])
    first = simulate(() => guest("ann").asks_for("a"))
    again = guest("ann").reads("a")
    if first.end is :status(200) { expect again == "earlier_unlock" }
    expect guest("ann").used() == 1
  })
}
