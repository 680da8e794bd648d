import tasks
import server/scenarios { day, hour, kill, move_clock, start }
import ./helpers {
  add_running_story, add_stories, change_story, expect_no_change, gift_of, guest, member,
  replay_march, set_allowance, site, with_server,
}

with scenarios

test "a reader gets five stories a month, and can always go back to them" {
  with_server(() => {
    add_stories(["a", "b", "c", "d", "e", "f"])
    ann = guest("ann")
    expect ann.asks_for("a").body
      == `{"allowed":true,"reason":"free_view","meter":{"allowance":5,"used":1,"remaining":4,"resets_at":"2027-04-01T00:00:00.000Z"}}`
    for story in ["b", "c", "d", "e"] { expect ann.reads(story) == "free_view" }
    expect ann.asks_for("f").body.starts_with(`{"allowed":false,"reason":"wall",`)
    expect ann.reads("a") == "earlier_unlock" and ann.used() == 5
    expect member("ann").reads("f") == "free_view"

    move_clock(30 * day + 14 * hour)  // to the last hour of March
    expect ann.reads("f") == "wall"
    move_clock(hour)
    expect ann.used() == 0 and ann.reads("a") == "free_view"
  })
}

test "a view needs one reader and a known story" {
  with_server(() => {
    add_stories(["a"])
    expect site().post("/views", `{"story":"a"}`).status() == 400
    expect site().post("/views", `{"story":"a","visitor":"v","account":"ann"}`).status() == 400
    expect site().post("/views", `{"story":"a","visitor":""}`).status() == 400
    expect guest("v").asks_for("b").status() == 404 and guest("v").used() == 0
  })
}

test "tabs that open at once don't pay twice, or get past the allowance" {
  with_server(() => {
    add_stories(["a", "b", "c", "d", "e", "f"])
    for story in ["a", "b", "c", "d"] { _ = guest("ann").reads(story) }
    tabs = ["e", "f", "e", "f"]
    reasons = simulate(only: [], () => tasks.map_index(4, i => guest("ann").reads(tabs[i])))
    expect reasons.sorted() == ["earlier_unlock", "free_view", "wall", "wall"]
  })
}

test "whatever fails, an unlock that was reported is kept, and asking again costs no more" {
  with_server(() => {
    add_stories(["a"])
    first = simulate(() => guest("ann").asks_for("a"))
    again = guest("ann").reads("a")
    if first.end is :status(200) { expect again == "earlier_unlock" }
    expect guest("ann").used() == 1
  })
}

test "signing in keeps every unlock, and counts each story once however often it's done" {
  with_server(() => {
    add_stories(["a", "b", "c", "d", "gifted"])
    set_allowance(2)
    (phone, ann) = (guest("phone"), member("ann"))
    _ = [phone.reads("a"), phone.reads("b"), ann.reads("b"), ann.reads("c")]
    _ = phone.follows(gift_of("gifted"), "gifted")
    for _ in 0..2 { expect phone.signs_in_as("ann") == 3 }
    for story in ["a", "b", "c", "gifted"] { expect ann.reads(story) == "earlier_unlock" }
    expect ann.reads("d") == "wall" and ann.asks_for("d").int_at("meter.remaining") == 0
  })
}

test "a running story is counted once, even if it's split up before the sign-in" {
  with_server(() => {
    add_running_story("storm", ["warning", "landfall"])
    _ = [guest("phone").reads("warning"), member("ann").reads("landfall")]
    if each(true, false) {
      for story in ["warning", "landfall"] { change_story(story, `{"running_story":null}`) }
    }

    expect guest("phone").signs_in_as("ann") == 1
    expect member("ann").reads("warning") == "earlier_unlock"
  })
}

test "a running story isn't counted again for an account whose story was moved into it" {
  with_server(() => {
    set_allowance(2)
    add_stories(["tremor", "budget"])
    add_running_story("earthquake", ["rescue"])
    _ = member("ann").reads("tremor")
    change_story("tremor", `{"running_story":"earthquake"}`)
    _ = guest("phone").reads("rescue")
    change_story("rescue", `{"running_story":null}`)
    expect guest("phone").signs_in_as("ann") == 1
    expect member("ann").reads("budget") == "free_view"
  })
}

test "a merge doesn't know of a running story that a story only passed through" {
  with_server(() => {
    add_stories(["tremor"])
    add_running_story("earthquake", ["rescue"])
    _ = member("ann").reads("tremor")
    change_story("tremor", `{"running_story":"earthquake"}`)
    _ = guest("phone").reads("rescue")
    for story in ["tremor", "rescue"] { change_story(story, `{"running_story":null}`) }
    expect guest("phone").signs_in_as("ann") == 2
  })
}

test "a view of a running story that's new to the account stays counted, even once it's split up" {
  with_server(() => {
    add_running_story("storm", ["warning", "landfall"])
    add_running_story("election", ["polls"])
    _ = [guest("phone").reads("warning"), guest("phone").reads("landfall")]
    _ = member("ann").reads("polls")
    if each(true, false) { change_story("warning", `{"running_story":null}`) }
    expect guest("phone").signs_in_as("ann") == 2
    expect guest("new-browser").signs_in_as("ann") == 2
  })
}

test "a visitor's view isn't counted for a story that was a gift, and a gift refunds no view" {
  with_server(() => {
    add_stories(["a"])
    _ = [guest("phone").reads("a"), member("ann").follows(gift_of("a"), "a").0]
    expect guest("phone").signs_in_as("ann") == 0
    _ = [member("bo").reads("a"), guest("laptop").follows(gift_of("a"), "a").0]
    expect guest("laptop").signs_in_as("bo") == 1
  })
}

test "a browser that signs out has just the history that it had before" {
  with_server(() => {
    add_stories(["a", "b"])
    set_allowance(1)
    _ = [guest("phone").reads("a"), member("ann").reads("b")]
    expect guest("phone").signs_in_as("ann") == 2
    expect guest("phone").reads("a") == "earlier_unlock" and guest("phone").reads("b") == "wall"
  })
}

test "last month's views aren't merged" {
  with_server(() => {
    add_stories(["a"])
    _ = guest("phone").reads("a")
    move_clock(31 * day)
    expect guest("phone").signs_in_as("ann") == 0
  })
}

test "two browsers sign in while the account reads, and nothing is lost or counted twice" {
  with_server(() => {
    add_stories(["a", "b", "c"])
    for story in ["a", "b"] { _ = guest("phone").reads(story) }
    for story in ["b", "c"] { _ = guest("laptop").reads(story) }
    _ = simulate(only: [], () => tasks.map_index(3, i => match i {
      0 => guest("phone").signs_in_as("ann")
      1 => guest("laptop").signs_in_as("ann")
      else => member("ann").asks_for("b").int_at("meter.used")
    }))

    expect member("ann").used() == 3
  })
}

test "a view that's repeated under its idempotency key after a kill is only counted once" {
  with_server(() => {
    add_stories(["a"])
    (keyed, body) = (site().with_header("idempotency-key", "k"), `{"visitor":"v","story":"a"}`)
    first = keyed.post("/views", body)
    expect first.text_at("reason") == "free_view"
    kill()
    start([])
    again = keyed.post("/views", body)
    expect again.status() == 200 and again.body == first.body
    expect guest("v").reads("a") == "earlier_unlock"
    expect_no_change(replay_march(), 1, "1 earlier_unlock, 1 free_view, 0 walled")
  })
}

test "a meter needs one reader" {
  with_server(() => {
    refused = site().get(each("/meter", "/meter?visitor=v&account=ann"))
    expect refused.status() == 400 and refused.text_at("error") == "one_reader"
  })
}
