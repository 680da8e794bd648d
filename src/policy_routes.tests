import json
import server/scenarios { kill, start }
import ./helpers {
  add_stories, editor, guest, member, set_allowance, set_policy, site, with_server,
}

with scenarios

test "a new allowance applies to the month so far" {
  with_server(() => {
    add_stories(["a", "b", "c"])
    ann = guest("ann")
    expect ann.reads("a") == "free_view" and ann.reads("b") == "free_view"
    set_allowance(1)
    expect editor().get("/policy").int_at("free_views") == 1
    expect ann.reads("c") == "wall" and ann.reads("b") == "earlier_unlock"
    expect ann.asks_for("c").int_at("meter.remaining") == 0
    set_allowance(3)
    expect ann.reads("c") == "free_view"
  })
}

test "a policy that makes no sense is refused" {
  with_server(() => {
    for body in [`{"free_views":-1}`, `{"free_views":null}`, `{"views":1}`] {
      expect editor().patch("/policy", body).status() == 400
    }

    expect editor().get("/policy").int_at("free_views") == 5
  })
}

test "each number is accepted up to its limit, and changing one leaves the others" {
  with_server(() => {
    for (field, least, most) in [
      ("free_views", 0, 1000),
      ("account_free_views", 0, 1000),
      ("gifts_per_month", 0, 1000),
      ("gift_days", 1, 3650),
    ] {
      for (value, status) in [(least, 200), (most, 200), (least - 1, 400), (most + 1, 400)] {
        expect editor().patch("/policy", json.object().put(field, value).finish()).status()
          == status
      }
    }

    expect editor().get("/policy").body
      == `{"free_views":1000,"account_free_views":1000,"gifts_per_month":1000,"gift_days":3650}`
  })
}

test "accounts get the visitors' allowance while their own is null" {
  with_server(() => {
    expect editor().get("/policy").json_at("account_free_views") == "null"
    expect site().get("/meter?account=ann").int_at("allowance") == 5
    set_policy("account_free_views", 9)
    set_allowance(2)
    kill()
    start([])
    expect site().get("/meter?account=ann").int_at("allowance") == 9
    expect site().get("/meter?visitor=ann").int_at("allowance") == 2
    set_policy("account_free_views", none)
    expect site().get("/meter?account=ann").int_at("allowance") == 2
  })
}

test "accounts may get fewer views than visitors, and keep what they take on at a sign-in" {
  with_server(() => {
    add_stories(["a", "b"])
    set_policy("account_free_views", 0)
    expect member("ann").reads("a") == "wall" and guest("v").reads("a") == "free_view"
    expect site()
      .post("/sign-ins", `{"visitor":"v","account":"ann"}`).body
      .starts_with(`{"allowance":0,"used":1,"remaining":0,`)
    expect member("ann").reads("a") == "earlier_unlock" and member("ann").reads("b") == "wall"
  })
}
