import json
import random
import server/access_test { Customer }
import server/request_search
import server/scenarios { Reply, anonymous, kill, served_routes, start }
import ./helpers {
  Who, add_running_story, add_stories, change_story, editor, gift_of, guest, member, set_allowance,
  site, subscribe, with_server,
}
import ./model { Account, Article, Browser, Edit, FewViews, Group, Model, Person, Step }

with scenarios

fn is_for_site(path: Str) -> Bool {
  ["/views", "/meter", "/sign-ins"].has(path) or path.starts_with("/accounts/")
}

test "each route refuses strangers, and all tokens but those of its own kind" {
  with_server(() => {
    forger = anonymous().with_header("authorization", "Bearer [REDACTED]")
    for (method, path) in served_routes() {
      if path == "/healthz" { continue }
      (right, wrong) = if is_for_site(path) { (site(), editor()) } else { (editor(), site()) }
      for client in [anonymous(), copy forger, wrong] {
        expect client.call(method, path, "").status() == 401
      }

      expect right.call(method, path, "").status() != 401
    }
  })
}

fn who(person: Person) -> Who {
  match person {
    :anonymous(browser) => guest(browser.name)
    :signed_in(account) => member(account.name)
  }
}

// What the site knows: each story's latest name, and the newest gift link.
data Known { names: List<Text>, code: Text = "none yet" }

fn Known.make_edit(edit self, change: Edit) {
  match change {
    :rename(article) => {
      @names[Int(article)].add("x")
      change_story(article.name, json.object().put("name", @names[Int(article)]).finish())
    }
    :regroup(article, group) => {
      change_story(
        article.name,
        json.object().put("running_story", group.map(it => it.name)).finish(),
      )
    }
    :set_free(article, true) => change_story(article.name, `{"emergency":{}}`)
    :set_free(article, false) => change_story(article.name, `{"emergency":null}`)
    :set_subscriber(account, true) => subscribe(account.name)
    :set_subscriber(account, false) => {
      expect site().delete("/accounts/{account.name}/subscription").status() == 204
    }
    :set_allowance(views) => set_allowance(views)
  }
}

// Takes a step on the server, and compares the reply with a model that has already taken it.
fn Known.take_step(edit self, step: Step, expected: Model) {
  match step {
    :view(person, article) | :follow(person, article) => {
      code = if step is :follow(_, _) { some(@code[..]) } else { none }
      reply = who(person).asks_for(@names[Int(article)], code)
      expect some(reply.text_at("reason")) == expected.views.last().map(it => copy it.1)
      expect reply.int_at("meter.used") == expected.used(person)
    }
    :give(article) => @code = gift_of(article.name)
    :sign_in(browser, account) => {
      expect guest(browser.name).signs_in_as(account.name) == expected.used(:signed_in(account))
    }
    :change(change) => @make_edit(change)
    :crash => {
      kill()
      start([])
    }
  }
}

fn expect_tally(report: Reply, side: Str, expected: Model) {
  expect report.int_at("{side}.readers_walled") == expected.readers_walled()
  for reason in ["emergency", "subscription", "earlier_unlock", "gift", "free_view", "wall"] {
    expect report.int_at("{side}.views.{reason}") == expected.views.count(it => it.1 == reason)
  }
}

// Steps are weighted, since a world with many emergencies and subscribers seldom uses the meter.
fn random_step(edit rng: random.Rng) -> Step {
  (browser, account) = (Browser.all[rng.below(2)], Account.all[rng.below(2)])
  person: Person = if rng.below(2) == 0 { :anonymous(browser) } else { :signed_in(account) }
  article = Article.all[rng.below(5)]
  match rng.below(40) {
    0..=11 => :view(person, article)
    12..=19 => :follow(person, article)
    20..=22 => :give(article)
    23..=26 => :sign_in(browser, account)
    27..=32 => :change(:regroup(article, Group.all.get(rng.below(3))))
    33..=34 => :change(:set_free(article, rng.below(3) == 0))
    35..=36 => :change(:set_subscriber(account, rng.below(3) == 0))
    37 => :change(:set_allowance(rng.below(4)))
    38 => :change(:rename(article))
    else => :crash
  }
}

// Most stories start in a running story, so that regrouping has something to disturb.
fn random_steps(seed: Int) -> List<Step> {
  var rng = random.new(seed)
  grouped = Article.all.map(article => Step.change(:regroup(article, Group.all.get(rng.below(3)))))
  grouped + List.filled_by(50, _ => random_step(edit rng))
}

test "the server and its replays agree with a plain model" {
  set_time_limit(120s)
  seed = each(0..300)
  proposed = seed % 4
  with_server(() => {
    var known = Known { names: Article.all.map(it => "{it.name}") }
    for article in Article.all { add_stories([article.name]) }
    for group in Group.all { add_running_story(group.name, []) }
    set_allowance(2)
    var actual = Model {}, imagined = Model { allowance: proposed }
    for step in random_steps(seed) {
      actual.apply(step)
      if step is not :change(:set_allowance(_)) { imagined.apply(step) }
      known.take_step(step, actual)
    }

    unchanged = editor().post("/replays", `{"month":"2027-03"}`)
    for side in ["recorded", "replayed"] { expect_tally(unchanged, side, actual) }
    proposal = json.object().put("month", "2027-03").put("free_views", proposed).finish()
    expect_tally(editor().post("/replays", proposal), "replayed", imagined)
  })
}

// Uses each route once, which gives the search requests to vary.
fn set_up_newsroom(name: Str) -> Customer {
  set_allowance(1)
  add_running_story(name, ["{name}-1", "{name}-2"])
  expect editor()
      .patch("/running-stories/{name}", json.object().put("name", "{name}-live").finish())
      .status()
    == 200
  change_story("{name}-2", `{"running_story":null,"emergency":{"until":"2027-03-01T09:00:00Z"}}`)
  _ = [guest(name).reads("{name}-1"), guest(name).follows(gift_of("{name}-2"), "{name}-2").0]
  _ = guest(name).signs_in_as(name)
  expect editor().post("/replays", `{"month":"2027-03"}`).status() == 200
  Customer { people: [editor(), site()] }
}

test "no sequence of requests breaks a rule or gets a 500" (seed: request_search.Seed) {
  set_time_limit(5m)
  request_search.run(with_server, seed, set_up_newsroom)
}

test "a time at or past either end of the calendar is kept" {
  with_server(() => {
    add_stories(["a", "b"])
    (until, is_ahead) = each(
      ("9999-12-31T23:59:59Z", true),
      ("9999-12-31T23:59:59-23:00", true),
      ("0000-01-01T00:00:00Z", false),
      ("0000-01-01T00:00:00+23:00", false),
    )

    sent = json.object().put("until", until).finish()
    expect site().put("/accounts/ann/subscription", sent).status() == 200
    change_story("a", `{"emergency":` + sent + "}")
    kill()
    start([])
    expect editor().get("/stories").status() == 200
    expect member("ann").reads("a") == if is_ahead { "emergency" } else { "free_view" }
    expect member("ann").reads("b") == if is_ahead { "subscription" } else { "free_view" }
  })
}
