import json { Json }
import random
import time
import server/access_test { Customer }
import server/request_search
import server/scenarios {
  Reply, TestClient, anonymous, day, kill, move_clock, served_routes, start,
}
import server/two_worlds
import ./helpers {
  Who, add_running_story, add_stories, callers_of, change_story, editor, gift_of, guest, member,
  replay_march, set_allowance, set_audience, set_policy, site, with_server,
}
import ./model {
  Account, Article, Audience, Browser, Day, Edit, FewViews, Group, Listed, Model, Month, Person,
  Step, Trial, far_off,
}

with scenarios

test "each route refuses strangers, and all tokens but those of its own kind" {
  with_server(() => {
    forger = anonymous().with_header("authorization", "Bearer [REDACTED]")
    for (method, path) in served_routes() {
      if path == "/healthz" { continue }
      callers = callers_of(path)
      for client in [anonymous(), copy forger, callers.other] {
        expect client.call(method, path, "").status() == 401
      }

      expect callers.allowed.call(method, path, "").status() != 401
    }
  })
}

test "editors and strangers can't tell who read a story" {
  (one, other) = each(
    (member("ann"), guest("phone")),
    (member("ann"), member("bo")),
    (guest("laptop"), guest("phone")),
  )

  two_worlds.run(with_server, worlds => {
    add_stories(["a"])

    // A replay can give accounts their own allowance, so editors can tell one from a visitor.
    var outsiders: List<TestClient> = [anonymous()]
    if one.field == other.field { outsiders.push(editor()) }
    _ = worlds.secretly_either(
      owner: site(),
      outsiders,
      () => one.asks_for("a"),
      () => other.asks_for("a"),
    )

    _ = one.used()  // The site can tell.
    expect replay_march(`"free_views":0`).int_at("readers") == 1
    expect replay_march(`"only":["a"]`).int_at("readers") == 1
  })
}

fn who(person: Person) -> Who {
  match person {
    :anonymous(browser) => guest(browser.name)
    :signed_in(account) => member(account.name)
  }
}

// What the site knows: each story's latest name, and the code of its newest gift link.
data Known { names: List<Text>, codes: List<Text> = List.filled(5, "none yet") }

fn lasting_until(last: Day) -> Text {
  march = time.parse("2027-03-01T00:00:00Z") else panic("that's a valid time")
  json.object().put("until", march + day * last).finish()
}

fn Known.make_edit(edit self, change: Edit) {
  match change {
    :rename(article) => {
      @names[Int(article)].add("x")
      change_story(article.name, json.object().put("name", @names[Int(article)]).finish())
    }
    :regroup(article, group) => {
      change_story(
        article.name,
        json.object().put("running_story", group.map(it => it.name)).finish(),
      )
    }
    :set_free(article, some(until)) => {
      emergency = if until == far_off { "\{}" } else { lasting_until(until) }
      change_story(article.name, `{"emergency":` + emergency + "}")
    }
    :set_free(article, none) => change_story(article.name, `{"emergency":null}`)
    :set_audience(article, audience) => set_audience(article.name, audience.name)
    :set_subscriber(account, some(until)) => {
      expect site().put("/accounts/{account.name}/subscription", lasting_until(until)).status()
        == 200
    }
    :set_subscriber(account, none) => {
      expect site().delete("/accounts/{account.name}/subscription").status() == 204
    }
    :set_allowance(views) => set_allowance(views)
    :set_account_allowance(views) => set_policy("account_free_views", views)
    :set_gift_days(days) => set_policy("gift_days", days)
  }
}

// Takes a step on the server, and compares the reply with a model that has already taken it.
fn Known.take_step(edit self, step: Step, expected: Model) {
  match step {
    :view(person, article, link_for) => {
      code = link_for.map(it => copy @codes[Int(it)])
      reply = who(person).asks_for(@names[Int(article)], code)
      viewed = expected.views.last() else panic("the model has taken this step")
      expect reply.text_at("reason") == viewed.reason
      expect reply.json_at("allowed") == "{viewed.was_let_in()}"
      if viewed.link is some(status) { expect reply.text_at("gift") == status }
      expect reply.int_at("meter.used") == expected.used(person)
      expect reply.int_at("meter.allowance") == expected.allowance_of(person)
    }
    :give(article) => @codes[Int(article)] = gift_of(article.name)
    :sign_in(browser, account) => {
      expect guest(browser.name).signs_in_as(account.name) == expected.used(:signed_in(account))
    }
    :change(change) => @make_edit(change)
    :pass_days(days) => move_clock(days * day)
    :crash => {
      kill()
      start([])
    }
  }
}

const reasons = ["emergency", "subscription", "earlier_unlock", "gift", "free_view", "wall"]
const audience_reasons = ["accounts_only", "subscribers_only"]

fn expect_tally(report: Reply, side: Str, month: Month, expected: Model) {
  expect report.int_at("{side}.readers_walled") == expected.walled(month).size
  for reason in reasons[..] + audience_reasons {
    expect report.int_at("{side}.views.{reason}")
      == expected.views.count(it => it.month == month and it.reason == reason)
  }
}

fn expect_report(report: Reply, month: Month, actual: Model, imagined: Model) {
  expect_tally(report, "recorded", month, actual)
  expect_tally(report, "replayed", month, imagined)
  (were, would_be) = (actual.walled(month), imagined.walled(month))
  expect report.int_at("readers") == actual.readers(month, _ => true).size
  expect report.int_at("newly_walled") == would_be.count(it => not were.has(it))
  expect report.int_at("no_longer_walled") == were.count(it => not would_be.has(it))
}

data ListedJson is Json { name: Text, access: Text?, running_story: Text??, audience: Text? }

fn ask_for_replay(month: Month, trial: Trial, only: List<Text>? = none) -> Reply {
  stories = trial.listed.map(listed => ListedJson {
    name: listed.article.name,
    access: listed.is_free.map(is_free => if is_free { "free" } else { "metered" }),
    running_story: listed.group.map(group => group.map(it => "{it.name}")),
    audience: listed.audience.map(it => "{it.name}"),
  })

  var body = json.object()
    .put("month", month.text)
    .put("free_views", trial.allowance)
    .put("gift_links", trial.has_links)
    .put("emergencies", trial.has_emergencies)
    .put("running_stories", trial.has_groups)
    .put("audiences", trial.has_audiences)
    .put("stories", stories)
    .put("only", only)
  if trial.account_allowance is some(views) { body = body.put("account_free_views", views) }
  editor().post("/replays", body.finish())
}

const real_groups = [Group.red, :blue]

fn random_trial(edit rng: random.Rng) -> Trial {
  var trial = Trial {
    has_links: rng.chance(0.7),
    has_emergencies: rng.chance(0.6),
    has_groups: rng.chance(0.6),
  }

  if rng.chance(0.5) { trial.allowance = rng.below(4) }
  for article in rng.sample(Article.all, rng.below(5)) {
    var listed = Listed { article, is_free: none, group: none }
    if rng.chance(0.5) { listed.is_free = rng.chance(0.5) }
    if rng.chance(0.7) { listed.group = some(Group.all.get(rng.below(5))) }
    trial.listed.push(listed)
  }

  trial
}

fn random_end(edit rng: random.Rng, today: Day) -> Day? {
  match rng.below(6) {
    0 => far_off
    1..=3 => today + rng.between(0, 3)
    else => none
  }
}

// Steps are weighted, since a world with many emergencies and subscribers seldom uses the meter.
fn random_step(edit rng: random.Rng, today: Day) -> Step {
  (browser, account) = (Browser.all[rng.below(2)], Account.all[rng.below(2)])
  person: Person = if rng.below(2) == 0 { :anonymous(browser) } else { :signed_in(account) }
  article = Article.all[rng.below(5)]
  match rng.below(45) {
    0..=11 => :view(person, article, none)
    12..=18 => :view(person, article, article)
    19 => :view(person, article, Article.all[rng.below(5)])
    20..=22 => :give(article)
    23..=26 => :sign_in(browser, account)
    27..=32 => :change(:regroup(article, real_groups.get(rng.below(3))))
    33..=34 => :change(:set_free(article, random_end(edit rng, today)))
    35..=36 => :change(:set_subscriber(account, random_end(edit rng, today)))
    37 => :change(:set_allowance(rng.below(4)))
    38 => :change(:set_gift_days([1, 2, 3, 40][rng.below(4)]))
    39 => :change(:rename(article))
    40..=43 => :pass_days(rng.between(-1, 3))  // A machine's clock can be set back.
    else => :crash
  }
}

// In breaking news, stories are freed, metered again and regrouped between most views.
fn breaking_news_step(edit rng: random.Rng, today: Day) -> Step {
  article = Article.all[rng.below(5)]
  match rng.below(10) {
    0 => :change(:set_free(article, far_off))
    1 => :change(:set_free(article, none))
    2..=3 => :change(:regroup(article, real_groups.get(rng.below(3))))
    4..=5 => :view(:anonymous(:phone), article, none)
    6..=7 => :view(:signed_in(:ann), article, none)
    else => if rng.chance(0.2) { :sign_in(:phone, :ann) } else { random_step(edit rng, today) }
  }
}

// Most stories start in a running story, so that regrouping has something to disturb. The clock
// starts late in March, so that April often begins partway through.
fn random_steps(edit rng: random.Rng, is_breaking: Bool = false) -> List<Step> {
  var steps =
    Article.all.map(article => Step.change(:regroup(article, real_groups.get(rng.below(3)))))
  var today = rng.between(20, 30)
  steps.push(:pass_days(today))
  for _ in 0..70 {
    step = if is_breaking {
      breaking_news_step(edit rng, today)
    } else {
      random_step(edit rng, today)
    }

    if step is :pass_days(days) { today += days }
    steps.push(step)
  }

  steps
}

// The same steps, with editors changing what each tier gets in between, and some readers coming
// back with a new link once any emergency is over.
fn with_tier_changes(edit rng: random.Rng, steps: [Step]) -> List<Step> {
  var mixed = List<Step>()
  for step in steps {
    if rng.chance(0.05) {
      mixed.push(:change(:set_account_allowance(FewViews.of(rng.below(6)))))
    }

    if rng.chance(0.25) {
      mixed.push(:change(:set_audience(Article.all[rng.below(5)], Audience.all[rng.below(3)])))
    }

    mixed.push(step)
    if step is :view(person, article, _) and rng.chance(0.05) {
      mixed += [:change(:set_free(article, none)), :give(article), :view(person, article, article)]
    }
  }

  mixed
}

fn random_tier_trial(edit rng: random.Rng) -> Trial {
  var trial = random_trial(edit rng)
  if rng.chance(0.6) { trial.account_allowance = some(FewViews.of(rng.below(7))) }
  trial.has_audiences = rng.chance(0.6)
  for edit listed in trial.listed { listed.audience = Audience.all.get(rng.below(5)) }
  trial
}

const seeds = 300

fn compare_with_model(seed: Int, is_breaking: Bool, has_tiers: Bool = false) {
  var rng = random.new(seed), picker = random.new(seeds + seed)
  var steps = random_steps(edit rng, is_breaking)
  if has_tiers { steps = with_tier_changes(edit rng, steps) }
  with_server(() => {
    var known = Known { names: Article.all.map(it => "{it.name}") }
    for article in Article.all { add_stories([article.name]) }
    for group in real_groups { add_running_story(group.name, []) }
    set_allowance(2)
    set_policy("gifts_per_month", 100)
    var actual = Model {}
    for step in steps {
      actual.apply(step)
      known.take_step(step, actual)
    }

    for month in Month.all {
      var trials: List<Trial> = [
        Trial {},
        Trial { allowance: seed % 4 },
        random_trial(edit rng),
        random_trial(edit rng),
      ]
      if has_tiers {
        trials += [random_tier_trial(edit rng), random_tier_trial(edit rng)]
      }

      for trial in trials {
        imagined = if trial == (Trial {}) { actual } else { model.replay(steps, month, trial) }
        whole = ask_for_replay(month, trial)
        expect_report(whole, month, actual, imagined)
        expect ask_for_replay(month, trial, only: known.names).body == whole.body

        only = List.filled_by(1 + picker.below(4), _ => Article.all[picker.below(5)])
        narrowed = ask_for_replay(month, trial, only: only.map(it => "{it.name}"))
        expect_report(narrowed, month, actual.narrowed_to(only), imagined.narrowed_to(only))
      }
    }
  })
}

test "the server and its replays agree with a plain model" {
  set_time_limit(5m)
  compare_with_model(each(0..seeds), is_breaking: false)
}

test "they agree with it in breaking news too" {
  set_time_limit(5m)
  compare_with_model(each(0..seeds), is_breaking: true)
}

test "they agree with it while editors change what each tier gets" {
  set_time_limit(5m)
  compare_with_model(each(0..seeds), is_breaking: each(false, true), has_tiers: true)
}

test "the random steps often meet each reason, each kind of link, and each thing running out" {
  var met = Map<Text, Int>()
  for seed in 0..seeds {
    var world = Model {}, rng = random.new(seed)
    for step in random_steps(edit rng) {
      world.apply(step)
      :view(person, article, _) = step else continue
      viewed = world.views.last() else panic("the model has taken this step")
      met.increment("{viewed.reason} in {viewed.month}")
      if viewed.link is some(status) { met.increment("{status} link") }
      if world.was_spent_in_another_month(article) and viewed.link == "already_spent" {
        met.increment("last month's link")
      }

      if world.free_until[Int(article)] is some(end) and end <= world.today {
        met.increment("emergency over")
      }

      if person is :signed_in(account)
          and world.paid_until[Int(account)] is some(end)
          and end <= world.today {
        met.increment("subscription over")
      }
    }
  }

  expect met.size == 2 * reasons.size + 5 + 3
  for _, times in met { expect times >= 20 }
}

test "the steps with tier changes often meet each way that a reader outside the audience can fare" {
  var met = Map<(Text, Bool, Bool), Int>()
  for seed in 0..seeds {
    for is_breaking in [false, true] {
      var world = Model {}, rng = random.new(seed)
      steps = random_steps(edit rng, is_breaking)
      for step in with_tier_changes(edit rng, steps) {
        before = world
        world.apply(step)
        :view(person, article, _) = step else continue
        if before.is_in_audience(person, article) { continue }
        viewed = world.views.last() else panic("the model has taken this step")
        met.increment(
          (viewed.reason, before.is_unlocked(person, article), before.has_read(person, article))
        )
      }
    }
  }

  // An emergency fits all four pairs, and an earlier unlock one. A gift or a refusal fits the rest.
  expect met.size == 4 + 1 + 3 * 3
  expect met.filter((_, times) => times < 10).keys() == []
}

// Uses each route once, which gives the search requests to vary.
fn set_up_newsroom(name: Str) -> Customer {
  set_allowance(1)
  add_running_story(name, ["{name}-1", "{name}-2"])
  expect editor()
      .patch("/running-stories/{name}", json.object().put("name", "{name}-live").finish())
      .status()
    == 200
  change_story("{name}-2", `{"running_story":null,"emergency":{"until":"2027-03-01T09:00:00Z"}}`)
  _ = [guest(name).reads("{name}-1"), guest(name).follows(gift_of("{name}-2"), "{name}-2").0]
  _ = guest(name).signs_in_as(name)
  expect replay_march().status() == 200
  narrowed = json.object().put("month", "2027-03").put("only", ["{name}-1"]).finish()
  expect editor().post("/replays", narrowed).status() == 200
  Customer { people: [editor(), site()] }
}

test "no sequence of requests breaks a rule or gets a 500" (seed: request_search.Seed) {
  set_time_limit(5m)
  request_search.run(with_server, seed, set_up_newsroom)
}

test "a name or an id has 1 to 500 bytes, isn't just a dot or two, and is compared exactly" {
  with_server(() => {
    add_stories(["news"])
    accepted: List<Text> = ["ann", "Ann", "ann ", "...", "é".repeat(250)]
    refused: List<Text> = ["", ".", "..", "é".repeat(250) + "x"]
    for name in accepted + refused {
      named = json.object().put("name", name).finish()
      for path in ["/stories", "/running-stories"] {
        expect editor().post(path, named).status() == if accepted.has(name) { 201 } else { 400 }
      }
    }

    for id in accepted {
      expect [guest(id), member(id)].all(it => it.reads("news") == "free_view")
    }

    for id in refused {
      expect [guest(id), member(id)].all(it => it.asks_for("news").status() == 400)
    }
  })
}

// Each ASCII character, and every text of up to four pieces that could mean something in a path.
fn awkward_names() -> List<Text> {
  var names = List<Text>(), longest: List<Text> = [""]
  for _ in 0..4 {
    longest = longest.flat_map(start => ["é", ".", "/", "\\", ";", "%2e"].map(it => start + it))
    names.extend(longest)
  }

  for byte in 0..128 { names.push("x{Char(u8(byte))}") }
  names
}

test "a new name or an account's id is accepted exactly when a path can lead to it" {
  set_time_limit(2m)
  with_server(() => {
    add_stories(["news"])
    for name in awkward_names() {
      (escaped, named) = (name.percent_encode(), json.object().put("name", name).finish())
      is_reachable = editor().get("/stories/{escaped}").text_at("error") == "unknown_story"
      statuses = [
        editor().post("/stories", named).status(),
        editor().patch("/stories/{escaped}", named).status(),
        editor().post("/running-stories", named).status(),
        editor().patch("/running-stories/{escaped}", named).status(),
        member(name).asks_for("news").status(),
        site()
          .post("/sign-ins", json.object().put("visitor", "v").put("account", name).finish())
          .status(),
        site().get("/meter?account={escaped}").status(),
        site().get("/accounts/{escaped}/subscription").status(),
      ]
      expected = if is_reachable { [201, 200, 201, 200, 200, 200, 200, 200] } else { [400; 8] }
      expect (name, statuses) == (name, expected)
    }
  })
}

test "a time at or past either end of the calendar is kept" {
  with_server(() => {
    add_stories(["a", "b"])
    (until, is_ahead) = each(
      ("9999-12-31T23:59:59Z", true),
      ("9999-12-31T23:59:59-23:00", true),
      ("0000-01-01T00:00:00Z", false),
      ("0000-01-01T00:00:00+23:00", false),
    )

    sent = json.object().put("until", until).finish()
    expect site().put("/accounts/ann/subscription", sent).status() == 200
    change_story("a", `{"emergency":` + sent + "}")
    kill()
    start([])
    expect editor().get("/stories").status() == 200
    expect member("ann").reads("a") == if is_ahead { "emergency" } else { "free_view" }
    expect member("ann").reads("b") == if is_ahead { "subscription" } else { "free_view" }
  })
}
