// Takes the same random steps on the server and on the plain model, and compares their answers.
import json { Json }
import random
import time
import server/scenarios { Reply, day, kill, move_clock, start }
import ./helpers {
  Who, add_running_story, add_stories, change_story, editor, gift_of, guest, member, set_allowance,
  set_audience, set_policy, site, with_server,
}
import ./model { Article, Day, Edit, Model, Month, Person, Step, Trial, far_off, reasons }
import ./random_runs { Mix, random_steps, random_trials, real_groups, seeds }

with scenarios

test "the server and its replays agree with a plain model" {
  set_time_limit(5m)
  compare_with_model(each(0..seeds), Mix {})
}

test "they agree with it in breaking news too" {
  set_time_limit(5m)
  compare_with_model(each(0..seeds), Mix { is_breaking: true })
}

test "they agree with it while editors change what each tier gets" {
  set_time_limit(5m)
  compare_with_model(each(0..seeds), Mix { is_breaking: each(false, true), has_tiers: true })
}

fn compare_with_model(seed: Int, mix: Mix) {
  var rng = random.new(seed), picker = random.new(seeds + seed)
  steps = random_steps(edit rng, mix)
  with_server(() => {
    var known = Known { names: Article.all.map(it => "{it.name}") }
    for article in Article.all { add_stories([article.name]) }
    for group in real_groups { add_running_story(group.name, []) }
    set_allowance(2)
    set_policy("gifts_per_month", 100)
    var actual = Model {}
    for step in steps {
      actual.apply(step)
      known.take_step(step, actual)
    }

    for month in Month.all {
      for trial in random_trials(edit rng, mix, allowance: seed % 4) {
        imagined = if trial == (Trial {}) { actual } else { model.replay(steps, month, trial) }
        whole = ask_for_replay(month, trial)
        expect_report(whole, month, actual, imagined)
        expect ask_for_replay(month, trial, only: known.names).body == whole.body

        only = List.filled_by(1 + picker.below(4), _ => Article.all[picker.below(5)])
        narrowed = ask_for_replay(month, trial, only: only.map(it => "{it.name}"))
        expect_report(narrowed, month, actual.narrowed_to(only), imagined.narrowed_to(only))
      }
    }
  })
}

// What the site knows: each story's latest name, and the code of its newest gift link.
data Known { names: List<Text>, codes: List<Text> = List.filled(5, "none yet") }

// Takes a step on the server, and compares the reply with a model that has already taken it.
fn Known.take_step(edit self, step: Step, expected: Model) {
  match step {
    :view(person, article, link_for) => {
      code = link_for.map(it => copy @codes[Int(it)])
      reply = who(person).asks_for(@names[Int(article)], code)
      viewed = expected.views.last() else panic("the model has taken this step")
      expect reply.text_at("reason") == viewed.reason
      expect reply.json_at("allowed") == "{viewed.was_let_in()}"
      if viewed.link is some(status) { expect reply.text_at("gift") == status }
      expect reply.int_at("meter.used") == expected.used(person)
      expect reply.int_at("meter.allowance") == expected.allowance_of(person)
    }
    :give(article) => @codes[Int(article)] = gift_of(article.name)
    :sign_in(browser, account) => {
      expect guest(browser.name).signs_in_as(account.name) == expected.used(:signed_in(account))
    }
    :change(change) => @make_edit(change)
    :pass_days(days) => move_clock(days * day)
    :crash => {
      kill()
      start([])
    }
  }
}

fn Known.make_edit(edit self, change: Edit) {
  match change {
    :rename(article) => {
      @names[Int(article)].add("x")
      change_story(article.name, json.object().put("name", @names[Int(article)]).finish())
    }
    :regroup(article, group) => {
      change_story(
        article.name,
        json.object().put("running_story", group.map(it => it.name)).finish(),
      )
    }
    :set_free(article, some(until)) => {
      emergency = if until == far_off { "\{}" } else { lasting_until(until) }
      change_story(article.name, `{"emergency":` + emergency + "}")
    }
    :set_free(article, none) => change_story(article.name, `{"emergency":null}`)
    :set_audience(article, audience) => set_audience(article.name, audience.name)
    :set_subscriber(account, some(until)) => {
      expect site().put("/accounts/{account.name}/subscription", lasting_until(until)).status()
        == 200
    }
    :set_subscriber(account, none) => {
      expect site().delete("/accounts/{account.name}/subscription").status() == 204
    }
    :set_allowance(views) => set_allowance(views)
    :set_account_allowance(views) => set_policy("account_free_views", views)
    :set_gift_days(days) => set_policy("gift_days", days)
  }
}

fn who(person: Person) -> Who {
  match person {
    :anonymous(browser) => guest(browser.name)
    :signed_in(account) => member(account.name)
  }
}

fn lasting_until(last: Day) -> Text {
  march = time.parse("2027-03-01T00:00:00Z") else panic("that's a valid time")
  json.object().put("until", march + day * last).finish()
}

data ListedJson is Json { name: Text, access: Text?, running_story: Text??, audience: Text? }

fn ask_for_replay(month: Month, trial: Trial, only: List<Text>? = none) -> Reply {
  stories = trial.listed.map(listed => ListedJson {
    name: listed.article.name,
    access: listed.is_free.map(is_free => if is_free { "free" } else { "metered" }),
    running_story: listed.group.map(group => group.map(it => "{it.name}")),
    audience: listed.audience.map(it => "{it.name}"),
  })

  var body = json.object()
    .put("month", month.text)
    .put("free_views", trial.allowance)
    .put("gift_links", trial.has_links)
    .put("emergencies", trial.has_emergencies)
    .put("running_stories", trial.has_groups)
    .put("audiences", trial.has_audiences)
    .put("stories", stories)
    .put("only", only)
  if trial.account_allowance is some(views) { body = body.put("account_free_views", views) }
  editor().post("/replays", body.finish())
}

fn expect_report(report: Reply, month: Month, actual: Model, imagined: Model) {
  expect_tally(report, "recorded", month, actual)
  expect_tally(report, "replayed", month, imagined)
  (were, would_be) = (actual.walled(month), imagined.walled(month))
  expect report.int_at("readers") == actual.readers(month, _ => true).size
  expect report.int_at("newly_walled") == would_be.count(it => not were.has(it))
  expect report.int_at("no_longer_walled") == were.count(it => not would_be.has(it))
}

fn expect_tally(report: Reply, side: Str, month: Month, expected: Model) {
  expect report.int_at("{side}.readers_walled") == expected.walled(month).size
  for reason in reasons {
    expect report.int_at("{side}.views.{reason}")
      == expected.views.count(it => it.month == month and it.reason == reason)
  }
}
