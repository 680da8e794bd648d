// Makes up the steps and the replays that the server is compared with the model on.
import random
import ./model {
  Account, Article, Audience, Browser, Day, FewViews, Group, Listed, Model, Person, Step, Trial,
  far_off, reasons,
}

pub const seeds = 300
pub const real_groups = [Group.red, :blue]

// What kind of run it is. With tiers, editors also change audiences and the accounts' allowance.
pub data Mix { is_breaking: Bool = false, has_tiers: Bool = false }

// Most stories start in a running story, so that regrouping has something to disturb. The clock
// starts late in March, so that April often begins partway through.
pub fn random_steps(edit rng: random.Rng, mix: Mix) -> List<Step> {
  var steps =
    Article.all.map(article => Step.change(:regroup(article, real_groups.get(rng.below(3)))))
  var today = rng.between(20, 30)
  steps.push(:pass_days(today))
  for _ in 0..70 {
    step = if mix.is_breaking {
      breaking_news_step(edit rng, today)
    } else {
      random_step(edit rng, today)
    }

    if step is :pass_days(days) { today += days }
    steps.push(step)
  }

  if mix.has_tiers { with_tier_changes(edit rng, steps) } else { steps }
}

// Steps are weighted, since a world with many emergencies and subscribers seldom uses the meter.
fn random_step(edit rng: random.Rng, today: Day) -> Step {
  (browser, account) = (Browser.all[rng.below(2)], Account.all[rng.below(2)])
  person: Person = if rng.below(2) == 0 { :anonymous(browser) } else { :signed_in(account) }
  article = Article.all[rng.below(5)]
  match rng.below(45) {
    0..=11 => :view(person, article, none)
    12..=18 => :view(person, article, article)
    19 => :view(person, article, Article.all[rng.below(5)])
    20..=22 => :give(article)
    23..=26 => :sign_in(browser, account)
    27..=32 => :change(:regroup(article, real_groups.get(rng.below(3))))
    33..=34 => :change(:set_free(article, random_end(edit rng, today)))
    35..=36 => :change(:set_subscriber(account, random_end(edit rng, today)))
    37 => :change(:set_allowance(rng.below(4)))
    38 => :change(:set_gift_days([1, 2, 3, 40][rng.below(4)]))
    39 => :change(:rename(article))
    40..=43 => :pass_days(rng.between(-1, 3))  // A machine's clock can be set back.
    else => :crash
  }
}

fn random_end(edit rng: random.Rng, today: Day) -> Day? {
  match rng.below(6) {
    0 => far_off
    1..=3 => today + rng.between(0, 3)
    else => none
  }
}

// In breaking news, stories are freed, metered again and regrouped between most views.
fn breaking_news_step(edit rng: random.Rng, today: Day) -> Step {
  article = Article.all[rng.below(5)]
  match rng.below(10) {
    0 => :change(:set_free(article, far_off))
    1 => :change(:set_free(article, none))
    2..=3 => :change(:regroup(article, real_groups.get(rng.below(3))))
    4..=5 => :view(:anonymous(:phone), article, none)
    6..=7 => :view(:signed_in(:ann), article, none)
    else => if rng.chance(0.2) { :sign_in(:phone, :ann) } else { random_step(edit rng, today) }
  }
}

// The same steps, with editors changing what each tier gets in between, and some readers coming
// back with a new link once any emergency is over.
fn with_tier_changes(edit rng: random.Rng, steps: [Step]) -> List<Step> {
  var mixed = List<Step>()
  for step in steps {
    if rng.chance(0.05) {
      mixed.push(:change(:set_account_allowance(FewViews.of(rng.below(6)))))
    }

    if rng.chance(0.25) {
      mixed.push(:change(:set_audience(Article.all[rng.below(5)], Audience.all[rng.below(3)])))
    }

    mixed.push(step)
    if step is :view(person, article, _) and rng.chance(0.05) {
      mixed += [:change(:set_free(article, none)), :give(article), :view(person, article, article)]
    }
  }

  mixed
}

// The replays to ask for after a run. One changes nothing, and one just the allowance.
pub fn random_trials(edit rng: random.Rng, mix: Mix, allowance: FewViews) -> List<Trial> {
  var trials: List<Trial> = [Trial {}, Trial { allowance }]
  for changes_tiers in [false, false, true, true] {
    if mix.has_tiers or not changes_tiers { trials.push(random_trial(edit rng, changes_tiers)) }
  }

  trials
}

fn random_trial(edit rng: random.Rng, changes_tiers: Bool) -> Trial {
  var trial = Trial {
    has_links: rng.chance(0.7),
    has_emergencies: rng.chance(0.6),
    has_groups: rng.chance(0.6),
  }

  if rng.chance(0.5) { trial.allowance = rng.below(4) }
  for article in rng.sample(Article.all, rng.below(5)) {
    var listed = Listed { article, is_free: none, group: none }
    if rng.chance(0.5) { listed.is_free = rng.chance(0.5) }
    if rng.chance(0.7) { listed.group = some(Group.all.get(rng.below(5))) }
    trial.listed.push(listed)
  }

  if changes_tiers {
    if rng.chance(0.6) { trial.account_allowance = some(FewViews.of(rng.below(7))) }
    trial.has_audiences = rng.chance(0.6)
    for edit listed in trial.listed { listed.audience = Audience.all.get(rng.below(5)) }
  }

  trial
}

test "the random steps often meet each reason, each kind of link, and each thing running out" {
  var met = Map<Text, Int>()
  for seed in 0..seeds {
    var world = Model {}, rng = random.new(seed)
    for step in random_steps(edit rng, Mix {}) {
      world.apply(step)
      :view(person, article, _) = step else continue
      viewed = world.views.last() else panic("the model has taken this step")
      met.increment("{viewed.reason} in {viewed.month}")
      if viewed.link is some(status) { met.increment("{status} link") }
      if world.was_spent_in_another_month(article) and viewed.link == "already_spent" {
        met.increment("last month's link")
      }

      if world.free_until[Int(article)] is some(end) and end <= world.today {
        met.increment("emergency over")
      }

      if person is :signed_in(account)
          and world.paid_until[Int(account)] is some(end)
          and end <= world.today {
        met.increment("subscription over")
      }
    }
  }

  // Without tiers, nobody is refused for an audience. There are two months and five kinds of link.
  expect met.size == 2 * reasons.count(it => not it.ends_with("_only")) + 5 + 3
  for _, times in met { expect times >= 20 }
}

test "the steps with tier changes often meet each way that a reader outside the audience can fare" {
  var met = Map<(Text, Bool, Bool), Int>()
  for seed in 0..seeds {
    for is_breaking in [false, true] {
      var world = Model {}, rng = random.new(seed)
      for step in random_steps(edit rng, Mix { is_breaking, has_tiers: true }) {
        before = world
        world.apply(step)
        :view(person, article, _) = step else continue
        if before.is_in_audience(person, article) { continue }
        viewed = world.views.last() else panic("the model has taken this step")
        met.increment(
          (viewed.reason, before.is_unlocked(person, article), before.has_read(person, article))
        )
      }
    }
  }

  // An emergency fits all four pairs, and an earlier unlock one. A gift or a refusal fits the rest.
  expect met.size == 4 + 1 + 3 * 3
  expect met.filter((_, times) => times < 10).keys() == []
}
