// A slow, plain paywall, written from SPEC.md and NOTES.md, for model_comparison.tests to compare
// the server with. It calls none of the server's code. Its world is small, so that random steps
// overlap.

pub type Article = a | b | c | d | e
pub type Group = red | blue | green | pink  // Editors only add the first two.
pub type Browser = phone | laptop
pub type Account = ann | bo
pub type Person = anonymous(Browser) | signed_in(Account)
pub type Audience = everyone | accounts | subscribers
pub type FewViews = Int where 0 <= it <= 3

// The clock moves by whole days, and day 0 is 1 March 2027.
pub type Day = Int
pub const far_off = 1_000

pub table Month | text: Str {
  march         | "2027-03"
  april         | "2027-04"
}

pub type Edit =
  | rename(Article)
  | regroup(Article, Group?)
  | set_free(Article, until: Day?)
  | set_audience(Article, Audience)
  | set_subscriber(Account, until: Day?)
  | set_allowance(FewViews)
  | set_account_allowance(FewViews?)
  | set_gift_days(Int)

// A view may come by the newest gift link for some story, which needn't be the one that's viewed.
pub type Step =
  | view(Person, Article, link_for: Article?)
  | give(Article)
  | sign_in(Browser, Account)
  | change(Edit)
  | pass_days(Int)
  | crash

// What a replay changes. `group` is `some(none)` to take a story out of its running story.
pub data Listed { article: Article, is_free: Bool?, group: Group??, audience: Audience? = none }

pub data Trial {
  allowance: FewViews? = none,
  account_allowance: FewViews?? = none,
  has_links: Bool = true,
  has_emergencies: Bool = true,
  has_groups: Bool = true,
  has_audiences: Bool = true,
  listed: List<Listed> = [],
}

data Unlock { month: Month, owner: Person, article: Article, group: Group?, is_counted: Bool }
data Read { month: Month, owner: Person, article: Article }
data Link { until: Day, spent_in: Month? = none }

pub const reasons = [
  "emergency", "subscription", "earlier_unlock", "gift", "free_view", "wall", "accounts_only",
  "subscribers_only",
]

// What a reader was told: the reason, and how their link stood if they had one.
pub data Viewed { month: Month, person: Person, article: Article, reason: Text, link: Text? }

pub fn Viewed.was_let_in(self) -> Bool {
  not ["wall", "accounts_only", "subscribers_only"].has(@reason)
}

pub data Model {
  trial: Trial = Trial {},
  today: Day = 0,
  allowance: Int = 2,
  account_allowance: FewViews? = none,
  gift_days: Int = 30,
  groups: [Group?; 5] = [none; 5],
  audiences: [Audience; 5] = [:everyone; 5],
  free_until: [Day?; 5] = [none; 5],
  paid_until: [Day?; 2] = [none; 2],
  newest_links: [Link?; 5] = [none; 5],
  unlocks: List<Unlock> = [],
  reads: List<Read> = [],
  free_reads: List<Read> = [],
  views: List<Viewed> = [],
  sign_ins: List<(Month, Browser, Account)> = [],
}

pub fn Model.month(self) -> Month {
  require 0 <= @today < 61

  if @today < 31 { :march } else { :april }
}

fn Model.is_before(self, until: Day?) -> Bool { until is some(day) and @today < day }

fn Model.is_free(self, article: Article) -> Bool {
  for listed in @trial.listed {
    if listed.article == article and listed.is_free is some(answer) { return answer }
  }

  @trial.has_emergencies and @is_before(@free_until[Int(article)])
}

fn Model.group_of(self, article: Article) -> Group? {
  for listed in @trial.listed {
    if listed.article == article and listed.group is some(answer) { return answer }
  }

  if @trial.has_groups { @groups[Int(article)] } else { none }
}

fn Model.audience_of(self, article: Article) -> Audience {
  for listed in @trial.listed {
    if listed.article == article and listed.audience is some(answer) { return answer }
  }

  if @trial.has_audiences { @audiences[Int(article)] } else { :everyone }
}

fn Model.is_subscribed(self, person: Person) -> Bool {
  person is :signed_in(account) and @is_before(@paid_until[Int(account)])
}

pub fn Model.is_in_audience(self, person: Person, article: Article) -> Bool {
  match @audience_of(article) {
    :everyone => true
    :accounts => person is :signed_in(_)
    :subscribers => @is_subscribed(person)
  }
}

pub fn Model.has_read(self, owner: Person, article: Article) -> Bool {
  @reads.has(Read { month: @month(), owner, article })
}

pub fn Model.allowance_of(self, person: Person) -> Int {
  for_accounts = if @trial.account_allowance is some(tried) { tried } else { @account_allowance }
  if person is :signed_in(_) and for_accounts is some(views) { return views }
  @trial.allowance else @allowance
}

fn Model.unlocks_of(self, person: Person) -> List<Unlock> {
  @unlocks.filter(unlock => unlock.month == @month() and unlock.owner == person)
}

pub fn Model.used(self, person: Person) -> Int { @unlocks_of(person).count(it => it.is_counted) }

pub fn Model.is_unlocked(self, person: Person, article: Article) -> Bool {
  group = @group_of(article)
  @unlocks_of(person).any(unlock => {
    is_same_group =
      group is not none and (unlock.group == group or @group_of(unlock.article) == group)
    unlock.article == article or is_same_group
  })
}

fn Model.read_by(self, person: Person) -> List<Article> {
  @free_reads.filter(it => it.month == @month() and it.owner == person).map(it => it.article)
}

fn Model.open_again(edit self, owner: Person, article: Article) {
  group = @group_of(article)
  @unlocks.push(Unlock { month: @month(), owner, article, group, is_counted: false })
}

fn Model.link_status(self, link_for: Article, article: Article) -> Text {
  link = @newest_links[Int(link_for)] else return "unknown"
  if link_for != article { return "other_story" }
  if link.spent_in is not none { return "already_spent" }
  if @is_before(link.until) { "valid" } else { "expired" }
}

fn Model.reason(self, person: Person, article: Article, has_gift: Bool) -> Text {
  if @is_free(article) { return "emergency" }
  if not @is_in_audience(person, article) {
    if @is_unlocked(person, article) and @has_read(person, article) { return "earlier_unlock" }
    if has_gift and @trial.has_links { return "gift" }
    return "{@audience_of(article).name}_only"
  }

  if @is_subscribed(person) { return "subscription" }
  if @is_unlocked(person, article) { return "earlier_unlock" }
  if has_gift and @trial.has_links { return "gift" }
  if @used(person) < @allowance_of(person) { "free_view" } else { "wall" }
}

fn Model.view(edit self, person: Person, article: Article, link_for: Article?) {
  month = @month()
  link = link_for.map(it => @link_status(it, article))
  reason = @reason(person, article, link == "valid")
  viewed = Viewed { month, person, article, reason, link }
  @views.push(viewed)
  if not viewed.was_let_in() { return }

  @reads.push(Read { month, owner: person, article })
  if reason == "gift" and edit @newest_links[Int(article)] is some(spent) { spent.spent_in = month }
  if reason == "gift" or reason == "free_view" or @is_unlocked(person, article) {
    group = @group_of(article)
    @unlocks.push(Unlock {
      month,
      owner: person,
      article,
      group,
      is_counted: reason == "free_view",
    })

    for other in @read_by(person) {
      if group is not none and @group_of(other) == group { @open_again(person, other) }
    }
  }

  if reason == "emergency" or reason == "subscription" {
    @free_reads.push(Read { month, owner: person, article })
  }
}

fn Model.sign_in(edit self, browser: Browser, account: Account) {
  owner = Person.signed_in(account)
  theirs = @unlocks_of(:anonymous(browser))
  for unlock in theirs.filter(it => it.is_counted) {
    had_group = unlock.group is not none
      and @unlocks_of(owner).any(it => [it.group, @group_of(it.article)].has(unlock.group))
    if not had_group and not @is_unlocked(owner, unlock.article) {
      @unlocks.push(Unlock { ..unlock, owner })
    }
  }

  for unlock in theirs { @unlocks.push(Unlock { ..unlock, owner, is_counted: false }) }
  for article in @read_by(:anonymous(browser)) {
    @free_reads.push(Read { month: @month(), owner, article })
  }

  for article in @read_by(owner) {
    if @is_unlocked(owner, article) { @open_again(owner, article) }
  }

  for article in Article.all {
    if @has_read(:anonymous(browser), article) {
      @reads.push(Read { month: @month(), owner, article })
    }
  }

  @sign_ins.push((@month(), browser, account))
}

pub fn Model.apply(edit self, step: Step) {
  match step {
    :view(person, article, link_for) => @view(person, article, link_for)
    :give(article) => @newest_links[Int(article)] = Link { until: @today + @gift_days }
    :sign_in(browser, account) => @sign_in(browser, account)
    :change(:regroup(article, group)) => @groups[Int(article)] = group
    :change(:set_free(article, until)) => @free_until[Int(article)] = until
    :change(:set_audience(article, audience)) => @audiences[Int(article)] = audience
    :change(:set_subscriber(account, until)) => @paid_until[Int(account)] = until
    :change(:set_allowance(views)) => @allowance = views
    :change(:set_account_allowance(views)) => @account_allowance = views
    :change(:set_gift_days(days)) => @gift_days = days
    :pass_days(days) => @today += days
    :change(:rename(_)) | :crash => {}
  }
}

fn Model.identify(self, month: Month, person: Person) -> Person {
  :anonymous(browser) = person else return person
  (_, _, account) = @sign_ins.first_where(it => (it.0, it.1) == (month, browser)) else return person
  :signed_in(account)
}

// Those who had such a view in the month, each once.
pub fn Model.readers(self, month: Month, is_wanted: fn(Viewed) -> Bool) -> List<Person> {
  var found = List<Person>()
  for view in @views {
    if view.month == month and is_wanted(view) { found.push_unique(@identify(month, view.person)) }
  }

  found
}

pub fn Model.walled(self, month: Month) -> List<Person> {
  @readers(month, it => not it.was_let_in())
}

// What's left for a report that only asks about these stories.
pub fn Model.narrowed_to(self, only: [Article]) -> Model {
  Model { ..self, views: @views.filter(it => only.has(it.article)) }
}

pub fn Model.was_spent_in_another_month(self, link_for: Article) -> Bool {
  @newest_links[Int(link_for)]?.spent_in is some(month) and month != @month()
}

// What the month's views would have come to under another policy.
pub fn replay(steps: [Step], month: Month, trial: Trial) -> Model {
  var actual = Model {}, imagined = Model { trial }
  for step in steps {
    match step {
      :view(_, _, _) if actual.month() != month => {}
      :view(person, article, some(link_for)) if actual.was_spent_in_another_month(link_for) => {
        imagined.view(person, article, none)
      }
      else => imagined.apply(step)
    }

    actual.apply(step)
  }

  imagined
}
