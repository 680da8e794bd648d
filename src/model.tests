// A slow, plain paywall, written from SPEC.md and NOTES.md, for main.tests to compare the server
// with. It calls none of the server's code. Its world is small, so that random steps overlap.

pub type Article = a | b | c | d | e
pub type Group = red | blue
pub type Browser = phone | laptop
pub type Account = ann | bo
pub type Person = anonymous(Browser) | signed_in(Account)
pub type FewViews = Int where 0 <= it <= 3

pub type Edit =
  | rename(Article)
  | regroup(Article, Group?)
  | set_free(Article, Bool)
  | set_subscriber(Account, Bool)
  | set_allowance(FewViews)

// `follow` views a story by the newest gift link, which may be for another story.
pub type Step =
  | view(Person, Article)
  | follow(Person, Article)
  | give(Article)
  | sign_in(Browser, Account)
  | change(Edit)
  | crash

data Unlock { owner: Person, article: Article, group: Group?, is_counted: Bool }
data Link { article: Article, is_spent: Bool = false }

pub data Model {
  allowance: Int = 2,
  groups: [Group?; 5] = [none; 5],
  is_free: [Bool; 5] = [false; 5],
  is_subscriber: [Bool; 2] = [false; 2],
  newest_link: Link? = none,
  unlocks: List<Unlock> = [],
  views: List<(Person, Text)> = [],  // who viewed, and the reason that they were given
  sign_ins: List<(Browser, Account)> = [],
}

pub fn Model.used(self, person: Person) -> Int {
  @unlocks.count(unlock => unlock.owner == person and unlock.is_counted)
}

fn Model.is_unlocked(self, person: Person, article: Article) -> Bool {
  group = @groups[Int(article)]
  @unlocks.any(unlock => {
    is_same_group =
      group is not none and (unlock.group == group or @groups[Int(unlock.article)] == group)
    unlock.owner == person and (unlock.article == article or is_same_group)
  })
}

fn Model.reason(self, person: Person, article: Article, has_link: Bool) -> Text {
  if @is_free[Int(article)] { return "emergency" }
  if person is :signed_in(account) and @is_subscriber[Int(account)] { return "subscription" }
  if @is_unlocked(person, article) { return "earlier_unlock" }
  if has_link and @newest_link == some(Link { article }) { return "gift" }
  if @used(person) < @allowance { "free_view" } else { "wall" }
}

fn Model.view(edit self, person: Person, article: Article, has_link: Bool) {
  reason = @reason(person, article, has_link)
  if reason == "gift" { @newest_link = Link { article, is_spent: true } }
  if reason == "gift" or reason == "free_view" or @is_unlocked(person, article) {
    group = @groups[Int(article)]
    @unlocks.push(Unlock { owner: person, article, group, is_counted: reason == "free_view" })
  }

  @views.push((person, reason))
}

fn Model.sign_in(edit self, browser: Browser, account: Account) {
  owner = Person.signed_in(account)
  theirs = @unlocks.filter(unlock => unlock.owner == :anonymous(browser))
  for unlock in theirs.filter(it => it.is_counted) {
    had_group = unlock.group is not none
      and @unlocks.any(it => it.owner == owner and it.group == unlock.group)
    if not had_group and not @is_unlocked(owner, unlock.article) {
      @unlocks.push(Unlock { ..unlock, owner })
    }
  }

  for unlock in theirs { @unlocks.push(Unlock { ..unlock, owner, is_counted: false }) }
  @sign_ins.push((browser, account))
}

pub fn Model.apply(edit self, step: Step) {
  match step {
    :view(person, article) => @view(person, article, false)
    :follow(person, article) => @view(person, article, true)
    :give(article) => @newest_link = Link { article }
    :sign_in(browser, account) => @sign_in(browser, account)
    :change(:regroup(article, group)) => @groups[Int(article)] = group
    :change(:set_free(article, is_free)) => @is_free[Int(article)] = is_free
    :change(:set_subscriber(account, is_paid)) => @is_subscriber[Int(account)] = is_paid
    :change(:set_allowance(views)) => @allowance = views
    :change(:rename(_)) | :crash => {}
  }
}

fn Model.identify(self, person: Person) -> Person {
  :anonymous(browser) = person else return person
  (_, account) =
    @sign_ins.first_where(((each_browser, _)) => each_browser == browser) else return person
  :signed_in(account)
}

pub fn Model.readers_walled(self) -> Int {
  var walled = List<Person>()
  for (person, reason) in @views {
    if reason == "wall" { walled.push_unique(@identify(person)) }
  }

  walled.size
}
