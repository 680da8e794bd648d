// The stored data, and the rules that every change to it follows. The tables that grow with the
// site's traffic are on disk.
import error
import json { Json }
import server/http
import server/saved_state { Tx }
import server/store
import ./catalog { Grouping, RunningId, RunningStory, Story, StoryId, regroup }
import ./clock { SteadyClock }
import ./gift { Gift }
import ./invariants { keeps_invariants }
import ./meter { Allowance, CountedView, History, Mark }
import ./month { Month, month_of }
import ./past { bookkeeping_is_on_record, regrouping_is_on_record }
import ./reader { Reader, account }
import ./saved { saved_of }
import ./visit { Regrouping, Visit }

pub type GiftsPerMonth = Int where 0 <= it <= 1_000
pub type GiftDays = Int where 1 <= it <= 3650

pub data Policy {
  free_views: Allowance = 5,
  account_free_views: Allowance? = none,
  gifts_per_month: GiftsPerMonth = 10,
  gift_days: GiftDays = 30,
}

pub Policy is Json { writes_null = true }

// What this reader gets in place of `free_views`, if anything.
pub fn Policy.account_allowance_of(self, reader: Reader) -> Allowance? {
  if reader.is_account { @account_free_views } else { none }
}

pub fn Policy.allowance_of(self, reader: Reader) -> Allowance {
  @account_allowance_of(reader) else @free_views
}

pub data GiftIndexes { giver: store.Index<(Text, Month)> }

GiftIndexes is store.Indexes<Text, Gift> {
  fn add_keys(edit self, _code: Text, gift: Gift) {
    @giver.add((gift.giver, month_of(gift.given_at)))
  }
}

pub data RegroupingIndexes { running: store.Index<RunningId> }

pub RegroupingIndexes is store.Indexes<Int, Regrouping> {
  fn add_keys(edit self, _number: Int, change: Regrouping) {
    if change.running is some(running) { @running.add(running) }
  }
}

pub type Marks = store.Table<(Month, Reader, StoryId), Mark, store.OnDisk>

// The unlocked running stories and the counted views that a history's row had no room for. The
// views in a reader's overflow are numbered from 0.
pub type RunningMarks = store.Table<(Month, Reader, RunningId), (), store.OnDisk>
pub type Overflow = store.Table<(Month, Reader, Int), CountedView, store.OnDisk>
pub type OverflowSizes = store.Table<(Month, Reader), Size, store.OnDisk>

// `last_id` as it was when a view last scanned a reader's marks for a running story.
pub type Scans = store.Table<(Month, Reader, RunningId), Int, store.OnDisk>
pub type Regroupings = store.Table<Int, Regrouping, store.InMemory, RegroupingIndexes>

pub type State {
  pub policy: Policy = Policy {},
  pub story_names: store.Table<Text, StoryId> = store.Table(),
  pub stories: store.Table<StoryId, Story> = store.Table(),
  pub running_names: store.Table<Text, RunningId> = store.Table(),
  pub running_stories: store.Table<RunningId, RunningStory> = store.Table(),
  pub grouping: Grouping = store.Table(),
  pub subscriptions: store.Table<Text, Moment> = store.Table(),  // when each account's ends
  pub gifts: store.Table<Text, Gift, store.OnDisk, GiftIndexes> = store.Table(),  // by code
  pub histories: store.Table<(Month, Reader), History, store.OnDisk> = store.Table(),
  pub marks: Marks = store.Table(),
  pub running_marks: RunningMarks = store.Table(),
  pub overflow: Overflow = store.Table(),
  pub overflow_sizes: OverflowSizes = store.Table(),
  pub scans: Scans = store.Table(),
  pub visits: store.Table<(Month, Int), Visit, store.OnDisk> = store.Table(),
  pub regroupings: Regroupings = store.Table(),
  pub last_id: Int = 0,
  pub clock: SteadyClock = SteadyClock {},
}

// These are saved under the names that they first had.
pub State is store.Tables {
  overflow as "charges"
  overflow_sizes as "charge_counts"
  scans as "checks"
}

pub const database = saved_state.Database<State>.new()

// Reads the State, at the time that a change would go by. A read can't call a port, so this asks
// the machine's clock first.
pub fn read_now<T: Copy + Owned>(
  request: http.Request,
  f: fn(State, Moment) -> T fails error.Error,
) -> T {
  machine_time = Clock.now()
  database.read(request, state => f(state, state.clock.at(machine_time)))
}

// Returns a number that's greater than any that it has returned before.
pub fn State.next_id(edit self) -> Int {
  claim keeps_invariants(old self, self) by { bookkeeping_is_on_record(old self, self) }

  @last_id += 1
  @last_id
}

// Returns the time of this change. A read gets the same from `read_now`.
pub fn State.tick(edit self) -> Moment {
  claim keeps_invariants(old self, self)

  @clock.latest = @clock.at(Clock.now())
  @clock.latest
}

// Finds a story by any name that it has had.
pub fn State.story_named(self, name: Str) -> StoryId {
  @story_names.get(name) else fail error.new(404, code: "unknown_story")
}

pub fn State.story(self, id: StoryId) -> Story {
  @stories.get(id) else panic("a story is never removed")
}

pub fn State.running_named(self, name: Str) -> RunningId {
  @running_names.get(name) else fail error.new(404, code: "unknown_running_story")
}

pub fn State.running_story(self, id: RunningId) -> RunningStory {
  @running_stories.get(id) else panic("a running story is never removed")
}

pub fn State.regroup(edit self, story: StoryId, running: RunningId?) {
  claim keeps_invariants(old self, self)

  if @grouping.get(story) == running { return }
  regroup(edit @grouping, story, running)
  number = @next_id()
  @regroupings.insert(number, Regrouping { story, running })
  proof regrouping_is_on_record(old self, self, Regrouping { story, running })
}

pub fn State.record(edit self, month: Month, take visit: Visit) {
  claim identical(self, State { ..old self, visits: @visits, last_id: @last_id })
  claim @last_id == old @last_id + 1 and (old @visits).row((month, @last_id)) is none
  claim @visits.row((month, @last_id)) == some(old visit)
  claim @visits.differs_only_at(old @visits, (month, @last_id))

  number = @next_id()
  @visits.insert((month, number), visit)
}

pub fn State.is_subscriber(self, reader: Reader, now: Moment) -> Bool {
  reader.is_account and @subscriptions.get(reader.id) is some(until) and now < until
}

// The row may have only part of the history. See histories.stet.
pub fn State.history_row(self, month: Month, reader: Reader) -> History {
  claim identical(result, saved_of(self).row(month, reader))

  @histories.get((month, reader)) else History()
}

pub fn State.overflow_size(self, month: Month, reader: Reader) -> Size {
  claim result == saved_of(self).overflow_size(month, reader)

  @overflow_sizes.get((month, reader)) else 0
}

pub State is saved_state.Stored {
  fn rules(before: State, after: State, edit tx: Tx) {
    // A new table won't compile until it's listed here. Give it a rule, or write `name: _`.
    State {
      policy: _,
      story_names,
      stories: _,
      running_names,
      running_stories: _,
      grouping: _,
      subscriptions: _,
      gifts,
      histories,
      marks,
      running_marks,
      overflow,
      overflow_sizes,
      scans: _,
      visits,
      regroupings,
      last_id: _,
      clock,
    } = after

    names_stay = story_names.all_old_rows(before.story_names, _ => false)
      and running_names.all_old_rows(before.running_names, _ => false)
    kept_names = tx.keeps_rule("a name always leads to the same story", names_stay)
    proved require kept_names

    unlocks_stay = histories.all_changes(before.histories, (_, old_history, new_history) => {
      earlier = old_history else return true
      new_history is some(later)
        and later.stories.has_all(earlier.stories)
        and later.running_stories.has_all(earlier.running_stories)
    })

    running_marks_stay = running_marks.all_old_rows(before.running_marks, _ => false)
    kept_unlocks =
      tx.keeps_rule("nothing that's unlocked is locked again", unlocks_stay and running_marks_stay)
    proved require kept_unlocks

    marks_stay = marks.all_changes(before.marks, (_, old_mark, new_mark) => {
      earlier = old_mark else return true
      new_mark is some(later)
        and (later.is_unlocked or not earlier.is_unlocked)
        and (later.is_free_read or not earlier.is_free_read)
    })

    kept_marks = tx.keeps_rule("a story's unlock or free read is never forgotten", marks_stay)
    proved require kept_marks

    views_stay = histories.all_changes(before.histories, (_, old_history, new_history) => {
      earlier = old_history else return true
      new_history is some(later) and earlier.counted.all((story, _) => later.counted.has(story))
    })

    overflow_stays = overflow.all_old_rows(before.overflow, _ => false)
      and overflow_sizes.all_changes(
        before.overflow_sizes,
        (_, earlier, later) => (later else 0) >= (earlier else 0),
      )
    kept_views = tx.keeps_rule("a free view is never handed back", views_stay and overflow_stays)
    proved require kept_views

    spent_stay = gifts.all_old_rows(before.gifts, gift => gift.spent_at is none)
    kept_spent = tx.keeps_rule("a gift is only spent once", spent_stay)
    proved require kept_spent

    given_fairly = gifts.all_changes(before.gifts, (_, old_gift, new_gift) => {
      (none, some(gift)) = (old_gift, new_gift) else return true
      before.is_subscriber(account(gift.giver), clock.latest)
        and gift.given_at == clock.latest
        and gift.expires_at == clock.latest + 24h * before.policy.gift_days
    })

    kept_given = tx.keeps_rule("a new link is a subscriber's, and lasts gift_days", given_fairly)
    proved require kept_given

    terms_stay = gifts.all_changes(before.gifts, (_, old_gift, new_gift) => {
      earlier = old_gift else return true
      later = new_gift else return clock.latest >= earlier.expires_at
      later == Gift { ..earlier, spent_at: later.spent_at }
        and not (later.spent_at is some(spent) and spent >= later.expires_at)
    })

    kept_terms = tx.keeps_rule("a link keeps its terms, and isn't spent late", terms_stay)
    proved require kept_terms

    record_stays = visits.all_old_rows(before.visits, _ => false)
      and regroupings.all_old_rows(before.regroupings, _ => false)
    kept_record = tx.keeps_rule("the record of a month is only added to", record_stays)
    proved require kept_record

    if not tx.skips_proof {
      proved require keeps_invariants(before, after)
    }
  }
}
