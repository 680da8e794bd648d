// Applies the meter to the stored data, and records each visit.
import ./audience { Restriction, restriction_of }
import ./catalog { StoryId }
import ./gift { Gift, GiftStatus, status_of }
import ./histories
import ./invariants { keeps_invariants, visit_keeps_scans }
import ./meter { Allowance, Outcome, View }
import ./month { month_of }
import ./past { records, sign_in_is_on_record, view_is_on_record }
import ./plain_meter { PlainHistory, merge_is_fair }
import ./reader { Reader, account, visitor }
import ./saved { can_load_in_part, only_adds_for, saved_of, scans_are_right, whole_history }
import ./state { State }
import ./visit { RecordedSignIn, RecordedView }

// `gift` is how the reader's gift link stood when they came, if they had one.
pub data Answer { outcome: Outcome, gift: GiftStatus? }

spec fn saved_history(state: State, reader: Reader, now: Moment) -> PlainHistory {
  whole_history(state, month_of(now), reader)
}

spec fn is_in_emergency(state: State, story: StoryId, now: Moment) -> Bool {
  state.stories.row(story)?.emergency is some(emergency)
    and if emergency.until is some(until) { now < until }
}

spec fn is_subscribed(state: State, reader: Reader, now: Moment) -> Bool {
  reader.is_account and state.subscriptions.row(reader.id) is some(until) and now < until
}

spec fn own_allowance(state: State, reader: Reader) -> Allowance {
  if reader.is_account and state.policy.account_free_views is some(views) { return views }
  state.policy.free_views
}

// This is none for a reader who's in the story's audience.
spec fn restriction_on(state: State, reader: Reader, story: StoryId, now: Moment) -> Restriction? {
  audience = state.stories.row(story)?.audience
  if audience is some(:accounts) and not reader.is_account { return :accounts_only }
  if audience is some(:subscribers) and not is_subscribed(state, reader, now) {
    return :subscribers_only
  }

  none
}

// Whether the reader can open the story without spending anything.
spec fn can_open(state: State, reader: Reader, story: StoryId, now: Moment) -> Bool {
  history = saved_history(state, reader, now)
  is_in_emergency(state, story, now)
    or is_subscribed(state, reader, now)
    or (history.opens(story, state.grouping.contents())
      and (restriction_on(state, reader, story, now) is none or history.has_read(story)))
}

spec fn is_good_gift(state: State, code: Str?, story: StoryId, now: Moment) -> Bool {
  code is some(given)
    and state.gifts.row(given) is some(gift)
    and gift.story == story
    and gift.spent_at is none
    and now < gift.expires_at
}

pub spec fn facts_of(
  state: State,
  reader: Reader,
  story: StoryId,
  code: Str?,
  now: Moment,
) -> View {
  View {
    story,
    allowance: own_allowance(state, reader),
    is_free: is_in_emergency(state, story, now),
    is_subscriber: is_subscribed(state, reader, now),
    has_gift: is_good_gift(state, code, story, now),
    restriction: restriction_on(state, reader, story, now),
  }
}

pub fn view(edit state: State, reader: Reader, story: StoryId, code: Str?, now: Moment) -> Answer {
  spec could_open = can_open(old state, reader, story, now)
  spec had_gift = is_good_gift(old state, code, story, now)
  spec used = saved_history(old state, reader, now).counted.size
  spec allowance = own_allowance(old state, reader)
  spec restriction = restriction_on(old state, reader, story, now)
  spec needs_view = not could_open and not had_gift

  // This is so of every reader, as invariants.stet shows.
  spec has_right_scans = can_load_in_part(old state, month_of(now), reader)

  // A reader is refused exactly when they have no way in.
  claim if has_right_scans {
    (result.outcome is :wall) == (needs_view and restriction is none and used >= allowance)
      and (result.outcome is :accounts_only) == (needs_view and restriction is some(:accounts_only))
      and (result.outcome is :subscribers_only)
        == (needs_view and restriction is some(:subscribers_only))
  }

  // A free view is only counted as a last resort, and within the allowance.
  claim if has_right_scans {
    saved_history(state, reader, now).counted.size
      == used + if needs_view and restriction is none and used < allowance { 1 } else { 0 }
  }

  // Outside the audience, no free view is spent, and a story that's new to the reader takes an
  // emergency or a gift.
  claim if has_right_scans and restriction is not none {
    saved_history(state, reader, now).counted.size == used
      and (result.outcome is (:accounts_only | :subscribers_only)
        or is_in_emergency(old state, story, now)
        or had_gift
        or saved_history(old state, reader, now).has_read(story))
  }

  // Going back to a story that was read and unlocked is free, whatever its audience is by then.
  claim if has_right_scans and saved_history(old state, reader, now).stories.has(story) {
    result.outcome is (:emergency | :subscription | :earlier_unlock)
  }

  // A refusal costs nothing, unlocks and keeps nothing, and isn't a read.
  claim if has_right_scans and result.outcome is (:wall | :accounts_only | :subscribers_only) {
    saved_history(state, reader, now) == saved_history(old state, reader, now)
  }

  // A gift is spent exactly when it's what lets the reader in.
  claim if has_right_scans { (result.outcome is :gift) == (had_gift and not could_open) }
  claim if result.outcome is :gift {
    had_gift
      and code is some(spent)
      and (old state.gifts).row(spent) is some(unspent)
      and state.gifts.row(spent) == some(Gift { ..unspent, spent_at: now })
      and state.gifts.differs_only_at(old state.gifts, spent)
  } else {
    identical(state.gifts, old state.gifts)
  }

  // The reason is the first that applies, and nobody else's history has any part in it. The history
  // gains just what the meter says.
  spec asked = facts_of(old state, reader, story, code, now)
  claim if has_right_scans {
    earlier = saved_history(old state, reader, now)
    groups = (old state.grouping).contents()
    result.outcome == earlier.outcome(asked, groups)
      and saved_history(state, reader, now) == earlier.after_view(asked, groups)
  }

  claim result.gift
    == if code is some(given) {
      some(status_of((old state.gifts).row(given), story, now))
    } else {
      none
    }

  // The unlock is saved, for this reader and this month alone.
  claim if result.outcome is (:earlier_unlock | :gift | :free_view) {
    saved_history(state, reader, now).stories.has(story)
  }

  claim only_adds_for(old state, state, month_of(now), reader)
  claim keeps_invariants(old state, state)

  // The visit is recorded as it happened.
  claim (old state.visits).row((month_of(now), state.last_id)) is none
  claim state.visits.row((month_of(now), state.last_id)) is some(:view(recorded))
    and recorded.reader == reader
    and recorded.facts.story == story
    and recorded.outcome == result.outcome
    and records(old state, state, month_of(now), :view(recorded))

  month = month_of(now)
  link = if code is some(given) { state.gifts.get(given) } else { none }
  gift = code.map(_ => status_of(link, story, now))
  described = state.story(story)
  is_subscriber = state.is_subscriber(reader, now)
  facts = View {
    story,
    allowance: state.policy.allowance_of(reader),
    is_free: described.is_free(now),
    is_subscriber,
    has_gift: gift is some(:valid),
    restriction: restriction_of(described.audience, reader.is_account, is_subscriber),
  }

  outcome = histories.view(edit state, month, reader, facts)
  if outcome is :gift and code is some(spent) {
    _ = state.gifts.update(spent, row => { row.spent_at = now })
  }

  is_replayable = link is some(found) and found.is_valid_but_for_this_month(story, now)
  gift_code = if is_replayable { code } else { none }
  visitors_allowance = state.policy.account_allowance_of(reader).map(_ => state.policy.free_views)
  viewed = RecordedView { reader, facts, gift_code, outcome, visitors_allowance }
  spec entry = viewed
  state.record(month, :view(viewed))
  proof if scans_are_right(old state) {
    prove has_right_scans
    visit_keeps_scans(old state, state, month, reader)
    view_is_on_record(old state, state, month, entry)
  }

  Answer { outcome, gift }
}

// Merges a visitor's history for this month into an account's. The visitor keeps their own, so that
// signing out neither locks their stories nor gives them a new allowance.
pub fn sign_in(edit state: State, visitor_id: Str, account_id: Str, now: Moment) {
  spec own = saved_history(old state, account(account_id), now)
  spec anonymous = saved_history(old state, visitor(visitor_id), now)

  spec groups = (old state.grouping).contents()

  // No unlock is lost, and the history gains just what the meter says.
  claim saved_history(state, account(account_id), now).includes(own)
  claim saved_history(state, account(account_id), now).includes(anonymous)
  claim saved_history(state, account(account_id), now) == own.after_merge(anonymous, groups)

  // No story is counted twice, and no view is handed back. invariants.stet covers the condition.
  claim if saved_of(old state).has_well_formed_histories() {
    saved_history(state, account(account_id), now).counts_fairly(own, anonymous, groups)
  }

  claim saved_history(state, account(account_id), now).counted.size >= own.counted.size

  claim only_adds_for(old state, state, month_of(now), account(account_id))
  claim keeps_invariants(old state, state)

  // The visit is recorded as it happened.
  claim (old state.visits).row((month_of(now), state.last_id)) is none
  claim state.visits.row((month_of(now), state.last_id)) is some(:sign_in(recorded))
    and recorded.visitor_id == visitor_id
    and recorded.account_id == account_id
    and records(old state, state, month_of(now), :sign_in(recorded))

  month = month_of(now)
  histories.merge(edit state, month, account(account_id), visitor(visitor_id))
  proof merge_is_fair(saved_history(state, account(account_id), now), own, anonymous, groups)
  state.record(month, :sign_in(RecordedSignIn { visitor_id, account_id }))
  proof if scans_are_right(old state) {
    visit_keeps_scans(old state, state, month, account(account_id))
  }

  proof sign_in_is_on_record(old state, state, month, RecordedSignIn { visitor_id, account_id })
}
