// Runs a month's recorded visits through the meter again, under a policy that an editor proposes.
// Readers are taken to make the same visits, whatever they're told.
part replay_proof

import json { Json }
import ./audience { Audience, Restriction, restriction_of }
import ./catalog { Grouping, RunningId, StoryId, regroup }
import ./meter {
  Allowance, ReplayExtent, History, ReplayHistory, Move, Outcome, View, gains_merge_alike,
  growth_keeps_starts, merged_has_start, move_is_caught_up,
}
import ./month { Month }
import ./past { Past, is_on_record, past_of }
import ./plain_meter { PlainHistory, empty_history, merges_alike, views_alike }
import ./reader { Reader, account, visitor }
import ./selection { Selection }
import ./state { State }
import ./visit { RecordedSignIn, RecordedView, Regrouping, Visit }

// How the policy differs from what was in force at each visit. By default, it doesn't.
pub data Proposal {
  free_views: Allowance? = none,
  account_free_views: Allowance?? = none,  // `some(none)` gives accounts `free_views`.
  has_gift_links: Bool = true,
  has_emergencies: Bool = true,
  has_running_stories: Bool = true,
  has_audiences: Bool = true,

  // These hold for the whole month, and come before the switches above.
  is_free: Map<StoryId, Bool> = Map(),
  running: Map<StoryId, RunningId?> = Map(),
  audience: Map<StoryId, Audience> = Map(),
}

pub spec fn Proposal.changes_nothing(self) -> Bool {
  @free_views is none
    and @account_free_views is none
    and @has_gift_links
    and @has_emergencies
    and @has_running_stories
    and @has_audiences
    and @is_free.is_empty()
    and @running.is_empty()
    and @audience.is_empty()
}

fn Proposal.allowance_at(self, recorded: RecordedView) -> Allowance {
  free_views = @free_views else recorded.free_views()
  if recorded.reader.is_account and @account_free_views is some(proposed) {
    return proposed else free_views
  }

  recorded.account_free_views() else free_views
}

fn Proposal.restriction_at(self, recorded: RecordedView) -> Restriction? {
  facts = recorded.facts
  if @audience.get(facts.story) is some(listed) {
    return restriction_of(listed, recorded.reader.is_account, facts.is_subscriber)
  }

  if @has_audiences { facts.restriction } else { none }
}

// Views, by how they were decided.
pub data Outcomes {
  emergency: Int = 0,
  subscription: Int = 0,
  earlier_unlock: Int = 0,
  gift: Int = 0,
  free_view: Int = 0,
  wall: Int = 0,
  accounts_only: Int = 0,
  subscribers_only: Int = 0,
}

pub spec fn Outcomes.count(self, outcome: Outcome) -> Int {
  match outcome {
    :emergency => @emergency
    :subscription => @subscription
    :earlier_unlock => @earlier_unlock
    :gift => @gift
    :free_view => @free_view
    :wall => @wall
    :accounts_only => @accounts_only
    :subscribers_only => @subscribers_only
  }
}

pub spec fn Outcomes.total(self) -> Int {
  @emergency
    + @subscription
    + @earlier_unlock
    + @gift
    + @free_view
    + @wall
    + @accounts_only
    + @subscribers_only
}

fn Outcomes.add(edit self, outcome: Outcome) {
  match outcome {
    :emergency => @emergency += 1
    :subscription => @subscription += 1
    :earlier_unlock => @earlier_unlock += 1
    :gift => @gift += 1
    :free_view => @free_view += 1
    :wall => @wall += 1
    :accounts_only => @accounts_only += 1
    :subscribers_only => @subscribers_only += 1
  }
}

pub data Tally { readers_walled: Int, views: Outcomes }

pub data Report is Json {
  readers: Int,
  recorded: Tally,
  replayed: Tally,
  newly_walled: Int,
  no_longer_walled: Int,
}

pub spec fn Report.shows_no_change(self) -> Bool {
  @replayed == @recorded and @newly_walled == 0 and @no_longer_walled == 0
}

// What happened to one reader.
data Fate { has_viewed: Bool = false, was_walled: Bool = false, would_be_walled: Bool = false }

fn Fate.join(edit self, other: Fate) {
  @has_viewed = @has_viewed or other.has_viewed
  @was_walled = @was_walled or other.was_walled
  @would_be_walled = @would_be_walled or other.would_be_walled
}

data Replayed { indexed: ReplayHistory = ReplayHistory(), fate: Fate = Fate {} }

type Replay {
  proposal: Proposal,
  grouping: Grouping,
  moves: List<Move> = [],
  readers: Map<Reader, Replayed> = Map(),
  first_accounts: Map<Text, Text> = Map(),  // the first that each visitor signed in to
  spent_gifts: Set<Text> = Set(),
  recorded_views: Outcomes = Outcomes {},
  replayed_views: Outcomes = Outcomes {},

  // How much an account has already taken of a visitor's history, if that's long.
  merged: Map<(Reader, Reader), ReplayExtent> = Map(),
}
  claim every method { identical(@proposal, old @proposal) }
  claim every _, it in @readers { it.indexed.can_catch_up(@grouping, @moves) }
  claim every pair, extent in @merged {
    history_in(@readers, pair.0).has_start_of(history_in(@readers, pair.1), extent)
  }

  // A story that's listed stays where it was put, whatever is turned off.
  claim every story, running in @proposal.running { @grouping.row(story) == running }
  claim if not @proposal.has_running_stories {
    every story: StoryId { @proposal.running.has(story) or @grouping.row(story) is none }
  }

fn Replay.new(take proposal: Proposal) -> Replay {
  claim identical(result.proposal, old proposal)

  var grouping = Grouping()
  for story, running in proposal.running { regroup(edit grouping, story, running) }
  Replay { proposal, grouping }
}

fn Replay.regroup(edit self, change: Regrouping) {
  if not @proposal.has_running_stories or @proposal.running.has(change.story) { return }
  @moves.push(Move { story: change.story, from: @grouping.get(change.story) })
  regroup(edit @grouping, change.story, change.running)
  prove every _, it in @readers { it.indexed.can_catch_up(@grouping, @moves) } by {
    move_is_caught_up(it.indexed, old @grouping, @grouping, old @moves, change.story)
  }
}

fn Replay.facts_of(self, recorded: RecordedView) -> View {
  facts = recorded.facts
  View {
    ..facts,
    allowance: @proposal.allowance_at(recorded),
    is_free: @proposal.is_free.get(facts.story) else (@proposal.has_emergencies and facts.is_free),
    has_gift: @proposal.has_gift_links
      and recorded.gift_code is some(code)
      and not @spent_gifts.has(code),
    restriction: @proposal.restriction_at(recorded),
  }
}

fn Replay.view(edit self, recorded: RecordedView, is_selected: Bool) {
  spec earlier = (old self).plain_history(recorded.reader)
  spec asked = (old self).facts_of(recorded)
  spec decided = earlier.outcome(asked, (old @grouping).contents())

  // The meter decides the view, by this replay's grouping. It's only counted if it's selected.
  claim @plain_history(recorded.reader) == earlier.after_view(asked, (old @grouping).contents())
  claim every it: Outcome {
    @replayed_views.count(it)
      == (old @replayed_views).count(it) + if is_selected and it == decided { 1 } else { 0 }
  }

  claim every it: Outcome {
    @recorded_views.count(it)
      == (old @recorded_views).count(it)
        + if is_selected and it == recorded.outcome { 1 } else { 0 }
  }

  // A story that's listed is free or metered as it says, whatever is turned off.
  claim (decided is :emergency) == match @proposal.is_free.get(recorded.facts.story) {
    some(is_free) => is_free
    none => recorded.facts.is_free and @proposal.has_emergencies
  }

  claim if not @proposal.has_gift_links { decided is not :gift }

  claim if @proposal.changes_nothing() { @is_after_view(old self, recorded) }

  facts = @facts_of(recorded)
  edit reader = @readers.get_or_insert(recorded.reader, Replayed {})
  outcome = reader.indexed.view(facts, @grouping, @moves)
  proof growth_keeps_starts(history_in(old @readers, recorded.reader), reader.indexed.history)
  if outcome is :gift and recorded.gift_code is some(code) { @spent_gifts.add(code) }

  // Every view goes through the meter, since what it spends or unlocks decides later ones.
  if not is_selected { return }
  reader.fate.join(Fate {
    has_viewed: true,
    was_walled: recorded.outcome.is_refusal(),
    would_be_walled: outcome.is_refusal(),
  })

  @recorded_views.add(recorded.outcome)
  @replayed_views.add(outcome)
}

fn Replay.sign_in(edit self, recorded: RecordedSignIn) {
  claim if @proposal.changes_nothing() { @is_after_sign_in(old self, recorded) }

  _ = @first_accounts.get_or_insert(recorded.visitor_id, recorded.account_id)
  (own, anonymous) = (account(recorded.account_id), visitor(recorded.visitor_id))
  var gained = History(), extent: ReplayExtent? = none
  if @readers.get(anonymous) is some(found) {
    history = found.indexed.history
    gained = history.since(@merged.get((own, anonymous)) else ReplayExtent {})
    if history.is_long() { extent = history.extent() }
  }

  spec (earlier, whole) = (history_in(@readers, own), history_in(@readers, anonymous))
  prove earlier.has_start_of(whole, @merged.get((own, anonymous)) else ReplayExtent {})
  proof gains_merge_alike(earlier, gained, whole, @grouping.contents())
  @readers.get_or_insert(own, Replayed {}).indexed.merge(gained, @grouping, @moves)
  proof growth_keeps_starts(earlier, history_in(@readers, own))
  proof merged_has_start(history_in(@readers, own), earlier, whole, @grouping.contents())
  if extent is some(reached) { @merged[(own, anonymous)] = reached }
}

fn Replay.finish(take self) -> Report {
  claim result.recorded.views == old @recorded_views
  claim result.replayed.views == old @replayed_views
  claim if (old self).has_agreed() { result.shows_no_change() }

  @merged.clear()  // It's about the visitors' histories, which go next.

  // A visitor who signed in is the same person as the account, and mustn't be counted twice.
  for visitor_id, account_id in @first_accounts {
    invariant if (old self).has_agreed() { @has_agreed() }

    anonymous = @readers.swap_remove(visitor(visitor_id)) else continue
    @readers.get_or_insert(account(account_id), Replayed {}).fate.join(anonymous.fate)
  }

  Report {
    readers: @count(fate => fate.has_viewed),
    recorded: Tally { views: @recorded_views, readers_walled: @count(fate => fate.was_walled) },
    replayed: Tally {
      views: @replayed_views,
      readers_walled: @count(fate => fate.would_be_walled),
    },
    newly_walled: @count(fate => fate.would_be_walled and not fate.was_walled),
    no_longer_walled: @count(fate => fate.was_walled and not fate.would_be_walled),
  }
}

fn Replay.count(self, test: fn(Fate) -> Bool) -> Int { @readers.count((_, it) => test(it.fate)) }

pub fn run(state: State, month: Month, take proposal: Proposal, selection: Selection) -> Report {
  spec is_unchanged = (old proposal).changes_nothing() and is_on_record(state)
  spec record = past_of(state)

  // Under any policy, each side counts every view of the selected stories, and no other.
  claim result.replayed.views.total() == result.recorded.views.total()
  claim if is_on_record(state) {
    result.recorded.views.total() == record.viewed(month, selection, state.last_id)
  }

  claim if is_on_record(state) {
    every outcome: Outcome {
      result.recorded.views.count(outcome)
        == record.decided(month, selection, outcome, state.last_id)
    }
  }

  // Under an unchanged policy, each of those views comes out as it really did.
  claim if is_unchanged { result.shows_no_change() }
  claim if is_unchanged {
    every outcome: Outcome {
      result.replayed.views.count(outcome)
        == record.decided(month, selection, outcome, state.last_id)
    }
  }

  var replay = Replay(proposal)
  spec var done = 0  // the number of the last event that was applied
  prove if is_on_record(state) { record.is_sound(state.last_id) }

  // Those of earlier months are applied too, to find how stories were grouped as this one began.
  regroupings = state.regroupings.all().to_list()
  var applied = 0
  for row in state.visits.all().under(month) {
    invariant if is_unchanged { replay.has_reached(state, month, done, applied) }
    invariant replay.replayed_views.total() == replay.recorded_views.total()
    invariant if is_on_record(state) {
      0 <= done <= state.last_id
        and are_visits_after(_rest.rows_left(), record, month, done)
        and replay.recorded_views.are_recorded(record, month, selection, done)
    }

    spec visited = done  // the number of the last visit
    (_, number) = row.key()
    prove row.key().0 == month and state.visits.row((month, number)) is not none
    while regroupings.get(applied) is some((made, change)) and made < number {
      invariant if is_unchanged { replay.has_reached(state, month, done, applied) }
      invariant if is_unchanged { has_no_visit(record, month, done, number - 1) }

      spec before = replay
      replay.regroup(change)
      proof if is_unchanged {
        repeats_regrouping(before, replay, record, month, done, made)
      }

      applied += 1
      spec done = made
    }

    spec before = replay
    match row.value() {
      :view(recorded) => replay.view(recorded, selection.has(recorded.facts.story))
      :sign_in(recorded) => replay.sign_in(recorded)
    }

    proof if is_unchanged { repeats_visit(before, replay, record, month, done, number) }
    proof if is_on_record(state) {
      no_more_are_decided(record, month, selection, visited, number - 1)
    }

    spec done = number
  }

  proof if is_on_record(state) {
    no_more_are_decided(record, month, selection, done, state.last_id)
  }

  replay.finish()
}
