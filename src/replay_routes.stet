// The editors' route for trying a policy on a month's visits.
import error
import json { Json }
import time
import server/http { Request, SignedIn }
import server/verbs { Verbs }
import ./audience { Audience, given_audience }
import ./catalog { Name, RunningId, StoryId }
import ./meter { Allowance }
import ./replay { Proposal, Report }
import ./selection { Selection }
import ./state { State, database }

pub fn add_routes(edit router: http.Router<Text>) {
  // A replay reads every visit of a month, and holds a history for each of its readers.
  options = http.Options { max_body: 1 << 20, time_limit: 10m, slow: :finish, memory: 4 << 30 }
  router.with(options, long => long.read("POST /replays", replay_month))
}

type Access = metered | free

// A field that's left out stays as it was at each visit. A null takes the story out of its group.
data StoryPolicy { name: Name, access: Access?, running_story: Name??, audience: Audience?? }

type StoryNames = List<Name> where not it.is_empty(), "can't be empty"

data NewReplay is Json {
  month: time.YearMonth,
  free_views: Allowance?,
  account_free_views: Allowance?? = none,
  gift_links: Bool = true,
  emergencies: Bool = true,
  running_stories: Bool = true,
  audiences: Bool = true,
  stories: List<StoryPolicy> = [],
  only: StoryNames? = none,
}

fn proposal_of(state: State, new: NewReplay) -> Proposal {
  // A request that has only a month changes nothing.
  claim if new == (NewReplay { month: new.month, free_views: none }) {
    succeeds and result.changes_nothing()
  }

  var proposal = Proposal {
    free_views: new.free_views,
    account_free_views: new.account_free_views,
    has_gift_links: new.gift_links,
    has_emergencies: new.emergencies,
    has_running_stories: new.running_stories,
    has_audiences: new.audiences,
  }

  var listed = Set<StoryId>(), imagined = Map<Text, RunningId>()
  for policy in new.stories {
    story = state.story_named(policy.name)
    if not listed.add(story) { fail error.bad_request(code: "story_listed_twice") }
    if policy.access is some(access) { proposal.is_free[story] = access is :free }
    if given_audience(policy.audience) is some(audience) { proposal.audience[story] = audience }
    if policy.running_story is some(running_name) {
      proposal.running[story] = running_name.map(name => running_id(state, edit imagined, name))
    }
  }

  proposal
}

// An editor may try out a running story that doesn't exist. It gets an id that no real one has.
fn running_id(state: State, edit imagined: Map<Text, RunningId>, name: Str) -> RunningId {
  unused = RunningId(state.last_id + 1 + imagined.size)
  state.running_names.get(name) else imagined.get_or_insert(name, unused)
}

fn selection_of(state: State, only: StoryNames?) -> Selection {
  // Just the named stories are selected, and only a name that's no story's is refused.
  claim fails == (only is some(given) and given.any(name => state.story_names.row(name) is none))
  claim if succeeds {
    every story: StoryId {
      result.has(story)
        == if only is some(given) {
          given.any(name => state.story_names.row(name) == some(story))
        } else {
          true
        }
    }
  }

  names = only else return :every_story
  :only(Set.of(names.map(name => state.story_named(name))))
}

fn replay_month(_: SignedIn<Text>, request: Request, new: NewReplay) -> Report {
  database.read(request, state => {
    replay.run(state, new.month.first_day(), proposal_of(state, new), selection_of(state, new.only))
  })
}
