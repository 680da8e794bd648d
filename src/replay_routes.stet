// The editors' route for trying a policy on a month's visits.
import json { Json }
import time
import server/http { Request, SignedIn }
import server/verbs { Verbs }
import ./meter { Allowance }
import ./replay { Proposal, Report }
import ./state { database }

pub fn add_routes(edit router: http.Router<Text>) {
  // A replay reads every visit of a month, and holds a history for each of its readers.
  router.with(http.Options { time_limit: 10m, slow: :finish, memory: 4 << 30 }, long => {
    long.read("POST /replays", replay_month)
  })
}

data NewReplay is Json { month: time.YearMonth, free_views: Allowance? }

fn replay_month(_: SignedIn<Text>, request: Request, new: NewReplay) -> Report {
  database.read(request, state => {
    replay.run(state, new.month.first_day(), Proposal { free_views: new.free_views })
  })
}
