// The routes that the site calls for its readers.
part privacy_proof

import error
import json { Json }
import server/http { Request, Response, SignedIn }
import server/verbs { Verbs }
import ./catalog { Name, RunningId, StoryId }
import ./gift { GiftStatus }
import ./histories
import ./meter { CountedView, History, Mark, Outcome }
import ./month { Month, end_of, month_of }
import ./paywall
import ./plain_meter { views_alike }
import ./reader { AccountId, Reader, VisitorId, account, visitor }
import ./saved { can_load_in_part, saved_of, whole_history }
import ./state { State, database, read_now }

pub fn add_routes(edit router: http.Router<Text>) {
  // One view or sign-in may unlock every story that a reader has read, and that has no limit.
  router.with(http.Options { cpu: 60s, memory: 4 << 30 }, long => {
    long.write("POST /views", view)
    long.write("POST /sign-ins", sign_in)
  })

  router.read("GET /meter", show_meter)
}

fn one_reader(visitor_id: Str?, account_id: Str?) -> Reader {
  match (visitor_id, account_id) {
    (some(id), none) => visitor(id)
    (none, some(id)) => account(id)
    else => fail error.bad_request("give either a visitor or an account", code: "one_reader")
  }
}

data Meter is Json { allowance: Int, used: Int, remaining: Int, resets_at: Moment }

fn meter_of(state: State, reader: Reader, now: Moment) -> Meter {
  month = month_of(now)
  allowance = state.policy.allowance_of(reader)
  used = histories.used(state, month, reader)

  // A reader is over the allowance if it has been lowered, or if two histories add up to more.
  Meter { allowance, used, remaining: max(allowance - used, 0), resets_at: end_of(month) }
}

data Whose is http.Query { visitor: VisitorId?, account: AccountId? }

fn show_meter(_: SignedIn<Text>, request: Request, whose: Whose) -> Meter {
  reader = one_reader(whose.visitor, whose.account)
  read_now(request, (state, now) => meter_of(state, reader, now))
}

// `gift` is whatever was in the reader's link, so a limit on it would turn readers away.
data NewView is Json { visitor: VisitorId?, account: AccountId?, story: Name, gift: Text? }
data Decision is Json { allowed: Bool, reason: Outcome, gift: GiftStatus?, meter: Meter }

fn decide(edit state: State, reader: Reader, name: Str, code: Str?, now: Moment) -> Decision {
  story = state.story_named(name)
  answer = paywall.view(edit state, reader, story, code, now)
  reason = answer.outcome
  meter = meter_of(state, reader, now)
  Decision { allowed: not reason.is_refusal(), reason, gift: answer.gift, meter }
}

fn view(site: SignedIn<Text>, request: Request, asked: NewView) -> Response {
  reader = one_reader(asked.visitor, asked.account)
  database.write(request, site, (state, _) => {
    now = state.tick()
    http.json_of(200, decide(edit state, reader, asked.story, asked.gift, now))
  })
}

data NewSignIn is Json { visitor: VisitorId, account: AccountId }

fn sign_in(site: SignedIn<Text>, request: Request, new: NewSignIn) -> Response {
  database.write(request, site, (state, _) => {
    now = state.tick()
    paywall.sign_in(edit state, new.visitor, new.account, now)
    http.json_of(200, meter_of(state, account(new.account), now))
  })
}
