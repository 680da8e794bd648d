// The routes that the site calls to make and list an account's gift links.
import error
import json { Json }
import server/http { Created, Reply, Request, Response, SignedIn, WithSlashes }
import server/verbs { Verbs }
import ./account_routes { account_id }
import ./catalog { Name }
import ./gift { Gift }
import ./month { Month, month_of }
import ./paging { Wanted }
import ./reader { account }
import ./state { State, database, read_now }

pub fn add_routes(edit router: http.Router<Text>) {
  router.read("GET /accounts/:id*/gifts", list)
  router.write("POST /accounts/:id*/gifts", give)
}

data ShownGift is Json { code: Text, story: Text, expires_at: Moment, is_spent: Bool }

fn shown(state: State, code: Str, gift: Gift) -> ShownGift {
  story = state.story(gift.story).name
  ShownGift { code, story, expires_at: gift.expires_at, is_spent: gift.spent_at is not none }
}

fn gifts_left(state: State, giver: Str, month: Month) -> Int {
  given = state.gifts.count_by(it => it.giver, (giver, month))
  max(state.policy.gifts_per_month - given, 0)  // The policy may have been lowered.
}

data Gifts { remaining: Int, gifts: List<ShownGift>, next: Text? }
Gifts is Json { writes_null = true }

// Lists the newest first.
fn list(_: SignedIn<Text>, request: Request, id: WithSlashes, wanted: Wanted) -> Gifts {
  giver = account_id(id)
  read_now(request, (state, now) => {
    month = month_of(now)
    walk = state.gifts.all_by(it => it.giver).under(giver).reversed()
    page = walk.page(wanted.from, wanted.limit, (code, gift) => some(shown(state, code, gift)))
    Gifts { remaining: gifts_left(state, giver, month), gifts: page.items, next: page.next }
  })
}

data NewGift is Json { story: Name }

fn give(site: SignedIn<Text>, request: Request, id: WithSlashes, new: NewGift) -> Response {
  giver = account_id(id)
  database.write(request, site, (state, tx) => {
    now = state.tick()
    story = state.story_named(new.story)
    if not state.is_subscriber(account(giver), now) {
      fail error.forbidden(code: "not_a_subscriber")
    }

    if gifts_left(state, giver, month_of(now)) == 0 { fail error.conflict(code: "no_gifts_left") }

    // The code isn't hidden from the site, which shows a giver their links again. So a retry under
    // an idempotency key can get the same link, and doesn't lose one of the month's gifts.
    code = tx.new_id()
    expires_at = now + 24h * state.policy.gift_days
    gift = Gift { giver, story, given_at: now, expires_at }
    state.gifts.insert(code, gift)
    Created(shown(state, code, gift)).respond()
  })
}
