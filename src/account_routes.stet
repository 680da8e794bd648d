// The routes that the site calls for an account. An account needn't be created first.
import error
import json { Json }
import server/http { Request, Response, SignedIn, WithSlashes }
import server/verbs { Verbs }
import ./reader { AccountId, account }
import ./state { State, database, read_now }

pub fn add_routes(edit router: http.Router<Text>) {
  router.read("GET /accounts/:id*/subscription", show_subscription)
  router.write("PUT /accounts/:id*/subscription", set_subscription)
  router.write("DELETE /accounts/:id*/subscription", end_subscription)
}

pub fn account_id(id: WithSlashes) -> AccountId { error.found(AccountId.of(id.text)) }

data Subscription { is_active: Bool, until: Moment? }
Subscription is Json { writes_null = true }

fn subscription_of(state: State, id: Str, now: Moment) -> Subscription {
  Subscription {
    is_active: state.is_subscriber(account(id), now),
    until: state.subscriptions.get(id),
  }
}

fn show_subscription(_: SignedIn<Text>, request: Request, id: WithSlashes) -> Subscription {
  read_now(request, (state, now) => subscription_of(state, account_id(id), now))
}

data PaidUntil is Json { until: Moment }

fn set_subscription(
  site: SignedIn<Text>,
  request: Request,
  id: WithSlashes,
  paid: PaidUntil,
) -> Response {
  subscriber = account_id(id)
  database.write(request, site, (state, _) => {
    now = state.tick()
    state.subscriptions.put(subscriber, paid.until)
    http.json_of(200, subscription_of(state, subscriber, now))
  })
}

fn end_subscription(site: SignedIn<Text>, request: Request, id: WithSlashes) -> Response {
  subscriber = account_id(id)
  database.write(request, site, (state, _) => {
    state.subscriptions.remove(subscriber)
    http.empty(204)
  })
}
