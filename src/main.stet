// A paywall service. Editors describe the stories, and the site asks about each view.
// NOTES.md lists the rules that must always hold.
import cores
import settings
import system
import server/auth
import server/config
import server/http
import server/saved_state
import server/saved_state_disk
import ./account_routes
import ./gift_routes
import ./health { Health, Refusals }
import ./policy_routes
import ./reader_routes
import ./replay_routes
import ./running_routes
import ./state { database }
import ./story_routes

fn add_routes(edit router: http.Router<Text>) {
  router.with(http.Options { caller_kinds: ["editor"] }, editors => {
    policy_routes.add_routes(edit editors)
    replay_routes.add_routes(edit editors)
    running_routes.add_routes(edit editors)
    story_routes.add_routes(edit editors)
  })

  router.with(http.Options { caller_kinds: ["site"] }, site => {
    account_routes.add_routes(edit site)
    gift_routes.add_routes(edit site)
    reader_routes.add_routes(edit site)
  })

  router.health("/healthz", health.is_well)
}

data Callers { editors: config.Tokens, sites: config.Tokens }

fn sign_in(callers: Callers, request: http.SignInRequest) -> auth.SignIn<Text> {
  as_site = auth.by_token(request.bearer(), callers.sites)
  if as_site is :known(_) { return auth.restrict_to_routes_of_kind("site", as_site) }
  auth.restrict_to_routes_of_kind("editor", auth.by_token(request.bearer(), callers.editors))
}

pub fn main() {
  system.private_file_modes()  // so that this machine's other users can't read what it saves
  host = settings.host("HOST") else "127.0.0.1"
  port = settings.port("PORT") else 8080
  callers = Callers {
    editors: config.tokens_from_env("EDITOR_TOKENS"),
    sites: config.tokens_from_env("SITE_TOKENS"),
  }

  http_config = http.Config { max_body: 65_536 }

  // The site is one caller, and may send an idempotency key with every reader's every view.
  store_options = saved_state.Options { max_idempotency_keys_per_caller: system.no_limit }

  // Check the settings first, since opening the data may upgrade it, and that can't be undone.
  http_config.validate(host)
  with saved_state.Store = saved_state_disk.open(database, store_options), Health = Refusals() {
    cores.each(config.core_count(port), _ => {
      http.serve(
        host,
        port,
        http_config,
        request => sign_in(callers, request),
        health.respond_to_failure,
        add_routes,
        store: database.upkeep(),
      )
    })
  }
}
