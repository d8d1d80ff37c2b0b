// An HTTP service that turns posted scores into daily, seasonal and team standings. NOTES.md lists
// what must always hold.

import cores
import net
import settings
import system
import tasks
import server/config
import server/http
import server/saved_state
import ./access
import ./bans
import ./boards
import ./credentials
import ./disqualifications
import ./friends
import ./leaderboards
import ./lifecycle
import ./matches
import ./paging
import ./scores
import ./state { database }
import ./teams

fn add_routes(edit router: http.Router<Text>) {
  bans.add_routes(edit router)
  boards.add_routes(edit router)
  credentials.add_routes(edit router)
  disqualifications.add_routes(edit router)
  friends.add_routes(edit router)
  leaderboards.add_routes(edit router)
  matches.add_routes(edit router)
  scores.add_routes(edit router)
  teams.add_routes(edit router)
  router.health("/healthz", () => true)
}

fn main() {
  system.private_file_modes()  // so that this machine's other users can't read what it saves
  host = settings.host("HOST") else "127.0.0.1"
  port = settings.port("PORT") else 8080
  admins = config.tokens_from_env("ADMIN_TOKENS")
  http_config = http.Config { max_body: 65_536 }

  // Only the studio's own callers have idempotency keys kept, and a game server may write all day.
  store_options = saved_state.Options { max_idempotency_keys_per_caller: system.no_limit }

  // Check the settings first, since opening the data may upgrade it, and that can't be undone.
  http_config.validate(host)
  with saved_state.Store = database.open(store_options) {
    tasks.cancel_when(() => serve(host, port, http_config, admins), lifecycle.clear_removed_boards)
  }
}

fn serve(host: net.Host, port: net.Port, http_config: http.Config, admins: config.Tokens) {
  cores.each(config.core_count(port), _ => {
    http.serve(
      host,
      port,
      http_config,
      request => access.sign_in(admins, request),
      paging.coded_errors,
      add_routes,
      store: database.upkeep(),
    )
  })
}
