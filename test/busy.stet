// Has one game server post more matches in a day than the store's usual limit on idempotency keys,
// each under a key of its own, as many HTTP clients send by themselves.
import tasks
import web
import ./support/harness

const match_count = 100_001

fn post_match(game: web.Client, number: Int) {
  body = `{"mode":"arena","scores":[{"player":"ann","points":1}]}`
  key = "key-{number}"
  _ = game.request("/matches/m{number}", web.Request {
    method: "PUT",
    headers: [("idempotency-key", key)],
    body: :bytes("application/json", copy body.bytes),
  })
}

fn main() {
  server = harness.start(shows_log: false)
  game = harness.with_new_key("game_server")
  _ = tasks.map_index(match_count, max_tasks: 100, number => post_match(game, number))

  harness.stop(server)
}
