// Has one game server post more matches in a day than the store's usual limit on idempotency keys,
// each under a key of its own, as many HTTP clients send by themselves.
import exec
import json { Json }
import settings
import tasks
import web

const admin_token = "the-administrators-long-token"

const match_count = 100_001

data Issued is Json { token: Text }

fn client(token: Str) -> web.Client {
  url = settings.url("URL") else panic("URL isn't set")
  web.Client { site: web.site(url), auth: web.bearer_from_secret(token, url) }
}

fn post_match(game: web.Client, number: Int) {
  body = `{"mode":"arena","scores":[{"player":"ann","points":1}]}`
  key = "key-{number}"
  _ = game.request("/matches/m{number}", web.Request {
    method: "PUT",
    headers: [("idempotency-key", key)],
    body: :bytes("application/json", copy body.bytes),
  })
}

fn main() {
  program = settings.program("PROGRAM") else panic("PROGRAM isn't set")
  options = exec.Start {
    output: :pipe,
    settings: [exec.EnvVar { name: "ADMIN_TOKENS", value: "root:the-administrators-long-token" }],
    overrides: exec.any_environment(),
  }

  :started(server) = exec.start(program, options) else panic("the server didn't start")
  if Exec.stream(server, :output)?.next() is none { panic("the server didn't start") }

  admin = client(admin_token)
  game = client(admin.post_json<Issued>("/keys", `{"label":"game","role":"game_server"}`).token)
  _ = tasks.map_index(match_count, max_tasks: 100, number => post_match(game, number))

  if exec.stop(server, :term, 10s) is not :exited(0) { panic("the server didn't stop cleanly") }
}
