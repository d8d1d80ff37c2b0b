// What the scripts in test/ share, to start the built server and to call it.
import exec
import json { Json }
import settings
import web

const admin_token: Literal = "the-administrators-long-token"

// Starts the server, and waits until it says that it's ready. It logs a line for each write, so a
// script that makes very many may not want to show its log.
pub fn start(memory_limit: Setting? = none, shows_log: Bool = true) -> exec.Child {
  program = settings.program("PROGRAM") else panic("PROGRAM isn't set")
  var options = exec.Start {
    output: :pipe,
    settings: [exec.EnvVar { name: "ADMIN_TOKENS", value: "root:{admin_token}" }],
    overrides: exec.any_environment(),
  }

  if shows_log { options.error = :inherit }
  if memory_limit is some(value) {
    options.settings.push(exec.EnvVar { name: "STET_MEMORY", value })
  }

  :started(server) = exec.start(program, options) else panic("the server didn't start")
  if Exec.stream(server, :output)?.next() is none { panic("the server didn't start") }
  server
}

pub fn stop(take server: exec.Child, time_limit: Duration = 10s) {
  if exec.stop(server, :term, time_limit) is not :exited(0) {
    panic("the server didn't stop cleanly")
  }
}

fn client(token: Str) -> web.Client {
  url = settings.url("URL") else panic("URL isn't set")
  web.Client { site: web.site(url), auth: web.bearer_from_secret(token, url) }
}

pub fn administrator() -> web.Client { client(admin_token) }

data Issued is Json { token: Text }

// Returns a client who has a new key for that role.
pub fn with_new_key(role: Str) -> web.Client {
  body = json.object().put("label", role).put("role", role).finish()
  client(administrator().post_json<Issued>("/keys", body).token)
}

pub fn signed_in(game: web.Client, player: Str) -> web.Client {
  client(game.post_json<Issued>("/players/{player}/token", "\{}").token)
}

pub fn put(api: web.Client, path: Url, body: Text) {
  _ = api.request(path, web.Request {
    method: "PUT",
    body: :bytes("application/json", copy body.bytes),
  })
}

pub data Score { player: Text, points: Int }
pub data Match { mode: Text, ended_at: Moment? = none, scores: List<Score> }
pub Match is Json

pub data Entry { rank: Int, name: Text, points: Int }

// The leaders, a neighborhood or a circle of friends.
pub data Standings { ranked: Int, entries: List<Entry> }
pub Standings is Json

pub data Ban { id: Text }
pub Ban is Json

pub const endless_season = `{"kind":"season","first_day":"0000-01-01","last_day":"9999-12-31"}`
