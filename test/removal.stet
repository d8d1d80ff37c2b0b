// Fills the built server's memory with new boards, to see that removing them is the cure. A scene
// can't show this, since it has no memory limit.
import exec
import json { Json }
import random
import settings
import tasks
import web

const admin_token = "the-administrators-long-token"

const season = `{"kind":"season","first_day":"0000-01-01","last_day":"9999-12-31"}`

data Issued is Json { token: Text }
data Score { player: Text, points: Int }
data Match is Json { mode: Text, ended_at: Moment? = none, scores: List<Score> }
data Board { name: Text }
data Boards is Json { boards: List<Board> }
data Entry { rank: Int, name: Text, points: Int }
data Leaders is Json { ranked: Int, entries: List<Entry> }

// The gate's development build has 11 MB of code, and under about 90 MB the runtime stops any of
// its writes when memory is full. To try the optimized build at 64 MB, set MEMORY=64M and
// NAME_SIZE=1.
fn memory_limit() -> Setting { Env.get("MEMORY") else "96M" }

// Longer names fill memory sooner.
fn player_name(number: Int) -> Text {
  "p{number}".pad_end(Env.get("NAME_SIZE")?.to_int() else 48, '_')
}

// Starts the server, and waits until it says that it's ready.
fn start() -> exec.Child {
  program = settings.program("PROGRAM") else panic("PROGRAM isn't set")
  options = exec.Start {
    output: :pipe,
    settings: [
      exec.EnvVar { name: "ADMIN_TOKENS", value: "root:the-administrators-long-token" },
      exec.EnvVar { name: "STET_MEMORY", value: memory_limit() },
    ],
    overrides: exec.any_environment(),
  }

  :started(server) = exec.start(program, options) else panic("the server didn't start")
  if Exec.stream(server, :output)?.next() is none { panic("the server didn't start") }
  server
}

fn stop(take server: exec.Child) {
  if exec.stop(server, :term, 30s) is not :exited(0) { panic("the server didn't stop cleanly") }
}

fn client(token: Str) -> web.Client {
  url = settings.url("URL") else panic("URL isn't set")
  web.Client { site: web.site(url), auth: web.bearer_from_secret(token, url) }
}

fn put(api: web.Client, path: Url, body: Text) {
  _ = api.request(path, web.Request {
    method: "PUT",
    body: :bytes("application/json", copy body.bytes),
  })
}

fn define(admin: web.Client, name: Str, period: Str, scoring: Str) {
  put(admin, "/boards/{name}", "\{\"mode\":\"arena\",\"period\":{period},\"scoring\":{scoring}}")
}

// 600 matches over the last 30 days, each with 200 players out of 20,000.
fn play_a_month(game: web.Client) {
  var rng = random.new(1)
  for number in 0..600 {
    var players = Set<Int>()
    while players.size < 200 { players.add(rng.below(20_000)) }
    scores =
      players.keys().map(player => Score { player: player_name(player), points: rng.below(1000) })
    played = Match { mode: "arena", ended_at: Clock.now() - 1h * rng.below(30 * 24), scores }
    put(game, "/matches/m{number}", json.encode(played))
  }
}

// Posts a match that no board counts, unless there's no room for it.
fn has_room(game: web.Client) -> Bool {
  played = Match { mode: "other", scores: [Score { player: "ann", points: 1 }] }
  put(game, "/matches/x{Clock.now().micros()}", json.encode(played)) catch e {
    if e.code == "507" { return false }
    panic("a match was refused for another reason")
  }

  true
}

fn wait_until<E>(is_done: fn() -> Bool fails E) {
  deadline = Clock.monotonic() + 3m
  while not is_done() {
    if Clock.monotonic() > deadline { panic("that took too long") }
    _ = tasks.sleep(10ms)
  }
}

fn first_board(admin: web.Client) -> Leaders { admin.get_json<Leaders>("/boards/first/leaders") }

fn remove(admin: web.Client, name: Str) {
  key = "{name}-{Clock.now().micros()}"
  _ = admin.request("/boards/{name}", web.Request {
    method: "DELETE",
    headers: [("idempotency-key", key)],
  })
}

data Round { period: Text, names: List<Text>, restarts: Bool, removals_at_once: Int }

// The longest names make the largest batches.
const rounds = [
  Round {
    period: season,
    names: List.filled_by(13, n => "b{n}"),
    restarts: true,
    removals_at_once: 1,
  },
  Round {
    period: `{"kind":"daily"}`,
    names: List.filled_by(3, n => n.zero_pad(64)),
    restarts: false,
    removals_at_once: 3,
  },
]

fn main() {
  var server = start()
  admin = client(admin_token)
  game = client(admin.post_json<Issued>("/keys", `{"label":"game","role":"game_server"}`).token)
  define(admin, "first", season, `{"kind":"total"}`)
  play_a_month(game)
  standings = first_board(admin)

  for round in rounds {
    for name in round.names {
      define(admin, name, round.period, `{"kind":"best_few","count":100}`)
    }

    wait_until(() => not has_room(game))
    if round.restarts {
      stop(server)
      server = start()
    }

    // Matches stop first, and the boards go on counting for some seconds.
    _ = tasks.sleep(8s)
    _ = tasks.map(round.names, max_tasks: round.removals_at_once, name => remove(admin, name))
    wait_until(() => admin.get_json<Boards>("/boards").boards.size == 1)
    if not has_room(game) {
      panic("the boards are gone, but there's still no room for a match")
    }

    if first_board(admin) != standings { panic("the first board has changed") }
  }

  stop(server)
}
