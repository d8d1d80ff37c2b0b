// Fills the built server's memory with new boards, to see that removing them is the cure. A scene
// can't show this, since it has no memory limit.
import exec
import json { Json }
import random
import tasks
import web
import ./support/harness { Match, Score, Standings, endless_season, put }

data Board { name: Text }
data Boards is Json { boards: List<Board> }

// The gate's development build has 11 MB of code, and under about 90 MB the runtime stops any of
// its writes when memory is full. To try the optimized build at 64 MB, set MEMORY=64M and
// NAME_SIZE=1.
fn start() -> exec.Child {
  harness.start(Env.get("MEMORY") else "96M", shows_log: false)
}

// Longer names fill memory sooner.
fn player_name(number: Int) -> Text {
  "p{number}".pad_end(Env.get("NAME_SIZE")?.to_int() else 48, '_')
}

fn define(admin: web.Client, name: Str, period: Str, scoring: Str) {
  put(admin, "/boards/{name}", "\{\"mode\":\"arena\",\"period\":{period},\"scoring\":{scoring}}")
}

// 600 matches over the last 30 days, each with 200 players out of 20,000.
fn play_a_month(game: web.Client) {
  var rng = random.new(1)
  for number in 0..600 {
    var players = Set<Int>()
    while players.size < 200 { players.add(rng.below(20_000)) }
    scores =
      players.keys().map(player => Score { player: player_name(player), points: rng.below(1000) })
    played = Match { mode: "arena", ended_at: Clock.now() - 1h * rng.below(30 * 24), scores }
    put(game, "/matches/m{number}", json.encode(played))
  }
}

// Posts a match that no board counts, unless there's no room for it.
fn has_room(game: web.Client) -> Bool {
  played = Match { mode: "other", scores: [Score { player: "ann", points: 1 }] }
  put(game, "/matches/x{Clock.now().micros()}", json.encode(played)) catch e {
    if e.code == "507" { return false }
    panic("a match was refused for another reason")
  }

  true
}

fn wait_until<E>(is_done: fn() -> Bool fails E) {
  deadline = Clock.monotonic() + 3m
  while not is_done() {
    if Clock.monotonic() > deadline { panic("that took too long") }
    _ = tasks.sleep(10ms)
  }
}

fn first_board(admin: web.Client) -> Standings {
  admin.get_json<Standings>("/boards/first/leaders")
}

fn remove(admin: web.Client, name: Str) {
  key = "{name}-{Clock.now().micros()}"
  _ = admin.request("/boards/{name}", web.Request {
    method: "DELETE",
    headers: [("idempotency-key", key)],
  })
}

data Round { period: Text, names: List<Text>, restarts: Bool, removals_at_once: Int }

// The longest names make the largest batches.
const rounds = [
  Round {
    period: endless_season,
    names: List.filled_by(13, n => "b{n}"),
    restarts: true,
    removals_at_once: 1,
  },
  Round {
    period: `{"kind":"daily"}`,
    names: List.filled_by(3, n => n.zero_pad(64)),
    restarts: false,
    removals_at_once: 3,
  },
]

fn main() {
  var server = start()
  admin = harness.administrator()
  game = harness.with_new_key("game_server")
  define(admin, "first", endless_season, `{"kind":"total"}`)
  play_a_month(game)
  standings = first_board(admin)

  for round in rounds {
    for name in round.names {
      define(admin, name, round.period, `{"kind":"best_few","count":100}`)
    }

    wait_until(() => not has_room(game))
    if round.restarts {
      harness.stop(server, 30s)
      server = start()
    }

    // Matches stop first, and the boards go on counting for some seconds.
    _ = tasks.sleep(8s)
    _ = tasks.map(round.names, max_tasks: round.removals_at_once, name => remove(admin, name))
    wait_until(() => admin.get_json<Boards>("/boards").boards.size == 1)
    if not has_room(game) {
      panic("the boards are gone, but there's still no room for a match")
    }

    if first_board(admin) != standings { panic("the first board has changed") }
  }

  harness.stop(server, 30s)
}
