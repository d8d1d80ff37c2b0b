// Fills the built server's memory with matches, to see that a moderator can still make and overturn
// rulings. Then it fills the room that's kept for those, where a disqualification has to work too.
// A scene can't show this, since its full disk refuses even the store's reserve.
import exec
import json { Json }
import settings
import tasks
import time
import web

const admin_token = "the-administrators-long-token"

data Issued is Json { token: Text }
data Ban is Json { id: Text }
data Score { player: Text, points: Int }
data Match is Json { mode: Text, ended_at: Moment? = none, scores: List<Score> }
data Entry { name: Text, points: Int }
data Leaders is Json { entries: List<Entry> }

fn client(token: Str) -> web.Client {
  url = settings.url("URL") else panic("URL isn't set")
  web.Client { site: web.site(url), auth: web.bearer_from_secret(token, url) }
}

fn put(api: web.Client, path: Url, body: Text) {
  _ = api.request(path, web.Request {
    method: "PUT",
    body: :bytes("application/json", copy body.bytes),
  })
}

// Posts matches between new players until one is refused for want of room.
fn fill(game: web.Client, round: Str) {
  for number in 0..5000 {
    scores = List.filled_by(200, at => Score { player: "{round}-{number}-{at}", points: at })
    put(game, "/matches/{round}-{number}", json.encode(Match { mode: "arena", scores })) catch e {
      if e.code == "507" { return }
      panic("a match was refused for another reason")
    }
  }

  panic("the server never filled up")
}

// Puts new players in teams until that's refused too.
fn fill_the_rest(game: web.Client) {
  body = json.object().put("team", "t".repeat(64)).finish()
  for batch in 0..1000 {
    refusals = tasks.map_index(200, max_tasks: 10, at => {
      put(game, "/players/{(batch * 200 + at).zero_pad(64)}/team", body) catch e {
        if e.code == "507" { return true }
        panic("a move was refused for another reason")
      }

      false
    })

    if refusals.has(true) { return }
  }

  panic("the server never filled up")
}

const board_count = 20
const day_count = 90
const matches_a_day = 112

// Gives "veteran" over 10,000 matches, on daily boards of another mode. Each scores its day's
// number.
fn play_every_day(admin: web.Client, game: web.Client) {
  for number in 0..board_count {
    put(
      admin,
      "/boards/d{number}",
      `{"mode":"race","scoring":{"kind":"best_few","count":100},"period":{"kind":"daily"}}`,
    )
  }

  _ = tasks.map_index(day_count * matches_a_day, max_tasks: 20, number => {
    day = number % day_count
    played = Match {
      mode: "race",
      ended_at: Moment.epoch() + 24h * day,
      scores: [Score { player: "veteran", points: day }],
    }

    put(game, "/matches/r{number}", json.encode(played))
  })
}

fn expect_leader(game: web.Client, path: Url, leader: Entry?) {
  if game.get_json<Leaders>(path).entries.first() != leader {
    panic("a board has the wrong leader")
  }
}

fn expect_veteran(game: web.Client, is_ranked: Bool) {
  for day in 0..day_count {
    date = time.date(Moment.epoch() + 24h * day)
    leader: Entry? = if is_ranked { Entry { name: "veteran", points: 100 * day } } else { none }
    for number in 0..board_count {
      expect_leader(game, "/boards/d{number}/leaders?day={date}", leader)
    }
  }
}

fn main() {
  program = settings.program("PROGRAM") else panic("PROGRAM isn't set")
  options = exec.Start {
    output: :pipe,
    error: :inherit,
    settings: [
      exec.EnvVar { name: "ADMIN_TOKENS", value: "root:the-administrators-long-token" },
      exec.EnvVar { name: "STET_MEMORY", value: "64M" },
    ],
    overrides: exec.any_environment(),
  }

  :started(server) = exec.start(program, options) else panic("the server didn't start")
  if Exec.stream(server, :output)?.next() is none { panic("the server didn't start") }

  admin = client(admin_token)
  game = client(admin.post_json<Issued>("/keys", `{"label":"game","role":"game_server"}`).token)
  moderator = client(admin.post_json<Issued>("/keys", `{"label":"mia","role":"moderator"}`).token)
  put(
    admin,
    "/boards/b",
    `{"mode":"arena","scoring":{"kind":"best"},"period":{"kind":"season","first_day":"0000-01-01","last_day":"9999-12-31"}}`,
  )

  // With a fair score left on the board, the ruling adds data and frees none.
  put(game, "/matches/fair", `{"mode":"arena","scores":[{"player":"cheat","points":1}]}`)
  put(game, "/matches/cheated", `{"mode":"arena","scores":[{"player":"cheat","points":999}]}`)
  play_every_day(admin, game)
  fill(game, "first")

  // A match that was saved can still be repeated.
  put(game, "/matches/fair", `{"mode":"arena","scores":[{"player":"cheat","points":1}]}`)

  ban = moderator.post_json<Ban>("/bans", `{"player":"veteran","reason":"aimbot"}`)
  expect_veteran(game, is_ranked: false)

  // The ban has freed memory, which more matches take before the lift needs it back.
  fill(game, "second")
  _ = moderator.post("/bans/{ban.id}/lift", :json(`{"reason":"appeal"}`))
  expect_veteran(game, is_ranked: true)

  ruling = `{"match_id":"cheated","player":"cheat","reason":"aimbot"}`
  _ = moderator.post("/disqualifications", :json(ruling))
  _ = moderator.post("/reinstatements", :json(ruling))
  expect_leader(game, "/boards/b/leaders?limit=1", Entry { name: "cheat", points: 999 })

  fill_the_rest(game)
  _ = moderator.post("/disqualifications", :json(ruling))
  expect_leader(game, "/boards/b/leaders?limit=1", Entry { name: "first-0-199", points: 199 })

  if exec.stop(server, :term, 10s) is not :exited(0) { panic("the server didn't stop cleanly") }
}
