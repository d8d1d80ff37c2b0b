// Fills the built server's memory with matches, to see that a moderator can still make and overturn
// rulings. Then it fills the room that's kept for those, where a disqualification has to work too.
// A scene can't show this, since its full disk refuses even the store's reserve.
import json
import tasks
import time
import web
import ./support/harness { Ban, Entry, Match, Score, Standings, endless_season, put }

// Posts matches between new players until one is refused for want of room.
fn fill(game: web.Client, round: Str) {
  for number in 0..5000 {
    scores = List.filled_by(200, at => Score { player: "{round}-{number}-{at}", points: at })
    put(game, "/matches/{round}-{number}", json.encode(Match { mode: "arena", scores })) catch e {
      if e.code == "507" { return }
      panic("a match was refused for another reason")
    }
  }

  panic("the server never filled up")
}

// Puts new players in teams until that's refused too.
fn fill_the_rest(game: web.Client) {
  body = json.object().put("team", "t".repeat(64)).finish()
  for batch in 0..1000 {
    refusals = tasks.map_index(200, max_tasks: 10, at => {
      put(game, "/players/{(batch * 200 + at).zero_pad(64)}/team", body) catch e {
        if e.code == "507" { return true }
        panic("a move was refused for another reason")
      }

      false
    })

    if refusals.has(true) { return }
  }

  panic("the server never filled up")
}

const board_count = 20
const day_count = 90
const matches_a_day = 112

// Gives "veteran" over 10,000 matches, on daily boards of another mode. Each scores its day's
// number.
fn play_every_day(admin: web.Client, game: web.Client) {
  for number in 0..board_count {
    put(
      admin,
      "/boards/d{number}",
      `{"mode":"race","scoring":{"kind":"best_few","count":100},"period":{"kind":"daily"}}`,
    )
  }

  _ = tasks.map_index(day_count * matches_a_day, max_tasks: 20, number => {
    day = number % day_count
    played = Match {
      mode: "race",
      ended_at: Moment.epoch() + 24h * day,
      scores: [Score { player: "veteran", points: day }],
    }

    put(game, "/matches/r{number}", json.encode(played))
  })
}

fn expect_leader(game: web.Client, path: Url, leader: Entry?) {
  if game.get_json<Standings>(path).entries.first() != leader {
    panic("a board has the wrong leader")
  }
}

fn expect_veteran(game: web.Client, is_ranked: Bool) {
  for day in 0..day_count {
    date = time.date(Moment.epoch() + 24h * day)
    leader: Entry? = if is_ranked {
      Entry { rank: 1, name: "veteran", points: 100 * day }
    } else {
      none
    }

    for number in 0..board_count {
      expect_leader(game, "/boards/d{number}/leaders?day={date}", leader)
    }
  }
}

fn main() {
  server = harness.start(memory_limit: "64M")
  admin = harness.administrator()
  game = harness.with_new_key("game_server")
  moderator = harness.with_new_key("moderator")
  put(
    admin,
    "/boards/b",
    "\{\"mode\":\"arena\",\"scoring\":\{\"kind\":\"best\"},\"period\":{endless_season}}",
  )

  // With a fair score left on the board, the ruling adds data and frees none.
  put(game, "/matches/fair", `{"mode":"arena","scores":[{"player":"cheat","points":1}]}`)
  put(game, "/matches/cheated", `{"mode":"arena","scores":[{"player":"cheat","points":999}]}`)
  play_every_day(admin, game)
  fill(game, "first")

  // A match that was saved can still be repeated.
  put(game, "/matches/fair", `{"mode":"arena","scores":[{"player":"cheat","points":1}]}`)

  ban = moderator.post_json<Ban>("/bans", `{"player":"veteran","reason":"aimbot"}`)
  expect_veteran(game, is_ranked: false)

  // The ban has freed memory, which more matches take before the lift needs it back.
  fill(game, "second")
  _ = moderator.post("/bans/{ban.id}/lift", :json(`{"reason":"appeal"}`))
  expect_veteran(game, is_ranked: true)

  ruling = `{"match_id":"cheated","player":"cheat","reason":"aimbot"}`
  _ = moderator.post("/disqualifications", :json(ruling))
  _ = moderator.post("/reinstatements", :json(ruling))
  expect_leader(game, "/boards/b/leaders?limit=1", Entry { rank: 1, name: "cheat", points: 999 })

  fill_the_rest(game)
  _ = moderator.post("/disqualifications", :json(ruling))
  expect_leader(game, "/boards/b/leaders?limit=1", Entry {
    rank: 1,
    name: "first-0-199",
    points: 199,
  })

  harness.stop(server)
}
