// Fills the built server's memory with matches, to see that a moderator can still disqualify a
// score. A scene can't show this, since its full disk refuses even the store's reserve.
import exec
import json { Json }
import settings
import web

const admin_token = "the-administrators-long-token"

data Issued is Json { token: Text }
data Score { player: Text, points: Int }
data Match is Json { mode: Text, scores: List<Score> }
data Entry { name: Text }
data Leaders is Json { entries: List<Entry> }

fn client(token: Str) -> web.Client {
  url = settings.url("URL") else panic("URL isn't set")
  web.Client { site: web.site(url), auth: web.bearer_from_secret(token, url) }
}

fn put(api: web.Client, path: Url, body: Text) {
  _ = api.request(path, web.Request {
    method: "PUT",
    body: :bytes("application/json", copy body.bytes),
  })
}

// Posts matches between new players until one is refused for want of room.
fn fill(game: web.Client) {
  for number in 0..5000 {
    scores = List.filled_by(200, at => Score { player: "p{number}-{at}", points: at })
    put(game, "/matches/m{number}", json.encode(Match { mode: "arena", scores })) catch e {
      if e.code == "507" { return }
      panic("a match was refused for another reason")
    }
  }

  panic("the server never filled up")
}

fn main() {
  program = settings.program("PROGRAM") else panic("PROGRAM isn't set")
  options = exec.Start {
    output: :pipe,
    error: :inherit,
    settings: [
      exec.EnvVar { name: "ADMIN_TOKENS", value: "root:the-administrators-long-token" },
      exec.EnvVar { name: "STET_MEMORY", value: "64M" },
    ],
    overrides: exec.any_environment(),
  }

  :started(server) = exec.start(program, options) else panic("the server didn't start")
  if Exec.stream(server, :output)?.next() is none { panic("the server didn't start") }

  admin = client(admin_token)
  game = client(admin.post_json<Issued>("/keys", `{"label":"game","role":"game_server"}`).token)
  moderator = client(admin.post_json<Issued>("/keys", `{"label":"mia","role":"moderator"}`).token)
  put(
    admin,
    "/boards/b",
    `{"mode":"arena","scoring":{"kind":"best"},"period":{"kind":"season","first_day":"0000-01-01","last_day":"9999-12-31"}}`,
  )

  // With a fair score left on the board, the ruling adds data and frees none.
  put(game, "/matches/fair", `{"mode":"arena","scores":[{"player":"cheat","points":1}]}`)
  put(game, "/matches/cheated", `{"mode":"arena","scores":[{"player":"cheat","points":999}]}`)
  fill(game)

  _ = moderator.post(
    "/disqualifications",
    :json(`{"match_id":"cheated","player":"cheat","reason":"aimbot"}`),
  )
  if game.get_json<Leaders>("/boards/b/leaders?limit=1").entries != [Entry { name: "p0-199" }] {
    panic("the cheat still leads")
  }

  if exec.stop(server, :term, 10s) is not :exited(0) { panic("the server didn't stop cleanly") }
}
