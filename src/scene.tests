// Helpers for the tests that run the real server on a simulated network, disk and clock. A scene
// begins on 2027-03-01, just after 09:00 UTC.
import json
import time
import server/scenarios { Reply, TestClient, as_user }
import ./main

const admin_token = "the-administrators-long-token"

pub fn with_server(scene: fn()) { with_saved_data([], scene) }

// `saved` has the name and contents of each file in the server's data folder.
pub fn with_saved_data(saved: [(Str, [u8])], scene: fn()) {
  paths = saved.map(file => "data/{file.0}")
  files = List.filled_by(paths.size, at => (paths[at][..], saved[at].1))
  scenarios.run(main.main, settings: ["ADMIN_TOKENS=root:{admin_token}"], files: files, scene)
}

pub fn set_clock(to: Str) {
  moment = time.parse(to) else panic("that isn't a time")
  scenarios.move_clock(moment - Moment.from_ms(scenarios.checkpoint().at))
}

pub fn admin() -> TestClient {
  as_user("root").with_header("authorization", "Bearer {admin_token}")
}

pub fn new_key(role: Str) -> Reply {
  admin().post("/keys", json.object().put("label", "a {role}").put("role", role).finish())
}

// Returns a client who sends the token that `issued` holds.
pub fn holder_of(name: Str, issued: Reply) -> TestClient {
  as_user(name).with_header("authorization", "Bearer {issued.text_at("token")}")
}

pub fn game_server() -> TestClient { holder_of("game", new_key("game_server")) }

pub fn moderator() -> TestClient { holder_of("moderator", new_key("moderator")) }

pub fn signed_in(game: TestClient, player: Str) -> TestClient {
  holder_of(player, game.post("/players/{player}/token", ""))
}

pub const daily = `{"kind":"daily"}`
pub const spring = `{"kind":"season","first_day":"2027-02-01","last_day":"2027-04-30"}`
pub const march = `{"kind":"season","first_day":"2027-03-01","last_day":"2027-03-31"}`

pub const best = `{"kind":"best"}`
pub const total = `{"kind":"total"}`
pub const best_two = `{"kind":"best_few","count":2}`

pub fn definition(period: Str, scoring: Str, ranks: Str = "players", mode: Str = "arena") -> Text {
  "\{\"mode\":\"{mode}\",\"period\":{period},\"scoring\":{scoring},\"ranks\":\"{ranks}\"}"
}

// The body that posts a match.
pub fn results(scores: [(Str, Int)], ended_at: Str? = none, mode: Str = "arena") -> Text {
  listed = scores.map(((player, points)) => {
    json.object().put("player", player).put("points", points).finish()
  })

  ending = if ended_at is some(at) { "\"ended_at\":\"{at}\"," } else { "" }
  "\{\"mode\":\"{mode}\",{ending}\"scores\":[{listed.join(",")}]}"
}

pub fn define_board(
  name: Str,
  period: Str,
  scoring: Str,
  ranks: Str = "players",
  mode: Str = "arena",
) {
  expect admin().put("/boards/{name}", definition(period, scoring, ranks, mode)).status() == 201
}

pub fn play(
  game: TestClient,
  id: Str,
  scores: [(Str, Int)],
  ended_at: Str? = none,
  mode: Str = "arena",
) {
  expect game.put("/matches/{id}", results(scores, ended_at, mode)).status() == 201
}

pub fn join_team(game: TestClient, player: Str, team: Str) {
  body = json.object().put("team", team).finish()
  expect game.put("/players/{player}/team", body).status() == 204
}

// Moves the player to `team`, or out of theirs.
pub fn move_since(client: TestClient, player: Str, team: Str?, since: Str) -> Reply {
  path = "/players/{player}/team"
  joined = team else return client.delete("{path}?since={since.percent_encode()}")
  client.put(path, json.object().put("team", joined).put("since", since).finish())
}

pub fn team_of(player: Str) -> Text { admin().get("/players/{player}/team").body }

// As in "409 out_of_order".
pub fn refusal(reply: Reply) -> Text { "{reply.status()} {reply.text_at("error")}" }

pub fn rule_out(client: TestClient, match_id: Str, player: Str) -> Reply {
  body = json.object().put("match_id", match_id).put("player", player).put("reason", "aimbot")
  client.post("/disqualifications", body.finish())
}

pub fn reinstate(client: TestClient, match_id: Str, player: Str, reason: Str = "appeal") -> Reply {
  body = json.object().put("match_id", match_id).put("player", player).put("reason", reason)
  client.post("/reinstatements", body.finish())
}

pub fn ban(client: TestClient, player: Str, from: Str? = none, until: Str? = none) -> Reply {
  var body = json.object().put("player", player).put("reason", "cheating")
  if from is some(moment) { body = body.put("from", moment) }
  if until is some(moment) { body = body.put("until", moment) }
  client.post("/bans", body.finish())
}

// `made` is the reply that made the ban.
pub fn lift_ban(client: TestClient, made: Reply, reason: Str = "appeal") -> Reply {
  client.post("/bans/{made.text_at("id")}/lift", json.object().put("reason", reason).finish())
}

// A reply's entries, as in "1 ann 90, 2 bo 50".
pub fn listed(reply: Reply) -> Text {
  expect reply.status() == 200
  lines = List.filled_by(reply.int_at("entries.size"), at => {
    entry = "entries.{at}"
    "{reply.int_at("{entry}.rank")} {reply.text_at("{entry}.name")} {reply.int_at("{entry}.points")}"
  })

  lines.join(", ")
}

// The first page of a board's leaders, as `listed` shows them.
pub fn leaders(board: Str) -> Text { listed(admin().get("/boards/{board}/leaders")) }

// That field of each item on a page, as in "m2, m1". `items` is the list's name.
pub fn column(reply: Reply, items: Str, field: Str) -> Text {
  expect reply.status() == 200
  List
    .filled_by(reply.int_at("{items}.size"), at => reply.text_at("{items}.{at}.{field}"))
    .join(", ")
}

// Reads a list one item to a page, and returns that field of each. `items` is the list's name.
pub fn page_through(client: TestClient, path: Str, items: Str, field: Str) -> Text {
  var found = List<Text>(), cursor = ""
  for _ in 0..10 {
    page = client.get("{path}{if path.has('?') { "&" } else { "?" }}limit=1&cursor={cursor}")
    expect page.int_at("{items}.size") == 1
    found.push(page.text_at("{items}.0.{field}"))
    if not page.body.contains(`"next"`) { break }
    cursor = page.text_at("next")
  }

  found.join(", ")
}
