// Runs the largest input that the limits allow through each route of the built server, and then
// kills it, to see that the standings are really on the disk.
import exec
import json { Json }
import tasks
import web
import ./support/harness { Ban, Entry, Match, Score, Standings, endless_season, put }

const board_count = 20
const player_count = 200
const match_count = 110
const top_score = 1_000_000_000

data BoardStatus is Json { status: Text }
data Listed { points: Int }
data Scores is Json { scores: List<Listed> }
data Movement is Json { today: Entry }

fn long_name(number: Int) -> Text { number.zero_pad(64) }

fn define_board(admin: web.Client, number: Int) {
  ranks = if number % 2 == 0 { "players" } else { "teams" }
  put(
    admin,
    "/boards/{long_name(number)}",
    """
      \{"mode": "{long_name(0)}", "ranks": "{ranks}", "scoring": \{"kind": "best_few", "count": 100},
      "period": {endless_season}}
      """,
  )
}

fn move_since_year_0(game: web.Client, player: Int, team: Int) {
  body = json.object().put("team", long_name(team)).put("since", "0000-01-01T00:00:00Z")
  put(game, "/players/{long_name(player)}/team", body.finish())
}

fn is_too_late_to_move(game: web.Client) -> Bool {
  move_since_year_0(game, 0, team: 1) catch e { return e.code == "409" }
  false
}

fn main() {
  var server = harness.start()
  admin = harness.administrator()
  game = harness.with_new_key("game_server")
  player = harness.signed_in(game, long_name(0))
  for number in 1..=500 { put(player, "/friends/{long_name(number)}", "") }
  for number in 0..player_count { move_since_year_0(game, number, team: number) }

  // Each player has a point less than the one before, in every match.
  for number in 1..board_count { define_board(admin, number) }
  scores =
    List.filled_by(player_count, at => Score { player: long_name(at), points: top_score - at })
  results = json.encode(Match { mode: long_name(0), scores })
  for number in 0..match_count { put(game, "/matches/{long_name(number)}", results) }
  if not is_too_late_to_move(game) { panic("a change was dated back past posted matches") }

  // The last board has them all to catch up on.
  define_board(admin, 0)
  reason = "é".repeat(1000)
  ruling = json.object()
    .put("match_id", long_name(0))
    .put("player", long_name(0))
    .put("reason", reason)
    .finish()
  _ = admin.post("/disqualifications", :json(ruling))

  _ = admin.post("/reinstatements", :json(ruling))
  new_ban = json.object().put("player", long_name(1)).put("reason", reason).finish()
  ban = admin.post_json<Ban>("/bans", new_ban)
  _ = admin.post("/bans/{ban.id}/lift", :json(json.object().put("reason", reason).finish()))
  _ = admin.post("/disqualifications", :json(ruling))

  _ = exec.stop(server, :kill, 0s)
  server = harness.start()
  while admin.get_json<BoardStatus>("/boards/{long_name(0)}").status != "ready" {
    _ = tasks.sleep(50ms)
  }

  expected = List.filled_by(player_count, at => {
    Entry { rank: at + 1, name: long_name(at), points: 100 * (top_score - at) }
  })

  for number in 0..board_count {
    board = long_name(number)
    leaders = player.get_json<Standings>("/boards/{board}/leaders?limit=200")
    nearby = player.get_json<Standings>("/boards/{board}/nearby?radius=100&name={long_name(100)}")
    friends = player.get_json<Standings>("/boards/{board}/friends")
    if [leaders, nearby, friends].any(read => read.entries != expected) {
      panic("a table is wrong")
    }

    if player.get_json<Movement>("/boards/{board}/movement").today != expected[0] {
      panic("a movement is wrong")
    }
  }

  behind = admin.get_json<Scores>("/players/{long_name(0)}/scores?board={long_name(0)}&limit=200")
  if behind.scores.sum(score => score.points) != expected[0].points {
    panic("the scores don't add up")
  }

  _ = admin.request("/boards/{long_name(0)}", web.Request { method: "DELETE" })
  harness.stop(server)
}
