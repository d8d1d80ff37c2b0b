// Bans and disqualifications together, in one story of scores being found, players banned and
// rulings overturned.
import server/scenarios { TestClient, kill, move_clock, start }
import ./scene {
  ban, best, best_two, column, daily, define_board, join_team, leaders, lift_ban, march, play,
  reinstate, rule_out, total,
}

fn set_up(game: TestClient) {
  define_board("s", march, best_two)
  define_board("d", daily, best)
  define_board("t", march, total, "teams")
  for (player, team) in [("ann", "red"), ("eve", "red"), ("bo", "blue")] {
    join_team(game, player, team)
  }

  move_clock(24h * 9 + 3h)  // to noon on 10 March
  play(game, "m1", [("ann", 50), ("bo", 50), ("eve", 40)], "2027-03-08T10:00:00Z")
  play(game, "m2", [("ann", 20), ("bo", 30), ("eve", 900)], "2027-03-09T10:00:00Z")
  play(game, "m3", [("ann", 30), ("eve", 40)], "2027-03-10T10:00:00Z")
}

fn find_the_scores(game: TestClient, mia: TestClient) {
  all = mia.get("/players/eve/scores")
  expect column(all, "scores", "match_id") == "m3, m2, m1"
    and column(all, "scores", "team") == "red, red, red"
  expect column(mia.get("/players/eve/scores?board=s"), "scores", "match_id") == "m2, m1"
  expect leaders("s") == "1 eve 940, 2 ann 80, 2 bo 80"
  expect column(mia.get("/players/eve/scores?board=d&day=2027-03-08"), "scores", "match_id") == "m1"
  expect mia.get("/players/eve/scores?board=t").status() == 400
  expect scene.signed_in(game, "eve").get("/players/eve/scores").status() == 403
  expect mia.get("/players/zed/scores").json_at("scores") == "[]"
}

fn ban_and_lift(game: TestClient, mia: TestClient) {
  made = ban(mia, "eve", from: "2027-03-09T10:00:00Z")
  expect made.status() == 201
  expect leaders("s") == "1 ann 80, 1 bo 80, 3 eve 40"
  movement = mia.get("/boards/s/movement?name=ann")
  expect movement.int_at("yesterday.rank") == 2 and movement.int_at("places_gained") == 1
  expect leaders("t") == "1 red 140, 2 blue 80" and leaders("d") == "1 ann 30"
  expect mia.get("/matches/m2").json_at("scores.2.disqualified") == "true"
  again = ban(mia, "eve", from: "2027-03-09T10:00:00Z")
  expect again.status() == 200 and again.text_at("id") == made.text_at("id")

  join_team(game, "eve", "blue")
  posted = game.put("/matches/m4", scene.results([("eve", 500), ("bo", 10)]))
  expect posted.status() == 201 and posted.json_at("scores.1.disqualified") == "true"
  play(game, "m0", [("eve", 45)], "2027-03-07T10:00:00Z")
  expect leaders("s") == "1 eve 85, 2 ann 80, 2 bo 80" and leaders("t") == "1 red 185, 2 blue 90"

  expect rule_out(mia, "m2", "eve").status() == 201 and lift_ban(mia, made).status() == 200
  expect mia.get("/bans").text_at("bans.0.overturned.reason") == "appeal"
  expect column(mia.get("/players/eve/scores?board=s"), "scores", "match_id") == "m4, m0"
  expect leaders("s") == "1 eve 545, 2 ann 80, 2 bo 80" and leaders("t") == "1 blue 590, 2 red 225"
}

fn reinstate_and_disqualify_again(mia: TestClient) {
  expect reinstate(mia, "m2", "eve", "fair play").status() == 200
  expect leaders("s") == "1 eve 1400, 2 ann 80, 2 bo 80"
    and leaders("t") == "1 red 1125, 2 blue 590"
  again = reinstate(mia, "m2", "eve", "another reason")
  expect again.status() == 200 and again.text_at("overturned.reason") == "fair play"
  expect reinstate(mia, "m2", "ann").status() == 404

  expect rule_out(mia, "m2", "eve").status() == 201
  expect leaders("s") == "1 eve 545, 2 ann 80, 2 bo 80"
  log = mia.get("/disqualifications")
  expect log.int_at("disqualifications.size") == 2
  expect [0, 1].map(at => log.json_at("disqualifications.{at}").contains("overturned"))
    == [false, true]
}

fn overlap_two_bans(mia: TestClient) {
  (always, early) = (ban(mia, "bo"), ban(mia, "bo", until: "2027-03-09T10:00:00Z"))
  expect always.status() == 201 and early.status() == 201
  expect leaders("s") == "1 eve 545, 2 ann 80" and leaders("d") == "1 eve 500, 2 ann 30"
  expect leaders("t") == "1 blue 500, 2 red 225"

  expect lift_ban(mia, always).status() == 200
  expect leaders("s") == "1 eve 545, 2 ann 80, 3 bo 40" and leaders("t") == "1 blue 540, 2 red 225"
  expect column(mia.get("/bans?player=bo"), "bans", "id")
    == "{early.text_at("id")}, {always.text_at("id")}"
}

test "a cheat is found, banned, and cleared of all but one score" with scenarios {
  scene.with_server(() => {
    (game, mia) = (scene.game_server(), scene.moderator())
    set_up(game)
    find_the_scores(game, mia)
    ban_and_lift(game, mia)
    reinstate_and_disqualify_again(mia)
    overlap_two_bans(mia)

    expect ban(mia, "ann", "2027-03-09T10:00:00Z", "2027-03-09T10:00:00Z").status() == 400
    expect ban(game, "ann").status() == 403 and reinstate(game, "m2", "eve").status() == 403
    expect lift_ban(game, ban(mia, "zed")).status() == 403

    kill()
    start([])
    define_board("new", march, best_two)
    expect leaders("new") == "1 eve 545, 2 ann 80, 3 bo 40" and leaders("s") == leaders("new")
  })
}
