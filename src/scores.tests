import server/scenarios
import ./scene {
  admin, best, best_two, column, daily, define_board, spring, total, game_server, join_team,
  page_through, play, refusal, rule_out, with_server,
}

with scenarios

test "a player's scores are listed with their matches, teams and rulings" {
  with_server(() => {
    game = game_server()
    join_team(game, "ann", "red")
    play(game, "m1", [("ann", 10), ("bo", 20)], "2027-02-28T10:00:00Z", mode: "race")
    play(game, "m2", [("ann", 30), ("anna", 40)])
    expect rule_out(admin(), "m1", "ann").status() == 201

    reply = game.get("/players/ann/scores")
    expect reply.int_at("scores.size") == 2
    expect reply.text_at("scores.0.team") == "red" and reply.int_at("scores.0.points") == 30
    expect reply.json_at("scores.0.disqualified") == "false"
    expect reply.json_at("scores.1")
      == `{"match_id":"m1","mode":"race","ended_at":"2027-02-28T10:00:00.000Z","points":10,"disqualified":true}`
    expect game.get("/players/zed/scores").body == `{"scores":[]}`
  })
}

test "scores are paged by when they ended, and then by match id, both descending" {
  with_server(() => {
    game = game_server()
    for id in ["m10", "m9", "m1"] { play(game, id, [("ann", 1)], "2027-02-27T10:00:00Z") }
    play(game, "a", [("ann", 1)], "2027-02-27T10:00:00.000001Z")
    play(game, "z", [("ann", 1)], "1969-12-31T10:00:00Z")

    expect page_through(game, "/players/ann/scores", "scores", "match_id") == "a, m9, m10, m1, z"
  })
}

fn behind(query: Str) -> Text {
  column(admin().get("/players/ann/scores?{query}"), "scores", "match_id")
}

test "a board's list has just the valid scores in its mode and period" {
  with_server(() => {
    game = game_server()
    define_board("day", daily, total)
    define_board("spring", spring, total)
    play(game, "january", [("ann", 1)], "2027-01-31T23:59:59.999999Z")
    play(game, "first", [("ann", 0)], "2027-02-01T00:00:00Z")
    play(game, "today", [("ann", -5)], "2027-03-01T00:00:00Z")
    play(game, "race", [("ann", 1)], mode: "race")
    play(game, "cheated", [("ann", 999)])
    expect rule_out(admin(), "cheated", "ann").status() == 201

    expect behind("board=spring") == "today, first" and behind("board=day") == "today"
    expect behind("board=day&day=2027-01-31") == "january"
    expect behind("board=day&day=2027-02-02") == ""
    expect page_through(game, "/players/ann/scores?board=spring", "scores", "match_id")
      == "today, first"
  })
}

test "of equal scores, the one that ended earlier counts, and then the lower match id" {
  with_server(() => {
    game = game_server()
    define_board("one", spring, best)
    define_board("two", spring, best_two)
    play(game, "a", [("ann", 50)], "2027-02-28T10:00:00Z")
    for id in ["m9", "m10"] { play(game, id, [("ann", 50)], "2027-02-27T10:00:00Z") }
    play(game, "low", [("ann", 49)], "2027-02-26T10:00:00Z")
    expect behind("board=one") == "m10" and behind("board=two") == "m9, m10"

    play(game, "high", [("ann", 51)])
    expect behind("board=one") == "high" and behind("board=two") == "high, m10"
  })
}

test "a list is refused for a board of teams, a missing board, or a day without a daily board" {
  with_server(() => {
    define_board("teams", spring, total, "teams")
    define_board("spring", spring, total)
    for query in ["board=teams", "board=spring&day=2027-03-01", "day=2027-03-01"] {
      expect admin().get("/players/ann/scores?{query}").status() == 400
    }

    expect admin().get("/players/ann/scores?board=missing").status() == 404
  })
}

test "a list is refused for its board, then for its day, and then for its cursor" {
  with_server(() => {
    scene.set_clock("2027-03-10T12:00:00Z")
    define_board("s", spring, total)
    define_board("t", spring, total, "teams")
    path = "/players/ann/scores?cursor=junk"
    expect admin().get("{path}&day=2027-01-05&board=none").status() == 404
    expect refusal(admin().get("{path}&day=2027-01-05&board=t")) == "400 board_of_teams"
    expect refusal(admin().get("{path}&day=2027-01-05&board=s")) == "400 not_daily"
    expect refusal(admin().get("{path}&day=2027-01-05")) == "400 not_daily"
    expect refusal(admin().get("{path}&board=s")) == "400 bad_cursor"
  })
}
