import server/scenarios
import ./scene { admin, game_server, join_team, page_through, play, rule_out, with_server }

with scenarios

test "a player's scores are listed with their matches, teams and rulings" {
  with_server(() => {
    game = game_server()
    join_team(game, "ann", "red")
    play(game, "m1", [("ann", 10), ("bo", 20)], "2027-02-28T10:00:00Z", mode: "race")
    play(game, "m2", [("ann", 30), ("anna", 40)])
    expect rule_out(admin(), "m1", "ann").status() == 201

    reply = game.get("/players/ann/scores")
    expect reply.int_at("scores.size") == 2
    expect reply.text_at("scores.0.team") == "red" and reply.int_at("scores.0.points") == 30
    expect reply.json_at("scores.0.disqualified") == "false"
    expect reply.json_at("scores.1")
      == `{"match_id":"m1","mode":"race","ended_at":"2027-02-28T10:00:00.000Z","points":10,"disqualified":true}`
    expect game.get("/players/zed/scores").body == `{"scores":[]}`
  })
}

test "scores are paged by when they ended, and then by match id, both descending" {
  with_server(() => {
    game = game_server()
    for id in ["m10", "m9", "m1"] { play(game, id, [("ann", 1)], "2027-02-27T10:00:00Z") }
    play(game, "a", [("ann", 1)], "2027-02-27T10:00:00.000001Z")
    play(game, "z", [("ann", 1)], "1969-12-31T10:00:00Z")

    expect page_through(game, "/players/ann/scores", "scores", "match_id") == "a, m9, m10, m1, z"
  })
}
