import server/scenarios { move_clock }
import ./scene {
  admin, best, daily, define_board, game_server, join_team, listed, play, rule_out, spring, total,
  with_server,
}

with scenarios

test "a team has the sum of what the rule gives each of its players" {
  with_server(() => {
    game = game_server()
    define_board("b", daily, best, "teams")
    for (player, team) in [("ann", "red"), ("bo", "red"), ("cy", "blue")] {
      join_team(game, player, team)
    }

    play(game, "m1", [("ann", 10), ("bo", 20), ("cy", 45), ("loner", 99)])
    play(game, "m2", [("ann", 25), ("bo", 5)])
    expect listed(game.get("/boards/b/leaders")) == "1 blue 45, 1 red 45"
  })
}

test "points stay with the team that the player was in when the match ended" {
  with_server(() => {
    game = game_server()
    define_board("b", spring, total, "teams")
    join_team(game, "ann", "red")
    play(game, "m1", [("ann", 1)])

    move_clock(1h)
    join_team(game, "ann", "blue")
    expect game.get("/players/ann/team").json_at("team") == `"blue"`
    expect listed(game.get("/boards/b/leaders")) == "1 red 1"
    play(game, "m2", [("ann", 10)])

    move_clock(1h)
    expect game.delete("/players/ann/team").status() == 204
    expect game.get("/players/ann/team").json_at("team") == "null"
    play(game, "m3", [("ann", 100)])
    play(game, "late", [("ann", 1000)], "2027-03-01T09:30:00Z")
    play(game, "before-joining", [("ann", 10_000)], "2027-03-01T08:00:00Z")

    define_board("later", spring, total, "teams")
    expect listed(game.get("/boards/b/leaders")) == "1 red 1001, 2 blue 10"
    expect listed(game.get("/boards/later/leaders")) == "1 red 1001, 2 blue 10"
    expect game.get("/matches/late").text_at("scores.0.team") == "red"
  })
}

test "a disqualification takes points from the team that earned them, and no other" {
  with_server(() => {
    game = game_server()
    define_board("b", spring, best, "teams")
    join_team(game, "ann", "red")
    play(game, "m1", [("ann", 5)])
    play(game, "m2", [("ann", 90)])
    join_team(game, "ann", "blue")
    play(game, "m3", [("ann", 20)])

    expect rule_out(admin(), "m2", "ann").status() == 201
    expect listed(game.get("/boards/b/leaders")) == "1 blue 20, 2 red 5"
    expect rule_out(admin(), "m1", "ann").status() == 201
    expect listed(game.get("/boards/b/leaders")) == "1 blue 20"
  })
}

test "a change of team still takes effect if the clock is then set back" {
  with_server(() => {
    game = game_server()
    define_board("b", spring, total, "teams")
    join_team(game, "ann", "red")
    move_clock(2h)
    join_team(game, "ann", "blue")

    move_clock(-1h)
    play(game, "m1", [("ann", 1)])
    expect listed(game.get("/boards/b/leaders")) == "1 blue 1"
  })
}

test "a change of team that's dated ahead of the clock can be sent again" {
  with_server(() => {
    game = game_server()
    define_board("b", spring, total, "teams")
    move_clock(2h)
    join_team(game, "ann", "blue")

    move_clock(-2h)
    join_team(game, "ann", "blue")
    move_clock(1h)
    play(game, "m1", [("ann", 1)], "2027-03-01T09:30:00Z")
    expect listed(game.get("/boards/b/leaders")) == "1 blue 1"
  })
}

test "a player's team shows since when they've been in it, or out of one" {
  with_server(() => {
    game = game_server()
    expect game.delete("/players/ann/team").status() == 204
    expect game.get("/players/ann/team").body == `{"team":null,"since":null}`

    join_team(game, "ann", "red")
    move_clock(1h)
    join_team(game, "ann", "red")
    expect game.get("/players/ann/team").is_time_near("since", -1h)

    expect game.delete("/players/ann/team").status() == 204
    expect game.get("/players/ann/team").is_time_near("since", 0s)
  })
}

// This was saved by the last build that had no `since`. It has just eve's move to red.
const old_data = embed "../test/old-teams/"

test "a move that an older build saved is dated when it was received" {
  scene.with_saved_data(old_data, () => {
    expect admin().get("/players/eve/team").body
      == `{"team":"red","since":"2027-01-07T03:30:30.920Z"}`
  })
}
