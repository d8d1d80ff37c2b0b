import server/scenarios
import server/two_worlds
import ./scene {
  best, daily, define_board, game_server, join_team, listed, play, signed_in, with_server,
}

with scenarios

test "a player sees their friends' ranks on the board and among themselves" {
  with_server(() => {
    game = game_server()
    define_board("b", daily, best)
    play(game, "m1", [("top", 99), ("di", 7), ("bo", 7), ("other", 5), ("ann", 3), ("ex", 50)])

    ann = signed_in(game, "ann")
    for name in ["di", "bo", "bo", "idle", "ex"] {
      expect ann.put("/friends/{name}", "").status() == 204
    }

    expect ann.delete("/friends/ex").status() == 204
    expect ann.get("/friends").json_at("friends") == `["bo","di","idle"]`

    circle = ann.get("/boards/b/friends")
    expect listed(circle) == "3 bo 7, 3 di 7, 6 ann 3"
    expect [0, 1, 2].map(at => circle.int_at("entries.{at}.circle_rank")) == [1, 1, 3]
    expect listed(signed_in(game, "bo").get("/boards/b/friends")) == "3 bo 7"
    expect game.get("/boards/b/friends").status() == 403
  })
}

test "friends are ranked on the day that's asked for, which only a daily board takes" {
  with_server(() => {
    game = game_server()
    define_board("b", daily, best)
    define_board("season", scene.spring, best)
    play(game, "m1", [("ann", 1), ("bo", 2), ("cy", 3)], "2027-02-28T12:00:00Z")
    play(game, "m2", [("ann", 9)])

    ann = signed_in(game, "ann")
    expect ann.put("/friends/bo", "").status() == 204
    earlier = ann.get("/boards/b/friends?day=2027-02-28")
    expect listed(earlier) == "2 bo 2, 3 ann 1" and earlier.int_at("ranked") == 3
    expect listed(ann.get("/boards/b/friends")) == "1 ann 9"
    expect ann.get("/boards/season/friends?day=2027-02-28").text_at("error") == "not_daily"
  })
}

test "on a board of teams, each friend's team is listed once" {
  with_server(() => {
    game = game_server()
    define_board("b", daily, best, "teams")
    for (player, team) in [("ann", "red"), ("bo", "red"), ("cy", "blue"), ("di", "green")] {
      join_team(game, player, team)
    }

    play(game, "m1", [("ann", 1), ("bo", 2), ("cy", 9), ("di", 5)])
    ann = signed_in(game, "ann")
    for name in ["bo", "cy", "loner"] { _ = ann.put("/friends/{name}", "") }
    expect listed(ann.get("/boards/b/friends")) == "1 blue 9, 3 red 3"
  })
}

test "a player has at most 500 friends, and isn't one of them" {
  with_server(() => {
    ann = signed_in(game_server(), "ann")
    expect ann.put("/friends/ann", "").status() == 400
    for n in 0..500 { expect ann.put("/friends/p{n}", "").status() == 204 }
    expect ann.put("/friends/p500", "").status() == 409
    expect ann.put("/friends/p0", "").status() == 204
  })
}

test "a player can't use up the server's memory with idempotency keys" {
  with_server(() => {
    ann = signed_in(game_server(), "ann").with_header("idempotency-key", "k")
    expect ann.delete("/friends/bo").status() == 204

    // If the key had been kept, another request under it would get 409.
    expect ann.delete("/friends/cy").status() == 204
  })
}

test "nobody else can tell who is on a player's list" {
  set_time_limit(5m)
  two_worlds.run(with_server, worlds => {
    game = game_server()
    define_board("b", daily, best)
    play(game, "m1", [("ann", 1), ("bo", 2), ("cy", 3)])
    (ann, bo) = (signed_in(game, "ann"), signed_in(game, "bo"))
    expect bo.put("/friends/cy", "").status() == 204

    // A game server is left out, since it can issue itself any player's token.
    outsiders = [bo, signed_in(game, "an"), scene.moderator(), scene.admin(), scenarios.anonymous()]
    _ = worlds.secretly(owner: ann, outsiders, () => ann.put("/friends/bo", ""))
    worlds.also_get(["/boards/b/friends", "/boards/b/nearby?name=ann"])
  })
}
