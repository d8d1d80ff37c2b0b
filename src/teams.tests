import server/scenarios { move_clock, power_loss, start }
import server/store
import ./ledger { Match, Score }
import ./rosters { Move }
import ./scene {
  admin, best, daily, define_board, game_server, join_team, listed, play, refusal, rule_out, spring,
  team_of, total, with_server,
}

with scenarios

test "a team has the sum of what the rule gives each of its players" {
  with_server(() => {
    game = game_server()
    define_board("b", daily, best, "teams")
    for (player, team) in [("ann", "red"), ("bo", "red"), ("cy", "blue")] {
      join_team(game, player, team)
    }

    play(game, "m1", [("ann", 10), ("bo", 20), ("cy", 45), ("loner", 99)])
    play(game, "m2", [("ann", 25), ("bo", 5)])
    expect listed(game.get("/boards/b/leaders")) == "1 blue 45, 1 red 45"
  })
}

test "points stay with the team that the player was in when the match ended" {
  with_server(() => {
    game = game_server()
    define_board("b", spring, total, "teams")
    join_team(game, "ann", "red")
    play(game, "m1", [("ann", 1)])

    move_clock(1h)
    join_team(game, "ann", "blue")
    expect game.get("/players/ann/team").json_at("team") == `"blue"`
    expect listed(game.get("/boards/b/leaders")) == "1 red 1"
    play(game, "m2", [("ann", 10)])

    move_clock(1h)
    expect game.delete("/players/ann/team").status() == 204
    expect game.get("/players/ann/team").json_at("team") == "null"
    play(game, "m3", [("ann", 100)])
    play(game, "late", [("ann", 1000)], "2027-03-01T09:30:00Z")
    play(game, "before-joining", [("ann", 10_000)], "2027-03-01T08:00:00Z")

    define_board("later", spring, total, "teams")
    expect listed(game.get("/boards/b/leaders")) == "1 red 1001, 2 blue 10"
    expect listed(game.get("/boards/later/leaders")) == "1 red 1001, 2 blue 10"
    expect game.get("/matches/late").text_at("scores.0.team") == "red"
  })
}

test "a disqualification takes points from the team that earned them, and no other" {
  with_server(() => {
    game = game_server()
    define_board("b", spring, best, "teams")
    join_team(game, "ann", "red")
    play(game, "m1", [("ann", 5)])
    play(game, "m2", [("ann", 90)])
    join_team(game, "ann", "blue")
    play(game, "m3", [("ann", 20)])

    expect rule_out(admin(), "m2", "ann").status() == 201
    expect listed(game.get("/boards/b/leaders")) == "1 blue 20, 2 red 5"
    expect rule_out(admin(), "m1", "ann").status() == 201
    expect listed(game.get("/boards/b/leaders")) == "1 blue 20"
  })
}

test "a change of team still takes effect if the clock is then set back" {
  with_server(() => {
    game = game_server()
    define_board("b", spring, total, "teams")
    join_team(game, "ann", "red")
    move_clock(2h)
    join_team(game, "ann", "blue")

    move_clock(-1h)
    play(game, "m1", [("ann", 1)])
    expect listed(game.get("/boards/b/leaders")) == "1 blue 1"
  })
}

test "a change of team that's dated ahead of the clock can be sent again" {
  with_server(() => {
    game = game_server()
    define_board("b", spring, total, "teams")
    move_clock(2h)
    join_team(game, "ann", "blue")

    move_clock(-2h)
    join_team(game, "ann", "blue")
    move_clock(1h)
    play(game, "m1", [("ann", 1)], "2027-03-01T09:30:00Z")
    expect listed(game.get("/boards/b/leaders")) == "1 blue 1"
  })
}

test "a player's team shows since when they've been in it, or out of one" {
  with_server(() => {
    game = game_server()
    expect game.delete("/players/ann/team").status() == 204
    expect game.get("/players/ann/team").body == `{"team":null,"since":null}`

    join_team(game, "ann", "red")
    move_clock(1h)
    join_team(game, "ann", "red")
    expect game.get("/players/ann/team").is_time_near("since", -1h)

    expect game.delete("/players/ann/team").status() == 204
    expect game.get("/players/ann/team").is_time_near("since", 0s)
  })
}

test "a change counts from the very moment of its `since`, and a restart keeps that moment" {
  team: Str? = each(some("blue"), none)
  with_server(() => {
    game = game_server()
    define_board("b", spring, total, "teams")
    expect scene.move_since(game, "ann", "red", "0000-01-01T00:00:00Z").status() == 204
    since = "2027-03-01T10:00:00.123456+02:00"
    expect scene.move_since(game, "ann", team, since).status() == 204
    shown = game.get("/players/ann/team")
    expect shown.text_at("since") == "2027-03-01T08:00:00.123456Z"

    power_loss()
    start([])
    expect scene.move_since(game, "ann", team, since).status() == 204
    expect team_of("ann") == shown.body
    play(game, "before", [("ann", 1)], "2027-03-01T08:00:00.123455Z")
    play(game, "then", [("ann", 10)], since)
    expect listed(game.get("/boards/b/leaders"))
      == if team is none { "1 red 1" } else { "1 blue 10, 2 red 1" }
  })
}

test "a `since` that can't be right gets 400, whatever the player's team and changes" {
  with_server(() => {
    game = game_server()
    join_team(game, "ann", "red")
    was = team_of("ann")
    for since in [
      "",
      "yesterday",
      "2027-03-01",
      "2027-03-01T09:00:00",
      "2027-03-01T09:01:02Z",
      "9999-12-31T23:59:59-23:59",
      "0000-01-01T00:00:59.999999+00:01",
    ] {
      for team in [some("red"), some("blue"), none] {
        expect scene.move_since(game, "ann", team, since).status() == 400
      }
    }

    expect team_of("ann") == was
  })
}

test "a `since` up to a minute ahead means now, which is after a match that has just ended" {
  now = Moment.epoch()
  var rosters = Rosters(), matches: Matches = store.Table()
  scores = [Score { player: "ann", points: 1, team: none }]
  matches.insert("m1", Match { mode: "arena", ended_at: now, posted_at: now, scores })
  expect move_since(edit rosters, matches, "ann", "red", now + 1m + 1us, now) fails error.Error {
    status: 400,
    ..,
  }

  expect move_since(edit rosters, matches, "ann", "red", now - 1us, now) fails error.Error {
    status: 409,
    ..,
  }

  move_since(edit rosters, matches, "ann", "red", now + each(0s, 1us, 1m), now)
  expect rosters.moves.all().values() == [Move { team: "red", at: now }]
}

test "a `since` from a fast clock can be sent again, before or after its time has come" {
  with_server(() => {
    game = game_server()
    expect scene.move_since(game, "ann", "red", "2027-03-01T09:00:50Z").status() == 204
    was = team_of("ann")
    for _ in 0..2 {
      move_clock(40s)
      expect scene.move_since(game, "ann", "red", "2027-03-01T09:00:50Z").status() == 204
      expect team_of("ann") == was
    }
  })
}

test "a change can't be dated back past a posted match, even one that doesn't count today" {
  (first, next): (Str?, Str?) =
    each((some("red"), some("blue")), (some("red"), none), (none, some("blue")))
  with_server(() => {
    game = game_server()
    expect scene.move_since(game, "ann", first, "2027-03-01T05:00:00Z").status() == 204
    play(game, "m1", [("ann", 1)], "2027-03-01T06:00:00Z")
    play(game, "m2", [("ann", 1)], "2027-03-01T07:00:00Z", "race")
    play(game, "without-ann", [("bo", 1)], "2027-03-01T08:00:00Z")
    expect rule_out(admin(), "m2", "ann").status() == 201
    (was, recorded) = (team_of("ann"), game.get("/players/ann/scores").body)

    for since in ["2027-03-01T05:00:00Z", "2027-03-01T06:30:00Z", "2027-03-01T07:00:00Z"] {
      refused = scene.move_since(game, "ann", next, since)
      expect refusal(refused) == "409 already_played" and refused.contains("2027-03-01T07:00:00")
      expect scene.move_since(game, "ann", first, since).status() == 204
      expect team_of("ann") == was
    }

    expect scene.move_since(game, "ann", next, "2027-03-01T07:00:00.000001Z").status() == 204
    expect team_of("ann") != was and game.get("/players/ann/scores").body == recorded
  })
}

test "after the clock is set back, a `since` goes by the change that was received last" {
  with_server(() => {
    game = game_server()
    move_clock(2h)
    join_team(game, "ann", "red")
    play(game, "m1", [("ann", 1)])

    move_clock(-2h)
    for team in ["red", "blue"] {
      expect refusal(scene.move_since(game, "ann", team, "2027-03-01T09:00:30Z"))
        == "409 out_of_order"
    }

    // The match is dated ahead of the clock, and is in the way of any team but its own.
    join_team(game, "ann", "blue")
    move_clock(1h)
    expect refusal(scene.move_since(game, "ann", "green", "2027-03-01T09:30:00Z"))
      == "409 already_played"
    expect scene.move_since(game, "ann", "red", "2027-03-01T09:30:00Z").status() == 204
    expect team_of("ann") == `{"team":"red","since":"2027-03-01T09:30:00.000Z"}`
  })
}

test "a `since` that's too late or too early is refused with the reason" {
  with_server(() => {
    scene.set_clock("2027-03-10T12:00:00Z")
    game = game_server()
    ahead = scene.move_since(game, "ann", "red", "2027-03-10T12:05:00Z")
    expect refusal(ahead) == "400 in_future"
    expect ahead.text_at("message") == "That time hasn't come yet."
    expect refusal(scene.move_since(game, "ann", "red", "0000-01-01T00:00:00+01:00"))
      == "400 too_early"
  })
}

test "a change that's repeated under its idempotency key doesn't undo a later one" {
  with_server(() => {
    scene.set_clock("2027-03-10T12:00:00Z")
    game = game_server()
    first = game.with_header("idempotency-key", "k1")
    join_team(first, "ann", "red")
    join_team(game.with_header("idempotency-key", "k2"), "ann", "blue")

    scenarios.kill()
    start([])
    join_team(first, "ann", "red")
    expect game.get("/players/ann/team").text_at("team") == "blue"
    expect refusal(first.put("/players/ann/team", `{"team":"green"}`)) == "409 key_reused"
    expect game.get("/players/ann/team").text_at("team") == "blue"
  })
}

test "a `since` that's misplaced or misspelled is refused, and can then be sent rightly" {
  with_server(() => {
    scene.set_clock("2027-03-10T12:00:00Z")
    game = game_server()
    expect scene.move_since(game, "ann", "red", "2027-02-01T00:00:00Z").status() == 204

    (path, since) = ("/players/ann/team", "2027-03-09T18:00:00Z")
    expect game.put("{path}?since={since}", `{"team":"blue"}`).status() == 400
    expect game.delete("{path}?sinse={since}").status() == 400
    expect game.delete("{path}?since={since}&team=red").status() == 400
    for body in [`{"since":"2027-03-09T18:00:00Z"}`, `{}`, " "] {
      expect game.call("DELETE", path, body).status() == 400
    }

    expect team_of("ann") == `{"team":"red","since":"2027-02-01T00:00:00.000Z"}`
    expect scene.move_since(game, "ann", "blue", since).status() == 204
    expect team_of("ann") == `{"team":"blue","since":"2027-03-09T18:00:00.000Z"}`
  })
}
