import server/scenarios { day, move_clock, power_loss, start }
import ./scene { admin, game_server, moderator, refusal, results, with_server }

with scenarios

test "a match is saved once, however late and in whatever order it's repeated" {
  with_server(() => {
    game = game_server()
    first = game.put("/matches/m1", results([("bo", 5), ("ann", 7)]))
    expect first.status() == 201 and first.is_time_near("ended_at", 0s)

    power_loss()
    start([])
    move_clock(day * 3)
    again = game_server().put("/matches/m1", results([("ann", 7), ("bo", 5)]))
    expect again.status() == 200 and again.body == first.body
    expect moderator().get("/matches/m1").body == first.body
  })
}

test "a time with an offset and microseconds is the same time after a restart" {
  with_server(() => {
    game = game_server()
    posted = results([("ann", 7)], "2027-03-01T10:00:00.123456+02:00")
    saved_time = game.put("/matches/m1", posted).text_at("ended_at")
    expect saved_time.starts_with("2027-03-01T08:00:00.123")

    power_loss()
    start([])
    expect game.put("/matches/m1", posted).status() == 200
    expect game.put("/matches/m1", results([("ann", 7)], saved_time)).status() == 200
  })
}

test "a match can't be posted again with other results" {
  with_server(() => {
    game = game_server()
    posted = results([("ann", 7)], "2027-03-01T08:00:00Z")
    expect game.put("/matches/m1", posted).status() == 201
    for changed in [
      posted.replace(":7", ":8"),
      posted.replace("ann", "bo"),
      posted.replace("arena", "race"),
      posted.replace("T08", "T07"),
    ] {
      expect game.put("/matches/m1", changed).status() == 409
    }

    expect game.get("/matches/m1").int_at("scores.0.points") == 7
  })
}

test "a later match with the same id and scores isn't taken for a repeat" {
  with_server(() => {
    game = game_server()
    scene.play(game, "m1", [("ann", 7)], each(none, some("2027-03-01T09:00:50Z")))

    move_clock(day)
    expect game.put("/matches/m1", results([("ann", 7)], "2027-03-02T08:00:00Z")).status() == 409
  })
}

test "a retry is a repeat, however far ahead or behind its clock may be" {
  now = Moment.epoch()
  ended_at = now + each(-24h, -1us, 0s, 1us, 1m)
  posted = PostedMatch {
    mode: "arena",
    ended_at,
    scores: [PostedScore { player: "ann", points: 7 }],
  }

  expect posted.repeats(posted.to_match(Rosters(), now))
}

test "a match that can't be right is refused whole" {
  with_server(() => {
    game = game_server()
    crowd = List.filled_by(201, n => "p{n}")
    for body in [
      results([]),
      results(crowd.map(player => (player[..], 1))),
      results([("ann", 1), ("bo", 2), ("ann", 3)]),
      results([("ann", 1), ("not a name", 2)]),
      results([("ann", 1_000_000_001)]),
      results([("ann", -1_000_000_001)]),
      results([("ann", 1)], "2027-03-01T09:01:02Z"),
      results([("ann", 1)], "2027-03-01T09:05:00Z"),
      results([("ann", 1)], "0000-01-01T00:00:00+01:00"),
    ] {
      expect game.put("/matches/m1", body).status() == 400
    }

    expect game.get("/matches/m1").status() == 404
  })
}

test "a match from a clock that's a little fast has ended when it arrives" {
  with_server(() => {
    game = game_server()
    posted = results([("ann", 1)], "2027-03-01T09:00:50Z")
    first = game.put("/matches/m1", posted)
    expect first.status() == 201 and first.text_at("ended_at").starts_with("2027-03-01T09:00:0")

    move_clock(1h)
    expect game.put("/matches/m1", posted).body == first.body
  })
}

test "only a game server posts a match" {
  with_server(() => {
    for client in [admin(), moderator()] {
      expect client.put("/matches/m1", results([("ann", 1)])).status() == 403
    }
  })
}

test "a match is refused for its id, then for its time, and then for a player who is in it twice" {
  with_server(() => {
    scene.set_clock("2027-03-10T12:00:00Z")
    game = game_server()
    twice: [(Str, Int)] = [("ann", 1), ("ann", 2)]
    expect refusal(game.put("/matches/m1", results(twice))) == "400 duplicate_player"

    ahead = game.put("/matches/m1", results(twice, "2027-03-10T12:05:00Z"))
    expect refusal(ahead) == "400 in_future"
    expect ahead.text_at("message") == "That match hasn't ended yet."
    for early in ["0000-01-01T00:00:00+01:00", "0000-01-01T00:00:59.999999+00:01"] {
      expect refusal(game.put("/matches/m1", results(twice, early))) == "400 too_early"
    }

    scene.play(game, "m1", [("ann", 1)])
    expect refusal(game.put("/matches/m1", results([("ann", 1)], "2027-03-10T12:05:00Z")))
      == "409 match_exists"
  })
}
