// Tests of the whole server: races, failures, and every route as every kind of caller.
import tasks
import server/access_test { Customer }
import server/request_search
import server/scenarios { Reply, TestClient }
import ./scene {
  admin, daily, define_board, game_server, join_team, listed, play, results, rule_out, signed_in,
  spring, total, with_server,
}

with scenarios

test "when game servers and moderators act at once, each score counts once or not at all" {
  with_server(() => {
    (one, other, mia) = (game_server(), game_server(), scene.moderator())
    define_board("b", spring, total)
    play(one, "cheated", [("ann", 1000), ("bo", 1)])

    statuses = simulate(only: [], () => tasks.map_index(5, task => match task {
      0 => one.put("/matches/m1", results([("ann", 10)])).status()
      1 => other.put("/matches/m1", results([("ann", 10)])).status()
      2 => rule_out(mia, "cheated", "ann").status()
      3 => rule_out(admin(), "cheated", "ann").status()
      else => other.put("/matches/m2", results([("ann", 100)])).status()
    }))

    expect statuses[..2].sorted() == [200, 201] and statuses[2..].sorted() == [200, 201, 201]
    expect listed(one.get("/boards/b/leaders")) == "1 ann 110, 2 bo 1"
  })
}

test "when a player moves as their match is posted, just the team on its record is credited" {
  with_server(() => {
    game = game_server()
    define_board("b", spring, total, "teams")
    join_team(game, "ann", "red")

    simulate(only: [], () => {
      _ = tasks.all(() => join_team(game, "ann", "blue"), () => play(game, "m1", [("ann", 10)]))
    })

    team = game.get("/matches/m1").text_at("scores.0.team")
    expect listed(game.get("/boards/b/leaders")) == "1 {team} 10"
  })
}

test "when a late change races the match that follows it, the score goes by the dates that stand" {
  with_server(() => {
    (one, other) = (game_server(), game_server())
    define_board("b", spring, total, "teams")
    expect scene.move_since(one, "ann", "red", "2027-03-01T05:00:00Z").status() == 204

    statuses = simulate(only: [], () => tasks.map_index(4, task => match task {
      0 => scene.move_since(one, "ann", "blue", "2027-03-01T06:00:00Z").status()
      1 => scene.move_since(other, "ann", "blue", "2027-03-01T06:00:00Z").status()
      2 => scene.move_since(other, "ann", "green", "2027-03-01T08:00:00Z").status()
      else => one.put("/matches/m1", results([("ann", 10)], "2027-03-01T07:00:00Z")).status()
    }))

    expect statuses[..2].all(status => status is 204 | 409) and statuses[2..] == [204, 201]
    team = if statuses[..2].has(204) { "blue" } else { "red" }
    play(one, "m2", [("ann", 1)], "2027-03-01T07:00:00Z")
    expect listed(one.get("/boards/b/leaders")) == "1 {team} 11"
    expect scene.team_of("ann") == `{"team":"green","since":"2027-03-01T08:00:00.000Z"}`
  })
}

test "whatever fails, a change of team that was acknowledged is kept with its date" {
  with_server(() => {
    game = game_server()
    since = "2027-03-01T06:00:00Z"
    reply = simulate(() => scene.move_since(game, "ann", "red", since))

    moved = `{"team":"red","since":"2027-03-01T06:00:00.000Z"}`
    shown = scene.team_of("ann")
    expect shown == moved
      or (shown == `{"team":null,"since":null}` and reply.end is not :status(204))
    expect scene.move_since(game, "ann", "red", since).status() == 204
    expect scene.team_of("ann") == moved
  })
}

test "when moderators ban, lift and reinstate at once, each is done once, and no score slips by" {
  with_server(() => {
    (game, mia) = (game_server(), scene.moderator())
    define_board("b", spring, total)
    play(game, "m1", [("ann", 1), ("bo", 1), ("eve", 1)])
    mistake = scene.ban(mia, "ann")
    expect rule_out(mia, "m1", "bo").status() == 201

    replies = simulate(only: [], () => tasks.map_index(7, task => {
      who = if task % 2 == 0 { mia } else { admin() }
      match task {
        0 | 1 => scene.ban(who, "eve")
        2 | 3 => scene.lift_ban(who, mistake)
        4 | 5 => scene.reinstate(who, "m1", "bo")
        else => game.put("/matches/m2", results([("ann", 10), ("bo", 100), ("eve", 1000)]))
      }
    }))

    expect replies[..2].map(reply => reply.status()).sorted() == [200, 201]
    expect [0, 2, 4].all(at => replies[at].body == replies[at + 1].body)
    expect listed(game.get("/boards/b/leaders")) == "1 bo 101, 2 ann 11"
  })
}

test "whatever fails, a ruling or an overturning is on every board or on none" {
  with_server(() => {
    game = game_server()
    define_board("season", spring, total)
    define_board("day", daily, total)
    play(game, "m1", [("ann", 3), ("bo", 2), ("eve", 1)])
    mistake = scene.ban(admin(), "ann")
    expect rule_out(admin(), "m1", "bo").status() == 201
    replies = simulate(() => tasks.map_index(3, task => match task {
      0 => scene.lift_ban(admin(), mistake)
      1 => scene.reinstate(admin(), "m1", "bo")
      else => scene.ban(admin(), "eve")
    }))

    is_lifted = admin().get("/bans?player=ann").contains("overturned")
    is_reinstated = admin().get("/disqualifications").contains("overturned")
    is_banned = admin().get("/bans?player=eve").int_at("bans.size") == 1
    for at, is_saved in [is_lifted, is_reinstated, is_banned] {
      expect is_saved or replies[at].end is not :status(200 | 201)
    }

    counted = [("ann", is_lifted), ("bo", is_reinstated), ("eve", not is_banned)].filter(it => it.1)
    for board in ["season", "day"] {
      expect scene.column(game.get("/boards/{board}/leaders"), "entries", "name")
        == counted.map(it => it.0).join(", ")
    }
  })
}

fn write_number(game: TestClient, number: Int) -> Reply {
  match number {
    0 => game.put("/matches/m1", results([("ann", 10), ("bo", 10)]))
    1 => game.put("/matches/m2", results([("ann", 100)]))
    else => rule_out(admin(), "cheated", "ann")
  }
}

test "whatever fails, what was acknowledged is kept, and a retry doesn't count twice" {
  with_server(() => {
    game = game_server()
    define_board("b", spring, total)
    play(game, "cheated", [("ann", 1000)])
    replies = simulate(() => tasks.map_index(3, number => write_number(game, number)))

    // A 200 means that it had been saved already.
    for number, reply in replies {
      status = write_number(game, number).status()
      expect status == 200 or (status == 201 and reply.end is not :status(201))
    }

    expect listed(game.get("/boards/b/leaders")) == "1 ann 110, 2 bo 10"
  })
}

fn define_boards(suffix: Str) {
  define_board("season-{suffix}", spring, total)
  define_board("teams-{suffix}", daily, scene.best_two, "teams")
  define_board("day-{suffix}", daily, scene.best)
}

// The access test would copy a PUT /boards/:name from a customer's set-up, and try the other kinds
// of board under that same name, where they're rightly refused. So its boards are defined here, and
// it makes up requests of its own.
fn with_boards(scene_with_boards: fn()) {
  with_server(() => {
    define_boards("all")
    scene_with_boards()
  })
}

// A customer here is one player. Every table is open to them all, so only their friends are theirs.
fn set_up_player(name: Str) -> Customer {
  key = scene.new_key("game_server")
  (game, mia) = (scene.holder_of("game-{name}", key), scene.moderator())
  player = signed_in(game, name)
  expect scene.move_since(game, name, "blue", "2027-02-01T00:00:00Z").status() == 204
  expect scene.move_since(game, name, none, "2027-02-02T00:00:00Z").status() == 204
  join_team(game, name, "red")
  play(game, "late-{name}", [(name, 1)], "2027-02-28T12:00:00Z")
  play(game, "match-{name}", [(name, 2), ("cheat", 9)])
  expect rule_out(mia, "match-{name}", "cheat").status() == 201
  expect rule_out(mia, "late-{name}", name).status() == 201
  expect scene.reinstate(mia, "late-{name}", name).status() == 200
  expect scene.ban(mia, "cheat-{name}").status() == 201
  expect scene.ban(mia, "other-cheat-{name}").status() == 201
  expect player.put("/friends/friend-of-{name}", "").status() == 204

  // A made-up cursor is refused, so each list is shown a real one.
  for list in ["/keys", "/bans", "/disqualifications", "/players/{name}/scores"] {
    next = admin().get("{list}?limit=1").text_at("next")
    expect admin().get("{list}?cursor={next}").status() == 200
  }

  Customer {
    people: [player],
    staff: [admin(), game, mia],
    staff_only: [
      "/keys/*",
      "/matches/*",
      "/players/:player/scores",
      "/disqualifications",
      "/reinstatements",
      "/bans/*",
      "PUT DELETE /boards/*",
      "POST PUT DELETE /players/*",
    ],
  }
}

test "a player can't use the studio's routes, or reach another's friends" {
  set_time_limit(5m)
  access_test.run(with_boards, set_up_player, [
    :shared("GET /boards/*"),
    :shared("GET /players/:player/team"),
  ])
}

fn set_up_boards_and_player(name: Str) -> Customer {
  define_boards(name)
  set_up_player(name)
}

// This sends thousands of generated requests, and fails if one breaks a rule in state.stet, causes
// a panic or gets a 500.
test "no sequence of requests breaks a rule" (seed: request_search.Seed) {
  set_time_limit(5m)
  request_search.run(with_server, seed, set_up_boards_and_player)
}
