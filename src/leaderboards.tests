import server/scenarios { TestClient, day, move_clock }
import ./scene {
  best, best_two, daily, define_board, game_server, join_team, listed, play, rule_out, signed_in,
  spring, total, with_server,
}

with scenarios

test "each board makes its own standings of the same matches" {
  with_server(() => {
    game = game_server()
    for (name, scoring) in [("best", best), ("total", total), ("two", best_two)] {
      define_board(name, spring, scoring)
    }

    play(game, "m1", [("ann", 90), ("bo", 50), ("cy", 40)])
    play(game, "m2", [("ann", 5), ("bo", 50), ("cy", 40)])
    play(game, "m3", [("cy", 40)])
    expect listed(game.get("/boards/best/leaders")) == "1 ann 90, 2 bo 50, 3 cy 40"
    expect listed(game.get("/boards/total/leaders")) == "1 cy 120, 2 bo 100, 3 ann 95"
    expect listed(game.get("/boards/two/leaders")) == "1 bo 100, 2 ann 95, 3 cy 80"
  })
}

test "a tie shares a rank, even across pages, and the next rank skips" {
  with_server(() => {
    game = game_server()
    define_board("b", daily, best)
    play(game, "m1", [("eve", -1), ("di", 7), ("cy", 7), ("bo", 7), ("ann", 9)])

    first = game.get("/boards/b/leaders?limit=3")
    expect listed(first) == "1 ann 9, 2 bo 7, 2 cy 7" and first.int_at("ranked") == 5
    expect listed(game.get("/boards/b/leaders?cursor={first.text_at("next")}"))
      == "2 di 7, 5 eve -1"
  })
}

test "a score counts on the day that its match ended, and only in season" {
  with_server(() => {
    game = game_server()
    define_board("day", daily, total)
    define_board("feb", `{"kind":"season","first_day":"2027-02-01","last_day":"2027-02-28"}`, total)
    play(game, "m1", [("ann", 1)], "2027-01-31T23:59:59.999Z")
    play(game, "m2", [("ann", 10)], "2027-02-01T00:00:00Z")
    play(game, "m3", [("ann", 100)], "2027-02-28T23:59:59.999Z")
    play(game, "m4", [("ann", 1000)], "2027-03-01T00:00:00Z")

    expect listed(game.get("/boards/feb/leaders")) == "1 ann 110"
    expect listed(game.get("/boards/day/leaders")) == "1 ann 1000"
    expect listed(game.get("/boards/day/leaders?day=2027-02-28")) == "1 ann 100"
    expect listed(game.get("/boards/day/leaders?day=2027-02-27")) == ""
    expect game.get("/boards/feb/leaders?day=2027-02-28").status() == 400
    expect game.get("/boards/unknown/leaders").status() == 404
  })
}

test "a repeated match and another mode's match add nothing" {
  with_server(() => {
    game = game_server()
    define_board("b", daily, total)
    body = scene.results([("ann", 5)])
    expect game.put("/matches/m1", body).status() == 201
    expect game.put("/matches/m1", body).status() == 200
    expect game.put("/matches/m2", body.replace("arena", "race")).status() == 201
    expect listed(game.get("/boards/b/leaders")) == "1 ann 5"
  })
}

test "a player's neighborhood has the ranks of the whole table, and stops at its ends" {
  with_server(() => {
    game = game_server()
    define_board("b", daily, best)
    play(game, "old", [("low", 0), ("high", 99)], "2027-02-28T12:00:00Z")
    play(game, "m1", [("ann", 9), ("bo", 7), ("cy", 7), ("di", 7), ("eve", 3), ("fay", 1)])

    di = signed_in(game, "di")
    expect listed(di.get("/boards/b/nearby?radius=1")) == "2 cy 7, 2 di 7, 5 eve 3"
    expect listed(di.get("/boards/b/nearby?radius=0")) == "2 di 7"
    expect listed(di.get("/boards/b/nearby?radius=2&name=ann")) == "1 ann 9, 2 bo 7, 2 cy 7"
    expect listed(game.get("/boards/b/nearby?radius=1&name=fay")) == "5 eve 3, 6 fay 1"
    expect listed(game.get("/boards/b/nearby?name=low&day=2027-02-28")) == "1 high 99, 2 low 0"
    expect listed(di.get("/boards/b/nearby?day=2027-02-28")) == ""
    expect game.get("/boards/b/nearby").status() == 400
  })
}

test "a neighborhood has five on each side, unless the caller asks for up to 100" {
  with_server(() => {
    game = game_server()
    define_board("b", daily, best)
    players = List.filled_by(13, n => "p{n}")
    play(game, "m1", List.filled_by(13, n => (players[n][..], n)))
    expect listed(game.get("/boards/b/nearby?name=p6"))
      == List.filled_by(11, at => "{at + 2} p{11 - at} {11 - at}").join(", ")
    expect game.get("/boards/b/nearby?name=p6&radius=101").status() == 400
  })
}

test "on a board of teams, a player's neighborhood is their present team's" {
  with_server(() => {
    game = game_server()
    define_board("b", daily, best, "teams")
    join_team(game, "ann", "red")
    join_team(game, "bo", "blue")
    play(game, "m1", [("ann", 9), ("bo", 7)])

    ann = signed_in(game, "ann")
    expect listed(ann.get("/boards/b/nearby?radius=0")) == "1 red 9"
    join_team(game, "ann", "blue")
    expect listed(ann.get("/boards/b/nearby?radius=0")) == "2 blue 7"
    expect listed(signed_in(game, "loner").get("/boards/b/nearby")) == ""
  })
}

fn moved(client: TestClient, query: Str = "") -> Text {
  reply = client.get("/boards/b/movement{query}")
  ranks = ["yesterday", "today"].map(when => {
    if reply.json_at(when) == "null" { "-" } else { reply.json_at("{when}.rank") }
  })

  "{ranks.join(" to ")}: {reply.json_at("places_gained")}"
}

test "movement in a season is from the standings as they were at midnight" {
  with_server(() => {
    game = game_server()
    define_board("b", spring, total)
    (ann, bo, di) = (signed_in(game, "ann"), signed_in(game, "bo"), signed_in(game, "di"))
    play(game, "m1", [("ann", 10), ("bo", 20), ("cy", 30)], "2027-02-20T12:00:00Z")
    play(game, "m2", [("ann", 50), ("di", 25)])
    expect moved(ann) == "3 to 1: 2" and moved(bo) == "2 to 4: -2" and moved(di) == "- to 3: null"
    expect ann.get("/boards/b/movement").int_at("yesterday.points") == 10

    move_clock(day)
    expect moved(ann) == "1 to 1: 0" and moved(di) == "3 to 3: 0"
    expect moved(game, "?name=nobody") == "- to -: null"
  })
}

test "a late score and a disqualification both correct yesterday's ranks" {
  with_server(() => {
    game = game_server()
    define_board("b", each(spring, daily), best)
    ann = signed_in(game, "ann")
    play(game, "m1", [("ann", 10), ("cheat", 999)], "2027-02-28T12:00:00Z")
    play(game, "m2", [("ann", 1000)])
    expect moved(ann) == "2 to 1: 1"

    play(game, "late", [("bo", 11)], "2027-02-28T23:00:00Z")
    expect moved(ann) == "3 to 1: 2"
    expect rule_out(scene.admin(), "m1", "cheat").status() == 201
    expect moved(ann) == "2 to 1: 1"
  })
}

test "movement on a daily board compares a day with the one before" {
  with_server(() => {
    game = game_server()
    define_board("b", daily, total)
    play(game, "m1", [("ann", 1), ("bo", 2)], "2027-02-27T12:00:00Z")
    play(game, "m2", [("ann", 2), ("bo", 1)], "2027-02-28T12:00:00Z")
    expect moved(game, "?name=ann") == "1 to -: null"
    expect moved(game, "?name=ann&day=2027-02-28") == "2 to 1: 1"
    expect moved(game, "?name=ann&day=0000-01-01") == "- to -: null"
  })
}

test "movement still reads if the clock is set back past midnight" {
  with_server(() => {
    game = game_server()
    define_board("b", spring, total)
    play(game, "m1", [("ann", 1), ("bo", 2)], "2027-02-28T12:00:00Z")
    play(game, "m2", [("ann", 5)])
    move_clock(-10h)
    expect moved(game, "?name=ann") == "2 to 1: 1"
  })
}

test "a disqualified score doesn't hold back movement if the clock was ahead when it was posted" {
  with_server(() => {
    game = game_server()
    define_board("b", spring, total, each("players", "teams"))
    for player in ["ann", "bo"] { join_team(game, player, player) }
    play(game, "m1", [("ann", 1), ("bo", 2)])
    move_clock(day)
    play(game, "m2", [("ann", 5)])
    expect moved(game, "?name=ann") == "2 to 1: 1"

    move_clock(day * 30)
    play(game, "cheated", [("bo", 999)])
    move_clock(day * -30)
    expect rule_out(scene.admin(), "cheated", "bo").status() == 201
    expect moved(game, "?name=ann") == "2 to 1: 1"
  })
}

test "yesterday's ranks include those who then had no points or fewer" {
  with_server(() => {
    game = game_server()
    define_board("b", spring, total)
    play(game, "m1", [("ann", -5), ("bo", 0), ("cy", -2)], "2027-02-28T12:00:00Z")
    play(game, "m2", [("bo", -9), ("cy", -9)])
    expect moved(game, "?name=ann") == "3 to 1: 2" and moved(game, "?name=bo") == "1 to 2: -1"
  })
}

test "nobody moves in a season that's over or yet to begin, or on a board of teams with no team" {
  with_server(() => {
    scene.set_clock("2027-03-10T12:00:00Z")
    game = game_server()
    define_board("jan", `{"kind":"season","first_day":"2027-01-04","last_day":"2027-01-05"}`, total)
    define_board("jun", `{"kind":"season","first_day":"2027-06-01","last_day":"2027-06-30"}`, total)
    define_board("teams", daily, total, "teams")
    play(game, "m1", [("ann", 10), ("bo", 20)], "2027-01-04T10:00:00Z")
    play(game, "m2", [("ann", 30)], "2027-01-05T10:00:00Z")

    ann = signed_in(game, "ann")
    (over, first) = (ann.get("/boards/jan/movement"), `{"rank":1,"name":"ann","points":40}`)
    expect over.json_at("today") == first and over.json_at("yesterday") == first
    expect over.int_at("places_gained") == 0

    expect ann.get("/boards/jun/movement").body
      == `{"name":"ann","today":null,"yesterday":null,"places_gained":null}`
    expect ann.get("/boards/jun/leaders").int_at("ranked") == 0

    expect ann.get("/boards/teams/movement").body
      == `{"name":null,"today":null,"yesterday":null,"places_gained":null}`
    expect ann.get("/boards/teams/nearby").body == `{"ranked":0,"entries":[]}`
  })
}
