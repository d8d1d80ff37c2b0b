import server/scenarios { move_clock }
import ./scene {
  admin, ban, best, column, daily, define_board, game_server, join_team, lift_ban, listed,
  page_through, play, rule_out, spring, total, with_server,
}

with scenarios

test "a ban covers from its `from` to just before its `until`, whenever the match is posted" {
  is_posted_first = each(true, false)
  with_server(() => {
    game = game_server()
    define_board("spring", spring, total)
    define_board("day", daily, total)
    (from, until) = ("2027-02-26T12:00:00Z", "2027-02-28T13:00:00+01:00")
    if not is_posted_first { expect ban(admin(), "eve", from, until).status() == 201 }
    play(game, "m1", [("eve", 1)], "2027-02-26T11:59:59.999999Z")
    play(game, "m2", [("eve", 10), ("ann", 5)], "2027-02-26T12:00:00Z")
    play(game, "m3", [("eve", 100)], "2027-02-27T12:00:00Z")
    play(game, "m4", [("eve", 1000)], "2027-02-28T11:59:59.999999Z")
    play(game, "m5", [("eve", 10_000)], "2027-02-28T12:00:00Z")
    if is_posted_first { expect ban(admin(), "eve", from, until).status() == 201 }
    define_board("later", spring, total)

    for board in ["spring", "later"] {
      expect listed(game.get("/boards/{board}/leaders")) == "1 eve 10001, 2 ann 5"
    }

    expect [26, 27, 28]
        .map(day => listed(game.get("/boards/day/leaders?day=2027-02-{day}")))
        .join("; ")
      == "1 ann 5, 2 eve 1; ; 1 eve 10000"
    scores = game.get("/players/eve/scores")
    expect [0, 1, 2, 3, 4].map(at => scores.json_at("scores.{at}.disqualified")).join(" ")
      == "false true true true false"
  })
}

test "an open ban covers every mode, team and year, and the player can still sign in" {
  with_server(() => {
    game = game_server()
    eve = scene.signed_in(game, "eve")
    define_board("day", daily, best)
    define_board("race", spring, total, "teams", mode: "race")
    play(game, "ancient", [("eve", 1)], "0000-01-01T00:00:00Z")
    for team in ["red", "blue"] {
      join_team(game, "eve", team)
      play(game, team, [("eve", 1)], mode: "race")
    }

    expect ban(admin(), "eve").status() == 201
    posted = game.put("/matches/next", scene.results([("ann", 5), ("eve", 9)]))
    expect posted.status() == 201 and posted.json_at("scores.1.disqualified") == "true"
    expect listed(eve.get("/boards/day/leaders")) == "1 ann 5"
    expect listed(eve.get("/boards/day/leaders?day=0000-01-01")) == ""
    expect listed(eve.get("/boards/race/leaders")) == ""
    expect eve.put("/friends/ann", "").status() == 204
    expect eve.get("/players/eve/team").text_at("team") == "blue"
    expect rule_out(admin(), "next", "eve").status() == 201
  })
}

test "the same ban is made once, and the list has the newest first, whatever the clock does" {
  with_server(() => {
    mia = scene.moderator()
    noon = "2027-03-01T12:00:00.000Z"
    first = ban(admin(), "eve", from: noon)
    expect first.status() == 201 and first.text_at("by") == "root" and first.text_at("from") == noon
    again = ban(mia, "eve", from: "2027-03-01T13:00:00+01:00")
    expect again.status() == 200 and again.body == first.body

    move_clock(-1h)
    others = [ban(mia, "eve", until: noon), ban(mia, "eve2", from: noon), ban(mia, "eve")]
    expect others.all(reply => reply.status() == 201)
    expect page_through(mia, "/bans", "bans", "player") == "eve, eve2, eve, eve"
    expect page_through(mia, "/bans?player=eve", "bans", "id")
      == [others[2], others[0], first].map(reply => reply.text_at("id")).join(", ")
    expect mia.get("/bans").json_at("bans.3") == first.body
  })
}

test "a ban has to begin before it ends" {
  until = each("2027-03-01T12:00:00Z", "2027-03-01T11:00:00Z", "noon")
  with_server(() => {
    expect ban(admin(), "eve", "2027-03-01T12:00:00Z", until).status() == 400
    expect column(admin().get("/bans"), "bans", "id") == ""
  })
}

test "a ban's ends have to be in the years 0 to 9999 in UTC" {
  with_server(() => {
    for end in [
      "9999-12-31T23:59:59-05:00",
      "9999-12-31T23:00:00-01:00",
      "0000-01-01T00:00:00+01:00",
      "0000-01-01T00:59:59.999999+01:00",
    ] {
      expect ban(admin(), "eve", from: end).status() == 400
      expect ban(admin(), "eve", until: end).status() == 400
    }

    expect column(admin().get("/bans"), "bans", "id") == ""
    for until in ["9999-12-31T23:59:59Z", "9999-12-31T23:59:59.999999Z"] {
      expect ban(admin(), "eve", "0000-01-01T00:00:00Z", until).status() == 201
    }
  })
}

test "a ban is lifted once, stays in the list, and can then be made again" {
  with_server(() => {
    (game, mia) = (game_server(), scene.moderator())
    define_board("b", daily, total)
    first = ban(mia, "eve")
    play(game, "m1", [("eve", 1)])
    expect admin().post("/bans/unknown/lift", `{"reason":"appeal"}`).status() == 404

    lifted = lift_ban(admin(), first, "wrong player")
    expect lifted.text_at("overturned.reason") == "wrong player"
      and lifted.text_at("overturned.by") == "root"
    expect ["id", "reason", "by", "at"].all(field => lifted.text_at(field) == first.text_at(field))
    play(game, "m2", [("eve", 10)])
    expect listed(game.get("/boards/b/leaders")) == "1 eve 11"

    second = ban(mia, "eve")
    expect second.status() == 201 and not second.contains("overturned")
    again = lift_ban(mia, first, "another reason")
    expect again.status() == 200 and again.body == lifted.body
    expect listed(game.get("/boards/b/leaders")) == ""
    expect mia.get("/bans").json_at("bans") == "[{second.body},{lifted.body}]"
  })
}

test "a score counts again only once the last ruling on it is overturned" {
  first = each(0..3)
  with_server(() => {
    game = game_server()
    define_board("b", daily, total)
    play(game, "m1", [("eve", 1)])
    bans = [ban(admin(), "eve"), ban(admin(), "eve", from: "2027-03-01T00:00:00Z")]
    expect scene.reinstate(admin(), "m1", "eve").status() == 404
    expect rule_out(admin(), "m1", "eve").status() == 201

    for step in 0..3 {
      expect listed(game.get("/boards/b/leaders")) == ""
      expect game.get("/matches/m1").json_at("scores.0.disqualified") == "true"
      overturned = match bans.get((first + step) % 3) {
        some(made) => lift_ban(admin(), made)
        none => scene.reinstate(admin(), "m1", "eve")
      }

      expect overturned.status() == 200
    }

    expect listed(game.get("/boards/b/leaders")) == "1 eve 1"
    expect game.get("/matches/m1").json_at("scores.0.disqualified") == "false"
  })
}

test "a ban's reason has 1 to 1,000 characters" {
  with_server(() => {
    scene.set_clock("2027-03-10T12:00:00Z")
    mia = scene.moderator()
    for (size, status) in [(0, 400), (1001, 400), (1000, 201)] {
      body = json.object().put("player", "eve").put("reason", "é".repeat(size)).finish()
      expect mia.post("/bans", body).status() == status
    }
  })
}
