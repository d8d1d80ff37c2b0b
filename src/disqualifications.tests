import server/scenarios { move_clock, power_loss, start }
import ./scene {
  admin, best, best_two, daily, define_board, game_server, listed, play, reinstate, rule_out,
  spring, total, with_server,
}

with scenarios

test "a disqualified score gives way to the player's next best, on every board" {
  with_server(() => {
    (game, mia) = (game_server(), scene.moderator())
    define_board("day", daily, best)
    define_board("total", spring, total)
    define_board("two", spring, best_two)
    play(game, "m1", [("ann", 10), ("bo", 30)])
    play(game, "m2", [("ann", 999), ("bo", 5)])
    play(game, "m3", [("ann", 25)])

    expect rule_out(mia, "m2", "ann").status() == 201
    power_loss()
    start([])
    define_board("later", spring, best)

    expect listed(game.get("/boards/day/leaders")) == "1 bo 30, 2 ann 25"
    expect listed(game.get("/boards/total/leaders")) == "1 ann 35, 1 bo 35"
    expect listed(game.get("/boards/two/leaders")) == "1 ann 35, 1 bo 35"
    expect listed(game.get("/boards/later/leaders")) == "1 bo 30, 2 ann 25"
  })
}

test "a disqualification doesn't bring in the player's scores from another mode" {
  with_server(() => {
    game = game_server()
    define_board("b", each(daily, spring), total)
    play(game, "race", [("ann", 1000)], mode: "race")
    play(game, "m1", [("ann", 1)])
    play(game, "m2", [("ann", 10)])

    expect rule_out(admin(), "m2", "ann").status() == 201
    expect listed(game.get("/boards/b/leaders")) == "1 ann 1"
  })
}

test "a disqualification recounts each board over its own period, to the microsecond" {
  with_server(() => {
    game = game_server()
    define_board("day", daily, total)
    define_board("feb", `{"kind":"season","first_day":"2027-02-27","last_day":"2027-02-28"}`, total)
    define_board("spring", spring, total)
    play(game, "m1", [("ann", 1)], "2027-02-26T23:59:59.999999Z")
    play(game, "m2", [("ann", 10)], "2027-02-27T00:00:00Z")
    play(game, "m3", [("ann", 100)], "2027-02-27T23:59:59.999999Z")
    play(game, "m4", [("ann", 1000)], "2027-02-28T00:00:00Z")
    play(game, "m5", [("ann", 10_000)], "2027-03-01T00:00:00Z")
    play(game, "cheated", [("ann", 5)], "2027-02-27T12:00:00Z")

    expect rule_out(admin(), "cheated", "ann").status() == 201
    expect listed(game.get("/boards/day/leaders?day=2027-02-27")) == "1 ann 110"
    expect listed(game.get("/boards/feb/leaders")) == "1 ann 1110"
    expect listed(game.get("/boards/spring/leaders")) == "1 ann 11111"
  })
}

test "a player whose only score is disqualified leaves the board, and posting it again doesn't help" {
  with_server(() => {
    game = game_server()
    define_board("b", daily, total)
    play(game, "m1", [("bo", 0)])
    before = game.get("/boards/b/leaders")

    play(game, "m2", [("ann", 50)])
    expect rule_out(admin(), "m2", "ann").status() == 201
    repeated = game.put("/matches/m2", scene.results([("ann", 50)]))
    expect repeated.status() == 200 and repeated.json_at("scores.0.disqualified") == "true"
    expect game.get("/boards/b/leaders").body == before.body
  })
}

test "a score is disqualified once, and the log keeps who did it first" {
  with_server(() => {
    (game, key) = (game_server(), scene.new_key("moderator"))
    mia = scene.holder_of("mia", key)
    define_board("b", daily, total)
    play(game, "m1", [("ann", 1)])
    play(game, "m2", [("ann", 50)])

    first = rule_out(mia, "m2", "ann")
    again = rule_out(admin(), "m2", "ann")
    expect again.status() == 200 and again.body == first.body
    expect first.text_at("by") == "moderator:{key.text_at("id")}"
    expect mia.get("/disqualifications").json_at("disqualifications") == "[{first.body}]"
    expect listed(game.get("/boards/b/leaders")) == "1 ann 1"
  })
}

test "a game server can't disqualify a score, and nobody can one that wasn't posted" {
  with_server(() => {
    game = game_server()
    play(game, "m1", [("ann", 1)])
    expect rule_out(game, "m1", "ann").status() == 403
    expect game.get("/disqualifications").status() == 403
    expect rule_out(admin(), "m1", "bo").status() == 404
    expect rule_out(admin(), "m2", "ann").status() == 404
  })
}

test "a ruling marks just its own score, and the log has the newest first" {
  with_server(() => {
    game = game_server()
    play(game, "m1", [("ann", 1), ("bo", 2), ("cy", 3), ("di", 4)])
    for player in ["bo", "di", "ann"] { expect rule_out(admin(), "m1", player).status() == 201 }

    shown = game.get("/matches/m1")
    expect [0, 1, 2, 3].map(at => shown.json_at("scores.{at}.disqualified")).join(" ")
      == "true true false true"
    expect scene.page_through(admin(), "/disqualifications", "disqualifications", "player")
      == "ann, di, bo"
  })
}

test "a reinstated score counts on its own day, and for the team that it was earned in" {
  with_server(() => {
    game = game_server()
    define_board("day", daily, best)
    define_board("teams", spring, total, "teams")
    scene.join_team(game, "ann", "red")
    play(game, "m1", [("ann", 10)])
    expect rule_out(admin(), "m1", "ann").status() == 201
    move_clock(24h)
    scene.join_team(game, "ann", "blue")

    expect reinstate(admin(), "m1", "ann").status() == 200
    expect listed(game.get("/boards/day/leaders")) == ""
    expect listed(game.get("/boards/day/leaders?day=2027-03-01")) == "1 ann 10"
    expect listed(game.get("/boards/teams/leaders")) == "1 red 10"
    expect game.get("/matches/m1").json_at("scores.0.disqualified") == "false"
  })
}

test "a reinstatement overturns the latest disqualification, once, and the log keeps them all" {
  with_server(() => {
    (game, mia) = (game_server(), scene.moderator())
    define_board("b", daily, total)
    play(game, "m1", [("ann", 1), ("bo", 2)])
    expect reinstate(mia, "m1", "ann").status() == 404
      and reinstate(mia, "m2", "ann").status() == 404

    var log = List<Text>()
    for reason in ["first appeal", "second appeal"] {
      ruling = rule_out(mia, "m1", "ann")
      expect ruling.status() == 201 and not ruling.contains("overturned")
      expect rule_out(admin(), "m1", "ann").body == ruling.body
      expect listed(game.get("/boards/b/leaders")) == "1 bo 2"
      expect reinstate(mia, "m1", "bo").status() == 404

      overturned = reinstate(admin(), "m1", "ann", reason)
      expect overturned.text_at("overturned.reason") == reason
        and overturned.text_at("overturned.by") == "root"
      expect ["reason", "by", "at"].all(field => overturned.text_at(field) == ruling.text_at(field))
      again = reinstate(mia, "m1", "ann", "another reason")
      expect again.status() == 200 and again.body == overturned.body
      expect listed(game.get("/boards/b/leaders")) == "1 bo 2, 2 ann 1"
      log.insert(0, overturned.body)
    }

    expect mia.get("/disqualifications").json_at("disqualifications") == "[{log.join(",")}]"
  })
}

fn disqualified(query: Str = "") -> Text {
  scene.column(admin().get("/disqualifications?{query}"), "disqualifications", "player")
}

test "the latest disqualification comes first, though the clock was set back before it" {
  with_server(() => {
    scene.set_clock("2027-03-10T12:00:00Z")
    play(game_server(), "m1", [("ann", 1), ("bo", 2)])
    expect rule_out(admin(), "m1", "ann").status() == 201
    move_clock(-1h)
    expect rule_out(admin(), "m1", "bo").text_at("at").starts_with("2027-03-10T11:00")

    expect disqualified("limit=1") == "bo"
    next = admin().get("/disqualifications?limit=1").text_at("next")
    expect disqualified("limit=1&cursor={next}") == "ann"
  })
}

test "disqualifications with the same `at` are listed newest first, also after a restart" {
  with_server(() => {
    players = List.filled_by(200, n => "p{n.zero_pad(3)}")
    play(game_server(), "m1", players.map(player => (player[..], 1)))
    move_clock(-50s)  // The store's time stands still until the clock has caught up.
    for player in reverse players { expect rule_out(admin(), "m1", player).status() == 201 }

    expect disqualified("limit=200") == players.join(", ")
    power_loss()
    start([])
    expect disqualified("limit=200") == players.join(", ")
  })
}

type Cheat = ann | bo | cy
type Jump = Int where -90 <= it <= 90

// Before each ruling, the clock moves by that many seconds or hours.
data Ruling { cheat: Cheat, jump: Jump, is_in_hours: Bool, is_after_restart: Bool }

test "rulings are listed in the reverse of the order that they were accepted in" (
  rulings: [Ruling; 6],
) {
  set_time_limit(120s)
  with_server(() => {
    play(game_server(), "m1", Cheat.all.map(cheat => (cheat.name[..], 1)))
    for ruling in rulings {
      move_clock((if ruling.is_in_hours { 1h } else { 1s }) * ruling.jump)
      if ruling.is_after_restart {
        power_loss()
        start([])
      }

      // They're overturned, so that the same ones can be made again.
      expect rule_out(admin(), "m1", ruling.cheat.name).status() == 201
      expect reinstate(admin(), "m1", ruling.cheat.name).status() == 200
      expect scene.lift_ban(admin(), scene.ban(admin(), ruling.cheat.name)).status() == 200
    }

    newest_first = rulings.reversed().map(ruling => ruling.cheat.name).join(", ")
    expect disqualified() == newest_first
    expect scene.column(admin().get("/bans"), "bans", "player") == newest_first
  })
}
