// A write can't be undone, so one that's wrongly written has to be refused.
import server/scenarios
import ./scene {
  admin, ban, column, game_server, move_since, results, set_clock, team_of, with_server,
}

with scenarios

test "a `since` that's misplaced or misspelled is refused, and can then be sent rightly" {
  with_server(() => {
    set_clock("2027-03-10T12:00:00Z")
    game = game_server()
    expect move_since(game, "ann", "red", "2027-02-01T00:00:00Z").status() == 204

    (path, since) = ("/players/ann/team", "2027-03-09T18:00:00Z")
    expect game.put("{path}?since={since}", `{"team":"blue"}`).status() == 400
    expect game.delete("{path}?sinse={since}").status() == 400
    expect game.delete("{path}?since={since}&team=red").status() == 400
    for body in [`{"since":"2027-03-09T18:00:00Z"}`, `{}`, " "] {
      expect game.call("DELETE", path, body).status() == 400
    }

    expect team_of("ann") == `{"team":"red","since":"2027-02-01T00:00:00.000Z"}`
    expect move_since(game, "ann", "blue", since).status() == 204
    expect team_of("ann") == `{"team":"blue","since":"2027-03-09T18:00:00.000Z"}`
  })
}

test "a match or a ban with its time in the query is refused" {
  with_server(() => {
    set_clock("2027-03-10T12:00:00Z")
    game = game_server()
    expect game.put("/matches/m1?ended_at=2027-03-08T12:00:00Z", results([("ann", 1)])).status()
      == 400
    expect game.get("/matches/m1").status() == 404

    body = `{"player":"eve","reason":"cheating"}`
    expect admin().post("/bans?from=2027-03-08T12:00:00Z", body).status() == 400
    expect column(admin().get("/bans?_=1"), "bans", "id") == ""
  })
}

test "a ban's ends have to be in the years 0 to 9999 in UTC" {
  with_server(() => {
    for end in [
      "9999-12-31T23:59:59-05:00",
      "9999-12-31T23:00:00-01:00",
      "0000-01-01T00:00:00+01:00",
      "0000-01-01T00:59:59.999999+01:00",
    ] {
      expect ban(admin(), "eve", from: end).status() == 400
      expect ban(admin(), "eve", until: end).status() == 400
    }

    expect column(admin().get("/bans"), "bans", "id") == ""
    for until in ["9999-12-31T23:59:59Z", "9999-12-31T23:59:59.999999Z"] {
      expect ban(admin(), "eve", "0000-01-01T00:00:00Z", until).status() == 201
    }
  })
}
