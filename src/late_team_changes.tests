// One story of changes of team being reported late, on one server.
import server/scenarios { TestClient, kill, move_clock, start }
import ./scene { define_board, leaders, march, move_since, play, team_of, total }

fn set_up(game: TestClient) {
  move_clock(-24h)  // to 28 February
  scene.join_team(game, "ann", "red")
  scene.join_team(game, "bo", "blue")
  move_clock(24h * 10 + 3h)  // to noon on 10 March
  define_board("t", march, total, "teams")
  play(game, "m1", [("ann", 50), ("bo", 30)], "2027-03-08T10:00:00Z")
}

fn report_a_move_late(game: TestClient) {
  expect move_since(game, "ann", "blue", "2027-03-09T18:00:00Z").status() == 204
  expect team_of("ann") == `{"team":"blue","since":"2027-03-09T18:00:00.000Z"}`
  expect team_of("zed") == `{"team":null,"since":null}`

  play(game, "m2", [("ann", 20)], "2027-03-09T17:59:59Z")
  play(game, "m3", [("ann", 40)], "2027-03-09T18:00:00Z")
  expect game.get("/matches/m2").text_at("scores.0.team") == "red"
  expect game.get("/matches/m3").text_at("scores.0.team") == "blue"
  expect leaders("t") == "1 blue 70, 1 red 70"
}

fn load_a_past_player(game: TestClient) {
  expect move_since(game, "cy", "green", "2027-03-01T09:00:00+09:00").status() == 204
  expect game.delete("/players/cy/team?since=2027-03-05T00:00:00Z").status() == 204
  expect team_of("cy") == `{"team":null,"since":"2027-03-05T00:00:00.000Z"}`

  play(game, "m4", [("cy", 100)], "2027-03-01T00:00:00Z")
  play(game, "m5", [("cy", 7)], "2027-03-05T10:00:00Z")
  expect leaders("t") == "1 green 100, 2 blue 70, 2 red 70"
}

fn repeat_and_reorder(game: TestClient) {
  in_red = `{"team":"red","since":"2027-03-10T09:00:00.000Z"}`
  for since in ["2027-03-10T09:00:00Z", "2027-03-10T09:00:00Z", "2027-03-10T10:00:00Z"] {
    expect move_since(game, "bo", "red", since).status() == 204 and team_of("bo") == in_red
  }

  for team in [some("green"), some("red"), none] {
    expect scene.refusal(move_since(game, "bo", team, "2027-03-10T08:00:00Z")) == "409 out_of_order"
    expect team_of("bo") == in_red
  }

  expect move_since(game, "bo", "green", "2027-03-10T09:00:00Z").status() == 204
  play(game, "m6", [("bo", 5)], "2027-03-10T09:30:00Z")
  expect leaders("t") == "1 green 105, 2 blue 70, 2 red 70"
}

fn run_ahead_of_the_clock(game: TestClient) {
  for since in ["2027-03-10T12:05:00Z", "yesterday"] {
    expect move_since(game, "dee", "red", since).status() == 400
    expect team_of("dee") == `{"team":null,"since":null}`
  }

  expect move_since(game, "dee", "red", "2027-03-10T12:00:30Z").status() == 204
  expect game.get("/players/dee/team").is_time_near("since", 0s)
  expect move_since(scene.moderator(), "dee", "blue", "2027-03-10T12:00:30Z").status() == 403
}

test "changes of team are reported late, and the matches that follow go by their dates"
    with scenarios {
  scene.with_server(() => {
    game = scene.game_server()
    set_up(game)
    report_a_move_late(game)
    load_a_past_player(game)
    repeat_and_reorder(game)
    run_ahead_of_the_clock(game)

    scene.join_team(game, "ann", "red")
    expect game.get("/players/ann/team").is_time_near("since", 0s)
    play(game, "m7", [("ann", 10)])

    kill()
    start([])
    define_board("new", march, total, "teams")
    expect leaders("new") == "1 green 105, 2 red 80, 3 blue 70" and leaders("t") == leaders("new")
  })
}
