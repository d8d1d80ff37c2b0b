fn at(seconds: Int) -> Moment { Moment.from_seconds(seconds) }

test "a player is in a team from the moment that they join until they move again" {
  var rosters = Rosters()
  rosters.move_player("ann", "red", at(10))
  rosters.move_player("ann", "blue", at(20))
  rosters.move_player("ann", none, at(30))
  rosters.move_player("anna", "green", at(0))

  teams = [9, 10, 19, 20, 29, 30].map(seconds => rosters.team_at("ann", at(seconds)) else "-")
  expect teams.join(" ") == "- red red blue blue -"
}

test "the later move wins, if it's in the same millisecond or the clock has been set back" {
  var rosters = Rosters()
  rosters.move_player("ann", "red", at(20))
  rosters.move_player("ann", "blue", at(each(20, 10)))
  expect rosters.team_now("ann") == "blue" and rosters.team_at("ann", at(25)) == "blue"
}
