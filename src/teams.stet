// The routes that move players between teams.
import json { Json }
import server/http { Request, Response, SignedIn }
import server/verbs { Verbs }
import ./access { GameServer }
import ./names { Name }
import ./state { database }

pub fn add_routes(edit router: http.Router<Text>) {
  router.read("GET /players/:player/team", show)
  router.write("PUT /players/:player/team", join)
  router.write("DELETE /players/:player/team", leave)
}

data NewTeam is Json { team: Name }

// `since` is the date of the player's latest change of team.
data TeamView { team: Text?, since: Moment? }
TeamView is Json { writes_null = true }

fn show(_: SignedIn<Text>, player: Name) -> TeamView {
  last = database.state().rosters.last_move(player) else return TeamView { team: none, since: none }
  TeamView { team: last.team, since: last.at }
}

fn join(game: GameServer, request: Request, player: Name, new: NewTeam) -> Response {
  move_player(game, request, player, new.team)
}

fn leave(game: GameServer, request: Request, player: Name) -> Response {
  move_player(game, request, player, none)
}

fn move_player(game: GameServer, request: Request, player: Str, team: Name?) -> Response {
  database.write(request, game.caller, (state, tx) => {
    state.rosters.move_player(player, team, tx.now)
    http.empty(204)
  })
}
