// The routes that move players between teams.
import error
import json { Json }
import server/http { Request, Response, SignedIn }
import server/verbs { Verbs }
import ./access { GameServer }
import ./board { all_time }
import ./ledger { Matches }
import ./lookups
import ./matches { max_clock_lead }
import ./names { Name }
import ./rosters { Rosters }
import ./state { database }

pub fn add_routes(edit router: http.Router<Text>) {
  router.read("GET /players/:player/team", show)
  router.write("PUT /players/:player/team", join)
  router.write("DELETE /players/:player/team", leave)
}

data NewTeam is Json { team: Name, since: Moment? }

// A change can't be undone, so an empty `since` is refused, and not taken for now.
data Leaving { since: Moment? }
Leaving is http.Query { null_is_none = false }

// `since` is the date of the player's latest change of team.
data TeamView { team: Text?, since: Moment? }
TeamView is Json { writes_null = true }

fn show(_: SignedIn<Text>, player: Name) -> TeamView {
  last = database.state().rosters.last_move(player) else return TeamView { team: none, since: none }
  TeamView { team: last.team, since: last.at }
}

fn join(game: GameServer, request: Request, player: Name, new: NewTeam) -> Response {
  move_player(game, request, player, new.team, new.since)
}

fn leave(game: GameServer, request: Request, player: Name, leaving: Leaving) -> Response {
  move_player(game, request, player, none, leaving.since)
}

fn move_player(
  game: GameServer,
  request: Request,
  player: Str,
  team: Name?,
  since: Moment?,
) -> Response {
  database.write(request, game.caller, (state, tx) => {
    match since {
      some(reported) =>
        move_since(edit state.rosters, state.matches, player, team, reported, tx.now)
      none => state.rosters.move_player(player, team, tx.now)
    }

    http.empty(204)
  })
}

fn move_since(
  edit rosters: Rosters,
  matches: Matches,
  player: Str,
  team: Name?,
  since: Moment,
  now: Moment,
) {
  error.check(since <= now + max_clock_lead, "That time hasn't come yet.", code: "in_future")
  error.check(since >= all_time().0, "That's before the year 0.", code: "too_early")

  at = min(since, now)
  last = rosters.last_move(player)
  if last is some(latest) and at < latest.at {
    fail error.conflict("The player's latest change is dated {latest.at}.", code: "out_of_order")
  }

  if last?.team == team { return }

  // A score counts for the team that its player was in, and its points never move. A change that's
  // dated now comes after every posted match, as one with no `since` does.
  if at < now and last_played_outside(matches, player, team, at) is some(ended_at) {
    fail error.conflict(
      "The player's match that ended at {ended_at} is already recorded without this change.",
      code: "already_played",
    )
  }

  rosters.move_player(player, team, at)
}

// The end of the player's last match, from `from` on, that doesn't record them as being in `team`.
fn last_played_outside(matches: Matches, player: Str, team: Name?, from: Moment) -> Moment? {
  ids = lookups.with_player(matches, player, from, all_time().1)
  for id in reverse ids {
    played = matches.get(id) else panic("the index has only matches that are stored")
    if played.scores.any(score => score.player == player and score.team != team) {
      return played.ended_at
    }
  }

  none
}
