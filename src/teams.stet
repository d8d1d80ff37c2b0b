// The routes that move players between teams.
import error
import json { Json }
import server/http { Request, Response, SignedIn }
import server/verbs { Verbs }
import ./access { GameServer, WriteQuery }
import ./ledger { Matches, keeps_teams_of }
import ./lookups
import ./moments { accept_reported, has_date, last_moment }
import ./names { Name }
import ./rosters { Rosters }
import ./state { database }

pub fn add_routes(edit router: http.Router<Text>) {
  router.read("GET /players/:player/team", show)
  router.write("PUT /players/:player/team", join)
  router.write("DELETE /players/:player/team", leave)
}

data NewTeam is Json { team: Name, since: Moment? }

// A change can't be undone, so an empty `since` is refused, and not taken for now.
data Leaving { since: Moment? }
Leaving is http.Query { null_is_none = false }
Leaving is WriteQuery { names = ["since"] }

// `since` is the date of the player's latest change of team.
data TeamView { team: Text?, since: Moment? }
TeamView is Json { writes_null = true }

fn show(_: SignedIn<Text>, player: Name) -> TeamView {
  last = database.state().rosters.last_move(player) else return TeamView { team: none, since: none }
  TeamView { team: last.team, since: last.at }
}

fn join(game: GameServer, request: Request, player: Name, new: NewTeam) -> Response {
  move_player(game.caller, request, player, new.team, new.since)
}

fn leave(
  game: GameServer<Leaving>,
  request: Request,
  player: Name,
  leaving: Leaving,
  body: http.Body,
) -> Response {
  error.check(body.bytes.is_empty(), "Leaving a team takes no body. Put `since` in the query.")
  move_player(game.caller, request, player, none, leaving.since)
}

fn move_player(
  caller: SignedIn<Text>,
  request: Request,
  player: Str,
  team: Name?,
  since: Moment?,
) -> Response {
  database.write(request, caller, (state, tx) => {
    match since {
      some(reported) =>
        move_since(edit state.rosters, state.matches, player, team, reported, tx.now)
      none => state.rosters.move_player(player, team, tx.now)
    }

    http.empty(204)
  })
}

fn move_since(
  edit rosters: Rosters,
  matches: Matches,
  player: Str,
  team: Name?,
  since: Moment,
  now: Moment,
) {
  // A refusal changes nothing. Nor does a repeat, since the player is in the team by then.
  claim if fails or (old rosters).is_in(player, team) { identical(rosters, old rosters) }
  claim if succeeds and (old rosters).is_numbered() { rosters.is_in(player, team) }

  // It's only accepted in order, and the player is then in the team from that very moment.
  claim if succeeds { (old rosters).is_settled_by(player, min(since, now)) }
  claim if succeeds and (old rosters).is_numbered() {
    every moment: Moment {
      if moment >= min(since, now) { rosters.was_in(player, team, moment) }
    }
  }

  claim if (old rosters).is_numbered() and lookups.are_right(matches) {
    keeps_teams_of(matches, old rosters, rosters, now)
  }

  at = accept_reported(since, now, if_ahead: "That time hasn't come yet.")
  last = rosters.last_move(player)
  if last is some(latest) and at < latest.at {
    fail error.conflict("The player's latest change is dated {latest.at}.", code: "out_of_order")
  }

  if last?.team == team { return }

  // A score counts for the team that its player was in, and its points never move. A change that's
  // dated now comes after every posted match, as one with no `since` does.
  if at < now and last_played_outside(matches, player, team, at) is some(ended_at) {
    fail error.conflict(
      "The player's match that ended at {ended_at} is already recorded without this change.",
      code: "already_played",
    )
  }

  rosters.move_player(player, team, at)
}

// The end of the player's last match, from `from` on, that doesn't record them as being in `team`.
fn last_played_outside(matches: Matches, player: Str, team: Name?, from: Moment) -> Moment? {
  claim if result is none and lookups.are_right(matches) {
    every id: Text {
      if matches.row(id) is some(played) and has_date(played.ended_at) and played.ended_at >= from {
        every score in played.scores {
          if score.player == player { score.team == team }
        }
      }
    }
  }

  ids = lookups.with_player(matches, player, from, last_moment)
  prove if lookups.are_right(matches) {
    lookups.has_all_with_player(ids, matches.entries(), player, from, last_moment)
  }

  for id in reverse ids {
    played = matches.get(id) else panic("the index has only matches that are stored")
    if played.scores.any(score => score.player == player and score.team != team) {
      return played.ended_at
    }
  }

  none
}
