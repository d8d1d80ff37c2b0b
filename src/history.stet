// Reads a player's scores back from the ledger.
part proofs/history

import ./ledger { Matches, Position, any_covers }
import ./lookups
import ./names { Name }
import ./owed { Ledger }
import ./picking { has_no_repeats, picks_are_distinct }
import ./state { State }
import ./tally { Earned }

pub data PastScore { position: Position, team: Name?, earned: Earned }

// Returns the match's mode too.
fn read_score(state: State, player: Str, id: Str) -> (Name, PastScore) {
  claim past_score(state.matches, player, id) == some(result)

  found = state.matches.read(id, played => {
    score = played.score_of(player) else panic("the index has the match under this player")
    earned = Earned { points: score.points, day: played.day() }
    (played.mode, PastScore { position: played.position(id), team: score.team, earned })
  })

  found else panic("the index has just found it")
}

// The player's scores in that span of time, each with its mode, whether they count or not.
pub fn all_scores(
  state: State,
  player: Str,
  from: Moment,
  through: Moment,
) -> List<(Name, PastScore)> {
  claim every id: Text {
    if lookups.are_right(state.matches)
        and past_score(state.matches, player, id) is some(found)
        and from <= found.1.position.ended_at <= through {
      result.has(found)
    }
  }

  matches_of(state, player, from, through).map(id => read_score(state, player, id))
}

fn matches_of(state: State, player: Str, from: Moment, through: Moment) -> List<Text> {
  claim if lookups.are_right(state.matches) { has_no_repeats(result) }
  claim every id: Text {
    if lookups.are_right(state.matches)
        and past_score(state.matches, player, id) is some(found)
        and from <= found.1.position.ended_at <= through {
      result.has(id)
    }
  }

  ids = lookups.with_player(state.matches, player, from, through)
  prove if lookups.are_right(state.matches) {
    lookups.has_all_with_player(ids, state.matches.entries(), player, from, through)
  }

  ids
}

// For each of those modes, the player's scores in that span of time that aren't ruled out.
pub fn valid_scores(
  state: State,
  player: Str,
  modes: [Name],
  from: Moment,
  through: Moment,
) -> Map<Name, List<PastScore>> {
  claim if lookups.are_right(state.matches) {
    every mode, scores in result {
      is_history(scores, state.ledger(), player, mode, from, through)
    }
  }

  ids = matches_of(state, player, from, through)
  bans = state.bans_in_force(player)
  var found = Map<Name, List<PastScore>>()
  for mode in modes { found[mode] = [] }
  for at, id in ids {
    invariant every mode, scores in found {
      scores == ids[..at].filter_map(done => valid_score(state.ledger(), player, mode, done))
    }

    (mode, past) = read_score(state, player, id)
    ended_at = past.position.ended_at
    edit scores = found.get(mode) else continue
    if not state.is_disqualified(id, player) and not any_covers(bans, ended_at) {
      scores.push(past)
    }
  }

  prove every mode, scores in found {
    if lookups.are_right(state.matches) {
      is_history(scores, state.ledger(), player, mode, from, through)
    }
  } by {
    makes_history(ids, scores, state.ledger(), player, mode, from, through)
  }

  found
}
