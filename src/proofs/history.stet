// What it means for a list to be a player's valid scores, and why `valid_scores` gives one.
part of history

// The match's mode, and the player's score in it.
pub spec fn past_score(matches: Matches, player: Str, id: Text) -> (Name, PastScore)? {
  played = try matches.row(id)
  score = try played.scores.first_where(score => score.player == player)
  earned = Earned { points: score.points, day: played.day() }
  (played.mode, PastScore { position: played.position(id), team: score.team, earned })
}

spec fn valid_score(ledger: Ledger, player: Str, mode: Str, id: Text) -> PastScore? {
  (played_in, past) = try past_score(ledger.matches, player, id)
  if played_in != mode or ledger.rules_out(id, player, past.position.ended_at) {
    none
  } else {
    past
  }
}

pub spec fn is_history(
  history: [PastScore],
  ledger: Ledger,
  player: Str,
  mode: Str,
  from: Moment,
  through: Moment,
) -> Bool {
  history.all_distinct(past => past.position.id)
    and (every past in history {
      valid_score(ledger, player, mode, past.position.id) == some(past)
    })
    and every id: Text {
      if valid_score(ledger, player, mode, id) is some(past)
          and from <= past.position.ended_at <= through {
        history.any(found => found.position.id == id)
      }
    }
}

proof fn makes_history(
  ids: [Text],
  history: [PastScore],
  ledger: Ledger,
  player: Str,
  mode: Str,
  from: Moment,
  through: Moment,
) {
  require has_no_repeats(ids),
    history == ids.filter_map(id => valid_score(ledger, player, mode, id))
  require every id: Text {
    if past_score(ledger.matches, player, id) is some(found)
        and from <= found.1.position.ended_at <= through {
      ids.has(id)
    }
  }

  claim is_history(history, ledger, player, mode, from, through)

  picks_are_distinct(ids, id => valid_score(ledger, player, mode, id), past => past.position.id)
}
