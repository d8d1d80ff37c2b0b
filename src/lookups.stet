// The three ways in which matches are found through their indexes.
//
// The store tells a proof nothing about a range of an index whose `add_keys` has a loop. So what
// each lookup returns is a tested claim, and the proofs that need it have `are_right` as a
// condition.
import ./ledger { Match, Matches, Position }
import ./picking { has_no_repeats }

// The ids of the player's matches that ended in that span.
pub fn with_player(matches: Matches, player: Str, from: Moment, through: Moment) -> List<Text> {
  tested claim has_all_with_player(result, matches.all().to_list(), player, from, through)

  matches.all_by(it => it.by_player).from((player, from)).through((player, through)).keys()
}

pub spec fn has_all_with_player(
  ids: [Text],
  rows: [(Text, Match)],
  player: Str,
  from: Moment,
  through: Moment,
) -> Bool {
  has_no_repeats(ids) and every (id, played) in rows {
    if from <= played.ended_at <= through and played.scores.any(score => score.player == player) {
      ids.has(id)
    }
  }
}

// Where the mode's last match in that span is.
pub fn last_in_mode(matches: Matches, mode: Str, from: Moment, through: Moment) -> Position? {
  tested claim has_none_after(result, matches.all().to_list(), mode, from, through)

  in_span = matches.all_by(it => it.by_mode).from((mode, from)).through((mode, through))
  in_span.reversed().first().map(row => row.value().position(row.key()))
}

pub spec fn has_none_after(
  last: Position?,
  rows: [(Text, Match)],
  mode: Str,
  from: Moment,
  through: Moment,
) -> Bool {
  every (id, played) in rows {
    if played.mode == mode and from <= played.ended_at <= through {
      last is some(found) and played.position(id) <= found
    }
  }
}

// The ids of the mode's first matches from `first` through `last`, in order, and at most `limit`.
pub fn first_in_mode(
  matches: Matches,
  mode: Str,
  first: Position,
  last: Position,
  limit: Int,
) -> List<Text> {
  tested claim are_first_in_mode(result, matches, matches.all().to_list(), mode, first, last, limit)

  matches
    .all_by(it => it.by_mode)
    .from((mode, first.ended_at, first.id))
    .through((mode, last.ended_at, last.id))
    .limit(limit)
    .keys()
}

pub spec fn position_of(matches: Matches, id: Text) -> Position {
  Position { ended_at: matches.row(id)?.ended_at else Moment.epoch(), id }
}

pub spec fn is_between(
  matches: Matches,
  id: Text,
  mode: Str,
  first: Position,
  last: Position,
) -> Bool {
  matches.row(id) is some(played)
    and played.mode == mode
    and first <= position_of(matches, id) <= last
}

pub spec fn are_first_in_mode(
  ids: [Text],
  matches: Matches,
  rows: [(Text, Match)],
  mode: Str,
  first: Position,
  last: Position,
  limit: Int,
) -> Bool {
  (every id in ids { is_between(matches, id, mode, first, last) })
    and (every at in 0..ids.size, earlier in 0..at {
      position_of(matches, ids[earlier]) < position_of(matches, ids[at])
    })
    and every (id, _) in rows {
      if is_between(matches, id, mode, first, last) and not ids.has(id) {
        ids.size >= limit
          and every found in ids { position_of(matches, found) < position_of(matches, id) }
      }
    }
}

// The tested claims above hold of these matches. `entries()` is `all().to_list()` to a proof, but
// it's too slow for a test to work out at every call.
pub spec fn are_right(matches: Matches) -> Bool {
  opaque
  (every player: Text, from: Moment, through: Moment {
    if with_player(matches, player, from, through) returns ids {
      has_all_with_player(ids, matches.entries(), player, from, through)
    }
  })
    and (every mode: Text, from: Moment, through: Moment {
      if last_in_mode(matches, mode, from, through) returns last {
        has_none_after(last, matches.entries(), mode, from, through)
      }
    })
    and every mode: Text, first: Position, last: Position, limit: Int {
      if first_in_mode(matches, mode, first, last, limit) returns ids {
        are_first_in_mode(ids, matches, matches.entries(), mode, first, last, limit)
      }
    }
}
