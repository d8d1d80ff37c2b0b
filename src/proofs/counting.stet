// Why posting a match leaves each tally as the ledger owes it (owed.stet).
part of counting

// `boards` has each of the mode's boards once, apart from those that are being removed.
spec fn lists_boards(boards: [(Text, Board)], state: State, mode: Str) -> Bool {
  boards.all_distinct(row => row.0)
    and (every (name, board) in boards {
      identical(state.boards.row(name), some(board))
        and board.definition.mode == mode
        and board.stage is not :removing
    })
    and every name: Text {
      if state.boards.row(name) is some(board)
          and board.definition.mode == mode
          and board.stage is not :removing {
        boards.any(row => row.0 == name)
      }
    }
}

pub spec fn touches_only(name: Str, was: State, now: State) -> Bool {
  every share: ShareKey { share.0 == name or is_unchanged(was, now, share) }
}

spec fn is_unchanged(was: State, now: State, share: ShareKey) -> Bool {
  identical(now.rankings.tallies.row(share), was.rankings.tallies.row(share))
}

// The share's tally has taken in what the match gives it on this board, and nothing else.
pub spec fn has_counted(
  was: State,
  now: State,
  name: Str,
  definition: Definition,
  id: Str,
  played: Match,
  share: ShareKey,
) -> Bool {
  is_due = share.0 == name and not was.ledger().rules_out(id, share.3, played.ended_at)
  takes_in(
    was.rankings.tallies.row(share),
    now.rankings.tallies.row(share),
    definition.scoring,
    if is_due { earned_in(played, definition, share) } else { none },
  )
}

spec fn has_counted_some(
  done: [Score],
  was: State,
  now: State,
  name: Str,
  definition: Definition,
  id: Str,
  played: Match,
) -> Bool {
  every share: ShareKey {
    if done.any(score => score.player == share.3) {
      has_counted(was, now, name, definition, id, played, share)
    } else {
      is_unchanged(was, now, share)
    }
  }
}

// These boards have taken in the new match, and no others have changed.
spec fn has_reached(done: [(Text, Board)], was: State, now: State, id: Str) -> Bool {
  every share: ShareKey {
    if done.any(row => row.0 == share.0) {
      now.boards.row(share.0) is some(board)
        and takes_in(
          was.rankings.tallies.row(share),
          now.rankings.tallies.row(share),
          board.definition.scoring,
          now.ledger().score(board, share, id),
        )
    } else {
      is_unchanged(was, now, share)
    }
  }
}

proof fn posted(was: State, now: State, boards: [(Text, Board)], id: Text, played: Match) {
  require was.has_right_tallies(), played.is_well_formed()
  require identical(now, State { ..was, matches: now.matches, rankings: now.rankings })
  require was.matches.row(id) is none, identical(now.matches.row(id), some(played))
  require now.matches.differs_only_at(was.matches, id)
  require lists_boards(boards, now, played.mode), has_reached(boards, was, now, id)
  claim now.has_right_tallies()

  prove every share: ShareKey { now.has_right_tally(share) } by {
    if now.boards.row(share.0) is some(board) and board.stage is not :removing {
      one_more_match(
        was.ledger(),
        board,
        now.ledger(),
        board,
        share,
        id,
        was.rankings.tallies.row(share),
        now.rankings.tallies.row(share),
      )
    }
  }
}
