// Why each change in counting.stet leaves every tally as the ledger owes it (owed.stet).
part of counting

// `boards` has each of the mode's boards once, apart from those that are being removed.
spec fn lists_boards(boards: [(Text, Board)], state: State, mode: Str) -> Bool {
  boards.all_distinct(row => row.0)
    and (every (name, board) in boards {
      identical(state.boards.row(name), some(board))
        and board.definition.mode == mode
        and board.stage is not :removing
    })
    and every name: Text {
      if state.boards.row(name) is some(board)
          and board.definition.mode == mode
          and board.stage is not :removing {
        boards.any(row => row.0 == name)
      }
    }
}

spec fn touches_only(name: Str, was: State, now: State) -> Bool {
  every share: ShareKey { share.0 == name or is_unchanged(was, now, share) }
}

spec fn is_unchanged(was: State, now: State, share: ShareKey) -> Bool {
  identical(now.rankings.tallies.row(share), was.rankings.tallies.row(share))
}

// Posting a match.

// The share's tally has taken in what the match gives it on this board, and nothing else.
spec fn has_counted(
  was: State,
  now: State,
  name: Str,
  definition: Definition,
  id: Str,
  played: Match,
  share: ShareKey,
) -> Bool {
  is_due = share.0 == name and not was.ledger().rules_out(id, share.3, played.ended_at)
  takes_in(
    was.rankings.tallies.row(share),
    now.rankings.tallies.row(share),
    definition.scoring,
    if is_due { earned_in(played, definition, share) } else { none },
  )
}

spec fn has_counted_some(
  done: [Score],
  was: State,
  now: State,
  name: Str,
  definition: Definition,
  id: Str,
  played: Match,
) -> Bool {
  every share: ShareKey {
    if done.any(score => score.player == share.3) {
      has_counted(was, now, name, definition, id, played, share)
    } else {
      is_unchanged(was, now, share)
    }
  }
}

// These boards have taken in the new match, and no others have changed.
spec fn has_reached(done: [(Text, Board)], was: State, now: State, id: Str) -> Bool {
  every share: ShareKey {
    if done.any(row => row.0 == share.0) {
      now.boards.row(share.0) is some(board)
        and takes_in(
          was.rankings.tallies.row(share),
          now.rankings.tallies.row(share),
          board.definition.scoring,
          now.ledger().score(board, share, id),
        )
    } else {
      is_unchanged(was, now, share)
    }
  }
}

proof fn posted(was: State, now: State, boards: [(Text, Board)], id: Text, played: Match) {
  require was.has_right_tallies(), played.is_well_formed()
  require identical(now, State { ..was, matches: now.matches, rankings: now.rankings })
  require was.matches.row(id) is none, identical(now.matches.row(id), some(played))
  require now.matches.differs_only_at(was.matches, id)
  require lists_boards(boards, now, played.mode), has_reached(boards, was, now, id)
  claim now.has_right_tallies()

  prove every share: ShareKey { now.has_right_tally(share) } by {
    if now.boards.row(share.0) is some(board) and board.stage is not :removing {
      one_more_match(
        was.ledger(),
        board,
        now.ledger(),
        board,
        share,
        id,
        was.rankings.tallies.row(share),
        now.rankings.tallies.row(share),
      )
    }
  }
}

// Disqualifying a score.

spec fn is_place_on(definition: Definition, share: Share) -> Bool {
  definition.period.counts_toward(share.ranking.start, share.ranking.start)
    and (definition.ranks is :teams or share.entrant == share.player)
}

// Adding a board, and working through its backlog.

// A new board is owed nothing yet.
proof fn added(was: State, now: State, name: Text) {
  require was.has_right_tallies(), was.boards.row(name) is none
  require identical(now, State { ..was, boards: now.boards }),
    now.boards.differs_only_at(was.boards, name)
  require now.boards.row(name) is some(new)
    and every share: ShareKey, id: Text { now.ledger().score(new, share, id) is none }
  claim now.has_right_tallies()
}

// The board's tallies are right for one that has reached `stage`.
spec fn is_up_to(state: State, name: Str, board: Board, stage: Stage) -> Bool {
  every share: ShareKey {
    if share.0 == name {
      state.ledger().owes(Board { ..board, stage }, share, state.rankings.tallies.row(share))
    }
  }
}

proof fn upkept(was: State, now: State, name: Text) {
  require was.has_right_tallies(), identical(now.ledger(), was.ledger())
  require touches_only(name, was, now), now.boards.differs_only_at(was.boards, name)
  require was.boards.row(name) is some(first)
    and now.boards.row(name) is some(saved)
    and saved.definition == first.definition
    and (saved.stage is :removing or is_up_to(now, name, first, saved.stage))
  claim now.has_right_tallies()

  prove every share: ShareKey { now.has_right_tally(share) } by {
    if share.0 == name
        and was.boards.row(name) is some(before)
        and now.boards.row(name) is some(board)
        and board.stage is not :removing {
      same_scores(
        now.ledger(),
        Board { ..before, stage: board.stage },
        now.ledger(),
        board,
        share,
        now.rankings.tallies.row(share),
      )
    }
  }
}

// The board's stage once it has counted the first `done` of `waiting`.
spec fn stage_after(matches: Matches, waiting: [Text], last: Position, done: Int) -> Stage {
  if 0 <= done < waiting.size {
    :counting(Backlog { next: lookups.position_of(matches, waiting[done]), last })
  } else {
    :ready
  }
}

proof fn skips_to_first(
  state: State,
  name: Str,
  board: Board,
  backlog: Backlog,
  waiting: [Text],
  limit: Int,
) {
  require limit > 0, is_up_to(state, name, board, :counting(backlog))
  require lookups.are_first_in_mode(
    waiting,
    state.matches,
    state.matches.entries(),
    board.definition.mode,
    backlog.next,
    backlog.last,
    limit,
  )
  claim is_up_to(state, name, board, stage_after(state.matches, waiting, backlog.last, 0))

  was = Board { ..board, stage: :counting(backlog) }
  now = Board { ..board, stage: stage_after(state.matches, waiting, backlog.last, 0) }

  prove every share: ShareKey {
    if share.0 == name {
      state.ledger().owes(now, share, state.rankings.tallies.row(share))
    }
  } by {
    same_scores(state.ledger(), was, state.ledger(), now, share, state.rankings.tallies.row(share))
  }
}

proof fn counts_next(
  before: State,
  state: State,
  name: Str,
  board: Board,
  backlog: Backlog,
  waiting: [Text],
  limit: Int,
  at: Int,
  played: Match,
) {
  require 0 <= at < waiting.size, at + 1 < limit, identical(before.ledger(), state.ledger())
  require identical(state.matches.row(waiting[at]), some(played))
  require lookups.are_first_in_mode(
    waiting,
    state.matches,
    state.matches.entries(),
    board.definition.mode,
    backlog.next,
    backlog.last,
    limit,
  )
  require is_up_to(before, name, board, stage_after(state.matches, waiting, backlog.last, at))
  require every share: ShareKey {
    has_counted(before, state, name, board.definition, waiting[at], played, share)
  }

  claim is_up_to(state, name, board, stage_after(state.matches, waiting, backlog.last, at + 1))

  was = Board { ..board, stage: stage_after(state.matches, waiting, backlog.last, at) }
  now = Board { ..board, stage: stage_after(state.matches, waiting, backlog.last, at + 1) }

  prove every share: ShareKey {
    if share.0 == name {
      state.ledger().owes(now, share, state.rankings.tallies.row(share))
    }
  } by {
    one_more_match(
      before.ledger(),
      was,
      state.ledger(),
      now,
      share,
      waiting[at],
      before.rankings.tallies.row(share),
      state.rankings.tallies.row(share),
    )
  }
}
