// Why adding a board and counting its backlog leave each tally as the ledger owes it (owed.stet).
part of lifecycle

// A new board is owed nothing yet.
proof fn added(was: State, now: State, name: Text) {
  require was.has_right_tallies(), was.boards.row(name) is none
  require identical(now, State { ..was, boards: now.boards }),
    now.boards.differs_only_at(was.boards, name)
  require now.boards.row(name) is some(new)
    and every share: ShareKey, id: Text { now.ledger().score(new, share, id) is none }
  claim now.has_right_tallies()
}

// The board's tallies are right for one that has reached `stage`.
spec fn is_up_to(state: State, name: Str, board: Board, stage: Stage) -> Bool {
  every share: ShareKey {
    if share.0 == name {
      state.ledger().owes(Board { ..board, stage }, share, state.rankings.tallies.row(share))
    }
  }
}

proof fn counted_batch(was: State, now: State, name: Text) {
  require was.has_right_tallies(), identical(now.ledger(), was.ledger())
  require touches_only(name, was, now), now.boards.differs_only_at(was.boards, name)
  require was.boards.row(name) is some(first)
    and now.boards.row(name) is some(saved)
    and saved.definition == first.definition
    and is_up_to(now, name, first, saved.stage)
  claim now.has_right_tallies()

  prove every share: ShareKey { now.has_right_tally(share) } by {
    if share.0 == name
        and was.boards.row(name) is some(before)
        and now.boards.row(name) is some(board)
        and board.stage is not :removing {
      same_scores(
        now.ledger(),
        Board { ..before, stage: board.stage },
        now.ledger(),
        board,
        share,
        now.rankings.tallies.row(share),
      )
    }
  }
}

// The board's stage once it has counted the first `done` of `waiting`.
spec fn stage_after(matches: Matches, waiting: [Text], last: Position, done: Int) -> Stage {
  if 0 <= done < waiting.size {
    :counting(Backlog { next: lookups.position_of(matches, waiting[done]), last })
  } else {
    :ready
  }
}

proof fn skips_to_first(
  state: State,
  name: Str,
  board: Board,
  backlog: Backlog,
  waiting: [Text],
  limit: Int,
) {
  require limit > 0, is_up_to(state, name, board, :counting(backlog))
  require lookups.are_first_in_mode(
    waiting,
    state.matches,
    state.matches.entries(),
    board.definition.mode,
    backlog.next,
    backlog.last,
    limit,
  )
  claim is_up_to(state, name, board, stage_after(state.matches, waiting, backlog.last, 0))

  was = Board { ..board, stage: :counting(backlog) }
  now = Board { ..board, stage: stage_after(state.matches, waiting, backlog.last, 0) }

  prove every share: ShareKey {
    if share.0 == name {
      state.ledger().owes(now, share, state.rankings.tallies.row(share))
    }
  } by {
    same_scores(state.ledger(), was, state.ledger(), now, share, state.rankings.tallies.row(share))
  }
}

proof fn counts_next(
  before: State,
  state: State,
  name: Str,
  board: Board,
  backlog: Backlog,
  waiting: [Text],
  limit: Int,
  at: Int,
  played: Match,
) {
  require 0 <= at < waiting.size, at + 1 < limit, identical(before.ledger(), state.ledger())
  require identical(state.matches.row(waiting[at]), some(played))
  require lookups.are_first_in_mode(
    waiting,
    state.matches,
    state.matches.entries(),
    board.definition.mode,
    backlog.next,
    backlog.last,
    limit,
  )
  require is_up_to(before, name, board, stage_after(state.matches, waiting, backlog.last, at))
  require every share: ShareKey {
    has_counted(before, state, name, board.definition, waiting[at], played, share)
  }

  claim is_up_to(state, name, board, stage_after(state.matches, waiting, backlog.last, at + 1))

  was = Board { ..board, stage: stage_after(state.matches, waiting, backlog.last, at) }
  now = Board { ..board, stage: stage_after(state.matches, waiting, backlog.last, at + 1) }

  prove every share: ShareKey {
    if share.0 == name {
      state.ledger().owes(now, share, state.rankings.tallies.row(share))
    }
  } by {
    one_more_match(
      before.ledger(),
      was,
      state.ledger(),
      now,
      share,
      waiting[at],
      before.rankings.tallies.row(share),
      state.rankings.tallies.row(share),
    )
  }
}
