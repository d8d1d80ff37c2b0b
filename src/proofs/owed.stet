part of owed

// A tally is right if it's made from a list of matches that leaves out none of the share's scores.
pub proof fn all_listed(ledger: Ledger, board: Board, share: ShareKey, ids: [Text], made: Tally?) {
  require has_no_repeats(ids)
  require every id: Text { ledger.score(board, share, id) is none or ids.has(id) }
  require is_tally_of(
    made,
    board.definition.scoring,
    ids.filter_map(id => ledger.score(board, share, id)),
  )
  claim ledger.owes(board, share, made)

  same_picks(
    ids,
    id => ledger.score(board, share, id),
    ledger.ids(),
    id => ledger.score(board, share, id),
  )
  tally.order_is_ignored(
    made,
    board.definition.scoring,
    ids.filter_map(id => ledger.score(board, share, id)),
    ledger.scores(board, share),
  )
}

pub proof fn same_scores(
  was: Ledger,
  was_board: Board,
  now: Ledger,
  board: Board,
  share: ShareKey,
  kept: Tally?,
) {
  require was.owes(was_board, share, kept), was_board.definition == board.definition
  require every id: Text {
    now.score(board, share, id) == was.score(was_board, share, id)
  }

  claim now.owes(board, share, kept)

  same_picks(
    was.ids(),
    id => was.score(was_board, share, id),
    now.ids(),
    id => now.score(board, share, id),
  )
  tally.order_is_ignored(
    kept,
    board.definition.scoring,
    was.scores(was_board, share),
    now.scores(board, share),
  )
}

pub proof fn one_more_match(
  was: Ledger,
  was_board: Board,
  now: Ledger,
  board: Board,
  share: ShareKey,
  added: Text,
  before: Tally?,
  after: Tally?,
) {
  require was.owes(was_board, share, before), was_board.definition == board.definition
  require was.score(was_board, share, added) is none
  require every id: Text {
    id == added or now.score(board, share, id) == was.score(was_board, share, id)
  }

  require takes_in(before, after, board.definition.scoring, now.score(board, share, added))
  claim now.owes(board, share, after)

  if now.score(board, share, added) is some(earned) {
    scores = AnyList { items: was.scores(was_board, share) }
    one_more_pick(
      was.ids(),
      id => was.score(was_board, share, id),
      now.ids(),
      id => now.score(board, share, id),
      added,
      earned,
    )
    tally.order_is_ignored(
      after,
      board.definition.scoring,
      scores.items + [earned],
      now.scores(board, share),
    )
  } else {
    same_scores(was, was_board, now, board, share, before)
  }
}
