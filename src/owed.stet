// What the ledger says that each tally should hold. This is only for proofs, and shares none of the
// code that picks scores for a board.
import time
import ./board { Definition, Scoring }
import ./ledger { Disqualifications, Match, Matches, Score }
import ./picking { AnyList, has_no_repeats, one_more_pick, same_picks }
import ./rankings { ShareKey }
import ./state { Board }
import ./tally { Earned, Tally, is_tally_of, takes_in }

pub spec data Ledger { matches: Matches, disqualifications: Disqualifications }

pub spec fn Ledger.is_well_formed(self) -> Bool {
  every id: Text {
    if @matches.row(id) is some(played) { played.is_well_formed() }
  }
}

// What the match gives a player's share in one ranking of a board.
pub spec fn earned_in(played: Match, definition: Definition, share: ShareKey) -> Earned? {
  (_, start, entrant, player) = share
  score = try played.scores.first_where(score => score.player == player)
  day = time.date(played.ended_at)
  is_credited = match definition.ranks {
    :players => entrant == player
    :teams => score.team is some(team) and team == entrant
  }

  if played.mode == definition.mode
      and definition.period.counts_toward(start, day)
      and is_credited {
    Earned { points: score.points, day }
  } else {
    none
  }
}

// A disqualified score gives nothing, just like a match that was never posted. So does a match that
// a new board has yet to count.
pub spec fn Ledger.score(self, board: Board, share: ShareKey, id: Text) -> Earned? {
  played = try @matches.row(id)
  if @disqualifications.row((id, share.3)) is not none { return none }
  if board.has_yet_to_count(played.position(id)) { return none }
  earned_in(played, board.definition, share)
}

spec fn Ledger.ids(self) -> [Text] {
  opaque

  claim has_no_repeats(result)
  claim every id: Text { result.has(id) == (@matches.row(id) is not none) }

  @matches.contents().keys()
}

spec fn Ledger.scores(self, board: Board, share: ShareKey) -> [Earned] {
  @ids().filter_map(id => @score(board, share, id))
}

// `tally` is what the board's rule makes of all of the share's scores.
pub spec fn Ledger.owes(self, board: Board, share: ShareKey, tally: Tally?) -> Bool {
  opaque
  is_tally_of(tally, board.definition.scoring, @scores(board, share))
}

// A tally is right if it's made from a list of matches that leaves out none of the share's scores.
pub proof fn all_listed(ledger: Ledger, board: Board, share: ShareKey, ids: [Text], made: Tally?) {
  require has_no_repeats(ids)
  require every id: Text { ledger.score(board, share, id) is none or ids.has(id) }
  require is_tally_of(
    made,
    board.definition.scoring,
    ids.filter_map(id => ledger.score(board, share, id)),
  )
  claim ledger.owes(board, share, made)

  same_picks(
    ids,
    id => ledger.score(board, share, id),
    ledger.ids(),
    id => ledger.score(board, share, id),
  )
  tally.order_is_ignored(
    made,
    board.definition.scoring,
    ids.filter_map(id => ledger.score(board, share, id)),
    ledger.scores(board, share),
  )
}

pub proof fn same_scores(
  was: Ledger,
  was_board: Board,
  now: Ledger,
  board: Board,
  share: ShareKey,
  kept: Tally?,
) {
  require was.owes(was_board, share, kept), was_board.definition == board.definition
  require every id: Text {
    now.score(board, share, id) == was.score(was_board, share, id)
  }

  claim now.owes(board, share, kept)

  same_picks(
    was.ids(),
    id => was.score(was_board, share, id),
    now.ids(),
    id => now.score(board, share, id),
  )
  tally.order_is_ignored(
    kept,
    board.definition.scoring,
    was.scores(was_board, share),
    now.scores(board, share),
  )
}

pub proof fn one_more_match(
  was: Ledger,
  was_board: Board,
  now: Ledger,
  board: Board,
  share: ShareKey,
  added: Text,
  before: Tally?,
  after: Tally?,
) {
  require was.owes(was_board, share, before), was_board.definition == board.definition
  require was.score(was_board, share, added) is none
  require every id: Text {
    id == added or now.score(board, share, id) == was.score(was_board, share, id)
  }

  require takes_in(before, after, board.definition.scoring, now.score(board, share, added))
  claim now.owes(board, share, after)

  if now.score(board, share, added) is some(earned) {
    scores = AnyList { items: was.scores(was_board, share) }
    prove is_tally_of(before, board.definition.scoring, scores.items)
    prove is_tally_of(after, board.definition.scoring, scores.items + [earned])
    one_more_pick(
      was.ids(),
      id => was.score(was_board, share, id),
      now.ids(),
      id => now.score(board, share, id),
      added,
      earned,
    )
    tally.order_is_ignored(
      after,
      board.definition.scoring,
      scores.items + [earned],
      now.scores(board, share),
    )
  } else {
    same_scores(was, was_board, now, board, share, before)
  }
}
