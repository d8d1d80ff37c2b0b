// What the ledger says that each tally should hold. This is only for proofs, and shares none of the
// code that picks scores for a board.
part proofs/owed

import time
import ./board { Definition }
import ./ledger {
  Bans, DisqualificationId, Disqualifications, Lifts, Match, Matches, Reinstatements, Score,
}
import ./picking { AnyList, has_no_repeats, one_more_pick, same_picks }
import ./rankings { EntrantKey, ShareKey }
import ./state { Board, State }
import ./tally { Earned, Tally, is_tally_of, read_alike, takes_in }

pub spec data Ledger {
  matches: Matches,
  disqualifications: Disqualifications,
  reinstatements: Reinstatements,
  bans: Bans,
  lifts: Lifts,
}

pub spec fn Ledger.is_disqualified(self, id: Text, player: Text) -> Bool {
  opaque
  any times_before: Int {
    @disqualifications.row((id, player, times_before)) is not none
      and @reinstatements.row((id, player, times_before)) is none
  }
}

pub spec fn Ledger.is_banned(self, player: Text, ended_at: Moment) -> Bool {
  opaque
  any id: Text {
    @bans.row(id) is some(ban)
      and @lifts.row(id) is none
      and ban.player == player
      and not (ban.from is some(from) and ended_at < from)
      and not (ban.until is some(until) and ended_at >= until)
  }
}

// A ruling in force covers the player's score in that match, which ended at `ended_at`.
pub spec fn Ledger.rules_out(self, id: Text, player: Text, ended_at: Moment) -> Bool {
  @is_disqualified(id, player) or @is_banned(player, ended_at)
}

pub spec fn Ledger.is_well_formed(self) -> Bool {
  every id: Text {
    if @matches.row(id) is some(played) { played.is_well_formed() }
  }
}

// What the match gives a player's share in one ranking of a board.
pub spec fn earned_in(played: Match, definition: Definition, share: ShareKey) -> Earned? {
  (_, start, entrant, player) = share
  score = try played.scores.first_where(score => score.player == player)
  day = time.date(played.ended_at)
  is_credited = match definition.ranks {
    :players => entrant == player
    :teams => score.team is some(team) and team == entrant
  }

  if played.mode == definition.mode
      and definition.period.counts_toward(start, day)
      and is_credited {
    Earned { points: score.points, day }
  } else {
    none
  }
}

// A score that's ruled out gives nothing, just like a match that was never posted. So does a match
// that a new board has yet to count.
pub spec fn Ledger.score(self, board: Board, share: ShareKey, id: Text) -> Earned? {
  played = try @matches.row(id)
  if @rules_out(id, share.3, played.ended_at) { return none }
  if board.has_yet_to_count(played.position(id)) { return none }
  earned_in(played, board.definition, share)
}

spec fn Ledger.ids(self) -> [Text] {
  opaque

  claim has_no_repeats(result)
  claim every id: Text { result.has(id) == (@matches.row(id) is not none) }

  @matches.contents().keys()
}

spec fn Ledger.scores(self, board: Board, share: ShareKey) -> [Earned] {
  @ids().filter_map(id => @score(board, share, id))
}

// `tally` is what the board's rule makes of all of the share's scores.
pub spec fn Ledger.owes(self, board: Board, share: ShareKey, tally: Tally?) -> Bool {
  opaque
  is_tally_of(tally, board.definition.scoring, @scores(board, share))
}

// A player's score in a match, with all that a board could go by. It's none if it was never posted.
spec fn Ledger.posted(self, id: Text, player: Text) -> (Text, Moment, Score)? {
  played = try @matches.row(id)
  (played.mode, played.ended_at, try played.scores.first_where(score => score.player == player))
}

// `clean` has no rulings. It was never sent the scores that are ruled out here, and got all others.
spec fn Ledger.is_cleaned_to(self, clean: Ledger) -> Bool {
  (every id: Text { clean.bans.row(id) is none })
    and (every key: DisqualificationId { clean.disqualifications.row(key) is none })
    and every id: Text, player: Text {
      clean.posted(id, player)
        == if @posted(id, player) is some(found) and not @rules_out(id, player, found.1) {
          some(found)
        } else {
          none
        }
    }
}

// Take two servers, of which only `real` was ever sent the scores that are ruled out. However else
// their histories differ, a board that's ready on both has the very same standings, which are all
// that a read goes by.
pub proof fn as_though_never_posted(real: State, clean: State, entrant: EntrantKey) {
  require real.has_right_tallies(), real.has_right_sums()
  require clean.has_right_tallies(), clean.has_right_sums()
  require real.ledger().is_cleaned_to(clean.ledger())
  require real.boards.row(entrant.0) is some(one)
    and clean.boards.row(entrant.0) is some(other)
    and one.stage is :ready
    and other.stage is :ready
    and one.definition == other.definition
  claim real.rankings.standings.row(entrant) == clean.rankings.standings.row(entrant)

  board = real.boards.row(entrant.0) else return
  clean_board = clean.boards.row(entrant.0) else return
  prove every share: ShareKey {
    if share.0 == entrant.0 {
      read_alike(real.rankings.tallies.row(share), clean.rankings.tallies.row(share))
    }
  } by {
    same_scores(
      real.ledger(),
      board,
      clean.ledger(),
      clean_board,
      share,
      real.rankings.tallies.row(share),
    )
    tally.tallies_agree(
      real.rankings.tallies.row(share),
      clean.rankings.tallies.row(share),
      clean_board.definition.scoring,
      clean.ledger().scores(clean_board, share),
    )
  }

  rankings.sums_agree(real.rankings, clean.rankings, entrant)
}
