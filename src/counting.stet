// How a match's scores reach the boards. A board counts each match once: as it's posted, or else
// when the board works through its backlog (lifecycle.stet).
part proofs/counting

import ./board { Definition }
import ./ledger { Match, Score }
import ./owed { earned_in, one_more_match }
import ./rankings { RankingId, Share, ShareKey }
import ./state { Board, State }
import ./tally { Earned, takes_in }

pub fn record_match(edit state: State, id: Str, played: Match) {
  claim if (old state).has_right_sums() { state.has_right_sums() }
  claim if (old state).has_right_tallies() and played.is_well_formed() { state.has_right_tallies() }

  spec was = state
  state.matches.insert(id, played)
  boards = state.boards.all_with_key(it => it.mode, played.mode).to_list()
  prove lists_boards(boards, state, played.mode)
  for at, (name, board) in boards {
    invariant state.rankings.keeps_sums(old state.rankings)
    invariant if played.is_well_formed() { has_reached(boards[..at], was, state, id) }

    prove not boards[..at].any(row => row.0 == name)
    if not board.has_yet_to_count(played.position(id)) {
      count_match(edit state, name, board, id, played)
    }
  }

  proof {
    if was.has_right_tallies() and played.is_well_formed() {
      posted(was, state, boards, id, played)
    }
  }
}

// Where the score goes on this board. It's none if the match is out of season, or if the board is
// for teams and the player had none.
fn share_of(name: Str, definition: Definition, played: Match, score: Score) -> Share? {
  claim if result is some(share) { share.ranking.board == name and share.player == score.player }
  claim if played.is_well_formed() and played.mode == definition.mode and played.scores.has(score) {
    every key: ShareKey {
      if key.0 == name and key.3 == score.player {
        earned_in(played, definition, key)
          == if result is some(share) and share.key() == key {
            some(Earned { points: score.points, day: played.day() })
          } else {
            none
          }
      }
    }
  }

  start = try definition.period.start_for(played.day())
  entrant = try score.entrant(definition.ranks)
  Share { ranking: RankingId { board: name, start }, entrant, player: score.player }
}

pub fn count_match(edit state: State, name: Str, board: Board, id: Str, played: Match) {
  claim state.rankings.keeps_sums(old state.rankings)
  claim touches_only(name, old state, state)
  claim if played.is_well_formed() and played.mode == board.definition.mode {
    every share: ShareKey {
      has_counted(old state, state, name, board.definition, id, played, share)
    }
  }

  for at, score in played.scores {
    invariant state.rankings.keeps_sums(old state.rankings)
    invariant touches_only(name, old state, state)
    invariant if played.is_well_formed() and played.mode == board.definition.mode {
      has_counted_some(played.scores[..at], old state, state, name, board.definition, id, played)
    }

    prove if played.is_well_formed() {
      not played.scores[..at].any(done => done.player == score.player)
    }

    prove played.scores.has(score)
    share = share_of(name, board.definition, played, score) else continue
    if state.is_ruled_out(id, score.player, played.ended_at) { continue }
    earned = Earned { points: score.points, day: played.day() }
    state.rankings.add_score(share, board.definition.scoring, earned)
  }
}
