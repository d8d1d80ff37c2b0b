// How the ledger's scores reach the boards.
import ./ledger { Match }
import ./rankings { RankingId }
import ./state { State }
import ./tally { Earned }

pub fn record_match(edit state: State, id: Str, played: Match) {
  state.matches.insert(id, played)
  for (name, board) in state.boards.all_with_key(it => it.mode, played.mode).to_list() {
    start = board.definition.period.start_for(played.day()) else continue
    for score in played.scores {
      earned = Earned { points: score.points, day: played.day() }
      state.rankings.add_score(
        RankingId { board: name, start },
        board.definition.scoring,
        score.player,
        earned,
      )
    }
  }
}
