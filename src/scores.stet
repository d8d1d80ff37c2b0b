// The route that lists a player's scores.
import error
import json { Json }
import time { Date }
import server/http { Request }
import server/store
import server/verbs { Verbs }
import ./access { Official }
import ./board { Definition }
import ./history { PastScore, valid_scores }
import ./ledger { Match }
import ./names { Name }
import ./paging { Paging }
import ./rankings { RankingId }
import ./ready_board { OnDay, ReadyBoard }
import ./state { State, database }

pub fn add_routes(edit router: http.Router<Text>) {
  router.read("GET /players/:player/scores", list)
}

data ListedScore {
  match_id: Text,
  mode: Text,
  ended_at: Moment,
  points: Int,
  team: Text?,
  disqualified: Bool,
}

data ScorePage is Json { scores: List<ListedScore>, next: Text? }

fn view(state: State, player: Str, id: Str, played: Match) -> ListedScore {
  score = played.score_of(player) else panic("the index has the match under this player")
  ListedScore {
    match_id: id,
    mode: played.mode,
    ended_at: played.ended_at,
    points: score.points,
    team: score.team,
    disqualified: state.is_ruled_out(id, player, played.ended_at),
  }
}

// With a `board`, just the scores that make up the player's points on it are listed.
data OnBoard is http.Query { board: Name? }

fn list(
  _: Official,
  request: Request,
  player: Name,
  only: OnBoard,
  on: OnDay,
  paging: Paging,
) -> ScorePage {
  today = time.date(Clock.now())
  if only.board is none { on.refuse_any_day() }
  database.read(request, state => {
    page = match only.board {
      some(board) => page_on_board(state, player, board, on, today, paging)
      none => paging.page("scores {player}", read_page: (cursor, limit) => {
        latest_first = state.matches.all_by(it => it.by_player).under(player).reversed()
        latest_first.page(cursor, limit, (id, played) => view(state, player, id, played))
      })
    }

    ScorePage { scores: page.items, next: page.next }
  })
}

fn page_on_board(
  state: State,
  player: Str,
  board: Str,
  on: OnDay,
  today: Date,
  paging: Paging,
) -> store.Page<ListedScore> {
  ready = ReadyBoard.find(state, board)
  definition = ready.definition
  error.check(definition.ranks is :players, "That's a board of teams.", code: "board_of_teams")
  (_, page) = ready.page("scores {player}", on, today, paging, (ranking, cursor, limit) => {
    counted =
      Set.of(scores_behind(state, definition, ranking, player).map(past => past.position.id))
    (from, through) = definition.period.span_from(ranking.start)
    in_span =
      state.matches.all_by(it => it.by_player).from((player, from)).through((player, through))
    in_span.reversed().page<ListedScore>(cursor, limit, (id, played) => {
      if counted.has(id) { view(state, player, id, played) } else { none }
    })
  })

  page
}

// The scores that make up the player's points in one ranking of a board of players.
fn scores_behind(
  state: State,
  definition: Definition,
  ranking: RankingId,
  player: Str,
) -> List<PastScore> {
  (from, through) = definition.period.span_from(ranking.start)
  var scores = valid_scores(state, player, [definition.mode], from, through)[definition.mode]
  if definition.scoring.limit() is some(limit) {
    scores.sort_by(past => (-past.earned.points, past.position.ended_at, past.position.id[..]))
    scores.truncate(limit)
  }

  scores
}
