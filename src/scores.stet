// The route that lists a player's scores.
import json { Json }
import server/http { Request }
import server/verbs { Verbs }
import ./access { Official }
import ./ledger { Match }
import ./names { Name }
import ./paging { Paging }
import ./state { State, database }

pub fn add_routes(edit router: http.Router<Text>) {
  router.read("GET /players/:player/scores", list)
}

data ScoreView {
  match_id: Text,
  mode: Text,
  ended_at: Moment,
  points: Int,
  team: Text?,
  disqualified: Bool,
}

data ScorePage is Json { scores: List<ScoreView>, next: Text? }

fn view(state: State, player: Str, id: Str, played: Match) -> ScoreView {
  score = played.score_of(player) else panic("the index has the match under this player")
  ScoreView {
    match_id: id,
    mode: played.mode,
    ended_at: played.ended_at,
    points: score.points,
    team: score.team,
    disqualified: state.disqualifications.has((id, player)),
  }
}

fn list(_: Official, request: Request, player: Name, paging: Paging) -> ScorePage {
  database.read(request, state => {
    latest_first = state.matches.all_by(it => it.by_player).under(player).reversed()
    page = latest_first.page(
      paging.cursor,
      paging.limit,
      (id, played) => view(state, player, id, played),
    )
    ScorePage { scores: page.items, next: page.next }
  })
}
