// The routes that disqualify scores, and list what has been disqualified.
import error
import json { Json }
import server/http { Request, Response }
import server/verbs { Verbs }
import ./access { Moderator }
import ./counting
import ./ledger { Disqualification, ScoreId }
import ./names { Name }
import ./paging { Paging }
import ./state { database }

pub fn add_routes(edit router: http.Router<Text>) {
  router.write("POST /disqualifications", disqualify)
  router.read("GET /disqualifications", list)
}

type Reason = Text where 1 <= it.char_count() <= 1000
data NewDisqualification is Json { match_id: Name, player: Name, reason: Reason }

data DisqualificationView is Json {
  match_id: Text,
  player: Text,
  reason: Text,
  by: Text,
  at: Moment,
}

data DisqualificationPage is Json { disqualifications: List<DisqualificationView>, next: Text? }

fn view(key: ScoreId, ruling: Disqualification) -> DisqualificationView {
  (match_id, player) = key
  DisqualificationView { match_id, player, reason: ruling.reason, by: ruling.by, at: ruling.at }
}

// If the score is already disqualified, the first ruling stands.
fn disqualify(moderator: Moderator, request: Request, new: NewDisqualification) -> Response {
  database.write(request, moderator.caller, (state, tx) => {
    key: ScoreId = (new.match_id, new.player)
    if state.disqualifications.get(key) is some(first) {
      return http.json_of(200, view(key, first))
    }

    played = error.found(state.matches.get(new.match_id))
    score = error.found(played.score_of(new.player))
    ruling = Disqualification { reason: new.reason, by: tx.user_id, at: tx.now }
    tx.allow_when_full()
    counting.disqualify(edit state, new.match_id, played, score, ruling)
    http.json_of(201, view(key, ruling))
  })
}

fn list(_: Moderator, request: Request, paging: Paging) -> DisqualificationPage {
  database.read(request, state => {
    newest_first = state.disqualifications.all_by(it => it.at).reversed()
    page = newest_first.page(paging.cursor, paging.limit, (key, ruling) => view(key, ruling))
    DisqualificationPage { disqualifications: page.items, next: page.next }
  })
}
