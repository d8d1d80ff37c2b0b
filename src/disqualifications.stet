// The routes that disqualify and reinstate scores, and list those rulings.
import error
import json { Json }
import server/http { Request, Response }
import server/verbs { Verbs }
import ./access { Moderator }
import ./ledger { Disqualification, DisqualificationId, Overturning }
import ./names { Name }
import ./paging { Paging }
import ./recounting
import ./rulings { OverturningView, Reason, view_overturning }
import ./state { State, database }

pub fn add_routes(edit router: http.Router<Text>) {
  router.write("POST /disqualifications", disqualify)
  router.read("GET /disqualifications", list)
  router.write("POST /reinstatements", overturn)
}

data AboutScore is Json { match_id: Name, player: Name, reason: Reason }

data DisqualificationView is Json {
  match_id: Text,
  player: Text,
  reason: Text,
  by: Text,
  at: Moment,
  overturned: OverturningView?,
}

data DisqualificationPage is Json { disqualifications: List<DisqualificationView>, next: Text? }

fn view(state: State, key: DisqualificationId) -> DisqualificationView {
  (match_id, player, _) = key
  Disqualification { reason, by, at, sequence: _ } =
    state.disqualifications.get(key) else panic("rulings are never removed")
  DisqualificationView {
    match_id,
    player,
    reason,
    by,
    at,
    overturned: view_overturning(state.reinstatements.get(key)),
  }
}

fn AboutScore.latest_ruling(self, state: State) -> DisqualificationId? {
  state.disqualifications.all().under((@match_id, @player)).reversed().first().map(row => row.key())
}

// If a disqualification of the score stands already, there's no second one.
fn disqualify(moderator: Moderator, request: Request, about: AboutScore) -> Response {
  database.write(request, moderator.caller, (state, tx) => {
    if about.latest_ruling(state) is some(key) and not state.reinstatements.has(key) {
      return http.json_of(200, view(state, key))
    }

    played = error.found(state.matches.get(about.match_id))
    _ = error.found(played.score_of(about.player))
    tx.allow_when_full()
    AboutScore { match_id, player, reason } = about
    key = recounting.disqualify(edit state, match_id, player, reason, by: tx.user_id, at: tx.now)
    http.json_of(201, view(state, key))
  })
}

fn overturn(moderator: Moderator, request: Request, about: AboutScore) -> Response {
  database.write(request, moderator.caller, (state, tx) => {
    key = error.found(about.latest_ruling(state))
    if not state.reinstatements.has(key) {
      tx.allow_when_full()
      recounting.reinstate(edit state, key, Overturning {
        reason: about.reason,
        by: tx.user_id,
        at: tx.now,
      })
    }

    http.json_of(200, view(state, key))
  })
}

fn list(_: Moderator, request: Request, paging: Paging) -> DisqualificationPage {
  database.read(request, state => {
    page = paging.page("disqualifications", read_page: (cursor, limit) => {
      newest_first = state.disqualifications.all_by(it => it.order).reversed()
      newest_first.page(cursor, limit, (key, _) => view(state, key))
    })

    DisqualificationPage { disqualifications: page.items, next: page.next }
  })
}
