// The routes that ban players, lift bans, and list those rulings.
import error
import json { Json }
import server/http { Request, Response }
import server/verbs { Verbs }
import ./access { Moderator }
import ./ledger { Ban, Overturning }
import ./moments { has_date }
import ./names { Name }
import ./paging { Paging }
import ./recounting
import ./rulings { OverturningView, Reason, view_overturning }
import ./state { State, database }

pub fn add_routes(edit router: http.Router<Text>) {
  router.write("POST /bans", add)
  router.read("GET /bans", list)
  router.write("POST /bans/:id/lift", lift)
}

type BanEnd = Moment where has_date(it), "must be in the years 0 to 9999 in UTC"

data NewBan is Json { player: Name, reason: Reason, from: BanEnd?, until: BanEnd? }

data BanView is Json {
  id: Text,
  player: Text,
  from: Moment?,
  until: Moment?,
  reason: Text,
  by: Text,
  at: Moment,
  overturned: OverturningView?,
}

data BanPage is Json { bans: List<BanView>, next: Text? }

fn view(state: State, id: Str) -> BanView {
  Ban { player, from, until, reason, by, at } =
    state.bans.get(id) else panic("rulings are never removed")
  BanView {
    id,
    player,
    from,
    until,
    reason,
    by,
    at,
    overturned: view_overturning(state.lifts.get(id)),
  }
}

// If the same ban stands already, there's no second one.
fn add(moderator: Moderator, request: Request, new: NewBan) -> Response {
  if new.from is some(from) and new.until is some(until) {
    error.check(from < until, "A ban has to begin before it ends.", code: "empty_ban")
  }

  database.write(request, moderator.caller, (state, tx) => {
    for (id, ban) in state.bans_in_force(new.player) {
      if ban.from == new.from and ban.until == new.until {
        return http.json_of(200, view(state, id))
      }
    }

    NewBan { player, reason, from, until } = new
    id = tx.new_id()
    tx.allow_when_full()
    recounting.add_ban(edit state, id, Ban {
      player,
      from,
      until,
      reason,
      by: tx.user_id,
      at: tx.now,
    })

    http.json_of(201, view(state, id))
  })
}

data NewLift is Json { reason: Reason }

fn lift(moderator: Moderator, request: Request, id: Name, new: NewLift) -> Response {
  database.write(request, moderator.caller, (state, tx) => {
    if not state.bans.has(id) { fail error.not_found() }
    if not state.lifts.has(id) {
      tx.allow_when_full()
      recounting.lift_ban(edit state, id, Overturning {
        reason: new.reason,
        by: tx.user_id,
        at: tx.now,
      })
    }

    http.json_of(200, view(state, id))
  })
}

data BanFilter is http.Query { player: Name? }

fn list(_: Moderator, request: Request, filter: BanFilter, paging: Paging) -> BanPage {
  database.read(request, state => {
    page = paging.page(
      "bans {filter.player else ""}",
      read_page: (cursor, limit) => match filter.player {
        some(player) => state.bans
          .all_with_key(it => it.player, player)
          .reversed()
          .page(cursor, limit, (id, _) => view(state, id))
        none => state.bans.all().reversed().page(cursor, limit, (id, _) => view(state, id))
      },
    )

    BanPage { bans: page.items, next: page.next }
  })
}
