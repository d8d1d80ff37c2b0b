// The routes that issue and revoke keys, and issue players' tokens.
import codec
import error
import json { Json }
import server/auth
import server/http { Request, Response }
import server/verbs { Verbs }
import ./access { Admin, GameServer }
import ./names { Name }
import ./paging { Paging }
import ./state { ApiKey, KeyRole, PlayerToken, database }

pub fn add_routes(edit router: http.Router<Text>) {
  router.write("POST /keys", issue_key)
  router.read("GET /keys", list_keys)
  router.write("DELETE /keys/:id", revoke_key)
  router.write("POST /players/:player/token", issue_player_token)
}

type Label = Text where 1 <= it.char_count() <= 100
data NewKey is Json { label: Label, role: KeyRole }

data KeyView is Json { id: Text, label: Text, role: KeyRole, revoked: Bool }
data KeyPage is Json { keys: List<KeyView>, next: Text? }

fn view(id: Str, key: ApiKey) -> KeyView {
  KeyView { id, label: key.label, role: key.role, revoked: key.is_revoked }
}

fn issue_key(admin: Admin, request: Request, new: NewKey) -> Response {
  token = auth.new_token()
  key = ApiKey { label: new.label, role: new.role, token_hash: codec.hex(token.hash) }
  response = database.write(request, admin.caller, (state, tx) => {
    id = tx.new_id()
    state.keys.insert(id, key)
    http.json_of(201, view(id, key))
  })

  response.with_token("token", token)
}

fn list_keys(_: Admin, request: Request, paging: Paging) -> KeyPage {
  database.read(request, state => {
    page = paging.page("keys", read_page: (cursor, limit) => {
      state.keys.all().page(cursor, limit, (id, key) => view(id, key))
    })

    KeyPage { keys: page.items, next: page.next }
  })
}

fn revoke_key(admin: Admin, request: Request, id: Str) -> Response {
  database.write(request, admin.caller, (state, _) => {
    if not state.keys.update(id, key => { key.is_revoked = true }) { fail error.not_found() }
    http.empty(204)
  })
}

data TokenView is Json { player: Text }

// The game knows who its players are, so it vouches for them, and they need no password here.
fn issue_player_token(game: GameServer, request: Request, player: Name) -> Response {
  token = auth.new_token()
  saved = PlayerToken { token_hash: codec.hex(token.hash), issued_by: game.key_id() }
  response = database.write(request, game.caller, (state, _) => {
    state.player_tokens.put(player, saved)
    http.json_of(201, TokenView { player })
  })

  response.with_token("token", token)
}
