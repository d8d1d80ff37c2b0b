// Who is calling, and who may do what. A handler names one of these callers as its first parameter.
import codec
import error
import url
import server/auth
import server/config
import server/http { Request, SignedIn }
import server/rules
import server/verbs { NoDatabase }
import ./roles { Role }
import ./state { database }

pub fn sign_in(admins: config.Tokens, request: http.SignInRequest) -> auth.SignIn<Text> {
  if auth.verify_token(request.bearer(), admins) is some(proof) {
    return auth.by_proof(proof, Role.admin.code)
  }

  auth.by_hash(request.bearer(), hash => {
    (id, role) = database.state().token_holder(codec.hex(hash)) else return :unknown
    :found(id, role.code)
  })
}

pub check Admin { pub caller: SignedIn<Text> }

pub Admin is verbs.Caller<Text> {
  checks = ["admin"]
  fn admit(take by: SignedIn<Text>, given: Given, edit _tx: NoDatabase) -> Admin {
    given.require_allowed(by, [:admin])
    Admin { caller: by }
  }
}

// A write takes nothing in its query, unless its handler names a query here.
pub check GameServer<Q: WriteQuery = NoQuery> { pub caller: SignedIn<Text> }

pub GameServer<Q: WriteQuery> is verbs.Caller<Text> {
  checks = ["game_server"]
  fn admit(take by: SignedIn<Text>, given: Given, edit _tx: NoDatabase) -> GameServer<Q> {
    given.require_allowed(by, [:game_server], query_names: Q.names)
    GameServer { caller: by }
  }
}

pub fn GameServer.key_id(self) -> Text {
  Role.game_server.name_in(@caller.id) else panic("a game server signs in with a key")
}

// An administrator may moderate too.
pub check Moderator { pub caller: SignedIn<Text> }

pub Moderator is verbs.Caller<Text> {
  checks = ["moderator"]
  fn admit(take by: SignedIn<Text>, given: Given, edit _tx: NoDatabase) -> Moderator {
    given.require_allowed(by, [:moderator, :admin])
    Moderator { caller: by }
  }
}

// Anyone who acts for the studio.
pub check Official {}

pub Official is verbs.Caller<Text> {
  checks = ["official"]
  fn admit(take by: SignedIn<Text>, given: Given, edit _tx: NoDatabase) -> Official {
    given.require_allowed(by, [:game_server, :moderator, :admin])
    Official {}
  }
}

pub check Player { caller: SignedIn<Text>, pub name: Text }

pub Player is verbs.Caller<Text> {
  checks = ["player"]
  fn admit(take by: SignedIn<Text>, given: Given, edit _tx: NoDatabase) -> Player {
    given.require_allowed(by, [:player])
    name = player_name(by) else panic("a player's id has their name")
    Player { caller: by, name }
  }
}

// Whom a player's writes are made for. The store would keep their idempotency keys for a day, which
// would let a few players fill its memory. So each of those writes has to be safe to repeat.
pub fn Player.author(self) -> rules.Actor<Text> { rules.caller(@caller).ignore_idempotency_key() }

// Returns none unless the caller is a player.
pub fn player_name(caller: SignedIn<Text>) -> Text? {
  if caller.role == Role.player.code { Role.player.name_in(caller.id) } else { none }
}

// A query that a write takes, and the names that it has.
pub trait WriteQuery { const names: List<Text> }

pub type NoQuery {}
pub NoQuery is WriteQuery { names = [] }

data Given { request: Request }

// This is the whole of every caller's check. It fails with 403 for another role, and then with 400
// for a write with a stray name in its query. The library would ignore that name, but a write can't
// be undone, so it mustn't go ahead without something that its sender meant.
fn Given.require_allowed(self, caller: SignedIn<Text>, roles: [Role], query_names: [Text] = []) {
  if not roles.any(role => role.code == caller.role) { fail error.forbidden(code: "not_allowed") }

  if @request.may_write() and @request.target().cut('?').1 is some(query) {
    error.check(
      url.parse_query(query).all(param => query_names.has(param.name)),
      "The query has a name that this route doesn't take.",
    )
  }
}
