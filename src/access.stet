// Who is calling, and who may do what. A handler names one of these callers as its first parameter.
import codec
import error
import url
import server/auth
import server/config
import server/http { Request, SignedIn }
import server/rules
import server/verbs { NoDatabase }
import ./roles { Role }
import ./state { database }

pub fn sign_in(admins: config.Tokens, request: http.SignInRequest) -> auth.SignIn<Text> {
  if auth.verify_token(request.bearer(), admins) is some(proof) {
    return auth.by_proof(proof, Role.admin.code)
  }

  auth.by_hash(request.bearer(), hash => {
    (id, role) = database.state().token_holder(codec.hex(hash)) else return :unknown
    :found(id, role.code)
  })
}

pub check Admin { pub caller: SignedIn<Text> }

pub Admin is verbs.Caller<Text> {
  checks = ["admin"]
  fn admit(take by: SignedIn<Text>, given: Given, edit _tx: NoDatabase) -> Admin {
    require_role(by, [:admin])
    given.refuse_stray_names()
    Admin { caller: by }
  }
}

pub check GameServer { pub caller: SignedIn<Text> }

pub GameServer is verbs.Caller<Text> {
  checks = ["game_server"]
  fn admit(take by: SignedIn<Text>, given: Given, edit _tx: NoDatabase) -> GameServer {
    require_role(by, [:game_server])
    given.refuse_stray_names()
    GameServer { caller: by }
  }
}

pub fn GameServer.key_id(self) -> Text {
  Role.game_server.name_in(@caller.id) else panic("a game server signs in with a key")
}

// An administrator may moderate too.
pub check Moderator { pub caller: SignedIn<Text> }

pub Moderator is verbs.Caller<Text> {
  checks = ["moderator"]
  fn admit(take by: SignedIn<Text>, given: Given, edit _tx: NoDatabase) -> Moderator {
    require_role(by, [:moderator, :admin])
    given.refuse_stray_names()
    Moderator { caller: by }
  }
}

// Anyone who acts for the studio.
pub check Official {}

pub Official is verbs.Caller<Text> {
  checks = ["official"]
  fn admit(take by: SignedIn<Text>, given: Given, edit _tx: NoDatabase) -> Official {
    require_role(by, [:game_server, :moderator, :admin])
    given.refuse_stray_names()
    Official {}
  }
}

pub check Player { caller: SignedIn<Text>, pub name: Text }

pub Player is verbs.Caller<Text> {
  checks = ["player"]
  fn admit(take by: SignedIn<Text>, given: Given, edit _tx: NoDatabase) -> Player {
    name = player_name(by) else fail error.forbidden(code: "not_allowed")
    given.refuse_stray_names()
    Player { caller: by, name }
  }
}

// Whom a player's writes are made for. The store would keep their idempotency keys for a day, which
// would let a few players fill its memory. So each of those writes has to be safe to repeat.
pub fn Player.author(self) -> rules.Actor<Text> { rules.caller(@caller).ignore_idempotency_key() }

// Returns none unless the caller is a player.
pub fn player_name(caller: SignedIn<Text>) -> Text? {
  if caller.role == Role.player.code { Role.player.name_in(caller.id) } else { none }
}

fn require_role(caller: SignedIn<Text>, allowed: [Role]) {
  if not allowed.any(role => role.code == caller.role) { fail error.forbidden(code: "not_allowed") }
}

data Given { request: Request }

// The library ignores a query name that a route doesn't take. But a write can't be undone, so it
// mustn't go ahead without something that its sender meant.
fn Given.refuse_stray_names(self) {
  if not @request.may_write() { return }
  query = @request.target().cut('?').1 else return
  taken = query_names(@request.method, @request.route())
  error.check(
    url.parse_query(query).all(param => taken.has(param.name)),
    "The query has a name that this route doesn't take.",
  )
}

// The names that each write takes in its query.
fn query_names(method: Str, route: Str) -> List<Text> {
  if method == "DELETE" and route == "/players/:player/team" { ["since"] } else { [] }
}
