import tasks
import server/scenarios { TestClient, anonymous, set_disk_fault }
import ./scene {
  admin, best, daily, define_board, definition, game_server, moderator, play, results, signed_in,
  with_server,
}

with scenarios

// A request that works, with the status that it gets, and the roles that may send it.
data Permit { route: Text, status: Int, roles: List<Role>, body: Text }

fn permit(route: Str, status: Int, roles: [Role], body: Str = "") -> Permit {
  Permit { route, status, roles, body }
}

// This is README.md's table of routes.
fn permits(key_id: Str, ban_id: Str) -> List<Permit> {
  ruling = `{"match_id":"m1","player":"ann","reason":"aimbot"}`
  [
    permit("GET /boards", 200, Role.all),
    permit("GET /boards/b", 200, Role.all),
    permit("GET /boards/b/leaders", 200, Role.all),
    permit("GET /boards/b/nearby?name=ann", 200, Role.all),
    permit("GET /boards/b/movement?name=ann", 200, Role.all),
    permit("GET /players/ann/team", 200, Role.all),
    permit("GET /boards/b/friends", 200, [:player]),
    permit("GET /friends", 200, [:player]),
    permit("PUT /friends/bo", 204, [:player]),
    permit("DELETE /friends/bo", 204, [:player]),
    permit("GET /matches/m1", 200, [:game_server, :moderator, :admin]),
    permit("GET /players/ann/scores", 200, [:game_server, :moderator, :admin]),
    permit("PUT /matches/m2", 201, [:game_server], results([("ann", 1)])),
    permit("PUT /players/bo/team", 204, [:game_server], `{"team":"red"}`),
    permit("DELETE /players/bo/team", 204, [:game_server]),
    permit("POST /players/bo/token", 201, [:game_server]),
    permit("GET /disqualifications", 200, [:moderator, :admin]),
    permit("POST /disqualifications", 201, [:moderator, :admin], ruling),
    permit("POST /reinstatements", 200, [:moderator, :admin], ruling),
    permit("GET /bans", 200, [:moderator, :admin]),
    permit("POST /bans", 201, [:moderator, :admin], `{"player":"ann","reason":"cheating"}`),
    permit("POST /bans/{ban_id}/lift", 200, [:moderator, :admin], `{"reason":"appeal"}`),
    permit("PUT /boards/new", 201, [:admin], definition(daily, best)),
    permit("DELETE /boards/b", 204, [:admin]),
    permit("GET /keys", 200, [:admin]),
    permit("POST /keys", 201, [:admin], `{"label":"x","role":"moderator"}`),
    permit("DELETE /keys/{key_id}", 204, [:admin]),
  ]
}

fn Permit.send(self, client: TestClient) -> Int {
  (method, path) = @route.cut(' ')
  client.call(method, path else panic("a route has a path"), @body).status()
}

// Returns a client who has that role, and a request for each route.
fn set_up(role: Role) -> (TestClient, List<Permit>) {
  game = game_server()
  define_board("b", daily, best)
  play(game, "m1", [("ann", 1)])
  client = match role {
    :player => signed_in(game, "ann")
    :game_server => game
    :moderator => moderator()
    :admin => admin()
  }

  ban_id = scene.ban(admin(), "eve").text_at("id")
  (client, permits(scene.new_key("moderator").text_at("id"), ban_id))
}

test "each route works for just the roles that it's for" {
  role = each(Role.all)
  with_server(() => {
    (client, requests) = set_up(role)
    for request in requests {
      expect request.send(anonymous()) == 401
      expect request.send(client) == if request.roles.has(role) { request.status } else { 403 }
    }
  })
}

test "the permits have every route" {
  with_server(() => {
    routes = permits(":id", ":id").map(request => request.route.cut('?').0.replace("/:id", "/b"))
    for (method, pattern) in scenarios.served_routes().filter(route => route.1 != "/healthz") {
      paths = scenarios.fill_in_path(pattern, ["b", "new", "ann", "bo", "m1", "m2"])
      expect paths.any(path => routes.has("{method} {path}"))
    }
  })
}

fn Permit.with_query(self, query: Str) -> Permit {
  Permit { ..self, route: "{@route}{if @route.has('?') { "&" } else { "?" }}{query}" }
}

test "a write is refused whole for a query name that it doesn't take, and a read ignores one" {
  role = each(Role.all)
  with_server(() => {
    (client, requests) = set_up(role)
    for request in requests {
      is_read = request.route.starts_with("GET")
      before = scenarios.stored_rows()
      for name in ["since", "Since", "since[]", "ended_at", "from", "_", "", "%FF"] {
        if name == "since" and request.route == "DELETE /players/bo/team" { continue }
        status = request.with_query("{name}=2027-03-01T00:00:00Z").send(client)
        expect status
          == if not request.roles.has(role) { 403 } else if is_read { request.status } else { 400 }
      }

      expect request.with_query("flag").send(anonymous()) == 401
      expect scenarios.stored_rows() == before

      // An empty query has no names.
      if request.roles.has(role) {
        expect request.with_query("&").send(client) == request.status
      }
    }
  })
}

// Players are the only callers who aren't the studio's, so nothing but their quota may use memory.
test "no route keeps a player's idempotency key" {
  with_server(() => {
    game = game_server()
    define_board("b", daily, best)
    ann = signed_in(game, "ann").with_header("idempotency-key", "k")

    // Once a key is kept, any other write under it gets 409. The second round catches the last one.
    allowed = permits("unused", "unused").filter(request => request.roles.has(:player))
    for request in allowed + allowed { expect request.send(ann) == request.status }
  })
}

test "a write that's waiting for its turn as its key is revoked is refused" {
  with_server(() => {
    issued = scene.new_key("game_server")
    game = scene.holder_of("game", issued)

    // The revocation isn't on the disk yet, so the match gets past sign-in.
    set_disk_fault(:slow(1s))
    (revoked, posted) = tasks.all(
      () => admin().delete("/keys/{issued.text_at("id")}"),
      () => {
        _ = tasks.sleep(100ms)
        game.put("/matches/m1", results([("ann", 1)]))
      },
    )

    expect revoked.status() == 204 and posted.text_at("error") == "key_revoked"
    expect admin().get("/matches/m1").status() == 404
  })
}

test "a match or a ban with its time in the query is refused" {
  with_server(() => {
    scene.set_clock("2027-03-10T12:00:00Z")
    game = game_server()
    expect game.put("/matches/m1?ended_at=2027-03-08T12:00:00Z", results([("ann", 1)])).status()
      == 400
    expect game.get("/matches/m1").status() == 404

    body = `{"player":"eve","reason":"cheating"}`
    expect admin().post("/bans?from=2027-03-08T12:00:00Z", body).status() == 400
    expect scene.column(admin().get("/bans?_=1"), "bans", "id") == ""
  })
}
