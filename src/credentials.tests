import server/scenarios { count_writes_containing }
import ./scene { admin, holder_of, new_key, moderator, signed_in, with_server }

with scenarios

test "a key works until it's revoked, and its token is never stored" {
  with_server(() => {
    issued = new_key("game_server")
    game = holder_of("game", issued)
    expect game.get("/boards").status() == 200

    expect admin().delete("/keys/{issued.text_at("id")}").status() == 204
    expect game.get("/boards").status() == 401
    expect admin().get("/keys").json_at("keys.0.revoked") == "true"
    expect admin().delete("/keys/unknown").status() == 404

    expect count_writes_containing("a game_server") > 0
    expect count_writes_containing(issued.text_at("token")) == 0
  })
}

test "only an administrator issues keys, and none makes another administrator" {
  with_server(() => {
    expect moderator().post("/keys", `{"label":"x","role":"moderator"}`).status() == 403
    expect new_key("admin").status() == 400
  })
}

test "a player's token lasts until it's replaced, or the key that issued it is revoked" {
  with_server(() => {
    issued = new_key("game_server")
    game = holder_of("game", issued)
    (first, second) = (signed_in(game, "ann"), signed_in(game, "ann"))
    bo = signed_in(scene.game_server(), "bo")
    expect first.get("/boards").status() == 401 and second.get("/boards").status() == 200
    expect second.post("/players/bo/token", "").status() == 403

    expect admin().delete("/keys/{issued.text_at("id")}").status() == 204
    expect second.get("/boards").status() == 401 and bo.get("/boards").status() == 200
  })
}

test "keys are listed in pages" {
  with_server(() => {
    for role in ["moderator", "game_server"] { _ = new_key(role) }
    expect scene.page_through(admin(), "/keys", "keys", "role") == "moderator, game_server"
  })
}
