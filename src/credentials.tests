import server/scenarios { count_writes_containing }
import ./scene { admin, holder_of, new_key, moderator, signed_in, with_server }

with scenarios

test "a key works until it's revoked, and its token is never stored" {
  with_server(() => {
    issued = new_key("game_server")
    game = holder_of("game", issued)
    expect game.get("/boards").status() == 200

    expect admin().delete("/keys/{issued.text_at("id")}").status() == 204
    expect game.get("/boards").status() == 401
    expect admin().get("/keys").json_at("keys.0.revoked") == "true"
    expect admin().delete("/keys/unknown").status() == 404

    expect count_writes_containing("a game_server") > 0
    expect count_writes_containing(issued.text_at("token")) == 0
  })
}

test "only an administrator issues keys, and none makes another administrator" {
  with_server(() => {
    expect moderator().post("/keys", `{"label":"x","role":"moderator"}`).status() == 403
    expect new_key("admin").status() == 400
  })
}

test "a player's token lasts until it's replaced, or the key that issued it is revoked" {
  with_server(() => {
    issued = new_key("game_server")
    game = holder_of("game", issued)
    (first, second) = (signed_in(game, "ann"), signed_in(game, "ann"))
    bo = signed_in(scene.game_server(), "bo")
    expect first.get("/boards").status() == 401 and second.get("/boards").status() == 200
    expect second.post("/players/bo/token", "").status() == 403

    expect admin().delete("/keys/{issued.text_at("id")}").status() == 204
    expect second.get("/boards").status() == 401 and bo.get("/boards").status() == 200
  })
}

test "keys are listed in pages" {
  with_server(() => {
    for role in ["moderator", "game_server"] { _ = new_key(role) }
    expect scene.page_through(admin(), "/keys", "keys", "role") == "moderator, game_server"
  })
}

test "a key's label has 1 to 100 characters" {
  with_server(() => {
    scene.set_clock("2027-03-10T12:00:00Z")
    for (size, status) in [(0, 400), (101, 400), (100, 201)] {
      body = json.object().put("label", "é".repeat(size)).put("role", "moderator").finish()
      expect admin().post("/keys", body).status() == status
    }
  })
}

test "a moderator's key can be revoked twice, and its rulings outlast it" {
  with_server(() => {
    scene.set_clock("2027-03-10T12:00:00Z")
    scene.define_board("d", scene.daily, scene.total)
    scene.play(scene.game_server(), "m1", [("ann", 1), ("eve", 9)])
    issued = new_key("moderator")
    mia = holder_of("mia", issued)
    made = scene.ban(mia, "eve")
    expect made.status() == 201

    for _ in 0..2 {
      expect admin().delete("/keys/{issued.text_at("id")}").status() == 204
    }

    expect mia.get("/bans").status() == 401
    expect admin().get("/bans").text_at("bans.0.by") == made.text_at("by")
    expect scene.listed(admin().get("/boards/d/leaders")) == "1 ann 1"
  })
}
