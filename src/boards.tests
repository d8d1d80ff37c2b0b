import server/scenarios { anonymous, kill, start }
import ./scene {
  admin, best, best_two, daily, definition, game_server, moderator, spring, total, with_server,
}

with scenarios

test "a board is defined once, and its definition outlasts a crash" {
  with_server(() => {
    defined = admin().put("/boards/spring", definition(spring, best_two))
    expect defined.status() == 201
    expect defined.json_at("definition") == definition(spring, best_two)

    kill()
    start([])
    expect admin().put("/boards/spring", definition(spring, best_two)).status() == 200
    expect admin().put("/boards/spring", definition(spring, total)).status() == 409
  })
}

test "only an administrator defines a board, and anyone with a key can read it" {
  with_server(() => {
    (game, mia) = (game_server(), moderator())
    expect anonymous().put("/boards/b", definition(daily, best)).status() == 401
    expect game.put("/boards/b", definition(daily, best)).status() == 403
    expect mia.put("/boards/b", definition(daily, best)).status() == 403
    expect game.get("/boards/b").status() == 404

    expect admin().put("/boards/b", definition(daily, best)).status() == 201
    expect game.get("/boards/b").json_at("definition") == definition(daily, best)
    expect mia.get("/boards").text_at("boards.0.name") == "b"
    expect anonymous().get("/boards").status() == 401
  })
}

test "a definition that makes no sense is refused" {
  with_server(() => {
    backwards = `{"kind":"season","first_day":"2027-02-02","last_day":"2027-02-01"}`
    for body in [
      definition(backwards, best),
      definition(`{"kind":"weekly"}`, best),
      definition(daily, `{"kind":"best_few"}`),
      definition(daily, `{"kind":"best_few","count":0}`),
      definition(daily, `{"kind":"best_few","count":101}`),
    ] {
      expect admin().put("/boards/b", body).status() == 400
    }
  })
}
