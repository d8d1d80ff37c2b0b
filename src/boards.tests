import server/scenarios { anonymous, kill, start }
import ./scene { admin, best, best_two, daily, definition, spring, total, with_server }

with scenarios

test "a board is defined once, and its definition outlasts a crash" {
  with_server(() => {
    defined = admin().put("/boards/spring", definition(spring, best_two))
    expect defined.status() == 201
    expect defined.json_at("definition") == definition(spring, best_two)

    kill()
    start([])
    expect admin().put("/boards/spring", definition(spring, best_two)).status() == 200
    expect admin().put("/boards/spring", definition(spring, total)).status() == 409
  })
}

test "a stranger can't define a board" {
  with_server(() => {
    expect anonymous().put("/boards/b", definition(daily, best)).status() == 401
  })
}

test "a definition that makes no sense is refused" {
  with_server(() => {
    backwards = `{"kind":"season","first_day":"2027-02-02","last_day":"2027-02-01"}`
    for body in [
      definition(backwards, best),
      definition(`{"kind":"weekly"}`, best),
      definition(daily, `{"kind":"best_few"}`),
      definition(daily, `{"kind":"best_few","count":0}`),
      definition(daily, `{"kind":"best_few","count":101}`),
    ] {
      expect admin().put("/boards/b", body).status() == 400
    }
  })
}
