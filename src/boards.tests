import runtime
import server/scenarios {
  Reply, TestClient, anonymous, becomes_true, kill, move_clock, set_disk_fault, start, wait,
}
import ./scene {
  admin, best, best_two, daily, define_board, definition, listed, play, game_server, moderator,
  spring, total, with_server,
}

with scenarios

test "a board is defined once, and its definition outlasts a crash" {
  with_server(() => {
    defined = admin().put("/boards/spring", definition(spring, best_two))
    expect defined.status() == 201
    expect defined.json_at("definition") == definition(spring, best_two)

    kill()
    start([])
    expect admin().put("/boards/spring", definition(spring, best_two)).status() == 200
    expect admin().put("/boards/spring", definition(spring, total)).status() == 409
  })
}

test "only an administrator defines a board, and anyone with a key can read it" {
  with_server(() => {
    (game, mia) = (game_server(), moderator())
    expect anonymous().put("/boards/b", definition(daily, best)).status() == 401
    expect game.put("/boards/b", definition(daily, best)).status() == 403
    expect mia.put("/boards/b", definition(daily, best)).status() == 403
    expect game.get("/boards/b").status() == 404

    expect admin().put("/boards/b", definition(daily, best)).status() == 201
    expect game.get("/boards/b").json_at("definition") == definition(daily, best)
    expect mia.get("/boards").text_at("boards.0.name") == "b"
    expect anonymous().get("/boards").status() == 401
  })
}

test "a definition that makes no sense is refused" {
  with_server(() => {
    backwards = `{"kind":"season","first_day":"2027-02-02","last_day":"2027-02-01"}`
    for body in [
      definition(backwards, best),
      definition(`{"kind":"weekly"}`, best),
      definition(daily, `{"kind":"best_few"}`),
      definition(daily, `{"kind":"best_few","count":0}`),
      definition(daily, `{"kind":"best_few","count":101}`),
    ] {
      expect admin().put("/boards/b", body).status() == 400
    }
  })
}

test "a new board counts the matches that were posted before it" {
  with_server(() => {
    game = game_server()
    play(game, "m1", [("ann", 1)], "2027-01-31T23:59:59.999999Z")
    play(game, "m2", [("ann", 10), ("bo", 3)], "2027-02-01T00:00:00Z")
    play(game, "m3", [("ann", 100)], "2027-02-28T23:59:59.999999Z")
    play(game, "m4", [("ann", 1000)], "2027-03-01T00:00:00Z")

    define_board("feb", `{"kind":"season","first_day":"2027-02-01","last_day":"2027-02-28"}`, total)
    define_board("day", daily, total)
    expect listed(game.get("/boards/feb/leaders")) == "1 ann 110, 2 bo 3"
    expect listed(game.get("/boards/day/leaders?day=2027-01-31")) == "1 ann 1"
    expect listed(game.get("/boards/day/leaders")) == "1 ann 1000"
  })
}

test "a long backlog is counted in the background, through a crash, and isn't shown half done" {
  with_server(() => {
    game = game_server()
    players = List.filled_by(200, n => "p{n}")
    for n in 0..31 { play(game, "m{n}", players.map(player => (player[..], 1))) }

    set_disk_fault(:slow(1s))
    expect admin().put("/boards/b", definition(spring, total)).text_at("status") == "counting"
    expect game.get("/boards/b/leaders").text_at("error") == "still_counting"
    expect game.get("/players/p0/scores?board=b").text_at("error") == "still_counting"
    kill()
    set_disk_fault(:ok)
    start([])

    expect becomes_true(10s, () => game.get("/boards/b").text_at("status") == "ready")
    leaders = game.get("/boards/b/leaders?limit=200")
    expect listed(leaders) == players.sorted().map(player => "1 {player} 31").join(", ")
  })
}

test "a removed board leaves nothing behind for the next of its name, and takes no other's rows" {
  with_server(() => {
    game = game_server()
    for name in ["b", "b2"] { define_board(name, daily, total) }
    play_crowds(game, each(1, 21))
    kept = game.get("/boards/b2/leaders")

    expect game.delete("/boards/b").status() == 403
    expect admin().delete("/boards/b").status() == 204
    expect game.get("/boards/b/leaders").status() == 404
    expect becomes_true(10s, () => game.get("/boards/b").status() == 404)
    expect game.get("/boards/b2/leaders").body == kept.body

    define_board("b", daily, total, "teams")
    expect becomes_true(10s, () => game.get("/boards/b").text_at("status") == "ready")
    expect listed(game.get("/boards/b/leaders")) == ""
  })
}

test "at most 20 boards count a mode on any one day" {
  with_server(() => {
    february = `{"kind":"season","first_day":"2027-02-01","last_day":"2027-02-28"}`
    march = february.replace("-02-", "-03-")
    for n in 0..19 {
      define_board("february-{n}", february, best)
      define_board("march-{n}", march, best)
    }

    define_board("spring", spring, best)
    for period in [daily, spring, march, march.replace("03-01", "03-28")] {
      expect admin().put("/boards/b", definition(period, best)).text_at("error")
        == "too_many_boards"
    }

    define_board("april", march.replace("-03-", "-04-"), best)
    expect admin().put("/boards/race", definition(daily, best).replace("arena", "race")).status()
      == 201
  })
}

test "a board's name can't be used again until its rows are cleared" {
  with_server(() => {
    game = game_server()
    define_board("b", daily, total)
    play_crowds(game, 21)

    set_disk_fault(:slow(1s))
    expect admin().delete("/boards/b").status() == 204
    expect admin().put("/boards/b", definition(daily, total)).text_at("error") == "still_removing"
  })
}

test "clearing starts as soon as a board is removed" {
  pause = each(0ms, 300ms, 600ms)
  with_server(() => {
    define_board("b", daily, total)
    play_crowds(game_server(), 6)
    wait(pause)
    expect admin().delete("/boards/b").status() == 204
    wait(100ms)
    expect statuses() == ""
  })
}

test "there are at most 1,000 boards" {
  with_server(() => {
    for n in 0..=1000 {
      reply = admin().put("/boards/b{n}", definition(daily, best).replace("arena", "mode-{n}"))
      expect reply.status() == if n < 1000 { 201 } else { 409 }
    }
  })
}

test "boards are listed in pages" {
  with_server(() => {
    for name in ["b", "c", "a"] { define_board(name, daily, best) }
    expect scene.page_through(admin(), "/boards", "boards", "name") == "a, b, c"
  })
}

// Posts matches of 200 players each, who are in no other.
fn play_crowds(game: TestClient, count: Int) {
  for n in 0..count {
    play(game, "m{n}", List.filled_by(200, at => "p{n}-{at}").map(player => (player[..], 1)))
  }
}

// Sets the clock back an hour straight after the call. The slow disk keeps its work from ending
// first.
fn with_clock_set_back(call: fn() -> Reply) -> Reply {
  set_disk_fault(:slow(1s))
  reply = call()
  move_clock(-1h)
  set_disk_fault(:ok)
  reply
}

test "a new board finishes counting though the clock is set back" {
  set_time_limit(120s)
  with_server(() => {
    play_crowds(game_server(), 60)
    defined = with_clock_set_back(() => admin().put("/boards/b", definition(spring, total)))
    expect defined.text_at("status") == "counting"
    expect becomes_true(10s, () => admin().get("/boards/b").text_at("status") == "ready")
    expect admin().get("/boards/b/leaders").int_at("ranked") == 12_000
  })
}

test "a removed board's name is freed though the clock is set back" {
  set_time_limit(120s)
  with_server(() => {
    define_board("b", spring, total)
    play_crowds(game_server(), 60)
    expect with_clock_set_back(() => admin().delete("/boards/b")).status() == 204
    expect becomes_true(
      10s,
      () => admin().put("/boards/b", definition(spring, total)).status() == 201,
    )
  })
}

type Mishap = nothing | restart | full_disk

// A small step back is one that the store's own time stands still through.
test "a board's work never waits for the clock, however far it moves and whatever else goes wrong" {
  set_time_limit(120s)
  (step, mishap) = (each(-30s, -1h, -24h * 365 * 57, 24h * 365), each(Mishap.all))
  with_server(() => {
    define_board("old", spring, total)
    play_crowds(game_server(), 12)
    set_disk_fault(:slow(1s))
    expect admin().put("/boards/new", definition(spring, total)).status() == 201
    expect admin().delete("/boards/old").status() == 204
    if mishap is :full_disk {
      set_disk_fault(:full)
      wait(3s)
    }

    expect statuses() == "counting, removing"
    move_clock(step)
    if mishap is :restart { kill() }
    set_disk_fault(:ok)
    if mishap is :restart { start([]) }

    expect becomes_true(10s, () => statuses() == "ready")
    expect admin().get("/boards/new/leaders").int_at("ranked") == 2400
  })
}

fn statuses() -> Text { scene.column(admin().get("/boards"), "boards", "status") }

test "while memory is short, any board can be removed, and its name is then freed" {
  (matches, is_counted) = (each(0, 1, 12), each(true, false))
  with_server(() => {
    game = game_server()
    if is_counted { define_board("b", spring, total) }
    play_crowds(game, matches)
    set_disk_fault(:slow(1s), optional: true)
    if not is_counted { define_board("b", spring, total) }

    runtime.simulate_memory_shortage(true)
    set_disk_fault(:ok)
    expect game.put("/matches/new", scene.results([("ann", 1)])).status() == 507
    for _ in 0..2 {
      expect admin().with_header("idempotency-key", "k").delete("/boards/b").status() == 204
    }

    expect becomes_true(10s, () => statuses() == "")
    expect scenarios.stored_rows().all(row => not row.table.starts_with("rankings"))
  })
}
