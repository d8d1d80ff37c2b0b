import server/scenarios { Reply, TestClient, kill, start }
import ./scene {
  admin, column, daily, define_board, game_server, listed, play, refusal, rule_out, set_clock,
  spring, total, with_server,
}

with scenarios

const four_scores: [(Str, Int)] = [("ann", 40), ("bo", 30), ("cy", 20), ("di", 10)]

test "with no `day`, a cursor goes on in the day of the page that gave it" {
  with_server(() => {
    set_clock("2027-03-10T12:00:00Z")
    game = game_server()
    define_board("b", daily, total)
    play(game, "m1", four_scores)
    set_clock("2027-03-10T23:59:59Z")
    first = game.get("/boards/b/leaders?limit=2")
    expect listed(first) == "1 ann 40, 2 bo 30"

    set_clock("2027-03-11T00:00:01Z")
    play(game, "m2", [("ed", 3)])
    kill()
    start([])

    path = "/boards/b/leaders?cursor={first.text_at("next")}"
    second = game.get(path)
    expect listed(second) == "3 cy 20, 4 di 10" and second.int_at("ranked") == 4
    expect not second.body.contains(`"next"`)
    expect game.get("{path}&day=2027-03-10").body == second.body
    expect refusal(game.get("{path}&day=2027-03-11")) == "400 bad_cursor"
    expect listed(game.get("/boards/b/leaders?cursor=")) == "1 ed 3"
  })
}

test "a cursor is refused if it's damaged or from elsewhere, but not if its last entry has gone" {
  with_server(() => {
    for name in ["b", "other"] { define_board(name, spring, total) }
    play(game_server(), "m1", four_scores)
    next = admin().get("/boards/b/leaders?limit=2").text_at("next")

    for path in [
      "/boards/other/leaders?cursor={next}",
      "/bans?cursor={next}",
      "/boards/b/leaders?cursor={next[..next.size - 3]}",
      "/boards/b/leaders?cursor=junk",
    ] {
      reply = admin().get(path)
      expect reply.status() == 400 and reply.text_at("error") == "bad_cursor"
    }

    expect rule_out(admin(), "m1", "bo").status() == 201
    expect listed(admin().get("/boards/b/leaders?limit=1&cursor={next}")) == "2 cy 20"
  })
}
