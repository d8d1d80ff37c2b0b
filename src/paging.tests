import server/scenarios { Reply, kill, start }
import ./scene {
  admin, column, daily, define_board, game_server, listed, play, refusal, rule_out, set_clock,
  spring, total, with_server,
}

with scenarios

const four_scores: [(Str, Int)] = [("ann", 40), ("bo", 30), ("cy", 20), ("di", 10)]

test "with no `day`, a cursor goes on in the day of the page that gave it" {
  with_server(() => {
    set_clock("2027-03-10T12:00:00Z")
    game = game_server()
    define_board("b", daily, total)
    play(game, "m1", four_scores)
    set_clock("2027-03-10T23:59:59Z")
    first = game.get("/boards/b/leaders?limit=2")
    expect listed(first) == "1 ann 40, 2 bo 30"

    set_clock("2027-03-11T00:00:01Z")
    play(game, "m2", [("ed", 3)])
    kill()
    start([])

    path = "/boards/b/leaders?cursor={first.text_at("next")}"
    second = game.get(path)
    expect listed(second) == "3 cy 20, 4 di 10" and second.int_at("ranked") == 4
    expect not second.body.contains(`"next"`)
    expect game.get("{path}&day=2027-03-10").body == second.body
    expect refusal(game.get("{path}&day=2027-03-11")) == "400 bad_cursor"
    expect listed(game.get("/boards/b/leaders?cursor=")) == "1 ed 3"
  })
}

test "a cursor is refused if it's damaged or from elsewhere, but not if its last entry has gone" {
  with_server(() => {
    for name in ["b", "other"] { define_board(name, spring, total) }
    play(game_server(), "m1", four_scores)
    next = admin().get("/boards/b/leaders?limit=2").text_at("next")

    for path in [
      "/boards/other/leaders?cursor={next}",
      "/bans?cursor={next}",
      "/boards/b/leaders?cursor={next[..next.size - 3]}",
      "/boards/b/leaders?cursor=junk",
    ] {
      reply = admin().get(path)
      expect reply.status() == 400 and reply.text_at("error") == "bad_cursor"
    }

    expect rule_out(admin(), "m1", "bo").status() == 201
    expect listed(admin().get("/boards/b/leaders?limit=1&cursor={next}")) == "2 cy 20"
  })
}

// Gives each of `lists` at least two entries.
fn fill_every_list() {
  game = game_server()
  _ = [scene.moderator(), scene.moderator()]
  for name in ["day", "day2"] { define_board(name, daily, total) }
  define_board("spring", spring, total)
  for n, ended_at in ["02-28T01", "02-28T01", "02-28T02", "03-01T01", "03-01T01", "03-01T02"] {
    play(game, "m{n}", [("ann", 5), ("bo", 5), ("cy", 1), ("eve", 9)], "2027-{ended_at}:00:00Z")
    expect rule_out(admin(), "m{n}", "eve").status() == 201
    expect scene.ban(admin(), ["di", "ed"][n % 2], until: "200{n}-01-01T00:00:00Z").status() == 201
  }
}

// Each path is ready for another name in its query, and is paired with the name of its items.
const lists: [(Str, Str)] = [
  ("/boards?", "boards"),
  ("/keys?", "keys"),
  ("/disqualifications?", "disqualifications"),
  ("/bans?", "bans"),
  ("/bans?player=di&", "bans"),
  ("/bans?player=ed&", "bans"),
  ("/boards/spring/leaders?", "entries"),
  ("/boards/day/leaders?day=2027-02-28&", "entries"),
  ("/boards/day/leaders?day=2027-03-01&", "entries"),
  ("/boards/day2/leaders?day=2027-03-01&", "entries"),
  ("/players/ann/scores?", "scores"),
  ("/players/bo/scores?", "scores"),
  ("/players/ann/scores?board=spring&", "scores"),
  ("/players/bo/scores?board=spring&", "scores"),
  ("/players/ann/scores?board=day&day=2027-02-28&", "scores"),
  ("/players/ann/scores?board=day&day=2027-03-01&", "scores"),
  ("/players/ann/scores?board=day2&day=2027-03-01&", "scores"),
]

fn first_cursor(path: Str) -> Text { admin().get("{path}limit=1").text_at("next") }

fn is_bad_cursor(path: Str, cursor: Str) -> Bool {
  reply = admin().get("{path}cursor={cursor}")
  reply.status() == 400 and reply.text_at("error") == "bad_cursor"
}

test "each list takes its own cursors, and no other's" {
  with_server(() => {
    fill_every_list()
    for (source, _) in lists {
      cursor = first_cursor(source)
      for (path, _) in lists { expect is_bad_cursor(path, cursor) == (path != source) }
    }

    // A board with another definition is another board, whatever its name.
    (path, cursor) = ("/boards/spring/leaders?", first_cursor("/boards/spring/leaders?"))
    expect admin().delete("/boards/spring").status() == 204
    define_board("spring", spring, scene.best)
    expect is_bad_cursor(path, cursor)
  })
}

test "no list takes a cursor with any character lost, changed or added" {
  set_time_limit(120s)
  with_server(() => {
    fill_every_list()
    for (list, _) in lists {
      (path, cursor) = (list.replace("day=2027-03-01&", ""), first_cursor(list))
      for junk in ["junk", "%00", "%FF", "%", "+", "..", "{cursor}A", "{cursor}.", "{cursor}%"] {
        expect is_bad_cursor(path, junk)
      }

      for at in 1..cursor.size {
        other = if cursor[at] == '2' { "1" } else { "2" }
        expect is_bad_cursor(path, cursor[..at])
        expect is_bad_cursor(path, "{cursor[..at]}{other}{cursor[at + 1..]}")
      }
    }
  })
}

fn items_of(page: Reply, items: Str) -> List<Text> {
  expect page.status() == 200
  List.filled_by(page.int_at("{items}.size"), at => page.json_at("{items}.{at}"))
}

test "following `next` gives each entry once and in order, whatever the clock and the limit do" {
  (step, restarts) = (each(24h, -24h), each(false, true))
  with_server(() => {
    fill_every_list()
    for (list, items) in lists {
      set_clock("2027-03-01T12:00:00Z")
      whole = items_of(admin().get(list), items)
      expect items_of(admin().get("{list}cursor="), items) == whole

      // Only the first page is told the day, and only if it isn't today.
      var page = admin().get("{list.replace("day=2027-03-01&", "")}limit=1")
      var found = items_of(page, items)
      path = list.cut_text("day=2027").0
      while page.body.contains(`"next"`) and found.size <= whole.size {
        scenarios.move_clock(step)
        if restarts {
          kill()
          start([])
        }

        page = admin().get("{path}limit={found.size}&cursor={page.text_at("next")}")
        found += items_of(page, items)
      }

      expect found == whole
    }
  })
}

// Clients keep cursors through a release, so their very text has to stay the same.
test "a cursor's text is fixed, and outlasts its board's being removed and defined as it was" {
  with_server(() => {
    set_clock("2027-03-10T12:00:00Z")
    define_board("d", daily, total)
    play(game_server(), "m1", four_scores, "2027-01-05T10:00:00Z")
    first = admin().get("/boards/d/leaders?day=2027-01-05&limit=2")
    cursor = "2027-01-05.9d92c652.YvNvuJ7iYm8AgGQAogfroQGhBWJv"
    expect listed(first) == "1 ann 40, 2 bo 30" and first.text_at("next") == cursor

    expect admin().delete("/boards/d").status() == 204
    define_board("d", daily, total)
    expect listed(admin().get("/boards/d/leaders?cursor={cursor}")) == "3 cy 20, 4 di 10"
  })
}

test "a page has 50 entries, unless the caller asks for 1 to 200" {
  with_server(() => {
    set_clock("2027-03-10T12:00:00Z")
    define_board("d", daily, total)
    players = List.filled_by(51, n => "p{n.zero_pad(2)}")
    play(game_server(), "m1", players.map(player => (player[..], 1)))

    first = admin().get("/boards/d/leaders")
    expect column(first, "entries", "name") == players[..50].join(", ")
    expect first.int_at("ranked") == 51
    expect listed(admin().get("/boards/d/leaders?cursor={first.text_at("next")}")) == "1 p50 1"

    whole = admin().get("/boards/d/leaders?limit=51")
    expect whole.int_at("entries.size") == 51 and not whole.body.contains(`"next"`)
    for limit in [0, 201] {
      expect admin().get("/boards/d/leaders?limit={limit}").status() == 400
    }
  })
}
