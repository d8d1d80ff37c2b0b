// Data that older builds saved has to go on opening. Each folder in test/old-data/ is the data
// folder of one such build, and is described here, oldest first.
import server/scenarios { becomes_true, power_loss, start }
import ./scene {
  admin, column, leaders, listed, page_through, reinstate, rule_out, set_clock, with_saved_data,
}

with scenarios

// This was saved by the last build that had no reinstatements. It has the best-score board "b", and
// the match "m1", with ann's 70 and eve's 999, which is disqualified.
const before_reinstatements = embed "../test/old-data/before-reinstatements/"

test "a disqualification that an older build saved still stands, and can be overturned" {
  with_saved_data(before_reinstatements, () => {
    expect leaders("b") == "1 ann 70"
    expect admin().get("/disqualifications").json_at("disqualifications")
      == `[{"match_id":"m1","player":"eve","reason":"aimbot","by":"root","at":"2027-01-06T14:35:22.081Z"}]`
    expect rule_out(admin(), "m1", "eve").status() == 200

    expect reinstate(admin(), "m1", "eve").status() == 200
    power_loss()
    start([])
    expect leaders("b") == "1 eve 999, 2 ann 70"
    expect rule_out(admin(), "m1", "eve").status() == 201
    expect leaders("b") == "1 ann 70"
  })
}

// This was saved by the last build that had no `since`. It has just eve's move to red.
const before_since = embed "../test/old-data/before-since/"

test "a move that an older build saved is dated when it was received" {
  with_saved_data(before_since, () => {
    expect admin().get("/players/eve/team").body
      == `{"team":"red","since":"2027-01-07T03:30:30.920Z"}`
  })
}

// This was saved by the last build whose boards went by the clock, on 10 March, which is after a
// scene begins. The board "new" is counting four matches of 170 players, and "removed" is being
// removed.
const boards_by_clock = embed "../test/old-data/boards-by-clock/"

test "boards that an older build left waiting for the clock finish" {
  with_saved_data(boards_by_clock, () => {
    expect becomes_true(10s, () => column(admin().get("/boards"), "boards", "status") == "ready")
    first = admin().get("/boards/new/leaders?limit=1")
    expect listed(first) == "1 p0 4" and first.int_at("ranked") == 170
  })
}

// This was saved by the last build that let a ban have any end, and listed disqualifications by
// `at`. It has the season's board "b", and the match "m1", with ann 1, bo 2, cy 3 and di 4. On 10
// March, bo was disqualified at 11:30, and after the clock was set back, ann at 11:00. Cy and di
// have bans.
const rulings_by_time = embed "../test/old-data/rulings-by-time/"

test "an older build's bans may have ends outside the years 0 to 9999, and can be lifted" {
  with_saved_data(rulings_by_time, () => {
    (early, late) = ("-000001-12-31T23:00:00.000Z", "+010000-01-01T04:59:59.000Z")
    bans = admin().get("/bans")
    expect column(bans, "bans", "player") == "di, di, cy"
    expect bans.text_at("bans.0.from") == late and bans.text_at("bans.1.until") == early
    expect bans.text_at("bans.2.until") == late
    expect leaders("b") == "1 di 4"

    for at in 0..3 {
      path = "/bans/{bans.text_at("bans.{at}.id")}/lift"
      expect admin().post(path, `{"reason":"appeal"}`).status() == 200
      expect leaders("b") == if at < 2 { "1 di 4" } else { "1 di 4, 2 cy 3" }
    }
  })
}

test "an older build's disqualifications keep their order, below all new ones" {
  with_saved_data(rulings_by_time, () => {
    set_clock("2027-03-10T10:00:00Z")
    expect column(admin().get("/disqualifications"), "disqualifications", "player") == "bo, ann"
    expect rule_out(admin(), "m1", "di").status() == 201
    expect page_through(admin(), "/disqualifications", "disqualifications", "player")
      == "di, bo, ann"
  })
}

// This was saved by the first build whose cursors had checksums, and it gave the ones below. It has
// the daily board "day", the season's board "jan", two keys and two bans of di. In each of m1 and
// m2, ann has 2 and bo 1, and eve's score is disqualified, m2's first.
const with_cursors = embed "../test/old-data/with-cursors/"

// Each list has two items, and each cursor follows the first.
test "each list still takes the cursors that an older build gave" {
  with_saved_data(with_cursors, () => {
    boards = admin().get("/boards?cursor=.da8d7a4a.2HJb-GRheQ")
    expect column(boards, "boards", "name") == "jan"
    keys = admin().get("/keys?cursor=.e4b538a8.HGF_bDA2NjQ3OGM3YTg4YzQ4OGM4ODljYjg3ODg4Njc4OWFl")
    expect column(keys, "keys", "role") == "moderator"
    rulings = admin().get("/disqualifications?cursor=.d74d3f1b.t1xLnaECpwZkeMeos1iAbTEAZXZlAKA")
    expect column(rulings, "disqualifications", "match_id") == "m2"

    for query in [
      "cursor=.27306abc.FNUbVTA2NjQ3OGM3YThiYjI4ZDRiN2M5NGJjYWQxODYyMzlk",
      "player=di&cursor=.b408285f.Y-NATDA2NjQ3OGM3YThiYjI4ZDRiN2M5NGJjYWQxODYyMzlk",
    ] {
      expect column(admin().get("/bans?{query}"), "bans", "reason") == "first"
    }

    for path in [
      "/boards/jan/leaders?cursor=2027-01-01.3a3749ba.Cw_cip78YW5uAIBqYW4AogfroQGhAWFubg",
      "/boards/day/leaders?cursor=2027-01-05.4e43eb84.oHtQDp78YW5uAIBkYXkAogfroQGhBWFubg",
    ] {
      expect listed(admin().get(path)) == "2 bo 2"
    }

    for query in [
      "cursor=.178856f6.Ud58qacGZFCB6awAgG0y",
      "board=jan&cursor=2027-01-01.058567e1.jkluMWFubgCnBmRQgemsAIBtMg",
      "board=day&cursor=2027-01-05.a042a8a4.jkluMWFubgCnBmRQgemsAIBtMg",
    ] {
      expect column(admin().get("/players/ann/scores?{query}"), "scores", "match_id") == "m1"
    }
  })
}
