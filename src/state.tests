// These tests break each rule in `State.rules` on purpose. The routes never do, so nothing else
// would notice if a rule were weakened or removed.
import ./counting
import ./ledger { Score }
import ./lifecycle
import ./moments { first_moment, last_moment }

const epoch = Moment.epoch()
const ruling = Disqualification { reason: "aimbot", by: "mia", at: epoch, sequence: 1 }
const overturning = Overturning { reason: "appeal", by: "mia", at: epoch }
const ban = Ban { player: "eve", from: none, until: none, reason: "aimbot", by: "mia", at: epoch }
const daily_best = Definition { mode: "arena", period: :daily, scoring: :best }

fn match_of(player: Str) -> Match {
  Match {
    mode: "arena",
    ended_at: epoch,
    posted_at: epoch,
    scores: [Score { player, points: 1, team: none }],
  }
}

// The roles that the rules let make this edit, starting from one board, one match and some rulings.
// The caller's name is always "ann".
fn allowed(make_edit: fn(edit State)) -> List<Role> {
  var before = State {}
  lifecycle.add_board(edit before, "b", daily_best)
  before.matches.insert("m1", match_of("ann"))
  before.disqualifications.insert(("m1", "ann", 0), ruling)
  before.reinstatements.insert(("m1", "ann", 0), overturning)
  before.disqualifications.insert(("m1", "ann", 1), ruling)
  before.bans.insert("in-force", ban)
  before.bans.insert("lifted", ban)
  before.lifts.insert("lifted", overturning)
  before.rosters.move_player("ann", "red", epoch)

  Role.all.filter(role => {
    var after = copy before, tx = saved_state.fake_tx(role.caller_id("ann"), epoch, role.code)
    make_edit(edit after)
    saved_state.run_rules(before, after, edit tx)
    tx.broken_rule is none
  })
}

test "nobody can rewrite the ledger" {
  expect allowed(state => state.matches.remove("m1")) == []
  expect allowed(state => state.matches.put("m1", match_of("bo"))) == []
  expect allowed(state => state.disqualifications.remove(("m1", "ann", 1))) == []
  expect allowed(state => state.reinstatements.remove(("m1", "ann", 0))) == []
  expect allowed(state => state.reinstatements.put(("m1", "ann", 0), Overturning {
    ..overturning,
    by: "bo",
  })) == []

  expect allowed(state => state.bans.remove("in-force")) == []
  expect allowed(state => state.bans.put("in-force", Ban { ..ban, until: epoch })) == []
  expect allowed(state => state.lifts.remove("lifted")) == []
  expect allowed(state => state.lifts.put("lifted", Overturning { ..overturning, by: "bo" })) == []
  expect allowed(state => { state.rosters = Rosters() }) == []
}

test "nobody can make a ban with an end that can't be shown" {
  for end in [first_moment - 1us, last_moment + 1us] {
    expect allowed(state => state.bans.insert("new", Ban { ..ban, from: end })) == []
    expect allowed(state => state.bans.insert("new", Ban { ..ban, until: end })) == []
  }
}

test "nobody can change a standing as they move a player" {
  expect allowed(state => state.rosters.move_player("ann", "blue", epoch)) == [:game_server]
  expect allowed(state => {
    state.rosters.move_player("ann", "blue", epoch)
    counting.record_match(edit state, "m2", match_of("ann"))
  }) == []
}

test "each table is changed only by those whose job it is" {
  expect allowed(state => counting.record_match(edit state, "m2", match_of("ann")))
    == [:game_server]
  expect allowed(state => state.disqualifications.insert(("m1", "bo", 0), ruling))
    == [:moderator, :admin]
  expect allowed(state => state.reinstatements.insert(("m1", "ann", 1), overturning))
    == [:moderator, :admin]
  expect allowed(state => state.bans.insert("new", ban)) == [:moderator, :admin]
  expect allowed(state => state.lifts.insert("in-force", overturning)) == [:moderator, :admin]
  expect allowed(state => lifecycle.add_board(edit state, "new", daily_best)) == [:admin]
  expect allowed(state => state.boards.remove("b")) == [:admin]
  expect allowed(state => state.friends.insert(("player:ann", "bo"), Friend {})) == [:player]
  expect allowed(state => state.friends.insert(("player:bo", "ann"), Friend {})) == []

  key = ApiKey { label: "mine", role: :moderator, token_hash: "00" }
  expect allowed(state => state.keys.insert("k", key)) == [:admin]
  token = PlayerToken { token_hash: "00", issued_by: "k" }
  expect allowed(state => state.player_tokens.insert("bo", token)) == [:game_server]
}
