// Compares the server with a plain model of the spec, which keeps only lists of what has happened,
// and works each table out from nothing. It shares no code with the server.
import random
import time
import server/scenarios { Reply, TestClient, kill, move_clock, start }
import ./scene { define_board, game_server, join_team, listed, play, rule_out, signed_in }

type Person = ann | bo | cy | di
type Team = red | blue | green

// With so few values, ties and sums of 0 are common.
type Value = Int where -2 <= it <= 3

type Mode = arena | race
type Period = daily | season | short_season
type Rule = best | total | best_two
data Rules { mode: Mode, period: Period, is_for_teams: Bool, rule: Rule }

// Time is counted in hours from the start of 2027-03-01, and in days from that day.
data Posted { id: Text, mode: Mode, player: Text, points: Int, hour: Int, team: Text? }
data Moved { player: Text, team: Text?, hour: Int }

// It covers the matches that ended from half past the hour `from`, until half past the hour
// `until`.
data Banned { id: Text, player: Text, from: Int?, until: Int? }

// `disqualified` and `bans` have just the rulings that stand.
data Model {
  hour: Int = 9,
  scores: List<Posted> = [],
  moves: List<Moved> = [],
  disqualified: List<Posted> = [],
  bans: List<Banned> = [],
}

fn Model.is_covered(self, score: Posted) -> Bool {
  @disqualified.has(score) or @bans.any(ban => {
    ban.player == score.player and (ban.from else -1000) <= score.hour < (ban.until else 1000)
  })
}

// The scores that a table goes by, as it stands at the end of that day.
fn Model.counted_on(self, rules: Rules, today: Int) -> List<Posted> {
  @scores.filter(score => {
    score.mode == rules.mode
      and rules.period.counts(score.hour.floor_div(24), today)
      and not @is_covered(score)
  })
}

// Whether a score from `day` is in the table as it stands at the end of `today`.
fn Period.counts(self, day: Int, today: Int) -> Bool {
  match self {
    :daily => day == today
    :season => -1 <= day <= min(today, 2)
    :short_season => 0 <= day <= min(today, 1)
  }
}

table Period.as_json(self) -> Str {
  :daily        => `{"kind":"daily"}`
  :season       => `{"kind":"season","first_day":"2027-02-28","last_day":"2027-03-03"}`
  :short_season => `{"kind":"season","first_day":"2027-03-01","last_day":"2027-03-02"}`
}

fn moment_at(hour: Int) -> Moment { Moment.from_seconds(1_803_859_200) + 1h * hour }

fn Model.team_of(self, player: Str, hour: Int) -> Text? {
  (try @moves.last_where(moved => moved.player == player and moved.hour <= hour)).team
}

data Row { rank: Int, name: Text, points: Int }

// The table as it stands at the end of that day.
fn Model.table_on(self, rules: Rules, today: Int) -> List<Row> {
  counted = @counted_on(rules, today)
  var points = Map<Text, Int>()
  for player in Person.all.map(person => person.name) {
    for name in if rules.is_for_teams { Team.all.map(team => team.name) } else { [player] } {
      own = counted.filter(score => {
        score.player == player and (not rules.is_for_teams or score.team == some(name))
      })

      if own.is_empty() { continue }
      highest_first = own.map(score => score.points).sorted().reversed()
      points.get_or_insert(name, 0) += match rules.rule {
        :best => highest_first[0]
        :total => highest_first.sum()
        :best_two => highest_first.first_items(2).sum()
      }
    }
  }

  var rows = List<Row>()
  for entry in points.entry_list().sorted_by(entry => (-entry.value, entry.key[..])) {
    rank = if rows.last() is some(above) and above.points == entry.value {
      above.rank
    } else {
      rows.size + 1
    }

    rows.push(Row { rank, name: entry.key, points: entry.value })
  }

  rows
}

fn Model.name_on_board(self, rules: Rules, player: Str) -> Text? {
  if rules.is_for_teams { @team_of(player, @hour) } else { player }
}

fn shown(rows: [Row]) -> Text {
  rows.map(row => "{row.rank} {row.name} {row.points}").join(", ")
}

fn as_json(row: Row?) -> Text {
  found = row else return "null"
  "\{\"rank\":{found.rank},\"name\":\"{found.name}\",\"points\":{found.points}}"
}

// Ann is the one who asks, and her one friend is Cy. A daily board is read as of `days_ago`.
fn Model.compare(self, ann: TestClient, board: Str, rules: Rules, days_ago: Int) {
  day = @hour / 24 - if rules.period is :daily { days_ago } else { 0 }
  on = if day == @hour / 24 { "" } else { "day={time.date(moment_at(day * 24))}" }
  (today, yesterday) = (@table_on(rules, day), @table_on(rules, day - 1))
  expect_rows(ann.get("/boards/{board}/leaders?{on}"), today, ranked: today.size)

  own = today.find_where(row => some(row.name) == @name_on_board(rules, "ann"))
  around = if own is some(at) { today[max(at - 1, 0)..min(at + 2, today.size)] } else { today[..0] }
  expect_rows(ann.get("/boards/{board}/nearby?radius=1&{on}"), around, ranked: today.size)

  friends = [@name_on_board(rules, "ann"), @name_on_board(rules, "cy")]
  circle = today.filter(row => friends.has(row.name))
  among_friends = ann.get("/boards/{board}/friends?{on}")
  expect_rows(among_friends, circle, ranked: today.size)
  for at, row in circle {
    first_of_tie = circle.find_where(other => other.points == row.points) else panic("it has row")
    expect among_friends.int_at("entries.{at}.circle_rank") == first_of_tie + 1
  }

  if not rules.is_for_teams {
    behind = scene.admin().get("/players/ann/scores?board={board}&{on}")
    expect_scores(behind, self, @scores_behind(rules, day, "ann"))
    total =
      List.filled_by(behind.int_at("scores.size"), at => behind.int_at("scores.{at}.points")).sum()
    expect total == (today.first_where(row => row.name == "ann")?.points else 0)
  }

  names = if rules.is_for_teams {
    Team.all.map(team => team.name)
  } else {
    Person.all.map(person => person.name)
  }

  for name in names {
    movement = ann.get("/boards/{board}/movement?name={name}&{on}")
    now = today.first_where(row => row.name == name)
    before = yesterday.first_where(row => row.name == name)
    expect movement.json_at("today") == as_json(now)
    expect movement.json_at("yesterday") == as_json(before)
    expect movement.json_at("places_gained") == match (before, now) {
      (some(from), some(to)) => "{from.rank - to.rank}"
      else => "null"
    }
  }
}

// A score is among a player's best few if fewer than that many of theirs come before it.
fn Model.scores_behind(self, rules: Rules, day: Int, player: Str) -> List<Posted> {
  own = @counted_on(rules, day).filter(score => score.player == player)
  own.filter(score => {
    ahead = own.count(
      other => (-other.points, other.hour, other.id[..]) < (-score.points, score.hour, score.id[..])
    )
    match rules.rule {
      :best => ahead < 1
      :total => true
      :best_two => ahead < 2
    }
  })
}

fn expect_scores(reply: Reply, model: Model, scores: [Posted]) {
  expect reply.int_at("scores.size") == scores.size
  for at, score in scores.sorted_by(score => (score.hour, score.id[..])).reversed() {
    expect reply.text_at("scores.{at}.match_id") == score.id
      and reply.int_at("scores.{at}.points") == score.points
    expect reply.json_at("scores.{at}.disqualified") == "{model.is_covered(score)}"
  }
}

fn expect_rows(reply: Reply, rows: [Row], ranked: Int) {
  expect listed(reply) == shown(rows) and reply.int_at("ranked") == ranked
}

type Lateness = Int where 0 <= it <= 3
type Pick = Int where 0 <= it <= 30

// Every round has a match, so that tables fill up. The rest is up to chance.
data Round {
  move: (Person, Team?)?,
  late_move: (Person, Team?, Lateness)?,
  mode: Mode,
  points: [Value?; 4],
  lateness: Lateness,
  disqualified: Pick?,
  reinstated: Pick?,
  banned: (Person, Pick?, Pick?)?,
  lifted: Pick?,
  has_pause: Bool,
}

fn Model.play_round(edit self, game: TestClient, id: Str, round: Round) {
  if round.move is some((person, team)) {
    if team is some(joined) {
      join_team(game, person.name, joined.name)
    } else {
      expect game.delete("/players/{person.name}/team").status() == 204
    }

    if @team_of(person.name, @hour) != team?.name {
      @moves.push(Moved { player: person.name, team: team?.name, hour: @hour })
    }
  }

  move_clock(1h)
  if round.late_move is some((person, team, lateness)) {
    @move_since(game, person.name, team?.name, @hour - [0, 1, 2, 11][lateness])
  }

  // A match ends at half past, so it comes after that hour's moves.
  hour = @hour - [0, 11, 24, 45][round.lateness]
  ended_at = moment_at(hour) + 30m
  var scores = List<(Str, Int)>()
  for person in Person.all {
    points = round.points[Int(person)] else continue
    scores.push((person.name, points))
    @scores.push(Posted {
      id,
      mode: round.mode,
      player: person.name,
      points,
      hour,
      team: @team_of(person.name, hour),
    })
  }

  @hour += 1
  if not scores.is_empty() { play(game, id, scores, "{ended_at}", round.mode.name) }

  if round.disqualified is some(pick) and not @scores.is_empty() {
    score = @scores[pick % @scores.size]
    is_new = not @disqualified.has(score)
    expect rule_out(scene.admin(), score.id, score.player).status()
      == if is_new { 201 } else { 200 }
    if is_new { @disqualified.push(score) }
  }

  if round.banned is some((person, from, until)) {
    @ban(person.name, @hour_of(from), @hour_of(until))
  }

  // The model forgets an overturned ruling altogether.
  if round.reinstated is some(pick) and not @disqualified.is_empty() {
    score = @disqualified.remove(pick % @disqualified.size)
    expect scene.reinstate(scene.admin(), score.id, score.player).status() == 200
  }

  if round.lifted is some(pick) and not @bans.is_empty() {
    lifted = @bans.remove(pick % @bans.size)
    expect scene.admin().post("/bans/{lifted.id}/lift", `{"reason":"appeal"}`).status() == 200
  }
}

// It's dated half past, just when that hour's match ends.
fn Model.move_since(edit self, game: TestClient, player: Str, team: Str?, hour: Int) {
  reply = scene.move_since(game, player, team, "{moment_at(hour) + 30m}")
  moved = Model { ..self, moves: @moves + [Moved { player, team, hour }] }
  if @moves.any(earlier => earlier.player == player and hour < earlier.hour) {
    expect scene.refusal(reply) == "409 out_of_order"
  } else if moved.scores.any(score => score.team != moved.team_of(score.player, score.hour)) {
    expect scene.refusal(reply) == "409 already_played"
  } else {
    expect reply.status() == 204
    if @team_of(player, @hour) != team { @moves = moved.moves }
  }

  shown = game.get("/players/{player}/team")
  if @moves.last_where(latest => latest.player == player) is some(latest) {
    expect shown.json_at("team") == if latest.team is some(name) { "\"{name}\"" } else { "null" }
    expect time.parse(shown.text_at("since"))?.round_down(1h) == moment_at(latest.hour)
  } else {
    expect shown.body == `{"team":null,"since":null}`
  }
}

// A ban's end is just when some match ended, or else when one soon may.
fn Model.hour_of(self, end: Pick?) -> Int? {
  pick = try end
  @scores.get(pick)?.hour else @hour + pick % 4
}

fn Model.ban(edit self, player: Str, from: Int?, until: Int?) {
  ends = [from, until].map(end => end.map(hour => "{moment_at(hour) + 30m}"))
  reply = scene.ban(scene.admin(), player, ends[0], ends[1])
  if from is some(first) and until is some(last) and first >= last {
    expect reply.status() == 400
  } else if @bans.first_where(
    ban => ban.player == player and ban.from == from and ban.until == until
  ) is some(same) {
    expect reply.status() == 200 and reply.text_at("id") == same.id
  } else {
    expect reply.status() == 201
    @bans.push(Banned { id: reply.text_at("id"), player, from, until })
  }
}

fn Rules.define(self, name: Str) {
  scoring = match @rule {
    :best => scene.best
    :total => scene.total
    :best_two => scene.best_two
  }

  ranks = if @is_for_teams { "teams" } else { "players" }
  define_board(name, @period.as_json(), scoring, ranks, @mode.name)
}

// All of the boards run side by side, so that one match or ruling reaches several.
fn expect_agreement(boards: [Rules], before_boards: [Round], rounds: [Round]) {
  scene.with_server(() => {
    game = game_server()
    ann = signed_in(game, "ann")
    expect ann.put("/friends/cy", "").status() == 204

    var model = Model {}
    for (player, team) in [("ann", "red"), ("bo", "red"), ("cy", "blue")] {
      join_team(game, player, team)
      model.moves.push(Moved { player, team, hour: model.hour })
    }

    for at, round in before_boards { model.play_round(game, "early-{at}", round) }
    for number, rules in boards { rules.define("b{number}") }
    for at, round in rounds {
      model.play_round(game, "m{at}", round)
      for number, rules in boards { model.compare(ann, "b{number}", rules, days_ago: 0) }
      expect_scores(
        game.get("/players/ann/scores"),
        model,
        model.scores.filter(score => score.player == "ann"),
      )
      if round.has_pause {
        model.hour += 13
        move_clock(13h)
      }
    }

    kill()
    start([])
    for number, rules in boards {
      days = if rules.period is :daily { model.hour / 24 + 3 } else { 1 }
      for days_ago in 0..days { model.compare(ann, "b{number}", rules, days_ago) }
    }
  })
}

test "the server agrees with a plain model" (
  boards: [Rules; 3],
  before_boards: [Round; 3],
  rounds: [Round; 10],
) with scenarios {
  set_time_limit(5m)
  expect_agreement(boards, before_boards, rounds)
}

fn busy_round(edit rng: random.Rng) -> Round {
  var points: [Value?; 4] = [none; 4]
  for edit slot in points { slot = Value.of(rng.below(9) - 2) }
  move = (Person.all[rng.below(4)], Team.all.get(rng.below(4)))
  Round {
    move,
    late_move: (Person.all[rng.below(4)], Team.all.get(rng.below(4)), Lateness(rng.below(4))),
    mode: if rng.below(5) == 0 { :race } else { :arena },
    points,
    lateness: Lateness(rng.below(4)),
    disqualified: Pick.of(rng.below(60)),
    reinstated: Pick.of(rng.below(150)),
    banned: Person.all.get(rng.below(10))
      .map(person => (person, Pick.of(rng.below(45)), Pick.of(rng.below(45)))),
    lifted: Pick.of(rng.below(120)),
    has_pause: rng.below(5) == 0,
  }
}

// Generated runs are few and often quiet, so this has a busy one with every kind of board.
test "every kind of board agrees with the model through a busy season" with scenarios {
  set_time_limit(5m)
  var boards: List<Rules> = [
    Rules { mode: :race, period: :season, is_for_teams: false, rule: :total },
  ]

  for period in Period.all {
    for rule in Rule.all {
      for is_for_teams in [false, true] {
        boards.push(Rules { mode: :arena, period, is_for_teams, rule })
      }
    }
  }

  var rng = random.new(each(1, 2, 3)), rounds = List<Round>()
  for _ in 0..25 { rounds.push(busy_round(edit rng)) }
  expect_agreement(boards, rounds[..3], rounds[3..])
}
