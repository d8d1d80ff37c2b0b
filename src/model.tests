// Compares the server with a plain model of the spec, which keeps only lists of what has happened,
// and works each table out from nothing. It shares no code with the server.
import random
import server/scenarios { TestClient, kill, move_clock, start }
import ./scene { define_board, game_server, join_team, listed, play, rule_out, signed_in }

type Person = ann | bo | cy | di
type Team = red | blue | green

// With so few values, ties and sums of 0 are common.
type Value = Int where -2 <= it <= 3

type Rule = best | total | best_two
data Rules { is_daily: Bool, is_for_teams: Bool, rule: Rule }

// Time is counted in hours from the start of 2027-03-01.
data Posted { id: Text, player: Text, points: Int, hour: Int, team: Text? }
data Moved { player: Text, team: Text?, hour: Int }

data Model { rules: Rules, hour: Int = 9, scores: List<Posted> = [], moves: List<Moved> = [] }

// The season's days, counted in the same way.
const first_day = -1
const last_day = 2
const season = `{"kind":"season","first_day":"2027-02-28","last_day":"2027-03-03"}`

fn Model.team_of(self, player: Str, hour: Int) -> Text? {
  (try @moves.last_where(moved => moved.player == player and moved.hour <= hour)).team
}

data Row { rank: Int, name: Text, points: Int }

// The table as it stands at the end of that day.
fn Model.table_on(self, today: Int) -> List<Row> {
  counted = @scores.filter(score => {
    on = score.hour.floor_div(24)
    if @rules.is_daily { on == today } else { first_day <= on <= min(today, last_day) }
  })

  var points = Map<Text, Int>()
  for player in Person.all.map(person => person.name) {
    for name in if @rules.is_for_teams { Team.all.map(team => team.name) } else { [player] } {
      own = counted.filter(score => {
        score.player == player and (not @rules.is_for_teams or score.team == some(name))
      })

      if own.is_empty() { continue }
      highest_first = own.map(score => score.points).sorted().reversed()
      points.get_or_insert(name, 0) += match @rules.rule {
        :best => highest_first[0]
        :total => highest_first.sum()
        :best_two => highest_first.first_items(2).sum()
      }
    }
  }

  var rows = List<Row>()
  for entry in points.entry_list().sorted_by(entry => (-entry.value, entry.key[..])) {
    rank = if rows.last() is some(above) and above.points == entry.value {
      above.rank
    } else {
      rows.size + 1
    }

    rows.push(Row { rank, name: entry.key, points: entry.value })
  }

  rows
}

fn Model.name_on_board(self, player: Str) -> Text? {
  if @rules.is_for_teams { @team_of(player, @hour) } else { player }
}

fn shown(rows: [Row]) -> Text {
  rows.map(row => "{row.rank} {row.name} {row.points}").join(", ")
}

fn as_json(row: Row?) -> Text {
  found = row else return "null"
  "\{\"rank\":{found.rank},\"name\":\"{found.name}\",\"points\":{found.points}}"
}

// Ann is the one who asks, and her one friend is Cy.
fn Model.compare(self, ann: TestClient) {
  today = @table_on(@hour / 24)
  yesterday = @table_on(@hour / 24 - 1)
  expect listed(ann.get("/boards/b/leaders")) == shown(today)

  own = today.find_where(row => some(row.name) == @name_on_board("ann"))
  around = own.map(at => shown(today[max(at - 1, 0)..min(at + 2, today.size)])) else ""
  expect listed(ann.get("/boards/b/nearby?radius=1")) == around

  circle = [@name_on_board("ann"), @name_on_board("cy")]
  expect listed(ann.get("/boards/b/friends")) == shown(today.filter(row => circle.has(row.name)))

  names = if @rules.is_for_teams {
    Team.all.map(team => team.name)
  } else {
    Person.all.map(person => person.name)
  }

  for name in names {
    movement = ann.get("/boards/b/movement?name={name}")
    expect movement.json_at("today") == as_json(today.first_where(row => row.name == name))
    expect movement.json_at("yesterday") == as_json(yesterday.first_where(row => row.name == name))
  }
}

type Lateness = Int where 0 <= it <= 3
type Pick = Int where 0 <= it <= 30

// Every round has a match, so that tables fill up. The rest is up to chance.
data Round {
  move: (Person, Team?)?,
  points: [Value?; 4],
  lateness: Lateness,
  disqualified: Pick?,
  has_pause: Bool,
}

fn Model.play_round(edit self, game: TestClient, id: Str, round: Round) {
  if round.move is some((person, team)) {
    if team is some(joined) {
      join_team(game, person.name, joined.name)
    } else {
      expect game.delete("/players/{person.name}/team").status() == 204
    }

    @moves.push(Moved { player: person.name, team: team?.name, hour: @hour })
  }

  // A match ends at half past, so it comes after that hour's moves.
  hour = @hour - [0, 11, 24, 45][round.lateness]
  ended_at = Moment.from_seconds(1_803_859_200) + 1h * hour + 30m
  var scores = List<(Str, Int)>()
  for person in Person.all {
    points = round.points[Int(person)] else continue
    scores.push((person.name, points))
    @scores.push(Posted {
      id,
      player: person.name,
      points,
      hour,
      team: @team_of(person.name, hour),
    })
  }

  @hour += 1
  move_clock(1h)
  if not scores.is_empty() { play(game, id, scores, "{ended_at}") }

  // The model forgets a disqualified score altogether.
  if round.disqualified is some(pick) and not @scores.is_empty() {
    score = @scores.remove(pick % @scores.size)
    expect rule_out(scene.admin(), score.id, score.player).status() == 201
  }
}

fn Rules.define(self) {
  scoring = match @rule {
    :best => scene.best
    :total => scene.total
    :best_two => scene.best_two
  }

  period = if @is_daily { scene.daily } else { season }
  define_board("b", period, scoring, if @is_for_teams { "teams" } else { "players" })
}

fn expect_agreement(rules: Rules, before_board: [Round], rounds: [Round]) {
  scene.with_server(() => {
    game = game_server()
    ann = signed_in(game, "ann")
    expect ann.put("/friends/cy", "").status() == 204

    var model = Model { rules }
    for (player, team) in [("ann", "red"), ("bo", "red"), ("cy", "blue")] {
      join_team(game, player, team)
      model.moves.push(Moved { player, team, hour: model.hour })
    }

    for at, round in before_board { model.play_round(game, "early-{at}", round) }
    rules.define()
    for at, round in rounds {
      model.play_round(game, "m{at}", round)
      model.compare(ann)
      if round.has_pause {
        model.hour += 13
        move_clock(13h)
      }
    }

    kill()
    start([])
    model.compare(ann)
  })
}

test "the server agrees with a plain model" (
  rules: Rules,
  before_board: [Round; 3],
  rounds: [Round; 10],
) with scenarios {
  expect_agreement(rules, before_board, rounds)
}

fn busy_round(edit rng: random.Rng) -> Round {
  var points: [Value?; 4] = [none; 4]
  for edit slot in points { slot = Value.of(rng.below(9) - 2) }
  move = (Person.all[rng.below(4)], Team.all.get(rng.below(4)))
  Round {
    move,
    points,
    lateness: Lateness(rng.below(4)),
    disqualified: Pick.of(rng.below(60)),
    has_pause: rng.below(4) == 0,
  }
}

// Generated runs are few and often quiet, so this has a busy one for every kind of board.
test "every kind of board agrees with the model through a busy season" with scenarios {
  set_time_limit(5m)
  rules = Rules {
    is_daily: each(false, true),
    is_for_teams: each(false, true),
    rule: each(Rule.all),
  }

  var rng = random.new(each(1, 2, 3)), rounds = List<Round>()
  for _ in 0..20 { rounds.push(busy_round(edit rng)) }
  expect_agreement(rules, rounds[..3], rounds[3..])
}
