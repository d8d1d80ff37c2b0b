import time { Date }
import ./board { BestFew, Entrants, Period, Scoring, Season }
import ./ledger { Ban, Overturning }
import ./lifecycle { add_board, count_batch }
import ./names { Name }
import ./rankings { Entry }
import ./recounting { add_ban, disqualify, lift_ban, reinstate }

type Person = ann | bo | cy
type Team = red | blue
type Value = Int where -2 <= it <= 3
type DayOfMarch = Int where 1 <= it <= 4
type Pick = Int where 0 <= it <= 30

data Played { day: DayOfMarch, scores: [(Value, Team?)?; 3] }

// `batch` has the board count one match of its backlog.
type Step =
  | play(Played)
  | rule_out(Pick)
  | reinstate(Pick)
  | ban(Person, DayOfMarch?, DayOfMarch?)
  | lift(Pick)
  | batch

const overturning = Overturning { reason: "appeal", by: "mia", at: Moment.epoch() }

fn march(day: Int) -> Date { Date.of(2027, 3, day) else panic("that's a day in March") }

fn Played.to_match(self) -> Match {
  scores = Person.all.filter_map(person => {
    (points, team) = try @scores[Int(person)]
    Score { player: person.name, points, team: team.map(found => Name(found.name)) }
  })

  ended_at = march(@day).start_of_day()
  Match { mode: "arena", ended_at, posted_at: ended_at, scores }
}

// All that the board "b" shows, for every day, and whichever day the clock says that it is.
fn readings(state: State) -> List<(List<Entry>, List<Entry?>)> {
  List.filled_by(4, at => {
    ranking = RankingId { board: "b", start: march(at + 1) }
    leaders = state.rankings.leaders(ranking, "", 10).items
    yesterdays = leaders.flat_map(entry => {
      List.filled_by(4, day => state.rankings.find_yesterday(ranking, entry.name, march(day + 1)))
    })

    (leaders, yesterdays)
  })
}

fn take_step(edit state: State, step: Step) {
  match step {
    :play(played) => if played.scores.any(score => score is not none) {
      record_match(edit state, "m{state.matches.size()}", played.to_match())
    }
    :rule_out(pick) => {
      matches = state.matches.all().to_list()
      if matches.is_empty() { return }
      (id, played) = matches[pick % matches.size]
      score = played.scores[pick % played.scores.size]
      if state.is_disqualified(id, score.player) { return }
      _ = disqualify(edit state, id, score.player, reason: "aimbot", by: "mia", at: Moment.epoch())
    }
    :reinstate(pick) => {
      in_force =
        state.disqualifications.all().keys().filter(key => not state.reinstatements.has(key))
      if not in_force.is_empty() {
        reinstate(edit state, in_force[pick % in_force.size], overturning)
      }
    }
    :ban(person, first, end) => {
      (from, until) =
        (first.map(day => march(day).start_of_day()), end.map(day => march(day).start_of_day()))
      ban = Ban {
        player: person.name,
        from,
        until,
        reason: "aimbot",
        by: "mia",
        at: Moment.epoch(),
      }

      add_ban(edit state, "ban{state.bans.size()}", ban)
    }
    :lift(pick) => {
      in_force = state.bans.all().keys().filter(id => not state.lifts.has(id))
      if not in_force.is_empty() {
        lift_ban(edit state, in_force[pick % in_force.size], overturning)
      }
    }
    :batch => count_batch(edit state, "b", budget: 1)
  }
}

test "whatever happens while a board catches up, it ends as if it had always been there and no score that's ruled out had been posted" (
  is_daily: Bool,
  rule: DayOfMarch,
  ranks: Entrants,
  missed: List<Played>,
  steps: List<Step>,
) {
  season = Period.season(Season { first_day: march(2), last_day: march(4) })
  scoring = [
    Scoring.total,
    Scoring.best,
    Scoring.best_few(BestFew { count: 2 }),
    Scoring.best_few(BestFew { count: 3 }),
  ][rule - 1]
  definition = Definition {
    mode: "arena",
    period: if is_daily { :daily } else { season },
    scoring,
    ranks,
  }

  var state = State {}
  for played in missed { take_step(edit state, :play(played)) }
  add_board(edit state, "b", definition)
  for step in steps { take_step(edit state, step) }
  while state.boards.get("b")?.stage is some(:counting(_)) { take_step(edit state, :batch) }

  var clean = State {}
  add_board(edit clean, "b", definition)
  for (id, played) in state.matches.all().to_list() {
    scores =
      played.scores.filter(score => not state.is_ruled_out(id, score.player, played.ended_at))
    record_match(edit clean, id, Match { ..played, scores })
  }

  expect readings(state) == readings(clean)
}
