import ./board { BestFew }

fn march(day: Int) -> Date { Date.of(2027, 3, day) else panic("that's a day in March") }

fn on_one_day(scoring: Scoring, scores: [Points]) -> Int? {
  tally_of(scoring, scores.map(points => Earned { points, day: march(1) }))?.all.points
}

const best_two = Scoring.best_few(BestFew { count: 2 })

test "each rule makes its own points of the same scores" {
  expect on_one_day(:best, [30, 50, 10, 50, 40]) == 50
  expect on_one_day(:total, [30, 50, 10, 50, 40]) == 180
  expect on_one_day(best_two, [30, 50, 10, 50, 40]) == 100
}

test "a player with too few scores has the sum of those, and with none has no tally" {
  expect on_one_day(best_two, [30]) == 30
  expect on_one_day(each(Scoring.best, Scoring.total, best_two), []) is none
}

test "negative scores count as they are" {
  expect on_one_day(:best, [-7, -3]) == -3
  expect on_one_day(:total, [5, -7]) == -2
  expect on_one_day(best_two, [-7, -3, -9]) == -10
}

test "a late score also counts toward the days before the last" {
  scores = [(10, 1), (50, 3), (20, 2), (5, 2)].map(((points, day)) => {
    Earned { points: Points(points), day: march(day) }
  })

  tally = tally_of(best_two, scores) else panic("there are scores")
  expect tally.last_day == march(3) and tally.all.points == 70 and tally.earlier?.points == 30
}
