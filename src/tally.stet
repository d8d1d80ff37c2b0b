// What a board's rule makes of one player's scores. A tally takes scores in any order, and has all
// that's needed to take another without looking at the earlier ones.
part proofs/tally

import time { Date }
import ./board { Scoring }
import ./picking { AnyList }

pub type Points = Int where -1_000_000_000 <= it <= 1_000_000_000

pub data Earned { points: Points, day: Date }

// `best` has the scores that add up to `points`, in no order. A total has no need of them.
pub data Count { points: Int = 0, best: List<Points> = [] }

// `earlier` leaves out the scores of `last_day`, and is none if there are no others.
pub data Tally { last_day: Date, all: Count, earlier: Count? }

// `best` is the `n` highest of `scores`: at every height, it has as many as they do, up to `n`.
spec fn are_highest(best: [Points], n: Int, scores: [Int]) -> Bool {
  best.size == min(n, scores.size) and every height: Int {
    best.count(score => score >= height) == min(n, scores.count(score => score >= height))
  }
}

spec fn Count.is_right(self, scoring: Scoring, scores: [Int]) -> Bool {
  match scoring {
    :total => @points == scores.sum()
    :best => @points == @best.sum() and are_highest(@best, 1, scores)
    :best_few(few) => @points == @best.sum() and are_highest(@best, few.count, scores)
  }
}

fn Count.plus(take self, scoring: Scoring, score: Points) -> Count {
  claim every scores: AnyList<Int> {
    if (old self).is_right(scoring, scores.items) {
      result.is_right(scoring, scores.items + [score])
    }
  }

  limit = scoring.limit() else return Count { points: @points + score }
  var points = @points + score, best = take @best
  if best.size < limit {
    best.push(score)
  } else {
    lowest = best.find_min_by(kept => kept) else panic("a limit is at least 1")
    points -= min(score, best[lowest])
    best[lowest] = max(score, best[lowest])
  }

  Count { points, best }
}

spec fn is_count_before(count: Count?, scoring: Scoring, scores: [Earned], day: Date) -> Bool {
  before = scores.filter(score => score.day < day).map(score => score.points)
  found = count else return before.is_empty()
  not before.is_empty() and found.is_right(scoring, before)
}

// A player has a tally once they have a score.
pub spec fn is_tally_of(tally: Tally?, scoring: Scoring, scores: [Earned]) -> Bool {
  opaque
  found = tally else return scores.is_empty()
  scores.any(score => score.day == found.last_day)
    and scores.all(score => score.day <= found.last_day)
    and found.all.is_right(scoring, scores.map(score => score.points))
    and is_count_before(found.earlier, scoring, scores, found.last_day)
}

pub fn add_score(take tally: Tally?, scoring: Scoring, score: Earned) -> Tally {
  claim every scores: AnyList<Earned> {
    if is_tally_of(tally, scoring, scores.items) {
      is_tally_of(result, scoring, scores.items + [score])
    }
  } by {
    // These are the two lists that `plus` is asked about. Naming them saves a long search.
    all = AnyList<Int> { items: scores.items.map(earned => earned.points) }
    prove all.items + [score.points] == (scores.items + [score]).map(earned => earned.points)
    prove result.all.is_right(scoring, all.items + [score.points])
    if tally is some(was) and score.day < was.last_day {
      before = AnyList<Int> {
        items: scores.items
          .filter(earned => earned.day < was.last_day)
          .map(earned => earned.points),
      }

      prove before.items + [score.points]
        == (scores.items + [score])
          .filter(earned => earned.day < was.last_day)
          .map(earned => earned.points)
      prove result.earlier is some(earlier)
        and earlier.is_right(scoring, before.items + [score.points])
    }
  }

  var so_far = tally else Tally { last_day: score.day, all: Count {}, earlier: none }
  if score.day > so_far.last_day {
    so_far.earlier = so_far.all
    so_far.last_day = score.day
  } else if score.day < so_far.last_day {
    so_far.earlier = (so_far.earlier.take() else Count {}).plus(scoring, score.points)
  }

  so_far.all = so_far.all.plus(scoring, score.points)
  so_far
}

// Whatever scores `was` is the tally of, `now` is the tally of those and `score`, if there is one.
pub spec fn takes_in(was: Tally?, now: Tally?, scoring: Scoring, score: Earned?) -> Bool {
  opaque

  claim if score is none { result == identical(now, was) }

  added = score else return identical(now, was)
  every scores: AnyList<Earned> {
    if is_tally_of(was, scoring, scores.items) { is_tally_of(now, scoring, scores.items + [added]) }
  }
}

pub fn tally_of(scoring: Scoring, scores: [Earned]) -> Tally? {
  claim is_tally_of(result, scoring, scores)

  var tally: Tally? = none
  for score in scores { tally = add_score(tally, scoring, score) }

  tally
}

// What the player had as `day` began, or none if they had no score yet.
pub fn Tally.before(self, day: Date) -> Count? {
  require day >= @last_day
  claim every scoring: Scoring, scores: [Earned] {
    if is_tally_of(self, scoring, scores) { is_count_before(result, scoring, scores, day) }
  }

  if day > @last_day { @all } else { @earlier }
}

// They're the same, apart from the order in which they keep their best scores.
pub spec fn read_alike(a: Tally?, b: Tally?) -> Bool {
  a?.last_day == b?.last_day
    and a?.all.points == b?.all.points
    and a?.earlier?.points == b?.earlier?.points
}
