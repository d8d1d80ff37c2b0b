part of tally

proof fn count_ignores_order(count: Count, scoring: Scoring, a: [Earned], b: [Earned]) {
  require is_permutation(a, b), count.is_right(scoring, a.map(score => score.points))
  claim count.is_right(scoring, b.map(score => score.points))
}

pub proof fn order_is_ignored(tally: Tally?, scoring: Scoring, a: [Earned], b: [Earned]) {
  require is_permutation(a, b), is_tally_of(tally, scoring, a)
  claim is_tally_of(tally, scoring, b)

  found = tally else return
  permutation_has_same_items(a, b)
  count_ignores_order(found.all, scoring, a, b)

  (xs, ys) =
    (a.filter(score => score.day < found.last_day), b.filter(score => score.day < found.last_day))
  permutation_size(xs, ys)
}

proof fn counts_agree(a: Count, b: Count, scoring: Scoring, scores: [Int]) {
  require a.is_right(scoring, scores), b.is_right(scoring, scores)
  claim a.points == b.points

  if scoring.limit() is some(n) { highest_agree(a.best, b.best, n, scores) }
}

proof fn highest_agree(a: [Points], b: [Points], n: Int, scores: [Int]) {
  require are_highest(a, n, scores), are_highest(b, n, scores)
  claim a.sum() == b.sum()

  prove every kept: Points { a.count_of(kept) == b.count_of(kept) } by {
    copies_at_height(a, kept)
    agree_at(a, b, n, scores, kept)
    agree_at(a, b, n, scores, kept + 1)
  }

  permutation_sum(a, b, points => points)
}

proof fn agree_at(a: [Points], b: [Points], n: Int, scores: [Int], height: Int) {
  require are_highest(a, n, scores), are_highest(b, n, scores), height.abs() <= 1 << 32
  claim a.count(score => score >= height) == b.count(score => score >= height)
}

proof fn copies_at_height(best: [Points], height: Points) {
  claim best.count_of(height)
    == best.count(score => score >= height) - best.count(score => score >= height + 1)
}

// A tally depends on its scores alone, and not on how it came by them.
pub proof fn tallies_agree(a: Tally?, b: Tally?, scoring: Scoring, scores: [Earned]) {
  require is_tally_of(a, scoring, scores), is_tally_of(b, scoring, scores)
  claim read_alike(a, b)

  one = a else return
  other = b else return
  counts_agree(one.all, other.all, scoring, scores.map(score => score.points))
  if one.earlier is some(first) and other.earlier is some(second) {
    counts_agree(
      first,
      second,
      scoring,
      scores.filter(score => score.day < one.last_day).map(score => score.points),
    )
  }
}
