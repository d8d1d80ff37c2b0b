part of standing

pub proof fn has_players(standing: Standing, tallies: [Tally]) {
  claim if is_sum_of(standing, tallies) {
    standing.all.players > 0 and standing.earlier.players >= 0
  }
}

// A standing whose last day is `day` is settled by these sums over its tallies.
pub proof fn standings_agree(a: Standing?, of_a: [Tally], b: Standing?, of_b: [Tally], day: Date) {
  require is_sum_of(a, of_a), is_sum_of(b, of_b)
  require a?.last_day == some(day), b?.last_day == some(day)
  require of_a.sum(_ => 1) == of_b.sum(_ => 1)
  require of_a.sum(tally => tally.all.points) == of_b.sum(tally => tally.all.points)
  require of_a.sum(tally => players_in(count_before(tally, day)))
    == of_b.sum(tally => players_in(count_before(tally, day)))
  require of_a.sum(tally => points_in(count_before(tally, day)))
    == of_b.sum(tally => points_in(count_before(tally, day)))
  claim a == b
}

pub proof fn order_is_ignored(standing: Standing?, a: [Tally], b: [Tally]) {
  require is_permutation(a, b)
  claim is_sum_of(standing, a) == is_sum_of(standing, b)
}
