// What a player or a team has on a board: the sum of its players' tallies. A player stands as a
// team of one.
import ./tally { Tally }

pub data Standing { players: Int, points: Int }

// Nobody has a standing until they have a score.
spec fn is_sum_of(standing: Standing?, tallies: [Tally]) -> Bool {
  found = standing else return tallies.is_empty()
  not tallies.is_empty()
    and found.players == tallies.size
    and found.points == tallies.sum(tally => tally.all.points)
}

spec fn with_tally(others: [Tally], tally: Tally?) -> [Tally] {
  if tally is some(found) { others + [found] } else { others }
}

// Returns the standing after one player's tally changes, without looking at their teammates'.
pub fn replace_tally(standing: Standing?, was: Tally?, now: Tally?) -> Standing? {
  claim every others: [Tally] {
    if is_sum_of(standing, with_tally(others, was)) { is_sum_of(result, with_tally(others, now)) }
  }

  var sum = standing else Standing { players: 0, points: 0 }
  if was is some(removed) {
    sum.players -= 1
    sum.points -= removed.all.points
  }

  if now is some(added) {
    sum.players += 1
    sum.points += added.all.points
  }

  if sum.players == 0 { none } else { sum }
}
