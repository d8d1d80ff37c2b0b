// What a player or a team has on a board: the sum of its players' tallies. A player stands as a
// team of one.
part proofs/standing

import time { Date }
import ./picking { AnyList }
import ./tally { Count, Tally }

// `players` is how many have a score in it, which tells 0 points from not being ranked.
pub data Sum { players: Int = 0, points: Int = 0 }

// `last_day` is the day of its latest score, and `earlier` leaves out that day's.
pub data Standing { last_day: Date, all: Sum, earlier: Sum }

// What it had as `day` began.
pub fn Standing.before(self, day: Date) -> Sum {
  require day >= @last_day
  claim every tallies: [Tally] {
    if is_sum_of(self, tallies) { result.is_before(day, tallies) }
  }

  if day > @last_day { @all } else { @earlier }
}

// Its points as `day` began, or none if it wasn't ranked yet. `day` is its last day or a later one.
pub spec fn points_before(standing: Standing?, day: Date) -> Int? {
  found = try standing
  if found.last_day != day { return found.all.points }
  if found.earlier.players > 0 { found.earlier.points } else { none }
}

pub spec fn players_in(count: Count?) -> Int {
  if count is none { 0 } else { 1 }
}

pub spec fn points_in(count: Count?) -> Int { count?.points else 0 }

pub spec fn count_before(tally: Tally, day: Date) -> Count? {
  if tally.last_day < day { tally.all } else { tally.earlier }
}

spec fn Sum.is_before(self, day: Date, tallies: [Tally]) -> Bool {
  @players == tallies.sum(tally => players_in(count_before(tally, day)))
    and @points == tallies.sum(tally => points_in(count_before(tally, day)))
}

// Nobody has a standing until they have a score.
pub spec fn is_sum_of(standing: Standing?, tallies: [Tally]) -> Bool {
  opaque
  found = standing else return tallies.is_empty()
  not tallies.is_empty()
    and tallies.all(tally => tally.last_day <= found.last_day)
    and found.all.players == tallies.size
    and found.all.points == tallies.sum(tally => tally.all.points)
    and found.earlier.is_before(found.last_day, tallies)
}

pub spec fn with_tally(others: [Tally], tally: Tally?) -> [Tally] {
  if tally is some(found) { others + [found] } else { others }
}

// Returns the standing after one player's tally changes, without looking at their teammates'. So it
// can't move `last_day` back, which is left to the caller.
pub fn replace_tally(standing: Standing?, was: Tally?, now: Tally?) -> Standing? {
  claim every others: AnyList<Tally> {
    if is_sum_of(standing, with_tally(others.items, was)) {
      is_sum_of(result, with_tally(others.items, now))
    }
  }

  claim if result is some(sum)
      and (was is not some(removed)
        or (standing is some(first) and removed.last_day <= first.last_day)) {
    some(sum.last_day) == standing?.last_day or some(sum.last_day) == now?.last_day
  }

  var changed = standing
  if was is some(removed) {
    changed = (changed else panic("a tally is part of a standing")).with_part(removed, sign: -1)
  }

  if now is some(added) {
    empty = Standing { last_day: added.last_day, all: Sum {}, earlier: Sum {} }
    changed = (changed else empty).with_part(added, sign: 1)
  }

  if changed is some(kept) and kept.all.players > 0 { kept } else { none }
}

type Sign = Int where -1 <= it <= 1

// Adds a tally, or with a `sign` of -1 takes it away.
fn Standing.with_part(self, tally: Tally, sign: Sign) -> Standing {
  last_day = max(@last_day, tally.last_day)
  Standing {
    last_day,
    all: @all.with_count(tally.all, sign),
    earlier: @before(last_day).with_count(tally.before(last_day), sign),
  }
}

fn Sum.with_count(self, count: Count?, sign: Sign) -> Sum {
  found = count else return self
  Sum { players: @players + sign, points: @points + sign * found.points }
}
