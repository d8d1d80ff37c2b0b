part of rankings

pub proof fn nothing_adds_up(rankings: Rankings, entrant: EntrantKey) {
  require rankings.standings.row(entrant) is none
  require every key: ShareKey { rankings.tally_in(entrant, key) is none }
  claim rankings.adds_up(entrant)
}

proof fn sum_stays(was: Rankings, now: Rankings, entrant: EntrantKey) {
  require was.adds_up(entrant), identical(now.standings.row(entrant), was.standings.row(entrant))
  require every key: ShareKey {
    identical(now.tally_in(entrant, key), was.tally_in(entrant, key))
  }

  claim now.adds_up(entrant)

  same_picks(
    was.share_keys(),
    key => was.tally_in(entrant, key),
    now.share_keys(),
    key => now.tally_in(entrant, key),
  )
}

spec fn entrant_of(key: ShareKey) -> EntrantKey { (key.0, key.1, key.2) }

spec fn Rankings.teammate(self, own: ShareKey, key: ShareKey) -> Tally? {
  if key == own { none } else { @tally_in(entrant_of(own), key) }
}

spec fn Rankings.teammates(self, own: ShareKey) -> [Tally] {
  @share_keys().filter_map(key => @teammate(own, key))
}

// An entrant's tallies are one player's, and those that their teammates had in `was`.
proof fn split_off(was: Rankings, now: Rankings, own: ShareKey) {
  require every key: ShareKey {
    key == own or identical(now.tallies.row(key), was.tallies.row(key))
  }

  claim is_permutation(
    with_tally(was.teammates(own), now.tallies.row(own)),
    now.tallies_of(entrant_of(own)),
  )

  if now.tallies.row(own) is some(found) {
    one_more_pick(
      was.share_keys(),
      key => was.teammate(own, key),
      now.share_keys(),
      key => now.tally_in(entrant_of(own), key),
      own,
      found,
    )
  } else {
    same_picks(
      was.share_keys(),
      key => was.teammate(own, key),
      now.share_keys(),
      key => now.tally_in(entrant_of(own), key),
    )
  }
}

proof fn sum_follows_tally(was: Rankings, now: Rankings, own: ShareKey, sum: Standing?) {
  require was.adds_up(entrant_of(own))
  require every key: ShareKey {
    key == own or identical(now.tallies.row(key), was.tallies.row(key))
  }

  require every others: AnyList<Tally> {
    if is_sum_of(
      was.standings.row(entrant_of(own)),
      with_tally(others.items, was.tallies.row(own)),
    ) {
      is_sum_of(sum, with_tally(others.items, now.tallies.row(own)))
    }
  }

  claim is_sum_of(sum, now.tallies_of(entrant_of(own)))

  entrant = entrant_of(own)

  split_off(was, was, own)
  split_off(was, now, own)
  standing.order_is_ignored(
    was.standings.row(entrant),
    with_tally(was.teammates(own), was.tallies.row(own)),
    was.tallies_of(entrant),
  )
}

proof fn put_back(all: [Standing], day: Date, points: Int) {
  claim all.count(standing => was_ahead(standing, day, points))
    == all.count(standing => standing.all.points > points)
      - all.count(standing => is_ahead_now(standing, day, points))
      + all.count(standing => is_ahead_then(standing, day, points))
}

proof fn is_by_last_day(rankings: Rankings, entrant: EntrantKey) {
  require rankings.adds_up(entrant)
  claim every key: ShareKey {
    if rankings.tally_in(entrant, key) is some(found) {
      rankings.standings.row(entrant) is some(sum) and found.last_day <= sum.last_day
    }
  }
}

pub proof fn sums_agree(a: Rankings, b: Rankings, entrant: EntrantKey) {
  require a.adds_up(entrant), b.adds_up(entrant)
  require every key: ShareKey {
    key.0 != entrant.0 or read_alike(a.tallies.row(key), b.tallies.row(key))
  }

  claim a.standings.row(entrant) == b.standings.row(entrant)

  is_by_last_day(a, entrant)
  is_by_last_day(b, entrant)
  prove a.standings.row(entrant)?.last_day == b.standings.row(entrant)?.last_day
  day = a.standings.row(entrant)?.last_day else return

  same_sum(
    a.share_keys(),
    key => a.tally_in(entrant, key),
    b.share_keys(),
    key => b.tally_in(entrant, key),
    _ => 1,
  )
  same_sum(
    a.share_keys(),
    key => a.tally_in(entrant, key),
    b.share_keys(),
    key => b.tally_in(entrant, key),
    tally => tally.all.points,
  )
  same_sum(
    a.share_keys(),
    key => a.tally_in(entrant, key),
    b.share_keys(),
    key => b.tally_in(entrant, key),
    tally => players_in(count_before(tally, day)),
  )
  same_sum(
    a.share_keys(),
    key => a.tally_in(entrant, key),
    b.share_keys(),
    key => b.tally_in(entrant, key),
    tally => points_in(count_before(tally, day)),
  )
  standing.standings_agree(
    a.standings.row(entrant),
    a.tallies_of(entrant),
    b.standings.row(entrant),
    b.tallies_of(entrant),
    day,
  )
}
