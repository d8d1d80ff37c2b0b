// Who stands where on each board. It's all worked out from the ledger, and is kept so that a rank
// takes a lookup and not a pass over the scores.
part proofs/rankings

import time { Date }
import server/store
import ./board { Scoring }
import ./picking { AnyList, has_no_repeats, one_more_pick, same_picks, same_sum }
import ./standing {
  Standing, Sum, count_before, is_sum_of, players_in, points_in, points_before, with_tally,
}
import ./tally { Earned, Tally, is_tally_of, read_alike, takes_in }

// A ranking is one table of standings: a daily board's for one day, or a season's.
pub data RankingId { board: Text, start: Date }

// A ranking's board and start, and then the name of a player or a team.
pub type EntrantKey = (Text, Date, Text)

fn RankingId.key(self, name: Str) -> EntrantKey { (@board, @start, name) }

// One player's part in an entrant's standing. On a board of players, the two names are the same.
pub data Share { ranking: RankingId, entrant: Text, player: Text }

pub type ShareKey = (Text, Date, Text, Text)

pub fn Share.key(self) -> ShareKey { (@ranking.board, @ranking.start, @entrant, @player) }

pub type Rankings {
  pub readonly tallies: store.Table<ShareKey, Tally> = store.Table(),
  pub readonly standings: store.Table<EntrantKey, Standing, store.InMemory, StandingIndexes> =
    store.Table(),
}

pub Rankings is store.Tables

pub fn Rankings.new() -> Rankings { Rankings {} }

// Points are negated, so that the leader comes first and a tie is in the order of its names.
pub data StandingIndexes {
  place: store.Index<(Text, Date, Int, Text)>,

  // These two go by `last_day`, and then by the points with and without that day's. They leave out
  // a ranking's first day, which has no yesterday, and so a daily board doesn't pay for them.
  with_last_day: store.Index<(Text, Date, Date, Int)>,
  without_last_day: store.Index<(Text, Date, Date, Int)>,
}

pub StandingIndexes is store.Indexes<EntrantKey, Standing> {
  fn add_keys(edit self, key: EntrantKey, standing: Standing) {
    (board, start, name) = key
    Standing { last_day, all, earlier } = standing
    @place.add((board, start, -all.points, name))
    if last_day > start { @with_last_day.add((board, start, last_day, -all.points)) }
    if earlier.players > 0 {
      @without_last_day.add((board, start, last_day, -earlier.points))
    }
  }
}

spec fn Rankings.share_keys(self) -> [ShareKey] {
  opaque

  claim has_no_repeats(result)
  claim every key: ShareKey { result.has(key) == (@tallies.row(key) is not none) }

  @tallies.contents().keys()
}

spec fn Rankings.tally_in(self, entrant: EntrantKey, key: ShareKey) -> Tally? {
  if (key.0, key.1, key.2) == entrant { @tallies.row(key) } else { none }
}

spec fn Rankings.tallies_of(self, entrant: EntrantKey) -> [Tally] {
  @share_keys().filter_map(key => @tally_in(entrant, key))
}

spec fn Rankings.has_tally_on(self, entrant: EntrantKey, day: Date) -> Bool {
  any key: ShareKey {
    @tally_in(entrant, key) is some(found) and found.last_day == day
  }
}

// The entrant's stored standing is the sum of their stored tallies, and its last day is theirs.
pub spec fn Rankings.adds_up(self, entrant: EntrantKey) -> Bool {
  opaque
  @is_summed_in(entrant, @standings.row(entrant))
}

spec fn Rankings.is_summed_in(self, entrant: EntrantKey, sum: Standing?) -> Bool {
  is_sum_of(sum, @tallies_of(entrant))
    and (sum is not some(found) or @has_tally_on(entrant, found.last_day))
}

// Each standing that added up in `was` still does.
pub spec fn Rankings.keeps_sums(self, was: Rankings) -> Bool {
  every entrant: EntrantKey {
    if was.adds_up(entrant) { @adds_up(entrant) }
  }
}

pub fn Rankings.add_score(edit self, share: Share, scoring: Scoring, score: Earned) {
  claim takes_in((old @tallies).row(share.key()), @tallies.row(share.key()), scoring, score)
  claim @tallies.differs_only_at(old @tallies, share.key())
  claim @keeps_sums(old self)

  @set_tally(share, tally.add_score(@tallies.get(share.key()), scoring, score))
}

// Replaces the share's tally with that of `scores`, which are all that count toward it.
pub fn Rankings.recount(edit self, share: Share, scoring: Scoring, scores: [Earned]) {
  claim is_tally_of(@tallies.row(share.key()), scoring, scores)
  claim @tallies.differs_only_at(old @tallies, share.key())
  claim @keeps_sums(old self)

  @set_tally(share, tally.tally_of(scoring, scores))
}

fn Rankings.set_tally(edit self, share: Share, take new: Tally?) {
  claim identical(@tallies.row(share.key()), old new)
  claim @tallies.differs_only_at(old @tallies, share.key())
  claim @keeps_sums(old self)

  spec was = self
  spec now = new
  entrant = share.ranking.key(share.entrant)
  previous = @tallies.get(share.key())
  var replaced = standing.replace_tally(@standings.get(entrant), previous, new)
  has_left_last_day =
    previous?.last_day == replaced?.last_day and new?.last_day != replaced?.last_day
  match take new {
    some(changed) => @tallies.put(share.key(), changed)
    none => @tallies.remove(share.key())
  }

  prove if was.adds_up(entrant) { is_sum_of(replaced, @tallies_of(entrant)) } by {
    sum_follows_tally(was, self, share.key(), replaced)
  }

  if has_left_last_day and replaced is some(sum) { replaced = @with_true_last_day(entrant, sum) }
  prove if was.adds_up(entrant) { @is_summed_in(entrant, replaced) }
  match replaced {
    some(changed) => @standings.put(entrant, changed)
    none => @standings.remove(entrant)
  }

  prove entrant_of(share.key()) == entrant
  prove identical(@standings.row(entrant), replaced)
  prove identical(@tallies.row(share.key()), now)
  prove every key: ShareKey {
    key == share.key() or identical(@tallies.row(key), was.tallies.row(key))
  }

  prove every other: EntrantKey {
    if was.adds_up(other) { @adds_up(other) }
  } by {
    if other != entrant { sum_stays(was, self, other) }
  }
}

// A disqualification may take the only score of a standing's last day, and then the entrant's
// tallies are added up afresh. In a large team, the search soon ends at someone else who played.
fn Rankings.with_true_last_day(self, entrant: EntrantKey, sum: Standing) -> Standing? {
  claim if is_sum_of(sum, @tallies_of(entrant)) { @is_summed_in(entrant, result) }

  var afresh: Standing? = none
  spec var done: [ShareKey] = []
  for row in @tallies.all().under(entrant) {
    invariant has_no_repeats(done)
    invariant every key: ShareKey {
      done.has(key) == (@tally_in(entrant, key) is not none and not _rest.rows_left().has(key))
    }

    invariant is_sum_of(afresh, done.filter_map(key => @tally_in(entrant, key)))
    invariant afresh is not some(found) or @has_tally_on(entrant, found.last_day)

    own = row.value()
    prove identical(@tally_in(entrant, row.key()), some(own))
    if own.last_day == sum.last_day { return sum }
    spec others = AnyList { items: done.filter_map(key => @tally_in(entrant, key)) }
    prove is_sum_of(afresh, with_tally(others.items, none))
    spec added = own
    afresh = standing.replace_tally(afresh, none, own)
    prove is_sum_of(afresh, with_tally(others.items, added))
    spec done = done + [row.key()]
  }

  proof {
    same_picks(done, key => @tally_in(entrant, key), @share_keys(), key => @tally_in(entrant, key))
    standing.order_is_ignored(
      afresh,
      done.filter_map(key => @tally_in(entrant, key)),
      @tallies_of(entrant),
    )
  }

  afresh
}

// Removes up to `limit` of the board's tallies, and as many standings.
pub fn Rankings.forget_some(edit self, board: Str, limit: Int) {
  claim every key: ShareKey {
    key.0 == board or identical(@tallies.row(key), (old @tallies).row(key))
  }

  claim every entrant: EntrantKey {
    if entrant.0 != board and (old self).adds_up(entrant) { @adds_up(entrant) }
  } by {
    sum_stays(old self, self, entrant)
  }

  _ = @tallies.remove_range(:under(board), limit)
  _ = @standings.remove_range(:under(board), limit)
}

pub fn Rankings.has_rows_of(self, board: Str) -> Bool {
  claim every key: ShareKey {
    if key.0 == board and not result { @tallies.row(key) is none }
  }

  claim every entrant: EntrantKey {
    if entrant.0 == board and not result { @adds_up(entrant) }
  }

  @tallies.count_under(board) > 0 or @standings.count_under(board) > 0
}

pub data Entry { rank: Int, name: Text, points: Int }

pub fn Rankings.size(self, ranking: RankingId) -> Int {
  @standings.count_under((ranking.board, ranking.start))
}

spec fn Rankings.standings_in(self, ranking: RankingId) -> [Standing] {
  @standings.all().under((ranking.board, ranking.start)).values()
}

spec fn Rankings.count_ahead(self, ranking: RankingId, points: Int) -> Int {
  @standings_in(ranking).count(standing => standing.all.points > points)
}

// Whoever has the most points ranks first, and the next rank skips by the size of a tie.
pub proof fn ranks_skip_ties(rankings: Rankings, ranking: RankingId, higher: Int, lower: Int) {
  spec all = rankings.standings_in(ranking)
  claim if all.all(standing => standing.all.points <= higher) {
    rankings.count_ahead(ranking, higher) == 0
  }

  claim if lower < higher and all.all(standing => not (lower < standing.all.points < higher)) {
    rankings.count_ahead(ranking, lower)
      == rankings.count_ahead(ranking, higher)
        + all.count(standing => standing.all.points == higher)
  }
}

// The store tells a proof nothing about the count of an index's range. So the two functions that
// take such counts have tested claims, and the proofs of ranks have this as a condition.
spec fn Rankings.has_right_counts(self) -> Bool {
  opaque
  (every ranking: RankingId, points: Int {
    if @rank(ranking, points) returns rank { rank == 1 + @count_ahead(ranking, points) }
  })
    and every ranking: RankingId, day: Date, points: Int {
      if @played_ahead(ranking, day, points) returns counts {
        @are_played_ahead(counts, ranking, day, points)
      }
    }
}

// The rank of whoever has these points.
fn Rankings.rank(self, ranking: RankingId, points: Int) -> Int {
  tested claim result == 1 + @count_ahead(ranking, points)

  RankingId { board, start } = ranking
  1
    + @standings
      .all_by(it => it.place)
      .under((board, start))
      .before((board, start, -points))
      .count()
}

spec fn Rankings.is_ranked_right(self, ranking: RankingId, entry: Entry) -> Bool {
  if @has_right_counts() { entry.rank == 1 + @count_ahead(ranking, entry.points) } else { true }
}

fn Rankings.entry(self, ranking: RankingId, name: Str, standing: Standing) -> Entry {
  claim result.name == name and result.points == standing.all.points
  claim @is_ranked_right(ranking, result)

  Entry { rank: @rank(ranking, standing.all.points), name, points: standing.all.points }
}

pub fn Rankings.find(self, ranking: RankingId, name: Str) -> Entry? {
  claim result?.points == @standings.row(ranking.key(name))?.all.points
  claim if result is some(entry) { entry.name == name and @is_ranked_right(ranking, entry) }

  @entry(ranking, name, try @standings.get(ranking.key(name)))
}

pub fn Rankings.leaders(self, ranking: RankingId, cursor: Str, limit: Int) -> store.Page<Entry> {
  claim every entry in result.items { @is_ranked_right(ranking, entry) }

  in_order = @standings.all_by(it => it.place).under((ranking.board, ranking.start))
  page = in_order.page(cursor, limit, ((_, _, name), standing) => (name, standing))
  store.Page {
    items: page.items.map(((name, standing)) => @entry(ranking, name, standing)),
    next: page.next,
  }
}

// The entrant, with up to `radius` others on each side. It's empty if they aren't ranked.
pub fn Rankings.around(self, ranking: RankingId, name: Str, radius: Int) -> List<Entry> {
  claim every entry in result { @is_ranked_right(ranking, entry) }

  own = @standings.get(ranking.key(name)) else return []
  RankingId { board, start } = ranking
  place = (board, start, -own.all.points, name)
  above = @standings
    .all_by(it => it.place)
    .under((board, start))
    .before(place)
    .reversed()
    .limit(radius)
    .to_list()
  rest =
    @standings.all_by(it => it.place).under((board, start)).from(place).limit(1 + radius).to_list()
  (above.reversed() + rest).map((((_, _, other), standing)) => @entry(ranking, other, standing))
}

// The entrant's place among the scores from before `today`.
//
// No snapshot is taken at midnight, since a late score or a disqualification would put it out of
// date. Whoever hasn't played today still has yesterday's points, so yesterday's rank is today's,
// with those who have played taken out and put back at their earlier points.
pub fn Rankings.find_yesterday(self, ranking: RankingId, name: Str, today: Date) -> Entry? {
  claim if @is_today(ranking, today) and @adds_up(ranking.key(name)) {
    result?.points == points_before(@standings.row(ranking.key(name)), today)
  }

  claim if @is_today(ranking, today) and @has_right_counts() and result is some(entry) {
    entry.rank
      == 1 + @standings_in(ranking).count(standing => was_ahead(standing, today, entry.points))
  }

  day = max(today, @last_day(ranking))  // in case the clock has been set back past midnight
  prove if @is_today(ranking, today) { day == today }
  own = try @standings.get(ranking.key(name))
  prove if @adds_up(ranking.key(name)) { own.all.players > 0 and own.earlier.players >= 0 } by {
    standing.has_players(own, @tallies_of(ranking.key(name)))
  }

  Sum { players, points } = own.before(day)
  if players == 0 { return none }

  (ahead_now, ahead_then) = @played_ahead(ranking, day, points)
  prove if @has_right_counts() {
    @are_played_ahead((ahead_now, ahead_then), ranking, day, points)
  }

  proof put_back(@standings_in(ranking), day, points)

  Entry { rank: @rank(ranking, points) - ahead_now + ahead_then, name, points }
}

// The ranking began before `today`, and no standing is from after it.
spec fn Rankings.is_today(self, ranking: RankingId, today: Date) -> Bool {
  ranking.start < today and every key: EntrantKey {
    if @standings.row(key) is some(standing) { standing.last_day <= today }
  }
}

spec fn was_ahead(standing: Standing, day: Date, points: Int) -> Bool {
  points_before(standing, day) is some(own) and own > points
}

spec fn is_ahead_now(standing: Standing, day: Date, points: Int) -> Bool {
  standing.last_day == day and standing.all.points > points
}

spec fn is_ahead_then(standing: Standing, day: Date, points: Int) -> Bool {
  standing.last_day == day and standing.earlier.players > 0 and standing.earlier.points > points
}

spec fn Rankings.are_played_ahead(
  self,
  counts: (Int, Int),
  ranking: RankingId,
  day: Date,
  points: Int,
) -> Bool {
  all = @standings_in(ranking)
  day <= ranking.start
    or (counts.0 == all.count(standing => is_ahead_now(standing, day, points))
      and counts.1 == all.count(standing => is_ahead_then(standing, day, points)))
}

// Of those who last played on `day`, how many have more than `points`, and how many had before it.
fn Rankings.played_ahead(self, ranking: RankingId, day: Date, points: Int) -> (Int, Int) {
  tested claim @are_played_ahead(result, ranking, day, points)

  RankingId { board, start } = ranking
  played = (board, start, day)
  bar = (board, start, day, -points)
  ahead_now = @standings.all_by(it => it.with_last_day).under(played).before(bar).count()
  ahead_then = @standings.all_by(it => it.without_last_day).under(played).before(bar).count()
  (ahead_now, ahead_then)
}

fn Rankings.last_day(self, ranking: RankingId) -> Date {
  by_day = @standings.all_by(it => it.with_last_day).under((ranking.board, ranking.start))
  by_day.reversed().first().map(row => row.value().last_day) else ranking.start
}
