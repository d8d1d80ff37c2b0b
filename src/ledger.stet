// What game servers and moderators have reported. It's only ever added to.
import time { Date }
import server/store
import ./board { Entrants }
import ./moments { has_date }
import ./names { Name }
import ./rosters { Rosters }
import ./tally { Points }

// `scores` has one for each player, in the order of their names.
pub data Match { mode: Name, ended_at: Moment, posted_at: Moment, scores: List<Score> }
  where ended_at <= posted_at

// `team` is the player's when the match ended. It's fixed as the match is posted, and boards look
// nowhere else, so that a later move can't reach it.
pub data Score { player: Name, points: Points, team: Name? }

// Whom the score counts for on a board of players or of teams.
pub fn Score.entrant(self, ranks: Entrants) -> Name? {
  match ranks {
    :players => @player
    :teams => @team
  }
}

pub spec fn Match.is_well_formed(self) -> Bool {
  has_date(@ended_at) and @scores.size > 0 and @scores.all_distinct(score => score.player)
}

// Each score has the team that its player was in when the match ended. One that ended as it was
// posted came after every move in `rosters`, even if the clock has since been set back.
pub spec fn Match.credits_teams_in(self, rosters: Rosters) -> Bool {
  every score in @scores {
    if @ended_at == @posted_at {
      rosters.is_in(score.player, score.team)
    } else {
      rosters.was_in(score.player, score.team, @ended_at)
    }
  }
}

pub fn Match.day(self) -> Date { time.date(@ended_at) }

pub fn Match.score_of(self, player: Str) -> Score? {
  @scores.first_where(score => score.player == player)
}

// A match's place in the order of time.
pub data Position { ended_at: Moment, id: Text }
pub Position is Ordered

pub fn Match.position(self, id: Str) -> Position { Position { ended_at: @ended_at, id } }

pub data MatchIndexes {
  by_mode: store.Index<(Text, Moment, Text)>,
  by_player: store.Index<(Text, Moment)>,
}

pub MatchIndexes is store.Indexes<Text, Match> {
  fn add_keys(edit self, id: Text, played: Match) {
    @by_mode.add((played.mode, played.ended_at, id))
    for score in played.scores { @by_player.add((score.player, played.ended_at)) }
  }
}

pub type Matches = store.Table<Text, Match, store.InMemory, MatchIndexes>

// Each score from before `now` that has its player's team by the first rosters has it by the
// second.
pub spec fn keeps_teams_of(matches: Matches, before: Rosters, after: Rosters, now: Moment) -> Bool {
  every id: Text {
    if matches.row(id) is some(played) and has_date(played.ended_at) and played.ended_at < now {
      every score in played.scores {
        if before.was_in(score.player, score.team, played.ended_at) {
          after.was_in(score.player, score.team, played.ended_at)
        }
      }
    }
  }
}

// A match's id and a player's name.
pub type ScoreId = (Text, Text)

// A score's id, and how many times it had been disqualified before.
pub type DisqualificationId = (Text, Text, Int)

// `sequence` counts them all from 1, in the order that they were accepted. Its default is only for
// reading what older builds saved.
pub data Disqualification { reason: Text, by: Text, at: Moment, sequence: Int = from_older_build }
pub Disqualification is store.Row { sequence as "number" }

// Those were accepted before all others, and among themselves they go by `at`.
const from_older_build = 0

pub data DisqualificationIndexes { order: store.Index<(Int, Moment)> }

pub DisqualificationIndexes is store.Indexes<DisqualificationId, Disqualification> {
  fn add_keys(edit self, _id: DisqualificationId, ruling: Disqualification) {
    @order.add((ruling.sequence, ruling.at))
  }
}

pub type Disqualifications =
  store.Table<DisqualificationId, Disqualification, store.InMemory, DisqualificationIndexes>

// An end that's none is open. One that an older build saved may have no date.
pub data Ban { player: Name, from: Moment?, until: Moment?, reason: Text, by: Text, at: Moment }

// Whether it covers its player's score in a match that ended then.
pub fn Ban.covers(self, ended_at: Moment) -> Bool {
  (@from is not some(from) or from <= ended_at) and (@until is not some(until) or ended_at < until)
}

pub fn Ban.has_fit_ends(self) -> Bool {
  (@from is not some(from) or has_date(from)) and (@until is not some(until) or has_date(until))
}

pub fn any_covers(bans: [(Text, Ban)], ended_at: Moment) -> Bool {
  bans.any(row => row.1.covers(ended_at))
}

pub data BanIndexes { player: store.Index<Text> }

pub BanIndexes is store.Indexes<Text, Ban> {
  fn add_keys(edit self, _id: Text, ban: Ban) { @player.add(ban.player) }
}

// A ban's id comes from `tx.new_id()`, so they're in the order that they were made.
pub type Bans = store.Table<Text, Ban, store.InMemory, BanIndexes>

// It has its ruling's key, in a table of its own, so that the ruling is never rewritten.
pub data Overturning { reason: Text, by: Text, at: Moment }

pub type Reinstatements = store.Table<DisqualificationId, Overturning>
pub type Lifts = store.Table<Text, Overturning>
