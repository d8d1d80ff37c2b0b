// What game servers have reported. It's only ever added to.
import time { Date }
import server/store
import ./names { Name }
import ./tally { Points }

// `scores` has one for each player, in the order of their names.
pub data Match { mode: Name, ended_at: Moment, scores: List<Score> }

pub data Score { player: Name, points: Points }

pub fn Match.day(self) -> Date { time.date(@ended_at) }

// A match's place in the order of time.
pub data Position { ended_at: Moment, id: Text }
pub Position is Ordered

pub fn Match.position(self, id: Str) -> Position { Position { ended_at: @ended_at, id } }

pub data MatchIndexes { by_mode: store.Index<(Text, Moment, Text)> }

pub MatchIndexes is store.Indexes<Text, Match> {
  fn add_keys(edit self, id: Text, played: Match) {
    @by_mode.add((played.mode, played.ended_at, id))
  }
}
