// What game servers have reported. It's only ever added to.
import time { Date }
import ./names { Name }
import ./tally { Points }

// `scores` has one for each player, in the order of their names.
pub data Match { mode: Name, ended_at: Moment, scores: List<Score> }

pub data Score { player: Name, points: Points }

pub fn Match.day(self) -> Date { time.date(@ended_at) }
