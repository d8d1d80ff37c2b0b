// Which team each player has been in, and when.
import server/store
import ./names { Name }

// A move to no team is a player leaving theirs.
pub data Move { team: Name?, at: Moment }

// A player's moves are numbered from 0. They aren't keyed by time, since two may be made in one
// millisecond, and the clock may be set back.
pub type Rosters { pub readonly moves: store.Table<(Text, Int), Move> = store.Table() }
pub Rosters is store.Tables

pub fn Rosters.new() -> Rosters { Rosters {} }

pub fn Rosters.team_now(self, player: Str) -> Name? {
  latest = try @moves.all().under(player).reversed().first()
  latest.value().team
}

// The team of the player's last move that was made by `moment`.
pub fn Rosters.team_at(self, player: Str, moment: Moment) -> Name? {
  for row in @moves.all().under(player).reversed() {
    if row.value().at <= moment { return row.value().team }
  }

  none
}

pub fn Rosters.move_player(edit self, player: Str, team: Name?, now: Moment) {
  if @team_now(player) == team { return }
  @moves.insert((player, @moves.count_under(player)), Move { team, at: now })
}
