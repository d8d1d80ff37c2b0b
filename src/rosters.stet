// Which team each player has been in, and when.
import server/store
import ./names { Name }

// A move to no team is a player leaving theirs.
pub data Move { team: Name?, at: Moment }

// A player's moves are numbered from 0. They aren't keyed by time, since two may be made in one
// millisecond, and the clock may be set back.
pub type Rosters { pub readonly moves: store.Table<(Text, Int), Move> = store.Table() }
pub Rosters is store.Tables

pub fn Rosters.new() -> Rosters { Rosters {} }

spec fn Rosters.is_made_by(self, player: Text, number: Int, moment: Moment) -> Bool {
  @moves.row((player, number)) is some(move) and move.at <= moment
}

spec fn Rosters.is_last_by(self, player: Text, number: Int, moment: Moment) -> Bool {
  @is_made_by(player, number, moment) and every later: Int {
    if later > number { not @is_made_by(player, later, moment) }
  }
}

// At `moment`, the player was in the team of the last move that they had made by then, and in none
// if they had made no move.
pub spec fn Rosters.was_in(self, player: Text, team: Name?, moment: Moment) -> Bool {
  (team is none or any number: Int { @is_made_by(player, number, moment) }) and every number: Int {
    if @is_last_by(player, number, moment) and @moves.row((player, number)) is some(move) {
      team == move.team
    }
  }
}

spec fn Rosters.is_last(self, player: Text, number: Int) -> Bool {
  @moves.row((player, number)) is not none and every later: Int {
    if later > number { @moves.row((player, later)) is none }
  }
}

// The player is now in the team of their last move, however that's dated.
pub spec fn Rosters.is_in(self, player: Text, team: Name?) -> Bool {
  (team is none or any number: Int { @is_last(player, number) }) and every number: Int {
    if @is_last(player, number) and @moves.row((player, number)) is some(move) { team == move.team }
  }
}

// The player's last move, if they have one, is dated no later than `moment`.
pub spec fn Rosters.is_settled_by(self, player: Text, moment: Moment) -> Bool {
  every number: Int {
    if @is_last(player, number) { @is_made_by(player, number, moment) }
  }
}

// A new move's number is higher than any that the player has, so it counts as their last.
pub spec fn Rosters.is_numbered(self) -> Bool {
  every player: Text, number: Int {
    if @moves.row((player, number)) is not none { number < @moves.count_in(:under(player)) }
  }
}

pub fn Rosters.last_move(self, player: Str) -> Move? {
  claim match result {
    some(move) => any number: Int {
      @is_last(player, number) and @moves.row((player, number)) == some(move)
    }
    none => every number: Int { @moves.row((player, number)) is none }
  }

  latest = try @moves.all().under(player).reversed().first()
  spec key = latest.key()
  prove key.0 == player
  prove @moves.row((player, key.1)) == some(latest.value())
  prove every later: Int {
    if later > key.1 { @moves.row((player, later)) is none }
  }

  prove @is_last(player, key.1)
  latest.value()
}

pub fn Rosters.team_now(self, player: Str) -> Name? {
  claim @is_in(player, result)

  (try @last_move(player)).team
}

// The team of the player's last move that was made by `moment`.
pub fn Rosters.team_at(self, player: Str, moment: Moment) -> Name? {
  claim @was_in(player, result, moment)

  for row in @moves.all().under(player).reversed() {
    invariant every number: Int {
      if @is_made_by(player, number, moment) { _rest.rows_left().has((player, number)) }
    }

    if row.value().at <= moment {
      spec key = row.key()
      prove key.0 == player
      prove every later: Int {
        if later > key.1 { not @is_made_by(player, later, moment) }
      }

      return row.value().team
    }
  }

  none
}

pub fn Rosters.move_player(edit self, player: Str, team: Name?, at: Moment) {
  claim if (old self).is_numbered() { @is_numbered() }

  // They're in the team from then on, and it changes nothing for anyone else, or about earlier
  // times.
  claim if (old self).is_numbered() {
    @is_in(player, team) and every moment: Moment {
      if moment >= at { @was_in(player, team, moment) }
    }
  }

  claim every anyone: Text, any_team: Name?, moment: Moment {
    if (anyone != player or moment < at) and (old self).was_in(anyone, any_team, moment) {
      @was_in(anyone, any_team, moment)
    }
  }

  // The same move again, at that time or later, changes nothing.
  claim if (old self).is_numbered() { @is_settled_by(player, at) }
  claim if (old self).is_in(player, team) and (old self).is_settled_by(player, at) {
    identical(self, old self)
  }

  // If the clock has been set back, the same move is made again, so that it counts from now.
  last = @last_move(player) else Move { team: none, at }
  if last.team == team and last.at <= at { return }
  @moves.insert((player, @moves.count_under(player)), Move { team, at })
}
