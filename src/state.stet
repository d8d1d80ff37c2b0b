// The stored data, and the rules that every change to it follows.
import error
import json { Json }
import server/saved_state { Tx }
import server/store
import ./board { Definition }
import ./ledger {
  Ban, BanIndexes, Disqualification, DisqualificationId, DisqualificationIndexes, Match,
  MatchIndexes, Overturning, Position, ScoreId, any_covers, keeps_teams_of,
}
import ./lifecycle { BoardIndexes }
import ./lookups
import ./owed { Ledger }
import ./rankings { EntrantKey, Rankings, ShareKey }
import ./roles { Role }
import ./rosters { Rosters }

pub type State {
  pub boards: store.Table<Text, Board, store.InMemory, BoardIndexes> = store.Table(),
  pub matches: store.Table<Text, Match, store.InMemory, MatchIndexes> = store.Table(),
  pub disqualifications: store.Table<DisqualificationId, Disqualification, store.InMemory, DisqualificationIndexes> =
    store.Table(),
  pub reinstatements: store.Table<DisqualificationId, Overturning> = store.Table(),
  pub bans: store.Table<Text, Ban, store.InMemory, BanIndexes> = store.Table(),
  pub lifts: store.Table<Text, Overturning> = store.Table(),
  pub rosters: Rosters = Rosters(),
  pub rankings: Rankings = Rankings(),
  pub friends: store.Table<(Text, Text), Friend> = store.Table(),
  pub keys: store.Table<Text, ApiKey, store.InMemory, KeyIndexes> = store.Table(),
  pub player_tokens: store.Table<Text, PlayerToken, store.InMemory, PlayerTokenIndexes> =
    store.Table(),
}

pub State is store.Tables {
  disqualifications as store.key_version(2, by: first_disqualification)
}

// Under the first version of the keys, a score could be disqualified only once.
fn first_disqualification(score: ScoreId) -> DisqualificationId? { (score.0, score.1, 0) }

pub spec fn State.ledger(self) -> Ledger {
  Ledger {
    matches: @matches,
    disqualifications: @disqualifications,
    reinstatements: @reinstatements,
    bans: @bans,
    lifts: @lifts,
  }
}

// Whether a disqualification of the player's score in that match stands.
pub fn State.is_disqualified(self, id: Str, player: Str) -> Bool {
  claim result == @ledger().is_disqualified(id, player)

  @disqualifications.all().under((id, player)).keys().any(key => not @reinstatements.has(key))
}

// The player's bans that haven't been lifted, each with its id.
pub fn State.bans_in_force(self, player: Str) -> List<(Text, Ban)> {
  claim every ended_at: Moment {
    any_covers(result, ended_at) == @ledger().is_banned(player, ended_at)
  }

  @bans.all_with_key(it => it.player, player).to_list().filter(((id, _)) => not @lifts.has(id))
}

// Whether any ruling in force covers the player's score in a match, which ended at `ended_at`.
pub fn State.is_ruled_out(self, id: Str, player: Str, ended_at: Moment) -> Bool {
  claim result == @ledger().rules_out(id, player, ended_at)

  @is_disqualified(id, player) or any_covers(@bans_in_force(player), ended_at)
}

// Each stored tally is the one that the ledger owes, and a board that's gone has left none behind.
pub spec fn State.has_right_tallies(self) -> Bool {
  @ledger().is_well_formed() and every share: ShareKey { @has_right_tally(share) }
}

pub spec fn State.has_right_tally(self, share: ShareKey) -> Bool {
  stored = @rankings.tallies.row(share)
  board = @boards.row(share.0) else return stored is none
  board.stage is :removing or @ledger().owes(board, share, stored)
}

// A board that's being removed is never read, and its rows go in any order.
pub spec fn State.has_right_sums(self) -> Bool {
  every entrant: EntrantKey { @is_removing(entrant.0) or @rankings.adds_up(entrant) }
}

pub spec fn State.is_removing(self, name: Text) -> Bool {
  @boards.row(name) is some(board) and board.stage is :removing
}

pub const database = saved_state.Database<State>.new()

// `batches` is how many batches of its backlog the board has counted.
pub data Board { definition: Definition, stage: Stage, batches: Int = 0 }
pub Board is store.Row { removed = ["upkeep_at"] }

pub type Stage = counting(Backlog) | ready | removing

// The matches that a new board has yet to count, from `next` through `last`.
pub data Backlog { next: Position, last: Position }

pub fn Board.has_yet_to_count(self, position: Position) -> Bool {
  // The proofs of tallies use this function too, so it mustn't let a ready board off any match.
  claim if @stage is :ready { not result }

  @stage is :counting(backlog) and backlog.next <= position <= backlog.last
}

// Its key is the caller's id of the player whose list it's in, and the friend's name.
pub data Friend {}

pub fn State.friends_of(self, player: Str) -> List<Text> {
  @friends.all().under(Role.player.caller_id(player)).keys().map(((_, friend)) => friend)
}

// The key of a game server or a moderator. A revoked one is kept, to show whose it was.
pub data ApiKey { label: Text, role: KeyRole, token_hash: Text, is_revoked: Bool = false }

pub table KeyRole | role: Role {
  game_server     | :game_server
  moderator       | :moderator
}

pub KeyRole is Json

pub data KeyIndexes { token_hash: store.Index<Text> }

pub KeyIndexes is store.Indexes<Text, ApiKey> {
  fn add_keys(edit self, _id: Text, key: ApiKey) {
    if not key.is_revoked { @token_hash.add_unique(key.token_hash) }
  }
}

// A player has one token at a time. `issued_by` is the id of a game server's key.
pub data PlayerToken { token_hash: Text, issued_by: Text }

pub data PlayerTokenIndexes { token_hash: store.Index<Text> }

pub PlayerTokenIndexes is store.Indexes<Text, PlayerToken> {
  fn add_keys(edit self, _player: Text, token: PlayerToken) {
    @token_hash.add_unique(token.token_hash)
  }
}

// Returns the caller's id and role, unless the token is unknown or no longer works.
pub fn State.token_holder(self, token_hash: Str) -> (Text, Role)? {
  if @keys.find(it => it.token_hash, token_hash) is some((id, key)) {
    return (key.role.role.caller_id(id), key.role.role)
  }

  // Whoever stole a game server's key may have made players' tokens with it, so those end with it.
  (player, token) = try @player_tokens.find(it => it.token_hash, token_hash)
  issuer = @keys.get(token.issued_by) else panic("keys are never removed")
  if issuer.is_revoked { none } else { (Role.player.caller_id(player), Role.player) }
}

pub State is saved_state.Stored {
  // A key may be revoked while a request that used it is waiting for its turn.
  fn check_caller(self, user: saved_state.AppUser, _now: Moment) {
    token_hash = user.key_hash else return
    if @token_holder(token_hash) is none { fail error.new(401, code: "key_revoked") }
  }

  fn rules(before: State, after: State, edit tx: Tx) {
    matches_stay = after.matches.all_old_rows(before.matches, _ => false)
    kept_matches = tx.keeps_rule("a match is never edited or removed", matches_stay)
    proved require kept_matches

    rulings_stay = after.disqualifications.all_old_rows(before.disqualifications, _ => false)
    kept_rulings = tx.keeps_rule("a disqualification is never edited or removed", rulings_stay)
    proved require kept_rulings

    bans_stay = after.bans.all_old_rows(before.bans, _ => false)
    kept_bans = tx.keeps_rule("a ban is never edited or removed", bans_stay)
    proved require kept_bans

    ends_fit = after.bans.all_new_values(before.bans, ban => ban, ban => ban.has_fit_ends())
    kept_ends = tx.keeps_rule("a new ban's ends are in the years 0 to 9999", ends_fit)
    proved require kept_ends

    overturnings_stay = after.reinstatements.all_old_rows(before.reinstatements, _ => false)
      and after.lifts.all_old_rows(before.lifts, _ => false)
    kept_overturnings =
      tx.keeps_rule("an overturning is never edited or removed", overturnings_stay)
    proved require kept_overturnings

    moves_stay = after.rosters.moves.all_old_rows(before.rosters.moves, _ => false)
    kept_moves = tx.keeps_rule("a player's past teams are never edited or removed", moves_stay)
    proved require kept_moves

    nobody_moved = after.rosters.moves.all_changes(before.rosters.moves, (_, _, _) => false)
    points_stay = after.rankings.tallies.all_changes(before.rankings.tallies, (_, _, _) => false)
      and after.rankings.standings.all_changes(before.rankings.standings, (_, _, _) => false)
    kept_points = tx.keeps_rule("a change of team moves no points", nobody_moved or points_stay)
    proved require kept_points

    guard_roles(before, after, edit tx)

    // These are only proved, since testing them would take another pass over the rows.
    if not tx.skips_proof {
      proved require credits_new_matches(before, after)
      proved require dates_new_moves(before, after, tx.now)
      proved require if before.rosters.is_numbered() { after.rosters.is_numbered() }
      proved require if before.rosters.is_numbered() and lookups.are_right(before.matches) {
        keeps_teams_of(before.matches, before.rosters, after.rosters, tx.now)
      }

      proved require if before.has_right_sums() { after.has_right_sums() }
      proved require if before.has_right_tallies() and lookups.are_right(before.matches) {
        after.has_right_tallies()
      }
    }
  }
}

spec fn credits_new_matches(before: State, after: State) -> Bool {
  every id: Text {
    if before.matches.row(id) is none and after.matches.row(id) is some(played) {
      played.credits_teams_in(before.rosters)
    }
  }
}

// No change of team is dated ahead of the clock, or backdated to before the player's latest.
spec fn dates_new_moves(before: State, after: State, now: Moment) -> Bool {
  every key: (Text, Int) {
    if before.rosters.moves.row(key) is none and after.rosters.moves.row(key) is some(move) {
      move.at == now or (move.at < now and before.rosters.is_settled_by(key.0, move.at))
    }
  }
}

fn guard_roles(before: State, after: State, edit tx: Tx) {
  // A new table won't compile until it's listed here. The rankings follow from the others.
  State {
    boards,
    matches,
    disqualifications,
    reinstatements,
    bans,
    lifts,
    rosters,
    rankings: _,
    friends,
    keys,
    player_tokens,
  } = after

  is_admin = tx.role == Role.admin.code
  is_game_server = tx.role == Role.game_server.code
  may_moderate = tx.role == Role.moderator.code or is_admin

  defined_by_admin = boards.all_changes(before.boards, (_, was, now) => {
    is_admin or live_definition(was) == live_definition(now)
  })

  tx.guard_rule("only an administrator defines or removes a board", defined_by_admin)

  posted_by_game = matches.all_changes(before.matches, (_, _, _) => is_game_server)
  tx.guard_rule("only a game server posts a match", posted_by_game)

  ruled_by_moderator =
    disqualifications.all_changes(before.disqualifications, (_, _, _) => may_moderate)
  tx.guard_rule("only a moderator or an administrator disqualifies a score", ruled_by_moderator)

  banned_by_moderator = bans.all_changes(before.bans, (_, _, _) => may_moderate)
  tx.guard_rule("only a moderator or an administrator bans a player", banned_by_moderator)

  overturned_by_moderator = reinstatements.all_changes(
    before.reinstatements,
    (_, _, _) => may_moderate,
  ) and lifts.all_changes(before.lifts, (_, _, _) => may_moderate)
  tx.guard_rule("only a moderator or an administrator overturns a ruling", overturned_by_moderator)

  moved_by_game = rosters.moves.all_changes(before.rosters.moves, (_, _, _) => is_game_server)
  tx.guard_rule("only a game server moves a player", moved_by_game)

  own_friends = friends.all_changes(before.friends, ((owner, _), _, _) => owner == tx.user_id)
  tx.guard_rule("only its owner changes a list of friends", own_friends)

  keyed_by_admin = keys.all_changes(before.keys, (_, _, _) => is_admin)
  tx.guard_rule("only an administrator issues or revokes a key", keyed_by_admin)

  signed_in_by_game = player_tokens.all_changes(before.player_tokens, (_, _, _) => is_game_server)
  tx.guard_rule("only a game server issues a player's token", signed_in_by_game)
}

fn live_definition(board: Board?) -> Definition? {
  found = try board
  if found.stage is :removing { none } else { found.definition }
}

// A new server starts out with what `rules` says that every change keeps.
pub proof fn new_state_is_valid() {
  claim State {}.rosters.is_numbered()
    and State {}.has_right_sums()
    and State {}.has_right_tallies()
}
