// How the ledger's scores reach the boards.
//
// A board counts each match once: as it's posted, or else when the board works through its backlog.
// A disqualification doesn't subtract anything. It counts the player's other scores afresh, so that
// no trace of the score can be left.
part proofs/counting

import ./board { Definition }
import ./ledger {
  Disqualification, DisqualificationId, Match, Matches, Overturning, Position, Score,
}
import ./lookups
import ./names { Name }
import ./owed { Ledger, all_listed, earned_in, one_more_match, same_scores }
import ./picking { has_no_repeats, picks_by_key }
import ./rankings { RankingId, Share, ShareKey }
import ./state { Backlog, Board, Stage, State }
import ./tally { Earned, Tally, is_tally_of, takes_in }

// About how many scores a board counts or forgets in one change, while other writers wait.
pub const batch_size = 500

pub fn record_match(edit state: State, id: Str, played: Match) {
  claim if (old state).has_right_sums() { state.has_right_sums() }
  claim if (old state).has_right_tallies() and played.is_well_formed() { state.has_right_tallies() }

  spec was = state
  state.matches.insert(id, played)
  boards = state.boards.all_with_key(it => it.mode, played.mode).to_list()
  prove lists_boards(boards, state, played.mode)
  for at, (name, board) in boards {
    invariant state.rankings.keeps_sums(old state.rankings)
    invariant if played.is_well_formed() { has_reached(boards[..at], was, state, id) }

    prove not boards[..at].any(row => row.0 == name)
    if not board.has_yet_to_count(played.position(id)) {
      count_match(edit state, name, board, id, played)
    }
  }

  proof {
    if was.has_right_tallies() and played.is_well_formed() {
      posted(was, state, boards, id, played)
    }
  }
}

// Where the score goes on this board. It's none if the match is out of season, or if the board is
// for teams and the player had none.
fn share_of(name: Str, definition: Definition, played: Match, score: Score) -> Share? {
  claim if result is some(share) { share.ranking.board == name and share.player == score.player }
  claim if result is some(share) { is_place_on(definition, share) }
  claim if played.is_well_formed() and played.mode == definition.mode and played.scores.has(score) {
    every key: ShareKey {
      if key.0 == name and key.3 == score.player {
        earned_in(played, definition, key)
          == if result is some(share) and share.key() == key {
            some(Earned { points: score.points, day: played.day() })
          } else {
            none
          }
      }
    }
  }

  start = try definition.period.start_for(played.day())
  entrant = try score.entrant(definition.ranks)
  Share { ranking: RankingId { board: name, start }, entrant, player: score.player }
}

fn count_match(edit state: State, name: Str, board: Board, id: Str, played: Match) {
  claim state.rankings.keeps_sums(old state.rankings)
  claim touches_only(name, old state, state)
  claim if played.is_well_formed() and played.mode == board.definition.mode {
    every share: ShareKey {
      has_counted(old state, state, name, board.definition, id, played, share)
    }
  }

  for at, score in played.scores {
    invariant state.rankings.keeps_sums(old state.rankings)
    invariant touches_only(name, old state, state)
    invariant if played.is_well_formed() and played.mode == board.definition.mode {
      has_counted_some(played.scores[..at], old state, state, name, board.definition, id, played)
    }

    prove if played.is_well_formed() {
      not played.scores[..at].any(done => done.player == score.player)
    }

    prove played.scores.has(score)
    share = share_of(name, board.definition, played, score) else continue
    if state.is_disqualified(id, score.player) { continue }
    earned = Earned { points: score.points, day: played.day() }
    state.rankings.add_score(share, board.definition.scoring, earned)
  }
}

// Returns the new ruling's id.
pub fn disqualify(
  edit state: State,
  id: Str,
  player: Str,
  ruling: Disqualification,
) -> DisqualificationId {
  claim if (old state).has_right_sums() { state.has_right_sums() }
  claim if (old state).has_right_tallies() and lookups.are_right(state.matches) {
    state.has_right_tallies()
  }

  key: DisqualificationId = (id, player, state.disqualifications.count_under((id, player)))
  state.disqualifications.insert(key, ruling)
  recount_score(edit state, id, player)
  key
}

pub fn reinstate(edit state: State, key: DisqualificationId, overturning: Overturning) {
  claim if (old state).has_right_sums() { state.has_right_sums() }
  claim if (old state).has_right_tallies() and lookups.are_right(state.matches) {
    state.has_right_tallies()
  }

  state.reinstatements.insert(key, overturning)
  recount_score(edit state, key.0, key.1)
}

// Counts afresh each tally that the player's score in that match goes toward.
fn recount_score(edit state: State, id: Str, player: Str) {
  spec was = state
  played = state.matches.get(id) else panic("a ruling is about a match that was posted")
  score = played.score_of(player) else panic("a ruling is about one of its players")
  affected = shares_of(state, played, score)
  spans = affected.map(((board, share)) => board.definition.period.span_from(share.ranking.start))
  from = spans.map(span => span.0).min() else return
  through = spans.map(span => span.1).max() else return

  // A cheat may have a great many scores, so they're read once for all of the boards.
  history = valid_scores(state, score.player, played.mode, from, through)
  for at, (board, share) in affected {
    invariant if was.has_right_tallies() and lookups.are_right(state.matches) {
      every key: ShareKey { state.has_right_tally(key) or has_share(affected[at..], key) }
    }

    remaining = scores_in(history, board, share)
    state.rankings.recount(share, board.definition.scoring, remaining)
    prove if was.has_right_tallies() and lookups.are_right(state.matches) {
      state.has_right_tally(share.key())
    } by {
      prove is_share_of(state, played, score, board, share)
      prove spans[at] == board.definition.period.span_from(share.ranking.start)
      prove from <= spans[at].0 and spans[at].1 <= through
      recounted(
        state.ledger(),
        board,
        share,
        history,
        from,
        through,
        state.rankings.tallies.row(share.key()),
      )
    }
  }
}

// Each board that the score reaches, and where it goes on that board.
fn shares_of(state: State, played: Match, score: Score) -> List<(Board, Share)> {
  claim every (board, share) in result { is_share_of(state, played, score, board, share) }
  claim if played.is_well_formed() and played.scores.has(score) {
    every key: ShareKey {
      if reaches(state, played, score, key) { has_share(result, key) }
    }
  }

  boards = state.boards.all_with_key(it => it.mode, played.mode).to_list()
  prove lists_boards(boards, state, played.mode)
  var shares = List<(Board, Share)>()
  for at, (name, board) in boards {
    invariant if played.is_well_formed() and played.scores.has(score) {
      every key: ShareKey {
        if boards[..at].any(row => row.0 == key.0) and reaches(state, played, score, key) {
          has_share(shares, key)
        }
      }
    }

    if share_of(name, board.definition, played, score) is some(share) {
      shares.push((board, share))
    }
  }

  shares
}

pub data PastScore { position: Position, team: Name?, earned: Earned }

// The player's scores in that mode and span of time, without those that are disqualified.
fn valid_scores(
  state: State,
  player: Str,
  mode: Str,
  from: Moment,
  through: Moment,
) -> List<PastScore> {
  claim if lookups.are_right(state.matches) {
    is_history(result, state.ledger(), player, mode, from, through)
  }

  ids = lookups.with_player(state.matches, player, from, through)
  prove if lookups.are_right(state.matches) {
    lookups.has_all_with_player(ids, state.matches.entries(), player, from, through)
  }

  prove every id: Text {
    if lookups.are_right(state.matches)
        and past_score(state.ledger(), player, mode, id) is some(past)
        and from <= past.position.ended_at <= through {
      ids.has(id)
    }
  }

  var scores = List<PastScore>()
  for at, id in ids {
    invariant every past in scores {
      ids[..at].has(past.position.id)
        and past_score(state.ledger(), player, mode, past.position.id) == some(past)
    }

    invariant if has_no_repeats(ids) { scores.all_distinct(past => past.position.id) }
    invariant every done in ids[..at] {
      past_score(state.ledger(), player, mode, done) is none
        or scores.any(past => past.position.id == done)
    }

    played = state.matches.get(id) else panic("the index has just found it")
    if played.mode != mode or state.is_disqualified(id, player) { continue }
    score = played.score_of(player) else panic("the index has the match under this player")
    earned = Earned { points: score.points, day: played.day() }
    scores.push(PastScore { position: played.position(id), team: score.team, earned })
  }

  scores
}

// Those of a player's past scores that count toward this share.
fn scores_in(history: [PastScore], board: Board, share: Share) -> List<Earned> {
  claim result == history.filter_map(past => past.in_share(board, share))

  (from, through) = board.definition.period.span_from(share.ranking.start)
  history.filter_map(past => {
    is_in_share = from <= past.position.ended_at <= through
      and (board.definition.ranks is :players
        or (past.team is some(team) and team == share.entrant))
    if is_in_share and not board.has_yet_to_count(past.position) { past.earned } else { none }
  })
}

// The scores that make up the player's points in one ranking of a board of players.
pub fn scores_behind(
  state: State,
  definition: Definition,
  ranking: RankingId,
  player: Str,
) -> List<PastScore> {
  (from, through) = definition.period.span_from(ranking.start)
  var scores = valid_scores(state, player, definition.mode, from, through)
  if definition.scoring.limit() is some(limit) {
    scores.sort_by(past => (-past.earned.points, past.position.ended_at, past.position.id[..]))
    scores.truncate(limit)
  }

  scores
}

// Adds a board, whose backlog is the matches that it has missed.
pub fn add_board(edit state: State, name: Str, definition: Definition, now: Moment) {
  claim if (old state).has_right_sums() { state.has_right_sums() }
  claim if (old state).has_right_tallies() and lookups.are_right(state.matches) {
    state.has_right_tallies()
  }

  spec was = state
  (from, through) = definition.period.span()
  missed = lookups.last_in_mode(state.matches, definition.mode, from, through)
  prove if lookups.are_right(state.matches) {
    lookups.has_none_after(missed, state.matches.entries(), definition.mode, from, through)
  }

  stage: Stage = match missed {
    some(last) => :counting(Backlog { next: Position { ended_at: from, id: "" }, last })
    none => :ready
  }

  state.boards.insert(name, Board { definition, stage, upkeep_at: now })
  proof {
    if was.has_right_tallies() and lookups.are_right(state.matches) { added(was, state, name) }
  }
}

// Does one batch of the board's background work, if it has any.
pub fn do_upkeep(edit state: State, name: Str, budget: Int) {
  require budget > 0
  claim if (old state).has_right_sums() { state.has_right_sums() }
  claim if (old state).has_right_tallies() and lookups.are_right(state.matches) {
    state.has_right_tallies()
  }

  spec was = state
  var board = state.boards.get(name) else panic("the board is there")
  match board.stage {
    :ready => return
    :counting(backlog) => board.stage = count_backlog(edit state, name, board, backlog, budget)
    :removing => {
      state.rankings.forget_some(name, budget)
      if not state.rankings.has_rows_of(name) { return state.boards.remove(name) }
    }
  }

  board.upkeep_at += 1ms  // The scheduler only runs a step again if its time has changed.
  state.boards.put(name, board)
  proof {
    if was.has_right_tallies() and lookups.are_right(state.matches) { upkept(was, state, name) }
  }
}

// Counts whole matches from the backlog, until that's empty or `budget` scores are counted.
fn count_backlog(
  edit state: State,
  name: Str,
  board: Board,
  backlog: Backlog,
  budget: Int,
) -> Stage {
  require budget > 0
  claim result is not :removing
  claim state.rankings.keeps_sums(old state.rankings)
  claim touches_only(name, old state, state)
  claim if state.ledger().is_well_formed()
      and lookups.are_right(state.matches)
      and is_up_to(old state, name, board, :counting(backlog)) {
    is_up_to(state, name, board, result)
  }

  Backlog { next, last } = backlog
  mode = board.definition.mode

  // Every match has a score, so this is more than the budget can cover.
  waiting = lookups.first_in_mode(state.matches, mode, next, last, budget + 1)
  spec was_right = state.ledger().is_well_formed()
    and lookups.are_right(state.matches)
    and is_up_to(state, name, board, :counting(backlog))

  prove if was_right {
    is_up_to(state, name, board, stage_after(state.matches, waiting, last, 0))
  } by {
    skips_to_first(state, name, board, backlog, waiting, budget + 1)
  }

  var counted = 0
  for at, id in waiting {
    invariant if was_right {
      counted >= at and is_up_to(state, name, board, stage_after(state.matches, waiting, last, at))
    }

    played = state.matches.get(id) else panic("the index has just found it")
    if counted >= budget {
      return :counting(Backlog { next: played.position(id), last })
    }

    spec before = state
    count_match(edit state, name, board, id, played)
    counted += played.scores.size
    prove if was_right {
      is_up_to(state, name, board, stage_after(state.matches, waiting, last, at + 1))
    } by {
      counts_next(before, state, name, board, backlog, waiting, budget + 1, at, played)
    }
  }

  :ready
}
