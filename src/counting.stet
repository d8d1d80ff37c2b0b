// How the ledger's scores reach the boards.
//
// A board counts each match once: as it's posted, or else when the board works through its backlog.
// A disqualification doesn't subtract anything. It counts the player's other scores afresh, so that
// no trace of the score can be left.
import ./board { Definition }
import ./ledger { Disqualification, Match, Position, Score }
import ./lookups
import ./names { Name }
import ./rankings { RankingId, Share }
import ./state { Backlog, Board, Stage, State }
import ./tally { Earned }

// About how many scores a board counts or forgets in one change, while other writers wait.
pub const batch_size = 500

pub fn record_match(edit state: State, id: Str, played: Match) {
  claim if (old state).has_right_sums() { state.has_right_sums() }

  state.matches.insert(id, played)
  for (name, board) in state.boards.all_with_key(it => it.mode, played.mode).to_list() {
    invariant state.rankings.keeps_sums(old state.rankings)

    if not board.has_yet_to_count(played.position(id)) {
      count_match(edit state, name, board, id, played)
    }
  }
}

// Where the score goes on this board. It's none if the match is out of season, or if the board is
// for teams and the player had none.
fn share_of(name: Str, definition: Definition, played: Match, score: Score) -> Share? {
  start = try definition.period.start_for(played.day())
  entrant = try score.entrant(definition.ranks)
  Share { ranking: RankingId { board: name, start }, entrant, player: score.player }
}

fn count_match(edit state: State, name: Str, board: Board, id: Str, played: Match) {
  claim state.rankings.keeps_sums(old state.rankings)

  for score in played.scores {
    invariant state.rankings.keeps_sums(old state.rankings)

    share = share_of(name, board.definition, played, score) else continue
    if state.disqualifications.has((id, score.player)) { continue }
    earned = Earned { points: score.points, day: played.day() }
    state.rankings.add_score(share, board.definition.scoring, earned)
  }
}

pub fn disqualify(
  edit state: State,
  id: Str,
  played: Match,
  score: Score,
  ruling: Disqualification,
) {
  claim if (old state).has_right_sums() { state.has_right_sums() }

  state.disqualifications.insert((id, score.player), ruling)

  boards = state.boards.all_with_key(it => it.mode, played.mode).to_list()
  affected = boards.filter_map(
    ((name, board)) => (board, try share_of(name, board.definition, played, score))
  )
  spans = affected.map(((board, share)) => board.definition.period.span_from(share.ranking.start))
  from = spans.map(span => span.0).min() else return
  through = spans.map(span => span.1).max() else return

  // A cheat may have a great many scores, so they're read once for all of the boards.
  history = valid_scores(state, score.player, played.mode, from, through)
  for at, (board, share) in affected {
    invariant state.rankings.keeps_sums(old state.rankings)

    var remaining = List<Earned>()
    for past in history {
      is_in_share = spans[at].0 <= past.position.ended_at <= spans[at].1
        and (board.definition.ranks is :players or past.team == score.team)
      if is_in_share and not board.has_yet_to_count(past.position) { remaining.push(past.earned) }
    }

    state.rankings.recount(share, board.definition.scoring, remaining)
  }
}

data PastScore { position: Position, team: Name?, earned: Earned }

// The player's scores in that mode and span of time, without those that are disqualified.
fn valid_scores(
  state: State,
  player: Str,
  mode: Str,
  from: Moment,
  through: Moment,
) -> List<PastScore> {
  ids = lookups.with_player(state.matches, player, from, through)
  prove if lookups.are_right(state.matches) {
    lookups.has_all_with_player(ids, state.matches, player, from, through)
  }

  var scores = List<PastScore>()
  for id in ids {
    played = state.matches.get(id) else panic("the index has just found it")
    if played.mode != mode or state.disqualifications.has((id, player)) { continue }
    score = played.score_of(player) else panic("the index has the match under this player")
    earned = Earned { points: score.points, day: played.day() }
    scores.push(PastScore { position: played.position(id), team: score.team, earned })
  }

  scores
}

// Adds a board, whose backlog is the matches that it has missed.
pub fn add_board(edit state: State, name: Str, definition: Definition, now: Moment) {
  (from, through) = definition.period.span()
  stage: Stage = match lookups.last_in_mode(state.matches, definition.mode, from, through) {
    some(last) => :counting(Backlog { next: Position { ended_at: from, id: "" }, last })
    none => :ready
  }

  state.boards.insert(name, Board { definition, stage, upkeep_at: now })
}

// Does one batch of the board's background work, if it has any.
pub fn do_upkeep(edit state: State, name: Str, budget: Int) {
  claim if (old state).has_right_sums() { state.has_right_sums() }

  var board = state.boards.get(name) else panic("the board is there")
  match board.stage {
    :ready => return
    :counting(backlog) => board.stage = count_backlog(edit state, name, board, backlog, budget)
    :removing => {
      state.rankings.forget_some(name, budget)
      if not state.rankings.has_rows_of(name) { return state.boards.remove(name) }
    }
  }

  board.upkeep_at += 1ms  // The scheduler only runs a step again if its time has changed.
  state.boards.put(name, board)
}

// Counts whole matches from the backlog, until that's empty or `budget` scores are counted.
fn count_backlog(
  edit state: State,
  name: Str,
  board: Board,
  backlog: Backlog,
  budget: Int,
) -> Stage {
  claim state.rankings.keeps_sums(old state.rankings)

  Backlog { next, last } = backlog
  mode = board.definition.mode

  // Every match has a score, so this is more than the budget can cover.
  waiting = lookups.first_in_mode(state.matches, mode, next, last, budget + 1)

  var counted = 0
  for id in waiting {
    invariant state.rankings.keeps_sums(old state.rankings)

    played = state.matches.get(id) else panic("the index has just found it")
    if counted >= budget {
      return :counting(Backlog { next: played.position(id), last })
    }

    count_match(edit state, name, board, id, played)
    counted += played.scores.size
  }

  :ready
}
