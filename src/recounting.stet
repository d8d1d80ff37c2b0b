// How a ruling or an overturning reaches the boards. It doesn't subtract or add anything. It counts
// the player's valid scores afresh, so that it can leave no trace.
part proofs/recounting

import time { Date }
import ./board { Definition }
import ./history { PastScore, all_scores, is_history, valid_scores }
import ./ledger { Ban, Disqualification, DisqualificationId, Overturning }
import ./lookups
import ./moments { first_moment, last_moment }
import ./names { Name }
import ./owed { Ledger, all_listed, earned_in, same_scores }
import ./picking { picks_by_key }
import ./rankings { RankingId, Share, ShareKey }
import ./state { Board, State }
import ./tally { Earned, Tally, is_tally_of }

// Returns the new ruling's id.
pub fn disqualify(
  edit state: State,
  id: Str,
  player: Str,
  reason: Str,
  by: Str,
  at: Moment,
) -> DisqualificationId {
  claim if (old state).has_right_sums() { state.has_right_sums() }
  claim if (old state).has_right_tallies() and lookups.are_right(state.matches) {
    state.has_right_tallies()
  }

  times_before = state.disqualifications.count_under((id, player))
  key: DisqualificationId = (id, player, times_before)
  sequence = state.disqualifications.size() + 1
  state.disqualifications.insert(key, Disqualification { reason, by, at, sequence })
  proof score_was_ruled(old state, state, key)
  recount_score(edit state, id, player)
  key
}

pub fn reinstate(edit state: State, key: DisqualificationId, overturning: Overturning) {
  claim if (old state).has_right_sums() { state.has_right_sums() }
  claim if (old state).has_right_tallies() and lookups.are_right(state.matches) {
    state.has_right_tallies()
  }

  state.reinstatements.insert(key, overturning)
  proof score_was_ruled(old state, state, key)
  recount_score(edit state, key.0, key.1)
}

fn recount_score(edit state: State, id: Str, player: Str) {
  claim if (old state).has_right_sums() { state.has_right_sums() }
  claim if awaits_score_recount(old state, id, player) and lookups.are_right(state.matches) {
    state.has_right_tallies()
  }

  ended_at = state.matches.get(id)?.ended_at else panic("a ruling is about a match that was posted")
  recount(edit state, player, ended_at, ended_at)
}

pub fn add_ban(edit state: State, id: Str, ban: Ban) {
  claim if (old state).has_right_sums() { state.has_right_sums() }
  claim if (old state).has_right_tallies() and lookups.are_right(state.matches) {
    state.has_right_tallies()
  }

  state.bans.insert(id, ban)
  proof ban_was_ruled(old state, state, id, ban)
  recount_ban(edit state, ban)
}

pub fn lift_ban(edit state: State, id: Str, overturning: Overturning) {
  claim if (old state).has_right_sums() { state.has_right_sums() }
  claim if (old state).has_right_tallies() and lookups.are_right(state.matches) {
    state.has_right_tallies()
  }

  ban = state.bans.get(id) else panic("only a ban that was made is lifted")
  state.lifts.insert(id, overturning)
  proof ban_was_ruled(old state, state, id, ban)
  recount_ban(edit state, ban)
}

fn recount_ban(edit state: State, ban: Ban) {
  claim if (old state).has_right_sums() { state.has_right_sums() }
  claim if awaits_ban_recount(old state, ban) and lookups.are_right(state.matches) {
    state.has_right_tallies()
  }

  recount(edit state, ban.player, ban.from else first_moment, ban.until else last_moment)
}

// Counts afresh each tally that the player's scores from `first` through `last` go toward.
fn recount(edit state: State, player: Str, first: Moment, last: Moment) {
  claim if (old state).has_right_sums() { state.has_right_sums() }
  claim if awaits_recount(old state, player, first, last) and lookups.are_right(state.matches) {
    state.has_right_tallies()
  }

  spec was_right = awaits_recount(state, player, first, last) and lookups.are_right(state.matches)
  stale = stale_boards(state, player, first, last)

  // Any tally that may be wrong is at one of these boards' places.
  prove if was_right { is_right_but_for(state, stale, player) }

  from = stale.map(it => it.from).min() else return
  through = stale.map(it => it.through).max() else return

  // A cheat may have a great many scores, so they're read once for all of the boards, and gone
  // through once for all of a board's days and teams.
  modes = stale.map(it => it.board.definition.mode)
  histories = valid_scores(state, player, modes, from, through)
  for at, it in stale {
    invariant if was_right { is_right_but_for(state, stale[at..], player) }

    history = histories[it.board.definition.mode]
    recount_board(edit state, it, history, player)
  }
}

fn recount_board(edit state: State, stale: Stale, history: [PastScore], player: Str) {
  claim state.rankings.keeps_sums(old state.rankings)
  claim if stale.is_ready_in(old state, history, player) {
    every key: ShareKey {
      if (old state).has_right_tally(key) or stale.has_share(key, player) {
        state.has_right_tally(key)
      }
    }
  }

  spec was_ready = stale.is_ready_in(state, history, player)
  by_place = stale.scores_by_place(history, player)
  for place, scores in by_place {
    invariant state.rankings.keeps_sums(old state.rankings)
    invariant if was_ready {
      every key: ShareKey {
        if (old state).has_right_tally(key)
            or (stale.has_share(key, player) and not _rest.has(place_of(key))) {
          state.has_right_tally(key)
        }
      }
    }

    share = Share {
      ranking: RankingId { board: stale.name, start: place.start },
      entrant: place.entrant,
      player,
    }

    state.rankings.recount(share, stale.board.definition.scoring, scores)
    prove if was_ready { state.has_right_tally(share.key()) } by {
      recounted(
        state.ledger(),
        stale,
        place,
        player,
        share.key(),
        history,
        state.rankings.tallies.row(share.key()),
      )
    }
  }
}

// Which of a player's shares on one board a score goes toward.
data Place { start: Date, entrant: Text }

// A board, the places on it that have to be counted afresh, and the span that their scores are in.
data Stale { name: Text, board: Board, places: Set<Place>, from: Moment, through: Moment }

fn stale_boards(state: State, player: Str, first: Moment, last: Moment) -> List<Stale> {
  claim every it in result {
    identical(state.boards.row(it.name), some(it.board)) and it.spans_its_places(player)
  }

  claim if lookups.are_right(state.matches) {
    every key: ShareKey {
      if reaches(state, player, first, last, key) { result.any(it => it.has_share(key, player)) }
    }
  }

  changed = all_scores(state, player, first, last)
  boards = state.boards.all().to_list()
  var stale = List<Stale>()
  for at, (name, board) in boards {
    invariant every it in stale {
      identical(state.boards.row(it.name), some(it.board)) and it.spans_its_places(player)
    }

    invariant if lookups.are_right(state.matches) {
      every key: ShareKey {
        if boards[..at].any(row => row.0 == key.0) and reaches(state, player, first, last, key) {
          stale.any(it => it.has_share(key, player))
        }
      }
    }

    if board.stage is :removing { continue }
    places = places_reached(changed, board.definition, player)
    prove every key: ShareKey {
      if lookups.are_right(state.matches)
          and key.0 == name
          and reaches(state, player, first, last, key) {
        places.has(place_of(key))
      }
    }

    if Stale.of(name, board, places) is some(it) { stale.push(it) }
  }

  stale
}

fn places_reached(scores: [(Name, PastScore)], definition: Definition, player: Str) -> Set<Place> {
  claim every place in result { is_place_on(definition, place, player) }
  claim every (mode, past) in scores, place: Place {
    if mode == definition.mode and goes_to(past, place, definition, player) { result.has(place) }
  }

  var places = Set<Place>()
  for (mode, past) in scores {
    if mode == definition.mode and place_on(past, definition, player) is some(place) {
      places.add(place)
    }
  }

  places
}

// Returns none if there are no places.
fn Stale.of(name: Str, board: Board, places: Set<Place>) -> Stale? {
  claim match result {
    some(it) => it.name == name
      and identical(it.board, board)
      and identical(it.places, places)
      and every place in places { it.spans(place) }
    none => every place: Place { not places.has(place) }
  }

  spans = places.keys().map(place => board.definition.period.span_from(place.start))
  Stale {
    name,
    board,
    places,
    from: try spans.map(span => span.0).min(),
    through: try spans.map(span => span.1).max(),
  }
}

// What each place gets from the player's scores in the board's mode, which may be nothing.
fn Stale.scores_by_place(self, history: [PastScore], player: Str) -> Map<Place, List<Earned>> {
  claim every place: Place { result.has(place) == @places.has(place) }
  claim every place, scores in result {
    scores == history.filter_map(past => @earned_at(place, past, player))
  }

  var found = Map<Place, List<Earned>>()
  for place in @places { found[place] = [] }
  for at, past in history {
    invariant every place, scores in found {
      scores == history[..at].filter_map(done => @earned_at(place, done, player))
    }

    if not (@from <= past.position.ended_at <= @through) or @board.has_yet_to_count(past.position) {
      continue
    }

    place = place_on(past, @board.definition, player) else continue
    edit scores = found.get(place) else continue
    scores.push(past.earned)
  }

  found
}

// Where the score goes on a board of its mode, if anywhere.
fn place_on(past: PastScore, definition: Definition, player: Str) -> Place? {
  claim every place: Place {
    (result == some(place)) == goes_to(past, place, definition, player)
  }

  start = try definition.period.start_for(past.earned.day)
  match definition.ranks {
    :players => Place { start, entrant: player }
    :teams => Place { start, entrant: try past.team }
  }
}
