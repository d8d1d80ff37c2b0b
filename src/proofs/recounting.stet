// Why a ruling or an overturning leaves each tally as the ledger owes it (owed.stet).
part of recounting

// Making or overturning a ruling.

// One of the player's scores from `first` through `last` goes toward the share, if it counts.
spec fn reaches(state: State, player: Str, first: Moment, last: Moment, key: ShareKey) -> Bool {
  state.boards.row(key.0) is some(board)
    and board.stage is not :removing
    and key.3 == player
    and any id: Text {
      state.matches.row(id) is some(played)
        and first <= played.ended_at <= last
        and earned_in(played, board.definition, key) is not none
    }
}

// Each tally is right, apart from those that the player's scores in that span reach.
spec fn awaits_recount(state: State, player: Str, first: Moment, last: Moment) -> Bool {
  opaque
  state.ledger().is_well_formed() and every key: ShareKey {
    state.has_right_tally(key) or reaches(state, player, first, last, key)
  }
}

spec fn awaits_score_recount(state: State, id: Str, player: Str) -> Bool {
  state.matches.row(id) is not some(played)
    or awaits_recount(state, player, played.ended_at, played.ended_at)
}

spec fn awaits_ban_recount(state: State, ban: Ban) -> Bool {
  awaits_recount(state, ban.player, ban.from else first_moment, ban.until else last_moment)
}

// A ruling changes nothing for the shares that its scores don't reach.
proof fn others_stay(was: State, now: State, player: Str, first: Moment, last: Moment) {
  require was.has_right_tallies(), identical(now.matches, was.matches)
  require identical(now.boards, was.boards), identical(now.rankings, was.rankings)
  require every id: Text, anyone: Text {
    if now.matches.row(id) is some(played)
        and not (anyone == player and first <= played.ended_at <= last) {
      now.ledger().rules_out(id, anyone, played.ended_at)
        == was.ledger().rules_out(id, anyone, played.ended_at)
    }
  }

  claim awaits_recount(now, player, first, last)

  prove every share: ShareKey {
    if not reaches(now, player, first, last, share) { now.has_right_tally(share) }
  } by {
    if now.boards.row(share.0) is some(board) and board.stage is not :removing {
      same_scores(was.ledger(), board, now.ledger(), board, share, now.rankings.tallies.row(share))
    }
  }
}

proof fn score_was_ruled(was: State, now: State, key: DisqualificationId) {
  require identical(now, State {
    ..was,
    disqualifications: now.disqualifications,
    reinstatements: now.reinstatements,
  })

  require now.disqualifications.differs_only_at(was.disqualifications, key)
  require now.reinstatements.differs_only_at(was.reinstatements, key)
  claim if was.has_right_tallies() { awaits_score_recount(now, key.0, key.1) }

  prove every id: Text, player: Text {
    if id != key.0 or player != key.1 {
      now.ledger().is_disqualified(id, player) == was.ledger().is_disqualified(id, player)
    }
  }

  if was.has_right_tallies() and now.matches.row(key.0) is some(played) {
    others_stay(was, now, key.1, played.ended_at, played.ended_at)
  }
}

proof fn ban_was_ruled(was: State, now: State, id: Text, ban: Ban) {
  require identical(now, State { ..was, bans: now.bans, lifts: now.lifts })
  require now.bans.differs_only_at(was.bans, id), now.lifts.differs_only_at(was.lifts, id)
  require now.bans.row(id) == some(ban), was.bans.row(id) is none or was.bans.row(id) == some(ban)
  claim if was.has_right_tallies() { awaits_ban_recount(now, ban) }

  prove every player: Text, ended_at: Moment {
    if player != ban.player or not ban.covers(ended_at) {
      now.ledger().is_banned(player, ended_at) == was.ledger().is_banned(player, ended_at)
    }
  }

  if was.has_right_tallies() {
    others_stay(was, now, ban.player, ban.from else first_moment, ban.until else last_moment)
  }
}

// Recounting.

spec fn place_of(key: ShareKey) -> Place { Place { start: key.1, entrant: key.2 } }

spec fn is_place_on(definition: Definition, place: Place, player: Str) -> Bool {
  definition.period.counts_toward(place.start, place.start)
    and (definition.ranks is :teams or place.entrant == player)
}

spec fn goes_to(past: PastScore, place: Place, definition: Definition, player: Str) -> Bool {
  definition.period.counts_toward(place.start, past.earned.day) and match definition.ranks {
    :players => place.entrant == player
    :teams => past.team is some(team) and team == place.entrant
  }
}

spec fn Stale.has_share(self, key: ShareKey, player: Str) -> Bool {
  key.0 == @name and key.3 == player and @places.has(place_of(key))
}

spec fn Stale.spans(self, place: Place) -> Bool {
  (from, through) = @board.definition.period.span_from(place.start)
  @from <= from and through <= @through
}

spec fn Stale.spans_its_places(self, player: Str) -> Bool {
  every place in @places {
    is_place_on(@board.definition, place, player) and @spans(place)
  }
}

spec fn Stale.is_ready_in(self, state: State, history: [PastScore], player: Str) -> Bool {
  state.ledger().is_well_formed()
    and identical(state.boards.row(@name), some(@board))
    and @spans_its_places(player)
    and is_history(history, state.ledger(), player, @board.definition.mode, @from, @through)
}

spec fn Stale.earned_at(self, place: Place, past: PastScore, player: Str) -> Earned? {
  if @from <= past.position.ended_at <= @through
      and goes_to(past, place, @board.definition, player)
      and not @board.has_yet_to_count(past.position) {
    past.earned
  } else {
    none
  }
}

spec fn is_right_but_for(state: State, stale: [Stale], player: Str) -> Bool {
  state.ledger().is_well_formed() and every key: ShareKey {
    state.has_right_tally(key) or stale.any(it => it.has_share(key, player))
  }
}

proof fn recounted(
  ledger: Ledger,
  stale: Stale,
  place: Place,
  player: Str,
  key: ShareKey,
  history: [PastScore],
  made: Tally?,
) {
  require ledger.is_well_formed(), place == place_of(key), key.3 == player
  require is_place_on(stale.board.definition, place, player), stale.spans(place)
  require is_history(
    history, ledger, player, stale.board.definition.mode, stale.from, stale.through,
  )
  require is_tally_of(
    made,
    stale.board.definition.scoring,
    history.filter_map(past => stale.earned_at(place, past, player)),
  )
  claim ledger.owes(stale.board, key, made)

  ids = history.map(past => past.position.id)

  picks_by_key(
    history,
    past => past.position.id,
    id => ledger.score(stale.board, key, id),
    past => stale.earned_at(place, past, player),
  )
  all_listed(ledger, stale.board, key, ids, made)
}
