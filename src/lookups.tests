// The proofs of the tallies rest on these lookups, so they're tried on keys that are hard to keep
// apart: names that begin alike, and moments that are a microsecond apart, around 1970.
import server/store
import ./ledger { Score }

type Word = a | ab | b
type Micros = Int where -2 <= it <= 2
type Limit = Int where 0 <= it <= 4

data Posted { id: (Word, Word), mode: Word, at: Micros, players: (Word, Word) }

fn moment(micros: Micros) -> Moment { Moment.epoch() + 1us * micros }

fn position(end: (Micros, Word?)) -> Position {
  Position { ended_at: moment(end.0), id: end.1?.name else "" }
}

fn table_of(posted: [Posted; 8]) -> Matches {
  var matches: Matches = store.Table()
  for Posted { id, mode, at, players } in posted {
    names = Set.of([players.0.name, players.1.name]).keys()
    scores = names.map(name => Score { player: name, points: 0, team: none })
    played = Match { mode: mode.name, ended_at: moment(at), posted_at: moment(at), scores }
    matches.put(id.0.name + id.1.name, played)
  }

  matches
}

fn in_order(matches: Matches) -> List<(Position, Match)> {
  rows = matches.all().to_list().map(((id, played)) => (played.position(id), played))
  rows.sorted_by(row => (row.0.ended_at.micros(), row.0.id[..]))
}

test "a lookup by span finds what a scan does" (
  posted: [Posted; 8],
  name: Word,
  from: Micros,
  through: Micros,
) {
  matches = table_of(posted)
  in_span = in_order(matches).filter(row => moment(from) <= row.1.ended_at <= moment(through))

  played = in_span.filter(row => row.1.score_of(name.name) is not none).map(row => row.0.id)
  expect with_player(matches, name.name, moment(from), moment(through)) == played

  last = in_span.filter(row => row.1.mode == name.name).map(row => row.0).last()
  expect last_in_mode(matches, name.name, moment(from), moment(through)) == last
}

test "a lookup by position finds what a scan does" (
  posted: [Posted; 8],
  mode: Word,
  ends: [(Micros, Word?); 2],
  limit: Limit,
) {
  matches = table_of(posted)
  (first, last) = (position(ends[0]), position(ends[1]))
  between = in_order(matches).filter(row => row.1.mode == mode.name and first <= row.0 <= last)
  expect first_in_mode(matches, mode.name, first, last, limit)
    == between.first_items(limit).map(row => row.0.id)
}
