// The routes through which game servers post scores.
import error
import json { Json }
import server/http { Request, Response }
import server/verbs { Verbs }
import ./access { GameServer, Official }
import ./counting
import ./ledger { Match, Score }
import ./memory
import ./moments { accept_reported, has_date, max_clock_lead }
import ./names { Name }
import ./rosters { Rosters }
import ./state { State, database }
import ./tally { Points }

pub fn add_routes(edit router: http.Router<Text>) {
  router.write("PUT /matches/:id", post)
  router.read("GET /matches/:id", show)
}

data PostedScore { player: Name, points: Points }

type PostedScores = List<PostedScore> where 1 <= it.size <= 200

// With no `ended_at`, the match has just ended.
data PostedMatch is Json { mode: Name, ended_at: Moment?, scores: PostedScores }

data ScoreInMatch { player: Text, points: Int, team: Text?, disqualified: Bool }
data MatchView is Json { id: Text, mode: Text, ended_at: Moment, scores: List<ScoreInMatch> }

fn view(state: State, id: Str, played: Match) -> MatchView {
  scores = played.scores.map(score => ScoreInMatch {
    player: score.player,
    points: score.points,
    team: score.team,
    disqualified: state.is_ruled_out(id, score.player, played.ended_at),
  })

  MatchView { id, mode: played.mode, ended_at: played.ended_at, scores }
}

fn PostedMatch.repeats(self, played: Match) -> Bool {
  // A repeat is dropped, so a match that ended at another time mustn't be taken for one.
  claim if result and @ended_at is some(reported) {
    played.ended_at <= reported <= played.ended_at + max_clock_lead
  }

  reported = @ended_at else played.ended_at
  @mode == played.mode
    and reported <= played.posted_at + max_clock_lead
    and min(reported, played.posted_at) == played.ended_at
    and @scores.sorted_by(score => score.player[..])
      == played.scores.map(score => PostedScore { player: score.player, points: score.points })
}

fn PostedMatch.to_match(self, rosters: Rosters, now: Moment) -> Match {
  claim if succeeds { result.credits_teams_in(rosters) and result.is_well_formed() }

  // It's recorded as it was posted, with no score lost, added or altered.
  claim if succeeds {
    result.mode == @mode and result.ended_at == min(@ended_at else now, now)
  }

  claim if succeeds {
    result.scores.size == @scores.size and every posted in @scores {
      result.scores.any(score => score.player == posted.player and score.points == posted.points)
    }
  }

  ended_at = accept_reported(@ended_at else now, now, if_ahead: "That match hasn't ended yet.")
  players = Set.of(@scores.map(score => score.player))
  error.check(players.size == @scores.size, "A player has two scores.", code: "duplicate_player")

  if not has_date(ended_at) { panic("the clock is past the year 9999") }
  scores = @scores.sorted_by(score => score.player[..]).map(score => Score {
    player: score.player,
    points: score.points,
    team: if ended_at == now {
      rosters.team_now(score.player)
    } else {
      rosters.team_at(score.player, ended_at)
    },
  })

  Match { mode: @mode, ended_at, posted_at: now, scores }
}

// The match's id makes this safe to repeat, at any time and from any game server.
fn post(game: GameServer, request: Request, id: Name, posted: PostedMatch) -> Response {
  is_full = memory.has_no_room_for_matches()
  database.write(request, game.caller, (state, tx) => {
    if state.matches.get(id) is some(played) {
      if not posted.repeats(played) {
        fail error.conflict("That match was posted with other results.", code: "match_exists")
      }

      return http.json_of(200, view(state, id, played))
    }

    played = posted.to_match(state.rosters, tx.now)
    if is_full {
      fail error.new(507, "the rest of memory is kept for rulings", code: "memory")
    }

    counting.record_match(edit state, id, played)
    http.json_of(201, view(state, id, played))
  })
}

fn show(_: Official, request: Request, id: Name) -> MatchView {
  database.read(request, state => view(state, id, error.found(state.matches.get(id))))
}
