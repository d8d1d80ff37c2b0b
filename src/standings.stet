// The routes that read a board's standings.
import error
import json { Json }
import time { Date }
import server/http { Request, SignedIn }
import server/verbs { Verbs }
import ./names { Name }
import ./paging { Paging }
import ./rankings { Entry, RankingId }
import ./state { State, database }

pub fn add_routes(edit router: http.Router<Text>) {
  router.read("GET /boards/:board/leaders", leaders)
}

// Which of a daily board's rankings to read. It's today's unless the caller says.
data OnDay is http.Query { day: Date? }

fn find_ranking(state: State, name: Str, wanted: OnDay, today: Date) -> RankingId {
  board = error.found(state.boards.get(name))
  if board.backlog is not none {
    fail error.conflict("That board is still counting earlier matches.", code: "still_counting")
  }

  start = match board.definition.period {
    :daily => wanted.day else today
    :season(season) => {
      error.check(wanted.day is none, "Only a daily board takes a day.", code: "not_daily")
      season.first_day
    }
  }

  RankingId { board: name, start }
}

// `ranked` is how many are in the whole ranking.
data Leaders is Json { ranked: Int, entries: List<Entry>, next: Text? }

fn leaders(_: SignedIn<Text>, request: Request, board: Name, on: OnDay, paging: Paging) -> Leaders {
  today = time.date(Clock.now())
  database.read(request, state => {
    ranking = find_ranking(state, board, on, today)
    page = state.rankings.leaders(ranking, paging.cursor, paging.limit)
    Leaders { ranked: state.rankings.size(ranking), entries: page.items, next: page.next }
  })
}
