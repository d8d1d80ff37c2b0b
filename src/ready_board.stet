// Which board and which of its rankings a read is about.
import error
import json
import time { Date }
import server/http
import server/store
import ./board { Definition }
import ./paging { Paging }
import ./rankings { RankingId }
import ./state { State }

// Which of a daily board's rankings to read. It's today's unless the caller or their cursor says.
pub data OnDay is http.Query { day: Date? }

// Call this for any read that isn't of a daily board.
pub fn OnDay.refuse_any_day(self) {
  error.check(@day is none, "Only a daily board takes a day.", code: "not_daily")
}

// A board that has counted every match, and so can be read.
pub type ReadyBoard { name: Text, pub readonly definition: Definition }

pub fn ReadyBoard.find(state: State, name: Str) -> ReadyBoard {
  found = error.found(state.boards.get(name))
  match found.stage {
    :ready => ReadyBoard { name, definition: found.definition }
    :counting(_) =>
      fail error.conflict("That board is still counting earlier matches.", code: "still_counting")
    :removing => fail error.not_found()
  }
}

pub fn ReadyBoard.ranking(self, on: OnDay, default_day: Date) -> RankingId {
  start = match @definition.period {
    :daily => on.day else default_day
    :season(season) => {
      on.refuse_any_day()
      season.first_day
    }
  }

  RankingId { board: @name, start }
}

// Returns the ranking that's asked for, and a page of one of its lists, such as its "leaders". The
// cursors are tied to the board's name and definition, and go on in the same ranking.
pub fn ReadyBoard.page<T: Owned>(
  self,
  list: Str,
  on: OnDay,
  today: Date,
  paging: Paging,
  read_page: fn(RankingId, Str, Int) -> store.Page<T>,
) -> (RankingId, store.Page<T>) {
  ranking = @ranking(on, paging.day() else today)
  page = paging.page(
    "{list} {@name} {json.encode(@definition)}",
    ranking.start,
    (cursor, limit) => read_page(ranking, cursor, limit),
  )

  (ranking, page)
}
