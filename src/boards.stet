// The routes that define, list and remove boards.
import error
import json { Json }
import server/http { Request, Response, SignedIn }
import server/verbs { Verbs }
import ./access { Admin }
import ./board { Definition, most_at_once }
import ./lifecycle
import ./memory
import ./names { Name }
import ./paging { Paging }
import ./state { Board, State, database }

pub fn add_routes(edit router: http.Router<Text>) {
  router.write("PUT /boards/:name", define)
  router.read("GET /boards", list)
  router.read("GET /boards/:name", show)
  router.write("DELETE /boards/:name", remove)
  router.background(lifecycle.count_new_boards)
}

type Status = counting | ready | removing
data BoardView is Json { name: Text, definition: Definition, status: Status }
data BoardPage is Json { boards: List<BoardView>, next: Text? }

fn view(name: Str, board: Board) -> BoardView {
  status: Status = match board.stage {
    :counting(_) => :counting
    :ready => :ready
    :removing => :removing
  }

  BoardView { name, definition: board.definition, status }
}

const max_boards = 1000

// A match reaches all of its boards in one change, which this keeps short.
const max_boards_per_match = 20

fn check_room(state: State, new: Definition) {
  if state.boards.size() >= max_boards {
    fail error.conflict("There are too many boards.", code: "too_many_boards")
  }

  others =
    state.boards.all_with_key(it => it.mode, new.mode).map(row => row.value().definition.period)
  if most_at_once(others, new.period) >= max_boards_per_match {
    fail error.conflict(
      "Too many boards already count that mode in that period.",
      code: "too_many_boards",
    )
  }
}

fn define(admin: Admin, request: Request, name: Name, definition: Definition) -> Response {
  database.write(request, admin.caller, (state, _) => {
    if state.boards.get(name) is some(existing) {
      if existing.stage is :removing {
        fail error.conflict("That board is still being removed.", code: "still_removing")
      }

      if existing.definition != definition {
        fail error.conflict("That board has another definition.", code: "board_exists")
      }

      return http.json_of(200, view(name, existing))
    }

    check_room(state, definition)
    lifecycle.add_board(edit state, name, definition)
    lifecycle.count_batch(edit state, name)  // With few matches to count, it's ready at once.
    http.json_of(201, view(name, state.boards.get(name) else panic("it has just been added")))
  })
}

// The ledger is left as it is, so defining the board again brings its standings back.
fn remove(admin: Admin, request: Request, name: Name) -> Response {
  may_clear = memory.has_room_to_clear_in_request()
  response = database.write(request, admin.caller, (state, tx) => {
    if not state.boards.has(name) { fail error.not_found() }
    tx.allow_when_full()
    lifecycle.remove_board(edit state, name, may_clear)
    http.empty(204)
  })

  lifecycle.start_clearing()
  response
}

fn list(_: SignedIn<Text>, request: Request, paging: Paging) -> BoardPage {
  database.read(request, state => {
    page = paging.page("boards", read_page: (cursor, limit) => {
      state.boards.all().page(cursor, limit, (name, board) => view(name, board))
    })

    BoardPage { boards: page.items, next: page.next }
  })
}

fn show(_: SignedIn<Text>, name: Name) -> BoardView {
  view(name, error.found(database.state().boards.get(name)))
}
