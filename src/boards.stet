// The routes that define and list boards.
import error
import json { Json }
import server/http { Request, Response, SignedIn }
import server/jobs
import server/verbs { Verbs }
import ./access { Admin }
import ./board { Definition }
import ./counting
import ./names { Name }
import ./paging { Paging }
import ./state { Board, database }

pub fn add_routes(edit router: http.Router<Text>) {
  router.write("PUT /boards/:name", define)
  router.read("GET /boards", list)
  router.read("GET /boards/:name", show)
  router.background(() => {
    jobs.when_due(
      database,
      state => state.boards.times(it => it.upkeep),
      (state, _, name) => {
        counting.count_backlog(edit state, name, counting.batch_size)
      },
    )
  })
}

type Status = counting | ready
data BoardView is Json { name: Text, definition: Definition, status: Status }
data BoardPage is Json { boards: List<BoardView>, next: Text? }

fn view(name: Str, board: Board) -> BoardView {
  status: Status = if board.backlog is none { :ready } else { :counting }
  BoardView { name, definition: board.definition, status }
}

fn define(admin: Admin, request: Request, name: Name, definition: Definition) -> Response {
  database.write(request, admin.caller, (state, tx) => {
    if state.boards.get(name) is some(existing) {
      if existing.definition != definition {
        fail error.conflict("That board has another definition.", code: "board_exists")
      }

      return http.json_of(200, view(name, existing))
    }

    counting.add_board(edit state, name, definition, tx.now)
    counting.count_backlog(edit state, name, counting.batch_size)
    http.json_of(201, view(name, state.boards.get(name) else panic("it has just been added")))
  })
}

fn list(_: SignedIn<Text>, request: Request, paging: Paging) -> BoardPage {
  database.read(request, state => {
    page = state.boards.all().page(paging.cursor, paging.limit, (name, board) => view(name, board))
    BoardPage { boards: page.items, next: page.next }
  })
}

fn show(_: SignedIn<Text>, name: Name) -> BoardView {
  view(name, error.found(database.state().boards.get(name)))
}
