// The routes that define boards.
import error
import json { Json }
import server/http { Request, Response }
import server/verbs { Verbs }
import ./access { Admin }
import ./board { Definition }
import ./names { Name }
import ./state { Board, database }

pub fn add_routes(edit router: http.Router<Text>) { router.write("PUT /boards/:name", define) }

data BoardView is Json { name: Text, definition: Definition }

fn view(name: Str, board: Board) -> BoardView { BoardView { name, definition: board.definition } }

fn define(admin: Admin, request: Request, name: Name, definition: Definition) -> Response {
  database.write(request, admin.caller, (state, _) => {
    if state.boards.get(name) is some(existing) {
      if existing.definition != definition {
        fail error.conflict("That board has another definition.", code: "board_exists")
      }

      return http.json_of(200, view(name, existing))
    }

    board = Board { definition }
    state.boards.insert(name, board)
    http.json_of(201, view(name, board))
  })
}
