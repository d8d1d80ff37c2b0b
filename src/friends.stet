// The routes through which a player keeps their list of friends.
import error
import json { Json }
import server/http { Request, Response }
import server/verbs { Verbs }
import ./access { Player }
import ./names { Name }
import ./state { Friend, database }

pub fn add_routes(edit router: http.Router<Text>) {
  router.read("GET /friends", list)
  router.write("PUT /friends/:name", add)
  router.write("DELETE /friends/:name", remove)
}

const max_friends = 500

data FriendList is Json { friends: List<Text> }

fn list(player: Player, request: Request) -> FriendList {
  name = player.name
  database.read(request, state => FriendList { friends: state.friends_of(name) })
}

fn add(player: Player, request: Request, name: Name) -> Response {
  error.check(name != player.name, "You can't be your own friend.", code: "own_name")
  database.write(request, player.author(), (state, tx) => {
    key: (Text, Text) = (tx.user_id, name)
    if not state.friends.has(key) {
      if state.friends.count_under(tx.user_id) >= max_friends {
        fail error.conflict("You have too many friends.", code: "too_many_friends")
      }

      state.friends.insert(key, Friend {})
    }

    http.empty(204)
  })
}

fn remove(player: Player, request: Request, name: Name) -> Response {
  database.write(request, player.author(), (state, tx) => {
    state.friends.remove((tx.user_id, name))
    http.empty(204)
  })
}
