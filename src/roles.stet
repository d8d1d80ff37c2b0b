// The kinds of caller. No role includes another. `code` is the role as the server library carries
// it, in `caller.role` and `tx.role`.
pub table Role | code: Int {
  player       | 1
  game_server  | 2
  moderator    | 3
  admin        | 4
}

// A caller's id is their role and then their name, or their key's id, as in "player:ann".
pub fn Role.caller_id(self, name: Str) -> Text { "{@name}:{name}" }

pub fn Role.name_in(self, caller_id: Str) -> Text? { try caller_id.strip_prefix("{@name}:") }
