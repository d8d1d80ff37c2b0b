// The kinds of caller. No role includes another. `code` is the role as the server library carries
// it, in `caller.role` and `tx.role`.
pub table Role | code: Int {
  game_server  | 2
  moderator    | 3
  admin        | 4
}
