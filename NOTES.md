# Notes

## Open questions about the spec
- **Must a score be removable however many matches its player has?** A disqualification recounts the
  player's scores in one change, so past a certain number it's refused, and changes nothing (README.md,
  Size). Removing the mode's boards, disqualifying, and defining them again gets around that. The
  alternatives are to recount in the background, with those boards unreadable meanwhile, or to keep a
  sorted copy of every score for each board, which takes much more memory.
- **How does a team score?** The spec only says which team is credited. Here the board's rule is
  applied to what each player scored for the team, and the team gets the sum over its players. So on
  a best-score board, a team has the sum of its players' bests, and not just its single best.
- **Whose day is it?** Days run from midnight to midnight in UTC, on every board.
- **What is "movement since yesterday"?** On a season's board, it's the change in rank since the
  standings that count only the matches that ended before today. On a daily board, it compares a
  day's table with the previous day's. Late scores and disqualifications correct yesterday too.
- **Can a disqualification be undone, or cover a whole player?** The spec only appends them, and
  only to scores. So each is final, and names one player's score in one match.
- **Is a higher score always better?** It's taken to be. A game that ranks by time can post the
  negated time to a best-score board.
- **Does a friend have to agree?** No. A friend list only picks rows out of tables that every player
  can already read.

## What must always hold
1. My points are exactly what the board's rule makes of my scores in its period: my best, my total,
   or my best few.
2. Tied players share a rank, and the next rank skips by the size of the tie.
3. Once a score is disqualified, every board reads as though it had never been posted.
4. My score counts for the team that I was in when the match ended, and changing teams never moves
   points that were already earned.
5. A score that was accepted is never lost, altered or counted twice, and a disqualification is
   never taken back.
6. Only game servers post scores, only moderators and administrators disqualify them, and only
   administrators define boards.

## Other rules
- A name of a player, team, match, mode or board is 1 to 64 ASCII letters, digits or `_-.:`, and
  begins with a letter or a digit. Case matters.
- A match has 1 to 200 scores, one for each player, and each is a whole number within a billion of 0.
  It's accepted or refused whole, and no score can be added to it later.
- A match that's posted again with the same results gets 200, and with different ones or another
  `ended_at` 409. Posting it again doesn't bring back a disqualified score.
- A score counts on the day that its match ended, however late it's posted, even after its season.
- A match with no `ended_at`, or one up to a minute ahead of the server's clock, ended when it arrived.
  One that's further ahead is refused.
- A change of team takes effect when it's received, and can't be backdated. A score from a player who
  had no team then counts on no board of teams.
- If the clock is set back to before a change of team, a match that ends as it arrives goes to the new
  team. One with an earlier `ended_at` goes by the change's date, until the change is sent again.
- A score that's disqualified again gets 200, and the first ruling stands.
- A moderator can still disqualify a score when the server has no room for more matches, unless that
  player has a great many (README.md, Size).
- A season includes its first and last days. A best-few board counts up to 100 scores, and a player
  who has fewer than it counts gets the sum of those.
- Whoever has no valid score on a board isn't on it. Their neighborhood is empty and their movement is
  null. Someone with 0 points is on it.
- Within a tie, names are listed in byte order.
- Standings can change between two pages of leaders, so whoever moves may be on both or on neither.
- On a board of teams, a player's friends are shown as the teams that they and their friends are in now.
- If the clock is set back past midnight, a season's "today" stays at the last day with a valid score.
- A board's definition can't be edited. Remove the board and define it again.
- A new board counts the matches that were posted before it. Until it has, its `status` is `counting`,
  and its standings get 409 `still_counting`. A removed board's name is free once its rows are cleared.
- There are at most 1,000 boards, of which at most 20 count one mode on any one day. A player has at
  most 500 friends, and can't list themselves. A key's label has up to 100 characters, and a reason 1,000.
- A player has one token at a time. It works until another is issued, or until the key of the game
  server that issued it is revoked.
- A write that's repeated within a day under the same `idempotency-key` header isn't done again. A
  player's header is ignored, since their writes are safe to repeat.
- An administrator can't post matches or move players.
