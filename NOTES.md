# Notes

## Open questions about the spec
None.

## What must always hold
1. My points are exactly what the board's rule makes of my scores in its period: my best, my total,
   or my best few. The scores that are listed for that board add up to them.
2. Tied players share a rank, and the next rank skips by the size of the tie.
3. Every board reads as though just the scores that no ruling in force covers had been posted,
   whatever the order of matches, rulings and overturnings. A ruling is a ban or a disqualification,
   and it's in force until it's overturned. That goes by the changes of team that were accepted, since a
   refused one is no change.
4. My score counts for the team that I was in when the match ended, and changing teams never moves
   points that were already earned.
5. No score, ruling, overturning or change of team that was accepted is ever lost or rewritten, and no
   score is counted twice.
6. Only game servers post scores, only moderators and administrators make, list or overturn rulings,
   and only administrators define boards.
7. A request that gets 400 changes nothing, and nor does any change of team that's refused. Sending an
   accepted change of team again straight away changes nothing more.
8. A board that's counting or being removed never waits for the clock.
9. While a list doesn't change, following `next` gives each of its entries exactly once, in order,
   whatever the clock does.

## Other rules

### Matches and times
- A name of a player, team, match, mode or board is 1 to 64 ASCII letters, digits or `_-.:`, and
  begins with a letter or a digit. Case matters.
- A match has 1 to 200 scores, one for each player, and each is a whole number within a billion of 0.
  It's accepted or refused whole, and no score can be added to it later.
- A higher score is always better. A game that ranks by time can post the negated time.
- Days run from midnight to midnight in UTC, on every board. A score counts on the day that its match
  ended, however late it's posted, even after its season.
- A match's `ended_at` or a change's `since` means now if it's left out, or is up to a minute ahead of
  the server's clock. One that's further ahead, malformed, empty or before the year 0 gets 400.

### Repeats
- A match that's posted again with the same results gets 200, and with different ones or another
  `ended_at` 409. Posting it again doesn't bring back a score that a ruling covers.
- A disqualification of the same score as one that stands gets 200, and the first stands. So does a ban
  with the same player, `from` and `until`. Once the first is overturned, either is a new ruling.
- Repeating a reinstatement or a lift gets 200, and changes nothing.
- A write that's repeated within a day under the same `idempotency-key` header isn't done again. A
  player's header is ignored, since their writes are safe to repeat.

### Teams
- A team's points are the sum, over its players, of what the board's rule makes of each one's scores
  for that team. So on a best-score board, a team has the sum of its players' bests.
- A score from a player who had no team when the match ended counts on no board of teams.
- A change of team counts from the very moment of its `since`. So a game server has to send a player's
  changes in order, and each before the matches that follow it.
- A `since` before the date of the player's latest change gets 409 `out_of_order`, whichever team it
  names. The latest is the one that was received last, and it wins over another with the same date.
- Otherwise, a `since` with the team that the player is in, or for leaving when they're in none, gets 204
  and isn't a change.
- Any other `since` in the past gets 409 `already_played` if a posted match that ended then or later
  records the player in another team, or in none. That goes for every mode, and for a score that a ruling
  covers, since it may count again. The message says when the latest such match ended.
- If the clock is set back to before a change of team, a match that ends as it arrives goes to the new
  team. One with an earlier `ended_at` goes by the change's date, until the change is sent again with no
  `since`. Until then, or until the clock catches up, any `since` for that player is refused.

### Rulings
- A ban covers each score of its player, in every mode, whose match ended at or after `from` and before
  `until`, whenever it's posted. An end that's left out is open, and `from` has to be before `until`.
  Both have to be in the years 0 to 9999 in UTC, though a ban that an older build saved keeps its ends.
- A score under a ban shows as `disqualified`, and can be disqualified by itself too. Its match is still
  accepted, and the player keeps their token, team and friends.
- Bans may overlap, and a player needn't have played yet.
- The reason for a ruling or an overturning has 1 to 1,000 characters.
- A score counts again once no ruling in force covers it, on its own day and for the team on its record.
- A reinstatement gets 404 if the score was never disqualified, even if it's under a ban.
- A ruling or an overturning shows on every board by its reply, or is refused and changes nothing.
- "Newest first" goes by the order in which rulings were accepted, whatever their `at`.
  Disqualifications that an older build saved come below all others, latest `at` first.

### Boards
- A season includes its first and last days. A best-few board counts up to 100 scores, and a player
  who has fewer than it counts gets the sum of those.
- A board's definition can't be edited. Remove the board and define it again.
- A new board counts the matches that were posted before it. Until it has, its `status` is `counting`,
  and its standings get 409 `still_counting`. A removed board's name is free once its rows are cleared.
  If there's no room for matches, the last such board stays `removing` for up to 3 s more, until there is.
- There are at most 1,000 boards, of which at most 20 count one mode on any one day.

### Reading a board
- Whoever has no valid score on a board isn't on it. Their neighborhood is empty and their movement is
  null. Someone with 0 points is on it.
- Within a tie, names are listed in byte order.
- On a season's board, movement is the change in rank since the standings that count only the matches
  that ended before today. On a daily board, it compares a day's table with the previous day's. Late
  scores, rulings and overturnings correct yesterday too.
- If the clock is set back past midnight, a season's "today" stays at the last day with a valid score.
- A player's scores are listed by `ended_at` and then by match id, both descending. Where equal scores
  compete for a place among their best, the one that ended earlier counts, and then the lower match id.

### Friends, keys and tokens
- A player has at most 500 friends, and can't list themselves. A friend doesn't have to agree.
- On a board of teams, a player's friends are shown as the teams that they and their friends are in now.
- A key's label has 1 to 100 characters.
- A player has one token at a time. It works until another is issued, or until the key of the game
  server that issued it is revoked.
