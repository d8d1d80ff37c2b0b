# Notes

## Open questions about the spec
- **How does a team score?** The spec only says which team is credited. Here the board's rule is
  applied to what each player scored for the team, and the team gets the sum over its players. So on
  a best-score board, a team has the sum of its players' bests, and not just its single best.
- **Whose day is it?** Days run from midnight to midnight in UTC, on every board.
- **What is "movement since yesterday"?** On a season's board, it's the change in rank since the
  standings that count only the matches that ended before today. On a daily board, it compares a
  day's table with the previous day's. Late scores and disqualifications correct yesterday too.
- **Can a disqualification be undone, or cover a whole player?** The spec only appends them, and
  only to scores. So each is final, and names one player's score in one match.
- **Is a higher score always better?** It's taken to be. A game that ranks by time can post the
  negated time to a best-score board.
- **Does a friend have to agree?** No. A friend list only picks rows out of tables that every player
  can already read.

## What must always hold
1. My points are exactly what the board's rule makes of my scores in its period: my best, my total,
   or my best few.
2. Tied players share a rank, and the next rank skips by the size of the tie.
3. Once a score is disqualified, every board reads as though it had never been posted.
4. My score counts for the team that I was in when the match ended, and changing teams never moves
   points that were already earned.
5. A score that was accepted is never lost, altered or counted twice, and a disqualification is
   never taken back.
6. Only game servers post scores, only moderators and administrators disqualify them, and only
   administrators define boards.
