# Reviews

## 2027-01-07, at 91109e1

**I found no bug.** The cases below were all seen in the built program, and could hurt a user, but each
follows from the ticket or from a gap that the notes name.

### For the owner to decide, worst first
Ann starts in red, and `t` is a season's board of teams, with totals.

1. **A disqualified score can still change a board of teams.** Post m1, which ended at 18:45, with ann 999,
   and disqualify it. Move her to blue since 18:00, which gets 409 `already_played`. Post m2, which ended at
   18:30, with ann 40. `t` has red 40. On a server that never got m1, the move gets 204 and `t` has blue 40.
   SPEC.md and rule 3 say that the board reads as though the score had never been posted, and the ticket
   would accept the move. NOTES.md refuses it on purpose, since the score may be reinstated. Which wins?
2. **One match that gets in ahead of a late change of team blocks it for good.** This is the open question
   in NOTES.md. Post a match of ann's that ended at 18:45, and then move her to blue since 18:00: 409. She
   stays in red, so her match of 20:00 counts for red too, and the change is then refused up to 20:00.
   Nothing can give those points to blue. With two game servers, the one that was cut off can't prevent it.
   A short spell is refused too: with a match of 12:00 posted for red, blue since 10:00 gets 409, even if
   she was back in red by 11:00. Her match of 10:30 then counts for red.
3. **If a game server's clock is ahead, what arrives last wins, whatever its date.** With it 30 s ahead,
   move ann to blue since now + 30 s, and post a match that ended at now + 25 s. It counts for blue, though
   it ended before she joined. And blue since now + 30 s, green since now + 31 s, and then a retry of the
   first all get 204, and leave her in blue. Both follow from the ticket's "means now".
4. **A `since` in the wrong place is ignored, and the change is dated now.** That goes for `?since=` on the
   `PUT`, a body on the `DELETE`, and a misspelled `?sinse=`. Each gets 204, and can't be undone, since the
   right date is then `out_of_order`. A misspelled field in the `PUT`'s body does get 400.
5. **A new board can fill memory, and stop all matches.** With `STET_MEMORY=256M`, a season's board and
   5,400 matches of 200 players over 30 days, define a daily board. It gets 201 and stays `counting`, while
   matches, changes of team and players' tokens get 507. Removing the board cured that. But in two runs at
   64 MB, with 13 new best-of-100 seasons and then a restart, nearly every removal got 507 too. Matches
   worked again once the limit was raised.
6. **A ban can be too large to make,** as README.md says. With matches on 10,000 days and 20 daily boards,
   it got 422, and the player stayed ranked. Real players are unlikely to get there.

### What I tried
- 16,000 random steps against a separate model of the spec: matches sent twice at once, dated changes of
  team, rulings, overturnings, redefined boards and kills. Every kind of board and read agreed.
- Odd times (the year 0, 1969, midnight, leap seconds, microseconds, offsets), names such as `null`, bad
  numbers, foreign cursors and reused idempotency keys. Strangers and all four roles on 22 routes, a
  revoked key, and 600 friends added at once.
- A kill under load and during a board's catching up lost nothing. A second process on the same data, and
  a journal cut in half, were each refused at the start.
- The largest matches on 20 best-of-100 boards, and a tie of 300,000. Rulings on a player with 100,000
  matches took about half a second at most, idle or busy. Paging through a player's 60,000 scores took
  17 s with `board`, and 0.3 s without.
- I didn't try a full disk, a clock that's set back, or a server that runs past midnight.
