# Reviews

## 2027-01-07, second review, at c79f902

I looked where the review below didn't. **I found two small bugs.** Neither loses a score or changes a rank.
Cases that move the clock were seen in scenario tests of the real `main`, and the rest in the built program.

### Bugs, worst first
1. **A new board stops counting for as long as the clock was set back.**
   - Input: at 09:00, post 60 matches of 200 players in one mode, and define a season's board of totals for
     it, which gets 201 and `counting`. Straight away, set the clock back an hour (`move_clock(-1h)`).
   - Right answer: the board is ready within 2 s, as it is when the clock is left alone. README.md says that
     a new board catches up, and none of NOTES.md's rules for a clock that's set back makes it wait.
   - What it did: its leaders still got 409 `still_counting` 51 minutes later, even after a restart. It was
     ready once the clock had passed 09:00 again. Removing it and defining it again also cured that.
2. **`GET /disqualifications` isn't always newest first.**
   - Input: post a match with ann and bo. At 09:00 disqualify ann's score, set the clock back an hour, and
     disqualify bo's. Then read `GET /disqualifications?limit=1`.
   - Right answer: bo's ruling, since README.md says "newest first". `GET /bans` gives bo's after the same steps.
   - What it did: it gave ann's. So a tool that reads down to the last ruling that it knows would miss bo's.
   - It happens with a steady clock too. Disqualify p199, p198 and so on to p000 in one match, each after the
     last one's reply. The list should run from p000 to p199, but in three runs, 86 to 106 were out of place.
     Rulings with the same `at`, which is in milliseconds, came in the wrong order.

### For the owner to decide, worst first
The six cases of the review below are still open.

1. **One match that's posted while the server's clock is fast stops a season's movement for everyone.**
   NOTES.md says that "today" then stays at that match's day. Post ann 10 and bo 5 on 1 March, and cy 1 while
   the clock wrongly says 1 April. Put the clock right, and post bo 50 on 2 March. Bo went from 2nd to 1st,
   but his `yesterday` is 1st with 55, and `places_gained` is 0. Movement was still stuck on 20 March, until
   cy's fair score was disqualified. Even then, her change of team since 20 March got 409 `already_played`.
2. **Paging through a daily board across midnight switches days with no warning.** Read `leaders?limit=2`
   with no `day` at 23:59:59, and pass its `next` at 00:00:01. That gets 200 with the top of the new day's
   table, and no reply says which day it shows. Passing `day` avoids it.
3. **A write can be acknowledged just after the data folder is replaced.** With the server running, move the
   folder away and put a copy in its place. The next match got 201, and was missing after a restart on the
   copy. Matches from 2 s later got 503, though `/healthz` still gave 200. README.md doesn't say how to back
   up or restore the data.

### What I tried
- 9,000 calls against a separate model, on 12 boards, across many midnights, a season's first and last days,
  power cuts, and clocks set back by up to two days. Leaders, movement and teams agreed. After a step back of
  under a minute, a new match is dated as if the clock had stood still, which is the store's documented way.
- Data that was written by the builds at 596b8da, 7c5611d and 638924d, each killed while a board was
  counting. It opened in today's build, directly and by way of the others, and agreed with the model.
- Writes and syncs that failed with "no space" or an I/O error, always or now and then. Each match was either
  acknowledged and kept, or refused and absent, and the server recovered without a restart.
- A data file that was missing, emptied or had a byte changed: the server refused to start, or had lost
  nothing. A data folder that's reached through a link worked.
- Revoking keys when memory is full, at 64 and 256 MB, before and after a restart. It worked.
- A ban and its lift for 10,000 matches in 49 modes, with 1,000 boards defined, took about 0.5 s each. Rulings
  in a team of 400,000 on 20 boards took under 0.4 s. Over 1,500 bans and lifts, each showed at once on other
  connections, as did each replaced token, and memory didn't grow.
- Repeated requests for tokens and keys under one idempotency key, doubled and stray JSON fields, odd reasons,
  and cursors with the longest names.
- I didn't try a disk that's really full, so not whether the store's reserve then lets rulings through. Nor
  did I try the backup tool.

## 2027-01-07, at 91109e1

**I found no bug.** The cases below were all seen in the built program, and could hurt a user, but each
follows from the ticket or from a gap that the notes name.

### For the owner to decide, worst first
Ann starts in red, and `t` is a season's board of teams, with totals.

1. **A disqualified score can still change a board of teams.** Post m1, which ended at 18:45, with ann 999,
   and disqualify it. Move her to blue since 18:00, which gets 409 `already_played`. Post m2, which ended at
   18:30, with ann 40. `t` has red 40. On a server that never got m1, the move gets 204 and `t` has blue 40.
   SPEC.md and rule 3 say that the board reads as though the score had never been posted, and the ticket
   would accept the move. NOTES.md refuses it on purpose, since the score may be reinstated. Which wins?
2. **One match that gets in ahead of a late change of team blocks it for good.** This is the open question
   in NOTES.md. Post a match of ann's that ended at 18:45, and then move her to blue since 18:00: 409. She
   stays in red, so her match of 20:00 counts for red too, and the change is then refused up to 20:00.
   Nothing can give those points to blue. With two game servers, the one that was cut off can't prevent it.
   A short spell is refused too: with a match of 12:00 posted for red, blue since 10:00 gets 409, even if
   she was back in red by 11:00. Her match of 10:30 then counts for red.
3. **If a game server's clock is ahead, what arrives last wins, whatever its date.** With it 30 s ahead,
   move ann to blue since now + 30 s, and post a match that ended at now + 25 s. It counts for blue, though
   it ended before she joined. And blue since now + 30 s, green since now + 31 s, and then a retry of the
   first all get 204, and leave her in blue. Both follow from the ticket's "means now".
4. **A `since` in the wrong place is ignored, and the change is dated now.** That goes for `?since=` on the
   `PUT`, a body on the `DELETE`, and a misspelled `?sinse=`. Each gets 204, and can't be undone, since the
   right date is then `out_of_order`. A misspelled field in the `PUT`'s body does get 400.
5. **A new board can fill memory, and stop all matches.** With `STET_MEMORY=256M`, a season's board and
   5,400 matches of 200 players over 30 days, define a daily board. It gets 201 and stays `counting`, while
   matches, changes of team and players' tokens get 507. Removing the board cured that. But in two runs at
   64 MB, with 13 new best-of-100 seasons and then a restart, nearly every removal got 507 too. Matches
   worked again once the limit was raised.
6. **A ban can be too large to make,** as README.md says. With matches on 10,000 days and 20 daily boards,
   it got 422, and the player stayed ranked. Real players are unlikely to get there.

### What I tried
- 16,000 random steps against a separate model of the spec: matches sent twice at once, dated changes of
  team, rulings, overturnings, redefined boards and kills. Every kind of board and read agreed.
- Odd times (the year 0, 1969, midnight, leap seconds, microseconds, offsets), names such as `null`, bad
  numbers, foreign cursors and reused idempotency keys. Strangers and all four roles on 22 routes, a
  revoked key, and 600 friends added at once.
- A kill under load and during a board's catching up lost nothing. A second process on the same data, and
  a journal cut in half, were each refused at the start.
- The largest matches on 20 best-of-100 boards, and a tie of 300,000. Rulings on a player with 100,000
  matches took about half a second at most, idle or busy. Paging through a player's 60,000 scores took
  17 s with `board`, and 0.3 s without.
- I didn't try a full disk, a clock that's set back, or a server that runs past midnight.
