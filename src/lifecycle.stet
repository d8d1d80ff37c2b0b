// A board's life. A new one counts its backlog of earlier matches, and is then ready. A removed one
// has its rows cleared, and its name is then free. Both are done in batches, and neither waits for
// the clock.
part proofs/lifecycle

import tasks
import server/jobs
import server/rules
import server/store
import ./board { Definition }
import ./counting { count_match, has_counted, touches_only }
import ./ledger { Match, Matches, Position }
import ./lookups
import ./memory
import ./moments { first_moment }
import ./owed { one_more_match, same_scores }
import ./rankings { ShareKey }
import ./state { Backlog, Board, Stage, State, database }

// About how many scores a board counts or forgets in one change, while other writers wait.
const batch_size = 500

// `mode` has the boards that a match can reach, and the other two have those with work to do.
pub data BoardIndexes { mode: store.Index<Text>, counting: store.Due, removing: store.Index<Text> }

pub BoardIndexes is store.Indexes<Text, Board> {
  fn add_keys(edit self, name: Text, board: Board) {
    if board.stage is :removing { @removing.add(name) } else { @mode.add(board.definition.mode) }
    if board.stage is :counting(_) { @counting.add(always_due(board.batches)) }
  }
}

// Counting.

// Runs until the server stops, as one of its background jobs.
pub fn count_new_boards() {
  jobs.when_due(
    database,
    state => state.boards.times(it => it.counting),
    (state, _, name) => count_batch(edit state, name),
  )
}

// `jobs.when_due` goes by times, and wants a new one after each step. So each batch has a time of
// its own in the year 0, which has come whatever the clock says.
fn always_due(batch: Int) -> Moment { first_moment + 1ms * batch }

// Adds a board, whose backlog is the matches that it has missed.
pub fn add_board(edit state: State, name: Str, definition: Definition) {
  claim if (old state).has_right_sums() { state.has_right_sums() }
  claim if (old state).has_right_tallies() and lookups.are_right(state.matches) {
    state.has_right_tallies()
  }

  spec was = state
  (from, through) = definition.period.span()
  missed = lookups.last_in_mode(state.matches, definition.mode, from, through)
  prove if lookups.are_right(state.matches) {
    lookups.has_none_after(missed, state.matches.entries(), definition.mode, from, through)
  }

  stage: Stage = match missed {
    some(last) => :counting(Backlog { next: Position { ended_at: from, id: "" }, last })
    none => :ready
  }

  state.boards.insert(name, Board { definition, stage })
  proof {
    if was.has_right_tallies() and lookups.are_right(state.matches) { added(was, state, name) }
  }
}

// Counts one batch of the board's backlog, if it has one.
pub fn count_batch(edit state: State, name: Str, budget: Int = batch_size) {
  require budget > 0
  claim if (old state).has_right_sums() { state.has_right_sums() }
  claim if (old state).has_right_tallies() and lookups.are_right(state.matches) {
    state.has_right_tallies()
  }

  spec was = state
  var board = state.boards.get(name) else panic("the board is there")
  :counting(backlog) = board.stage else return
  board.stage = count_backlog(edit state, name, board, backlog, budget)
  board.batches += 1
  state.boards.put(name, board)
  proof {
    if was.has_right_tallies() and lookups.are_right(state.matches) {
      counted_batch(was, state, name)
    }
  }
}

// Counts whole matches from the backlog, until that's empty or `budget` scores are counted.
fn count_backlog(
  edit state: State,
  name: Str,
  board: Board,
  backlog: Backlog,
  budget: Int,
) -> Stage {
  require budget > 0
  claim result is not :removing
  claim state.rankings.keeps_sums(old state.rankings)
  claim touches_only(name, old state, state)
  claim if state.ledger().is_well_formed()
      and lookups.are_right(state.matches)
      and is_up_to(old state, name, board, :counting(backlog)) {
    is_up_to(state, name, board, result)
  }

  Backlog { next, last } = backlog
  mode = board.definition.mode

  // Every match has a score, so this is more than the budget can cover.
  waiting = lookups.first_in_mode(state.matches, mode, next, last, budget + 1)
  spec was_right = state.ledger().is_well_formed()
    and lookups.are_right(state.matches)
    and is_up_to(state, name, board, :counting(backlog))

  prove if was_right {
    is_up_to(state, name, board, stage_after(state.matches, waiting, last, 0))
  } by {
    skips_to_first(state, name, board, backlog, waiting, budget + 1)
  }

  var counted = 0
  for at, id in waiting {
    invariant if was_right {
      counted >= at and is_up_to(state, name, board, stage_after(state.matches, waiting, last, at))
    }

    played = state.matches.get(id) else panic("the index has just found it")
    if counted >= budget {
      return :counting(Backlog { next: played.position(id), last })
    }

    spec before = state
    count_match(edit state, name, board, id, played)
    counted += played.scores.size
    prove if was_right {
      is_up_to(state, name, board, stage_after(state.matches, waiting, last, at + 1))
    } by {
      counts_next(before, state, name, board, backlog, waiting, budget + 1, at, played)
    }
  }

  :ready
}

// Clearing. That's the cure for full memory, so it has to work then.

// With `may_clear`, a board that has few rows is gone at once. Otherwise it's left to
// `clear_removed_boards`, so call `start_clearing` once the change is saved.
pub fn remove_board(edit state: State, name: Str, may_clear: Bool) {
  claim if (old state).has_right_sums() { state.has_right_sums() }
  claim if (old state).has_right_tallies() { state.has_right_tallies() }

  board = state.boards.get(name) else panic("the board is there")
  state.boards.put(name, Board { ..board, stage: :removing })
  if may_clear { clear_batch(edit state, name, may_free_name: true) }
}

fn clear_batch(edit state: State, name: Str, may_free_name: Bool) {
  claim if (old state).has_right_sums() { state.has_right_sums() }
  claim if (old state).has_right_tallies() { state.has_right_tallies() }

  if state.boards.get(name)?.stage is not some(:removing) { return }
  state.rankings.forget_some(name, batch_size)
  if may_free_name and not state.rankings.has_rows_of(name) { state.boards.remove(name) }
}

// A `database.watch` would need no waking, but every change to the store is slower while one waits.
const board_removed = tasks.Notify.new()

pub fn start_clearing() { board_removed.wake_all() }

// Runs until it's canceled. It has to run beside the server, in a task of main's, which the runtime
// doesn't stop. Smaller batches would fit in a job, but the store takes megabytes more to save
// those.
pub fn clear_removed_boards() {
  while tasks.may_wait() {
    // A request may be stopped between its save and `start_clearing`, so this also looks each
    // second.
    if not board_removed.wait_until(1s, () => not removed_boards().is_empty()) { continue }

    for name in removed_boards() {
      give_turn(name) catch e {
        if tasks.sleep(1s) is not :canceled { Log.line("couldn't clear a removed board: {e}") }
        break
      }
    }
  }
}

fn removed_boards() -> List<Text> { database.state().boards.all_by(it => it.removing).keys() }

// Makes one change for a removed board. Its name is freed in a turn after its last rows went, so
// that there can be a wait between the two.
fn give_turn(name: Str) {
  is_cleared = not database.state().rankings.has_rows_of(name)
  if is_cleared and removed_boards().size == 1 { wait_for_freed_memory() }
  database.change(rules.no_caller(), (state, tx) => {
    tx.allow_when_full()
    clear_batch(edit state, name, may_free_name: is_cleared)
  })
}

// The runtime takes a second or two to count freed memory. The last board stays until then, so that
// whoever sees it go can post a match. Something else may have filled memory, so the wait is short.
fn wait_for_freed_memory() {
  for _ in 0..30 {
    if not memory.has_no_room_for_matches() { return }
    _ = tasks.sleep(100ms)
  }
}
