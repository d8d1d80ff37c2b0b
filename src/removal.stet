// How a removed board's rows are cleared. That's the cure for full memory, so it has to work then.
import runtime
import serving
import tasks
import server/rules
import ./counting { batch_size }
import ./matches { has_no_room_for_matches }
import ./state { State, database }

// A generous allowance for what clearing one batch takes.
const batch_bytes = 8 << 20

// Past `Split.large`, the runtime stops a request or a job that needs as much as a batch does.
pub fn may_clear_in_request() -> Bool {
  limit = runtime.read(:memory_limit) else return true
  used = runtime.read(:memory) else return true
  used + batch_bytes < serving.Split.large.of(limit)
}

pub fn clear_batch(edit state: State, name: Str) {
  claim if (old state).has_right_sums() { state.has_right_sums() }
  claim if (old state).has_right_tallies() { state.has_right_tallies() }

  if state.boards.get(name)?.stage is some(:removing) {
    state.rankings.forget_some(name, batch_size)
  }
}

pub fn free_name_if_cleared(edit state: State, name: Str) {
  claim if (old state).has_right_sums() { state.has_right_sums() }
  claim if (old state).has_right_tallies() { state.has_right_tallies() }

  if state.boards.get(name)?.stage is some(:removing) and not state.rankings.has_rows_of(name) {
    state.boards.remove(name)
  }
}

// Runs until it's canceled. It has to run beside the server, in a task of main's, which the runtime
// doesn't stop. Smaller batches would fit in a job, but the store takes megabytes more to save
// those.
pub fn clear_removed_boards() {
  while tasks.may_wait() {
    take_turns() catch e {
      if tasks.sleep(1s) is not :canceled { Log.line("couldn't clear a removed board: {e}") }
    }
  }
}

// A `database.watch` would need no waking, but every change to the store is slower while one waits.
const board_removed = tasks.Notify.new()

// Call this once a removal is saved.
pub fn start_clearing() { board_removed.wake_all() }

// Waits for a board to be removed, and then gives each such board one change.
fn take_turns() {
  // A request may be stopped between its save and `start_clearing`, so this looks each second too.
  if not board_removed.wait_until(1s, () => not removed_boards(database.state()).is_empty()) {
    return
  }

  for name in removed_boards(database.state()) {
    is_cleared = not database.state().rankings.has_rows_of(name)
    if is_cleared and removed_boards(database.state()).size == 1 { wait_for_freed_memory() }
    database.change(rules.no_caller(), (state, tx) => {
      tx.allow_when_full()
      if is_cleared {
        free_name_if_cleared(edit state, name)
      } else {
        clear_batch(edit state, name)
      }
    })
  }
}

fn removed_boards(state: State) -> List<Text> { state.boards.all_by(it => it.removing).keys() }

// The runtime takes a second or two to count freed memory. The last board stays until then, so that
// whoever sees it go can post a match. Something else may have filled memory, so the wait is short.
fn wait_for_freed_memory() {
  for _ in 0..30 {
    if not has_no_room_for_matches() { return }
    _ = tasks.sleep(100ms)
  }
}
