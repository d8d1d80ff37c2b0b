// What the server still takes on as its memory fills. README.md's Limits says what a user sees.
import runtime
import serving

// The store refuses writes from 75% of the memory limit, and then lets a moderator add only about a
// kilobyte. An overturning brings back far more rows than that, so matches stop 1% and 16 MiB
// sooner, though a very small server still gets 55%.
pub fn has_no_room_for_matches() -> Bool {
  serving.lasts_past(74, pages: (16 << 20) / 4096) and serving.lasts_past(55, pages: 0)
}

// A generous allowance for what clearing one batch of a removed board takes.
const batch_bytes = 8 << 20

// Past `Split.large`, the runtime stops a request or a job that needs as much as a batch does.
pub fn has_room_to_clear_in_request() -> Bool {
  limit = runtime.read(:memory_limit) else return true
  used = runtime.read(:memory) else return true
  used + batch_bytes < serving.Split.large.of(limit)
}
