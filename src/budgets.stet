// Limits the time and the memory that searching may take.
//
// Four things bound a search, and they differ in what happens at the bound.
//
// - The *budget* is the user's limit, on time and bytes for the whole run. At its end a search
//   fails with Exhausted. Unless that was only a share of it (schedules.stet), the run gives up.
//   It never steers a search, so it can't change an answer. It's the only one that --no-limit
//   lifts.
// - *Room* is how many items one try at a sweep may keep in its graph or its paths. Beyond that it
//   fails with TooLarge, and another way is tried: ceilings, more room or the plain search.
//   sweep.stet chooses it from the file's size.
// - *Effort* is how many steps some optional work may take, and the run goes on without its result.
//   Ceilings and forecasts get theirs in proportion to the room, and fail with TooLarge too. The
//   plain search has its own unit (search.stet), and just pauses. It's given some for a second
//   opinion, for locating a misfit, for its first turn at a file, and before it warns.
// - *Care* (ceilings.stet) bounds the work on one record of a nest. Nothing fails there, but the
//   ceiling is higher, and so rules out less.
//
// The last three only choose how the answer is found. But that decides how much of the budget is
// spent, so changing any of them can change which runs give up.
//
// Time and memory aren't measured, since the same files have to have the same outcome however busy
// the machine is. The searches count their work, and multiply the sizes of their lists by the bytes
// in an item. Those are the constants named `…_bytes`, which stand beside the items' types.

// A search has come to the end of its budget, so nothing that it has found can be relied on.
pub data Exhausted {}

// Part of a sweep needs more room or effort than it was given. The run isn't over.
pub data TooLarge {}

// The searches report to this. Only `hold` and `need` stop one, whether for time or for memory, so
// it has to call one of them for each pass over the file, and as any list grows.
pub port Meter {
  spend(work: Work, count: Int)
  set_aside(bytes: Int)             // This much is now in use beside the running search.
  hold(bytes: Int) fails Exhausted  // The running search now has this much in all.
  need(bytes: Int) fails Exhausted  // For a moment, it needs this much more than that.
}

// These were fitted to the times of several hundred slow runs. slow/runaways.py checks them.
pub table Work  | picoseconds: Int {
  byte_scanned  | 60
  mark_scanned  | 17
  byte_stepped  | 600
  spot_allowed  | 20
  number_read   | 18_000
  term          | 11_000
  register      | 2_500
  leap          | 8_000
  pair_sought   | 3_000
  spot_crossed  | 19_000
  hop           | 4_000
  hop_kept      | 12_000
  anchor_test   | 5_000
  move_listed   | 3_000
  footprint     | 12_000
  plain_step    | 5_000
  look_up       | 12_000
  slow_outcome  | 29_000
  slow_ceiling  | 14_000
  state_kept    | 200_000
  sweep_step    | 2_000
  sweep_run     | 30_000
  lap           | 30_000
  table_start   | 75_000
  junction      | 140_000
  park          | 32_000
  slow_park     | 5_500
  path_step     | 11_000
  offset_word   | 3_000
  ceiling_step  | 12_000
  ceiling_round | 80_000
  forecast_step | 8_000
}

// Each doubling of a table that has outgrown the cache makes its items a little slower to reach.
pub inline fn doublings(items: Size, cached: Size) -> Int {
  64 - u64(items / cached).leading_zeros()
}

const millisecond = 1_000_000_000

// A run that takes 20 s and 1.5 GB has to finish, and none may take much over a minute or 2 GB. The
// count of time can be out by half either way, and that of memory by a tenth.
const usual_milliseconds = 40_000
const usual_bytes = 1_800_000_000

// A larger file has more of both, in proportion.
const usual_file_size = 32_000_000

// Searches that run side by side are taken to have this many cores.
const usual_cores = 4

// Times are in picoseconds.
pub type Budget {
  most_time: Int,
  most_bytes: Int,
  time: Int = 0,
  kept: Int = 0,  // The bytes that outlast a search.
  aside: Int = 0,
  held: Int = 0,
}

pub fn Budget.new(time: Int, bytes: Int) -> Budget { Budget { most_time: time, most_bytes: bytes } }
pub fn Budget.unlimited() -> Budget { Budget(Int.max_value(), Int.max_value()) }

pub fn Budget.for_file(size: Size) -> Budget {
  scale = max(size, usual_file_size)
  var budget = Budget(
    usual_milliseconds * millisecond / usual_file_size * scale,
    usual_bytes / 1000 * scale / (usual_file_size / 1000),
  )

  budget.keep(size)
  budget
}

pub Budget is Meter {
  inline fn spend(edit self, work: Work, count: Int) { @time += work.picoseconds * count }
  inline fn set_aside(edit self, bytes: Int) { @aside = bytes }

  inline fn hold(edit self, bytes: Int) fails Exhausted {
    @held = bytes
    @check(0)
  }

  inline fn need(edit self, bytes: Int) fails Exhausted { @check(bytes) }
}

// This is for the tests. `verdicts.settle` isn't allowed to use it.
default Meter = Budget.unlimited()

inline fn Budget.check(self, more: Int) {
  if @time > @most_time or @kept + @aside + @held + more > @most_bytes { fail Exhausted {} }
}

pub fn Budget.keep(edit self, bytes: Int) { @kept += bytes }

// This is for when the results of earlier searches have been dropped.
pub fn Budget.keep_only(edit self, bytes: Int) { @kept = bytes }

// Returns what each of some searches may take, if they run side by side.
pub fn Budget.share(self, count: Int) -> Budget {
  require count > 0

  Budget(
    (@most_time - @time) / max(count, usual_cores) * usual_cores,
    (@most_bytes - @kept) / count,
  )
}

// The same, for just a millisecond.
pub fn Budget.brief_share(self, count: Int) -> Budget {
  share = @share(count)
  Budget { ..share, most_time: min(share.most_time, millisecond) }
}

// Counts the time that some shares took, side by side.
pub fn Budget.charge(edit self, shares: [Budget]) {
  longest_first = shares.map(share => share.time).sorted().reversed()
  for at in 0..longest_first.size by usual_cores { @time += longest_first[at] }
}
