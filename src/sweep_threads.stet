// How the sweep's threads fork, wait and merge, and what that adds to the graph.
part of sweep

import arrays

data Thread {
  at: Int,                     // Its next step.
  edge: i32,                   // The edge that it's on.
  trail: i32 = missing,        // What it has read on that edge.
  origin: Totals = no_totals,  // The lower bounds where that edge began.
  spread: Totals = no_totals,  // How far each upper bound is above the lower.
}

data Parked { thread: Thread, low: Totals }

// Calls `make` for each move, last first, as the plain search tries them. Each call has to set all
// that any move changes. Returns whether there's just one, so that the same thread goes on.
inline fn Sweep.fork(edit self, move_count: Size, make: fn(edit Sweep, Int)) -> Bool {
  if move_count == 1 {
    make(edit self, 0)
    return true
  }

  if move_count == 0 { return false }
  @start_edge(@bounds(), move_count)
  parent = copy @thread
  for index in 0..move_count {
    @thread = Thread { ..parent, edge: parent.edge + i32(index) }
    make(edit self, move_count - 1 - index)
    @park()
  }

  false
}

// Requires a total to have one value. A count is then done with, and goes back to 0.
inline fn Sweep.pin(edit self, lane: Int, value: i128) -> Bool {
  register = @plan.lanes[lane]
  lowest = @registers[register]
  if not lowest <= value <= lowest + @thread.spread[lane] { return false }
  if @thread.spread[lane] > 0 {
    var bounds = @bounds()
    (bounds.low[lane], bounds.high[lane]) = (i32(value), i32(value))
    @start_edge(bounds, 1)
  }

  if lane != offset_lane { @registers[register] = 0 }
  true
}

inline fn Sweep.bounds(self) -> Bounds {
  lanes = @plan.lanes
  low = arrays.map(lanes, register => i32(@registers[register]))
  Bounds { low, high: graphs.plus(low, @thread.spread) }
}

// Ends the thread's edge at a new junction, and returns the first edge from there.
inline fn Sweep.end_edge(edit self, bounds: Bounds, edge_count: Size, slack: i32 = 0) -> i32 {
  gain = graphs.minus(@bounds().low, @thread.origin)
  @graph.close_edge(@thread.edge, @thread.trail, gain, slack)
  @graph.add_junction(bounds, edge_count)
}

// The same, and puts the thread on that edge.
fn Sweep.start_edge(edit self, bounds: Bounds, edge_count: Size, slack: i32 = 0) {
  edge = @end_edge(bounds, edge_count, slack)
  @thread = Thread {
    at: @thread.at,
    edge,
    origin: bounds.low,
    spread: graphs.minus(bounds.high, bounds.low),
  }

  @set_totals(bounds.low)
}

inline fn Sweep.set_totals(edit self, low: Totals) {
  for lane in 0..lane_count { @registers[@plan.lanes[lane]] = low[lane] }
}

// Parks the thread if another could still catch up with it.
inline fn Sweep.gives_way(edit self) -> Bool {
  if @agenda.is_empty() or not @agenda.has_behind(@progress()) { return false }
  @park()
  true
}

// No cursor ever goes back. One that's no longer needed may have been left by another thread.
inline fn Sweep.progress(self) -> Int {
  var sum = Int(@registers[main_stream.cursor])
  for cursor in @plan.cursors {
    if @plan.steps[@thread.at].key.has(cursor) { sum += Int(@registers[cursor]) }
  }

  sum
}

fn Sweep.park(edit self) {
  steps = @plan.steps[..]
  key = steps[@thread.at].key[..]
  var hash = u64(@thread.at)
  for register in key {
    hash = (hash ^ u64.wrap(@registers[register])) *% 0x9e37_79b9_7f4a_7c15
  }

  slot = @agenda.add(u32(@progress()), u32(hash >> 32))
  parked = Parked { thread: @thread, low: @bounds().low }
  if slot == @parked.size {
    @parked.push(parked)
    @keys.grow_by(@key_size, 0)
  } else {
    @parked[slot] = parked
  }

  for index, register in key { @keys[slot * @key_size + index] = @registers[register] }
}

// Makes the earliest thread the running one, merged with all that are in the same state. Returns
// false if there's none.
fn Sweep.resume(edit self) -> Bool {
  ticket = @agenda.pop() else return false
  Parked { thread, low } = @parked[ticket.slot]
  steps = @plan.steps[..]
  key = steps[thread.at].key[..]
  for index, register in key {
    @registers[register] = @keys[ticket.slot * @key_size + index]
  }

  @thread = thread
  @set_totals(low)

  var bounds = @bounds(), has_merged = false
  while @agenda.tied_with(ticket) is some(slot) and @is_same_state(slot, key) {
    _ = @agenda.pop()
    other = @parked[slot]
    bounds.include(Bounds { low: other.low, high: graphs.plus(other.low, other.thread.spread) })
    gain = graphs.minus(other.low, other.thread.origin)
    @graph.close_edge(other.thread.edge, other.thread.trail, gain, 0)
    has_merged = true
  }

  if has_merged { @start_edge(bounds, 1) }
  true
}

inline fn Sweep.is_same_state(self, slot: i32, key: [Size]) -> Bool {
  if @parked[slot].thread.at != @thread.at { return false }
  for index, register in key {
    if @keys[slot * @key_size + index] != @registers[register] { return false }
  }

  true
}
