// How the sweep's threads fork, wait and merge, and what that adds to the graph.
part of sweep

data Thread {
  at: u32,                   // Its next step.
  cursor: i32 = 0,           // The number of the main stream's node.
  edge: i32,                 // The edge that it's on.
  trail: i32 = missing,      // What it has read on that edge.
  gain: Totals = no_totals,  // What that has added to its totals.
  bounds: Bounds,
}

// This includes its place in the agenda, but not its key.
const parked_thread_bytes = 88

inline fn Thread.add(edit self, lane: Int, amount: i32) {
  @gain[lane] += amount
  @bounds.low[lane] += amount
  @bounds.high[lane] += amount
}

inline fn Thread.offsets(self) -> Span { @bounds.lane(offset_lane) }

// Calls `make` for each move, last first, as the plain search tries them. Each call has to set
// every register that any move does. Returns whether there's just one, so that the same thread goes
// on.
inline fn Sweep.fork(edit self, move_count: Size, make: fn(edit Sweep, Int)) -> Bool {
  if move_count == 1 {
    make(edit self, 0)
    return true
  }

  if move_count == 0 { return false }
  Meter.need(graphs.edge_bytes * move_count)
  @add_junction(move_count)
  parent = copy @thread
  for index in 0..move_count {
    @thread = Thread { ..parent, edge: parent.edge + i32(index) }
    make(edit self, move_count - 1 - index)
    @park()
    @report_memory()
  }

  false
}

// Requires a total to have one value. A count is then done with, and goes back to 0.
inline fn Sweep.pin(edit self, lane: Int, value: i128) -> Bool {
  Span { low, high } = @thread.bounds.lane(lane)
  if not low <= value <= high { return false }
  if low < high {
    @thread.bounds.low[lane] = i32(value)
    @thread.bounds.high[lane] = i32(value)
    @add_junction(1)
  }

  if lane != offset_lane { @thread.add(lane, -i32(value)) }
  true
}

// Ends the thread's edge at a junction that has its bounds, and puts it on the first edge from
// there.
inline fn Sweep.add_junction(edit self, edge_count: Size, slack: i32 = 0) {
  Meter.spend(:junction, 1)
  @graph.close_edge(@thread.edge, @thread.trail, @thread.gain, slack)
  @thread.edge = @graph.add_junction(@thread.bounds, edge_count)
  @thread.trail = missing
  @thread.gain = no_totals
}

// Parks the thread if another could still catch up with it.
inline fn Sweep.gives_way(edit self) -> Bool {
  if @agenda.is_empty() or not @agenda.has_behind(@progress()) { return false }
  @park()
  true
}

// No cursor ever goes back. One that's no longer needed may have been left by another thread.
inline fn Sweep.progress(self) -> Int {
  var sum = Int(@thread.cursor)
  for cursor in @plan.steps[@thread.at].cursors { sum += Int(@registers[cursor]) }
  sum
}

inline fn Sweep.park(edit self) {
  steps = @plan.steps[..]
  step = steps[@thread.at]
  var hash = mix(step.label, if step.is_offset_key { u64(@thread.offsets().low) } else { 0 })
  for register in step.key { hash = mix(hash, u64.wrap(@registers[register])) }

  Meter.spend(:park, 1)
  Meter.spend(:slow_park, budgets.doublings(@parked.size, cached: 64))
  Meter.spend(:register, step.key.size)
  slot = @agenda.add(u32(@progress()), u32(hash >> 32))
  if slot == @parked.size {
    @parked.push(@thread)
    @keys.grow_by(@key_size, 0)
  } else {
    @parked[slot] = @thread
  }

  for index, register in step.key { @keys[slot * @key_size + index] = @registers[register] }
}

inline fn mix(hash: u64, value: u64) -> u64 {
  (hash.rotate_left(32) ^ value) *% 0x9e37_79b9_7f4a_7c15
}

// Makes the earliest thread the running one, merged with all that are in the same state. Returns
// false if there's none.
inline fn Sweep.resume(edit self) -> Bool {
  ticket = @agenda.pop() else return false
  @thread = @parked[ticket.slot]
  steps = @plan.steps[..]
  step = steps[@thread.at]
  for index, register in step.key {
    @registers[register] = @keys[ticket.slot * @key_size + index]
  }

  var has_merged = false
  while @agenda.tied_with(ticket) is some(slot) and @is_same_state(slot, step) {
    _ = @agenda.pop()
    other = @parked[slot]
    @thread.bounds.include(other.bounds)
    @graph.close_edge(other.edge, other.trail, other.gain, 0)
    has_merged = true
  }

  if has_merged { @add_junction(1) }
  true
}

inline fn Sweep.is_same_state(self, slot: i32, step: Step) -> Bool {
  other = @parked[slot]
  if other.at != @thread.at or other.cursor != @thread.cursor { return false }
  if step.is_offset_key and other.offsets() != @thread.offsets() { return false }
  for index, register in step.key {
    if @keys[slot * @key_size + index] != @registers[register] { return false }
  }

  true
}
