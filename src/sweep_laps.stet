// The sweep's inner loop. It passes each record that can only be read in one way, and leaves any
// other to the ordinary steps, so all that it has to get right is when to stop.
part of sweep

// This many bytes ahead of a record are fetched into the cache while it's read.
const prefetch_distance = 1536

// Returns false if the thread has ended or been parked. Otherwise it's at the start of a lap.
simd fn Sweep.run_laps(edit self, step: Step, lap: Lap) -> Bool {
  start = @node(main_stream)
  if start.phase is not :before or not runs.can_count(@lattice, lap.alphabet) { return true }
  offsets = @thread.offsets()
  if lap.entry is not none and not offsets.is_single() { return true }
  if lap.needs_guess is some(condition) and @holds(condition) { return true }

  lattice = @lattice
  damaged = lattice.damaged
  most_laps = if lap.round.lane is some(lane) {
    @thread.bounds.lane(lane).low
  } else {
    damaged.size
  }

  limit = if lap.round.limit is some(limit) { Int(@value(limit)) } else { Int.max_value() }
  left_at_first = @bytes_left(step)
  var table_progress = @progress() - start.number()

  // `all_lone` has some spots that have been passed without a footprint, and are all lone endings.
  var cell = start.cell, passed = 0, laps = 0, gives_way = false
  var all_lone = EvenRun.empty(lattice, lattice.spot_at(cell), lap.alphabet)
  while laps < most_laps and lap.row.is_clear(lattice, cell) {
    Meter.spend(:lap, 1)
    Meter.spend(:term, @plan.steps[lap.run_instruction].terms)
    for line in 0..3 { damaged.prefetch(cell + prefetch_distance + 64 * line) }
    lattice.spots.prefetch(cell + 4 * prefetch_distance)
    if not lap.row.read(damaged[cell..], edit @registers) { return false }
    stated = @value(lap.size)
    if not 0 < stated <= damaged.size { break }

    (from, size) = (cell + lap.row.width, Int(stated))
    after = passed + lap.row.width + size
    if offsets.high + after >= limit { break }
    clear = runs.clear_ends(lattice, from, all_lone.end_spot, size) else break

    var ends = copy clear.cells
    if left_at_first is some(left) {
      rest = lattice.bytes_between(ends.high, damaged.size, lattice.spots.count - clear.end_spot)
      ends = ends.overlap(
        Span { low: rest.low - left.high, high: rest.high - left.low }.plus(ends.high + after)
      )
    }

    if ends.is_empty() { return false }
    ends.high = runs.scan(lattice, lap.alphabet, from, ends.high)
    if ends.is_empty() { return false }
    count = ends.high - ends.low + 1
    if count > 32 { break }
    passing = if step.anchor is some(anchor) {
      anchor.passing(lattice, ends.low, count)
    } else {
      (u64(1) << count) - 1
    }

    if passing == 0 { return false }
    if not passing.is_power_of_two() { break }
    to = ends.low + passing.trailing_zeros()

    if lap.entry is some(entry) {
      entry_cell = @node(entry.stream).cell
      if not entry.row.is_clear(lattice, entry_cell) { break }
      if not entry.row.read(damaged[entry_cell..], edit @registers) { return false }
      if @value(entry.offset) != offsets.low + after { return false }
      @registers[entry.stream.cursor] = Node { cell: entry_cell + entry.row.width }.number()
      @registers[entry.stream.bytes_read] += entry.row.width
      table_progress += Node { cell: entry.row.width }.number()
    }

    run = Run { from: Node { cell: from }, to: Node { cell: to }, sizes: Span.only(size) }
    @pass_spots(lap, run, clear.cells.high - to, clear.end_spot, edit all_lone)
    (cell, passed, laps) = (to, after, laps + 1)
    gives_way = not @agenda.is_empty() and @agenda.has_behind(run.to.number() + table_progress)
    if gives_way { break }
  }

  if laps == 0 { return true }
  @leave_even_run(lap, all_lone)
  @move_to(main_stream, Node { cell })
  if step.is_offset_live { @thread.add(offset_lane, i32(passed)) }
  for lane in 1..graphs.lane_count { @thread.add(lane, i32(laps * lap.counts[lane])) }
  if gives_way { @park() }
  not gives_way
}

// Notes a run that reads this many spots as CR LF. Most read none, and those share one footprint.
inline fn Sweep.pass_spots(
  edit self,
  lap: Lap,
  run: Run,
  pairs: Int,
  end_spot: Int,
  edit all_lone: EvenRun,
) {
  even = EvenRun { ..all_lone, first_spot: all_lone.end_spot, end_spot, pairs: Span.only(pairs) }
  can_choose = even.can_choose(@lattice, run)
  if pairs == 0 and can_choose {
    all_lone.end_spot = end_spot
    return
  }

  @leave_even_run(lap, all_lone)
  (all_lone.first_spot, all_lone.end_spot) = (end_spot, end_spot)
  if can_choose { return @leave_even_run(lap, even) }
  @leave_footprint(lap.run_instruction, :run(run))
}

inline fn Sweep.leave_even_run(edit self, lap: Lap, even: EvenRun) {
  if even.first_spot < even.end_spot { @leave_footprint(lap.run_instruction, :even(even)) }
}
