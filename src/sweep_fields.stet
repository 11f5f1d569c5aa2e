// How the sweep reads each kind of field. Each `read_` returns whether the same thread goes on.
part of sweep

inline fn Sweep.read_row(edit self, step: Step, stream: Stream, row: Row) -> Bool {
  cell = @node(stream).cell
  if not row.read(@lattice.damaged[cell..], edit @registers) { return false }
  @move_to(stream, Node { cell: cell + row.width })
  @count_bytes(step, stream, @bytes_read(stream), row.width)
  true
}

fn Sweep.read_number(edit self, step: Step, field: NumberField) -> Bool {
  @list_numbers(step, field)

  // Readings that nothing can tell apart need no fork. The last is the one that would be picked.
  if field.into is none
      and @numbers.size > 1
      and @numbers.all(number => number.to == @numbers[0].to) {
    for index in 0..@numbers.size - 1 {
      @leave_footprint(step.instruction, :spare(@numbers[index].spelling()))
    }

    @numbers.remove_range(0, @numbers.size - 1)
  }

  bytes_read = @bytes_read(field.stream)
  @fork(@numbers.size, (edit sweep, move) => {
    number = copy sweep.numbers[move]
    sweep.pass_number(step, field, number, bytes_read)
  })
}

fn Sweep.list_numbers(edit self, step: Step, field: NumberField) {
  steps = @plan.steps[..]
  @numbers.clear()
  numbers.each_value(@lattice, @node(field.stream), field, number => {
    if step.seam is some(seam)
        and not seam.is_in_reach(@lattice, @registers, number.to, field.width) {
      return
    }

    if field.stream.is_main() {
      if not @can_meet_goal(step, number.to, field.width) { return }
      if steps[step.next].anchor is some(anchor) and not anchor.may_hold(@lattice, number.to) {
        return
      }
    } else if steps[step.next].action is :pin(graphs.offset_lane, offset)
        and field.into is some(register) {
      // An index says where a record is, and it's cheaper to look at that now than to fork.
      @registers[register] = number.value
      stated = @value(offset)
      if not @thread.offsets().low <= stated <= @thread.offsets().high { return }
    }

    @numbers.push(number)
  })
}

inline fn Sweep.pass_number(
  edit self,
  step: Step,
  field: NumberField,
  number: Number,
  bytes_read: i128,
) {
  if field.into is some(register) { @registers[register] = number.value }
  if number.enters_spot() {
    @leave_footprint(step.instruction, :number(number.spelling()))
  }

  @move_to(field.stream, number.to)
  @count_bytes(step, field.stream, bytes_read, field.width)
}

// Adds to a stream's count, and goes on to the next step. An offset that will never be looked at is
// left alone, so that it doesn't spread.
inline fn Sweep.count_bytes(edit self, step: Step, stream: Stream, before: i128, size: Int) {
  if not stream.is_main() {
    @registers[stream.bytes_read] = before + size
  } else if step.is_offset_live {
    @thread.add(offset_lane, i32(size))
  }

  @thread.at = u32(step.next)
}

// A table's count is in a register, which a fork doesn't put back between its moves.
inline fn Sweep.bytes_read(self, stream: Stream) -> i128 { @registers[stream.bytes_read] }

inline fn Sweep.leave_footprint(edit self, instruction: Int, passage: Passage) {
  footprint = Footprint { instruction, passage }
  @thread.trail = @graph.extend_trail(@thread.trail, footprint)
}

// What follows a run can often be checked without knowing where it ends, as an index entry or the
// end of a chunk can. So that's done first, and just once for all its ends.
inline fn Sweep.read_run(edit self, step: Step, run: RunField, stated: i128) -> Bool {
  if not 0 <= stated <= @plan.most_bytes { return false }
  stream = run.field.stream
  size = Int(stated)
  from = @node(stream)
  @count_bytes(step, stream, @bytes_read(stream), size)
  is_main = stream.is_main()
  if is_main and not @coast(has_place: false) { return false }

  steps = @plan.steps[..]
  waiting = steps[@thread.at]
  Meter.spend(:sweep_run, 1)
  @ends.clear()
  anchor = if is_main { waiting.anchor } else { none }
  alphabet = run.field.alphabet
  if anchor is some(known) and known.suits(@lattice, from, size, alphabet) {
    known.each_end(@lattice, from, size, alphabet, @bytes_left(waiting), end => {
      if @can_meet_goal(waiting, end, 0) { @add_end(end) }
    })
  } else {
    runs.each_end(@lattice, from, size, alphabet, ends => {
      usable = if is_main {
        @ends_that_meet_goal(waiting, ends)
      } else {
        Span { low: 0, high: ends.more }
      }

      if anchor is some(known) {
        return known.sift(@lattice, ends, usable, end => @add_end(end))
      }

      for index in usable.low..usable.high + 1 { @add_end(ends.node(index)) }
    })
  }

  if is_main and waiting.action is :repeat(round) and round.least_bytes is not none {
    while @ends.last() is some(end) and not @leaves_space(round, end) { _ = @ends.pop() }
  }

  goes_on = @fork(@ends.size, (edit sweep, move) => {
    to = copy sweep.ends[move]
    sweep.pass_run(step, run, Run { from, to, sizes: Span.only(size) })
  })

  goes_on and not @gives_way()
}

inline fn Sweep.add_end(edit self, end: Node) {
  @ends.push(end)
  Meter.spend(:move_listed, 1)
  Meter.need(@move_memory())
}

inline fn Sweep.add_run(edit self, run: Run) {
  @runs.push(run)
  Meter.spend(:move_listed, 1)
  Meter.need(@move_memory())
}

inline fn Sweep.pass_run(edit self, step: Step, field: RunField, run: Run) {
  @move_to(field.field.stream, run.to)
  after = @lattice.next_whole_cell(run.to)
  if not field.is_skipped and @lattice.spots_between(run.from.cell, after) > 0 {
    @leave_footprint(step.instruction, :run(run))
  }
}

fn Sweep.read_until(edit self, step: Step, field: RunField, terminator: u8?) -> Bool {
  stream = field.field.stream
  @runs.clear()
  runs.each_until(@lattice, @node(stream), terminator, field.field.alphabet, run => {
    if field.sizes is not :told_apart { return @add_run(run) }
    for size in run.sizes.low..=run.sizes.high { @add_run(Run { ..run, sizes: Span.only(size) }) }
  })

  if @graph.size() + @runs.size > @room { fail TooLarge {} }
  bytes_read = @bytes_read(stream)
  @fork(@runs.size, (edit sweep, move) => {
    run = copy sweep.runs[move]
    sweep.pass_run(step, field, run)
    sweep.count_bytes(step, stream, bytes_read, run.sizes.low)
    slack = i32(run.sizes.high - run.sizes.low)
    if field.sizes is :summed and slack > 0 {
      sweep.thread.bounds.high[offset_lane] += slack
      sweep.add_junction(1, slack)
    }
  })
}

// Tries a table's start at each node from the main stream's onward, the earliest first, apart from
// those that a clue or a tail rules out.
fn Sweep.guess(edit self, step: Step, cursor: Size, clue: Clue?, tail: Tail?) -> Bool {
  var landmark = clues.no_landmark()
  if clue is some(known) and @thread.offsets().is_single() {
    landmark = known.landmark(@value(known.value))
  }

  var first = @node(main_stream), left = Span { low: 0, high: @plan.most_bytes }
  if tail is some(sizes) {
    left = Span.only(@total_of(sizes) else return false)
    earliest = @lattice.damaged.size - left.high * @lattice.spot_width
    if earliest > first.cell { first = Node { cell: earliest } }
  }

  @ends.clear()
  landmark.each_start(@lattice, first, node => {
    if left.overlap(@lattice.bytes_after(node)).is_empty() { return }

    // Each start has a thread that's parked, as well as an edge.
    if @graph.size() + 4 * @ends.size > @room { fail TooLarge {} }
    @add_end(node)
  })

  @ends.reverse()
  @fork(@ends.size, (edit sweep, move) => {
    start = copy sweep.ends[move]
    sweep.leave_footprint(step.instruction, :choice(start))
    sweep.registers[cursor] = start.number()
    sweep.thread.at = u32(step.next)
  })
}

// Returns none if no original has room for one of the sizes.
fn Sweep.total_of(edit self, sizes: Tail) -> Int? {
  var total = 0
  for size in sizes {
    value = @value(size)
    if not 0 <= value <= @plan.most_bytes { return none }
    total += Int(value)
  }

  total
}

// Notes what the offset can come to by the end of a series, as the goal of its steps.
fn Sweep.forecast(edit self, step: Step, series: Series, goal: Goal) -> Bool {
  offsets = @thread.offsets()
  @registers[main_stream.cursor] = @thread.cursor
  @registers[main_stream.bytes_read] = offsets.low
  var last = Span { low: 0, high: @plan.most_bytes }
  if (offsets.is_single() or not step.is_offset_live)
      and forecasts.bytes_left(series, @lattice, @registers, edit @forecast_effort) is some(left) {
    if left.is_empty() { return false }
    last = Span { low: offsets.low + left.low, high: offsets.high + left.high }
  }

  (@registers[goal.least], @registers[goal.most]) = (last.low, last.high)
  @thread.at = u32(step.next)
  true
}

// Whether a step's goal can still be met, if the main stream gets to a node in `size` more bytes.
inline fn Sweep.can_meet_goal(self, step: Step, node: Node, size: Int) -> Bool {
  left = @bytes_left(step) else return true
  not left.plus(-size).overlap(@lattice.bytes_after(node)).is_empty()
}

// Returns the positions in a stretch from which a step's goal can still be met.
inline fn Sweep.ends_that_meet_goal(self, step: Step, ends: Stretch) -> Span {
  all = Span { low: 0, high: ends.more }
  left = @bytes_left(step) else return all
  after = @lattice.bytes_after(ends.first)
  all.overlap(Span { low: after.low - left.high, high: after.high - left.low })
}

// Returns how many more bytes the original must have, if this step has a goal.
inline fn Sweep.bytes_left(self, step: Step) -> Span? {
  goal = try step.goal
  (least, most) = (@registers[goal.least], @registers[goal.most])
  if most < 0 or least > @plan.most_bytes { return Span.only(-1) }
  Span { low: Int(least) - @thread.offsets().high, high: Int(most) - @thread.offsets().low }
}
