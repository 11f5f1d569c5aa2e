// Finds the same readings as search.stet, in one pass from the start of the file to its end.
//
// A thread runs the plan on the lattice, and forks where there's more than one move. The thread
// that has got least far goes first, so all those that come to the same state are there together,
// and go on as one. That's the dynamic program, and it needs no table of past states. Threads merge
// even if their offsets or counts differ, and keep only bounds on those. What they read is recorded
// in a Graph, in which paths.stet then finds exactly what fits.
part sweep_fields, sweep_laps, sweep_threads

import ./agendas { Agenda }
import ./budgets { Meter, TooLarge }
import ./ceilings { Care, Ceilings }
import ./clues { Clue }
import ./expressions { Condition, Expression, register_bytes }
import ./findings { Findings, Footprint, Passage }
import ./forecasts
import ./graphs { Bounds, Graph, Totals, missing, no_totals, offset_lane }
import ./laps { Lap }
import ./lattices { Lattice, Node }
import ./layouts { Layout, NumberField, Stream, main_stream }
import ./magnitudes
import ./nests { Nest }
import ./numbers { Number }
import ./outlines { Outline }
import ./paths { Paths }
import ./plans { Goal, Plan, Round, RunField, Step }
import ./rows { Row }
import ./runs { EvenRun, Run, Stretch }
import ./series { Series }
import ./spans { Span }
import ./tails { Tail }

// With files below this size, counted once for each stream, every total and node fits in an i32.
const largest_input = (1 << 29) - 1

// If the sweep gives up, the plain search has to be used. It needs less room for a layout that
// rules out very little, and it alone can tell where arithmetic overflows.
pub type Outcome = fits(Findings) | misfit | gave_up

pub fn sweep(layout: Layout, lattice: Lattice, least_room: Int = 1 << 20) -> Outcome {
  if not can_sweep(layout, lattice) { return :gave_up }

  room = least_room + room_for(lattice)
  if Nest.of(layout) is some(nest) {
    // Ceilings take time, and aren't needed if false records soon fail by themselves.
    { return find(layout, lattice, room / 4) } catch TooLarge {} {}
    { return find_in_nest(layout, lattice, nest, 4 * room) } catch TooLarge {} {}
  }

  find(layout, lattice, room) catch TooLarge {} { :gave_up }
}

// For when `sweep` has given up. This may take a gigabyte. It does without ceilings, which have had
// all the room that they can use.
pub fn sweep_with_ample_room(layout: Layout, lattice: Lattice) -> Outcome {
  if not can_sweep(layout, lattice) { return :gave_up }
  find(layout, lattice, (1 << 24) + room_for(lattice)) catch TooLarge {} { :gave_up }
}

fn can_sweep(layout: Layout, lattice: Lattice) -> Bool {
  lattice.damaged.size * (1 + layout.table_cursors().size) <= largest_input
    and magnitudes.cannot_overflow(layout, 1 << 32)
}

fn room_for(lattice: Lattice) -> Int { lattice.damaged.size / 4 + 2 * lattice.spots.count }

fn find_in_nest(
  layout: Layout,
  lattice: Lattice,
  nest: Nest,
  room: Int,
  care: Care = Care {},
) -> Outcome {
  most_records = Ceilings(nest, lattice, layout.register_count, 16 * room, care)
  plan = Plan(layout, ceilings.space_after(lattice, Node { cell: 0 }), nest: nest)
  (graph, _) = explore(plan, lattice, room, :only(Set()), most_records)
  outcome_of(graph, layout, lattice, room)
}

fn find(layout: Layout, lattice: Lattice, room: Int) -> Outcome {
  most_bytes = lattice.bytes_after(Node { cell: 0 }).high
  var chunks = List<Int>(), limits = Set<Int>()
  if Outline.of(layout) is some(outline) {
    {
      plan = Plan(outline.layout, most_bytes, outline.chunks)
      limits = usable_limits(plan, lattice, room) else return :misfit
      chunks = outline.chunks
    } catch TooLarge {} {}  // The real layout is stricter, so it may need less room.
  }

  (graph, _) = explore(Plan(layout, most_bytes, chunks), lattice, room, :only(limits))
  outcome_of(graph, layout, lattice, room)
}

fn outcome_of(graph: Graph, layout: Layout, lattice: Lattice, room: Int) -> Outcome {
  var paths = Paths.find(graph, room) else return :misfit
  var found = Findings(lattice)
  paths.each_footprint((footprint, is_first) => {
    found.allow(layout, lattice, footprint)
    if is_first { found.pick(layout, lattice, footprint) }
  })

  :fits(found)
}

// Returns the offsets at which chunks end in the originals that fit an outline, or none if none
// fits.
fn usable_limits(outline: Plan, lattice: Lattice, room: Int) -> Set<Int>? {
  // An outline is only quick if it can leap, and it may as well be looser still.
  if lattice.is_narrowed() { return usable_limits(outline, lattice.widened(), room) }

  (graph, limits) = explore(outline, lattice, room, :noted([]))
  :noted(entered) = limits else panic("the limits were noted")
  var paths = try Paths.find(graph, room)
  paths.each_footprint((_, _) => {})
  Set.of(entered.filter(((junction, _)) => paths.is_reached(junction)).map(((_, limit)) => limit))
}

// An outline's sweep notes each chunk's limit with a junction on the way to it. The real sweep then
// allows only those that turned out to be usable.
type ChunkLimits = noted(List<(Int, Int)>) | only(Set<Int>)

// `registers` belong to the thread that's running.
type Sweep {
  plan: read Plan,
  lattice: read Lattice,
  room: Int,
  forecast_effort: Int,  // What's left for all the threads' forecasts.
  chunk_limits: ChunkLimits,
  ceilings: Ceilings?,
  latest_limit: Int = -1,  // This one is known to be allowed.
  graph: Graph,
  thread: Thread,
  registers: List<i128>,
  agenda: Agenda,
  key_size: Size,              // The longest key of any step.
  parked: List<Thread> = [],   // For each of the agenda's slots.
  keys: List<i128> = [],       // The same, with `key_size` items for each.
  numbers: List<Number> = [],  // These three have the moves of the latest field.
  ends: List<Node> = [],
  runs: List<Run> = [],
}

simd fn explore(
  plan: Plan,
  lattice: Lattice,
  room: Int,
  take chunk_limits: ChunkLimits,
  take most_records: Ceilings? = none,
) -> (Graph, ChunkLimits) {
  var graph = Graph()
  bounds = Bounds { low: no_totals, high: no_totals }
  edge = graph.add_junction(bounds, 1)
  var state = Sweep {
    plan,
    lattice,
    room,
    forecast_effort: 16 * room,
    chunk_limits,
    ceilings: most_records,
    graph,
    thread: Thread { at: u32(plan.first_step), edge, bounds },
    registers: List.filled(plan.register_count, i128(0)),
    agenda: Agenda(lattice.end().number() * plan.stream_count),
    key_size: plan.steps.map(step => step.key.size).max() else 0,
  }

  for _ in 0..8 * room {
    while state.coast(has_place: true) and state.take_step() {}
    state.report_memory()
    if not state.resume() { return (take state.graph, take state.chunk_limits) }
    if state.graph.size() > room { break }
  }

  fail TooLarge {}
}

inline fn Sweep.report_memory(self) {
  parked = (parked_thread_bytes + register_bytes * @key_size) * @parked.size
  Meter.hold(@graph.memory() + parked + @move_memory())
}

inline fn Sweep.move_memory(self) -> Int {
  lattices.node_bytes * @ends.size + runs.run_bytes * @runs.size
}

// Takes the steps that have one move and are quick. Without `has_place`, a run has been
// counted but its end hasn't been found. Returns false if the thread has ended or been parked.
inline fn Sweep.coast(edit self, has_place: Bool) -> Bool {
  steps = @plan.steps[..]
  loop {
    step = steps[@thread.at]
    if step.needs_place and not has_place { return true }

    Meter.spend(:sweep_step, 1)
    Meter.spend(:term, step.terms)
    if step.lap is some(lap) and not @run_laps(step, lap) { return false }

    var next = step.next
    match step.action {
      :check(condition) => if not @holds(condition) { return false }
      :set(register, value) => @registers[register] = @value(value)
      :move(cursor) => @thread.cursor = i32(@value(cursor))
      :add(lane, value) => {
        amount = @value(value)
        if not 0 <= amount <= @plan.most_bytes { return false }
        @thread.add(lane, i32(amount))
      }
      :count(lane, change) => @thread.add(lane, change)
      :pin(lane, value) => if not @pin(lane, @value(value)) { return false }
      :branch(condition, otherwise) => if not @holds(condition) { next = otherwise }
      :repeat(round) => match @ways_on(round) {
        (true, true) => return true
        (true, false) => next = round.exit
        (false, true) => {}
        (false, false) => return false
      }
      :meet => if has_place {
        @thread.at = u32(next)
        if @gives_way() { return false }
      }
      :pass => {}
      :number(field, row, after_row) => if row.is_clear(@lattice, @node(field.stream).cell) {
        if not @read_row(step, field.stream, row) { return false }
        next = after_row
      } else {
        if step.needs_place { return true }
        @list_numbers(step, field)
        if @numbers.size != 1 { return @numbers.size > 1 }
        @pass_number(step, field, @numbers[0], @bytes_read(field.stream))
      }
      :run(_) | :guess(_, _, _) | :forecast(_, _) | :finish => return true
    }

    @thread.at = u32(next)
  }
}

// Takes a step at which `coast` has stopped. Returns false if the thread doesn't go on.
inline fn Sweep.take_step(edit self) -> Bool {
  steps = @plan.steps[..]
  step = steps[@thread.at]
  match step.action {
    :number(field, _, _) => @read_number(step, field)
    :run(run) => match run.field.extent {
      :size(size) => @read_run(step, run, @value(size))
      :until(terminator) => @read_until(step, run, terminator)
    }
    :guess(cursor, clue, tail) => @guess(step, cursor, clue, tail)
    :forecast(series, goal) => @forecast(step, series, goal)
    :repeat(round) => @fork(2, (edit sweep, move) => {
      sweep.thread.at = u32(if move == 0 { round.exit } else { step.next })
      if move == 0 and round.rounds_left is none and round.lane is none {
        sweep.leave_footprint(step.instruction, :choice(sweep.node(round.stream)))
      }
    })
    :finish => {
      if @node(main_stream) == @lattice.end() { @add_junction(edge_count: 0) }
      false
    }
    else => panic("coasting takes every other step")
  }
}

// Returns whether a loop can end here, and whether it can have another round.
inline fn Sweep.ways_on(edit self, round: Round) -> (Bool, Bool) {
  @report_memory()
  var can_end = not round.ends_file or @node(main_stream) == @lattice.end(), can_go_on = true
  if round.rounds_left is some(register) {
    (can_end, can_go_on) = (can_end and @registers[register] == 0, @registers[register] > 0)
    if not @leaves_space(round, @node(main_stream)) { return (false, false) }
  } else if round.lane is some(lane) {
    left = @thread.bounds.lane(lane)
    (can_end, can_go_on) = (can_end and left.has(0), left.high > 0)
  }

  if round.limit is some(expression) {
    limit = @value(expression)
    if not @thread.offsets().low <= limit <= @plan.most_bytes { return (false, false) }
    if round.is_chunk and limit != @latest_limit and not @enter_chunk(Int(limit)) {
      return (false, false)
    }

    can_end = can_end and limit <= @thread.offsets().high
  }

  (can_end, can_go_on)
}

// Whether a nest's other records could follow, if an inner loop's rounds go on from this node.
inline fn Sweep.leaves_space(self, round: Round, node: Node) -> Bool {
  least_bytes = round.least_bytes else return true
  rounds = @registers[round.rounds_left else panic("an inner loop's count is in a register")]
  if rounds > @plan.most_bytes { return false }
  most_records = @ceilings else panic("a plan for a nest comes with ceilings")
  space = ceilings.space_after(@lattice, node) - Int(rounds) * least_bytes
  most_records.allows(@thread.bounds.lane(plans.outermost_lane).low, space)
}

// Returns false if the chunk can't end at this limit.
fn Sweep.enter_chunk(edit self, limit: Int) -> Bool {
  if edit @chunk_limits is :noted(entered) {
    entered.push((@graph.junctions.size, limit))
    @add_junction(1)
    return true
  }

  if @chunk_limits is :only(limits) and not limits.has(limit) { return false }
  @latest_limit = limit
  true
}

inline fn Sweep.holds(edit self, condition: Condition) -> Bool {
  condition.allowed.has(@value(condition.subject))
}

inline fn Sweep.value(edit self, expression: Expression) -> i128 {
  if expression is :register(register) and register >= layouts.fixed_registers {
    return @registers[register]
  }

  // A step that looks at the offset has just one.
  @registers[main_stream.cursor] = @thread.cursor
  @registers[main_stream.bytes_read] = @thread.offsets().low
  expression.value(@registers) catch _ { panic("a layout that can overflow isn't swept") }
}

inline fn Sweep.node(self, stream: Stream) -> Node {
  Node.from_number(if stream.is_main() { @thread.cursor } else { Size(@registers[stream.cursor]) })
}

inline fn Sweep.move_to(edit self, stream: Stream, node: Node) {
  if stream.is_main() {
    @thread.cursor = i32(node.number())
  } else {
    @registers[stream.cursor] = node.number()
  }
}
