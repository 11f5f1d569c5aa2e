// Rewrites a layout's program for the sweep, which only has bounds on the running totals.
//
// A total may be added to, and may be required to equal something, which pins it. The offset can be
// used in any other way too, but before such a use the sweep has to tell its values apart.
import ./anchors { Anchor }
import ./clues { Clue }
import ./expressions { Condition, Expression, Register }
import ./graphs { lane_count, offset_lane }
import ./laps { Lap }
import ./layouts { BytesField, Instruction, Layout, NumberField, Repeat, Stream, main_stream }
import ./liveness
import ./nests { Nest }
import ./rows { Row }
import ./seams { Seam }
import ./series { Series }
import ./shapes { RunningCount }
import ./tails { Tail }

// The first steps stand for the layout's instructions, in the same order, and then for its end. Any
// others have been added between those, and have the `instruction` of the one that they lead to.
pub data Plan {
  steps: List<Step>,
  first_step: Int = 0,
  register_count: Size,
  stream_count: Size,
  most_bytes: Int,  // No original is longer than this.
}

pub data Step {
  action: Action,
  next: Int,
  instruction: Int,
  // No two steps have the same. Threads that have got equally far run in the order of a hash of
  // this and their key, and the earlier ones may use up the effort for forecasts.
  label: u32,
  terms: Int = 0,  // Those of its instruction.
  // Two states at this step have the same future if these and the cursor are equal.
  key: List<Register>,
  cursors: List<Register>,      // The tables' cursors that are in the key.
  is_offset_key: Bool = false,  // Whether the offset has to be equal too.
  is_offset_live: Bool,         // Whether any later step looks at it.
  needs_place: Bool = false,    // Whether it matters where the main stream is.
  anchor: Anchor? = none,       // This holds there, unless the file ends.
  lap: Box<Lap>? = none,
  goal: Goal? = none,
  seam: Seam? = none,  // That of the table which it reads from.
}

// These registers have the least and the most that the offset can come to by the end of the file.
// They're from the stated size, or else from a forecast.
pub data Goal { least: Register, most: Register }

pub type Action =
  | number(NumberField, row: Row, after_row: Int)
  | run(RunField)
  | guess(cursor: Register, clue: Clue?, tail: Tail?)
  | forecast(Box<Series>, into: Goal)
  | check(Condition)
  | set(Register, Expression)
  | move(cursor: Expression)    // This sets the main stream's cursor.
  | add(lane: Int, Expression)  // A negative amount doesn't fit.
  | count(lane: Int, change: i32)
  | pin(lane: Int, Expression)
  | branch(Condition, otherwise: Int)
  | repeat(Round)
  | meet  // The end of a round, where a thread waits for those that are behind it.
  | pass  // An instruction that has nothing left to do.
  | finish

pub data RunField { field: BytesField, is_skipped: Bool, sizes: Sizes }

// What's done with the sizes of a run that has several.
pub type Sizes = ignored | summed | told_apart

// The head of a loop, whose count is in a register or a lane if it has one. It can only be left at
// the offset `limit`, if it has one.
pub data Round {
  exit: Int,
  rounds_left: Register?,
  lane: Int?,
  limit: Expression?,
  ends_file: Bool,
  stream: Stream,
  is_chunk: Bool = false,  // Whether an outline has, or is finding, the limits that can be met.
  // The least that a round reads, if this is an inner loop of a Nest. Its count stays in a
  // register, since threads that merged with different counts could seem to have read more records.
  least_bytes: Int? = none,
}

const here = main_stream.bytes_read

// This lane is for a running count. Those before it are for counted loops, from the outermost in.
const last_lane = lane_count - 1
pub const outermost_lane = 1

pub fn Plan.new(
  layout: Layout,
  most_bytes: Int,
  chunks: [Int] = [],
  nest: read Nest? = none,
) -> Plan {
  live = liveness.live_registers(layout)
  cursors = layout.table_cursors()
  var plan = Plan {
    steps: List.filled_by(
      layout.instructions.size + 1,
      at => plain_step(layout, at, live, cursors),
    ),
    register_count: layout.register_count,
    stream_count: 1 + cursors.size,
    most_bytes,
  }

  // These three decide what each step does, and may add steps or leave some with nothing to do.
  for at, instruction in layout.instructions {
    if instruction.operation is :repeat(head) { plan.arrange_loop(layout, at, head, nest) }
  }

  plan.mark_chunks(layout, chunks)
  if shapes.running_count(layout) is some(count) { plan.keep_count(count) }

  // This changes every step of the series, and every way into it, so no step can be added later.
  if Series.of(layout, live) is some(series) { plan.add_forecast(series) }

  // These two follow the ways between the steps, and need to know which ones pin or pass.
  plan.tell_offsets_apart()
  plan.link()

  // Anchors and rows look ahead along those links, and a lap is made of rows.
  for at in 0..plan.steps.size {
    plan.steps[at].anchor = anchors.best(plan.fields_ahead(at))
    plan.gather_row(at)
  }

  for at in 0..layout.instructions.size {
    plan.steps[at].lap = Lap.starting_at(plan.steps, at).map(lap => Box.of(lap))
  }

  plan
}

// Returns the step for one instruction, or for the layout's end, with no regard to the others.
fn plain_step(layout: Layout, at: Int, live: [List<Register>], cursors: [Register]) -> Step {
  var step = Step {
    action: :finish,
    next: at + 1,
    instruction: at,
    label: u32(at),
    key: live[at].filter(register => register >= layouts.fixed_registers),
    cursors: cursors.filter(cursor => live[at].has(cursor)),
    is_offset_live: live[at].has(here),
  }

  if layout.stated_size is some(stated) and at > stated.instruction {
    step.goal = Goal { least: stated.register, most: stated.register }
  }

  if layout.instructions.get(at) is some(Instruction { operation, .. }) {
    step.action = first_action(layout, at, live[at + 1])
    if operation is :jump(target) { step.next = target }
    step.terms = operation.terms()
    step.seam = Seam.of(layout, operation)
  }

  step
}

fn first_action(layout: Layout, at: Int, live_after: [Register]) -> Action {
  match layout.instructions[at].operation {
    :number(field) => {
      is_needed = field.into is some(register) and live_after.has(register)
      :number(NumberField { ..field, into: if is_needed { field.into } else { none } }, Row(), at)
    }
    :bytes(field) => :run(run_field(field, is_skipped: false, live_after))
    :skip(field) => :run(run_field(field, is_skipped: true, live_after))
    :guess(cursor) => :guess(cursor, clues.find(layout, at), tails.find(layout, at))
    :check(condition) => if condition.solve_for(here) is some(offset) {
      :pin(offset_lane, offset)
    } else {
      :check(condition)
    }
    :set(register, _) if not live_after.has(register) => :pass
    :set(register, value) if register == main_stream.cursor => :move(value)
    :set(register, value) if register == here =>
      :add(offset_lane, value.change_to(here) else panic("the offset is only added to"))
    :set(register, value) => :set(register, value)
    :jump_unless(condition, target) => :branch(condition, target)
    :jump(target) => if target < at { :meet } else { :pass }
    :repeat(head) => :repeat(Round {
      exit: head.exit,
      rounds_left: head.rounds_left,
      lane: none,
      limit: shapes.limit_of(layout, at, head),
      ends_file: head.exit == layout.instructions.size,
      stream: head.stream,
    })
  }
}

fn run_field(field: BytesField, is_skipped: Bool, live_after: [Register]) -> RunField {
  sizes: Sizes = if not live_after.has(field.stream.bytes_read) {
    :ignored
  } else if field.stream == main_stream {
    :summed
  } else {
    :told_apart
  }

  RunField { field, is_skipped, sizes }
}

fn Plan.keep_count(edit self, count: RunningCount) {
  @steps[count.change].action = :count(last_lane, 1)
  @steps[count.check].action = :pin(last_lane, count.rounds)
}

fn Plan.mark_chunks(edit self, layout: Layout, chunks: [Int]) {
  for at in chunks {
    if edit @steps[at].action is :repeat(round) { round.is_chunk = true }
  }

  // This gives a chunk's header an anchor.
  for at, most in shapes.chunk_lengths(layout, @most_bytes) {
    if edit @steps[at].action is :number(field, _, _) { field.allowed.drop_above(most) }
  }
}

// Has every way into a series go through a forecast, whose goal the series' steps then carry.
fn Plan.add_forecast(edit self, take series: Series) {
  start = series.start
  goal = Goal { least: @new_register(), most: @new_register() }
  forecast = @add_step_before(start, :forecast(Box.of(series), goal))
  if start == @first_step { @first_step = forecast }
  for at, edit step in @steps[..forecast] {
    if at == start or step.instruction > start {
      step.carry(goal)
    } else {
      step.divert(start, forecast)
    }
  }

  // Threads come to the forecast in the order that they would have come to the series.
  (@steps[start].label, @steps[forecast].label) = (u32(forecast), u32(start))
}

fn Plan.new_register(edit self) -> Register {
  @register_count += 1
  @register_count - 1
}

// Returns the position of a new step, which leads to the one at `next`. Nothing leads to it yet.
fn Plan.add_step_before(edit self, next: Int, take action: Action) -> Int {
  at = @steps.size
  @steps.push(Step { ..@steps[next], action, next, label: u32(at) })
  at
}

fn Step.carry(edit self, forecast: Goal) {
  if @goal is none { @goal = forecast }
  @is_offset_live = true
  @key.extend([forecast.least, forecast.most])
}

// Wherever this led to one step, it now leads to another.
fn Step.divert(edit self, from: Int, to: Int) {
  if @next == from { @next = to }
  if edit @action is :branch(_, otherwise) and otherwise == from { otherwise = to }
  if edit @action is :repeat(round) and round.exit == from { round.exit = to }
}

fn Plan.arrange_loop(edit self, layout: Layout, at: Int, head: Repeat, nest: read Nest?) {
  :repeat(first_round) = @steps[at].action else panic("a loop has a head")
  var round = copy first_round

  // The head keeps to the limit, so `repeat until` needn't check it again at the end of a round.
  edit last = @steps[head.last]
  if round.limit is some(limit)
      and last.action == :check(Condition.at_least(limit, :register(here))) {
    last.action = :pass
  }

  lane =
    outermost_lane + shapes.loops_around(layout, at).count(outer => outer.rounds_left is not none)
  if nest is some(outer) and outer.inner_loop(at) is some(inner) {
    round.least_bytes = inner.least_bytes
  } else if head.rounds_left is some(register) and lane < last_lane {
    counter = layout.counter(register)
    @steps[counter.set_at].action = :add(lane, counter.count)
    @steps[counter.check_at].action = :pass
    @steps[counter.decrement_at].action = :count(lane, -1)
    for edit step in @steps { step.key.retain(kept => kept != register) }

    exit = @add_step_before(head.exit, :pin(lane, :constant(0)))
    round = Round { ..round, exit, rounds_left: none, lane }
  }

  @steps[at].action = :repeat(round)
}

// Adds the offset to the key of each step that can reach a use of it without pinning it first.
fn Plan.tell_offsets_apart(edit self) {
  var is_used = @steps.map(step => step.action.uses(here)), has_changed = true
  while replace(edit has_changed, false) {
    for at, step in reverse @steps {
      if is_used[at] or step.action is :pin(graphs.offset_lane, _) { continue }
      if step.successors().any(next => is_used[next]) { (is_used[at], has_changed) = (true, true) }
    }
  }

  for at, edit step in @steps {
    if is_used[at] { step.is_offset_key = true }
    if edit step.action is :run(run) and run.sizes is :summed and is_used[step.next] {
      run.sizes = :told_apart
    }
  }
}

fn Step.successors(self) -> List<Int> {
  match @action {
    :branch(_, otherwise) => [@next, otherwise]
    :repeat(round) => [@next, round.exit]
    :finish => []
    else => [@next]
  }
}

fn Action.uses(self, register: Register) -> Bool {
  match self {
    :run(run) => run.field.extent is :size(size) and size.reads(register)
    :check(condition) | :branch(condition, _) => condition.subject.reads(register)
    :set(_, value) | :move(value) | :add(_, value) | :pin(_, value) => value.reads(register)
    :number(_, _, _)
      | :guess(_, _, _)
      | :forecast(_, _)
      | :count(_, _)
      | :repeat(_)
      | :meet
      | :pass
      | :finish => false
  }
}

// Has each step lead past those that do nothing.
fn Plan.link(edit self) {
  for at in 0..@steps.size {
    if @steps[at].action is :finish {
      @steps[at].needs_place = true
      continue
    }

    var next = @past_idle_steps(@steps[at].next)

    // A thread has already waited at the end of a run that has a size.
    if @steps[at].action is :run(run)
        and run.field.stream == main_stream
        and run.field.extent is :size(_)
        and @steps[next].action is :meet {
      next = @steps[next].next
    }

    edit step = @steps[at]
    step.next = next
    step.needs_place = match step.action {
      :number(field, _, _) => field.stream == main_stream
      :run(_) | :guess(_, _, _) | :forecast(_, _) | :move(_) => true
      :repeat(round) => round.ends_file or round.least_bytes is not none
      else => step.action.uses(main_stream.cursor)
    }
  }
}

fn Plan.past_idle_steps(self, start: Int) -> Int {
  var at = start
  while @steps[at].action is :pass { at = @steps[at].next }
  at
}

// Returns some numbers that the main stream must read next, from a step on.
fn Plan.fields_ahead(self, start: Int) -> List<NumberField> {
  var fields = List<NumberField>(), at = start
  while fields.size < 16 {
    step = @steps[at]
    match step.action {
      :number(field, _, _) => if field.stream == main_stream { fields.push(field) }
      :check(_) | :set(_, _) | :add(_, _) | :count(_, _) | :pin(_, _) | :meet | :pass => {}
      :repeat(round) => if not round.ends_file or at != start { break }
      :run(_) | :guess(_, _, _) | :forecast(_, _) | :move(_) | :branch(_, _) | :finish => break
    }

    at = step.next
  }

  fields
}

// Gives a number's step the row of all the numbers that start there.
fn Plan.gather_row(edit self, start: Int) {
  :number(first, _, _) = copy @steps[start].action else return
  var row = Row(), at = start
  while @steps[at].action is :number(field, _, _)
      and field.stream == first.stream
      and row.add(field) {
    at = @steps[at].next
  }

  @steps[start].action = :number(first, row, at)
}
