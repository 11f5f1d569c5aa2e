// Recognizes a layout that ends in a series of runs, whose sizes are all stored ahead of them.
import ./alphabets { Alphabet }
import ./endings { cr, lf }
import ./expressions { Register }
import ./layouts { Layout, Operation, main_stream }
import ./seams { Seam }
import ./shapes

// From the instruction at `start`, which is in no block, the main stream's bytes can be counted
// without being read. The lists have an item for each of the layout's instructions.
pub data Series {
  start: Int,
  operations: List<Operation>,  // These leave out the checks that counting can't make.
  live: List<List<Register>>,
  seams: List<Seam?>,
  // Until the instruction at `texts_end`, the main stream only passes these bytes of the damaged
  // file.
  alphabet: Alphabet,
  texts_end: Int,
}

// Returns none unless there are two such runs, or one in a loop. `live` is as liveness.stet has it.
pub fn Series.of(layout: Layout, live: [List<Register>]) -> Series? {
  operations = layout.instructions.map(it => it.operation)
  var start = operations.size
  while start > 0 and can_count(layout, start - 1, live[start]) { start -= 1 }

  // It's better to read the numbers that come first, since they may rule a reading out.
  first_run = start + try operations[start..].find_where(it => is_run(it))
  if operations[..first_run].find_last_where(it => is_number(it)) is some(at) {
    start = max(start, at + 1)
  }

  start = past_blocks(layout, start)
  var run_count = 0, texts_end = operations.size
  for at in start..operations.size {
    if is_run(operations[at]) { run_count += 1 }
    if is_number(operations[at]) { texts_end = min(texts_end, at) }
    if operations[at] is :repeat(head) and operations[at..head.exit].any(it => is_run(it)) {
      (run_count, texts_end) = (run_count + 1, min(texts_end, head.exit))
    }
  }

  if run_count < 2 { return none }
  Series {
    start,
    operations: without_blind_checks(layout, operations, start),
    live,
    seams: operations.map(operation => Seam.of(layout, operation)),
    alphabet: Alphabet.of(byte => {
      byte == cr or byte == lf or operations[start..texts_end].any(it => {
        it is :bytes(field) and field.stream.is_main() and field.alphabet.has(byte)
      })
    }),
    texts_end,
  }
}

fn is_run(operation: Operation) -> Bool { operation is :bytes(field) and field.stream.is_main() }

fn is_number(operation: Operation) -> Bool {
  operation is :number(field) and field.stream.is_main()
}

fn can_count(layout: Layout, at: Int, live_after: [Register]) -> Bool {
  instructions = layout.instructions[..]
  operation = instructions[at].operation
  if operation.table_cursor() is not none { return true }
  match operation {
    :number(field) => {
      name = field.into else return true
      not live_after.has(name)
        or instructions[at..].all(it => it.operation is :check(_) or not it.operation.reads(name))
    }
    :bytes(field) => field.extent is :size(_)
    :set(register, _) =>
      register >= layouts.fixed_registers and not operation.reads(main_stream.cursor)
    :check(_) | :jump_unless(_, _) | :jump(_) => not operation.reads(main_stream.cursor)
    // Records that have numbers of their own soon show a misreading. And a loop that has neither a
    // count nor a table could be of any size.
    :repeat(head) => {
      body = instructions[at..head.exit]
      not body.any(it => is_number(it.operation))
        and (head.rounds_left is not none
          or body.any(it => it.operation.table_cursor() is not none))
    }
    :skip(_) | :guess(_) => false
  }
}

// Returns the first position from this one on that's in no block.
fn past_blocks(layout: Layout, position: Int) -> Int {
  var end = position, at = 0
  while at < end {
    for next in layout.successors(at) { end = max(end, next) }
    at += 1
  }

  end
}

// A check can't be made on a number that's only counted, or on a count that the sweep has begun to
// keep in a lane.
fn without_blind_checks(
  layout: Layout,
  take operations: List<Operation>,
  start: Int,
) -> List<Operation> {
  unread = operations[start..].filter_map(it => if is_number(it) { it.assigned() } else { none })
  for at, edit operation in operations {
    if operation is :check(_) and unread.any(name => operation.reads(name)) {
      operation = :jump(at + 1)
    }
  }

  if shapes.running_count(layout) is some(count) and count.change < start {
    operations[count.check] = :jump(count.check + 1)
  }

  operations
}
