// A looser layout that leaps over the inside of each chunk. A chunk is a loop within a loop, which
// has to end at a stated offset.
//
// A misread chunk length can be megabytes, and the records inside such a chunk are real ones, so
// the sweep would read them all before it found the mistake. Sweeping the outline first is quick,
// and says at which offsets a chunk can end.
import ./alphabets { Alphabet }
import ./expressions { Condition, Expression, Register, Values }
import ./layouts { BytesField, Layout, Repeat, main_stream }
import ./liveness
import ./shapes

// Every file that fits the real layout fits this one, with its chunks ending at the same offsets.
// Each instruction keeps its position, and `chunks` has those of the chunks' heads.
pub data Outline { layout: Layout, chunks: List<Int> }

// Returns none if there's no chunk to leap over.
pub fn Outline.of(layout: Layout) -> Outline? {
  var outline = Outline { layout, chunks: [] }
  if shapes.running_count(layout) is some(count) {
    always = Condition { subject: :constant(0), allowed: Values.between(0, 0) }
    outline.layout.instructions[count.check].operation = :check(always)
  }

  live = liveness.live_registers(outline.layout)
  for at in 0..layout.instructions.size {
    :repeat(head) = copy outline.layout.instructions[at].operation else continue
    limit = shapes.limit_of(layout, at, head) else continue
    if shapes.loops_around(layout, at).is_empty() { continue }
    if leaves_no_trace(layout, at, head, live[head.exit]) { outline.leap(at, head, limit) }
  }

  if outline.chunks.is_empty() { none } else { outline }
}

// Whether a loop changes nothing that matters later, apart from moving the main stream.
fn leaves_no_trace(layout: Layout, at: Int, head: Repeat, live_after: [Register]) -> Bool {
  layout.instructions[at..head.exit].all(instruction => {
    instruction.operation.table_cursor() is none
      and not (instruction.operation.assigned() is some(name) and live_after.has(name))
  })
}

// Keeps the numbers that the chunk's first record begins with, since few false chunks pass those.
fn Outline.leap(edit self, at: Int, head: Repeat, take limit: Expression) {
  edit body = @layout.instructions[at + 1..head.exit]
  kept = body.find_where(it => it.operation is not :number(_) | :set(_, _) | :check(_))
    else panic("a loop ends with a jump")

  // Records that are only numbers can't skip anything.
  if at + 1 + kept > head.last { return }

  body[kept].operation = :skip(BytesField {
    stream: main_stream,
    extent: :size(:binary(limit, :subtract, :register(main_stream.bytes_read))),
    alphabet: Alphabet.of(_ => true),
  })

  for edit instruction in body[kept + 1..] { instruction.operation = :jump(head.exit) }
  @layout.instructions[at].operation = :repeat(Repeat { ..head, rounds_left: none })
  @chunks.push(at)
}
