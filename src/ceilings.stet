// Bounds how many records of a Nest the rest of a file can hold.
//
// A misread count of words has the sweep read thousands of false ones, and if a word's bytes can be
// anything, none of those fails. All that rules them out is that too few turns can follow. So this
// goes backward through the file first, and tries a record at each place where one could begin.
//
// A node's *space* is the most bytes that an original can have after it. A ceiling may be too high,
// which only costs time, but never too low.
import ./anchors
import ./budgets { Meter, TooLarge }
import ./expressions { Expression }
import ./lattices { Lattice, Node, Phase }
import ./layouts { Operation }
import ./nests { InnerLoop, Nest }
import ./numbers
import ./runs

// Item k is the least space from which k records in a row may be read.
pub type Ceilings { least_space: List<Int> }

const ceiling_bytes = 8

pub inline fn Ceilings.allows(self, records: Int, space: Int) -> Bool {
  @least_space.get(max(records, 0)) is some(least) and least <= space
}

pub fn Ceilings.memory(self) -> Int { ceiling_bytes * @least_space.size }

fn Ceilings.highest(self) -> Int { @least_space.size - 1 }

fn Ceilings.most_records(self, space: Int) -> Int {
  @least_space.partition_point(least => least <= space) - 1
}

pub inline fn space_after(lattice: Lattice, node: Node) -> Int { lattice.bytes_after(node).high }

// These trade time for lower ceilings. A record isn't read to its end once it's sure to be `margin`
// records behind the best, or once it has taken `record_effort` steps.
pub data Care { margin: Int = 4, record_effort: Int = 1 << 14 }

type Scan {
  nest: read Nest,
  lattice: read Lattice,
  care: Care,
  registers: List<i128>,
  ceilings: Ceilings,
  // The most records that can be read from a node, by its number, if that's more than `assumed`.
  records_from: Map<Int, Int> = Map(),
  most_after: Int = 0,  // The most records that can follow the one that's being read.
  effort: Int = 0,      // The steps that this one has taken.
}

// An entry of `records_from`, with its share of the map.
const records_entry_bytes = 32

// Fails if it takes more than `most_effort` steps.
pub simd fn Ceilings.new(
  nest: Nest,
  lattice: Lattice,
  register_count: Size,
  most_effort: Int,
  care: Care = Care {},
) -> Ceilings {
  var scan = Scan {
    nest,
    lattice,
    care,
    registers: List.filled(register_count, i128(0)),
    ceilings: Ceilings { least_space: [0] },
  }

  anchor = anchors.best(nest.first_fields())
  var effort = 0
  for cell in reverse 0..lattice.damaged.size {
    Meter.spend(:anchor_test, 1)
    if lattice.is_spot(cell) {
      for phase in reverse Phase.all { effort += scan.try_record(Node { cell, phase }) }
    } else if anchor is not some(known) or known.may_hold(lattice, Node { cell }) {
      effort += scan.try_record(Node { cell })
    }

    if effort > most_effort { fail TooLarge {} }
  }

  take scan.ceilings
}

// No node that has been tried, and that isn't in `records_from`, begins more records than this.
fn Scan.assumed(self) -> Int { max(@ceilings.highest() - @care.margin, 0) }

// All the nodes with less space have to have been tried. Returns the steps that it took.
fn Scan.try_record(edit self, start: Node) -> Int {
  assumed = @assumed()
  (@most_after, @effort) = (assumed - 1, 0)
  var no_rounds = List<Node>()
  @read(0, start, edit no_rounds)

  Meter.hold(records_entry_bytes * @records_from.size + @ceilings.memory())
  records = @most_after + 1
  if records > assumed { @records_from[start.number()] = records }
  if records > @ceilings.highest() { @ceilings.least_space.push(space_after(@lattice, start)) }
  @effort
}

// Reads on from a part of the body, in every way. Within an inner loop it stops at the end of the
// round, and adds that node to `round_ends`.
fn Scan.read(edit self, at: Int, node: Node, edit round_ends: List<Node>) {
  @effort += 1
  Meter.spend(:ceiling_step, 1)
  Meter.need(lattices.node_bytes * round_ends.size)
  if @effort > @care.record_effort { return @give_up(space_after(@lattice, node)) }

  body = @nest.body[..]
  match body[at] {
    :plain(operation) => @read_plain(operation, at + 1, node, edit round_ends)
    :inner(inner) => @read_rounds(inner, at + 1, node)
    :left_out => @read(at + 1, node, edit round_ends)
    :end_of_round => if at < body.size - 1 {
      round_ends.push(node)
    } else {
      @most_after = max(@most_after, @records_from.get(node.number()) else @assumed())
    }
  }
}

// Supposes the best of a record that leaves at most this much space.
fn Scan.give_up(edit self, space: Int) {
  @most_after = max(@most_after, @ceilings.most_records(space))
}

fn Scan.read_plain(
  edit self,
  operation: Operation,
  next: Int,
  node: Node,
  edit round_ends: List<Node>,
) {
  lattice = @lattice
  match operation {
    :number(field) => numbers.each_value(lattice, node, field, number => {
      if field.into is some(register) { @registers[register] = number.value }
      @read(next, number.to, edit round_ends)
    })
    :bytes(field) => match field.extent {
      :size(stated) => if Size.of(@value(stated)) is some(size) {
        runs.each_end(lattice, node, size, field.alphabet, ends => {
          for index in 0..=ends.more { @read(next, ends.node(index), edit round_ends) }
        })
      }
      :until(terminator) => runs.each_until(lattice, node, terminator, field.alphabet, run => {
        @read(next, run.to, edit round_ends)
      })
    }
    :check(condition) => if condition.allowed.has(@value(condition.subject)) {
      @read(next, node, edit round_ends)
    }
    :set(register, value) => {
      @registers[register] = @value(value)
      @read(next, node, edit round_ends)
    }
    :jump_unless(condition, target) => {
      holds = condition.allowed.has(@value(condition.subject))
      @read(if holds { next } else { target }, node, edit round_ends)
    }
    :skip(_) | :guess(_) | :jump(_) | :repeat(_) => panic("a nest has no such part")
  }
}

// A place at the head of an inner loop. `space` is the most that can be left when the loop ends.
data Place { space: Int, rounds_left: Int, node: Int }

fn is_more_hopeful(a: Place, b: Place) -> Bool {
  (a.space, a.rounds_left, a.node) > (b.space, b.rounds_left, b.node)
}

// Takes the most hopeful place first, so it can stop at the first that's no better than the best.
fn Scan.read_rounds(edit self, inner: InnerLoop, first: Int, start: Node) {
  count = @value(inner.count)
  if not 0 <= count <= space_after(@lattice, start) { return }

  var place = @place(inner, Int(count), start), waiting = Heap<Place>(), ends = List<Node>()
  while @ceilings.allows(@most_after + 1, place.space) {
    if @effort > @care.record_effort { return @give_up(place.space) }

    Meter.spend(:ceiling_round, 1)
    ends.clear()
    @read(
      if place.rounds_left == 0 { inner.exit } else { first },
      Node.from_number(place.node),
      edit ends,
    )
    for end in ends {
      waiting.push(@place(inner, place.rounds_left - 1, end), is_more_hopeful)
    }

    place = waiting.pop(is_more_hopeful) else return
    while waiting.peek() == place { _ = waiting.pop(is_more_hopeful) }
  }
}

fn Scan.place(self, inner: InnerLoop, rounds_left: Int, node: Node) -> Place {
  space = space_after(@lattice, node) - rounds_left * inner.least_bytes
  Place { space, rounds_left, node: node.number() }
}

fn Scan.value(self, expression: Expression) -> i128 {
  Meter.spend(:term, expression.size())
  expression.value(@registers) catch _ { panic("a layout that can overflow isn't swept") }
}
