// Every file that a transfer could have turned into the damaged one, as the paths through a graph.
//
// The damaged file is cut into cells. A cell is a byte that the transfer must have copied, or else
// a spot: a line ending of the kind that the transfer writes. A spot's readings are the endings
// that may have been there before. Each possible original is spelled by exactly one path.
//
// A cell is known by its offset in the damaged file, which isn't copied.
//
// A lattice can be narrowed to some of each spot's readings. Its counts of bytes are then only
// bounds, so a run has to be walked.
import ./budgets { Meter }
import ./endings { Ending, Endings, cr, lf }
import ./marks { Marks }
import ./spans { Span }
import ./surveys { Survey }
import ./transfers { Transfer }

pub type Phase =
  | before    // None of the cell has been read.
  | after_cr  // The same, but the cell can't be a lone LF, which would pair with the CR before it.
  | halfway   // The CR of the cell's CR LF has been read.

// A place between two bytes of an original.
pub data Node { cell: Size, phase: Phase = :before }

pub const node_bytes = 16

// Each node has its own number, so that it can be kept in a register. The first node's is 0.
pub fn Node.number(self) -> Int { @cell * 4 + Int(@phase) }

pub fn Node.from_number(number: Size) -> Node {
  phase: Phase = match number % 4 {
    0 => :before
    1 => :after_cr
    else => :halfway
  }

  Node { cell: number / 4, phase }
}

// An edge of the graph, which spells one byte. The first step into a spot has the reading it takes.
pub data Step { byte: u8, to: Node, reading: Ending? = none }

pub type Lattice {
  pub readonly damaged: [u8],
  pub readonly spots: Marks,
  // The bytes that a spot has in the damaged file.
  pub readonly spot_width: Int where 1 <= it <= 2,
  pub readonly sources: Endings,  // The readings of a spot that isn't a forced pair.
  forced_pairs: List<Int>,        // The spots that can only be read as CR LF.
  allowed: [Endings],             // For each spot, if the lattice is narrowed.
}

const forced_pair_bytes = 8

pub fn Lattice.new(damaged: [u8], transfer: Transfer, allowed: [Endings] = []) -> Lattice {
  claim if succeeds {
    every offset: Int {
      result.spots.include(offset) == surveys.is_spot(damaged, transfer, offset)
    }
  }

  Survey { spots, forced_pairs } = take surveys.survey(damaged, transfer)
  Lattice {
    damaged,
    spots,
    spot_width: transfer.target.text.size,
    sources: Endings.of(transfer.sources),
    forced_pairs,
    allowed,
  }
}

pub fn Lattice.into_spots(take self) -> Marks { take @spots }
pub fn Lattice.memory(self) -> Int { @spots.memory() + forced_pair_bytes * @forced_pairs.size }
pub fn Lattice.is_spot(self, cell: Int) -> Bool { @spots.has(cell) }
pub fn Lattice.is_narrowed(self) -> Bool { not @allowed.is_empty() }
pub fn Lattice.widened(self) -> Lattice { Lattice { ..self, allowed: [] } }
pub fn Lattice.end(self) -> Node { Node { cell: @damaged.size } }

// Goes through the nodes in order, including any that no path reaches.
pub fn Lattice.next_node(self, node: Node) -> Node? {
  if node.cell == @damaged.size { return none }
  if not @is_spot(node.cell) { return Node { cell: node.cell + 1 } }
  if node.phase is :halfway { return Node { cell: node.cell + @spot_width } }
  Node.from_number(node.number() + 1)
}

pub fn Lattice.next_whole_cell(self, node: Node) -> Int {
  if node.phase is :halfway { node.cell + @spot_width } else { node.cell }
}

// Returns the number of spots before this cell.
pub inline fn Lattice.spot_at(self, cell: Int) -> Int { @spots.rank(cell) }

pub inline fn Lattice.spots_between(self, from: Int, to: Int) -> Int {
  @spot_at(to) - @spot_at(from)
}

// Calls `visit` with each step that leaves a node.
pub inline fn Lattice.each_step<E>(self, from: Node, visit: fn(Step) fails E) {
  byte = @damaged.get(from.cell) else return
  if not @is_spot(from.cell) {
    return visit(Step { byte, to: Node { cell: from.cell + 1 } })
  }

  next = Node { cell: from.cell + @spot_width }
  if from.phase is :halfway { return visit(Step { byte: lf, to: next }) }

  var readings = @sources
  if @is_narrowed() { readings = readings.overlap(@allowed[@spot_at(from.cell)]) }

  can_be_lone = @forced_between(from.cell, next.cell) == 0
  if can_be_lone and readings.has(:cr) {
    could_pair = @sources.has(:crlf) and @is_spot(next.cell)
    to = if could_pair { Node { ..next, phase: :after_cr } } else { next }
    visit(Step { byte: cr, to, reading: :cr })
  }

  if readings.has(:crlf) {
    visit(Step { byte: cr, to: Node { ..from, phase: :halfway }, reading: :crlf })
  }

  if can_be_lone and readings.has(:lf) and from.phase is :before {
    visit(Step { byte: lf, to: next, reading: :lf })
  }
}

// Returns the fewest and the most bytes that an original can have after a node.
pub inline fn Lattice.bytes_after(self, node: Node) -> Span {
  first = @next_whole_cell(node)
  whole = @bytes_between(first, @damaged.size, @spots.count - @spot_at(first))
  whole.plus(Int(node.phase is :halfway))
}

// Narrows some cells, keeping all that have a node after which an original can have this many
// bytes.
pub inline fn Lattice.cells_that_leave(self, bytes: Span, cells: Span) -> Span {
  if cells.is_empty() { return cells }

  // A node halfway through a spot is further on than its cell is, hence the margin.
  first = cells.first_where(cell => @bytes_after(Node { cell }).low <= bytes.high) - @spot_width
  end = cells.first_where(cell => @bytes_after(Node { cell }).high < bytes.low)
  cells.overlap(Span { low: first, high: end - 1 })
}

// The same as `bytes_after`, for the cells in `from..to`, given how many of them are spots.
pub inline fn Lattice.bytes_between(self, from: Int, to: Int, spot_count: Int) -> Span {
  cells = to - from - spot_count * (@spot_width - 1)
  if not @sources.has(:crlf) { return Span.only(cells) }
  Span { low: cells + @forced_between(from, to), high: cells + spot_count }
}

// Counts the forced pairs in `from..to`. Most files have none.
pub inline fn Lattice.forced_between(self, from: Int, to: Int) -> Int {
  if @forced_pairs.is_empty() { 0 } else { count_between(@forced_pairs, from, to) }
}

fn count_between(cells: [Int], from: Int, to: Int) -> Int {
  Meter.spend(:pair_sought, budgets.doublings(cells.size, cached: 1))
  cells.partition_point(cell => cell < to) - cells.partition_point(cell => cell < from)
}
