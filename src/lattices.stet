// Every file that a transfer could have turned into the damaged one, as the paths through a graph.
//
// The damaged file is cut into cells. A cell is a byte that the transfer must have copied, or else
// a spot: a line ending of the kind that the transfer writes. A spot's readings are the endings
// that may have been there before. Each possible original is spelled by exactly one path.
import ./endings { Ending, Endings, cr, lf }
import ./spans { Span }
import ./transfers { Transfer }

pub type Phase =
  | before    // None of the cell has been read.
  | after_cr  // The same, but the cell can't be a lone LF, which would pair with the CR before it.
  | halfway   // The CR of the cell's CR LF has been read.

// A place between two bytes of an original.
pub data Node { cell: Int, phase: Phase = :before }

pub fn Node.next_whole_cell(self) -> Int {
  if @phase is :halfway { @cell + 1 } else { @cell }
}

// Each node has its own number, so that it can be kept in a register. The first node's is 0.
pub fn Node.number(self) -> Int { @cell * 4 + Int(@phase) }

pub fn Node.from_number(number: Size) -> Node {
  Node { cell: number / 4, phase: Phase.all[number % 4] }
}

// An edge of the graph, which spells one byte. The first step into a spot has the reading it takes.
pub data Step { byte: u8, to: Node, reading: Ending? = none }

// The damaged file has a line ending at this offset which the transfer would have replaced.
pub data StrayEnding { offset: Int, ending: Ending }

pub type Lattice {
  // A spot is an LF here, so a search for LF passes none of them.
  pub readonly cells: List<u8> = [],
  pub readonly spots: List<Int> = [],  // The cells that are spots, in order.
  readings: List<Endings> = [],        // For each cell. It's empty if the cell isn't a spot.
  possible_pairs: List<Int> = [],      // The spots that can be read as CR LF.
  forced_pairs: List<Int> = [],        // The spots that can be read as nothing else.
}

pub fn Lattice.new(damaged: [u8], transfer: Transfer) -> Lattice {
  var lattice = Lattice {}, at = 0
  loop {
    rest = damaged[at..]
    copied = rest[..rest.find_bytes(transfer.target.text) else rest.size]
    if first_stray(copied, transfer) is some(stray) {
      fail StrayEnding { ..stray, offset: at + stray.offset }
    }

    lattice.cells.extend(copied)
    if copied.size == rest.size { break }
    lattice.spots.push(lattice.cells.size)
    lattice.cells.push(lf)
    at += copied.size + transfer.target.text.size
  }

  lattice.list_readings(Endings.of(transfer.sources))
  lattice
}

fn first_stray(copied: [u8], transfer: Transfer) -> StrayEnding? {
  strays = transfer.sources.filter_map(ending => {
    some(StrayEnding { offset: try copied.find_bytes(ending.text), ending })
  })

  strays.min_by(stray => stray.offset)
}

fn Lattice.list_readings(edit self, sources: Endings) {
  @readings = List.filled(@cells.size, Endings.of([]))
  for cell in @spots { @readings[cell] = sources }
  if not sources.has(:crlf) { return }

  for cell in @spots {
    // A lone ending can't have stood by its other half, as the transfer would have taken the pair.
    if @is_copied(cell - 1, cr) { @readings[cell].remove(:lf) }
    if @is_copied(cell + 1, lf) { @readings[cell].remove(:cr) }
    @possible_pairs.push(cell)
    if not @readings[cell].has_several() { @forced_pairs.push(cell) }
  }
}

fn Lattice.is_copied(self, cell: Int, byte: u8) -> Bool {
  @cells.get(cell) == byte and not @is_spot(cell)
}

pub fn Lattice.is_spot(self, cell: Int) -> Bool { not @readings[cell].is_empty() }
pub fn Lattice.end(self) -> Node { Node { cell: @cells.size } }

// Goes through the nodes in order, including any that no path reaches.
pub fn Lattice.next_node(self, node: Node) -> Node? {
  if node.cell == @cells.size { return none }
  if node.phase is :halfway or not @is_spot(node.cell) { return Node { cell: node.cell + 1 } }
  Node.from_number(node.number() + 1)
}

// Returns the position in `spots` of the spot at this cell.
pub fn Lattice.spot_at(self, cell: Int) -> Int { @spots.partition_point(spot => spot < cell) }

// Calls `visit` with each step that leaves a node.
pub inline fn Lattice.each_step(self, from: Node, visit: fn(Step)) {
  readings = @readings.get(from.cell) else return
  next = Node { cell: from.cell + 1 }
  if readings.is_empty() or from.phase is :halfway {
    return visit(Step { byte: @cells[from.cell], to: next })
  }

  if readings.has(:cr) {
    could_pair = @readings.get(next.cell) is some(following) and following.has(:crlf)
    to = if could_pair { Node { ..next, phase: :after_cr } } else { next }
    visit(Step { byte: cr, to, reading: :cr })
  }

  if readings.has(:crlf) {
    visit(Step { byte: cr, to: Node { ..from, phase: :halfway }, reading: :crlf })
  }

  if readings.has(:lf) and from.phase is :before {
    visit(Step { byte: lf, to: next, reading: :lf })
  }
}

// Returns the fewest and the most bytes that an original can have after a node.
pub fn Lattice.bytes_after(self, node: Node) -> Span {
  first_whole = node.next_whole_cell()
  cells_left = @cells.size - node.cell
  Span {
    low: cells_left + count_from(@forced_pairs, first_whole),
    high: cells_left + count_from(@possible_pairs, first_whole),
  }
}

fn count_from(cells: [Int], first: Int) -> Int {
  cells.size - cells.partition_point(cell => cell < first)
}
