// The ways to read a file that a sweep couldn't rule out, as a graph with no cycles.
//
// A junction is a state where ways part or meet, and an edge is all that's read between two of
// them. A junction leaves out the running totals, which are the offset and some loops' counts. It
// only has bounds on them. A path fits the layout just when its totals are within each junction's
// bounds.
import ./endings { Endings }
import ./findings { Footprint, Passage }
import ./lattices { Node }
import ./numbers { Spelling }
import ./runs { EvenRun, Run }
import ./spans { Span }

// Each running total has a lane. The first is the offset's.
pub const lane_count = 4
pub const offset_lane = 0
pub type Totals = [i32; lane_count]
pub const no_totals: Totals = [0; lane_count]

pub inline fn plus(a: Totals, b: Totals) -> Totals {
  [a[0] + b[0], a[1] + b[1], a[2] + b[2], a[3] + b[3]]
}

pub inline fn minus(a: Totals, b: Totals) -> Totals {
  [a[0] - b[0], a[1] - b[1], a[2] - b[2], a[3] - b[3]]
}

pub data Bounds { low: Totals, high: Totals }

pub inline fn Bounds.lane(self, lane: Int) -> Span { Span { low: @low[lane], high: @high[lane] } }

pub spec fn Bounds.allow(self, totals: Totals) -> Bool {
  every lane in 0..lane_count { @low[lane] <= totals[lane] <= @high[lane] }
}

// Threads that merge lose none of their totals.
pub inline fn Bounds.include(edit self, other: Bounds) {
  claim every totals: Totals {
    if (old self).allow(totals) or other.allow(totals) { @allow(totals) }
  }

  for lane in 0..lane_count {
    @low[lane] = min(@low[lane], other.low[lane])
    @high[lane] = max(@high[lane], other.high[lane])
  }
}

// This stands for no junction, or no footprint.
pub const missing: i32 = -1

pub data Junction { bounds: Bounds, first_edge: i32 }

const junction_bytes = 36

// `gain` is what the edge adds to the totals. If it ends with a run whose size isn't fixed, then it
// may add up to `slack` more to the offset. `trail` is its last footprint.
pub data Edge { to: i32 = missing, trail: i32 = missing, slack: i32 = 0, gain: Totals = no_totals }

// A Print is the same size.
pub const edge_bytes = 28

// A Footprint in a third of the space, and the one before it on its edge.
data Print { earlier: i32, instruction: u32, passage: ShortPassage }

type ShortPassage =
  | number(to: i32, readings: i32)
  | spare(to: i32, readings: i32)
  | run(from: i32, to: i32, low: i32, high: i32)
  | even(first_spot: i32, end_spot: i32, pairs: i32, lone: Endings)
  | choice(node: i32)

// Every path begins at the first junction, and every edge leads to a later one. A junction's edges
// are in the order that they're preferred. One that has none is an end of the layout and the file.
pub type Graph {
  pub readonly junctions: List<Junction> = [],
  pub readonly edges: List<Edge> = [],
  prints: List<Print> = [],
}

pub fn Graph.new() -> Graph { Graph {} }
pub fn Graph.size(self) -> Int { @edges.size + @prints.size }
pub fn Graph.memory(self) -> Int { junction_bytes * @junctions.size + edge_bytes * @size() }

// Returns the first of the new junction's edges, none of which leads anywhere yet.
pub inline fn Graph.add_junction(edit self, bounds: Bounds, edge_count: Size) -> i32 {
  first_edge = i32(@edges.size)
  @junctions.push(Junction { bounds, first_edge })
  for _ in 0..edge_count { @edges.push(Edge {}) }
  first_edge
}

// Has an edge lead to the junction that will be added next.
pub inline fn Graph.close_edge(edit self, edge: i32, trail: i32, gain: Totals, slack: i32) {
  @edges[edge] = Edge { to: i32(@junctions.size), trail, slack, gain }
}

pub inline fn Graph.edges_from(self, junction: Int) -> [Edge] {
  end = if junction + 1 < @junctions.size {
    Int(@junctions[junction + 1].first_edge)
  } else {
    @edges.size
  }

  @edges[@junctions[junction].first_edge..end]
}

// Returns the longer trail.
pub inline fn Graph.extend_trail(edit self, trail: i32, footprint: Footprint) -> i32 {
  passage: ShortPassage = match footprint.passage {
    :number(Spelling { to, readings }) => :number(i32(to.number()), i32(readings))
    :spare(Spelling { to, readings }) => :spare(i32(to.number()), i32(readings))
    :run(Run { from, to, sizes }) =>
      :run(i32(from.number()), i32(to.number()), i32(sizes.low), i32(sizes.high))
    :even(EvenRun { first_spot, end_spot, lone, pairs }) =>
      :even(i32(first_spot), i32(end_spot), i32(pairs.low), lone)
    :choice(node) => :choice(i32(node.number()))
  }

  @prints.push(Print { earlier: trail, instruction: u32(footprint.instruction), passage })
  i32(@prints.size - 1)
}

// Returns a trail's last footprint, and the trail before it.
pub inline fn Graph.last_footprint(self, trail: i32) -> (Footprint, i32) {
  print = @prints[trail]
  passage: Passage = match print.passage {
    :number(to, readings) => :number(Spelling { to: Node.from_number(to), readings })
    :spare(to, readings) => :spare(Spelling { to: Node.from_number(to), readings })
    :run(from, to, low, high) => :run(Run {
      from: Node.from_number(from),
      to: Node.from_number(to),
      sizes: Span { low, high },
    })
    :even(first_spot, end_spot, pairs, lone) =>
      :even(EvenRun { first_spot, end_spot, lone, pairs: Span.only(pairs) })
    :choice(node) => :choice(Node.from_number(node))
  }

  (Footprint { instruction: print.instruction, passage }, print.earlier)
}
