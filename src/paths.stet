// Finds the edges of a Graph that are on some path which fits, and the first such path.
//
// A backward pass works out the totals with which each junction can still reach an end. A forward
// pass then keeps those that the start can reach. The bounds discard most wrong counts at once: a
// misread length that skips some records leaves too few for the count.
import ./budgets { Exhausted, Meter, TooLarge }
import ./findings { Footprint }
import ./graphs { Bounds, Edge, Graph, Totals, lane_count, missing, offset_lane }
import ./offsets { Offsets, Pool }
import ./spans { Span }

// Some counts with which a junction can reach an end, and the offsets that go with them. The
// offset's lane of `counts` is 0.
data Entry { counts: Totals, finishing: Offsets, reached: Offsets = offsets.empty }

const entry_bytes = 48
const entry_end_bytes = 4

pub type Paths {
  graph: read Graph,
  pool: Pool,
  room: Int,
  entries: List<Entry> = [],  // The last junction's come first. Each junction's are sorted.
  entry_ends: List<i32>,      // Where each junction's entries end, and then a 0.
}

// Returns none if no path fits. `room` limits the entries and the words in the sets of offsets.
pub simd fn Paths.find(graph: Graph, room: Int) -> Paths? {
  entry_ends = List.filled(graph.junctions.size + 1, i32(0))
  var paths = Paths { graph, pool: Pool(), room, entry_ends }
  for junction in reverse 0..graph.junctions.size { paths.add_entries(junction) }
  if paths.entry_ends[0] == paths.entry_ends[1] { none } else { paths }
}

inline fn Paths.add_entries(edit self, junction: Int) {
  graph = @graph
  bounds = graph.junctions[junction].bounds
  allowed = Offsets.of(bounds.lane(offset_lane))
  start = @entries.size
  edges = graph.edges_from(junction)
  Meter.spend(:path_step, edges.size)
  if edges.is_empty() {
    @entries.push(Entry { counts: counts_in(bounds.low), finishing: allowed })
  }

  for edge in edges {
    if edge.to == missing { continue }
    for at in @entry_ends[edge.to + 1]..@entry_ends[edge.to] {
      Meter.spend(:path_step, 1)
      counts = counts_in(graphs.minus(@entries[at].counts, edge.gain))
      if not has_counts(bounds, counts) { continue }

      lowest = @entries[at].finishing.plus(-Int(edge.gain[offset_lane]) - edge.slack)
      before = @pool.widen(lowest, edge.slack)
      finishing = @pool.overlap(before, allowed)
      if not finishing.is_empty() { @add_entry(start, Entry { counts, finishing }) }
      @report_memory()
    }

    @check_room()
  }

  @entry_ends[junction] = i32(@entries.size)
}

inline fn Paths.add_entry(edit self, start: Int, entry: Entry) {
  Meter.spend(:path_step, 1)
  at = start + position(@entries[start..], entry.counts)
  if at == @entries.size { return @entries.push(entry) }
  if @entries[at].counts != entry.counts {
    Meter.spend(:byte_stepped, @entries.size - at)
    return @entries.insert(at, entry)
  }

  @entries[at].finishing = @pool.union(@entries[at].finishing, entry.finishing)
}

inline fn Paths.report_memory(self) {
  entries = entry_bytes * @entries.size + entry_end_bytes * @entry_ends.size
  Meter.hold(@graph.memory() + entries + @pool.memory())
}

inline fn Paths.check_room(self) {
  if @entries.size + @pool.word_count() > @room { fail TooLarge {} }
}

// Calls `visit` with each footprint that's on a path which fits, and says whether that's the first
// path. It may repeat a footprint.
pub simd fn Paths.each_footprint(edit self, visit: fn(Footprint, Bool) fails Exhausted) {
  graph = @graph
  start = @entry_ends[1]
  @entries[start].reached = @entries[start].finishing

  // The first path has got as far as this entry, with this offset.
  var first_entry = Int(start), first_offset = 0
  for junction in 0..graph.junctions.size {
    for edge in graph.edges_from(junction) {
      if edge.to == missing { continue }

      var is_used = false, is_first = false
      for at in @entry_ends[junction + 1]..@entry_ends[junction] {
        Meter.spend(:path_step, 1)
        target = @entry_after(at, edge) else continue
        Meter.spend(:path_step, 1)
        @report_memory()
        lowest = @entries[at].reached.plus(edge.gain[offset_lane])
        finishing = @entries[target].finishing
        after = @pool.widen(lowest, edge.slack)
        arriving = @pool.overlap(after, finishing)
        if arriving.is_empty() { continue }

        is_used = true
        @entries[target].reached = @pool.union(@entries[target].reached, arriving)
        if edge.slack > 0 {
          @pool.each_shift(
            lowest,
            finishing,
            edge.slack,
            extra => visit(last_run(graph, edge, extra), false),
          )
        }

        offset = first_offset + edge.gain[offset_lane]
        if at == first_entry and @most_extra(offset, finishing, edge.slack) is some(extra) {
          (first_entry, first_offset, is_first) = (target, offset + extra, true)
          if edge.slack > 0 { visit(last_run(graph, edge, Span.only(extra)), true) }
        }
      }

      if not is_used { continue }
      @check_room()
      var trail = if edge.slack > 0 { graph.last_footprint(edge.trail).1 } else { edge.trail }
      while trail != missing {
        (footprint, earlier) = graph.last_footprint(trail)
        visit(footprint, is_first)
        trail = earlier
      }
    }
  }
}

// Whether a junction is on a path that fits, once `each_footprint` has been called.
pub fn Paths.is_reached(self, junction: Int) -> Bool {
  @entries[@entry_ends[junction + 1]..@entry_ends[junction]].any(
    entry => not entry.reached.is_empty()
  )
}

// Returns the entry that an edge leads to, if the one that it leaves has been reached.
inline fn Paths.entry_after(self, entry: Int, edge: Edge) -> Int? {
  if @entries[entry].reached.is_empty() { return none }
  counts = counts_in(graphs.plus(@entries[entry].counts, edge.gain))
  (start, end) = (Int(@entry_ends[edge.to + 1]), Int(@entry_ends[edge.to]))
  at = start + position(@entries[start..end], counts)
  if at < end and @entries[at].counts == counts { at } else { none }
}

// Returns the most slack that a path with this offset can take, and still finish.
inline fn Paths.most_extra(edit self, offset: Int, finishing: Offsets, slack: Int) -> Int? {
  usable = @pool.overlap(finishing, Offsets.of(Span { low: offset, high: offset + slack }))
  if usable.is_empty() { none } else { usable.high - offset }
}

// Returns the run that an edge with slack ends in, for the paths that take some of that slack.
fn last_run(graph: Graph, edge: Edge, extra: Span) -> Footprint {
  var (footprint, _) = graph.last_footprint(edge.trail)
  :run(run) = edit footprint.passage else panic("only a run has slack")
  run.sizes = extra.plus(run.sizes.low)
  footprint
}

inline fn counts_in(totals: Totals) -> Totals { [0, totals[1], totals[2], totals[3]] }

inline fn has_counts(bounds: Bounds, counts: Totals) -> Bool {
  for lane in 1..lane_count {
    if not bounds.lane(lane).has(counts[lane]) { return false }
  }

  true
}

inline fn position(entries: [Entry], counts: Totals) -> Int {
  entries.partition_point(entry => {
    (entry.counts[1], entry.counts[2], entry.counts[3]) < (counts[1], counts[2], counts[3])
  })
}
