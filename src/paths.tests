import random { Rng }
import ./graphs { no_totals }
import ./lattices { Node }
import ./runs { Run }

// Returns a graph whose edges each have one run, with the edge's number as its instruction.
fn any_graph(edit rng: Rng) -> Graph {
  var graph = Graph(), open = List<i32>()
  open.push(graph.add_junction(Bounds { low: no_totals, high: no_totals }, 1))
  for level in 1..=7 {
    for edge in open.take() {
      if level < 7 and rng.below(3) == 0 {
        open.push(edge)
        continue
      }

      slack = rng.below(3) / 2 * rng.below(3)
      run = Run {
        from: Node { cell: 0 },
        to: Node { cell: 0 },
        sizes: Span { low: 0, high: slack },
      }

      trail = graph.extend_trail(missing, Footprint { instruction: edge, passage: :run(run) })
      graph.close_edge(edge, trail, [i32(rng.below(5)), i32(rng.below(2)), 0, 0], i32(slack))
    }

    (offset, count) = (i32(rng.below(2 * level)), i32(rng.below(level / 2 + 1)))
    bounds = if level == 7 or rng.below(6) == 0 {
      Bounds { low: [offset, count, 0, 0], high: [offset + i32(rng.below(4)), count, 0, 0] }
    } else {
      Bounds { low: no_totals, high: [99, 99, 0, 0] }
    }

    edge_count = if level == 7 { 0 } else { 1 + rng.below(3) }
    first = graph.add_junction(bounds, edge_count)
    for index in 0..edge_count { open.push(first + i32(index)) }
  }

  graph
}

// Lists the paths that fit in the order that they're preferred, as edges and the slack they take.
fn all_paths(graph: Graph, junction: Int, totals: Totals) -> List<List<(Int, Int)>> {
  bounds = graph.junctions[junction].bounds
  if not bounds.lane(0).has(totals[0]) or not bounds.lane(1).has(totals[1]) { return [] }
  if graph.edges_from(junction).is_empty() { return [[]] }

  var found = List<List<(Int, Int)>>()
  for index, edge in graph.edges_from(junction) {
    for extra in reverse 0..Int(edge.slack) + 1 {
      after = graphs.plus(graphs.plus(totals, edge.gain), [i32(extra), 0, 0, 0])
      for path in take all_paths(graph, edge.to, after) {
        found.push([(graph.junctions[junction].first_edge + index, extra)].list() + path)
      }
    }
  }

  found
}

test "the edges and the first path agree with a list of all the paths" (seed: u64) {
  var rng = random.new(seed)
  graph = any_graph(edit rng)
  expected = all_paths(graph, 0, no_totals)
  var paths = Paths.find(graph, room: 1000) else {
    expect expected.is_empty()
    return
  }

  var used = Set<(Int, Int)>(), first = List<(Int, Int)>()
  paths.each_footprint((footprint, is_first) => if footprint.passage is :run(run) {
    for extra in run.sizes.low..=run.sizes.high { used.add((footprint.instruction, extra)) }
    if is_first { first.push((footprint.instruction, run.sizes.low)) }
  })

  expect used == Set.of(expected.flatten()) and expected.first() == first
  expect Paths.find(graph, room: 0) fails TooLarge {}
}
