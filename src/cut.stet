// Finds the weakest set of edges that separates two groups of nodes.
//
// A maximum flow proposes a cut, and the flow is then checked. If it fills each edge of the cut, no
// other cut can be weaker, since the same flow has to get across that one too.
import ./flow { Flow, maximum }
import ./pieces { are_within, Edge }

pub type Mark = first | second | unmarked

// Whether a division of the nodes has all of the first group on its true side, and all of the
// second on its false side.
pub spec fn separates(sides: [Bool], marks: [Mark]) -> Bool {
  sides.size == marks.size
    and every node, mark in marks { mark is :unmarked or sides[node] == (mark is :first) }
}

// The total weight of the edges that a division cuts.
pub spec fn cost(sides: [Bool], edges: [Edge]) -> Int {
  edges.sum(edge => if side(sides, edge.a) != side(sides, edge.b) { Int(edge.weight) } else { 0 })
}

pub spec fn side(sides: [Bool], node: Int) -> Bool { 0 <= node < sides.size and sides[node] }

// Returns whether each node is on the first group's side. In a tie, that side is as small as it can
// be.
pub fn weakest(marks: [Mark], edges: [Edge]) -> List<Bool> {
  require edges.all(edge => edge.a < marks.size and edge.b < marks.size)
  claim separates(result, marks)
  claim every other: List<Bool> {
    if separates(other, marks) { cost(result, edges) <= cost(other, edges) }
  }

  Flow { flows, sides } = maximum(marks, edges)
  if not is_certain(marks, edges, sides, flows) { panic("the flow doesn't fill its own cut") }
  prove every other: List<Bool> {
    if separates(other, marks) { cost(sides, edges) <= cost(other, edges) }
  } by {
    no_cut_is_weaker(marks, edges, flows, sides, other)
  }

  sides
}

// Whether a flow shows that a division is a weakest one.
fn is_certain(marks: [Mark], edges: [Edge], sides: [Bool], flows: [Int]) -> Bool {
  proved require are_within(edges, marks.size)
  claim result
    == (separates(sides, marks) and is_flow(marks, edges, flows) and fills(edges, flows, sides))

  if sides.size != marks.size or flows.size != edges.size { return false }
  var outflows = List.filled(marks.size, 0)
  for i, edge in edges {
    invariant every node, total in outflows { total == outflow(edges, flows, i, node) }
    invariant every j in 0..i {
      fits(edges[j], flows[j]) and is_full(edges[j], flows[j], sides)
    }

    (flow, weight) = (flows[i], Int(edge.weight))
    if not -weight <= flow <= weight { return false }
    if sides[edge.a] and not sides[edge.b] and flow != weight { return false }
    if sides[edge.b] and not sides[edge.a] and flow != -weight { return false }
    outflows[edge.a] += flow
    outflows[edge.b] -= flow
  }

  for node, mark in marks {
    is_right = if mark is :unmarked { outflows[node] == 0 } else { sides[node] == (mark is :first) }
    if not is_right { return false }
  }

  true
}

// ## Why the check is enough

// No edge carries more than its weight, and all that enters an unmarked node leaves it.
spec fn is_flow(marks: [Mark], edges: [Edge], flows: [Int]) -> Bool {
  flows.size == edges.size
    and every i, edge in edges { fits(edge, flows[i]) }
    and every node, mark in marks {
      mark is not :unmarked or outflow(edges, flows, edges.size, node) == 0
    }
}

spec fn fits(edge: Edge, flow: Int) -> Bool { -Int(edge.weight) <= flow <= edge.weight }

spec fn fills(edges: [Edge], flows: [Int], sides: [Bool]) -> Bool {
  flows.size == edges.size and every i, edge in edges { is_full(edge, flows[i], sides) }
}

// If the edge is cut, it carries its whole weight away from the first group's side.
spec fn is_full(edge: Edge, flow: Int, sides: [Bool]) -> Bool {
  side(sides, edge.a) == side(sides, edge.b) or across(edge, flow, sides) == edge.weight
}

spec fn across(edge: Edge, flow: Int, sides: [Bool]) -> Int {
  (if side(sides, edge.a) { flow } else { 0 }) - (if side(sides, edge.b) { flow } else { 0 })
}

// What leaves a node by the first `count` edges.
spec fn outflow(edges: [Edge], flows: [Int], count: Int, node: Int) -> Int {
  if not (0 < count <= edges.size and count <= flows.size) { return 0 }
  (edge, flow) = (edges[count - 1], flows[count - 1])
  outflow(edges, flows, count - 1, node)
    + (if edge.a == node { flow } else { 0 })
    - (if edge.b == node { flow } else { 0 })
}

// What leaves the nodes below `limit` that are on the first group's side, by the first `count`
// edges.
spec fn side_outflow(edges: [Edge], flows: [Int], count: Int, sides: [Bool], limit: Int) -> Int {
  if limit <= 0 { return 0 }
  side_outflow(edges, flows, count, sides, limit - 1)
    + if side(sides, limit - 1) { outflow(edges, flows, count, limit - 1) } else { 0 }
}

proof fn no_cut_is_weaker(
  marks: [Mark],
  edges: [Edge],
  flows: [Int],
  sides: [Bool],
  other: [Bool],
) {
  require is_flow(marks, edges, flows), fills(edges, flows, sides)
  require separates(sides, marks), separates(other, marks)
  claim cost(sides, edges) <= cost(other, edges)

  outflow_is_within_cost(edges, flows, edges.size, sides)
  outflow_is_within_cost(edges, flows, edges.size, other)

  // Two divisions differ only in unmarked nodes, which add nothing to what leaves a side.
  prove side_outflow(edges, flows, edges.size, sides, marks.size)
    == side_outflow(edges, flows, edges.size, other, marks.size)
}

// All that leaves a side goes through the edges that are cut.
proof fn outflow_is_within_cost(edges: [Edge], flows: [Int], count: Int, sides: [Bool]) {
  require 0 <= count <= edges.size, flows.size == edges.size
  require every i, edge in edges { fits(edge, flows[i]) }
  claim side_outflow(edges, flows, count, sides, sides.size) <= cost(sides, edges[..count])
  claim if fills(edges, flows, sides) {
    side_outflow(edges, flows, count, sides, sides.size) == cost(sides, edges[..count])
  }

  if count == 0 {
    no_edges(edges, flows, sides, sides.size)
  } else {
    outflow_is_within_cost(edges, flows, count - 1, sides)
    one_more_edge(edges, flows, count - 1, sides, sides.size)
  }
}

proof fn no_edges(edges: [Edge], flows: [Int], sides: [Bool], limit: Int) {
  claim side_outflow(edges, flows, 0, sides, limit) == 0
}

proof fn one_more_edge(edges: [Edge], flows: [Int], i: Int, sides: [Bool], limit: Int) {
  require 0 <= i < edges.size, flows.size == edges.size, 0 <= limit <= sides.size
  claim side_outflow(edges, flows, i + 1, sides, limit)
    == side_outflow(edges, flows, i, sides, limit) + across(edges[i], flows[i], sides[..limit])

  if limit > 0 { one_more_edge(edges, flows, i, sides, limit - 1) }
}
