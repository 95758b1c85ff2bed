import graph
import random

fn edges_of(triples: [(Size, Size, u32)]) -> List<Edge> {
  triples.map(((a, b, weight)) => Edge { a, b, weight })
}

test "two weak edges are cut in place of one that outweighs them" {
  edges = edges_of([(0, 1, 9), (1, 2, 3), (1, 3, 4), (2, 4, 8), (3, 4, 8)])
  marks: List<Mark> = [:first, :unmarked, :unmarked, :unmarked, :second]
  expect weakest(marks, edges) == [true, true, false, false, false]
}

test "a tie is cut next to the first group" {
  edges = edges_of([(0, 1, 5), (1, 2, 5)])
  expect weakest([:first, :unmarked, :second], edges) == [true, false, false]
  expect weakest([:second, :unmarked, :first], edges) == [false, false, true]
}

type Node = Int where 0 <= it < 7

// The proof doesn't say that the flow passes the check.
test "there's a cut for any graph" (marks: [Mark; 7], triples: List<(Node, Node, u32)>) {
  edges = triples.map(((a, b, weight)) => Edge { a, b, weight })
  expect weakest(marks, edges).size == 7
}

test "a long chain is cut at its weakest edge" {
  var marks = List.filled(100_000, Mark.unmarked)
  marks[0] = :first
  marks[99_999] = :second
  edges = List.filled_by(99_999, a => Edge { a, b: a + 1, weight: if a == 776 { 1 } else { 2 } })
  expect weakest(marks, edges).count(is_first => is_first) == 777
}

test "a tapering branch with a spine at each node is cut at its thin end, in good time" {
  set_time_limit(30s)
  var marks = List.filled(100_000, Mark.unmarked)
  marks[0] = :first
  marks[49_999] = :second
  branch = List.filled_by(49_999, a => Edge { a, b: a + 1, weight: u32(500_000 + a) })
  spines = List.filled_by(50_000, a => Edge { a, b: 50_000 + a, weight: 700_000 })
  expect weakest(marks, branch + spines).count(is_first => is_first) == 2
}

test "a larger graph is cut where the library's maximum flow cuts it" (seed: u32) {
  var rng = random.new(seed), edges = List<Edge>()
  (size, reach) = (2 + rng.below(80), 1 + rng.below(20))
  for _ in 0..rng.below(4 * size) {
    a = rng.below(size)
    edges.push(Edge { a, b: (a + 1 + rng.below(reach)) % size, weight: u32(1 + rng.below(9)) })
  }

  expect_library_cut(size, edges, 0, size / 2)
}

// The search changes its method only after many rounds, which a graph without hubs seldom needs.
test "a graph with hubs is cut where the library's maximum flow cuts it" (seed: u32) {
  var rng = random.new(seed), edges = List<Edge>()
  (size, hub_count) = (100 + rng.below(300), 1 + rng.below(3))
  (strong, weak, spread) = (size << rng.below(10), 1 << rng.below(6), [1, 100][rng.below(2)])
  for b in hub_count + 1..size {
    a = max(b - 1 - rng.below(2), hub_count)
    edges.push(Edge { a, b, weight: u32(strong + rng.below(spread)) })
    edges.push(Edge {
      a: rng.below(hub_count),
      b,
      weight: u32(weak + rng.below(min(spread, weak))),
    })
  }

  (first, second) = (rng.below(size / 2), size / 2 + rng.below(size / 2))
  expect_library_cut(size, edges, first, second)
}

fn expect_library_cut(size: Size, edges: [Edge], first: Size, second: Size) {
  var marks = List.filled(size, Mark.unmarked)
  marks[first] = :first
  marks[second] = :second
  network = graph.Network.undirected(size, edges.map(edge => (Int(edge.a), Int(edge.b))))
    else panic("the edges are in range")
  expect weakest(marks, edges)
    == network.max_flow(first, second, edges.map(edge => edge.weight)).is_source_side
}
