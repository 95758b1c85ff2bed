fn edges_of(ends: [(Size, Size)]) -> List<Edge> { ends.map(((a, b)) => Edge { a, b, weight: 1 }) }

expect label(0, []) == []
expect label(6, edges_of([(5, 3), (4, 1), (3, 4), (2, 2)])) == [0, 1, 2, 1, 1, 1]

test "a long chain is one piece, in whichever direction it's given" {
  var edges = List.filled_by(99_999, node => Edge { a: node, b: node + 1, weight: 1 })
  if each(false, true) { edges.reverse() }
  expect label(100_000, edges).all(lowest => lowest == 0)
}
