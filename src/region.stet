// Some fragments and the joined links among them, numbered for the graph algorithms.
import ./cut
import ./ids { FragmentId }
import ./pieces { Edge }
import ./scores { Score }
import ./separation { Groups }
import ./volume { Pair }

pub type Region {
  fragments: List<FragmentId>,  // A fragment's node is its index here, in ascending order.
  nodes: Map<FragmentId, Size>,
  edges: List<Edge> = [],
}

pub fn Region.new(take fragments: List<FragmentId>) -> Region {
  fragments.sort()
  var nodes = Map<FragmentId, Size>()
  for node, fragment in fragments { nodes[fragment] = node }
  Region { fragments, nodes }
}

pub fn Region.add_link(edit self, ends: Pair, score: Score) {
  @edges.push(Edge { a: @node(ends.0), b: @node(ends.1), weight: u32(score.units) })
}

fn Region.node(self, fragment: FragmentId) -> Size {
  @nodes.get(fragment) else panic("the fragment is in the region")
}

// Returns the fragments of each connected piece, in order of their lowest fragments.
pub fn Region.pieces(self) -> List<List<FragmentId>> {
  var members = Map<Size, List<FragmentId>>()
  for node, lowest in pieces.label(@fragments.size, @edges) {
    members.get_or_insert(lowest, []).push(@fragments[node])
  }

  members.values()
}

// Removes the weakest set of links that separates the groups, and returns them.
pub fn Region.cut_between(edit self, groups: Groups) -> List<Pair> {
  sides = cut.weakest(@fragments.map(fragment => groups.mark_of(fragment)), @edges)
  severed = @edges.filter(edge => sides[edge.a] != sides[edge.b])
  @edges.retain(edge => sides[edge.a] == sides[edge.b])
  severed.map(edge => (@fragments[edge.a], @fragments[edge.b]))
}
