// Some fragments and the joined links among them, which it numbers for the graph algorithms.
import ./cut
import ./ids { FragmentId }
import ./pieces { Edge }
import ./scores { Score }
import ./separation { Groups }
import ./volume { Pair }

// A joined link.
pub data Bond { ends: Pair, score: Score }

// A fragment's node is its index here, in ascending order.
pub data Region { fragments: List<FragmentId>, bonds: List<Bond> = [] }

pub fn crosses(side: Set<FragmentId>, ends: Pair) -> Bool { side.has(ends.0) != side.has(ends.1) }

// The total score, in millionths, of the bonds that leave a side.
pub spec fn Region.cost(self, side: Set<FragmentId>) -> Int {
  @bonds.sum(bond => if side.has(bond.ends.0) != side.has(bond.ends.1) {
    bond.score.units
  } else {
    0
  })
}

// Returns the fragments of each connected piece, in order of their lowest fragments.
pub fn Region.pieces(self) -> List<List<FragmentId>> {
  var members = Map<Size, List<FragmentId>>()
  for node, lowest in pieces.label(@fragments.size, @edges()) {
    members.get_or_insert(lowest, []).push(@fragments[node])
  }

  members.values()
}

// Returns the fragments on the first group's side of the weakest cut between the groups.
pub fn Region.first_side(self, groups: Groups) -> Set<FragmentId> {
  claim every fragment in @fragments {
    if groups.first.has(fragment) {
      result.has(fragment)
    } else {
      not (groups.second.has(fragment) and result.has(fragment))
    }
  }

  claim every other: Set<FragmentId> {
    if groups.is_divided_by(other) { @cost(result) <= @cost(other) }
  }

  (marks, edges) = (@fragments.map(fragment => groups.mark_of(fragment)), @edges())
  sides = cut.weakest(marks, edges)
  var side = Set<FragmentId>()
  for node, fragment in @fragments {
    invariant every i in 0..@fragments.size { side.has(@fragments[i]) == (i < node and sides[i]) }

    if sides[node] { side.add(fragment) }
  }

  proof costs_agree(self, edges, side, sides)
  prove every other: Set<FragmentId> {
    if groups.is_divided_by(other) { @cost(side) <= @cost(other) }
  } by {
    spec other_sides = @fragments.map(fragment => other.has(fragment))
    prove cut.separates(other_sides, marks)
    costs_agree(self, edges, other, other_sides)
  }

  side
}

fn Region.edges(self) -> List<Edge> {
  claim @is_drawn_by(result)

  var nodes = Map<FragmentId, Size>()
  for node, fragment in @fragments {
    invariant every known, at in nodes { at < node and @fragments[at] == known }
    invariant every i in 0..node { nodes.get(@fragments[i]) == i }

    if nodes.put(fragment, node) is not none { panic("a region has each fragment once") }
  }

  @bonds.map(bond => Edge {
    a: nodes[bond.ends.0],
    b: nodes[bond.ends.1],
    weight: u32(bond.score.units),
  })
}

// The graph has one node for each fragment, and one edge for each bond, with its score.
spec fn Region.is_drawn_by(self, edges: [Edge]) -> Bool {
  @fragments.all_distinct(fragment => fragment)
    and edges.size == @bonds.size
    and every i, edge in edges {
      @fragments.get(edge.a) == @bonds[i].ends.0
        and @fragments.get(edge.b) == @bonds[i].ends.1
        and edge.weight == @bonds[i].score.units
    }
}

proof fn costs_agree(region: Region, edges: [Edge], side: Set<FragmentId>, sides: [Bool]) {
  require region.is_drawn_by(edges), sides.size == region.fragments.size
  require every node, fragment in region.fragments { sides[node] == side.has(fragment) }
  claim region.cost(side) == cut.cost(sides, edges)
}
