// Some fragments and the joined links among them, which it numbers for the graph algorithms.
import ./cut
import ./ids { FragmentId }
import ./pieces { Edge }
import ./scores { Score }
import ./separation { Groups }
import ./volume { Pair }

// A joined link.
pub data Bond { ends: Pair, score: Score }

// A fragment's node is its index here, in ascending order.
pub data Region { fragments: List<FragmentId>, bonds: List<Bond> = [] }

pub spec fn has_bond(bonds: [Bond], ends: Pair) -> Bool {
  any bond in bonds { bond.ends == ends }
}

pub fn crosses(side: Set<FragmentId>, ends: Pair) -> Bool { side.has(ends.0) != side.has(ends.1) }

// The total score, in millionths, of the bonds that leave a side.
pub spec fn Region.cost(self, side: Set<FragmentId>) -> Int {
  @bonds.sum(bond => if side.has(bond.ends.0) != side.has(bond.ends.1) {
    bond.score.units
  } else {
    0
  })
}

// Each fragment is in exactly one of the pieces, and they have no others.
pub spec fn is_partition(parts: [List<FragmentId>], fragments: [FragmentId]) -> Bool {
  are_disjoint(parts)
    and every fragment: FragmentId { fragments.has(fragment) == is_in_any(parts, fragment) }
}

pub spec fn is_in_any(parts: [List<FragmentId>], fragment: FragmentId) -> Bool {
  any piece in parts { piece.has(fragment) }
}

pub spec fn are_disjoint(parts: [List<FragmentId>]) -> Bool {
  every i, piece in parts {
    every j in 0..i {
      every fragment in piece { not parts[j].has(fragment) }
    }
  }
}

pub spec fn divides(side: Set<FragmentId>, piece: [FragmentId]) -> Bool {
  any inside in piece { side.has(inside) } and any outside in piece { not side.has(outside) }
}

// No bond leaves the piece, and however it's divided, one of its bonds is cut.
pub spec fn Region.has_piece(self, piece: [FragmentId]) -> Bool {
  piece.size > 0
    and every bond in @bonds { piece.has(bond.ends.0) == piece.has(bond.ends.1) }
    and every side: Set<FragmentId> { not divides(side, piece) or @cuts_bond(side, piece) }
}

pub spec fn Region.cuts_bond(self, side: Set<FragmentId>, piece: [FragmentId]) -> Bool {
  any bond in @bonds {
    piece.has(bond.ends.0) and side.has(bond.ends.0) != side.has(bond.ends.1)
  }
}

// Returns the fragments of each connected piece, in order of their lowest fragments.
pub fn Region.pieces(self) -> List<List<FragmentId>> {
  claim is_partition(result, @fragments)
  claim every piece in result { @has_piece(piece) }

  edges = @edges()
  labels = pieces.label(@fragments.size, edges)
  members = group(@fragments, labels)
  prove every lowest, piece in members { @has_piece(piece) } by {
    label_is_piece(self, edges, labels, lowest, piece)
  }

  proof groups_are_partition(@fragments, labels, members)
  members.values()
}

fn group(fragments: [FragmentId], labels: [Size]) -> Map<Size, List<FragmentId>> {
  proved require labels.size == fragments.size and fragments.all_distinct(fragment => fragment)
  claim are_grouped(fragments, labels, result)

  var members = Map<Size, List<FragmentId>>()
  for node, lowest in labels {
    invariant are_grouped(fragments, labels[..node], members)

    members.get_or_insert(lowest, []).push(fragments[node])
  }

  members
}

// Returns the fragments on the first group's side of the weakest cut between the groups.
pub fn Region.first_side(self, groups: Groups) -> Set<FragmentId> {
  claim every fragment in @fragments {
    if groups.first.has(fragment) {
      result.has(fragment)
    } else {
      not (groups.second.has(fragment) and result.has(fragment))
    }
  }

  claim every other: Set<FragmentId> {
    if groups.is_divided_by(other) { @cost(result) <= @cost(other) }
  }

  (marks, edges) = (@fragments.map(fragment => groups.mark_of(fragment)), @edges())
  sides = cut.weakest(marks, edges)
  var side = Set<FragmentId>()
  for node, fragment in @fragments {
    invariant every i in 0..@fragments.size { side.has(@fragments[i]) == (i < node and sides[i]) }

    if sides[node] { side.add(fragment) }
  }

  proof costs_agree(self, edges, side, sides)
  prove every other: Set<FragmentId> {
    if groups.is_divided_by(other) { @cost(side) <= @cost(other) }
  } by {
    spec other_sides = @fragments.map(fragment => other.has(fragment))
    prove cut.separates(other_sides, marks)
    costs_agree(self, edges, other, other_sides)
  }

  side
}

fn Region.edges(self) -> List<Edge> {
  claim @is_drawn_by(result)

  var nodes = Map<FragmentId, Size>()
  for node, fragment in @fragments {
    invariant every known, at in nodes { at < node and @fragments[at] == known }
    invariant every i in 0..node { nodes.get(@fragments[i]) == i }

    if nodes.put(fragment, node) is not none { panic("a region has each fragment once") }
  }

  @bonds.map(bond => Edge {
    a: nodes[bond.ends.0],
    b: nodes[bond.ends.1],
    weight: u32(bond.score.units),
  })
}

// The graph has one node for each fragment, and one edge for each bond, with its score.
spec fn Region.is_drawn_by(self, edges: [Edge]) -> Bool {
  @fragments.all_distinct(fragment => fragment)
    and edges.size == @bonds.size
    and every i, edge in edges {
      @fragments.get(edge.a) == @bonds[i].ends.0
        and @fragments.get(edge.b) == @bonds[i].ends.1
        and edge.weight == @bonds[i].score.units
    }
}

proof fn costs_agree(region: Region, edges: [Edge], side: Set<FragmentId>, sides: [Bool]) {
  require region.is_drawn_by(edges), sides.size == region.fragments.size
  require every node, fragment in region.fragments { sides[node] == side.has(fragment) }
  claim region.cost(side) == cut.cost(sides, edges)
}

spec fn are_grouped(
  fragments: [FragmentId],
  labels: [Size],
  members: Map<Size, List<FragmentId>>,
) -> Bool {
  every lowest in labels { members.has(lowest) }
    and every lowest, piece in members { has_label(fragments, labels, lowest, piece) }
}

// The piece has just the fragments whose nodes have this label, and there is one.
spec fn has_label(
  fragments: [FragmentId],
  labels: [Size],
  lowest: Size,
  piece: [FragmentId],
) -> Bool {
  piece.size > 0
    and every fragment in piece { fragments.has(fragment) }
    and every node, fragment in fragments {
      piece.has(fragment) == (node < labels.size and labels[node] == lowest)
    }
}

proof fn groups_are_partition(
  fragments: [FragmentId],
  labels: [Size],
  members: Map<Size, List<FragmentId>>,
) {
  require labels.size == fragments.size, are_grouped(fragments, labels, members)
  claim is_partition(members.entry_list().map(entry => entry.value), fragments)
}

proof fn label_is_piece(
  region: Region,
  edges: [Edge],
  labels: [Size],
  lowest: Size,
  piece: [FragmentId],
) {
  require region.is_drawn_by(edges), labels.size == region.fragments.size
  require pieces.cuts_nothing(labels, edges), pieces.are_connected(labels, edges)
  require has_label(region.fragments, labels, lowest, piece)
  claim region.has_piece(piece)

  prove every i, bond in region.bonds {
    labels[edges[i].a] == labels[edges[i].b] and piece.has(bond.ends.0) == piece.has(bond.ends.1)
  }

  prove every side: Set<FragmentId> {
    if not region.cuts_bond(side, piece) { not divides(side, piece) }
  } by {
    spec division: List<Size> =
      region.fragments.map(it => if piece.has(it) and side.has(it) { 1 } else { 0 })
    prove every i, edge in edges {
      region.fragments[edge.a] == region.bonds[i].ends.0 and division[edge.a] == division[edge.b]
    }

    prove pieces.cuts_nothing(division, edges)
    prove every node, root in labels { division[node] == division[root] }
  }
}
