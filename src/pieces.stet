// Finds the connected pieces of a graph, whose nodes are numbered from 0.

pub data Edge { a: Size, b: Size, weight: u32 }

pub spec fn are_within(edges: [Edge], node_count: Int) -> Bool {
  every edge in edges { edge.a < node_count and edge.b < node_count }
}

// Whether a labeling of the nodes gives both ends of each edge the same label.
pub spec fn cuts_nothing(labels: [Size], edges: [Edge]) -> Bool {
  every edge in edges {
    edge.a < labels.size and edge.b < labels.size and labels[edge.a] == labels[edge.b]
  }
}

// Whether the nodes that share each label are connected: however they're divided, some edge is cut.
pub spec fn are_connected(labels: [Size], edges: [Edge]) -> Bool {
  every division: List<Size> {
    if division.size == labels.size and cuts_nothing(division, edges) {
      every node, lowest in labels { lowest < labels.size and division[node] == division[lowest] }
    }
  }
}

// Labels each node with the lowest node of its piece.
pub fn label(node_count: Size, edges: [Edge]) -> List<Size> {
  require edges.all(edge => edge.a < node_count and edge.b < node_count)
  claim result.size == node_count
  claim every node, lowest in result { lowest <= node and result[lowest] == lowest }

  // No edge joins two pieces, and each is connected.
  claim cuts_nothing(result, edges)
  claim are_connected(result, edges)

  var parents: List<Size> = List.filled_by(node_count, node => node)
  for done, edge in edges {
    invariant every labels: List<Size> {
      if labels.size == node_count {
        follows(labels, parents) == cuts_nothing(labels, edges[..done])
      }
    }

    join(edit parents, edge.a, edge.b)
  }

  flatten(edit parents)

  // The roots are a labeling too, so by the invariant they cut no edge.
  prove follows(parents, parents)
  parents
}

// The pieces found so far are trees, in which each node's parent is lower, or is itself at a root.
spec fn is_forest(parents: [Size]) -> Bool {
  every node, parent in parents { parent <= node }
}

// Whether a labeling gives each node the same label as its parent, and so each tree one label.
spec fn follows(labels: [Size], parents: [Size]) -> Bool {
  labels.size == parents.size
    and every node, parent in parents { parent < labels.size and labels[node] == labels[parent] }
}

fn join(edit parents: List<Size>, a: Size, b: Size) {
  proved require is_forest(parents) and a < parents.size and b < parents.size
  claim parents.size == old parents.size and is_forest(parents)
  claim every labels: List<Size> {
    follows(labels, parents) == (follows(labels, old parents) and labels[a] == labels[b])
  }

  var low = a, high = b
  while low != high {
    invariant parents.size == old parents.size and is_forest(parents)
    invariant every labels: List<Size> {
      (follows(labels, parents) and labels[low] == labels[high])
        == (follows(labels, old parents) and labels[a] == labels[b])
    }

    // This is Rem's algorithm, which climbs both trees at once, and shortens them as it goes.
    if parents[low] > parents[high] { swap(edit low, edit high) }
    if parents[low] == parents[high] { return }
    next = parents[high]
    parents[high] = parents[low]
    if next == high { return }
    high = next
  }
}

// Makes each node's parent the root of its tree.
fn flatten(edit parents: List<Size>) {
  proved require is_forest(parents)
  claim parents.size == old parents.size and is_forest(parents)
  claim every parent in parents { parents[parent] == parent }
  claim every labels: List<Size> { follows(labels, parents) == follows(labels, old parents) }

  for node in 0..parents.size { parents[node] = parents[parents[node]] }
}
