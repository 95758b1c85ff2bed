// Finds a maximum flow between two groups of nodes, by pushing and relabeling.
//
// The library's max_flow searches the whole graph again for each length of path. Nerve cells are
// long and thin, so they have thousands of lengths, and a large one took it a minute.
import ./cut { Mark }
import ./pieces { Edge }

// `flows` goes from each edge's `a` to its `b`, and may be negative. `sides` is true for the nodes
// that the first group could send more to.
pub data Flow { flows: List<Int>, sides: List<Bool> }

// Edge i is the arcs 2i and 2i + 1, which go opposite ways.
data Arc { to: Size, room: Int }

type Network {
  marks: [Mark],
  arcs: List<Arc> = [],
  exits: List<List<Size>>,  // The arcs that leave each node.
  excess: List<Int>,        // What has flowed into each node, and not yet out.

  // At most the number of arcs with room from a node to the goal. It's marks.size if there's no
  // way.
  heights: List<Int> = [],
  waiting: Heap<(Int, Size)> = Heap(),  // The height of each node with excess that has a way.
  relabel_work: Int = 0,                // The arcs that were read since the heights were exact.
}

pub fn maximum(marks: [Mark], edges: [Edge]) -> Flow {
  var network = Network(marks, edges)

  // It runs backward, so that the heights end up showing the smallest side for the first group.
  network.flood_from(:second)
  network.drain_to(:first)
  network.measure_heights(:first)
  sides = network.heights.map(height => height < marks.size)
  network.drain_to(:second)
  Flow { flows: List.filled_by(edges.size, i => network.arcs[2 * i].room - edges[i].weight), sides }
}

fn Network.new(marks: [Mark], edges: [Edge]) -> Network {
  var network = Network {
    marks,
    exits: List.filled(marks.size, []),
    excess: List.filled(marks.size, 0),
  }

  for edge in edges {
    for (from, to) in [(edge.a, edge.b), (edge.b, edge.a)] {
      network.exits[from].push(network.arcs.size)
      network.arcs.push(Arc { to, room: edge.weight })
    }
  }

  network
}

fn Network.flood_from(edit self, group: Mark) {
  for node in 0..@marks.size {
    if @marks[node] != group { continue }
    for arc in copy @exits[node] {
      if @marks[@arcs[arc].to] != group { @send(arc, @arcs[arc].room) }
    }
  }
}

fn Network.send(edit self, arc: Size, amount: Int) {
  @arcs[arc].room -= amount
  @arcs[arc ^ 1].room += amount
  @excess[@arcs[arc].to] += amount
  @excess[@arcs[arc ^ 1].to] -= amount
}

// Moves all the excess that can get there to a group. The highest goes first, so that it gathers
// into one wave as it runs along a cell.
fn Network.drain_to(edit self, goal: Mark) {
  @measure_heights(goal)
  while @waiting.pop(is_higher) is some((_, node)) {
    @discharge(node)

    // Excess that's cut off would otherwise go back and forth, a step higher each time.
    if @relabel_work > @marks.size + @arcs.size { @measure_heights(goal) }
  }
}

fn is_higher(a: (Int, Size), b: (Int, Size)) -> Bool { a > b }

// Sends a node's excess downhill. If some is left, it raises the node to try again.
fn Network.discharge(edit self, node: Size) {
  var lowest_exit: Int = @marks.size
  for i in 0..@exits[node].size {
    arc = @exits[node][i]
    Arc { to, room } = @arcs[arc]
    if room == 0 { continue }
    if @heights[to] >= @heights[node] {
      lowest_exit = min(lowest_exit, @heights[to])
      continue
    }

    if @excess[to] == 0 { @wake(to) }
    @send(arc, min(room, @excess[node]))
    if @excess[node] == 0 { return }
  }

  @relabel_work += @exits[node].size
  @heights[node] = min(lowest_exit + 1, @marks.size)
  @wake(node)
}

fn Network.wake(edit self, node: Size) {
  if @marks[node] is :unmarked and @heights[node] < @marks.size {
    @waiting.push((@heights[node], node), is_higher)
  }
}

// Makes the heights exact, by searching outward from the goal.
fn Network.measure_heights(edit self, goal: Mark) {
  @heights = List.filled(@marks.size, @marks.size)
  @waiting = Heap()
  @relabel_work = 0

  var queue = Deque<Size>()
  for node in 0..@marks.size {
    if @marks[node] != goal { continue }
    @heights[node] = 0
    queue.push_back(node)
  }

  while queue.pop_front() is some(node) {
    if @excess[node] > 0 { @wake(node) }
    for arc in @exits[node] {
      from = @arcs[arc].to
      is_new = @marks[from] is :unmarked and @heights[from] == @marks.size
      if is_new and @arcs[arc ^ 1].room > 0 {
        @heights[from] = @heights[node] + 1
        queue.push_back(from)
      }
    }
  }
}
