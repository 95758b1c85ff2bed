// Finds a maximum flow between two groups of nodes, by pushing and relabeling.
//
// The library's max_flow searches the whole graph again for each length of path. Nerve cells are
// long and thin, so they have thousands of lengths, and a large one took it a minute.
import ./cut { Mark }
import ./pieces { Edge }

// `flows` goes from each edge's `a` to its `b`, and may be negative. `sides` is true for the nodes
// that the first group could send more to.
pub data Flow { flows: List<Int>, sides: List<Bool> }

// Edge i is the arcs 2i and 2i + 1, which go opposite ways.
data Arc { to: Size, room: Int }

type Network {
  marks: [Mark],
  arcs: List<Arc> = [],
  exits: List<List<Size>>,  // The arcs that leave each node.
  excess: List<Int>,        // What has flowed into each node, and not yet out.

  // At most the number of arcs with room from a node to the goal. It's marks.size if there's no
  // way.
  heights: List<Int> = [],

  // These start afresh whenever the heights are measured.
  measured: List<Int> = [],      // The heights as they were then.
  exits_tried: List<Size> = [],  // How many each node is done with, at its present height.
  relabel_work: Int = 0,         // The arcs that have been read to raise nodes.

  // A node that has excess and a way is waiting, by its height, unless it has been raised by more
  // than max_rise. It's then set aside.
  waiting: Heap<(Int, Size)> = Heap(),
  set_aside: List<Size> = [],
  max_rise: Int = 1,
}

pub fn maximum(marks: [Mark], edges: [Edge]) -> Flow {
  var network = Network(marks, edges)

  // It runs backward, so that the heights end up showing the smallest side for the first group.
  network.flood_from(:second)
  network.drain_to(:first)
  network.measure_heights(:first)
  sides = network.heights.map(height => height < marks.size)
  network.drain_to(:second)
  Flow { flows: List.filled_by(edges.size, i => network.arcs[2 * i].room - edges[i].weight), sides }
}

fn Network.new(marks: [Mark], edges: [Edge]) -> Network {
  var network = Network {
    marks,
    exits: List.filled(marks.size, []),
    excess: List.filled(marks.size, 0),
  }

  for edge in edges {
    for (from, to) in [(edge.a, edge.b), (edge.b, edge.a)] {
      network.exits[from].push(network.arcs.size)
      network.arcs.push(Arc { to, room: edge.weight })
    }
  }

  network
}

fn Network.flood_from(edit self, group: Mark) {
  for node in 0..@marks.size {
    if @marks[node] != group { continue }
    for arc in copy @exits[node] {
      if @marks[@arcs[arc].to] != group { @send(arc, @arcs[arc].room) }
    }
  }
}

fn Network.send(edit self, arc: Size, amount: Int) {
  @arcs[arc].room -= amount
  @arcs[arc ^ 1].room += amount
  @excess[@arcs[arc].to] += amount
  @excess[@arcs[arc ^ 1].to] -= amount
}

// Moves all the excess that can get there to a group. The highest goes first, so that it gathers
// into one wave as it runs along a cell.
//
// Excess that's cut off goes back and forth, a step higher each time, until the heights are
// measured again. It's set aside as it rises, so that the rest can move on, and one measurement
// finds all that has been cut off.
fn Network.drain_to(edit self, goal: Mark) {
  @measure_heights(goal)
  loop {
    while @waiting.pop(is_higher) is some((_, node)) {
      @discharge(node)
      if @relabel_work > @marks.size + @arcs.size { @measure_heights(goal) }
    }

    if @set_aside.is_empty() { return }
    @max_rise *= 2
    for node in replace(edit @set_aside, []) { @wake(node) }
  }
}

fn is_higher(a: (Int, Size), b: (Int, Size)) -> Bool { a > b }

// Sends a node's excess downhill. If some is left, it raises the node to try again.
//
// It goes through the exits twice, and the first time avoids nodes that have been raised. Otherwise
// a wave that could go on would keep running back along the whole way that it came.
fn Network.discharge(edit self, node: Size) {
  exit_count = @exits[node].size
  for tried in @exits_tried[node]..2 * exit_count {
    arc = @exits[node][tried % exit_count]
    Arc { to, room } = @arcs[arc]
    if room == 0 or @heights[to] >= @heights[node] { continue }

    was_raised = @heights[to] > @measured[to]
    if was_raised and tried < exit_count { continue }

    if @excess[to] == 0 { @wake(to) }
    @send(arc, min(room, @excess[node]))
    @exits_tried[node] = tried
    if @excess[node] == 0 { return }
  }

  @raise(node)
  @wake(node)
}

// Puts a node just above its lowest exit that has room.
fn Network.raise(edit self, node: Size) {
  var height: Int = @marks.size
  for arc in @exits[node] {
    if @arcs[arc].room > 0 { height = min(height, @heights[@arcs[arc].to] + 1) }
  }

  @heights[node] = height
  @exits_tried[node] = 0
  @relabel_work += @exits[node].size
}

fn Network.wake(edit self, node: Size) {
  if @marks[node] is not :unmarked or @heights[node] == @marks.size { return }
  if @heights[node] - @measured[node] > @max_rise {
    @set_aside.push(node)
  } else {
    @waiting.push((@heights[node], node), is_higher)
  }
}

// Makes the heights exact, by searching outward from the goal.
fn Network.measure_heights(edit self, goal: Mark) {
  @heights = List.filled(@marks.size, @marks.size)
  var queue = Deque<Size>()
  for node in 0..@marks.size {
    if @marks[node] != goal { continue }
    @heights[node] = 0
    queue.push_back(node)
  }

  while queue.pop_front() is some(node) {
    for arc in @exits[node] {
      from = @arcs[arc].to
      is_new = @marks[from] is :unmarked and @heights[from] == @marks.size
      if is_new and @arcs[arc ^ 1].room > 0 {
        @heights[from] = @heights[node] + 1
        queue.push_back(from)
      }
    }
  }

  @measured = @heights
  @exits_tried = List.filled(@marks.size, 0)
  @relabel_work = 0
  @waiting = Heap()
  @set_aside = []
  @max_rise = 1
  for node in 0..@marks.size {
    if @excess[node] > 0 { @wake(node) }
  }
}
