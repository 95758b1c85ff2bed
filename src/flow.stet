// Finds a maximum flow between two groups of nodes, by pushing and relabeling.
//
// The library's max_flow searches the whole graph again for each length of path. Nerve cells are
// long and thin, so they have thousands of lengths, and a large one took it a minute.
import ./cut { Mark }
import ./pieces { Edge }

// `flows` goes from each edge's `a` to its `b`, and may be negative. `sides` is true for the nodes
// that the first group could send more to.
pub data Flow { flows: List<Int>, sides: List<Bool> }

const no_way = Int.max_value()  // The height of a node that can't reach the goal.
const weak_length = 1 << 20     // That's longer than any path of other arcs in the largest cell.

// Edge i is the arcs 2i and 2i + 1, which go opposite ways.
data Arc { to: Size, room: Int }

type Network {
  marks: [Mark],
  heaviest: Int,  // The greatest weight of any edge.
  arcs: List<Arc> = [],
  exits: List<List<Size>>,  // The arcs that leave each node.
  excess: List<Int>,        // What has flowed into each node, and not yet out.

  // At most the length of any path of arcs with room from a node to the goal. An arc's length is 1,
  // unless its edge weighs less than weak_below.
  heights: List<Int> = [],
  weak_below: Int = 0,

  // These start afresh whenever the heights are measured.
  measured: List<Int> = [],      // The heights as they were then.
  exits_tried: List<Size> = [],  // How many each node is done with, at its present height.
  relabel_work: Int = 0,         // The arcs that have been read to raise nodes.

  // A node that has excess and a way is waiting, by its height, unless it has been raised by more
  // than max_rise. It's then set aside.
  waiting: Heap<(Int, Size)> = Heap(),
  set_aside: List<Size> = [],
  max_rise: Int = 1,
}

pub fn maximum(marks: [Mark], edges: [Edge]) -> Flow {
  var network = Network(marks, edges)

  // It runs backward, so that the heights end up showing the smallest side for the first group.
  network.flood_from(:second)
  network.drain_to(:first)
  network.measure_heights(:first)
  sides = network.heights.map(height => height != no_way)
  network.drain_to(:second)
  Flow { flows: List.filled_by(edges.size, i => network.arcs[2 * i].room - edges[i].weight), sides }
}

fn Network.new(marks: [Mark], edges: [Edge]) -> Network {
  var network = Network {
    marks,
    heaviest: edges.max_by(edge => edge.weight)?.weight else 0,
    exits: List.filled(marks.size, []),
    excess: List.filled(marks.size, 0),
  }

  for edge in edges {
    for (from, to) in [(edge.a, edge.b), (edge.b, edge.a)] {
      network.exits[from].push(network.arcs.size)
      network.arcs.push(Arc { to, room: edge.weight })
    }
  }

  network
}

fn Network.flood_from(edit self, group: Mark) {
  for node in 0..@marks.size {
    if @marks[node] != group { continue }
    for arc in copy @exits[node] {
      if @marks[@arcs[arc].to] != group { @send(arc, @arcs[arc].room) }
    }
  }
}

// The rooms of an edge's two arcs always add up to twice its weight.
fn Network.is_weak(self, arc: Size) -> Bool {
  @arcs[arc].room + @arcs[arc ^ 1].room < 2 * @weak_below
}

fn Network.length(self, arc: Size) -> Int {
  if @is_weak(arc) { weak_length } else { 1 }
}

fn Network.send(edit self, arc: Size, amount: Int) {
  @arcs[arc].room -= amount
  @arcs[arc ^ 1].room += amount
  @excess[@arcs[arc].to] += amount
  @excess[@arcs[arc ^ 1].to] -= amount
}

// Moves all the excess that can get there to a group.
//
// Pushing by the fewest arcs soon does that in most cells. But weak shortcuts, as through a hub,
// draw it into filling them a few at a time. So if it goes on for long, this takes turns at
// avoiding the edges below several weights, and at sweeps, since each is quick where the others are
// slow. Pushing always ends if it's left alone, so the turns get longer.
fn Network.drain_to(edit self, goal: Mark) {
  if @push_to(goal, weak_below: 0, max_rounds: 8) { return }

  var max_rounds = 2
  loop {
    for weak_below in [@heaviest >> 4, @heaviest >> 8, @heaviest >> 12, @heaviest >> 16, 0] {
      @sweep_to(goal)
      if @push_to(goal, weak_below, max_rounds) { return }
    }

    max_rounds += 1
  }
}

// Pushes excess downhill, and returns whether all that can get to the goal has. Each round begins
// by measuring the heights. The highest excess goes first, so that it gathers into one wave as it
// runs along a cell.
//
// Excess that's cut off goes back and forth, a step higher each time, until the heights are
// measured again. It's set aside as it rises, so that the rest can move on, and one measurement
// finds all that has been cut off.
fn Network.push_to(edit self, goal: Mark, weak_below: Int, max_rounds: Int) -> Bool {
  @weak_below = weak_below
  for _ in 0..max_rounds {
    @measure_heights(goal)
    while @relabel_work <= @marks.size + @arcs.size {
      if @waiting.pop(is_higher) is some((_, node)) {
        @discharge(node)
      } else if @set_aside.is_empty() {
        return true
      } else {
        @max_rise *= 2
        for node in replace(edit @set_aside, []) { @wake(node) }
      }
    }
  }

  false
}

fn is_higher(a: (Int, Size), b: (Int, Size)) -> Bool { a > b }

// Sends a node's excess downhill. If some is left, it raises the node to try again.
//
// It goes through the exits twice, and the first time avoids nodes that have been raised. Otherwise
// a wave that could go on would keep running back along the whole way that it came.
fn Network.discharge(edit self, node: Size) {
  exit_count = @exits[node].size
  for tried in @exits_tried[node]..2 * exit_count {
    arc = @exits[node][tried % exit_count]
    Arc { to, room } = @arcs[arc]
    if room == 0 or @heights[to] >= @heights[node] { continue }

    was_raised = @heights[to] > @measured[to]
    if was_raised and tried < exit_count { continue }

    if @excess[to] == 0 { @wake(to) }
    @send(arc, min(room, @excess[node]))
    @exits_tried[node] = tried
    if @excess[node] == 0 { return }
  }

  @raise(node)
  @wake(node)
}

// Puts a node as high as its exits that have room allow.
fn Network.raise(edit self, node: Size) {
  var height = no_way
  for arc in @exits[node] {
    Arc { to, room } = @arcs[arc]
    if room > 0 and @heights[to] != no_way { height = min(height, @heights[to] + @length(arc)) }
  }

  @heights[node] = height
  @exits_tried[node] = 0
  @relabel_work += @exits[node].size
}

fn Network.wake(edit self, node: Size) {
  if @marks[node] is not :unmarked or @heights[node] == no_way { return }
  if @heights[node] - @measured[node] > @max_rise {
    @set_aside.push(node)
  } else {
    @waiting.push((@heights[node], node), is_higher)
  }
}

// Makes the heights exact, by searching outward from the goal.
fn Network.measure_heights(edit self, goal: Mark) {
  @heights = List.filled(@marks.size, no_way)

  // Those in `far` were reached by a weak arc. Each queue then stays in order of height.
  var near = Deque<Size>(), far = Deque<Size>()
  for node in 0..@marks.size {
    if @marks[node] != goal { continue }
    @heights[node] = 0
    near.push_back(node)
  }

  loop {
    is_far_next =
      far.first() is some(a) and not (near.first() is some(b) and @heights[b] < @heights[a])
    node = (if is_far_next { far.pop_front() } else { near.pop_front() }) else break
    for arc in @exits[node] {
      (from, height) = (@arcs[arc].to, @heights[node] + @length(arc))
      if height < @heights[from] and @marks[from] is :unmarked and @arcs[arc ^ 1].room > 0 {
        @heights[from] = height
        if @is_weak(arc) { far.push_back(from) } else { near.push_back(from) }
      }
    }
  }

  @measured = @heights
  @exits_tried = List.filled(@marks.size, 0)
  @relabel_work = 0
  @waiting = Heap()
  @set_aside = []
  @max_rise = 1
  for node in 0..@marks.size {
    if @excess[node] > 0 { @wake(node) }
  }
}

// Moves excess toward the goal in one pass, by the widest ways and not the shortest.
fn Network.sweep_to(edit self, goal: Mark) {
  order = @widest_first(goal)
  var is_ahead = List.filled(@marks.size, false)
  for node in order { is_ahead[node] = true }
  for node in reverse order {
    if @marks[node] == goal { return }
    is_ahead[node] = false
    for arc in copy @exits[node] {
      if is_ahead[@arcs[arc].to] { @send(arc, min(@arcs[arc].room, @excess[node])) }
    }
  }
}

// Lists the goal's nodes, and then always the node with the most room to those that are listed.
// Ties are scrambled, or along an even chain each sweep would get just one node further than the
// last.
fn Network.widest_first(self, goal: Mark) -> List<Size> {
  var order = List<Size>(), is_listed = List.filled(@marks.size, false)
  var rooms = List.filled(@marks.size, 0), next = Heap<(Int, u32, u32)>()
  for node, mark in @marks {
    if mark == goal { next.push((Int.max_value(), 0, u32(node)), (a, b) => a > b) }
  }

  while next.pop((a, b) => a > b) is some((_, _, node)) {
    if replace(edit is_listed[node], true) { continue }
    order.push(node)
    for arc in @exits[node] {
      (from, room) = (@arcs[arc].to, @arcs[arc ^ 1].room)
      if room == 0 or is_listed[from] or @marks[from] is not :unmarked { continue }
      rooms[from] += room
      next.push((rooms[from], u32(from) *% 0x9E37_79B1, u32(from)), (a, b) => a > b)
    }
  }

  order
}
