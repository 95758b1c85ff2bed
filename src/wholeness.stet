// Checks that the cells which a change touched are whole, and proves that the others still are.
part of consistency

fn keeps_cells_whole(before: State, after: State, moved: [FragmentId]) -> Bool {
  claim if result and after.is_draft_of(before) and has_every_move(before, after, moved) {
    if before.has_whole_cells() { after.has_whole_cells() }
  }

  prove every id: CellId {
    if is_untouched(before, after, id) and before.is_whole(id) { after.is_whole(id) }
  }

  touched_cells(before, after, moved).all(id => is_whole(after, id))
}

fn touched_cells(before: State, after: State, moved: [FragmentId]) -> Set<CellId> {
  claim if after.is_draft_of(before) and has_every_move(before, after, moved) {
    every id: CellId { result.has(id) or is_untouched(before, after, id) }
  }

  var touched = changes.keys(before.cells, after.cells)
  add_homes(edit touched, before, moved)
  add_homes(edit touched, after, moved)

  links = changes.keys(before.links, after.links)
  var linked = Set<FragmentId>()
  for ends in links {
    linked.add(ends.0)
    linked.add(ends.1)
  }

  prove every ends in links { linked.has(ends.0) and linked.has(ends.1) }
  add_homes(edit touched, after, linked.keys())
  touched
}

fn add_homes(edit cells: Set<CellId>, state: State, fragments: [FragmentId]) {
  claim every id in old cells { cells.has(id) }
  claim every fragment in fragments {
    if state.home(fragment) is some(id) { cells.has(id) }
  }

  for id in fragments {
    if state.fragments.get(id) is some(fragment) { cells.add(fragment.cell) }
  }
}

// An outdated cell has no fragments. A current one has just those that its joined links reach.
fn is_whole(state: State, id: CellId) -> Bool {
  claim if result { state.is_whole(id) }

  cell = state.cells.get(id) else return false
  members = state.members(id)
  if cell.ended_by is not none { return members.is_empty() }

  start = members.first() else return false
  reached = reach(state, start)
  if cell.size != members.size or reached != Set.of(members) { return false }
  prove every fragment: FragmentId { reached.has(fragment) == (state.home(fragment) == id) }
  true
}

spec fn cuts_nothing(state: State, side: Set<FragmentId>) -> Bool {
  every ends: Pair {
    if state.is_joined(ends) { side.has(ends.0) == side.has(ends.1) }
  }
}

// Returns all that joined links lead to from a fragment.
fn reach(state: State, start: FragmentId) -> Set<FragmentId> {
  claim result.has(start) and cuts_nothing(state, result)
  claim hangs_on(state, result, start)

  var reached = Set.of([start]), waiting: List<FragmentId> = [start]
  while waiting.pop() is some(fragment) {
    invariant every next in waiting { reached.has(next) }
    invariant every done: FragmentId {
      if reached.has(done) and not waiting.has(done) { has_neighbors(state, reached, done) }
    }

    spec (was_reached, was_waiting) = (reached, waiting)
    others = neighbors(state, fragment)
    for at, other in others {
      invariant reached.has(fragment) and hangs_on(state, reached, start)
      invariant every id: FragmentId {
        reached.has(id) == (was_reached.has(id) or others[..at].has(id))
      }

      invariant every id: FragmentId {
        waiting.has(id) == (was_waiting.has(id) or (reached.has(id) and not was_reached.has(id)))
      }

      if reached.add(other) { waiting.push(other) }
    }
  }

  reached
}

spec fn are_neighbors(state: State, a: FragmentId, b: FragmentId) -> Bool {
  state.is_joined((a, b)) or state.is_joined((b, a))
}

spec fn has_neighbors(state: State, reached: Set<FragmentId>, fragment: FragmentId) -> Bool {
  every other: FragmentId {
    if are_neighbors(state, fragment, other) { reached.has(other) }
  }
}

// None of these fragments can be parted from `start` without cutting a link between two of them.
spec fn hangs_on(state: State, reached: Set<FragmentId>, start: FragmentId) -> Bool {
  every side: Set<FragmentId> {
    (every fragment: FragmentId {
      not reached.has(fragment) or side.has(fragment) == side.has(start)
    })
      or any ends: Pair {
        state.is_joined(ends) and reached.has(ends.0) and side.has(ends.0) != side.has(ends.1)
      }
  }
}

fn neighbors(state: State, fragment: FragmentId) -> List<FragmentId> {
  claim every other: FragmentId { result.has(other) == are_neighbors(state, fragment, other) }

  joined = state.joined_at(fragment)

  joined.map(ends => if ends.0 == fragment { ends.1 } else { ends.0 })
}
