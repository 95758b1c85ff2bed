// Checks that a change gives each identity its true meaning, and proves that it then keeps it.
part of consistency

fn keeps_identities(before: State, after: State) -> Bool {
  claim if result and after.is_draft_of(before) {
    after.keeps_cells(before) and keeps_makeups(before, after) and keeps_members(before, after)
  }

  only_end = after.cells.all_changes(before.cells, (_, was, now) => {
    earlier = was else return true
    now is some(later) and earlier == Cell { ..later, ended_by: none }
  })

  only_new_cells_gain =
    after.fragments.all_new_values(before.fragments, it => it.cell, id => not before.cells.has(id))

  only_ended_cells_lose = after.fragments.all_old_rows(before.fragments, fragment => {
    after.cells.get(fragment.cell) is some(cell) and cell.ended_by is not none
  })

  only_end
    and only_ended_cells_lose
    and only_new_cells_gain
    and after.makeups.all_old_rows(before.makeups, _ => false)
    and after.edits.all_old_rows(before.edits, _ => false)
}

fn has_true_makeups(before: State, after: State) -> Bool {
  claim if result and after.is_draft_of(before) { describes_new_cells(before, after) }

  changes.keys(before.cells, after.cells)
    .all(id => before.cells.has(id) or has_true_makeup(before, after, id))
}

// Nothing reads a makeup until its cell is outdated, and by then a wrong one can't be put right.
// Its base has to be a cell that was current, so that this needn't search the history.
fn has_true_makeup(before: State, after: State, id: CellId) -> Bool {
  claim if result { is_described(before, after, id) }

  makeup = after.makeups.get(id) else return false
  var inherited = List<FragmentId>()
  if makeup.base is some(base) {
    cell = before.cells.get(base) else return false
    if base >= id or cell.ended_by is not none { return false }
    lost = Set.of(makeup.lost)
    inherited = before.members(base).filter(fragment => not lost.has(fragment))
  }

  Set.of(inherited + makeup.gained) == Set.of(after.members(id))
}

// ## Why the checks are enough

spec fn keeps_makeups(before: State, after: State) -> Bool {
  every id: CellId {
    before.makeups.row(id) is none or after.makeups.row(id) == before.makeups.row(id)
  }
}

spec fn keeps_members(before: State, after: State) -> Bool {
  every id: CellId {
    if before.knows(id) and after.is_current(id) {
      every fragment: FragmentId {
        (after.home(fragment) == id) == (before.home(fragment) == id)
      }
    }
  }
}

spec fn describes_new_cells(before: State, after: State) -> Bool {
  every id: CellId {
    if after.knows(id) and not before.knows(id) { is_described(before, after, id) }
  }
}

spec fn is_described(before: State, after: State, id: CellId) -> Bool {
  makeup = after.makeups.row(id) else return false
  if makeup.base is some(base) and not (base < id and before.is_current(base)) { return false }
  every fragment: FragmentId {
    (after.home(fragment) == id)
      == (makeup.gained.has(fragment)
        or (makeup.base is not none
          and before.home(fragment) == makeup.base
          and not makeup.lost.has(fragment)))
  }
}

proof fn history_stays_true(before: State, after: State) {
  require before.has_true_history(), after.keeps_cells(before), keeps_makeups(before, after)
  require keeps_members(before, after), describes_new_cells(before, after)
  claim after.has_true_history() and after.keeps_meanings(before)

  prove every id: CellId {
    every fragment: FragmentId {
      if before.knows(id) { after.means(id, fragment) == before.means(id, fragment) }
    }
  } by {
    meaning_is_kept(before, after, id, fragment)
  }
}

proof fn meaning_is_kept(before: State, after: State, id: CellId, fragment: FragmentId) {
  require before.has_makeups(), keeps_makeups(before, after), before.knows(id)
  claim after.means(id, fragment) == before.means(id, fragment)
  decreases Int(id) - Int.min_value()

  if before.makeups.row(id) is some(makeup) and makeup.base is some(base) {
    meaning_is_kept(before, after, base, fragment)
  }
}
