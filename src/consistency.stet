// The rules that every change to the State has to keep. Nothing is saved if one is broken. They
// read only the cells that a change touched, and share no search with the code that edits them.
import server/saved_state
import ./audit
import ./changes
import ./ids { CellId, EditId, FragmentId }
import ./state { Cell, State }
import ./volume { Pair }

part wholeness

pub fn check(before: State, after: State, edit tx: saved_state.Tx) {
  claim if tx.broken_rule is none and after.is_draft_of(before) and before.is_valid() {
    after.is_valid()
  }

  none_is_lost = after.fragments.all_changes(before.fragments, (_, _, now) => now is not none)
  tx.guard_rule("a fragment always belongs to a cell", none_is_lost)

  moved = changes.keys(before.fragments, after.fragments).keys()
  are_whole = keeps_cells_whole(before, after, moved)
  tx.guard_rule("each cell is one connected piece", are_whole)

  tx.guard_rule("an identity always means the same cell", keeps_identities(before, after))

  are_described = after.cells.all_changes(before.cells, (id, was, _) => {
    was is not none or has_true_makeup(before, after, id)
  })

  tx.guard_rule("a new cell's makeup has just its fragments", are_described)

  are_apart = keeps_groups_apart(before, after, moved)
  tx.guard_rule("no cell has fragments from both sides of a separation", are_apart)

  tx.guard_rule("only its researcher withdraws a separation", keeps_separations(before, after))
  tx.guard_rule("an edit's record says what it did", audit.is_recorded(before, after))
}

fn keeps_identities(before: State, after: State) -> Bool {
  only_end = after.cells.all_changes(before.cells, (_, was, now) => {
    earlier = was else return true
    now is some(later) and earlier == Cell { ..later, ended_by: none }
  })

  only_new_cells_gain =
    after.fragments.all_new_values(before.fragments, it => it.cell, id => not before.cells.has(id))

  only_end
    and only_new_cells_gain
    and after.makeups.all_old_rows(before.makeups, _ => false)
    and after.edits.all_old_rows(before.edits, _ => false)
}

// Nothing reads a makeup until its cell is outdated, and by then a wrong one can't be put right.
// Its base has to be a cell that was current, so that this needn't search the history.
fn has_true_makeup(before: State, after: State, id: CellId) -> Bool {
  makeup = after.makeups.get(id) else return false
  var described = Set<FragmentId>()
  if makeup.base is some(base) {
    cell = before.cells.get(base) else return false
    if base >= id or cell.ended_by is not none { return false }
    described.extend(before.members(base))
  }

  for fragment in makeup.lost { described.swap_remove(fragment) }
  described.extend(makeup.gained)
  described == Set.of(after.members(id))
}

spec fn has_every_move(before: State, after: State, moved: [FragmentId]) -> Bool {
  every id: FragmentId { moved.has(id) or after.home(id) == before.home(id) }
}

// A separation can only be broken if it's new, or if one of its marks has moved.
fn keeps_groups_apart(before: State, after: State, moved: [FragmentId]) -> Bool {
  claim if result and after.is_draft_of(before) and has_every_move(before, after, moved) {
    if before.honors_separations() { after.honors_separations() }
  }

  changes.keys(before.separations, after.separations).all(id => is_kept_apart(after, id))
    and after.separations_marking(moved).all(id => is_kept_apart(after, id))
}

fn is_kept_apart(state: State, id: EditId) -> Bool {
  claim if result and state.separations.row(id) is some(separation) {
    state.holds_apart(separation.groups)
  }

  separation = state.separations.get(id) else return true
  first_cells = Set.of(separation.groups.first.map(fragment => state.fragments.get(fragment)?.cell))
  separation.groups.second.all(fragment => not first_cells.has(state.fragments.get(fragment)?.cell))
}

fn keeps_separations(before: State, after: State) -> Bool {
  after.separations.all_changes(before.separations, (id, was, now) => {
    separation = was else return true
    entry = after.edits.get(before.next_edit()) else return false
    now is none and entry.action == :withdraw(id) and entry.researcher == separation.researcher
  })
}
