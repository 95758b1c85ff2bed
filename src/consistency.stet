// The rules that every change to the State has to keep. Nothing is saved if one is broken. They
// read only the rows near a change, and the claim on `check` says that this is enough.
import server/saved_state
import ./audit
import ./changes
import ./ids { CellId, EditId, FragmentId }
import ./reasons { is_untouched }
import ./state { Cell, State }
import ./volume { Pair }

part identity, wholeness

pub fn check(before: State, after: State, edit tx: saved_state.Tx) {
  claim if tx.broken_rule is none and after.is_draft_of(before) and before.is_valid() {
    after.may_follow(before)
  }

  // The first load needs no edit, so a later change mustn't be able to pass for it.
  is_same_volume = before.volume_digest is none or after.volume_digest == before.volume_digest
  tx.guard_rule("a folder keeps its first volume", is_same_volume)

  tx.guard_rule("a fragment always belongs to a cell", keeps_fragments(before, after))

  moved = changes.keys(before.fragments, after.fragments).keys()
  are_whole = keeps_cells_whole(before, after, moved)
  tx.guard_rule("each cell is one connected piece", are_whole)

  tx.guard_rule("an identity always means the same cell", keeps_identities(before, after))

  are_described = has_true_makeups(before, after)
  tx.guard_rule("a new cell's makeup has just its fragments", are_described)
  prove if tx.broken_rule is none and after.is_draft_of(before) and before.has_true_history() {
    after.has_true_history() and after.keeps_meanings(before)
  } by {
    history_stays_true(before, after)
  }

  are_apart = keeps_groups_apart(before, after, moved)
  tx.guard_rule("no cell has fragments from both sides of a separation", are_apart)

  tx.guard_rule("only its researcher ends a separation", keeps_separations(before, after))
  tx.guard_rule("an edit's record says what it did", audit.is_recorded(before, after))
}

fn keeps_fragments(before: State, after: State) -> Bool {
  claim if result and after.is_draft_of(before) { after.keeps_fragments(before) }

  after.fragments.all_changes(before.fragments, (_, _, now) => now is not none)
}

spec fn has_every_move(before: State, after: State, moved: [FragmentId]) -> Bool {
  every id: FragmentId { moved.has(id) or after.home(id) == before.home(id) }
}

// A separation can only be broken if it's new, or if one of its marks has moved.
fn keeps_groups_apart(before: State, after: State, moved: [FragmentId]) -> Bool {
  claim if result and after.is_draft_of(before) and has_every_move(before, after, moved) {
    if before.honors_separations() { after.honors_separations() }
  }

  changes.keys(before.separations, after.separations).all(id => is_kept_apart(after, id))
    and after.separations_marking(moved).all(id => is_kept_apart(after, id))
}

fn is_kept_apart(state: State, id: EditId) -> Bool {
  claim if result and state.separations.row(id) is some(separation) {
    state.holds_apart(separation.groups)
  }

  separation = state.separations.get(id) else return true
  first_cells = Set.of(separation.groups.first.map(fragment => state.fragments.get(fragment)?.cell))
  not first_cells.has(none) and separation.groups.second.all(fragment => {
    state.fragments.get(fragment) is some(row) and not first_cells.has(row.cell)
  })
}

fn keeps_separations(before: State, after: State) -> Bool {
  claim if result and after.is_draft_of(before) { after.keeps_separations(before) }

  after.separations.all_changes(before.separations, (id, was, now) => {
    separation = was else return true
    entry = after.edits.get(before.next_edit()) else return false
    now is none
      and (entry.action == :withdraw(id) or entry.action == :undo(id))
      and entry.researcher == separation.researcher
  })
}
