// What the rules in NOTES.md mean for a whole State. Only claims use these, so they read the rows
// themselves, and no index or search.
part of state

pub spec fn State.is_valid(self) -> Bool { @honors_separations() }

pub proof fn new_state_is_valid() { claim State {}.is_valid() }

// Whether one change to the store has led from `before` to this State.
pub spec fn State.is_draft_of(self, before: State) -> Bool {
  @links.has_same_origin(before.links)
    and @fragments.has_same_origin(before.fragments)
    and @cells.has_same_origin(before.cells)
    and @makeups.has_same_origin(before.makeups)
    and @edits.has_same_origin(before.edits)
    and @separations.has_same_origin(before.separations)
}

pub spec fn State.home(self, fragment: FragmentId) -> CellId? { @fragments.row(fragment)?.cell }

// ## Separations

pub spec fn State.holds_apart(self, groups: Groups) -> Bool {
  every a in groups.first {
    every b in groups.second { @home(a) != @home(b) }
  }
}

// No cell has fragments from both sides of a standing separation.
pub spec fn State.honors_separations(self) -> Bool {
  every id: EditId {
    if @separations.row(id) is some(separation) { @holds_apart(separation.groups) }
  }
}

pub spec fn State.marks(self, id: EditId, fragment: FragmentId) -> Bool {
  @separations.row(id) is some(separation)
    and (separation.groups.first.has(fragment) or separation.groups.second.has(fragment))
}
