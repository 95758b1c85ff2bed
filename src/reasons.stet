// Lemmas that say why a change leaves the cells whole. Nothing here runs.
import ./ids { CellId, EditId, FragmentId }
import ./state { State }
import ./volume { Pair }

pub spec fn is_untouched(before: State, after: State, id: CellId) -> Bool {
  after.is_current(id) == before.is_current(id)
    and every fragment: FragmentId {
      (after.home(fragment) == id) == (before.home(fragment) == id)
    }
    and every ends: Pair {
      after.is_joined(ends) == before.is_joined(ends)
        or (after.home(ends.0) != id and after.home(ends.1) != id)
    }
}

pub proof fn stays_whole(before: State, after: State, id: CellId) {
  require is_untouched(before, after, id), before.is_whole(id)
  claim after.is_whole(id)
}

// ## Merging

// A new cell has taken the place of two others, and a link between those has been joined.
pub spec fn is_merge(
  before: State,
  after: State,
  a: CellId,
  b: CellId,
  link: Pair,
  merged: CellId,
) -> Bool {
  not before.knows(merged)
    and ((before.home(link.0) == a and before.home(link.1) == b)
      or (before.home(link.0) == b and before.home(link.1) == a))
    and every ends: Pair {
      after.is_joined(ends) == (ends == link or before.is_joined(ends))
    }
    and after.has_merged(before, a, b, merged)
}

pub proof fn merging_keeps_cells_whole(
  before: State,
  after: State,
  a: CellId,
  b: CellId,
  link: Pair,
  merged: CellId,
) {
  require before.has_whole_cells(), is_merge(before, after, a, b, link, merged)
  claim after.has_whole_cells()

  prove before.is_whole(a) and before.is_whole(b) and before.is_whole(merged)
  prove every fragment: FragmentId {
    (after.home(fragment) == merged) == (before.home(fragment) == a or before.home(fragment) == b)
  }

  // A side that divides the new cell divides one of the old ones, or else cuts the new link.
  prove every side: Set<FragmentId> {
    if after.divides(side, merged) { after.cuts_link(side, merged) }
  } by {
    prove before.divides(side, a) or before.divides(side, b) or side.has(link.0) != side.has(link.1)
    prove after.is_joined(link) and after.home(link.0) == merged
  }

  prove after.is_whole(merged)
  prove after.is_whole(a) and after.is_whole(b)
  prove every id: CellId {
    if id != a and id != b and id != merged { after.is_whole(id) }
  } by {
    stays_whole(before, after, id)
  }
}

pub proof fn merging_honors_separations(
  before: State,
  after: State,
  a: CellId,
  b: CellId,
  merged: CellId,
) {
  require before.honors_separations(),
    not before.are_separated(a, b),
    not before.is_inhabited(merged)
  require after.has_merged(before, a, b, merged), identical(after.separations, before.separations)
  claim after.honors_separations()

  prove every id: EditId {
    if before.separations.row(id) is some(separation) { after.holds_apart(separation.groups) }
  } by {
    prove not before.parts(id, a, b)
  }
}
