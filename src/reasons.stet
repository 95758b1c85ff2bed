// Lemmas that say why a change leaves the cells whole. Nothing here runs.
import ./ids { CellId, EditId, FragmentId }
import ./region { Region }
import ./state { State }
import ./volume { Pair }

pub spec fn is_untouched(before: State, after: State, id: CellId) -> Bool {
  after.is_current(id) == before.is_current(id)
    and every fragment: FragmentId {
      (after.home(fragment) == id) == (before.home(fragment) == id)
    }
    and every ends: Pair {
      after.is_joined(ends) == before.is_joined(ends)
        or (after.home(ends.0) != id and after.home(ends.1) != id)
    }
}

pub proof fn stays_whole(before: State, after: State, id: CellId) {
  require is_untouched(before, after, id), before.is_whole(id)
  claim after.is_whole(id)
}

// ## Merging

// A new cell has taken the place of two others, and a link between those has been joined.
pub spec fn is_merge(
  before: State,
  after: State,
  a: CellId,
  b: CellId,
  link: Pair,
  merged: CellId,
) -> Bool {
  not before.knows(merged)
    and ((before.home(link.0) == a and before.home(link.1) == b)
      or (before.home(link.0) == b and before.home(link.1) == a))
    and every ends: Pair {
      after.is_joined(ends) == (ends == link or before.is_joined(ends))
    }
    and after.has_merged(before, a, b, merged)
}

pub proof fn merging_keeps_cells_whole(
  before: State,
  after: State,
  a: CellId,
  b: CellId,
  link: Pair,
  merged: CellId,
) {
  require before.has_whole_cells(), is_merge(before, after, a, b, link, merged)
  claim after.has_whole_cells()

  prove before.is_whole(a) and before.is_whole(b) and before.is_whole(merged)

  // A side that divides the new cell divides one of the old ones, or else cuts the new link.
  prove every side: Set<FragmentId> {
    if after.divides(side, merged) { after.cuts_link(side, merged) }
  }

  prove every id: CellId {
    if id != a and id != b and id != merged { after.is_whole(id) }
  } by {
    stays_whole(before, after, id)
  }
}

// ## Making cells from pieces

pub proof fn one_more_cell(
  before: State,
  was: State,
  after: State,
  pieces: [List<FragmentId>],
  created: [CellId],
  made: CellId,
  ended: CellId?,
) {
  require before.knows_every_home(), region.are_disjoint(pieces), created.size < pieces.size
  require was.has_made(before, pieces[..created.size], created, ended)
  require after.has_added(was, made, pieces[created.size]), after.is_current(made)
  claim after.has_made(before, pieces[..created.size + 1], created + [made], ended)
}

proof fn piece_is_whole(state: State, id: CellId, piece: [FragmentId]) {
  require state.is_current(id), state.holds_just(id, piece), state.is_piece(piece)
  claim state.is_whole(id)
}

// A region's piece is one of the State's too, if the region has all the joined links that touch it.
pub proof fn piece_is_real(state: State, area: Region, piece: [FragmentId]) {
  require area.has_piece(piece), every bond in area.bonds { state.is_joined(bond.ends) }
  require every ends: Pair {
    if state.is_joined(ends) and (piece.has(ends.0) or piece.has(ends.1)) {
      region.has_bond(area.bonds, ends)
    }
  }

  claim state.is_piece(piece)
}

pub proof fn loading_makes_cells_whole(
  before: State,
  after: State,
  whole: Region,
  pieces: [List<FragmentId>],
  created: [CellId],
) {
  require every id: CellId { not before.knows(id) },
    every fragment: FragmentId { before.home(fragment) is none }
  require every ends: Pair { after.is_joined(ends) == region.has_bond(whole.bonds, ends) }
  require every piece in pieces { whole.has_piece(piece) },
    after.has_made(before, pieces, created, none)
  claim after.has_whole_cells()

  prove every i, id in created { after.is_whole(id) } by { piece_is_real(after, whole, pieces[i]) }
}

pub proof fn splitting_keeps_cells_whole(
  before: State,
  after: State,
  cell: CellId,
  rest: Region,
  pieces: [List<FragmentId>],
  created: [CellId],
) {
  require before.has_whole_cells(), after.has_made(before, pieces, created, cell)
  require every fragment: FragmentId {
    region.is_in_any(pieces, fragment) == (before.home(fragment) == cell)
  }

  require every piece in pieces { rest.has_piece(piece) }
  require every bond in rest.bonds {
    before.is_joined(bond.ends) and before.home(bond.ends.0) == cell
  }

  require every ends: Pair {
    after.is_joined(ends)
      == if before.home(ends.0) == cell {
        region.has_bond(rest.bonds, ends)
      } else {
        before.is_joined(ends)
      }
  }

  claim after.has_whole_cells() and after.refines(before)

  prove before.is_whole(cell) and before.knows_every_home()
  prove every i, id in created { after.is_whole(id) } by {
    piece_is_real(after, rest, pieces[i])
    piece_is_whole(after, id, pieces[i])
  }

  prove every fragment: FragmentId {
    (after.home(fragment) is some(id) and created.has(id)) == (before.home(fragment) == cell)
  }

  prove created.has(cell) or not after.is_inhabited(cell)
  prove every id: CellId {
    if id != cell and not created.has(id) { after.is_whole(id) }
  } by {
    stays_whole(before, after, id)
  }
}

// ## Undoing a split

pub proof fn rejoining_keeps_cells_whole(
  before: State,
  ended: State,
  after: State,
  split: EditId,
  cells: [CellId],
  links: [Pair],
  area: Region,
  pieces: [List<FragmentId>],
  created: [CellId],
) {
  require before.has_whole_cells(), ended.has_ended(before, cells)
  require after.has_made(ended, pieces, created, none), after.has_rejoined(before, split, links)
  require every ends in links {
    before.is_within(cells, ends.0) and before.is_within(cells, ends.1)
  }

  require every fragment: FragmentId {
    region.is_in_any(pieces, fragment) == before.is_within(cells, fragment)
  }

  require every piece in pieces { area.has_piece(piece) }
  require every bond in area.bonds { after.is_joined(bond.ends) }
  require every ends: Pair {
    if after.is_joined(ends) and before.is_within(cells, ends.0) {
      region.has_bond(area.bonds, ends)
    }
  }

  claim after.has_whole_cells()

  prove before.knows_every_home()
  prove every ends: Pair {
    if after.is_joined(ends) {
      before.is_within(cells, ends.0) == before.is_within(cells, ends.1)
    }
  }

  prove every i, id in created { after.is_whole(id) } by {
    piece_is_real(after, area, pieces[i])
    piece_is_whole(after, id, pieces[i])
  }

  prove every fragment: FragmentId {
    after.is_within(created, fragment) == before.is_within(cells, fragment)
  }

  prove every id: CellId {
    if not cells.has(id) and not created.has(id) { after.is_whole(id) }
  } by {
    stays_whole(before, after, id)
  }
}
