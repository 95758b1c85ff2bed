// What the rules in NOTES.md mean for a whole State. Only claims use these, so they read the rows
// themselves, and no index or search.
part of state

pub spec fn State.is_valid(self) -> Bool {
  @has_whole_cells() and @has_true_history() and @honors_separations()
}

// What has to be true of every change that's saved.
pub spec fn State.may_follow(self, before: State) -> Bool {
  @is_valid()
    and (before.volume_digest is none or @volume_digest == before.volume_digest)
    and @keeps_fragments(before)
    and @keeps_cells(before)
    and @keeps_meanings(before)
    and @keeps_separations(before)
    and @reports_cells(before)
}

pub proof fn new_state_is_valid() { claim State {}.is_valid() and State {}.is_blank() }

// Whether one change to the store has led from `before` to this State.
pub spec fn State.is_draft_of(self, before: State) -> Bool {
  @links.has_same_origin(before.links)
    and @fragments.has_same_origin(before.fragments)
    and @cells.has_same_origin(before.cells)
    and @makeups.has_same_origin(before.makeups)
    and @edits.has_same_origin(before.edits)
    and @separations.has_same_origin(before.separations)
}

pub spec fn State.home(self, fragment: FragmentId) -> CellId? { @fragments.row(fragment)?.cell }

pub spec fn State.is_current(self, id: CellId) -> Bool {
  @cells.row(id) is some(cell) and cell.ended_by is none
}

pub spec fn State.is_joined(self, ends: Pair) -> Bool {
  @links.row(ends) is some(link) and link.is_joined
}

// ## Cells

pub spec fn State.keeps_fragments(self, before: State) -> Bool {
  every fragment: FragmentId { before.home(fragment) is none or @home(fragment) is not none }
}

// Every fragment is in a current cell, which is connected, and is joined to no other.
pub spec fn State.has_whole_cells(self) -> Bool {
  every id: CellId { @is_whole(id) }
}

pub spec fn State.is_whole(self, id: CellId) -> Bool {
  @is_current(id) == @is_inhabited(id) and @is_closed(id) and @is_connected(id)
}

pub spec fn State.is_inhabited(self, id: CellId) -> Bool {
  any fragment: FragmentId { @home(fragment) == id }
}

pub spec fn State.is_closed(self, id: CellId) -> Bool {
  every ends: Pair {
    if @is_joined(ends) { (@home(ends.0) == id) == (@home(ends.1) == id) }
  }
}

// However the cell is divided, a joined link of its own is cut.
pub spec fn State.is_connected(self, id: CellId) -> Bool {
  every side: Set<FragmentId> {
    if @divides(side, id) { @cuts_link(side, id) }
  }
}

pub spec fn State.divides(self, side: Set<FragmentId>, id: CellId) -> Bool {
  any inside: FragmentId { @home(inside) == id and side.has(inside) }
    and any outside: FragmentId { @home(outside) == id and not side.has(outside) }
}

pub spec fn State.cuts_link(self, side: Set<FragmentId>, id: CellId) -> Bool {
  any ends: Pair {
    @is_joined(ends) and @home(ends.0) == id and side.has(ends.0) != side.has(ends.1)
  }
}

pub spec fn State.has_merged(self, before: State, a: CellId, b: CellId, merged: CellId) -> Bool {
  every id: CellId {
    @is_current(id) == (id == merged or (before.is_current(id) and id != a and id != b))
  }
    and every fragment: FragmentId {
      @home(fragment)
        == if before.home(fragment) == a or before.home(fragment) == b {
          some(merged)
        } else {
          before.home(fragment)
        }
    }
}

// No joined link leaves these fragments, and however they're divided, one is cut.
pub spec fn State.is_piece(self, piece: [FragmentId]) -> Bool {
  piece.size > 0
    and every ends: Pair {
      not @is_joined(ends) or piece.has(ends.0) == piece.has(ends.1)
    }
    and every side: Set<FragmentId> {
      not region.divides(side, piece) or any ends: Pair {
        @is_joined(ends) and piece.has(ends.0) and side.has(ends.0) != side.has(ends.1)
      }
    }
}

pub spec fn State.holds_just(self, id: CellId, piece: [FragmentId]) -> Bool {
  every fragment: FragmentId { (@home(fragment) == id) == piece.has(fragment) }
}

pub spec fn State.has_added(self, before: State, id: CellId, piece: [FragmentId]) -> Bool {
  not before.knows(id)
    and every other: CellId { other == id or @cells.row(other) == before.cells.row(other) }
    and every fragment: FragmentId {
      @home(fragment) == if piece.has(fragment) { some(id) } else { before.home(fragment) }
    }
}

pub spec fn State.is_blank(self) -> Bool {
  every id: CellId { not @knows(id) }
    and every fragment: FragmentId { @home(fragment) is none }
    and every ends: Pair { not @is_joined(ends) }
}

// Each piece has become a new cell, and no other fragment has moved.
pub spec fn State.has_made(
  self,
  before: State,
  pieces: [List<FragmentId>],
  created: [CellId],
  ended: CellId?,
) -> Bool {
  created.size == pieces.size
    and every id in created { not before.knows(id) and @is_current(id) }
    and every id: CellId {
      created.has(id)
        or (@knows(id) == before.knows(id)
          and @is_current(id) == (before.is_current(id) and ended != id))
    }
    and every i, id in created { @holds_just(id, pieces[i]) }
    and every fragment: FragmentId {
      region.is_in_any(pieces, fragment) or @home(fragment) == before.home(fragment)
    }
}

pub spec fn State.knows_every_home(self) -> Bool {
  every fragment: FragmentId {
    if @home(fragment) is some(id) { @knows(id) }
  }
}

// No two fragments that were in different cells have come together.
pub spec fn State.refines(self, before: State) -> Bool {
  @keeps_fragments(before) and every a: FragmentId {
    every b: FragmentId { @home(a) != @home(b) or before.home(a) == before.home(b) }
  }
}

// ## Identities

// Whether an identity stands for a fragment. It's defined for outdated cells as well as current
// ones.
pub spec fn State.means(self, id: CellId, fragment: FragmentId) -> Bool {
  decreases Int(id) - Int.min_value()

  makeup = @makeups.row(id) else return false
  if makeup.gained.has(fragment) { return true }
  if makeup.lost.has(fragment) { return false }
  makeup.base is some(base) and base < id and @means(base, fragment)
}

pub spec fn State.has_target(self, target: Target) -> Bool {
  match target {
    :fragment(id) => @home(id) is not none
    :cell(id) => @knows(id)
  }
}

pub spec fn State.stands_for(self, target: Target, fragment: FragmentId) -> Bool {
  match target {
    :fragment(id) => fragment == id
    :cell(id) => @means(id, fragment)
  }
}

pub spec fn State.stand_for(self, targets: [Target], group: Set<FragmentId>) -> Bool {
  every fragment: FragmentId {
    group.has(fragment) == any target in targets { @stands_for(target, fragment) }
  }
}

pub spec fn State.knows(self, id: CellId) -> Bool { @cells.row(id) is not none }

// A current cell's identity stands for just the fragments that are in it.
pub spec fn State.has_true_history(self) -> Bool {
  @has_makeups() and every id: CellId {
    if @is_current(id) { @means_its_members(id) }
  }
}

pub spec fn State.means_its_members(self, id: CellId) -> Bool {
  every fragment: FragmentId { @means(id, fragment) == (@home(fragment) == id) }
}

pub spec fn State.has_makeups(self) -> Bool {
  every id: CellId { not @knows(id) or @has_makeup(id) }
}

pub spec fn State.has_makeup(self, id: CellId) -> Bool {
  makeup = @makeups.row(id) else return false
  base = makeup.base else return true
  base < id and @knows(base)
}

// Every identity that there was stands for the same fragments.
pub spec fn State.keeps_meanings(self, before: State) -> Bool {
  every id: CellId {
    every fragment: FragmentId {
      not before.knows(id) or @means(id, fragment) == before.means(id, fragment)
    }
  }
}

// Every cell that there was has the same color, and one that was outdated still is.
pub spec fn State.keeps_cells(self, before: State) -> Bool {
  every id: CellId {
    if before.cells.row(id) is some(cell) {
      @cells.row(id)?.hue == cell.hue and (before.is_current(id) or not @is_current(id))
    }
  }
}

// ## Separations

pub spec fn State.has_any(self, id: CellId, group: Set<FragmentId>) -> Bool {
  any fragment in group { @home(fragment) == id }
}

pub spec fn State.holds_apart(self, groups: Groups) -> Bool {
  @has_all(groups.first) and @has_all(groups.second) and every a in groups.first {
    every b in groups.second { @home(a) != @home(b) }
  }
}

pub spec fn State.has_all(self, group: Set<FragmentId>) -> Bool {
  every fragment in group { @home(fragment) is not none }
}

// Whether this separation stands, and has one side in each of the two cells.
pub spec fn State.parts(self, id: EditId, a: CellId, b: CellId) -> Bool {
  separation = @separations.row(id) else return false
  Groups { first, second } = separation.groups
  (@has_any(a, first) and @has_any(b, second)) or (@has_any(b, first) and @has_any(a, second))
}

pub spec fn State.are_separated(self, a: CellId, b: CellId) -> Bool {
  any id: EditId { @parts(id, a, b) }
}

// No cell has fragments from both sides of a standing separation.
pub spec fn State.honors_separations(self) -> Bool {
  every id: EditId { @honors(id) }
}

pub spec fn State.honors(self, id: EditId) -> Bool {
  separation = @separations.row(id) else return true
  @holds_apart(separation.groups)
}

pub spec fn State.marks(self, id: EditId, fragment: FragmentId) -> Bool {
  @separations.row(id) is some(separation)
    and (separation.groups.first.has(fragment) or separation.groups.second.has(fragment))
}

// A separation stays as it is, unless this edit is its own researcher's withdrawal of it, or undo
// of its split.
pub spec fn State.keeps_separations(self, before: State) -> Bool {
  every id: EditId {
    if before.separations.row(id) is some(separation) and @separations.row(id) != separation {
      @edits.row(before.next_edit()) is some(entry)
        and (entry.action == :withdraw(id) or entry.action == :undo(id))
        and entry.researcher == separation.researcher
    }
  }
}

// ## Cuts

// A link's score, in millionths.
pub spec fn State.score(self, ends: Pair) -> Int {
  if @links.row(ends) is some(link) { link.score.units } else { 0 }
}

pub spec fn State.total(self, links: [Pair]) -> Int { links.sum(ends => @score(ends)) }

// Whether the groups would be disconnected without these links: some side has just the first group,
// and no other joined link leaves it.
pub spec fn State.is_cut(self, links: [Pair], groups: Groups) -> Bool {
  any side: Set<FragmentId> { groups.is_divided_by(side) and @surrounds(links, side) }
}

pub spec fn State.surrounds(self, links: [Pair], side: Set<FragmentId>) -> Bool {
  every ends: Pair {
    if @is_joined(ends) and side.has(ends.0) != side.has(ends.1) { links.has(ends) }
  }
}

// These links were joined and are now apart, and nothing else about any link has changed.
pub spec fn State.has_severed(self, before: State, links: [Pair]) -> Bool {
  every ends in links { before.is_joined(ends) } and every ends: Pair {
    @score(ends) == before.score(ends)
      and @is_joined(ends) == (before.is_joined(ends) and not links.has(ends))
  }
}

// ## Edits

// The edit's OLD and NEW are just the cells that stopped and started being current. Only the
// loading of the volume makes cells with no edit.
pub spec fn State.reports_cells(self, before: State) -> Bool {
  every id: CellId {
    if @edits.row(before.next_edit()) is some(entry) {
      entry.retired.has(id) == (before.is_current(id) and not @is_current(id))
        and entry.created.has(id) == (@is_current(id) and not before.is_current(id))
    } else {
      before.volume_digest is none or @is_current(id) == before.is_current(id)
    }
  }
}

pub spec fn State.keeps_all_but_links(self, before: State) -> Bool {
  identical(self, State { ..before, links: @links })
}

// ## Undos

pub spec fn State.is_within(self, cells: [CellId], fragment: FragmentId) -> Bool {
  @home(fragment) is some(id) and cells.has(id)
}

// These cells are no longer current, and nothing else about cells or fragments has changed.
pub spec fn State.has_ended(self, before: State, cells: [CellId]) -> Bool {
  every fragment: FragmentId { @home(fragment) == before.home(fragment) } and every id: CellId {
    @knows(id) == before.knows(id)
      and @is_current(id) == (before.is_current(id) and not cells.has(id))
  }
}

pub spec fn State.moves_only_to(self, before: State, cells: [CellId]) -> Bool {
  every fragment: FragmentId {
    @home(fragment) == before.home(fragment) or @is_within(cells, fragment)
  }
}

// Whether this merge joined the link, or this split cut it.
pub spec fn State.has_changed(self, id: EditId, ends: Pair) -> Bool {
  entry = @edits.row(id) else return false
  match entry.action {
    :merge(link) => link == ends
    :split(_, _, severed, _) => severed.has(ends)
    :withdraw(_) | :undo(_) | :score(_, _, _) => false
  }
}

pub spec fn State.touches(self, id: EditId, fragment: FragmentId) -> Bool {
  any ends: Pair {
    @has_changed(id, ends) and (ends.0 == fragment or ends.1 == fragment)
  }
}

pub spec fn State.is_undone(self, id: EditId) -> Bool {
  any later: EditId { @edits.row(later)?.action == :undo(id) }
}

pub spec fn State.blocks(self, later: EditId, id: EditId) -> Bool {
  later > id
    and not @is_undone(later)
    and any ends: Pair { @has_changed(later, ends) and @has_changed(id, ends) }
}

// Whether an edit is this researcher's, and isn't final, undone or blocked.
pub spec fn State.may_undo(self, researcher: Str, id: EditId) -> Bool {
  entry = @edits.row(id) else return false
  entry.researcher == researcher
    and (entry.action is :split(_, _, _, _)
      or (entry.action is :merge(_) and entry.earlier_link is not none))
    and not @is_undone(id)
    and every later: EditId { not @blocks(later, id) }
}

pub spec fn State.has_link_as(self, ends: Pair, earlier: EarlierLink) -> Bool {
  match earlier {
    :absent => @links.row(ends) is none
    :apart(score) => @links.row(ends) is some(link) and link.score == score and not link.is_joined
  }
}

// Whether this merge or scoring gave the link a score.
pub spec fn State.has_scored(self, id: EditId, ends: Pair) -> Bool {
  entry = @edits.row(id) else return false
  match entry.action {
    :merge(link) | :score(link, _, _) => link == ends
    :split(_, _, _, _) | :withdraw(_) | :undo(_) => false
  }
}

// Whether this merge or scoring says that it found its link at this score.
pub spec fn State.has_replaced(self, id: EditId, score: Score) -> Bool {
  entry = @edits.row(id) else return false
  if entry.action is :score(_, earlier, _) {
    earlier == score
  } else {
    entry.earlier_link == :apart(score)
  }
}

// Whether the first edit to score the link after this split found it at this score. If none has,
// it's the score that the link has now.
pub spec fn State.was_cut_at(self, split: EditId, ends: Pair, score: Score) -> Bool {
  if every later: EditId { later <= split or not @has_scored(later, ends) } {
    return @links.row(ends)?.score == score
  }

  any first: EditId {
    first > split
      and @has_scored(first, ends)
      and @has_replaced(first, score)
      and every other: EditId { not (split < other < first and @has_scored(other, ends)) }
  }
}

// These links are joined at the scores that the split cut them at, and no other link has changed.
pub spec fn State.has_rejoined(self, before: State, split: EditId, links: [Pair]) -> Bool {
  every ends: Pair {
    if links.has(ends) {
      @links.row(ends) is some(link)
        and link.is_joined
        and before.was_cut_at(split, ends, link.score)
    } else {
      @links.row(ends) == before.links.row(ends)
    }
  }
}

pub spec fn State.keeps_other_links(self, before: State, changed: Pair) -> Bool {
  every ends: Pair {
    ends == changed or @links.row(ends) == before.links.row(ends)
  }
}

// The edit's links are back as it found them, and no other link has changed.
pub spec fn State.has_put_back(self, before: State, id: EditId, entry: Edit) -> Bool {
  match entry.action {
    :merge(ends) => entry.earlier_link is some(earlier)
      and @has_link_as(ends, earlier)
      and @keeps_other_links(before, ends)
    :split(_, _, severed, _) => @has_rejoined(before, id, severed)
    :withdraw(_) | :undo(_) | :score(_, _, _) => false
  }
}
