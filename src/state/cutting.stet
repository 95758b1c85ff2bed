// Cuts cells: from their stored links to a Region, and from its weakest cut back to those links.
part of state

pub data Cut { severed: List<Pair> = [], total: Total = 0, created: List<CellId> = [] }

// Severs the weakest links between the groups in each of these cells, and replaces it with its
// pieces.
pub fn State.cut_cells(edit self, cells: [CellId], groups: Groups) -> Cut {
  proved require cells.all_distinct(id => id) and groups.are_disjoint()
  claim @is_draft_of(old self)
  claim @has_severed(old self, result.severed)
  claim result.total.units == (old self).total(result.severed)
  claim every other: List<Pair> {
    if (old self).knows_all(cells) and (old self).is_cut(other, groups) {
      result.total.units <= (old self).total(other)
    }
  }

  claim if (old self).has_whole_cells() {
    @has_whole_cells()
      and @refines(old self)
      and every cell in cells { @has_parted(old self, cell, groups) }
  }

  var all = Cut {}
  for done, cell in cells {
    invariant if (old self).has_whole_cells() {
      @has_whole_cells()
        and @refines(old self)
        and every id in cells[..done] { @has_parted(old self, id, groups) }
        and every fragment: FragmentId {
          if (old self).home(fragment) is some(id) and not cells[..done].has(id) {
            @home(fragment) == id
          }
        }
    }

    invariant every other: List<Pair> {
      if (old self).knows_all(cells) and (old self).is_cut(other, groups) {
        all.total.units <= (old self).total_in(cells[..done], other)
      }
    }

    prove every other: List<Pair> {
      if (old self).knows_all(cells) and (old self).is_cut(other, groups) {
        @is_cut(other, groups)
          and (old self).total_in(cells[..done], other) + @total_in([cell], other)
            <= (old self).total_in(cells[..done + 1], other)
      }
    } by {
      shares_add_up(old self, self, cells, done, other)
    }

    one = @cut_cell(cell, groups)
    all.severed += one.severed
    all.total += one.total
    all.created += one.created
  }

  prove every other: List<Pair> { (old self).total_in(cells, other) <= (old self).total(other) }
  all
}

fn State.cut_cell(edit self, cell: CellId, groups: Groups) -> Cut {
  proved require groups.are_disjoint()
  claim @is_draft_of(old self) and @only_new_cells_gain(old self)
  claim @has_severed(old self, result.severed)
  claim result.total.units == (old self).total(result.severed)
  claim every other: List<Pair> {
    if (old self).is_cut(other, groups) { result.total.units <= (old self).total_in([cell], other) }
  }

  claim if (old self).has_whole_cells() {
    @has_whole_cells()
      and @refines(old self)
      and @has_parted(old self, cell, groups)
      and every fragment: FragmentId {
        (old self).home(fragment) == cell or @home(fragment) == (old self).home(fragment)
      }
  }

  (severed, rest) = @plan_cut(cell, groups)
  total = @sever_all(severed)
  pieces = rest.pieces()
  prove every piece in pieces { not groups.are_both_in(piece) }
  prove if (old self).has_whole_cells() { @knows_every_home() }
  created = @split_cell(cell, pieces)
  prove if (old self).has_whole_cells() { @has_made(old self, pieces, created, cell) }
  prove if (old self).has_whole_cells() { @has_whole_cells() and @refines(old self) } by {
    reasons.splitting_keeps_cells_whole(old self, self, cell, rest, pieces, created)
  }

  Cut { severed, total, created }
}

// Returns the links to sever, and what's left of the cell without them.
fn State.plan_cut(self, cell: CellId, groups: Groups) -> (List<Pair>, Region) {
  proved require groups.are_disjoint()
  claim every fragment: FragmentId {
    result.1.fragments.has(fragment) == (@home(fragment) == cell)
  }

  claim every ends in result.0 { @is_joined(ends) and @home(ends.0) == cell }
  claim every ends: Pair {
    region.has_bond(result.1.bonds, ends)
      == (@is_joined(ends) and @home(ends.0) == cell and not result.0.has(ends))
  }

  // No piece of the rest has both groups, and no other cut takes less from this cell.
  claim every piece: List<FragmentId> {
    not (result.1.has_piece(piece)
      and groups.are_both_in(piece)
      and every fragment in piece { @home(fragment) == cell })
  }

  claim every other: List<Pair> {
    if @is_cut(other, groups) { @total(result.0) <= @total_in([cell], other) }
  }

  whole = @region_of(@members(cell))
  side = whole.first_side(groups)
  severed = whole.bonds.filter(bond => crosses(side, bond.ends)).map(bond => bond.ends)
  prove @total(severed) == whole.cost(side)
  prove every ends: Pair {
    severed.has(ends) == (region.has_bond(whole.bonds, ends) and crosses(side, ends))
  }

  prove every other: List<Pair> {
    every other_side: Set<FragmentId> {
      if @surrounds(other, other_side) { whole.cost(other_side) <= @total_in([cell], other) }
    }
  } by {
    cost_is_within_total(self, cell, whole, other, other_side)
  }

  rest = Region { ..whole, bonds: whole.bonds.filter(bond => not crosses(side, bond.ends)) }
  prove every piece: List<FragmentId> {
    not (rest.has_piece(piece) and region.divides(side, piece))
  }

  (severed, rest)
}

fn State.sever_all(edit self, links: [Pair]) -> Total {
  claim @is_draft_of(old self) and @keeps_all_but_links(old self)
  claim if every ends in links { (old self).is_joined(ends) } { @has_severed(old self, links) }
  claim result.units == (old self).total(links)

  var total: Total = 0
  for done, ends in links {
    invariant total.units == (old self).total(links[..done])
    invariant every link: Pair {
      @score(link) == (old self).score(link)
        and @is_joined(link) == ((old self).is_joined(link) and not links[..done].has(link))
    }

    total += @sever(ends)
  }

  total
}

// No joined link may leave these fragments, which have to be in ascending order.
fn State.region_of(self, take fragments: List<FragmentId>) -> Region {
  claim result.fragments == fragments
  claim if fragments.all_distinct(fragment => fragment) { @are_stored(result.bonds) }
  claim every bond in result.bonds { @is_joined(bond.ends) and fragments.has(bond.ends.0) }
  claim every ends: Pair {
    if @is_joined(ends) and fragments.has(ends.0) { region.has_bond(result.bonds, ends) }
  }

  var bonds = List<Bond>()
  for done, fragment in fragments {
    invariant every bond in bonds { fragments[..done].has(bond.ends.0) }
    invariant every ends: Pair {
      if @is_joined(ends) and fragments[..done].has(ends.0) { region.has_bond(bonds, ends) }
    }

    bonds += @bonds_from(fragment)
  }

  Region { fragments, bonds }
}

// Returns the joined links whose lower end is this fragment.
fn State.bonds_from(self, fragment: FragmentId) -> List<Bond> {
  claim @are_stored(result)
  claim every bond in result { bond.ends.0 == fragment }
  claim every ends: Pair {
    if @is_joined(ends) and ends.0 == fragment { region.has_bond(result, ends) }
  }

  rows = @links.all().under(fragment).to_list()
  prove every row in rows { @links.row(row.0) == row.1 and row.0.0 == fragment }
  prove rows.all_distinct(row => row.0)
  prove every ends: Pair {
    if @is_joined(ends) and ends.0 == fragment { rows.map(row => row.0).has(ends) }
  }

  rows.filter(((_, link)) => link.is_joined).map(((ends, link)) => Bond { ends, score: link.score })
}

// ## Terms and lemmas for the claims above

// No piece of what was this cell has fragments of both groups.
spec fn State.has_parted(self, before: State, cell: CellId, groups: Groups) -> Bool {
  every a in groups.first {
    every b in groups.second { before.home(a) != cell or @home(a) != @home(b) }
  }
}

// Each is a joined link with its stored score, and none comes twice.
spec fn State.are_stored(self, bonds: [Bond]) -> Bool {
  bonds.all_distinct(bond => bond.ends) and every bond in bonds {
    @is_joined(bond.ends) and bond.score.units == @score(bond.ends)
  }
}

// The total score of those of the links that are in these cells.
spec fn State.total_in(self, cells: [CellId], links: [Pair]) -> Int {
  links.sum(ends => @score_in(cells, ends))
}

spec fn State.score_in(self, cells: [CellId], ends: Pair) -> Int {
  if @home(ends.0) is some(cell) and cells.has(cell) { @score(ends) } else { 0 }
}

proof fn cost_is_within_total(
  state: State,
  cell: CellId,
  whole: Region,
  links: [Pair],
  side: Set<FragmentId>,
) {
  require state.are_stored(whole.bonds), state.surrounds(links, side)
  require every bond in whole.bonds { state.home(bond.ends.0) == cell }
  claim whole.cost(side) <= state.total_in([cell], links)

  spec leaving = whole.bonds.filter(bond => side.has(bond.ends.0) != side.has(bond.ends.1))
  prove whole.cost(side) == leaving.sum(bond => bond.score.units)
  bonds_are_within_total(state, cell, leaving, links)
}

proof fn bonds_are_within_total(state: State, cell: CellId, bonds: [Bond], links: [Pair]) {
  require state.are_stored(bonds)
  require every bond in bonds { state.home(bond.ends.0) == cell and links.has(bond.ends) }
  claim bonds.sum(bond => bond.score.units) <= state.total_in([cell], links)

  if bonds.last() is some(last) and links.find(last.ends) is some(at) {
    bonds_are_within_total(state, cell, bonds[..bonds.size - 1], links.without(at))
    sum_without(links, at, ends => state.score_in([cell], ends))
  }
}

spec fn State.knows_all(self, cells: [CellId]) -> Bool {
  every id in cells { @knows(id) }
}

spec fn State.only_new_cells_gain(self, before: State) -> Bool {
  every id: CellId { @knows(id) or not before.knows(id) } and every fragment: FragmentId {
    if @home(fragment) is some(id) and before.knows(id) { before.home(fragment) == id }
  }
}

// No link counts toward two cells.
proof fn shares_add_up(before: State, now: State, cells: [CellId], done: Int, links: [Pair]) {
  require 0 <= done < cells.size, cells.all_distinct(id => id), before.knows(cells[done])
  require now.only_new_cells_gain(before),
    every ends: Pair { now.score(ends) == before.score(ends) }
  claim before.total_in(cells[..done], links) + now.total_in([cells[done]], links)
    <= before.total_in(cells[..done + 1], links)
}
