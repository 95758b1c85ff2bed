// Puts back the links that an edit changed, and makes new cells of those that hold their ends.
part of state

// Returns the cells that hold an end of any of these links, in ascending order.
pub fn State.cells_holding(self, links: [Pair]) -> List<CellId> {
  claim every ends in links { @is_within(result, ends.0) and @is_within(result, ends.1) }
  claim every id: CellId {
    result.has(id)
      == any fragment: FragmentId { volume.is_end(fragment, links) and @home(fragment) == id }
  }

  touched = volume.ends_of(links)
  prove every ends in links { touched.has(ends.0) and touched.has(ends.1) }
  @cells_of(touched) catch _ { panic("a link's ends are fragments") }
}

// Takes a merge's link apart, and replaces the cell that it's in with that cell's pieces.
pub fn State.unmerge(edit self, cell: CellId, ends: Pair, earlier: EarlierLink) -> List<CellId> {
  proved require @home(ends.0) == cell
  claim @is_draft_of(old self) and identical(@separations, old @separations)
  claim @has_link_as(ends, earlier) and @keeps_other_links(old self, ends)
  claim if (old self).has_whole_cells() { @has_whole_cells() and @moves_only_to(old self, result) }

  match earlier {
    :absent => @links.remove(ends)
    :apart(score) => @links.put(ends, Link { score, is_joined: false })
  }

  rest = @region_of(@members(cell))
  pieces = rest.pieces()
  created = @split_cell(cell, pieces)
  prove if (old self).has_whole_cells() { @has_whole_cells() } by {
    reasons.splitting_keeps_cells_whole(old self, self, cell, rest, pieces, created)
  }

  created
}

// Joins a split's links again, and replaces the cells that hold their ends with what they then
// form.
pub fn State.unsplit(edit self, split: EditId, cells: [CellId], links: [Pair]) -> List<CellId> {
  proved require every ends in links { @is_within(cells, ends.0) and @is_within(cells, ends.1) }
  claim @is_draft_of(old self) and identical(@separations, old @separations)
  claim @has_rejoined(old self, split, links)
  claim if (old self).has_whole_cells() { @has_whole_cells() and @moves_only_to(old self, result) }

  @rejoin_all(split, links)
  area = @region_of(@members_of_all(cells))
  pieces = area.pieces()
  for done, id in cells {
    invariant @has_ended(old self, cells[..done])

    @retire(id)
  }

  spec ended = self
  created = @unite(pieces)
  prove if (old self).has_whole_cells() { @has_whole_cells() } by {
    reasons.rejoining_keeps_cells_whole(
      old self,
      ended,
      self,
      split,
      cells,
      links,
      area,
      pieces,
      created,
    )
  }

  created
}

fn State.rejoin_all(edit self, split: EditId, links: [Pair]) {
  claim @is_draft_of(old self) and @keeps_all_but_links(old self)
  claim @has_rejoined(old self, split, links)

  for done, ends in links {
    invariant @has_rejoined(old self, split, links[..done])

    score = @score_when_cut(split, ends) else panic("a cut link stays until its split is undone")
    @links.put(ends, Link { score, is_joined: true })
  }
}

// Returns the score at which a split, not yet undone, cut this link. The split doesn't record that,
// but the link keeps it until a merge or a scoring replaces it, and those do.
pub fn State.score_when_cut(self, split: EditId, ends: Pair) -> Score? {
  claim every score: Score { (result == score) == @was_cut_at(split, ends, score) }

  later = @edits_scoring(ends).filter(id => id > split)
  first = later.min() else return @links.get(ends)?.score
  @edits.get(first)?.earlier_score()
}

fn State.edits_scoring(self, ends: Pair) -> List<EditId> {
  claim every id: EditId { result.has(id) == @has_scored(id, ends) }

  @edits.all_with_key(it => it.scored, ends).keys()
}

// Returns the fragments that are in these cells now, in ascending order.
pub fn State.members_of_all(self, cells: [CellId]) -> List<FragmentId> {
  claim every fragment: FragmentId { result.has(fragment) == @is_within(cells, fragment) }

  cells.flat_map(id => @members(id)).sorted()
}

// Makes a cell of each piece, which has all of one or more ended cells.
fn State.unite(edit self, pieces: [List<FragmentId>]) -> List<CellId> {
  claim @is_draft_of(old self)
  claim if (old self).knows_every_home() and region.are_disjoint(pieces) {
    @has_made(old self, pieces, result, none)
  }

  var created = List<CellId>()
  for done, piece in pieces {
    parts = @cells_of(piece) catch _ { panic("a piece is made of fragments") }
    largest = @largest_of(parts)
    gained = piece.filter(fragment => @fragments.get(fragment)?.cell != largest)
    cell = Cell { hue: @cell(largest).hue, size: piece.size, made_by: @next_edit() }
    spec was = self
    made = @add_cell(cell, piece, Makeup { base: largest, gained })
    prove if (old self).knows_every_home() and region.are_disjoint(pieces) {
      @has_made(old self, pieces[..done + 1], created + [made], none)
    } by {
      reasons.one_more_cell(old self, was, self, pieces, created, made, none)
    }

    created.push(made)
  }

  created
}

// If the new cells have just the fragments of the former ones, each gets that one's color back.
pub fn State.restore_colors(edit self, created: [CellId], former: [CellId]) {
  claim @is_draft_of(old self) and identical(self, State { ..old self, cells: @cells })
  claim every id: CellId { @is_current(id) == (old self).is_current(id) }

  if created.size != former.size { return }
  former_hues = Map.of(former, id => (@recall_members(id), @cell(id).hue))
  hues = created.filter_map(id => former_hues.get(@members(id)))
  if hues.size != created.size { return }
  for index, id in created { @cells.put(id, Cell { ..@cell(id), hue: hues[index] }) }
}
