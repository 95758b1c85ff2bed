// Puts back the links that an edit changed, and makes new cells of those that hold their ends.
part of state

// Takes a merge's link apart, and replaces the cell that it's in with that cell's pieces.
pub fn State.unmerge(edit self, cell: CellId, ends: Pair, earlier: EarlierLink) -> List<CellId> {
  match earlier {
    :absent => @links.remove(ends)
    :apart(score) => @links.put(ends, Link { score, is_joined: false })
  }

  @split_cell(cell, @region_of(@members(cell)).pieces())
}

// Joins a split's links again, and replaces the cells that hold their ends with what they then
// form.
pub fn State.unsplit(edit self, cells: [CellId], links: [Pair]) -> List<CellId> {
  @rejoin_all(links)
  @unite_cells(cells, @region_of(@members_of_all(cells)).pieces())
}

// The links keep their scores.
fn State.rejoin_all(edit self, links: [Pair]) {
  for ends in links {
    link = @links.get(ends) else panic("a cut link stays until its split is undone")
    @links.put(ends, Link { ..link, is_joined: true })
  }
}

// Returns the fragments that are in these cells now, in ascending order.
pub fn State.members_of_all(self, cells: [CellId]) -> List<FragmentId> {
  cells.flat_map(id => @members(id)).sorted()
}

// Replaces cells with pieces that each have all of some of them. A piece keeps the color of its
// largest, or else of the oldest of the largest.
fn State.unite_cells(edit self, cells: [CellId], pieces: [List<FragmentId>]) -> List<CellId> {
  for id in cells { @retire(id) }

  var created = List<CellId>()
  for piece in pieces {
    largest = @cells_of(piece).min_by(id => (-@cell(id).size, id)) else panic("a piece isn't empty")
    gained = piece.filter(fragment => @fragments.get(fragment)?.cell != largest)
    cell = Cell { hue: @cell(largest).hue, size: piece.size, made_by: @next_edit() }
    created.push(@add_cell(cell, piece, Makeup { base: largest, gained }))
  }

  created
}

// If the new cells have just the fragments of the former ones, each gets that one's color back.
pub fn State.restore_colors(edit self, created: [CellId], former: [CellId]) {
  if created.size != former.size { return }
  former_hues = Map.of(former, id => (@recall_members(id), @cell(id).hue))
  hues = created.filter_map(id => former_hues.get(@members(id)))
  if hues.size != created.size { return }
  for index, id in created { @cells.put(id, Cell { ..@cell(id), hue: hues[index] }) }
}
