// What one connection is viewing. It reads the saved edits in order, at its own pace, so every
// viewer is told the same story, and a slow one holds up nobody.
import ./ids { CellId, EditId }
import ./state { Edit }

pub type Viewer {
  pub readonly edits_seen: Size,
  pub readonly cells: Set<CellId> = Set(),  // These were all current after the last edit seen.
}

pub fn Viewer.new(edits_seen: Size) -> Viewer { Viewer { edits_seen } }

pub fn Viewer.next_edit(self) -> EditId { EditId(@edits_seen + 1) }

pub fn Viewer.watch(edit self, cells: [CellId]) {
  claim every cell: CellId {
    @cells.has(cell) == ((old @cells).has(cell) or cells.has(cell))
  }

  @cells.extend(cells)
}

pub fn Viewer.unwatch(edit self, cells: [CellId]) {
  claim every cell: CellId {
    @cells.has(cell) == ((old @cells).has(cell) and not cells.has(cell))
  }

  for gone in cells { @cells.swap_remove(gone) }
}

// Takes in the next edit, and returns whether the client has to be told of it.
pub fn Viewer.follow(edit self, entry: Edit) -> Bool {
  claim @edits_seen == old @edits_seen + 1
  claim result == any cell in entry.retired { (old @cells).has(cell) }

  // It drops the outdated cells and takes up the new ones, and loses sight of no others.
  claim every cell: CellId {
    @cells.has(cell)
      == (((old @cells).has(cell) and not entry.retired.has(cell))
        or (result and entry.created.has(cell)))
  }

  @edits_seen += 1
  if not entry.retired.any(cell => @cells.has(cell)) { return false }
  @unwatch(entry.retired)
  @watch(entry.created)
  true
}
