// What one connection is viewing. It reads the saved edits in order, at its own pace, so every
// viewer is told the same story, and a slow one holds up nobody.
import bitset { BitSet }
import ./ids { CellId, EditId }
import ./state { Edit }

pub type Viewer {
  pub readonly edits_seen: Size,

  // These were all current after the last edit seen. When memory is short, a connection that holds
  // much of it is ended, so they take a bit each.
  cells: BitSet = BitSet.new(),
}

pub fn Viewer.new(edits_seen: Size) -> Viewer { Viewer { edits_seen } }

pub fn Viewer.next_edit(self) -> EditId { EditId(@edits_seen + 1) }

pub fn Viewer.has(self, cell: CellId) -> Bool { @cells.has(Int(cell)) }

pub fn Viewer.watch(edit self, cells: [CellId]) {
  claim every cell: CellId { @has(cell) == ((old self).has(cell) or cells.has(cell)) }

  for added in cells { @cells.add(Int(added)) }
}

pub fn Viewer.unwatch(edit self, cells: [CellId]) {
  claim every cell: CellId { @has(cell) == ((old self).has(cell) and not cells.has(cell)) }

  for gone in cells { @cells.remove(Int(gone)) }
}

// Takes in the next edit, and returns whether the client has to be told of it.
pub fn Viewer.follow(edit self, entry: Edit) -> Bool {
  claim @edits_seen == old @edits_seen + 1
  claim result == any cell in entry.retired { (old self).has(cell) }

  // It drops the outdated cells and takes up the new ones, and loses sight of no others.
  claim every cell: CellId {
    @has(cell)
      == (((old self).has(cell) and not entry.retired.has(cell))
        or (result and entry.created.has(cell)))
  }

  @edits_seen += 1
  if not entry.retired.any(cell => @has(cell)) { return false }
  @unwatch(entry.retired)
  @watch(entry.created)
  true
}
