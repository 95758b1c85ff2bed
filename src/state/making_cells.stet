// Ends cells and makes new ones, each with its identity, color and makeup.
part of state

// Other edits wait while an outdated cell is recalled, so that reads at most this many rows and
// moves for each of its fragments.
const max_reads_per_fragment = 4

// Replaces two cells with one.
pub fn State.merge_cells(edit self, a: CellId, b: CellId) -> CellId {
  claim @is_draft_of(old self)
  claim not (old self).knows(result) and @has_merged(old self, a, b, result)

  (larger, smaller) = @larger_first(a, b)
  gained = @members(smaller)
  fragments = @members(larger) + gained
  cell = Cell { hue: @cell(larger).hue, size: fragments.size, made_by: @next_edit() }
  for id in [a, b] { @retire(id) }
  @add_cell(cell, fragments, Makeup { base: larger, gained })
}

// Returns the largest of these cells, or in a tie the oldest. Cells that come together keep its
// color.
fn State.largest_of(self, cells: [CellId]) -> CellId {
  cells.min_by(id => (-@cell(id).size, id)) else panic("there's at least one cell")
}

pub fn State.larger_first(self, a: CellId, b: CellId) -> (CellId, CellId) {
  if @largest_of([a, b]) == a { (a, b) } else { (b, a) }
}

// Replaces a cell with its pieces. The largest keeps its color, or else the first of the largest.
pub fn State.split_cell(edit self, id: CellId, pieces: [List<FragmentId>]) -> List<CellId> {
  claim @is_draft_of(old self) and @only_new_cells_gain(old self)
  claim if (old self).knows_every_home() and region.are_disjoint(pieces) {
    @has_made(old self, pieces, result, id)
  }

  largest = pieces.find_min_by(piece => -piece.size) else panic("a cell has a fragment")
  kept = @cell(id).hue
  @retire(id)

  var created = List<CellId>()
  for index, piece in pieces {
    (hue, makeup) = if index == largest {
      (kept, Makeup { base: id, lost: (pieces[..index] + pieces[index + 1..]).flat_map(it => it) })
    } else {
      (colors.for_piece(@next_cell(), kept), Makeup { gained: piece })
    }

    spec was = self
    made = @add_cell(Cell { hue, size: piece.size, made_by: @next_edit() }, piece, makeup)
    prove if (old self).knows_every_home() and region.are_disjoint(pieces) {
      @has_made(old self, pieces[..index + 1], created + [made], id)
    } by {
      reasons.one_more_cell(old self, was, self, pieces, created, made, id)
    }

    created.push(made)
  }

  created
}

fn State.next_cell(self) -> CellId { CellId(@cells.size() + 1) }

fn State.add_cell(edit self, cell: Cell, fragments: [FragmentId], take makeup: Makeup) -> CellId {
  claim @is_draft_of(old self)
  claim @cells.row(result) == cell and @has_added(old self, result, fragments)

  id = @next_cell()
  @cells.insert(id, cell)
  is_brief = @is_read_within(makeup, max_reads_per_fragment * fragments.size)
  @makeups.insert(id, if is_brief { makeup } else { Makeup { gained: fragments } })
  for fragment in fragments { @fragments.put(fragment, Fragment { cell: id }) }
  id
}

// Whether a makeup and those that it's based on have no more than this many rows and moves.
fn State.is_read_within(self, makeup: Makeup, max_reads: Int) -> Bool {
  var reads = makeup.reads(), next = makeup.base
  while reads <= max_reads and next is some(base) {
    earlier = @makeups.get(base) else panic("every cell has a makeup")
    reads += earlier.reads()
    next = earlier.base
  }

  reads <= max_reads
}

fn Makeup.reads(self) -> Int { 1 + @gained.size + @lost.size }

fn State.retire(edit self, id: CellId) {
  @cells.put(id, Cell { ..@cell(id), ended_by: @next_edit() })
}
