// The stored tables.
import server/saved_state
import server/store
import ./colors { Hue }
import ./ids { CellId, FragmentId }
import ./refusal { Refusal }
import ./region { Region }
import ./scores { Score }
import ./volume { Pair, Volume }

// Only a joined link holds a cell together. The others record that two fragments touch.
pub data Link { score: Score, is_joined: Bool }
pub data LinkIndexes { ends: store.Index<FragmentId> }

pub LinkIndexes is store.Indexes<Pair, Link> {
  fn add_keys(edit self, ends: Pair, _link: Link) {
    @ends.add(ends.0)
    @ends.add(ends.1)
  }
}

pub data Fragment { cell: CellId }
pub data FragmentIndexes { cell: store.Index<CellId> }

pub FragmentIndexes is store.Indexes<FragmentId, Fragment> {
  fn add_keys(edit self, _id: FragmentId, fragment: Fragment) { @cell.add(fragment.cell) }
}

pub data Cell { hue: Hue, size: Size }

pub type State {
  pub readonly volume_digest: Text? = none,  // Tells the volume's file from any other.
  pub readonly links: store.Table<Pair, Link, store.InMemory, LinkIndexes> = store.Table(),
  pub readonly fragments: store.Table<FragmentId, Fragment, store.InMemory, FragmentIndexes> =
    store.Table(),
  pub readonly cells: store.Table<CellId, Cell> = store.Table(),
}

pub State is store.Tables

pub const database = saved_state.Database<State>.new()

pub State is saved_state.Stored {
  fn rules(_before: State, _after: State, edit _tx: saved_state.Tx) {}
}

pub fn State.load(edit self, volume: Volume, digest: Str) {
  require @volume_digest is none

  @volume_digest = digest
  var region = Region(volume.fragments.keys())
  for ends, score in volume.links {
    is_joined = score >= volume.threshold
    @links.insert(ends, Link { score, is_joined })
    if is_joined { region.add_link(ends, score) }
  }

  for piece in region.pieces() { _ = @add_cell(piece) }
}

// ## Cells

pub fn State.cell(self, id: CellId) -> Cell fails Refusal {
  @cells.get(id) else fail Refusal.missing_cell(id)
}

pub fn State.cell_of(self, fragment: FragmentId) -> CellId fails Refusal {
  @fragments.get(fragment)?.cell else fail Refusal.missing_fragment(fragment)
}

pub fn State.current_cells(self) -> List<CellId> { @cells.all().keys() }

// Returns a cell's fragments in ascending order.
pub fn State.fragments_of(self, id: CellId) -> List<FragmentId> fails Refusal {
  _ = @cell(id)
  @fragments.all_with_key(it => it.cell, id).keys()
}

fn State.add_cell(edit self, fragments: [FragmentId]) -> CellId {
  id = CellId(@cells.size() + 1)
  @cells.insert(id, Cell { hue: colors.for_cell(id), size: fragments.size })
  for fragment in fragments { @fragments.put(fragment, Fragment { cell: id }) }
  id
}

// ## Links

// Returns each of a fragment's links, with the fragment at its other end, in ascending order.
pub fn State.links_of(self, fragment: FragmentId) -> List<(FragmentId, Link)> {
  @links.all_with_key(it => it.ends, fragment).map(row => {
    (low, high) = row.key()
    (if low == fragment { high } else { low }, row.value())
  })
}
