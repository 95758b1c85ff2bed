// The stored tables.
import server/saved_state
import server/store
import ./ids { FragmentId }
import ./scores { Score }
import ./volume { Pair, Volume }

// Only a joined link holds a cell together. The others record that two fragments touch.
pub data Link { score: Score, is_joined: Bool }
pub data LinkIndexes { ends: store.Index<FragmentId> }

pub LinkIndexes is store.Indexes<Pair, Link> {
  fn add_keys(edit self, ends: Pair, _link: Link) {
    @ends.add(ends.0)
    @ends.add(ends.1)
  }
}

pub type State {
  pub readonly volume_digest: Text? = none,  // Tells the volume's file from any other.
  pub readonly links: store.Table<Pair, Link, store.InMemory, LinkIndexes> = store.Table(),
}

pub State is store.Tables

pub const database = saved_state.Database<State>.new()

pub State is saved_state.Stored {
  fn rules(_before: State, _after: State, edit _tx: saved_state.Tx) {}
}

pub fn State.load(edit self, volume: Volume, digest: Str) {
  require @volume_digest is none

  @volume_digest = digest
  for ends, score in volume.links {
    @links.insert(ends, Link { score, is_joined: score >= volume.threshold })
  }
}

// Returns each of a fragment's links, with the fragment at its other end, in ascending order.
pub fn State.links_of(self, fragment: FragmentId) -> List<(FragmentId, Link)> {
  @links.all_with_key(it => it.ends, fragment).map(row => {
    (low, high) = row.key()
    (if low == fragment { high } else { low }, row.value())
  })
}
