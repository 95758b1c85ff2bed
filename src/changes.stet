// Finds the rows that a change has touched.
import server/store { Indexes, InMemory, SavedKey, Table }

// Returns the keys of the rows that were added, edited or removed.
pub fn keys<K: SavedKey + Key, V: Copy + Owned + Equal, By: Indexes<K, V>>(
  before: Table<K, V, InMemory, By>,
  after: Table<K, V, InMemory, By>,
) -> Set<K> {
  claim if after.has_same_origin(before) {
    every key: K { result.has(key) or after.row(key) == before.row(key) }
  }

  var changed = Set<K>()
  _ = after.all_changes(before, (key, _, _) => {
    changed.add(key)
    true
  })

  // The store promises a proof what all_changes returns, but not which calls it makes.
  if not after.all_changes(before, (key, _, _) => changed.has(key)) { panic("a row was missed") }
  changed
}
