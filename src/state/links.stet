// Joins, severs, scores and lists links.
part of state

// A researcher has seen that these belong together, which outweighs the software's score.
pub fn State.join(edit self, ends: Pair) { @links.put(ends, Link { score: 1, is_joined: true }) }

// Returns what a merge has to record of its link, before it joins it.
pub fn State.earlier_link(self, ends: Pair) -> EarlierLink {
  if @links.get(ends) is some(link) { :apart(link.score) } else { :absent }
}

// The link keeps its score, which is returned.
pub fn State.sever(edit self, ends: Pair) -> Score {
  link = @links.get(ends) else panic("only a joined link is severed")
  @links.put(ends, Link { ..link, is_joined: false })
  link.score
}

// The link stays joined or apart. Returns the score that it had.
pub fn State.replace_score(edit self, ends: Pair, score: Score) -> Score fails Refusal {
  link = @links.get(ends) else fail Refusal.apart
  @links.put(ends, Link { ..link, score })
  link.score
}

// Returns each of a fragment's links, with the fragment at its other end, in ascending order.
pub fn State.links_of(self, fragment: FragmentId) -> List<(FragmentId, Link)> {
  @links.all_with_key(it => it.ends, fragment).map(row => {
    (low, high) = row.key()
    (if low == fragment { high } else { low }, row.value())
  })
}

pub fn State.joined_at(self, fragment: FragmentId) -> List<Pair> {
  claim every ends: Pair {
    result.has(ends) == (@is_joined(ends) and (ends.0 == fragment or ends.1 == fragment))
  }

  rows = @links.all_with_key(it => it.ends, fragment).to_list()
  prove every row in rows {
    @links.row(row.0) == row.1 and (row.0.0 == fragment or row.0.1 == fragment)
  }

  prove every ends: Pair {
    if @is_joined(ends) and (ends.0 == fragment or ends.1 == fragment) {
      rows.map(row => row.0).has(ends)
    }
  }

  rows.filter(row => row.1.is_joined).map(row => row.0)
}
