// Adds, finds and removes the standing separations.
part of state

// A merge reads every separation near it, so one researcher's mustn't grow without limit.
const max_marks_per_researcher = 1_000_000

pub fn State.separation(self, id: EditId) -> Separation fails Refusal {
  @separations.get(id) else fail Refusal.missing_edit(id)
}

// Returns the standing separations that mark any of these fragments, oldest first.
pub fn State.separations_marking(self, fragments: [FragmentId]) -> List<EditId> {
  claim every id: EditId {
    result.has(id) == any fragment in fragments { @marks(id, fragment) }
  }

  var found = Set<EditId>()
  for done, fragment in fragments {
    invariant every id: EditId {
      found.has(id) == any earlier in fragments[..done] { @marks(id, earlier) }
    }

    found.extend(@separations_of(fragment))
  }

  found.keys().sorted()
}

fn State.separations_of(self, fragment: FragmentId) -> List<EditId> {
  claim every id: EditId { result.has(id) == @marks(id, fragment) }

  @separations.all_with_key(it => it.marked, fragment).keys()
}

pub fn State.place(self, groups: Groups) -> Placement fails Refusal {
  claim succeeds == (@has_all(groups.first) and @has_all(groups.second))
  claim if succeeds {
    every id: CellId {
      result.first.has(id) == @has_any(id, groups.first)
        and result.second.has(id) == @has_any(id, groups.second)
    }
  }

  Placement {
    first: Set.of(groups.first.map(fragment => @cell_of(fragment))),
    second: Set.of(groups.second.map(fragment => @cell_of(fragment))),
  }
}

pub fn State.add_separation(edit self, take separation: Separation) fails Refusal {
  used = @separations.sum_by(it => it.marks_by, separation.researcher)
  if used + separation.groups.size() > max_marks_per_researcher { fail Refusal.quota }
  @separations.insert(@next_edit(), separation)
}

pub fn State.remove_separation(edit self, id: EditId) { @separations.remove(id) }
