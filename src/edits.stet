// The commands that write. Each edits a draft of the State, which is discarded if it's refused.
import ./ids { CellId, EditId, FragmentId }
import ./protocol { Command }
import ./refusal { Refusal, Standing }
import ./scores { Total }
import ./separation { Groups, Separation }
import ./state { Edit, State }
import ./volume { Pair }

pub fn run(edit state: State, researcher: Str, command: Command) -> EditId fails Refusal {
  id = state.next_edit()
  state.record(match command {
    :merge(a, b) => merge(edit state, researcher, a, b)
    :split(first, second) => split(edit state, researcher, first, second)
    :withdraw(separation) => withdraw(edit state, researcher, separation)
  })

  id
}

fn merge(edit state: State, researcher: Str, a: FragmentId, b: FragmentId) -> Edit {
  (first, second) = (state.cell_of(a), state.cell_of(b))
  if first == second { fail Refusal.same_cell(first) }
  check_separations(state, first, second)

  link = volume.pair(a, b)
  state.join(link)
  merged = state.merge_cells(first, second)
  Edit { researcher, action: :merge(link), retired: [first, second].sorted(), created: [merged] }
}

fn check_separations(state: State, a: CellId, b: CellId) {
  // A separation that's in the way has marks in both cells, so it's enough to search one.
  (_, smaller) = state.larger_first(a, b)
  var undone = List<Standing>()
  for id in state.separations_marking(state.members(smaller)) {
    Separation { researcher, groups } = state.separation(id)
    if state.place(groups).is_undone_by_merging(a, b) { undone.push(Standing { id, researcher }) }
  }

  if not undone.is_empty() { fail Refusal.separated(undone) }
}

// The marks may be in any number of cells, as after somebody else's split. Only a cell that has
// fragments of both groups is cut.
fn split(edit state: State, researcher: Str, first: [FragmentId], second: [FragmentId]) -> Edit {
  groups = Groups { first: Set.of(first), second: Set.of(second) }
  retired = state.place(groups).shared_cells()
  if first.first_where(fragment => groups.second.has(fragment)) is some(fragment) {
    fail Refusal.overlap(fragment)
  }

  // A client that lost its reply can safely send the split again.
  for id in state.separations_marking(first[..1]) {
    standing = state.separation(id)
    if standing.researcher == researcher and standing.groups.is_same_as(groups) {
      fail Refusal.exists(id)
    }
  }

  state.add_separation(Separation { researcher, groups })

  var severed = List<Pair>(), created = List<CellId>()
  for cell in retired {
    var region = state.region_of(cell)
    severed += region.cut_between(groups)
    created += state.split_cell(cell, region.pieces())
  }

  severed.sort()
  var total: Total = 0
  for link in severed { total += state.sever(link) }
  Edit { researcher, action: :split(first, second, severed, total), retired, created }
}

// This only allows a merge. The links that the split cut stay apart.
fn withdraw(edit state: State, researcher: Str, id: EditId) -> Edit {
  owner = state.separation(id).researcher
  if owner != researcher { fail Refusal.forbidden(owner) }

  state.remove_separation(id)
  Edit { researcher, action: :withdraw(id), retired: [], created: [] }
}
