// The commands that write. Each edits a draft of the State, which is discarded if it's refused.
import ./ids { CellId, EditId, FragmentId }
import ./protocol { Command }
import ./refusal { Refusal }
import ./scores { Total }
import ./separation { Groups }
import ./state { Edit, State }
import ./volume { Pair }

pub fn run(edit state: State, researcher: Str, command: Command) -> EditId fails Refusal {
  id = state.next_edit()
  state.record(match command {
    :merge(a, b) => merge(edit state, researcher, a, b)
    :split(first, second) => split(edit state, researcher, first, second)
  })

  id
}

fn merge(edit state: State, researcher: Str, a: FragmentId, b: FragmentId) -> Edit {
  (first, second) = (state.cell_of(a), state.cell_of(b))
  if first == second { fail Refusal.same_cell(first) }

  link = volume.pair(a, b)
  state.join(link)
  merged = state.merge_cells(first, second)
  Edit { researcher, action: :merge(link), retired: [first, second].sorted(), created: [merged] }
}

// The marks may be in any number of cells, as after somebody else's split. Only a cell that has
// fragments of both groups is cut.
fn split(edit state: State, researcher: Str, first: [FragmentId], second: [FragmentId]) -> Edit {
  groups = Groups { first: Set.of(first), second: Set.of(second) }
  retired = state.cells_with_both(groups)
  if first.first_where(fragment => groups.second.has(fragment)) is some(fragment) {
    fail Refusal.overlap(fragment)
  }

  var severed = List<Pair>(), created = List<CellId>()
  for cell in retired {
    var region = state.region_of(cell)
    severed += region.cut_between(groups)
    created += state.split_cell(cell, region.pieces())
  }

  severed.sort()
  var total: Total = 0
  for link in severed { total += state.sever(link) }
  Edit { researcher, action: :split(first, second, severed, total), retired, created }
}
