// The commands that write. Each edits a draft of the State, which is discarded if it's refused.
import ./ids { EditId, FragmentId }
import ./protocol { Command }
import ./refusal { Refusal }
import ./state { Edit, State }
import ./volume

pub fn run(edit state: State, researcher: Str, command: Command) -> EditId fails Refusal {
  id = state.next_edit()
  state.record(match command {
    :merge(a, b) => merge(edit state, researcher, a, b)
  })

  id
}

fn merge(edit state: State, researcher: Str, a: FragmentId, b: FragmentId) -> Edit {
  (first, second) = (state.cell_of(a), state.cell_of(b))
  if first == second { fail Refusal.same_cell(first) }

  link = volume.pair(a, b)
  state.join(link)
  merged = state.merge_cells(first, second)
  Edit { researcher, action: :merge(link), retired: [first, second].sorted(), created: [merged] }
}
