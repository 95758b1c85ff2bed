// The commands that only read.
import ./ids
import ./protocol { Query }
import ./refusal { Refusal }
import ./replies
import ./scores
import ./state { State }

// Returns what follows OK in the reply.
pub fn run(state: State, query: Query) -> Text fails Refusal {
  match query {
    :cells => replies.describe_cells(state, state.current_cells())
    :find(target) => replies.describe_cells(state, state.trace(target))
    :fragments(cell) => ids.show_fragments(state.fragments_of(:cell(cell)))
    :links(fragment) => {
      _ = state.cell_of(fragment)
      ids.show_list(state.links_of(fragment).map(((other, link)) => {
        "{other}:{scores.show(link.score)}:{if link.is_joined { "joined" } else { "apart" }}"
      }))
    }
  }
}
