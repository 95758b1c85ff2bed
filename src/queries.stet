// The commands that only read.
import ./colors
import ./ids { CellId }
import ./protocol { Query }
import ./refusal { Refusal }
import ./scores
import ./state { State }

// Returns the words that follow OK in the reply.
pub fn run(state: State, query: Query) -> List<Text> fails Refusal {
  match query {
    :cells => describe_cells(state, state.current_cells())
    :find(fragment) => describe_cells(state, [state.cell_of(fragment)])
    :fragments(cell) => [ids.show_fragments(state.fragments_of(cell))]
    :links(fragment) => {
      _ = state.cell_of(fragment)
      state.links_of(fragment).map(((other, link)) => {
        "{other}:{scores.show(link.score)}:{if link.is_joined { "joined" } else { "apart" }}"
      })
    }
  }
}

// Describes each cell by its identity, color and number of fragments, as in c7:#f03c3c:12.
pub fn describe_cells(state: State, cells: [CellId]) -> List<Text> {
  cells.map(id => {
    cell = state.cells.get(id) else panic("a cell is never removed")
    "{ids.show_cell(id)}:{colors.show(cell.hue)}:{cell.size}"
  })
}
