// The commands that only read.
import ./excerpt { show_list }
import ./ids { EditId }
import ./protocol { Query }
import ./refusal { EditLabel, Refusal }
import ./replies
import ./scores
import ./state { State }

// Returns what follows OK in the reply.
pub fn run(state: State, query: Query) -> Text fails Refusal {
  match query {
    :cells => replies.describe_cells(state, state.current_cells())
    :find(target) => replies.describe_cells(state, state.trace(target))
    :fragments(cell) => show_list(state.fragments_of(:cell(cell)), id => "{id}")
    :links(fragment) => {
      _ = state.cell_of(fragment)
      show_list(state.links_of(fragment), ((other, link)) => {
        "{other}:{scores.show(link.score)}:{if link.is_joined { "joined" } else { "apart" }}"
      })
    }
    :history(id) => {
      cell = state.cells.get(id) else fail Refusal.missing(:cell(id))
      "{replies.describe_cells(state, [id])} {show_edit(cell.made_by)} {show_edit(cell.ended_by)}"
    }
    :past_edit(id) => {
      if not state.edits.has(id) { fail Refusal.missing_edit(id) }
      replies.describe_edit(state, id)
    }
    :edits(target) => {
      found = state.edits_touching(state.fragments_of(target))
      refusal.show_labels(found.map(id => EditLabel {
        id,
        researcher: state.past_edit(id).researcher,
      }))
    }
    :separations(target) => {
      found = state.separations_marking(state.fragments_of(target))
      refusal.show_labels(found.map(id => EditLabel {
        id,
        researcher: state.separation(id).researcher,
      }))
    }
  }
}

fn show_edit(id: EditId?) -> Text {
  if id is some(number) { "{number}" } else { "-" }
}
