// How cells and edits are written in replies.
import ./colors
import ./ids { CellId, EditId }
import ./scores
import ./state { State }
import ./volume { Pair }

// Describes each cell by its identity, color and number of fragments, as in c7:#f03c3c:12.
pub fn describe_cells(state: State, cells: [CellId]) -> Text {
  ids.show_list(cells.map(id => {
    cell = state.cell(id)
    "{ids.show_cell(id)}:{colors.show(cell.hue)}:{cell.size}"
  }))
}

pub fn describe_edit(state: State, id: EditId) -> Text {
  entry = state.edits.get(id) else panic("an edit is never removed")
  cells = "{ids.show_cells(entry.retired)} {describe_cells(state, entry.created)}"
  match entry.action {
    :merge(link) => "{id} {entry.researcher} merge {cells} {show_link(link)}"
    :split(first, second, severed, total) => {
      groups = "{ids.show_targets(first)} {ids.show_targets(second)}"
      cut = "{ids.show_list(severed.map(link => show_link(link)))} {scores.show(total)}"
      "{id} {entry.researcher} split {cells} {cut} {groups}"
    }
    :withdraw(separation) => "{id} {entry.researcher} withdraw {cells} {separation}"
  }
}

fn show_link(ends: Pair) -> Text { "{ends.0}-{ends.1}" }
