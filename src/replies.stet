// How cells and edits are written in replies.
import ./colors
import ./ids { CellId, EditId }
import ./scores
import ./state { Edit, State }
import ./volume { Pair }

// Describes each cell by its identity, color and number of fragments, as in c7:#f03c3c:12.
pub fn describe_cells(state: State, cells: [CellId]) -> Text {
  ids.show_list(cells.map(id => {
    cell = state.cell(id)
    "{ids.show_cell(id)}:{colors.show(cell.hue)}:{cell.size}"
  }))
}

pub fn describe_edit(state: State, id: EditId) -> Text {
  entry = saved_edit(state, id)
  cells = "{ids.show_cells(entry.retired)} {describe_cells(state, entry.created)}"
  match entry.action {
    :merge(link) => "{id} {entry.researcher} merge {cells} {show_links([link])}"
    :split(first, second, severed, total) => {
      groups = "{ids.show_targets(first)} {ids.show_targets(second)}"
      cut = "{show_links(severed)} {scores.show(total)}"
      "{id} {entry.researcher} split {cells} {cut} {groups}"
    }
    :withdraw(separation) => "{id} {entry.researcher} withdraw {cells} {separation}"
    :undo(undone) => {
      links = show_links(saved_edit(state, undone).action.links())
      "{id} {entry.researcher} undo {cells} {links} {undone}"
    }
  }
}

fn saved_edit(state: State, id: EditId) -> Edit {
  state.edits.get(id) else panic("an edit is never removed")
}

fn show_links(links: [Pair]) -> Text { ids.show_list(links.map(ends => "{ends.0}-{ends.1}")) }
