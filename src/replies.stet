// How cells and edits are written in replies.
import ./colors
import ./ids { CellId, EditId }
import ./scores
import ./state { Edit, State }
import ./volume { Pair }

// Describes each cell by its identity, color and number of fragments, as in c7:#f03c3c:12.
pub fn describe_cells(state: State, cells: [CellId]) -> Text {
  ids.show_list(cells.map(id => {
    cell = state.cell(id)
    "{ids.show_cell(id)}:{colors.show(cell.hue)}:{cell.size}"
  }))
}

pub fn describe_edit(state: State, id: EditId) -> Text {
  entry = recorded(state, id)
  cells = "{ids.show_cells(entry.retired)} {describe_cells(state, entry.created)}"
  links = show_links(changed_links(state, entry))
  match entry.action {
    :merge(_) => "{id} {entry.researcher} merge {cells} {links}"
    :split(first, second, _, total) => {
      groups = "{ids.show_targets(first)} {ids.show_targets(second)}"
      "{id} {entry.researcher} split {cells} {links} {scores.show(total)} {groups}"
    }
    :withdraw(separation) => "{id} {entry.researcher} withdraw {cells} {separation}"
    :undo(undone) => "{id} {entry.researcher} undo {cells} {links} {undone}"
    :score(link, earlier, given) => {
      change = "{scores.show(earlier)} {scores.show(given)}"
      "{id} {entry.researcher} score {cells} {show_links([link])} {change}"
    }
  }
}

// Describes an edit that has just been made in a draft, with no new identity or color.
pub fn describe_preview(draft: State, id: EditId) -> Text {
  entry = recorded(draft, id)
  pieces = entry.created.map(cell => draft.members(cell).map(fragment => "{fragment}").join("+"))
  cells = "{ids.show_cells(entry.retired)} {ids.show_list(pieces)}"
  line = "{cells} {show_links(changed_links(draft, entry))}"
  if entry.action is :split(_, _, _, total) { "{line} {scores.show(total)}" } else { line }
}

fn changed_links(state: State, entry: Edit) -> List<Pair> {
  if entry.action is :undo(undone) {
    recorded(state, undone).action.links()
  } else {
    entry.action.links()
  }
}

fn recorded(state: State, id: EditId) -> Edit {
  state.edits.get(id) else panic("an edit is never removed")
}

fn show_links(links: [Pair]) -> Text { ids.show_list(links.map(ends => "{ends.0}-{ends.1}")) }
