// How cells and edits are written in replies.
import ./colors
import ./excerpt { Excerpt, show_list }
import ./ids { CellId, EditId }
import ./scores
import ./state { Action, State }
import ./volume { Pair }

// Describes each cell by its identity, color and number of fragments, as in c7:#f03c3c:12.
pub fn describe_cells(state: State, cells: [CellId]) -> Text {
  show_list(cells, id => describe_cell(state, id))
}

fn describe_cell(state: State, id: CellId) -> Text {
  cell = state.cell(id)
  "{ids.show_cell(id)}:{colors.show(cell.hue)}:{cell.size}"
}

pub fn describe_edit(state: State, id: EditId) -> Text {
  excerpt_of_edit(state, id, 0, Int.max_value()).text
}

// An edit's line has an item for each cell, link and target that it stores, so their number
// measures its size. An empty excerpt counts them without writing any.
pub fn count_items(state: State, id: EditId) -> Int { excerpt_of_edit(state, id, 0, 0).item_count }

// Describes an edit from one of its items up to another, at a cost that depends only on how many
// those are. What it reads never changes, so excerpts from different States fit together.
pub fn excerpt_of_edit(state: State, id: EditId, start: Int, end: Int) -> Excerpt {
  var line = Excerpt(start, end)
  state.read_edit(id, entry => {
    line.add("{id} {entry.researcher} {kind(entry.action)}")
    line.add_list(entry.retired, ids.show_cell)
    line.add_list(entry.created, cell => describe_cell(state, cell))
    add_links(edit line, state, entry.action)
    match entry.action {
      :merge(_) => {}
      :split(first, second, _, total) => {
        line.add(scores.show(total))
        line.add_list(first, ids.show_target)
        line.add_list(second, ids.show_target)
      }
      :withdraw(other) | :undo(other) => line.add("{other}")
      :score(_, earlier, given) => line.add("{scores.show(earlier)} {scores.show(given)}")
    }
  })

  line
}

table kind(action: Action) -> Str {
  :merge(_)          => "merge"
  :split(_, _, _, _) => "split"
  :withdraw(_)       => "withdraw"
  :undo(_)           => "undo"
  :score(_, _, _)    => "score"
}

// An undo's links are those of the edit that it took back.
fn add_links(edit line: Excerpt, state: State, action: Action) {
  if action is :undo(undone) {
    state.read_edit(undone, entry => add_own_links(edit line, entry.action))
  } else {
    add_own_links(edit line, action)
  }
}

fn add_own_links(edit line: Excerpt, action: Action) {
  match action {
    :merge(link) | :score(link, _, _) => line.add_list([link], show_link)
    :split(_, _, severed, _) => line.add_list(severed, show_link)
    :withdraw(_) | :undo(_) => {}
  }
}

fn show_link(ends: Pair) -> Text { "{ends.0}-{ends.1}" }

// Describes an edit that has just been made in a draft, with no new identity or color.
pub fn describe_preview(draft: State, id: EditId) -> Text {
  var line = Excerpt.whole()
  draft.read_edit(id, entry => {
    line.add_list(entry.retired, ids.show_cell)
    line.add_list(
      entry.created,
      cell => draft.members(cell).map(fragment => "{fragment}").join("+"),
    )
    add_links(edit line, draft, entry.action)
    if entry.action is :split(_, _, _, total) { line.add(scores.show(total)) }
  })

  line.text
}
