// Checks that an edit's record says what the change really did. Replies, notices and the history
// are all written from the record, so viewers would never learn of anything that it leaves out.
import ./ids { CellId, EditId }
import ./scores { Total }
import ./state { Edit, Link, State }
import ./volume { Pair }

pub fn is_recorded(before: State, after: State) -> Bool {
  id = before.next_edit()
  if not after.edits.all_changes(before.edits, (number, _, _) => number == id) { return false }
  entry = after.edits.get(id) else return is_first_load(before, after) or is_idle(before, after)
  lists_cells(before, after, id, entry)
    and lists_links(before, after, entry)
    and lists_separation(before, after, id, entry)
}

fn is_first_load(before: State, after: State) -> Bool {
  before.volume_digest is none and after.cells.all_changes(before.cells, (_, _, now) => {
    now is some(cell) and cell.made_by is none and cell.ended_by is none
  })
}

fn is_idle(before: State, after: State) -> Bool {
  after.cells.all_changes(before.cells, (_, _, _) => false)
    and after.links.all_changes(before.links, (_, _, _) => false)
    and after.separations.all_changes(before.separations, (_, _, _) => false)
}

fn lists_cells(before: State, after: State, id: EditId, entry: Edit) -> Bool {
  var ended = List<CellId>(), made = List<CellId>()
  _ = after.cells.all_changes(before.cells, (cell, was, _) => {
    if was is none { made.push(cell) } else { ended.push(cell) }
    true
  })

  entry.retired == ended.sorted()
    and entry.created == made.sorted()
    and ended.all(cell => after.cells.get(cell)?.ended_by == id)
    and made.all(cell => {
      after.cells.get(cell) is some(row) and row.made_by == id and row.ended_by is none
    })
}

fn lists_links(before: State, after: State, entry: Edit) -> Bool {
  var changed = List<Pair>()
  _ = after.links.all_changes(before.links, (ends, _, _) => {
    changed.push(ends)
    true
  })

  match entry.action {
    :merge(ends) => changed == [ends] and after.links.get(ends)?.is_joined == true
    :split(_, _, severed, total) =>
      severed == changed.sorted() and total_severed(before, after, severed) == total
    :withdraw(_) => changed.is_empty()
  }
}

// Returns none unless each of these links went from joined to apart, and kept its score.
fn total_severed(before: State, after: State, severed: [Pair]) -> Total? {
  var total: Total = 0
  for ends in severed {
    link = try before.links.get(ends)
    if not link.is_joined or after.links.get(ends) != Link { ..link, is_joined: false } {
      return none
    }

    total += link.score
  }

  total
}

fn lists_separation(before: State, after: State, id: EditId, entry: Edit) -> Bool {
  var changed = List<EditId>()
  _ = after.separations.all_changes(before.separations, (number, _, _) => {
    changed.push(number)
    true
  })

  match entry.action {
    :merge(_) => changed.is_empty()
    :split(_, _, _, _) =>
      changed == [id] and after.separations.get(id)?.researcher == entry.researcher
    :withdraw(number) => changed == [number] and not after.separations.has(number)
  }
}
