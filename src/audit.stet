// Checks that an edit's record says what the change really did. Replies, notices and the history
// are all written from the record, so viewers would never learn of anything that it leaves out.
import ./changes
import ./ids { CellId, EditId }
import ./scores { Total }
import ./state { Edit, Link, State }
import ./volume { Pair }

pub fn is_recorded(before: State, after: State) -> Bool {
  claim if result and after.is_draft_of(before) { after.reports_cells(before) }

  id = before.next_edit()
  if not after.edits.all_changes(before.edits, (number, _, _) => number == id) { return false }
  entry = after.edits.get(id) else return is_first_load(before, after) or is_idle(before, after)
  lists_cells(before, after, id, entry)
    and lists_links(before, after, entry)
    and lists_separation(before, after, id, entry)
}

fn is_first_load(before: State, after: State) -> Bool {
  before.volume_digest is none and after.cells.all_changes(before.cells, (_, _, now) => {
    now is some(cell) and cell.made_by is none and cell.ended_by is none
  })
}

fn is_idle(before: State, after: State) -> Bool {
  claim if result and after.is_draft_of(before) {
    every id: CellId { after.is_current(id) == before.is_current(id) }
  }

  after.cells.all_changes(before.cells, (_, _, _) => false)
    and after.links.all_changes(before.links, (_, _, _) => false)
    and after.separations.all_changes(before.separations, (_, _, _) => false)
}

fn lists_cells(before: State, after: State, id: EditId, entry: Edit) -> Bool {
  claim if result and after.is_draft_of(before) {
    every cell: CellId {
      entry.retired.has(cell) == (before.is_current(cell) and not after.is_current(cell))
        and entry.created.has(cell) == (after.is_current(cell) and not before.is_current(cell))
    }
  }

  changed = changes.keys(before.cells, after.cells).keys().sorted()
  ended = changed.filter(cell => before.cells.has(cell))
  made = changed.filter(cell => not before.cells.has(cell))
  entry.retired == ended
    and entry.created == made
    and ended.all(
      cell => before.cell(cell).ended_by is none and after.cells.get(cell)?.ended_by == id
    )
    and made.all(cell => {
      after.cells.get(cell) is some(row) and row.made_by == id and row.ended_by is none
    })
}

fn lists_links(before: State, after: State, entry: Edit) -> Bool {
  changed = changes.keys(before.links, after.links).keys().sorted()
  match entry.action {
    :merge(ends) => changed == [ends]
      and after.links.get(ends)?.is_joined == true
      and has_earlier_link(before, ends, entry)
    :split(_, _, severed, total) =>
      severed == changed and total_severed(before, after, severed) == total
    :withdraw(_) => changed.is_empty()
    :undo(number) => before.edits.get(number) is some(undone)
      and changed == undone.action.links()
      and puts_back(before, after, number, undone)
    :score(ends, earlier, given) => changed.all(it => it == ends)
      and before.links.get(ends) is some(link)
      and link.score == earlier
      and after.links.get(ends) == Link { ..link, score: given }
  }
}

fn puts_back(before: State, after: State, number: EditId, undone: Edit) -> Bool {
  match undone.action {
    :merge(ends) => has_earlier_link(after, ends, undone)
    :split(_, _, severed, total) => total_rejoined(before, after, number, severed) == total
    :withdraw(_) | :undo(_) | :score(_, _, _) => false
  }
}

// Whether a link is as this merge says that it found it.
fn has_earlier_link(state: State, ends: Pair, merge: Edit) -> Bool {
  earlier = merge.earlier_link else return false
  match earlier {
    :absent => not state.links.has(ends)
    :apart(score) => state.links.get(ends) == Link { score, is_joined: false }
  }
}

// Returns none unless each of these links went from joined to apart, and kept its score.
fn total_severed(before: State, after: State, severed: [Pair]) -> Total? {
  var total: Total = 0
  for ends in severed {
    link = try before.links.get(ends)
    if not link.is_joined or after.links.get(ends) != Link { ..link, is_joined: false } {
      return none
    }

    total += link.score
  }

  total
}

// Returns none unless each of these links went from apart to joined, at the score that it was cut
// at.
fn total_rejoined(before: State, after: State, split: EditId, severed: [Pair]) -> Total? {
  var total: Total = 0
  for ends in severed {
    score = try before.score_when_cut(split, ends)
    was_apart = before.links.get(ends)?.is_joined == false
    if not was_apart or after.links.get(ends) != Link { score, is_joined: true } { return none }
    total += score
  }

  total
}

fn lists_separation(before: State, after: State, id: EditId, entry: Edit) -> Bool {
  changed = changes.keys(before.separations, after.separations).keys()
  match entry.action {
    :merge(_) | :score(_, _, _) => changed.is_empty()
    :split(_, _, _, _) =>
      changed == [id] and after.separations.get(id)?.researcher == entry.researcher
    :withdraw(number) => changed == [number] and not after.separations.has(number)
    :undo(number) => changed.all(it => it == number) and not after.separations.has(number)
  }
}
