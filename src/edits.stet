// The commands that write. Each edits a draft of the State, which is discarded if it's refused.
import ./ids { CellId, EditId, FragmentId, Target }
import ./protocol { Command }
import ./reasons
import ./refusal { EditLabel, Refusal }
import ./scores { Correction, Score }
import ./separation { Groups, Separation }
import ./state { Cut, Edit, State }
import ./volume { Pair }

pub fn run(edit state: State, researcher: Str, command: Command) -> EditId fails Refusal {
  claim state.is_draft_of(old state)
  claim if succeeds and (old state).is_valid() {
    state.has_whole_cells() and state.honors_separations()
  }

  id = state.next_edit()
  state.record(match command {
    :merge(a, b) => merge(edit state, researcher, a, b)
    :split(first, second) => split(edit state, researcher, first, second)
    :withdraw(separation) => withdraw(edit state, researcher, separation)
    :undo(undone) => undo(edit state, researcher, undone)
    :score(a, b, given) => score_link(edit state, researcher, a, b, given)
  })

  id
}

fn merge(edit state: State, researcher: Str, a: Target, b: Target) -> Edit {
  claim state.is_draft_of(old state)
  claim if succeeds and (old state).is_valid() {
    state.has_whole_cells() and state.honors_separations()
  }

  // It joins a fragment that one target stands for to one that the other does, however outdated.
  claim if succeeds and (old state).is_valid() {
    result.action is :merge(ends)
      and state.is_joined(ends)
      and (((old state).stands_for(a, ends.0) and (old state).stands_for(b, ends.1))
        or ((old state).stands_for(a, ends.1) and (old state).stands_for(b, ends.0)))
  }

  // It never leaves a part of either target behind, as it would by guessing at a split cell.
  claim if succeeds and (old state).is_valid() {
    result.created is [made] and every fragment: FragmentId {
      if (old state).stands_for(a, fragment) or (old state).stands_for(b, fragment) {
        state.home(fragment) == made
      }
    }
  }

  // Nothing but a separation stops the merge of two fragments that are in different cells.
  claim if (old state).is_valid() and a is :fragment(x) and b is :fragment(y) {
    if (old state).home(x) is some(one) and (old state).home(y) is some(other) and one != other {
      fails == (old state).are_separated(one, other)
    }
  }

  // It changes one link, and records it as it was.
  claim if succeeds and (old state).is_valid() {
    result.action is :merge(ends)
      and state.keeps_other_links(old state, ends)
      and result.earlier_link is some(earlier)
      and (old state).has_link_as(ends, earlier)
  }

  (from, to) = (state.fragments_of(a), state.fragments_of(b))
  (first, second) = (only_cell(state, a, from), only_cell(state, b, to))
  if first == second { fail Refusal.same_cell(first) }
  check_separations(state, first, second)

  link = link_between(state, from, to)
  earlier_link = state.earlier_link(link)
  state.join(link)
  merged = state.merge_cells(first, second)
  prove if (old state).is_valid() { state.has_whole_cells() and state.honors_separations() } by {
    reasons.merging_keeps_cells_whole(old state, state, first, second, link, merged)
  }

  retired = [first, second].sorted()
  Edit { researcher, action: :merge(link), retired, created: [merged], earlier_link }
}

// If a cell has been split, there's no telling which piece the researcher meant.
fn only_cell(state: State, target: Target, fragments: [FragmentId]) -> CellId {
  claim if succeeds {
    every fragment in fragments { state.home(fragment) == result }
  }

  claim if fragments is [only] and state.home(only) is not none { succeeds }

  cells = state.cells_of(fragments)
  [cell] = cells else fail Refusal.ambiguous(target, cells)
  cell
}

// Two fragments are linked whether or not they touch. Otherwise the strongest link is chosen, and
// in a tie the lowest.
fn link_between(state: State, from: [FragmentId], to: [FragmentId]) -> Pair {
  claim if succeeds { is_between(result, from, to) }
  claim if from.size == 1 and to.size == 1 { succeeds }

  if from is [a] and to is [b] { return volume.pair(a, b) }

  (fewer, more) = if from.size < to.size { (from, Set.of(to)) } else { (to, Set.of(from)) }
  var contacts = List<(Score, Pair)>()
  for fragment in fewer {
    for (other, link) in state.links_of(fragment) {
      if more.has(other) { contacts.push((link.score, volume.pair(fragment, other))) }
    }
  }

  (_, strongest) = contacts.min_by(((score, ends)) => (-score.units, ends)) else fail Refusal.apart
  strongest
}

spec fn is_between(ends: Pair, from: [FragmentId], to: [FragmentId]) -> Bool {
  (from.has(ends.0) and to.has(ends.1)) or (from.has(ends.1) and to.has(ends.0))
}

fn check_separations(state: State, a: CellId, b: CellId) {
  claim if state.honors_separations() { fails == state.are_separated(a, b) }

  // A separation that's in the way has marks in both cells, so it's enough to search one.
  (_, smaller) = state.larger_first(a, b)
  var broken = List<EditLabel>()
  nearby = state.separations_marking(state.members(smaller))
  prove every id: EditId { nearby.has(id) or not state.parts(id, a, b) }
  for done, id in nearby {
    invariant broken.is_empty()
      == every earlier in nearby[..done] { not state.parts(earlier, a, b) }

    Separation { researcher, groups } = state.separation(id)
    if state.place(groups).is_broken_by_merging(a, b) { broken.push(EditLabel { id, researcher }) }
  }

  if not broken.is_empty() { fail Refusal.separated(broken) }
}

// The marks may be in any number of cells, as after somebody else's split. Only a cell that has
// fragments of both groups is cut.
fn split(edit state: State, researcher: Str, first: [Target], second: [Target]) -> Edit {
  claim state.is_draft_of(old state)
  claim if succeeds and (old state).is_valid() {
    state.has_whole_cells() and state.honors_separations()
  }

  // It leaves a separation of just the fragments that were named, and reports a weakest cut.
  claim if succeeds and (old state).is_valid() {
    state.separations.row((old state).next_edit()) is some(separation)
      and separation.researcher == researcher
      and (old state).stand_for(first, separation.groups.first)
      and (old state).stand_for(second, separation.groups.second)
      and result.action is :split(_, _, links, sum)
      and state.has_severed(old state, links)
      and sum.units == (old state).total(links)
      and every other: List<Pair> {
        if (old state).is_cut(other, separation.groups) { sum.units <= (old state).total(other) }
      }
  }

  groups = Groups { first: marked_by(state, first), second: marked_by(state, second) }
  if groups.first.intersection(groups.second).keys().min() is some(fragment) {
    fail Refusal.overlap(fragment)
  }

  check_is_new(state, researcher, groups)
  state.add_separation(Separation { researcher, groups })

  retired = state.place(groups).shared_cells()
  prove every other: List<Pair> {
    if (old state).is_cut(other, groups) {
      state.is_cut(other, groups) and state.total(other) == (old state).total(other)
    }
  }

  prove if (old state).is_valid() {
    every id in retired { state.is_current(id) }
  }

  prove if (old state).is_valid() { state.has_whole_cells() } by {
    prove every id: CellId { state.is_whole(id) } by { reasons.stays_whole(old state, state, id) }
  }

  Cut { severed, total, created } = state.cut_cells(retired, groups)
  prove if (old state).is_valid() { state.refines(old state) }
  prove if (old state).is_valid() { state.holds_apart(groups) }
  Edit { researcher, action: :split(first, second, severed.sorted(), total), retired, created }
}

fn marked_by(state: State, targets: [Target]) -> Set<FragmentId> {
  claim if succeeds and state.has_true_history() { state.stand_for(targets, result) }

  var marked = Set<FragmentId>()
  for done, target in targets {
    invariant if state.has_true_history() { state.stand_for(targets[..done], marked) }

    marked.extend(state.fragments_of(target))
  }

  marked
}

// A client that lost its reply can safely send the split again.
fn check_is_new(state: State, researcher: Str, groups: Groups) {
  for id in state.separations_marking(groups.first.keys().first_items(1)) {
    standing = state.separation(id)
    if standing.researcher == researcher and standing.groups.is_same_as(groups) {
      fail Refusal.exists(id)
    }
  }
}

// This only allows a merge. The links that the split cut stay apart.
fn withdraw(edit state: State, researcher: Str, id: EditId) -> Edit {
  claim state.is_draft_of(old state)
  claim if succeeds and (old state).is_valid() {
    state.has_whole_cells() and state.honors_separations()
  }

  claim succeeds == ((old state).separations.row(id)?.researcher == researcher)
  claim if succeeds { state.separations.row(id) is none }

  owner = state.separation(id).researcher
  if owner != researcher { fail Refusal.forbidden(owner) }

  state.remove_separation(id)
  Edit { researcher, action: :withdraw(id), retired: [], created: [] }
}

fn score_link(
  edit state: State,
  researcher: Str,
  a: FragmentId,
  b: FragmentId,
  given: Correction,
) -> Edit {
  claim state.is_draft_of(old state)
  claim if succeeds and (old state).is_valid() {
    state.has_whole_cells() and state.honors_separations()
  }

  // Anyone may score any link.
  claim succeeds
    == ((old state).home(a) is not none
      and (old state).home(b) is not none
      and (old state).links.row(volume.pair(a, b)) is not none)

  // It joins and cuts nothing, and changes no other link and no other table.
  claim every ends: Pair { state.is_joined(ends) == (old state).is_joined(ends) }
  claim state.keeps_other_links(old state, volume.pair(a, b))
  claim state.keeps_all_but_links(old state)

  // It reports the link with its lower end first, the score that it had and the one that it has.
  claim if succeeds {
    result.action is :score(ends, was, now)
      and (ends == (a, b) or ends == (b, a))
      and ends.0 <= ends.1
      and (old state).links.row(ends)?.score == was
      and state.links.row(ends)?.score == now
      and now == given
  }

  // It never makes a link free to cut, and gives no viewer anything to be told of.
  claim every ends: Pair { state.score(ends) > 0 or (old state).score(ends) == 0 }
  claim if succeeds { result.retired.is_empty() and result.created.is_empty() }

  for fragment in [a, b] { _ = state.cell_of(fragment) }
  link = volume.pair(a, b)
  earlier = state.replace_score(link, given)
  Edit { researcher, action: :score(link, earlier, given), retired: [], created: [] }
}

fn undo(edit state: State, researcher: Str, id: EditId) -> Edit {
  claim state.is_draft_of(old state)
  claim if succeeds and (old state).is_valid() {
    state.has_whole_cells() and state.honors_separations()
  }

  claim if succeeds { (old state).may_undo(researcher, id) }
  claim if succeeds {
    (old state).edits.row(id) is some(undone) and state.has_put_back(old state, id, undone)
  }

  // Nothing else stops it, unless putting the links back would break a separation.
  claim if fails and (old state).is_valid() and (old state).may_undo(researcher, id) {
    (old state).edits.row(id) is some(undone)
      and state.has_put_back(old state, id, undone)
      and state.has_whole_cells()
      and state.separations.row(id) is none
      and not state.honors_separations()
  }

  // It ends the edit's own separation, and makes or ends no other.
  claim if succeeds { state.separations.row(id) is none }
  claim every other: EditId {
    other == id or identical(state.separations.row(other), (old state).separations.row(other))
  }

  // It ends just the cells that hold an end of the edit's links.
  claim if succeeds {
    every cell: CellId {
      result.retired.has(cell) == any fragment: FragmentId {
        (old state).touches(id, fragment) and (old state).home(fragment) == cell
      }
    }
  }

  entry = state.past_edit(id)
  if entry.researcher != researcher { fail Refusal.forbidden(entry.researcher) }
  if entry.is_final() { fail Refusal.final }
  if state.undo_of(id) is some(earlier_undo) { fail Refusal.undone(earlier_undo) }
  links = entry.action.links()
  check_is_latest(state, id, links)

  retired = state.cells_holding(links)
  prove every fragment: FragmentId {
    volume.is_end(fragment, links) == state.touches(id, fragment)
  }

  state.remove_separation(id)  // Only a split has one, and it may have been withdrawn.
  prove if (old state).is_valid() { state.has_whole_cells() } by {
    prove every cell: CellId { state.is_whole(cell) } by {
      reasons.stays_whole(old state, state, cell)
    }
  }

  created = if entry.action is :merge(ends) and entry.earlier_link is some(earlier) {
    [cell] = retired else panic("a merge's link stays joined until a later edit cuts it")
    state.unmerge(cell, ends, earlier)
  } else {
    state.unsplit(id, retired, links)
  }

  check_are_apart(state, created)
  prove if (old state).is_valid() { state.has_whole_cells() and state.honors_separations() }
  spec uncolored = state
  state.restore_colors(created, entry.retired)
  prove if (old state).is_valid() { state.has_whole_cells() } by {
    prove every cell: CellId { state.is_whole(cell) } by {
      reasons.stays_whole(uncolored, state, cell)
    }
  }

  Edit { researcher, action: :undo(id), retired, created }
}

// A link's merges and splits are undone from the latest back, so each undo finds it joined or apart
// as its edit left it.
fn check_is_latest(state: State, id: EditId, links: [Pair]) {
  proved require every ends: Pair { links.has(ends) == state.has_changed(id, ends) }
  claim fails == any later: EditId { state.blocks(later, id) }

  own = Set.of(links)
  var blocking = List<EditLabel>()
  touched = volume.ends_of(links)
  nearby = state.edits_touching(touched)
  prove every ends in links { touched.has(ends.0) }

  // An edit that's in the way shares a link, and so that link's ends.
  prove every later: EditId { nearby.has(later) or not state.blocks(later, id) }
  for done, other in nearby {
    invariant blocking.is_empty() == every seen in nearby[..done] { not state.blocks(seen, id) }

    if other <= id { continue }
    later = state.past_edit(other)
    if later.action.links().any(ends => own.has(ends)) {
      blocking.push(EditLabel { id: other, researcher: later.researcher })
    }
  }

  if not blocking.is_empty() { fail Refusal.blocked(blocking) }
}

// Refuses the draft if one of these new cells has both sides of a separation.
fn check_are_apart(state: State, created: [CellId]) {
  claim if state.honors_separations() { succeeds }
  claim if succeeds {
    every id: EditId {
      every fragment: FragmentId {
        if state.marks(id, fragment) and state.home(fragment) is some(cell) and created.has(cell) {
          state.honors(id)
        }
      }
    }
  }

  var broken = List<EditLabel>()
  nearby = state.separations_marking(state.members_of_all(created))
  for done, id in nearby {
    invariant broken.is_empty() == every earlier in nearby[..done] { state.honors(earlier) }

    Separation { researcher, groups } = state.separation(id)
    if not state.place(groups).shared_cells().is_empty() {
      broken.push(EditLabel { id, researcher })
    }
  }

  if not broken.is_empty() { fail Refusal.separated(broken) }
}
