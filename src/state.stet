// The stored tables. The parts in state/ read them, and have the steps that edits are made of.
import server/saved_state
import server/store
import ./colors { Hue }
import ./consistency
import ./ids { CellId, EditId, FragmentId, Target }
import ./reasons
import ./refusal { Refusal }
import ./region { Bond, crosses, Region }
import ./scores { Score, Total }
import ./separation { Groups, Placement, Separation }
import ./volume { Pair, Volume }

part state/cutting, state/history, state/links, state/loading, state/making_cells
part state/separations, state/tracing, state/undoing, state/validity

// Only a joined link holds a cell together. The others record that two fragments touch.
pub data Link { score: Score, is_joined: Bool }
pub data LinkIndexes { ends: store.Index<FragmentId> }

pub LinkIndexes is store.Indexes<Pair, Link> {
  fn add_keys(edit self, ends: Pair, _link: Link) {
    @ends.add(ends.0)
    @ends.add(ends.1)
  }
}

pub data Fragment { cell: CellId }
pub data FragmentIndexes { cell: store.Index<CellId> }

pub FragmentIndexes is store.Indexes<FragmentId, Fragment> {
  fn add_keys(edit self, _id: FragmentId, fragment: Fragment) { @cell.add(fragment.cell) }
}

// A cell never changes, except that an edit may end it. It's then outdated.
pub data Cell { hue: Hue, size: Size, made_by: EditId?, ended_by: EditId? = none }
pub data CellIndexes { current: store.Index<CellId> }

pub CellIndexes is store.Indexes<CellId, Cell> {
  fn add_keys(edit self, id: CellId, cell: Cell) {
    if cell.ended_by is none { @current.add(id) }
  }
}

// A cell's fragments, as a difference from an earlier cell's. Most edits move a few fragments into
// or out of a large cell, so this keeps the history small. Once the differences have piled up, the
// next cell is listed in full.
pub data Makeup { base: CellId? = none, gained: List<FragmentId> = [], lost: List<FragmentId> = [] }

pub data Edit {
  researcher: Text,
  action: Action,
  retired: List<CellId>,
  created: List<CellId>,
  earlier_link: EarlierLink? = none,  // Every merge has one, unless it's from before undos.
}

pub fn Edit.is_final(self) -> Bool {
  match @action {
    :merge(_) => @earlier_link is none
    :split(_, _, _, _) => false
    :withdraw(_) | :undo(_) | :score(_, _, _) => true
  }
}

// Returns the score that a merge or a scoring replaced, if it recorded one.
fn Edit.earlier_score(self) -> Score? {
  if @action is :score(_, earlier, _) { return earlier }
  if @earlier_link is some(:apart(earlier)) { earlier } else { none }
}

// A link as a merge found it.
pub type EarlierLink = absent | apart(Score)

pub type Action =
  | merge(link: Pair)
  | split(first: List<Target>, second: List<Target>, severed: List<Pair>, total: Total)
  | withdraw(separation: EditId)
  | undo(undone: EditId)
  | score(link: Pair, earlier: Score, given: Score)

// Returns the links that a merge joined or a split cut, in ascending order.
pub fn Action.links(self) -> List<Pair> {
  match self {
    :merge(link) => [link]
    :split(_, _, severed, _) => severed
    :withdraw(_) | :undo(_) | :score(_, _, _) => []
  }
}

pub data EditIndexes {
  ends: store.Index<FragmentId>,
  undone: store.Index<EditId>,
  scored: store.Index<Pair>,  // A merge gives its link a score too.
}

pub EditIndexes is store.Indexes<EditId, Edit> {
  fn add_keys(edit self, _id: EditId, entry: Edit) {
    claim every fragment: FragmentId {
      @ends.has(fragment)
        == ((old @ends).has(fragment) or volume.is_end(fragment, entry.action.links()))
    }

    claim every id: EditId {
      @undone.has(id) == ((old @undone).has(id) or entry.action == :undo(id))
    }

    claim every ends: Pair {
      @scored.has(ends)
        == ((old @scored).has(ends)
          or (entry.action is :merge(link) | :score(link, _, _) and link == ends))
    }

    touched = volume.ends_of(entry.action.links())
    for done, end in touched {
      invariant every fragment: FragmentId {
        @ends.has(fragment) == ((old @ends).has(fragment) or touched[..done].has(fragment))
      }

      @ends.add(end)
    }

    if entry.action is :undo(undone) { @undone.add(undone) }
    if entry.action is :merge(link) | :score(link, _, _) { @scored.add(link) }
  }
}

pub data SeparationIndexes { marked: store.Index<FragmentId>, marks_by: store.Index<Text> }

pub SeparationIndexes is store.Indexes<EditId, Separation> {
  fn add_keys(edit self, _id: EditId, separation: Separation) {
    claim every fragment: FragmentId {
      @marked.has(fragment)
        == ((old @marked).has(fragment)
          or separation.groups.first.has(fragment)
          or separation.groups.second.has(fragment))
    }

    for fragment in separation.groups.first { @marked.add(fragment) }
    for fragment in separation.groups.second { @marked.add(fragment) }
    @marks_by.add_amount(separation.researcher, separation.groups.size())
  }
}

pub type State {
  pub readonly volume_digest: Text? = none,  // Tells the volume's file from any other.
  pub readonly links: store.Table<Pair, Link, store.InMemory, LinkIndexes> = store.Table(),
  pub readonly fragments: store.Table<FragmentId, Fragment, store.InMemory, FragmentIndexes> =
    store.Table(),
  pub readonly cells: store.Table<CellId, Cell, store.InMemory, CellIndexes> = store.Table(),
  pub readonly makeups: store.Table<CellId, Makeup> = store.Table(),
  pub readonly edits: store.Table<EditId, Edit, store.InMemory, EditIndexes> = store.Table(),
  pub readonly separations: store.Table<EditId, Separation, store.InMemory, SeparationIndexes> =
    store.Table(),
}

pub State is store.Tables

pub fn State.new() -> State { State {} }

pub const database = saved_state.Database<State>.new()

pub State is saved_state.Stored {
  fn rules(before: State, after: State, edit tx: saved_state.Tx) {
    // The claim starts from this.
    proved require tx.skips_proof or after.is_draft_of(before)

    claim if tx.broken_rule is none and after.is_draft_of(before) and before.is_valid() {
      after.may_follow(before)
    }

    consistency.check(before, after, edit tx)
  }
}
