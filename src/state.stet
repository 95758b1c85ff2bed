// The stored tables, and the steps that edits are made of.
import server/saved_state
import server/store
import ./colors { Hue }
import ./consistency
import ./ids { CellId, EditId, FragmentId, Target }
import ./reasons
import ./refusal { Refusal }
import ./region { Bond, crosses, Region }
import ./scores { Score, Total }
import ./separation { Groups, Placement, Separation }
import ./volume { Pair, Volume }

part cutting, undoing, validity

// A merge reads every separation near it, so one researcher's mustn't grow without limit.
const max_marks_per_researcher = 1_000_000

// Other edits wait while an outdated cell is recalled, so that reads at most this many rows and
// moves for each of its fragments.
const max_reads_per_fragment = 4

// Only a joined link holds a cell together. The others record that two fragments touch.
pub data Link { score: Score, is_joined: Bool }
pub data LinkIndexes { ends: store.Index<FragmentId> }

pub LinkIndexes is store.Indexes<Pair, Link> {
  fn add_keys(edit self, ends: Pair, _link: Link) {
    @ends.add(ends.0)
    @ends.add(ends.1)
  }
}

pub data Fragment { cell: CellId }
pub data FragmentIndexes { cell: store.Index<CellId> }

pub FragmentIndexes is store.Indexes<FragmentId, Fragment> {
  fn add_keys(edit self, _id: FragmentId, fragment: Fragment) { @cell.add(fragment.cell) }
}

// A cell never changes, except that an edit may end it. It's then outdated.
pub data Cell { hue: Hue, size: Size, made_by: EditId?, ended_by: EditId? = none }
pub data CellIndexes { current: store.Index<CellId> }

pub CellIndexes is store.Indexes<CellId, Cell> {
  fn add_keys(edit self, id: CellId, cell: Cell) {
    if cell.ended_by is none { @current.add(id) }
  }
}

// A cell's fragments, as a difference from an earlier cell's. Most edits move a few fragments into
// or out of a large cell, so this keeps the history small. Once the differences have piled up, the
// next cell is listed in full.
pub data Makeup { base: CellId? = none, gained: List<FragmentId> = [], lost: List<FragmentId> = [] }

pub data Edit {
  researcher: Text,
  action: Action,
  retired: List<CellId>,
  created: List<CellId>,
  earlier_link: EarlierLink? = none,  // Every merge has one, unless it's from before undos.
}

pub fn Edit.is_final(self) -> Bool {
  match @action {
    :merge(_) => @earlier_link is none
    :split(_, _, _, _) => false
    :withdraw(_) | :undo(_) | :score(_, _, _) => true
  }
}

// Returns the score that a merge or a scoring replaced, if it recorded one.
fn Edit.earlier_score(self) -> Score? {
  if @action is :score(_, earlier, _) { return earlier }
  if @earlier_link is some(:apart(earlier)) { earlier } else { none }
}

// A link as a merge found it.
pub type EarlierLink = absent | apart(Score)

pub type Action =
  | merge(link: Pair)
  | split(first: List<Target>, second: List<Target>, severed: List<Pair>, total: Total)
  | withdraw(separation: EditId)
  | undo(undone: EditId)
  | score(link: Pair, earlier: Score, given: Score)

// Returns the links that a merge joined or a split cut, in ascending order.
pub fn Action.links(self) -> List<Pair> {
  match self {
    :merge(link) => [link]
    :split(_, _, severed, _) => severed
    :withdraw(_) | :undo(_) | :score(_, _, _) => []
  }
}

pub data EditIndexes {
  ends: store.Index<FragmentId>,
  undone: store.Index<EditId>,
  scored: store.Index<Pair>,  // A merge gives its link a score too.
}

pub EditIndexes is store.Indexes<EditId, Edit> {
  fn add_keys(edit self, _id: EditId, entry: Edit) {
    claim every fragment: FragmentId {
      @ends.has(fragment)
        == ((old @ends).has(fragment) or volume.is_end(fragment, entry.action.links()))
    }

    claim every id: EditId {
      @undone.has(id) == ((old @undone).has(id) or entry.action == :undo(id))
    }

    claim every ends: Pair {
      @scored.has(ends)
        == ((old @scored).has(ends)
          or (entry.action is :merge(link) | :score(link, _, _) and link == ends))
    }

    touched = volume.ends_of(entry.action.links())
    for done, end in touched {
      invariant every fragment: FragmentId {
        @ends.has(fragment) == ((old @ends).has(fragment) or touched[..done].has(fragment))
      }

      @ends.add(end)
    }

    if entry.action is :undo(undone) { @undone.add(undone) }
    if entry.action is :merge(link) | :score(link, _, _) { @scored.add(link) }
  }
}

pub data SeparationIndexes { marked: store.Index<FragmentId>, marks_by: store.Index<Text> }

pub SeparationIndexes is store.Indexes<EditId, Separation> {
  fn add_keys(edit self, _id: EditId, separation: Separation) {
    claim every fragment: FragmentId {
      @marked.has(fragment)
        == ((old @marked).has(fragment)
          or separation.groups.first.has(fragment)
          or separation.groups.second.has(fragment))
    }

    for fragment in separation.groups.first { @marked.add(fragment) }
    for fragment in separation.groups.second { @marked.add(fragment) }
    @marks_by.add_amount(separation.researcher, separation.groups.size())
  }
}

pub type State {
  pub readonly volume_digest: Text? = none,  // Tells the volume's file from any other.
  pub readonly links: store.Table<Pair, Link, store.InMemory, LinkIndexes> = store.Table(),
  pub readonly fragments: store.Table<FragmentId, Fragment, store.InMemory, FragmentIndexes> =
    store.Table(),
  pub readonly cells: store.Table<CellId, Cell, store.InMemory, CellIndexes> = store.Table(),
  pub readonly makeups: store.Table<CellId, Makeup> = store.Table(),
  pub readonly edits: store.Table<EditId, Edit, store.InMemory, EditIndexes> = store.Table(),
  pub readonly separations: store.Table<EditId, Separation, store.InMemory, SeparationIndexes> =
    store.Table(),
}

pub State is store.Tables

pub fn State.new() -> State { State {} }

pub const database = saved_state.Database<State>.new()

pub State is saved_state.Stored {
  fn rules(before: State, after: State, edit tx: saved_state.Tx) {
    // The claim starts from this.
    proved require tx.skips_proof or after.is_draft_of(before)

    claim if tx.broken_rule is none and after.is_draft_of(before) and before.is_valid() {
      after.may_follow(before)
    }

    consistency.check(before, after, edit tx)
  }
}

pub fn State.load(edit self, volume: Volume, digest: Str) {
  require @volume_digest is none
  claim @is_draft_of(old self)
  claim if (old self).is_blank() { @has_whole_cells() and @has_all(volume.fragments) }

  @volume_digest = digest
  whole = Region { fragments: volume.fragments.keys().sorted(), bonds: @add_links(volume) }
  pieces = whole.pieces()
  spec linked = self
  spec var created = List<CellId>()
  for done, piece in pieces {
    invariant if (old self).is_blank() { @has_made(linked, pieces[..done], created, none) }

    cell = Cell { hue: colors.for_cell(@next_cell()), size: piece.size, made_by: none }
    spec was = self
    id = @add_cell(cell, piece, Makeup { gained: piece })
    prove if (old self).is_blank() {
      @has_made(linked, pieces[..done + 1], created + [id], none)
    } by {
      reasons.one_more_cell(linked, was, self, pieces, created, id, none)
    }

    spec created = created + [id]
  }

  prove if (old self).is_blank() { @has_whole_cells() } by {
    reasons.loading_makes_cells_whole(linked, self, whole, pieces, created)
  }
}

// Saves the volume's links, and returns those that start out joined.
fn State.add_links(edit self, volume: Volume) -> List<Bond> {
  claim @is_draft_of(old self) and @keeps_all_but_links(old self)
  claim every ends: Pair {
    @is_joined(ends) == ((old self).is_joined(ends) or region.has_bond(result, ends))
  }

  var bonds = List<Bond>()
  for ends, score in volume.links {
    is_joined = score >= volume.threshold
    @links.insert(ends, Link { score, is_joined })
    if is_joined { bonds.push(Bond { ends, score }) }
  }

  bonds
}

// ## Cells

// The id has to come from the State itself, and not from a request.
pub fn State.cell(self, id: CellId) -> Cell { @cells.get(id) else panic("a cell is never removed") }

pub fn State.cell_of(self, fragment: FragmentId) -> CellId fails Refusal {
  @fragments.get(fragment)?.cell else fail Refusal.missing(:fragment(fragment))
}

// Returns the cells that these fragments are in now, in ascending order.
pub fn State.cells_of(self, fragments: [FragmentId]) -> List<CellId> fails Refusal {
  claim succeeds == every fragment in fragments { @home(fragment) is not none }
  claim if succeeds {
    every id: CellId {
      result.has(id) == any fragment in fragments { @home(fragment) == id }
    }
  }

  Set.of(fragments.map(fragment => @cell_of(fragment))).keys().sorted()
}

pub fn State.current_cells(self) -> List<CellId> { @cells.all_by(it => it.current).keys() }

// Returns the fragments that a target stands for, in ascending order.
pub fn State.fragments_of(self, target: Target) -> List<FragmentId> fails Refusal {
  claim succeeds == @has_target(target)
  claim if succeeds and @has_true_history() {
    every fragment: FragmentId { result.has(fragment) == @stands_for(target, fragment) }
  }

  match target {
    :fragment(id) => if @fragments.has(id) { [id] } else { fail Refusal.missing(target) }
    :cell(id) => {
      cell = @cells.get(id) else fail Refusal.missing(target)
      if cell.ended_by is none { @members(id) } else { @recall_members(id) }
    }
  }
}

// Returns the cells that a target's fragments are in now. That's exact, where following the edits
// from cell to cell would also lead to pieces that have none of them.
pub fn State.trace(self, target: Target) -> List<CellId> fails Refusal {
  claim if @has_target(target) and @has_true_history() {
    succeeds == every fragment: FragmentId {
      if @stands_for(target, fragment) { @home(fragment) is not none }
    }
  }

  claim if succeeds and @has_true_history() {
    every id: CellId {
      result.has(id)
        == any fragment: FragmentId { @stands_for(target, fragment) and @home(fragment) == id }
    }
  }

  @cells_of(@fragments_of(target))
}

// Returns the fragments that are in a cell now, in ascending order.
pub fn State.members(self, id: CellId) -> List<FragmentId> {
  claim every fragment: FragmentId { result.has(fragment) == (@home(fragment) == id) }
  claim result.all_distinct(fragment => fragment)

  @fragments.all_with_key(it => it.cell, id).keys()
}

// Goes back through a cell's history, in which a fragment's latest move says where it was.
fn State.recall_members(self, id: CellId) -> List<FragmentId> {
  claim if @has_makeups() and @knows(id) {
    every fragment: FragmentId { result.has(fragment) == @means(id, fragment) }
  }

  var is_member = Map<FragmentId, Bool>(), next: CellId? = id
  while next is some(cell) {
    invariant if @has_makeups() and @knows(id) and next is some(base) { @knows(base) }
    invariant if @has_makeups() and @knows(id) {
      every fragment: FragmentId {
        @means(id, fragment)
          == (is_member.get(fragment) else (next is some(base) and @means(base, fragment)))
      }
    }

    makeup = @makeups.get(cell) else panic("every cell has a makeup")
    note_moves(edit is_member, makeup.gained, true)
    note_moves(edit is_member, makeup.lost, false)
    next = makeup.base
  }

  is_member.filter((_, is_in) => is_in).keys().sorted()
}

fn note_moves(edit is_member: Map<FragmentId, Bool>, moved: [FragmentId], is_in: Bool) {
  claim every id: FragmentId {
    is_member.get(id)
      == if moved.has(id) and not (old is_member).has(id) {
        some(is_in)
      } else {
        (old is_member).get(id)
      }
  }

  for fragment in moved { _ = is_member.get_or_insert(fragment, is_in) }
}

// Replaces two cells with one.
pub fn State.merge_cells(edit self, a: CellId, b: CellId) -> CellId {
  claim @is_draft_of(old self)
  claim not (old self).knows(result) and @has_merged(old self, a, b, result)

  (larger, smaller) = @larger_first(a, b)
  gained = @members(smaller)
  fragments = @members(larger) + gained
  cell = Cell { hue: @cell(larger).hue, size: fragments.size, made_by: @next_edit() }
  for id in [a, b] { @retire(id) }
  @add_cell(cell, fragments, Makeup { base: larger, gained })
}

// Returns the largest of these cells, or in a tie the oldest. Cells that come together keep its
// color.
fn State.largest_of(self, cells: [CellId]) -> CellId {
  cells.min_by(id => (-@cell(id).size, id)) else panic("there's at least one cell")
}

pub fn State.larger_first(self, a: CellId, b: CellId) -> (CellId, CellId) {
  if @largest_of([a, b]) == a { (a, b) } else { (b, a) }
}

// Replaces a cell with its pieces. The largest keeps its color, or else the first of the largest.
pub fn State.split_cell(edit self, id: CellId, pieces: [List<FragmentId>]) -> List<CellId> {
  claim @is_draft_of(old self) and @only_new_cells_gain(old self)
  claim if (old self).knows_every_home() and region.are_disjoint(pieces) {
    @has_made(old self, pieces, result, id)
  }

  largest = pieces.find_min_by(piece => -piece.size) else panic("a cell has a fragment")
  kept = @cell(id).hue
  @retire(id)

  var created = List<CellId>()
  for index, piece in pieces {
    (hue, makeup) = if index == largest {
      (kept, Makeup { base: id, lost: (pieces[..index] + pieces[index + 1..]).flat_map(it => it) })
    } else {
      (colors.for_piece(@next_cell(), kept), Makeup { gained: piece })
    }

    spec was = self
    made = @add_cell(Cell { hue, size: piece.size, made_by: @next_edit() }, piece, makeup)
    prove if (old self).knows_every_home() and region.are_disjoint(pieces) {
      @has_made(old self, pieces[..index + 1], created + [made], id)
    } by {
      reasons.one_more_cell(old self, was, self, pieces, created, made, id)
    }

    created.push(made)
  }

  created
}

fn State.next_cell(self) -> CellId { CellId(@cells.size() + 1) }

fn State.add_cell(edit self, cell: Cell, fragments: [FragmentId], take makeup: Makeup) -> CellId {
  claim @is_draft_of(old self)
  claim @cells.row(result) == cell and @has_added(old self, result, fragments)

  id = @next_cell()
  @cells.insert(id, cell)
  is_brief = @is_read_within(makeup, max_reads_per_fragment * fragments.size)
  @makeups.insert(id, if is_brief { makeup } else { Makeup { gained: fragments } })
  for fragment in fragments { @fragments.put(fragment, Fragment { cell: id }) }
  id
}

// Whether a makeup and those that it's based on have no more than this many rows and moves.
fn State.is_read_within(self, makeup: Makeup, max_reads: Int) -> Bool {
  var reads = makeup.reads(), next = makeup.base
  while reads <= max_reads and next is some(base) {
    earlier = @makeups.get(base) else panic("every cell has a makeup")
    reads += earlier.reads()
    next = earlier.base
  }

  reads <= max_reads
}

fn Makeup.reads(self) -> Int { 1 + @gained.size + @lost.size }

fn State.retire(edit self, id: CellId) {
  @cells.put(id, Cell { ..@cell(id), ended_by: @next_edit() })
}

// ## Edits

// The number of the edit that's being made, until it's recorded.
pub fn State.next_edit(self) -> EditId { EditId(@edits.size() + 1) }

pub fn State.record(edit self, take entry: Edit) { @edits.insert(@next_edit(), entry) }

pub fn State.past_edit(self, id: EditId) -> Edit fails Refusal {
  @edits.get(id) else fail Refusal.missing_edit(id)
}

// Reads an edit without copying it, since it may list hundreds of thousands of links. The id has to
// come from the State itself.
pub fn State.read_edit<R: Owned>(self, id: EditId, f: fn(Edit) -> R) -> R {
  @edits.read(id, f) else panic("an edit is never removed")
}

// Whether this researcher made any edit after the first `count`.
pub fn State.has_edit_after(self, count: Size, researcher: Str) -> Bool {
  for number in count + 1..=@edits.size() {
    if @read_edit(EditId(number), entry => entry.researcher == researcher) { return true }
  }

  false
}

// Returns the undo that has taken this edit back.
pub fn State.undo_of(self, id: EditId) -> EditId? {
  claim (result is not none) == @is_undone(id)

  @edits.all_with_key(it => it.undone, id).keys().first()
}

// Returns the merges and splits, not yet undone, that joined or cut a link of any of these
// fragments, oldest first.
pub fn State.edits_touching(self, fragments: [FragmentId]) -> List<EditId> {
  claim every id: EditId {
    result.has(id) == (not @is_undone(id) and any fragment in fragments { @touches(id, fragment) })
  }

  var found = Set<EditId>()
  for done, fragment in fragments {
    invariant every id: EditId {
      found.has(id) == any earlier in fragments[..done] { @touches(id, earlier) }
    }

    found.extend(@edits_at(fragment))
  }

  found.keys().filter(id => @undo_of(id) is none).sorted()
}

fn State.edits_at(self, fragment: FragmentId) -> List<EditId> {
  claim every id: EditId { result.has(id) == @touches(id, fragment) }

  @edits.all_with_key(it => it.ends, fragment).keys()
}

// ## Separations

pub fn State.separation(self, id: EditId) -> Separation fails Refusal {
  @separations.get(id) else fail Refusal.missing_edit(id)
}

// Returns the standing separations that mark any of these fragments, oldest first.
pub fn State.separations_marking(self, fragments: [FragmentId]) -> List<EditId> {
  claim every id: EditId {
    result.has(id) == any fragment in fragments { @marks(id, fragment) }
  }

  var found = Set<EditId>()
  for done, fragment in fragments {
    invariant every id: EditId {
      found.has(id) == any earlier in fragments[..done] { @marks(id, earlier) }
    }

    found.extend(@separations_of(fragment))
  }

  found.keys().sorted()
}

fn State.separations_of(self, fragment: FragmentId) -> List<EditId> {
  claim every id: EditId { result.has(id) == @marks(id, fragment) }

  @separations.all_with_key(it => it.marked, fragment).keys()
}

pub fn State.place(self, groups: Groups) -> Placement fails Refusal {
  claim succeeds == (@has_all(groups.first) and @has_all(groups.second))
  claim if succeeds {
    every id: CellId {
      result.first.has(id) == @has_any(id, groups.first)
        and result.second.has(id) == @has_any(id, groups.second)
    }
  }

  Placement {
    first: Set.of(groups.first.map(fragment => @cell_of(fragment))),
    second: Set.of(groups.second.map(fragment => @cell_of(fragment))),
  }
}

pub fn State.add_separation(edit self, take separation: Separation) fails Refusal {
  used = @separations.sum_by(it => it.marks_by, separation.researcher)
  if used + separation.groups.size() > max_marks_per_researcher { fail Refusal.quota }
  @separations.insert(@next_edit(), separation)
}

pub fn State.remove_separation(edit self, id: EditId) { @separations.remove(id) }

// ## Links

// A researcher has seen that these belong together, which outweighs the software's score.
pub fn State.join(edit self, ends: Pair) { @links.put(ends, Link { score: 1, is_joined: true }) }

// Returns what a merge has to record of its link, before it joins it.
pub fn State.earlier_link(self, ends: Pair) -> EarlierLink {
  if @links.get(ends) is some(link) { :apart(link.score) } else { :absent }
}

// The link keeps its score, which is returned.
pub fn State.sever(edit self, ends: Pair) -> Score {
  link = @links.get(ends) else panic("only a joined link is severed")
  @links.put(ends, Link { ..link, is_joined: false })
  link.score
}

// The link stays joined or apart. Returns the score that it had.
pub fn State.replace_score(edit self, ends: Pair, score: Score) -> Score fails Refusal {
  link = @links.get(ends) else fail Refusal.apart
  @links.put(ends, Link { ..link, score })
  link.score
}

// Returns each of a fragment's links, with the fragment at its other end, in ascending order.
pub fn State.links_of(self, fragment: FragmentId) -> List<(FragmentId, Link)> {
  @links.all_with_key(it => it.ends, fragment).map(row => {
    (low, high) = row.key()
    (if low == fragment { high } else { low }, row.value())
  })
}

pub fn State.joined_at(self, fragment: FragmentId) -> List<Pair> {
  claim every ends: Pair {
    result.has(ends) == (@is_joined(ends) and (ends.0 == fragment or ends.1 == fragment))
  }

  rows = @links.all_with_key(it => it.ends, fragment).to_list()
  prove every row in rows {
    @links.row(row.0) == row.1 and (row.0.0 == fragment or row.0.1 == fragment)
  }

  prove every ends: Pair {
    if @is_joined(ends) and (ends.0 == fragment or ends.1 == fragment) {
      rows.map(row => row.0).has(ends)
    }
  }

  rows.filter(row => row.1.is_joined).map(row => row.0)
}
