// Finds a fragment's cell and a cell's fragments, through its history if it's outdated.
part of state

// The id has to come from the State itself, and not from a request.
pub fn State.cell(self, id: CellId) -> Cell { @cells.get(id) else panic("a cell is never removed") }

pub fn State.cell_of(self, fragment: FragmentId) -> CellId fails Refusal {
  @fragments.get(fragment)?.cell else fail Refusal.missing(:fragment(fragment))
}

// Returns the cells that these fragments are in now, in ascending order.
pub fn State.cells_of(self, fragments: [FragmentId]) -> List<CellId> fails Refusal {
  claim succeeds == every fragment in fragments { @home(fragment) is not none }
  claim if succeeds {
    every id: CellId {
      result.has(id) == any fragment in fragments { @home(fragment) == id }
    }
  }

  Set.of(fragments.map(fragment => @cell_of(fragment))).keys().sorted()
}

pub fn State.current_cells(self) -> List<CellId> { @cells.all_by(it => it.current).keys() }

// Returns the fragments that a target stands for, in ascending order.
pub fn State.fragments_of(self, target: Target) -> List<FragmentId> fails Refusal {
  claim succeeds == @has_target(target)
  claim if succeeds and @has_true_history() {
    every fragment: FragmentId { result.has(fragment) == @stands_for(target, fragment) }
  }

  match target {
    :fragment(id) => if @fragments.has(id) { [id] } else { fail Refusal.missing(target) }
    :cell(id) => {
      cell = @cells.get(id) else fail Refusal.missing(target)
      if cell.ended_by is none { @members(id) } else { @recall_members(id) }
    }
  }
}

// Returns the cells that a target's fragments are in now. That's exact, where following the edits
// from cell to cell would also lead to pieces that have none of them.
pub fn State.trace(self, target: Target) -> List<CellId> fails Refusal {
  claim if @has_target(target) and @has_true_history() {
    succeeds == every fragment: FragmentId {
      if @stands_for(target, fragment) { @home(fragment) is not none }
    }
  }

  claim if succeeds and @has_true_history() {
    every id: CellId {
      result.has(id)
        == any fragment: FragmentId { @stands_for(target, fragment) and @home(fragment) == id }
    }
  }

  @cells_of(@fragments_of(target))
}

// Returns the fragments that are in a cell now, in ascending order.
pub fn State.members(self, id: CellId) -> List<FragmentId> {
  claim every fragment: FragmentId { result.has(fragment) == (@home(fragment) == id) }
  claim result.all_distinct(fragment => fragment)

  @fragments.all_with_key(it => it.cell, id).keys()
}

// Goes back through a cell's history, in which a fragment's latest move says where it was.
fn State.recall_members(self, id: CellId) -> List<FragmentId> {
  claim if @has_makeups() and @knows(id) {
    every fragment: FragmentId { result.has(fragment) == @means(id, fragment) }
  }

  var is_member = Map<FragmentId, Bool>(), next: CellId? = id
  while next is some(cell) {
    invariant if @has_makeups() and @knows(id) and next is some(base) { @knows(base) }
    invariant if @has_makeups() and @knows(id) {
      every fragment: FragmentId {
        @means(id, fragment)
          == (is_member.get(fragment) else (next is some(base) and @means(base, fragment)))
      }
    }

    makeup = @makeups.get(cell) else panic("every cell has a makeup")
    note_moves(edit is_member, makeup.gained, true)
    note_moves(edit is_member, makeup.lost, false)
    next = makeup.base
  }

  is_member.filter((_, is_in) => is_in).keys().sorted()
}

fn note_moves(edit is_member: Map<FragmentId, Bool>, moved: [FragmentId], is_in: Bool) {
  claim every id: FragmentId {
    is_member.get(id)
      == if moved.has(id) and not (old is_member).has(id) {
        some(is_in)
      } else {
        (old is_member).get(id)
      }
  }

  for fragment in moved { _ = is_member.get_or_insert(fragment, is_in) }
}
