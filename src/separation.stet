// Two groups of fragments that a researcher says are different cells.
import ./cut { Mark }
import ./ids { CellId, FragmentId }

// It stands from the split that made it, whose number it has, until its researcher withdraws it or
// undoes that split.
pub data Separation { researcher: Text, groups: Groups }

pub data Groups { first: Set<FragmentId>, second: Set<FragmentId> }

pub fn Groups.mark_of(self, fragment: FragmentId) -> Mark {
  if @first.has(fragment) { :first } else if @second.has(fragment) { :second } else { :unmarked }
}

// Whether a side has all of the first group, and none of the second.
pub spec fn Groups.is_divided_by(self, side: Set<FragmentId>) -> Bool {
  every fragment in @first { side.has(fragment) }
    and every fragment in @second { not side.has(fragment) }
}

pub spec fn Groups.are_disjoint(self) -> Bool {
  every fragment in @first { not @second.has(fragment) }
}

pub spec fn Groups.are_both_in(self, piece: [FragmentId]) -> Bool {
  any one in piece { @first.has(one) } and any other in piece { @second.has(other) }
}

pub fn Groups.size(self) -> Size { @first.size + @second.size }

pub fn Groups.is_same_as(self, other: Groups) -> Bool {
  self == other or (@first == other.second and @second == other.first)
}

// The cells that each group's fragments are in.
pub data Placement { first: Set<CellId>, second: Set<CellId> }

// Returns the cells that have fragments of both groups, in ascending order.
pub fn Placement.shared_cells(self) -> List<CellId> {
  claim every id: CellId { result.has(id) == (@first.has(id) and @second.has(id)) }
  claim result.all_distinct(id => id)

  @first.intersection(@second).keys().sorted()
}

pub fn Placement.is_broken_by_merging(self, a: CellId, b: CellId) -> Bool {
  // If the groups are apart, a merge is refused exactly when it would bring any two of their
  // fragments together.
  claim if every cell in @first { not @second.has(cell) } {
    result == any one in @first {
      any other in @second { after_merging(one, a, b) == after_merging(other, a, b) }
    }
  }

  (@first.has(a) and @second.has(b)) or (@first.has(b) and @second.has(a))
}

spec fn after_merging(cell: CellId, a: CellId, b: CellId) -> CellId {
  if cell == b { a } else { cell }
}
