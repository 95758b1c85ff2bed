// These tests break each rule in consistency.stet on purpose, which the commands never do.
import ./helpers { broken_rule, sample_after }

// Starts from c2 (8, 9), c3 (10), c4 (1 to 4) and c5 (5 to 7), with 1 separated from 7 by ann.
fn rule_broken_by(make_edit: fn(edit State)) -> Text {
  before = sample_after(["SPLIT 1 7"])
  var after = copy before
  make_edit(edit after)
  broken_rule(before, after) else "none"
}

fn ends(a: Int, b: Int) -> Pair { (FragmentId(a), FragmentId(b)) }

test "a fragment can't be removed" {
  expect rule_broken_by(state => state.fragments.remove(FragmentId(10))).contains("always belongs")
}

test "a cell can't be in two pieces, or be joined to another" {
  for rule in [
    rule_broken_by(state => _ = state.sever(ends(8, 9))),
    rule_broken_by(state => state.join(ends(9, 10))),
    rule_broken_by(state => _ = state.merge_cells(CellId(2), CellId(3))),
    rule_broken_by(state => state.retire(CellId(3))),
  ] {
    expect rule.contains("one connected piece")
  }

  expect rule_broken_by(state => _ = state.sever(ends(2, 4))) == "none"
}

test "a cell's color and history can't change" {
  for rule in [
    rule_broken_by(state => state.cells.put(CellId(2), Cell { ..state.cell(CellId(2)), hue: 0 })),
    rule_broken_by(state => state.makeups.put(CellId(1), Makeup {})),
    rule_broken_by(state => state.edits.remove(EditId(1))),
    rule_broken_by(state => {
      state.fragments.put(FragmentId(10), Fragment { cell: CellId(2) })
      state.fragments.put(FragmentId(8), Fragment { cell: CellId(3) })
      _ = state.sever(ends(8, 9))
      state.join(ends(9, 10))
    }),
  ] {
    expect rule.contains("means the same cell")
  }
}

fn fragments(numbers: [Int]) -> List<FragmentId> { numbers.map(number => FragmentId(number)) }

// Merges c2 and c3 into c6, and returns the edit that should be recorded.
fn merge_speck(edit state: State) -> Edit {
  state.join(ends(9, 10))
  merged = state.merge_cells(CellId(2), CellId(3))
  Edit {
    researcher: "bo",
    action: :merge(ends(9, 10)),
    retired: [CellId(2), CellId(3)],
    created: [merged],
  }
}

fn rule_broken_by_makeup(makeup: Makeup?) -> Text {
  rule_broken_by(state => {
    state.record(merge_speck(edit state))
    state.makeups.remove(CellId(6))
    if makeup is some(row) { state.makeups.put(CellId(6), row) }
  })
}

test "a new cell's makeup has to describe just its fragments" {
  wrong: List<Makeup?> = [
    none,
    Makeup { base: CellId(2) },
    Makeup { base: CellId(3), gained: fragments([10]) },
    Makeup { base: CellId(2), gained: fragments([7]) },
    Makeup { base: CellId(2), gained: fragments([7, 10]) },
    Makeup { base: CellId(2), gained: fragments([10]), lost: fragments([8]) },
    Makeup { gained: fragments([10]) },
  ]

  for makeup in wrong { expect rule_broken_by_makeup(makeup).contains("makeup") }
  for makeup in [
    Makeup { base: CellId(2), gained: fragments([10]) },
    Makeup { base: CellId(5), gained: fragments([8, 9, 10]), lost: fragments([5, 6, 7]) },
    Makeup { gained: fragments([10, 9, 8]) },
  ] {
    expect rule_broken_by_makeup(makeup) == "none"
  }
}

test "a makeup can't be based on an outdated cell, on its own or on a missing one" {
  makeup = Makeup { base: CellId(each(1, 6, 0)), gained: fragments([8, 9, 10]) }
  expect rule_broken_by_makeup(makeup).contains("makeup")
}

test "a separation can't be undone by a merge, or be made without a cut" {
  merging = rule_broken_by(state => {
    state.join(ends(4, 5))
    _ = state.merge_cells(CellId(4), CellId(5))
  })

  expect merging.contains("both sides")

  groups = Groups { first: Set.of([FragmentId(8)]), second: Set.of([FragmentId(9)]) }
  not_cutting = rule_broken_by(state => state.separations.put(EditId(2), Separation {
    researcher: "bo",
    groups,
  }))

  expect not_cutting.contains("both sides")
}

test "a separation can't be removed in somebody else's name" {
  (researcher, expected) = each(("ann", "none"), ("bo", "only its researcher"))
  rule = rule_broken_by(state => {
    state.remove_separation(EditId(1))
    state.record(Edit { researcher, action: :withdraw(EditId(1)), retired: [], created: [] })
  })

  expect rule.contains(expected)
}
