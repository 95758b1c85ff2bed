// Most of these tests break a rule in consistency.stet or audit.stet on purpose, which the commands
// never do.
import random
import ./edits
import ./helpers { broken_rule, sample_after, send, state_from }

// Starts from c2 (8, 9), c3 (10), c4 (1 to 4) and c5 (5 to 7), with 1 separated from 7 by ann.
fn rule_broken_by(make_edit: fn(edit State)) -> Text {
  before = sample_after(["SPLIT 1 7"])
  var after = copy before
  make_edit(edit after)
  broken_rule(before, after) else "none"
}

fn ends(a: Int, b: Int) -> Pair { (FragmentId(a), FragmentId(b)) }

test "a fragment can't be removed" {
  expect rule_broken_by(state => state.fragments.remove(FragmentId(10))).contains("always belongs")
}

test "a folder can't forget or change which volume it has" {
  digests: List<Text?> = [none, "other"]
  for digest in digests {
    expect rule_broken_by(state => state.volume_digest = digest).contains("first volume")
  }
}

test "a cell can't be in two pieces, or be joined to another" {
  for rule in [
    rule_broken_by(state => _ = state.sever(ends(8, 9))),
    rule_broken_by(state => state.join(ends(9, 10))),
    rule_broken_by(state => _ = state.merge_cells(CellId(2), CellId(3))),
    rule_broken_by(state => state.retire(CellId(3))),
  ] {
    expect rule.contains("one connected piece")
  }

  // The cell is still connected without this link, so only the last rule objects.
  expect rule_broken_by(state => _ = state.sever(ends(2, 4))).contains("says what it did")
}

test "a cell's color and history can't change" {
  for rule in [
    rule_broken_by(state => state.cells.put(CellId(2), Cell { ..state.cell(CellId(2)), hue: 0 })),
    rule_broken_by(state => state.makeups.put(CellId(1), Makeup {})),
    rule_broken_by(state => state.edits.remove(EditId(1))),
    rule_broken_by(state => {
      state.fragments.put(FragmentId(10), Fragment { cell: CellId(2) })
      state.fragments.put(FragmentId(8), Fragment { cell: CellId(3) })
      _ = state.sever(ends(8, 9))
      state.join(ends(9, 10))
    }),
  ] {
    expect rule.contains("means the same cell")
  }
}

fn fragments(numbers: [Int]) -> List<FragmentId> { numbers.map(number => FragmentId(number)) }

// Merges c2 and c3 into c6, and returns the edit that should be recorded.
fn merge_speck(edit state: State) -> Edit {
  state.join(ends(9, 10))
  merged = state.merge_cells(CellId(2), CellId(3))
  Edit {
    researcher: "bo",
    action: :merge(ends(9, 10)),
    retired: [CellId(2), CellId(3)],
    created: [merged],
    earlier_link: :absent,
  }
}

fn rule_broken_by_makeup(makeup: Makeup?) -> Text {
  rule_broken_by(state => {
    state.record(merge_speck(edit state))
    state.makeups.remove(CellId(6))
    if makeup is some(row) { state.makeups.put(CellId(6), row) }
  })
}

test "a new cell's makeup has to describe just its fragments" {
  wrong: List<Makeup?> = [
    none,
    Makeup { base: CellId(2) },
    Makeup { base: CellId(3), gained: fragments([10]) },
    Makeup { base: CellId(2), gained: fragments([7]) },
    Makeup { base: CellId(2), gained: fragments([7, 10]) },
    Makeup { base: CellId(2), gained: fragments([10]), lost: fragments([8]) },
    Makeup { gained: fragments([10]) },
  ]

  for makeup in wrong { expect rule_broken_by_makeup(makeup).contains("makeup") }
  for makeup in [
    Makeup { base: CellId(2), gained: fragments([10]) },
    Makeup { base: CellId(5), gained: fragments([8, 9, 10]), lost: fragments([5, 6, 7]) },
    Makeup { gained: fragments([10, 9, 8]) },
  ] {
    expect rule_broken_by_makeup(makeup) == "none"
  }
}

test "a makeup can't be based on an outdated cell, on its own or on a missing one" {
  makeup = Makeup { base: CellId(each(1, 6, 0)), gained: fragments([8, 9, 10]) }
  expect rule_broken_by_makeup(makeup).contains("makeup")
}

test "a separation can't be broken by a merge, or be made without a cut" {
  merging = rule_broken_by(state => {
    state.join(ends(4, 5))
    _ = state.merge_cells(CellId(4), CellId(5))
  })

  expect merging.contains("both sides")

  groups = Groups { first: Set.of([FragmentId(8)]), second: Set.of([FragmentId(9)]) }
  not_cutting = rule_broken_by(state => state.separations.put(EditId(2), Separation {
    researcher: "bo",
    groups,
  }))

  expect not_cutting.contains("both sides")
}

test "a separation can't mark a fragment that doesn't exist" {
  (a, b) = each((8, 11), (11, 8))
  groups = Groups { first: Set.of(fragments([a])), second: Set.of(fragments([b])) }
  separation = Separation { researcher: "bo", groups }
  expect rule_broken_by(state => state.separations.put(EditId(2), separation))
    .contains("both sides")
}

test "a separation can't be removed in somebody else's name" {
  (researcher, expected) = each(("ann", "none"), ("bo", "only its researcher"))
  rule = rule_broken_by(state => {
    state.remove_separation(EditId(1))
    state.record(Edit { researcher, action: :withdraw(EditId(1)), retired: [], created: [] })
  })

  expect rule.contains(expected)
}

// ## An edit's record

fn cells(numbers: [Int]) -> List<CellId> { numbers.map(number => CellId(number)) }

// Splits c2 into c6 and c7, and returns the edit that should be recorded.
fn split_branch(edit state: State) -> Edit {
  groups = Groups { first: Set.of(fragments([8])), second: Set.of(fragments([9])) }
  state.separations.put(EditId(2), Separation { researcher: "bo", groups })
  total = state.sever(ends(8, 9))
  created = state.split_cell(CellId(2), [fragments([8]), fragments([9])])
  Edit {
    researcher: "bo",
    action: :split([], [], [ends(8, 9)], total),
    retired: cells([2]),
    created,
  }
}

// Whether it's the check of the record that refuses an edit, after `spoil` has changed it.
fn is_misrecorded(make_edit: fn(edit State) -> Edit, spoil: fn(edit State, edit Edit)) -> Bool {
  expect rule_broken_by(state => state.record(make_edit(edit state))) == "none"
  rule = rule_broken_by(state => {
    var entry = make_edit(edit state)
    spoil(edit state, edit entry)
    state.record(entry)
  })

  rule.contains("says what it did")
}

test "an edit lists just the cells that it ended and made, once each" {
  wrong: List<(List<Int>, List<Int>)> = [
    ([2], [6]),
    ([2, 4], [6]),
    ([1, 2, 3], [6]),
    ([2, 3, 3], [6]),
    ([2, 3], []),
    ([2, 3], [5]),
    ([2, 3], [6, 7]),
    ([6], [2, 3]),
  ]

  for (retired, created) in wrong {
    expect is_misrecorded(merge_speck, (_, entry) => {
      entry.retired = cells(retired)
      entry.created = cells(created)
    })
  }
}

test "a cell names the edits that really made it and ended it" {
  (made, ended) = (CellId(6), CellId(3))
  expect is_misrecorded(merge_speck, (state, _) => {
    state.cells.put(made, Cell { ..state.cell(made), made_by: EditId(1) })
  })

  expect is_misrecorded(merge_speck, (state, _) => {
    state.cells.put(ended, Cell { ..state.cell(ended), ended_by: EditId(1) })
  })
}

test "an edit lists just the links that it changed, and a split their total" {
  expect is_misrecorded(merge_speck, (_, entry) => entry.action = :merge(ends(8, 10)))
  expect is_misrecorded(merge_speck, (state, _) => _ = state.sever(ends(2, 4)))
  expect is_misrecorded(split_branch, (state, _) => _ = state.sever(ends(2, 4)))
  expect is_misrecorded(split_branch, (_, entry) => entry.action = :split([], [], [], 0))
  expect is_misrecorded(split_branch, (_, entry) => entry.action = :split([], [], [ends(8, 9)], 1))
  expect is_misrecorded(split_branch, (state, _) => {
    state.links.put(ends(8, 9), Link { score: 0, is_joined: false })
  })
}

test "a merge records its link as it found it" {
  expect sample_after(["MERGE 1 8"]).edits.get(EditId(1))?.earlier_link == :apart(0.4)

  wrong: List<EarlierLink?> = [none, :apart(0), :apart(1)]
  for earlier in wrong {
    expect is_misrecorded(merge_speck, (_, entry) => entry.earlier_link = earlier)
  }
}

test "a split leaves its researcher's separation, and a withdrawal removes one" {
  expect is_misrecorded(split_branch, (state, _) => state.remove_separation(EditId(2)))
  expect is_misrecorded(split_branch, (_, entry) => entry.researcher = "ann")

  entry = Edit { researcher: "ann", action: :withdraw(EditId(1)), retired: [], created: [] }
  expect rule_broken_by(state => state.record(entry)).contains("says what it did")
}

// Scores a link that c4 doesn't need to stay connected, and returns the edit that should be
// recorded.
fn score_shortcut(edit state: State) -> Edit {
  state.links.put(ends(2, 4), Link { score: 0.3, is_joined: true })
  Edit { researcher: "bo", action: :score(ends(2, 4), 0.7, 0.3), retired: [], created: [] }
}

test "a scoring records its link, the score that it had and the one that it was given" {
  wrong: List<Action> = [
    :score(ends(2, 3), 0.7, 0.3),
    :score(ends(2, 4), 0.3, 0.3),
    :score(ends(2, 4), 0.7, 0.7),
  ]
  for action in wrong {
    expect is_misrecorded(score_shortcut, (_, entry) => entry.action = action)
  }
}

test "a scoring can't cut its link, change another or make a separation" {
  expect is_misrecorded(score_shortcut, (state, _) => _ = state.sever(ends(2, 4)))
  expect is_misrecorded(score_shortcut, (state, _) => state.join(ends(1, 2)))

  groups = Groups { first: Set.of(fragments([8])), second: Set.of(fragments([10])) }
  expect is_misrecorded(score_shortcut, (state, _) => {
    state.separations.put(EditId(2), Separation { researcher: "bo", groups })
  })
}

test "a change is recorded once, under the next number" {
  expect is_misrecorded(merge_speck, (state, entry) => state.record(entry))
  for rule in [
    rule_broken_by(state => _ = merge_speck(edit state)),
    rule_broken_by(state => state.edits.put(EditId(3), merge_speck(edit state))),
  ] {
    expect rule.contains("says what it did")
  }
}

// ## Undoing

test "a merge from before undos is final, but is listed, and blocks an earlier split" {
  var state = sample_after(["SPLIT 1 7", "WITHDRAW 1", "MERGE 4 5"])
  state.edits.put(EditId(3), Edit { ..state.past_edit(EditId(3)), earlier_link: none })
  expect send(edit state, "UNDO 3") == "ERR final"
  expect send(edit state, "UNDO 3", "bo") == "ERR forbidden ann"
  expect send(edit state, "UNDO 1") == "ERR blocked 3:ann"
  expect send(edit state, "EDITS 4") == "OK 1:ann,3:ann"
}

// Undoes edit 1, which is this request, and lets `spoil` change what the undo left.
fn rule_broken_by_undo(request: Str, spoil: fn(edit State, edit Edit)) -> Text {
  before = sample_after([request, "SPLIT 3 10"])
  var after = copy before
  id = edits.run(edit after, "ann", :undo(EditId(1))) catch _ { panic("it was refused") }
  expect broken_rule(before, after) is none

  var entry = after.edits.get(id) else panic("it wasn't recorded")
  spoil(edit after, edit entry)
  after.edits.put(id, entry)
  broken_rule(before, after) else "none"
}

test "an undo has to put back its edit's links as they were, and change no other" {
  (request, link, score, is_joined) = each(
    ("MERGE 1 8", ends(1, 8), "1", false),
    ("MERGE 9 10", ends(9, 10), "0", false),
    ("SPLIT 1 7", ends(4, 5), "1", true),
    ("SPLIT 2 4", ends(2, 4), "0.7", false),
    ("MERGE 1 8", ends(2, 8), "0.3", false),
    ("SPLIT 1 7", ends(2, 4), "0.7", false),
  )
  wrong = Link { score: scores.parse(score) else panic("a bad score"), is_joined }
  expect rule_broken_by_undo(request, (state, _) => state.links.put(link, wrong))
    .contains("says what it did")
}

test "an undo can't leave a split's links at their corrected scores, even if the total is right" {
  before = sample_after(["SPLIT 1,2 4", "SCORE 2 4 0.85", "SCORE 3 4 0.7"])
  var after = copy before
  _ = edits.run(edit after, "ann", :undo(EditId(1)))
  expect broken_rule(before, after) is none

  _ = after.replace_score(ends(2, 4), 0.85)
  _ = after.replace_score(ends(3, 4), 0.7)
  expect (broken_rule(before, after) else "none").contains("says what it did")
}

test "an undo ends no separation but its own split's, and only for its researcher" {
  for rule in [
    rule_broken_by_undo("MERGE 1 8", (state, _) => state.remove_separation(EditId(2))),
    rule_broken_by_undo("SPLIT 1 7", (state, _) => state.remove_separation(EditId(2))),
    rule_broken_by_undo("SPLIT 1 7", (_, entry) => entry.researcher = "bo"),
  ] {
    expect rule.contains("only its researcher")
  }
}

test "an undo of a split that cut nothing has to end its separation" {
  standing = sample_after(["SPLIT 1 10"]).separation(EditId(1))
  expect rule_broken_by_undo("SPLIT 1 10", (state, _) => state.separations.put(EditId(1), standing))
    .contains("says what it did")
}

// ## Finding edits

test "a researcher's edits are found among those after a given one" {
  var state = sample_after(["MERGE 9 10"])
  expect send(edit state, "MERGE 1 8", "bo").starts_with("OK 2 ")
  expect state.has_edit_after(0, "ann") and not state.has_edit_after(1, "ann")
  expect state.has_edit_after(1, "bo") and not state.has_edit_after(2, "bo")
}

// ## The cost of tracing

// The number of rows and fragments that are read to recall a cell's members.
fn items_read_for(state: State, id: CellId) -> Int {
  makeup = state.makeups.get(id) else panic("no such cell")
  earlier = if makeup.base is some(base) { items_read_for(state, base) } else { 0 }
  earlier + 1 + makeup.gained.size + makeup.lost.size
}

test "a cell that has been merged and split many times is still quick to trace" {
  var state = sample_after([])
  for round in 0..100 {
    for line in ["MERGE 1 8", "SPLIT 1 8", "WITHDRAW {3 * round + 2}"] {
      expect send(edit state, line).starts_with("OK ")
    }
  }

  id = state.cell_of(FragmentId(1))
  expect send(edit state, "MERGE 1 10").starts_with("OK ")
  expect send(edit state, "FRAGMENTS c{id}") == "OK 1,2,3,4,5,6,7"
  expect items_read_for(state, id) <= 28
}

test "whatever its history, a cell is traced in a time that depends only on its size" (seed: u32) {
  set_time_limit(120s)
  var rng = random.new(seed)
  count = 2 + rng.below(40)
  var state =
    state_from(List.filled_by(count - 1, i => "link {rng.below(i + 1)} {i + 1} 0.5\n").join(""))
  for _ in 0..60 {
    command = if rng.below(2) == 0 { "MERGE" } else { "SPLIT" }
    number = state.next_edit()
    _ = send(edit state, "{command} {rng.below(count)} {rng.below(count)}")
    _ = send(edit state, "WITHDRAW {number}")
    if rng.below(3) == 0 { _ = send(edit state, "UNDO {1 + rng.below(Int(number))}") }
  }

  expect state.cells.size() > 1
  for (id, cell) in state.cells.all().to_list() {
    expect items_read_for(state, id) <= 4 * cell.size
  }
}

test "a small change to a large cell is saved as a difference" {
  state = sample_after(["MERGE 1 10"])
  expect state.makeups.get(CellId(4)) == Makeup { base: CellId(1), gained: fragments([10]) }
}
