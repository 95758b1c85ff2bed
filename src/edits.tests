import ./helpers { sample_after, send, state_from }

test "a merged cell has a new identity, and the color of its larger part" {
  var state = sample_after([])
  expect send(edit state, each("MERGE 1 8", "MERGE 8 1")) == "OK 1 ann merge c1,c2 c4:#3cf06f:9 1-8"
  expect send(edit state, "CELLS") == "OK c3:#f0d53c:1,c4:#3cf06f:9"
  expect send(edit state, "FRAGMENTS c4") == "OK 1,2,3,4,5,6,7,8,9"
}

test "a merge joins just the link that it names, at the highest score" {
  var state = sample_after(["MERGE 1 8"])
  expect send(edit state, "LINKS 8") == "OK 1:1:joined,2:0.2:apart,9:0.9:joined"
}

test "fragments that don't touch can be merged" {
  var state = sample_after(["MERGE 10 9"])
  expect send(edit state, "LINKS 10") == "OK 9:1:joined"
}

test "a merge needs fragments of two cells" {
  var state = sample_after([])
  expect send(edit state, "MERGE 1 7") == "ERR same c1"
  expect send(edit state, "MERGE 10 10") == "ERR same c3"
  expect send(edit state, "MERGE 1 11") == "ERR missing 11"
  expect send(edit state, "MERGE 1") == "ERR syntax"
}

test "an outdated cell still means the same fragments" {
  var state = sample_after(["MERGE 10 9", "MERGE 1 8"])
  expect send(edit state, "FRAGMENTS c1") == "OK 1,2,3,4,5,6,7"
  expect send(edit state, "FRAGMENTS c2") == "OK 8,9"
  expect send(edit state, "FRAGMENTS c4") == "OK 8,9,10"
}

test "a split cuts the weakest link, wherever the marks are" {
  var state = sample_after([])
  expect send(edit state, "SPLIT 1 7") == "OK 1 ann split c1 c4:#3cf06f:4,c5:#f03ca5:3 4-5 0.6 1 7"
  expect send(edit state, "FRAGMENTS c4") == "OK 1,2,3,4"
  expect send(edit state, "FRAGMENTS c5") == "OK 5,6,7"
  expect send(edit state, "LINKS 5") == "OK 4:0.6:apart,6:0.9:joined"
}

test "a split cuts every path between the groups" {
  var state = sample_after([])
  expect send(edit state, "SPLIT 2 4").ends_with(" 2-4,3-4 1.55 2 4")
}

test "a group that the cut divides becomes several cells" {
  var state = sample_after([])
  expect send(edit state, "SPLIT 1,7 5")
    == "OK 1 ann split c1 c4:#3cf06f:4,c5:#f03ca5:2,c6:#ba3cf0:1 4-5,6-7 1.4 1,7 5"
}

test "a cell with just one group's marks keeps its identity" {
  var state = sample_after([])
  expect send(edit state, "SPLIT 1,8 9,10").starts_with("OK 1 ann split c2 c4:")
  expect send(edit state, "SPLIT 1 10") == "OK 2 ann split - - - 0 1 10"
  expect send(edit state, "FIND 1") == "OK c1:#3cf06f:7"
}

test "one split can cut several cells" {
  var state = sample_after([])
  reply = send(edit state, "SPLIT 9,1 8,7")
  expect reply.starts_with("OK 1 ann split c1,c2 ") and reply.ends_with(" 4-5,8-9 1.5 9,1 8,7")
}

test "a researcher's link is cut only if nothing is weaker" {
  var state = sample_after(["MERGE 1 8", "MERGE 1 10"])
  expect send(edit state, "SPLIT 1 9").ends_with(" 8-9 0.9 1 9")
  expect send(edit state, "SPLIT 1 10").ends_with(" 1-10 1 1 10")
}

test "the smallest difference in scores decides a cut" {
  var state = state_from("link 1 2 0.700001\nlink 2 3 0.7\nlink 3 4 0.700001")
  expect send(edit state, "SPLIT 1 4").ends_with(" 2-3 0.7 1 4")
}

test "a split needs two groups of fragments, with none in both" {
  var state = sample_after([])
  expect send(edit state, "SPLIT 1,2 3,2") == "ERR overlap 2"
  expect send(edit state, "SPLIT 1 2,11") == "ERR missing 11"
  expect send(edit state, each("SPLIT 1", "SPLIT 1, 2", "SPLIT 1 -", "SPLIT 1 2 3")) == "ERR syntax"
}

test "a cell's fragments are remembered through splits and merges" {
  var state = sample_after(["SPLIT 1 7", "MERGE 1 8", "SPLIT 1 2", "MERGE 4 10"])
  expect send(edit state, "FRAGMENTS c4") == "OK 1,2,3,4"
  expect send(edit state, "FRAGMENTS c6") == "OK 1,2,3,4,8,9"
  expect send(edit state, "FRAGMENTS c8") == "OK 2,3,4"
}

test "a merge is refused until the separation that it would break is withdrawn" {
  var state = sample_after(["SPLIT 1 7"])
  expect send(edit state, "MERGE 4 5", "bo") == "ERR separated 1:ann"
  expect send(edit state, "MERGE 7 1", "ann") == "ERR separated 1:ann"
  expect send(edit state, "WITHDRAW 1", "bo") == "ERR forbidden ann"
  expect send(edit state, "WITHDRAW 1", "ann") == "OK 2 ann withdraw - - 1"
  expect send(edit state, "WITHDRAW 1", "ann") == "ERR missing 1"
  expect send(edit state, "LINKS 5") == "OK 4:0.6:apart,6:0.9:joined"
  expect send(edit state, "MERGE 4 5", "bo").starts_with("OK 3 bo merge c4,c5 ")
}

test "a separation can't be broken by way of a third cell" {
  var state = sample_after(["SPLIT 1 7", "MERGE 1 8", "MERGE 10 5"])
  expect send(edit state, "MERGE 9 10") == "ERR separated 1:ann"
}

test "a separation holds apart its marks, and not the rest of the cells that it made" {
  var state = sample_after(["SPLIT 1 7", "SPLIT 1 4"])
  expect send(edit state, "MERGE 4 5").starts_with("OK ")
}

test "fragments of the same group may be merged" {
  var state = sample_after(["SPLIT 1,8 10"])
  expect send(edit state, "MERGE 1 8").starts_with("OK ")
}

test "every separation that's in the way has to be withdrawn" {
  var state = sample_after(["SPLIT 1 7"])
  expect send(edit state, "SPLIT 1 7", "bo") == "OK 2 bo split - - - 0 1 7"
  expect send(edit state, "MERGE 4 5") == "ERR separated 1:ann,2:bo"
  expect send(edit state, "WITHDRAW 1").starts_with("OK ")
  expect send(edit state, "MERGE 4 5") == "ERR separated 2:bo"
}

test "a split that's sent twice makes one separation" {
  var state = sample_after(["SPLIT 1,2 7"])
  expect send(edit state, each("SPLIT 1,2 7", "SPLIT 7 2,1,1")) == "ERR exists 1"
}

test "two cells are merged where they touch most strongly" {
  var state = sample_after([])
  expect send(edit state, each("MERGE c1 c2", "MERGE c2 c1", "MERGE 8 c1")).ends_with(" 1-8")
}

test "a fragment is merged with a cell where that fragment touches it" {
  var state = sample_after([])
  expect send(edit state, "MERGE c1 c3") == "ERR apart"
  expect send(edit state, "MERGE 3 c2") == "ERR apart"
  expect send(edit state, "MERGE 9 c1").ends_with(" 7-9")
}

test "a merge that names an outdated cell applies to the cell that took it in" {
  var state = sample_after(["MERGE 9 10"])
  expect send(edit state, "MERGE c2 c3") == "ERR same c4"
  expect send(edit state, "MERGE c1 c2") == "OK 2 ann merge c1,c4 c5:#3cf06f:10 1-8"
}

test "a merge that names a cell that has been split is refused with its pieces" {
  var state = sample_after(["SPLIT 1 7"])
  expect send(edit state, each("MERGE c1 c2", "MERGE 8 c1")) == "ERR ambiguous c1 c4,c5"
  expect send(edit state, "MERGE c1 c9") == "ERR missing c9"
}

test "a cell is traced only to the pieces that have its fragments" {
  var state = sample_after(["MERGE 9 10", "SPLIT 9 10"])
  expect send(edit state, "FIND c4") == "OK c5:#a23cf0:2,c6:#72f03c:1"
  expect send(edit state, "FIND c2") == "OK c5:#a23cf0:2"
  expect send(edit state, "MERGE c2 c1").starts_with("OK 3 ann merge c1,c5 ")
}

test "a split between two outdated cells takes back their merge" {
  var state = sample_after(["MERGE c1 c2"])
  expect send(edit state, "SPLIT c4 c2") == "ERR overlap 8"
  expect send(edit state, "SPLIT c1 c2")
    == "OK 2 ann split c4 c5:#3cf06f:7,c6:#ba3cf0:2 1-8 1 c1 c2"
  expect send(edit state, "MERGE 7 9") == "ERR separated 2:ann"
}

test "a group can name 100 cells" {
  var state = sample_after([])
  expect send(edit state, "SPLIT {"c1,".repeat(100)}c1 10") == "ERR too-many"
  expect send(edit state, "SPLIT {"c1,".repeat(99)}c1 10").starts_with("OK ")
}

// ## Scoring

test "a split chooses its links by their corrected scores" {
  var state = sample_after([])
  expect send(edit state, each("SCORE 5 4 0.95", "SCORE 4 5 0.95"))
    == "OK 1 ann score - - 4-5 0.6 0.95"
  expect send(edit state, "LINKS 4") == "OK 2:0.7:joined,3:0.85:joined,5:0.95:joined"
  expect send(edit state, "PREVIEW SPLIT 1 7") == "OK c1 1+2+3+4+5+6,7 6-7 0.8"
}

test "a link that's scored above the threshold stays apart, until a merge chooses it" {
  var state = sample_after([])
  expect send(edit state, "SCORE 2 8 0.9") == "OK 1 ann score - - 2-8 0.2 0.9"
  expect send(edit state, "LINKS 8") == "OK 1:0.4:apart,2:0.9:apart,9:0.9:joined"
  expect send(edit state, "FIND 8") == "OK c2:#a23cf0:2"
  expect send(edit state, "MERGE c1 c2") == "OK 2 ann merge c1,c2 c4:#3cf06f:9 2-8"
}

test "a scoring is final, isn't listed, and has no preview" {
  var state = sample_after(["SCORE 4 5 0.95"])
  expect send(edit state, "UNDO 1") == "ERR final"
  expect send(edit state, "EDITS c1") == "OK -"
  expect send(edit state, "PREVIEW SCORE 4 5 0.6") == "ERR syntax"
}

test "a scoring is refused for its syntax, then for a missing fragment, and then for no link" {
  var state = sample_after([])
  for arguments in ["4 5 0", "4 5 1.1", "4 5 0.1234567", "c1 8 0.5", "4 5", "99 5 2"] {
    expect send(edit state, "SCORE {arguments}") == "ERR syntax"
  }

  for fragments in ["99 98", "4 99", "99 99"] {
    expect send(edit state, "SCORE {fragments} 0.5") == "ERR missing 99"
  }

  for fragments in ["1 7", "9 10", "4 4"] {
    expect send(edit state, "SCORE {fragments} 0.5") == "ERR apart"
  }

  expect send(edit state, "EDIT 1") == "ERR missing 1"
}

test "anyone may score a link that a merge created, or that a split cut" {
  var state = sample_after(["MERGE 9 10", "SPLIT 1 7"])
  expect send(edit state, "SCORE 9 10 0.3", "bo") == "OK 3 bo score - - 9-10 1 0.3"
  expect send(edit state, "SCORE 4 5 1", "bo") == "OK 4 bo score - - 4-5 0.6 1"
  expect send(edit state, "MERGE 4 5", "bo") == "ERR separated 2:ann"
  expect send(edit state, "EDIT 2").ends_with(" 4-5 0.6 1 7")
}

test "a link that the software scored 0 can be corrected" {
  var state = state_from("link 1 2 0")
  expect send(edit state, "SCORE 1 2 1") == "OK 1 ann score - - 1-2 0 1"
}
