import ../helpers { sample_after, send, state_from }

test "an undone merge's link is apart at its old score, and its cells have their old colors" {
  var state = sample_after(["MERGE c1 c2"])
  expect send(edit state, "UNDO 1") == "OK 2 ann undo c4 c5:#3cf06f:7,c6:#a23cf0:2 1-8 1"
  expect send(edit state, "LINKS 8") == "OK 1:0.4:apart,2:0.2:apart,9:0.9:joined"
  expect send(edit state, "SEPARATIONS 8") == "OK -"
  expect send(edit state, "EDIT 1") == "OK 1 ann merge c1,c2 c4:#3cf06f:9 1-8"
}

test "an edit is undone once, by its own researcher, and an undo or a withdrawal is final" {
  var state = sample_after(["MERGE c1 c2", "UNDO 1"])
  expect send(edit state, "UNDO 1") == "ERR undone 2"
  expect send(edit state, "UNDO 2") == "ERR final"
  expect send(edit state, "UNDO 3") == "ERR missing 3"
  expect send(edit state, each("UNDO 1", "UNDO 2"), "bo") == "ERR forbidden ann"

  state = sample_after(["SPLIT 1 7", "WITHDRAW 1"])
  expect send(edit state, "UNDO 2") == "ERR final"
}

test "an undone split's links are joined at their own scores, and its separation ends" {
  var state = sample_after([])
  expect send(edit state, "SPLIT 1,2 4").ends_with(" 2-4,3-4 1.55 1,2 4")
  expect send(edit state, "UNDO 1") == "OK 2 ann undo c4,c5 c6:#3cf06f:7 2-4,3-4 1"
  expect send(edit state, "LINKS 4") == "OK 2:0.7:joined,3:0.85:joined,5:0.6:joined"
  expect send(edit state, "SEPARATIONS 1") == "OK -"
  expect send(edit state, "WITHDRAW 1") == "ERR missing 1"
  expect send(edit state, "SPLIT 1,2 4").ends_with(" 2-4,3-4 1.55 1,2 4")
}

test "a merge is undone after more work on its cell, and the link that it created is gone" {
  var state = sample_after(["MERGE 9 10"])
  expect send(edit state, "MERGE c1 c2", "bo").starts_with("OK 2 ")
  expect send(edit state, "EDITS c2") == "OK 1:ann,2:bo"
  expect send(edit state, "UNDO 1") == "OK 3 ann undo c5 c6:#3cf06f:9,c7:#3c3ff0:1 9-10 1"
  expect send(edit state, "FRAGMENTS c7") == "OK 10"
  expect send(edit state, "LINKS 10") == "OK -"
  expect send(edit state, "EDITS c2") == "OK 2:bo"
}

test "a split isn't undone while that would break another separation" {
  var state = sample_after(["SPLIT 1 7"])
  expect send(edit state, "SPLIT 2 6", "bo") == "OK 2 bo split - - - 0 2 6"
  expect send(edit state, "UNDO 1") == "ERR separated 2:bo"
  expect send(edit state, "SEPARATIONS 1") == "OK 1:ann"
  expect send(edit state, "UNDO 2", "bo") == "OK 3 bo undo - - - 2"
  expect send(edit state, "UNDO 1") == "OK 4 ann undo c4,c5 c6:#3cf06f:7 4-5 1"
}

test "a later edit of the same link has to be undone first" {
  var state = sample_after(["MERGE c1 c2"])
  expect send(edit state, "SPLIT c1 c2", "bo").starts_with("OK 2 ")
  expect send(edit state, "UNDO 1") == "ERR blocked 2:bo"
  expect send(edit state, "UNDO 2", "bo").starts_with("OK 3 ")
  expect send(edit state, "UNDO 1") == "OK 4 ann undo c7 c8:#3cf06f:7,c9:#a23cf0:2 1-8 1"
  expect send(edit state, "LINKS 8").starts_with("OK 1:0.4:apart,")
}

test "every later edit of a link blocks an undo, even if the link is apart again" {
  var state = sample_after(["SPLIT 1 7", "WITHDRAW 1", "MERGE 4 5", "SPLIT 4 5"])
  expect send(edit state, "UNDO 1") == "ERR blocked 3:ann,4:ann"
  for line in ["UNDO 4", "UNDO 3", "UNDO 1"] { expect send(edit state, line).starts_with("OK ") }
  expect send(edit state, "LINKS 5") == "OK 4:0.6:joined,6:0.9:joined"
}

test "an undo ends a cell even if its fragments stay together" {
  var state = sample_after(["SPLIT 1 7", "WITHDRAW 1"])
  expect send(edit state, "MERGE 1 7", "bo").starts_with("OK 3 ")
  expect send(edit state, "UNDO 1") == "OK 4 ann undo c6 c7:#3cf06f:7 4-5 1"
  expect send(edit state, "UNDO 3", "bo") == "OK 5 bo undo c7 c8:#3cf06f:7 1-7 3"
  expect send(edit state, "LINKS 7") == "OK 6:0.8:joined,9:0.1:apart"
}

test "a link that scored 0 is put back, and isn't taken for one that the merge created" {
  var state = state_from("link 1 2 0")
  for line in ["MERGE 1 2", "UNDO 1"] { expect send(edit state, line).starts_with("OK ") }
  expect send(edit state, "LINKS 1") == "OK 2:0:apart"
}

test "cells that come together take the color of the largest, or in a tie the oldest" {
  var state = sample_after(["SPLIT 1 7", "MERGE 7 9"])
  expect send(edit state, "UNDO 1") == "OK 3 ann undo c4,c6 c7:#f03ca5:9 4-5 1"

  state = sample_after(["SPLIT 1 7", "MERGE 7 10", "MERGE 1 8", "UNDO 3"])
  expect send(edit state, "UNDO 1") == "OK 5 ann undo c6,c8 c10:#f03ca5:8 4-5 1"
}

test "an undo numbers its cells by their lowest fragments, whichever cells they came from" {
  var state = sample_after(["MERGE 1 10", "SPLIT 1,8 7,9"])
  expect send(edit state, "UNDO 2")
    == "OK 3 ann undo c5,c6,c7,c8 c9:#3cf06f:8,c10:#a23cf0:2 4-5,8-9 2"
}

// ## Corrected scores

test "an undone split's links have the scores that it found, whatever they were given since" {
  var state = sample_after(["SCORE 4 5 0.5", "SPLIT 1 7", "SCORE 4 5 0.95", "SCORE 5 6 0.3"])
  expect send(edit state, "SCORE 4 5 0.1", "bo").starts_with("OK 5 ")
  expect send(edit state, "PREVIEW UNDO 2") == "OK c4,c5 1+2+3+4+5+6+7 4-5"
  expect send(edit state, "UNDO 2") == "OK 6 ann undo c4,c5 c6:#3cf06f:7 4-5 2"
  expect send(edit state, "LINKS 5") == "OK 4:0.5:joined,6:0.3:joined"
}

test "each of a split's links gets its own score back, even if their total hasn't changed" {
  var state = sample_after(["SPLIT 1,2 4", "SCORE 2 4 0.85", "SCORE 3 4 0.7", "UNDO 1"])
  expect send(edit state, "LINKS 4") == "OK 2:0.7:joined,3:0.85:joined,5:0.6:joined"
}

test "an undone merge's link is as the merge found it, or gone, whatever it was given since" {
  var state = sample_after(["SCORE 1 8 0.9", "MERGE 1 8", "SCORE 1 8 0.7", "UNDO 2"])
  expect send(edit state, "LINKS 1") == "OK 2:0.95:joined,8:0.9:apart"

  state = sample_after(["MERGE 9 10", "SCORE 9 10 0.7", "UNDO 1"])
  expect send(edit state, "LINKS 10") == "OK -"
  expect send(edit state, "SCORE 9 10 0.7") == "ERR apart"
  expect send(edit state, "EDIT 2") == "OK 2 ann score - - 9-10 1 0.7"
}

test "a link that's cut, merged, scored and cut again goes back through each of its states" {
  var state = sample_after([
    "SPLIT 1 7", "WITHDRAW 1", "MERGE 4 5", "SCORE 4 5 0.3", "SPLIT 4 5", "SCORE 4 5 0.2",
  ])
  expect send(edit state, "UNDO 1") == "ERR blocked 3:ann,5:ann"
  for (number, link) in [(5, "4:0.3:joined"), (3, "4:0.6:apart"), (1, "4:0.6:joined")] {
    expect send(edit state, "UNDO {number}").starts_with("OK ")
    expect send(edit state, "LINKS 5") == "OK {link},6:0.9:joined"
  }
}
