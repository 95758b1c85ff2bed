import ./helpers { sample_after, send }

test "a cell's history leads to the edits that made it and ended it" {
  var state = sample_after(["MERGE 9 10", "SPLIT 9 10"])
  expect send(edit state, "HISTORY c2") == "OK c2:#a23cf0:2 - 1"
  expect send(edit state, "HISTORY c4") == "OK c4:#a23cf0:3 1 2"
  expect send(edit state, "HISTORY c5") == "OK c5:#a23cf0:2 2 -"
  expect send(edit state, "HISTORY c7") == "ERR missing c7"
  expect send(edit state, "EDIT 1") == "OK 1 ann merge c2,c3 c4:#a23cf0:3 9-10"
  expect send(edit state, "EDIT 0") == "ERR missing 0"
  expect send(edit state, "EDIT 3") == "ERR missing 3"
}

test "the separations that mark a fragment or a cell are listed while they stand" {
  var state = sample_after(["SPLIT 1,2 7", "SPLIT 3 10", "SPLIT 4 10", "WITHDRAW 3"])
  expect send(edit state, "SEPARATIONS c1") == "OK 1:ann,2:ann"
  expect send(edit state, "SEPARATIONS 10") == "OK 2:ann"
  expect send(edit state, "SEPARATIONS c2") == "OK -"
}

test "the edits that joined or cut a target's links are listed once each, oldest first" {
  var state = sample_after(["SPLIT 1,2 4", "MERGE 9 10", "SPLIT 1 10", "WITHDRAW 1"])
  expect send(edit state, "MERGE 1 4", "bo").starts_with("OK 5 ")
  expect send(edit state, each("EDITS 4", "EDITS c1")) == "OK 1:ann,5:bo"
  expect send(edit state, "EDITS 1") == "OK 5:bo"
  expect send(edit state, each("EDITS 10", "EDITS c2")) == "OK 2:ann"
  expect send(edit state, "EDITS 8") == "OK -"
  expect send(edit state, "EDITS c99") == "ERR missing c99"
}
