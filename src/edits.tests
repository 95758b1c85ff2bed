import ./helpers { sample_after, send }

test "a merged cell has a new identity, and the color of its larger part" {
  var state = sample_after([])
  expect send(edit state, each("MERGE 1 8", "MERGE 8 1")) == "OK 1 ann merge c1,c2 c4:#3cf06f:9 1-8"
  expect send(edit state, "CELLS") == "OK c3:#f0d53c:1,c4:#3cf06f:9"
  expect send(edit state, "FRAGMENTS c4") == "OK 1,2,3,4,5,6,7,8,9"
}

test "a merge joins just the link that it names, at the highest score" {
  var state = sample_after(["MERGE 1 8"])
  expect send(edit state, "LINKS 8") == "OK 1:1:joined,2:0.2:apart,9:0.9:joined"
}

test "fragments that don't touch can be merged" {
  var state = sample_after(["MERGE 10 9"])
  expect send(edit state, "LINKS 10") == "OK 9:1:joined"
}

test "a merge needs fragments of two cells" {
  var state = sample_after([])
  expect send(edit state, "MERGE 1 7") == "ERR same c1"
  expect send(edit state, "MERGE 10 10") == "ERR same c3"
  expect send(edit state, "MERGE 1 11") == "ERR missing 11"
  expect send(edit state, "MERGE 1") == "ERR syntax"
}

test "an outdated cell still means the same fragments" {
  var state = sample_after(["MERGE 10 9", "MERGE 1 8"])
  expect send(edit state, "FRAGMENTS c1") == "OK 1,2,3,4,5,6,7"
  expect send(edit state, "FRAGMENTS c2") == "OK 8,9"
  expect send(edit state, "FRAGMENTS c4") == "OK 8,9,10"
}
