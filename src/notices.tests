// Scenes of what viewers are told, and when.
import server/scenarios { close, set_disk_fault, wait, write_bytes }
import ./scenes { receive, send, with_server }

with scenarios

test "a viewer follows a cell through merges and splits, and isn't told of other cells" {
  with_server(() => {
    expect send("bo", "WATCH 8") == "OK c2:#a23cf0:2"
    _ = send("ann", "SPLIT 1 7")
    expect receive("bo") == ""

    _ = send("ann", "MERGE 9 10")
    expect receive("bo") == "CHANGED 2 ann merge c2,c3 c6:#a23cf0:3 9-10"
    _ = send("ann", "SPLIT 8 10")
    expect receive("bo") == "CHANGED 3 ann split c6 c7:#f0ed3c:1,c8:#a23cf0:2 8-9 0.9 8 10"
    _ = send("ann", "MERGE 7 9")
    expect receive("bo") == "CHANGED 4 ann merge c5,c8 c9:#f03ca5:5 7-9"
  })
}

test "a viewer isn't told of a split that has nothing left to cut" {
  with_server(() => {
    _ = send("bo", "SPLIT 2 4")
    _ = send("bo", "WATCH c1")
    expect send("ann", "SPLIT 1 7") == "OK 2 ann split - - - 0 1 7"
    expect receive("bo") == ""
  })
}

test "a viewer is told of its own edit once, before the reply" {
  with_server(() => {
    for cell in ["c2", "c3"] { _ = send("ann", "WATCH {cell}") }
    merge = "1 ann merge c2,c3 c4:#a23cf0:3 9-10"
    expect send("ann", "MERGE 9 10") == "CHANGED {merge}\nOK {merge}"
  })
}

test "an outdated cell is traced when it's watched or unwatched" {
  with_server(() => {
    _ = send("ann", "SPLIT 1 7")
    expect send("bo", "WATCH c1") == "OK c4:#3cf06f:4,c5:#f03ca5:3"
    _ = send("ann", "MERGE 7 10")
    expect receive("bo").starts_with("CHANGED 2 ")

    expect send("bo", "UNWATCH c1") == "OK c4:#3cf06f:4,c6:#f03ca5:4"
    _ = send("ann", "MERGE 1 8")
    expect receive("bo") == ""
    expect send("bo", "WATCH c9") == "ERR missing c9"
  })
}

test "a refused request leaves the view as it was" {
  with_server(() => {
    _ = send("bo", "WATCH c2")
    expect send("bo", "UNWATCH") == "ERR syntax"
    expect send("bo", "UNWATCH c9") == "ERR missing c9"
    expect send("bo", "PREVIEW UNWATCH c2") == "ERR syntax"
    expect send("bo", "SPLIT {"c1,".repeat(100)}c1 10") == "ERR too-many"
    _ = send("ann", "MERGE 9 10")
    expect receive("bo") == "CHANGED 1 ann merge c2,c3 c4:#a23cf0:3 9-10"
  })
}

// These splits have 255, 256 and 257 items, and 256 are sent at a time.
test "an edit's reply, notice and record agree, wherever its parts end" {
  with_server(() => {
    _ = send("bo", "WATCH c1")
    ones = "{"1,".repeat(each(248, 249, 250) - 1)}1"
    split = "1 ann split c1 c4:#3cf06f:4,c5:#f03ca5:3 4-5 0.6 {ones} 7"
    expect send("ann", "SPLIT {ones} 7") == "OK {split}"
    expect receive("bo") == "CHANGED {split}"
    expect send("bo", "EDIT 1") == "OK {split}"
  })
}

test "a viewer that stops reading holds up nobody, and then misses nothing" {
  with_server(() => {
    _ = send("bo", "WATCH c2")

    // Each notice repeats the marks, so these are far more than a socket holds.
    marks = "{"8,".repeat(20_000)}8"
    for round in 0..5 {
      expect send("ann", "SPLIT {marks} 9").starts_with("OK ")
      expect send("ann", "WITHDRAW {3 * round + 1}").starts_with("OK ")
      expect send("ann", "MERGE 8 9").starts_with("OK ")
    }

    numbers = receive("bo").lines().map(line => "{line.words().get(1) else ""}")
    expect numbers.join(" ") == "1 3 4 6 7 9 10 12 13 15"
  })
}

test "an edit is finished, and its viewers are told, if its researcher hangs up as it's saved" {
  with_server(() => {
    _ = send("bo", "WATCH c2")
    set_disk_fault(:slow(5s))
    expect write_bytes("ann", "MERGE 9 10\n", 1s).bytes() == ""
    close("ann")
    wait(20s)
    expect receive("bo") == "CHANGED 1 ann merge c2,c3 c4:#a23cf0:3 9-10"
  })
}
