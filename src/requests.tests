// Scenes of each kind of request, and of their refusals for lack of memory.
import runtime
import server/scenarios { count_writes_containing, send_sigterm }
import ./scenes { receive, restart, send, sign_in, with_server }

with scenarios

// ## How a request is written

test "words may be divided by tabs, and a reply leaves out a number's leading zeros" {
  with_server(() => {
    expect send("ann", "FIND c01") == "OK c1:#3cf06f:7"
    expect send("ann", "PREVIEW\tSPLIT\t01\t007") == "OK c1 1+2+3+4,5+6+7 4-5 0.6"
    split = "OK 1 ann split c1 c4:#3cf06f:4,c5:#f03ca5:3 4-5 0.6 1,1 7"
    expect send("ann", "SPLIT 01,1 007") == split
  })
}

// ## Queries

test "a fragment's links are listed with their scores" {
  with_server(() => {
    expect send("ann", "LINKS 2") == "OK 1:0.95:joined,3:0.9:joined,4:0.7:joined,8:0.2:apart"
    expect send("ann", "LINKS 10") == "OK -"
    expect send("ann", "LINKS x") == "ERR syntax"
  })
}

// ## Previews and undos

test "a preview shows an edit, takes no number or identity, and tells no viewer" {
  with_server(() => {
    for name in ["ann", "bo"] { _ = send(name, "WATCH c1") }
    expect send("ann", "PREVIEW SPLIT 1 7") == "OK c1 1+2+3+4,5+6+7 4-5 0.6"
    expect send("ann", "PREVIEW MERGE c1 c2") == "OK c1,c2 1+2+3+4+5+6+7+8+9 1-8"
    expect send("ann", "PREVIEW SPLIT 1 10") == "OK - - - 0"
    expect send("ann", "PREVIEW MERGE 1 2") == "ERR same c1"
    expect send("ann", each("PREVIEW WITHDRAW 1", "PREVIEW EHLO")) == "ERR syntax"
    expect receive("bo") == ""

    split = "1 ann split c1 c4:#3cf06f:4,c5:#f03ca5:3 4-5 0.6 1 7"
    expect send("ann", "SPLIT 1 7") == "CHANGED {split}\nOK {split}"
    expect send("bo", "PREVIEW UNDO 1") == "CHANGED {split}\nERR forbidden ann"
  })
}

test "a preview writes nothing to the disk" {
  with_server(() => {
    sign_in("visitor", "visitor")
    expect send("visitor", "PREVIEW MERGE 9 10") == "OK c2,c3 8+9+10 9-10"
    send_sigterm()
    expect count_writes_containing("visitor") == 0
  })
}

test "a merge is previewed and undone after a restart, and its viewer is told" {
  with_server(() => {
    _ = send("bo", "WATCH c2")
    _ = send("ann", "MERGE c1 c2")
    restart(:power_loss)
    _ = send("bo", "WATCH c2")
    expect send("ann", "PREVIEW UNDO 1") == "OK c4 1+2+3+4+5+6+7,8+9 1-8"

    undo = "2 ann undo c4 c5:#3cf06f:7,c6:#a23cf0:2 1-8 1"
    expect send("ann", "UNDO 1") == "OK {undo}"
    expect receive("bo") == "CHANGED {undo}"
    expect send("ann", "LINKS 8") == "OK 1:0.4:apart,2:0.2:apart,9:0.9:joined"
    expect send("ann", "SEPARATIONS 8") == "OK -"
  })
}

// ## Scoring

test "a link that's scored below the threshold stays joined, and no viewer is told" {
  with_server(() => {
    _ = send("bo", "WATCH c1")
    expect send("ann", "SCORE 1 2 0.000001") == "OK 1 ann score - - 1-2 0.95 0.000001"
    expect receive("bo") == ""
    expect send("ann", "FIND 1") == "OK c1:#3cf06f:7"
    split = send("ann", "SPLIT 1 7")
    expect split.starts_with("OK 2 ann split ") and split.ends_with(" 1-2 0.000001 1 7")
  })
}

test "a scoring survives a restart, and is an edit even if the score is the same" {
  with_server(() => {
    _ = send("ann", "SCORE 6 7 1")
    restart(:power_loss)
    expect send("ann", "EDIT 1") == "OK 1 ann score - - 6-7 0.8 1"
    expect send("ann", "LINKS 7") == "OK 6:1:joined,9:0.1:apart"
    expect send("bo", "SCORE 6 7 0.50") == "OK 2 bo score - - 6-7 1 0.5"
    expect send("bo", "SCORE 6 7 0.50") == "OK 3 bo score - - 6-7 0.5 0.5"
  })
}

// ## When memory is short

test "while memory is short a preview gets the refusal that its request does, and then both work" {
  with_server(() => {
    _ = send("ann", "MERGE 9 10")
    line = each("MERGE 1 8", "MERGE c1 c2", "SPLIT 1 7", "SPLIT 1 10")
    runtime.simulate_memory_shortage(true)
    expect send("ann", "PREVIEW UNDO 1") == "ERR unsaved"
    for request in ["PREVIEW {line}", "{line}"] { expect send("ann", request) == "ERR unsaved" }
    for request in ["PREVIEW MERGE 1 2", "MERGE 1 2"] {
      expect send("ann", request) == "ERR same c1"
    }

    runtime.simulate_memory_shortage(false)
    expect send("ann", "PREVIEW {line}").starts_with("OK ")
    expect send("ann", line).starts_with("OK 2 ")
  })
}

test "while memory is short, an undo that removes a link still works, and so does a withdrawal" {
  with_server(() => {
    for line in ["MERGE 9 10", "SPLIT 1 7"] { _ = send("ann", line) }
    runtime.simulate_memory_shortage(true)
    expect send("ann", each("UNDO 1", "WITHDRAW 2")).starts_with("OK 3 ")
  })
}
