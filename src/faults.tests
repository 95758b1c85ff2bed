// Scenes with crashes, and with a disk that is slow, full or failing.
import tasks
import server/scenarios { set_disk_fault, wait, write_bytes }
import ./scenes { Crash, receive, restart, send, send_together, sign_in, with_server }

with scenarios

// ## A slow disk

test "a refusal doesn't name a cell before that cell is on disk" {
  with_server(() => {
    _ = send("bo", "WATCH c2")
    set_disk_fault(:slow(5s))
    expect write_bytes("ann", "MERGE 9 10\n", 1s).bytes() == ""
    expect write_bytes("bo", "MERGE 8 10\n", 1s).bytes() == ""
    wait(20s)
    expect receive("bo") == "CHANGED 1 ann merge c2,c3 c4:#a23cf0:3 9-10\nERR same c4"
  })
}

test "a preview doesn't name a cell before that cell is on disk" {
  with_server(() => {
    set_disk_fault(:slow(5s))
    expect write_bytes("ann", "MERGE 9 10\n", 1s).bytes() == ""
    expect write_bytes("bo", "PREVIEW SPLIT 8 10\n", 1s).bytes() == ""
    wait(20s)
    expect receive("bo") == "OK c4 8,9+10 8-9 0.9"
  })
}

// ## A full disk

test "nobody sees an edit that can't be saved" {
  with_server(() => {
    _ = send("bo", "WATCH c2")
    set_disk_fault(:full)
    expect send("ann", "MERGE 9 10") == "ERR unsaved"
    expect send("bo", "FIND 9") == "OK c2:#a23cf0:2"

    set_disk_fault(:ok)
    expect send("ann", "MERGE 1 8") == "OK 1 ann merge c1,c2 c4:#3cf06f:9 1-8"
    expect receive("bo") == "CHANGED 1 ann merge c1,c2 c4:#3cf06f:9 1-8"
  })
}

test "a preview works while the disk is full" {
  with_server(() => {
    set_disk_fault(:full)
    expect send("ann", "MERGE 9 10") == "ERR unsaved"
    expect send("bo", "PREVIEW MERGE 8 10") == "OK c2,c3 8+9+10 8-10"
  })
}

// ## A failed sync

test "nobody sees an uncertain edit, and it's made once if it's sent again" {
  with_server(() => {
    _ = send("bo", "WATCH c2")
    set_disk_fault(:error)
    expect send("ann", "MERGE 9 10") == "ERR uncertain"
    expect send("bo", "FIND 9") == "OK c2:#a23cf0:2"

    set_disk_fault(:ok)
    wait(10s)
    merge = "1 ann merge c2,c3 c4:#a23cf0:3 9-10"
    expect send("ann", "MERGE 9 10") == "OK {merge}"
    expect receive("bo") == "CHANGED {merge}"
  })
}

test "an uncertain edit doesn't come back after another has taken its number and identity" {
  with_server(() => {
    set_disk_fault(:error)
    expect send("ann", "MERGE 9 10") == "ERR uncertain"
    set_disk_fault(:ok)
    wait(10s)
    merge = "OK 1 bo merge c1,c2 c4:#3cf06f:9 1-8"
    expect send("bo", "MERGE 1 8") == merge

    restart(each(Crash.all))
    expect send("ann", "EDIT 1") == merge
    expect send("ann", "CELLS") == "OK c3:#f0d53c:1,c4:#3cf06f:9"
  })
}

test "after a failed sync, a preview gets the refusal that its request does" {
  with_server(() => {
    set_disk_fault(:error)
    expect send("ann", "MERGE 9 10") == "ERR uncertain"
    for line in ["PREVIEW MERGE 8 10", "MERGE 8 10"] { expect send("bo", line) == "ERR unsaved" }
  })
}

// ## Crashes, and any fault at any step

test "a merge that was confirmed survives a power failure" {
  with_server(() => {
    expect send("ann", "MERGE 9 10") == "OK 1 ann merge c2,c3 c4:#a23cf0:3 9-10"
    restart(:power_loss)
    expect send("bo", "CELLS") == "OK c1:#3cf06f:7,c4:#a23cf0:3"
  })
}

// This runs many times, with a crash, a power loss, a full disk or a failed sync at each step.
test "whatever fails, a split happens whole or not at all, and is kept if anyone was told of it" {
  with_server(() => {
    _ = send("bo", "WATCH c1")
    (reply, notice) = simulate(() => tasks.all(() => send("ann", "SPLIT 1 7"), () => receive("bo")))
    was_told = reply.starts_with("OK") or notice.starts_with("CHANGED")

    // If its connection was reset, the split may still be on its way to the disk.
    if not was_told { wait(10s) }

    sign_in("later", "cy")
    found = ["FIND c1", "LINKS 5", "SEPARATIONS 1"].map(line => send("later", line))
    was_saved = found == ["OK c4:#3cf06f:4,c5:#f03ca5:3", "OK 4:0.6:apart,6:0.9:joined", "OK 1:ann"]
    was_dropped = found == ["OK c1:#3cf06f:7", "OK 4:0.6:joined,6:0.9:joined", "OK -"]
    expect (was_saved and reply != "ERR unsaved") or (was_dropped and not was_told)
  })
}

test "whatever fails, an undo happens whole or not at all, and is kept if anyone was told of it" {
  with_server(() => {
    _ = send("ann", "SPLIT 1 7")
    _ = send("bo", "WATCH c1")
    (reply, notice) = simulate(() => tasks.all(() => send("ann", "UNDO 1"), () => receive("bo")))
    was_told = reply.starts_with("OK") or notice.starts_with("CHANGED")

    // If its connection was reset, the undo may still be on its way to the disk.
    if not was_told { wait(10s) }

    sign_in("later", "cy")
    found = ["FIND c1", "LINKS 5", "SEPARATIONS 1", "EDITS 5"].map(line => send("later", line))
    was_saved = found == ["OK c6:#3cf06f:7", "OK 4:0.6:joined,6:0.9:joined", "OK -", "OK -"]
    was_dropped = found
      == ["OK c4:#3cf06f:4,c5:#f03ca5:3", "OK 4:0.6:apart,6:0.9:joined", "OK 1:ann", "OK 1:ann"]
    expect (was_saved and reply != "ERR unsaved") or (was_dropped and not was_told)
  })
}

test "whatever fails, a scoring is whole or absent, and an undo still finds the earlier score" {
  with_server(() => {
    _ = send("ann", "SPLIT 1 7")
    reply = simulate(() => send("bo", "SCORE 4 5 0.95"))
    was_told = reply.starts_with("OK")

    // If its connection was reset, the scoring may still be on its way to the disk.
    if not was_told { wait(10s) }

    restart(:power_loss)
    found = ["LINKS 5", "EDIT 2"].map(line => send("ann", line))
    was_saved = found == ["OK 4:0.95:apart,6:0.9:joined", "OK 2 bo score - - 4-5 0.6 0.95"]
    was_dropped = found == ["OK 4:0.6:apart,6:0.9:joined", "ERR missing 2"]
    expect (was_saved and reply != "ERR unsaved") or (was_dropped and not was_told)

    expect send("ann", "UNDO 1").starts_with("OK ")
    expect send("ann", "LINKS 5") == "OK 4:0.6:joined,6:0.9:joined"
  })
}

test "whatever fails, a refusal isn't caused by an edit that's then lost" {
  with_server(() => {
    replies = simulate(() => send_together([("ann", "MERGE 9 10"), ("bo", "MERGE 8 10")]))
    sign_in("later", "cy")
    if replies.has("ERR same c4") { expect send("later", "FIND 10") == "OK c4:#a23cf0:3" }
  })
}

test "whatever fails, a preview is never saved, and shows no edit that's then lost" {
  with_server(() => {
    replies = simulate(() => send_together([("ann", "MERGE 9 10"), ("bo", "PREVIEW SPLIT 8 9")]))
    expect replies[1] != "ERR uncertain"
    sign_in("later", "cy")
    expect send("later", "LINKS 8") == "OK 1:0.4:apart,2:0.2:apart,9:0.9:joined"
    expect send("later", "SEPARATIONS 8") == "OK -"
    if replies[1].starts_with("OK c4 ") { expect send("later", "FIND 10") == "OK c4:#a23cf0:3" }
  })
}
