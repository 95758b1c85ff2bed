// Scenes in which several researchers act at once. Each runs many times, in different orders.
import server/scenarios
import ./scenes { receive, send, send_together, sign_in, with_server }

with scenarios

// ## Merges and splits

test "of two merges that together would break a separation, one is refused" {
  with_server(() => {
    _ = send("ann", "SPLIT 1 7")
    replies = simulate(only: [], () => send_together([("ann", "MERGE 1 8"), ("bo", "MERGE 7 9")]))
    [refused, merged] = replies.sorted() else panic("there are two")
    expect refused == "ERR separated 1:ann" and merged.starts_with("OK 2 ")
  })
}

test "when a merge races with a split of its cell, it's applied first or is refused" {
  with_server(() => {
    replies = simulate(only: [], () => send_together([("ann", "SPLIT 1 7"), ("bo", "MERGE c1 c2")]))
    if replies[0].starts_with("OK 1 ") {
      expect replies[1] == "ERR ambiguous c1 c4,c5"
    } else {
      expect replies[0].starts_with("OK 2 ann split c4 ") and replies[1].starts_with("OK 1 ")
    }
  })
}

// ## Undos, previews and scorings

test "when an undo races with a split of its link, just one of them cuts it" {
  with_server(() => {
    _ = send("ann", "MERGE c1 c2")
    replies = simulate(only: [], () => send_together([("ann", "UNDO 1"), ("bo", "SPLIT c1 c2")]))
    if replies[0].starts_with("OK 2 ") {
      expect replies[1] == "OK 3 bo split - - - 0 c1 c2"
      expect send("ann", "LINKS 1") == "OK 2:0.95:joined,8:0.4:apart"
    } else {
      expect replies[0] == "ERR blocked 2:bo" and replies[1].ends_with(" 1-8 1 c1 c2")
      expect send("ann", "LINKS 1") == "OK 2:0.95:joined,8:1:apart"
    }
  })
}

test "an undo that's sent twice at once is made once" {
  with_server(() => {
    sign_in("again", "ann")
    _ = send("ann", "SPLIT 1 7")
    replies = simulate(only: [], () => send_together([("ann", "UNDO 1"), ("again", "UNDO 1")]))
    expect replies.sorted() == ["ERR undone 2", "OK 2 ann undo c4,c5 c6:#3cf06f:7 4-5 1"]
  })
}

test "a preview that races with an edit comes before or after it, and leaves no trace in it" {
  with_server(() => {
    _ = send("bo", "WATCH c1")
    replies =
      simulate(only: [], () => send_together([("ann", "MERGE 1 8"), ("bo", "PREVIEW SPLIT 1 7")]))
    merge = "1 ann merge c1,c2 c4:#3cf06f:9 1-8"
    expect replies[0] == "OK {merge}"
    expect replies[1] == "OK c1 1+2+3+4,5+6+7 4-5 0.6\nCHANGED {merge}"
      or replies[1] == "CHANGED {merge}\nOK c4 1+2+3+4+8+9,5+6+7 4-5 0.6"
    expect send("ann", "SEPARATIONS 1") == "OK -"
  })
}

test "of two scorings of a link at once, the second reports the score that the first gave it" {
  with_server(() => {
    replies =
      simulate(only: [], () => send_together([("ann", "SCORE 6 7 0.1"), ("bo", "SCORE 7 6 0.2")]))
    links = send("ann", "LINKS 6")
    if replies[0].starts_with("OK 1 ") {
      expect replies == ["OK 1 ann score - - 6-7 0.8 0.1", "OK 2 bo score - - 6-7 0.1 0.2"]
      expect links == "OK 5:0.9:joined,7:0.2:joined"
    } else {
      expect replies == ["OK 2 ann score - - 6-7 0.2 0.1", "OK 1 bo score - - 6-7 0.8 0.2"]
      expect links == "OK 5:0.9:joined,7:0.1:joined"
    }
  })
}

test "a scoring that races with a split moves the cut, or else leaves its link cut" {
  with_server(() => {
    replies =
      simulate(only: [], () => send_together([("ann", "SPLIT 1 7"), ("bo", "SCORE 4 5 0.95")]))
    links = send("ann", "LINKS 5")
    if replies[1] == "OK 1 bo score - - 4-5 0.6 0.95" {
      expect replies[0].ends_with(" 6-7 0.8 1 7") and links == "OK 4:0.95:joined,6:0.9:joined"
    } else {
      expect replies[1] == "OK 2 bo score - - 4-5 0.6 0.95"
      expect replies[0].ends_with(" 4-5 0.6 1 7") and links == "OK 4:0.95:apart,6:0.9:joined"
    }
  })
}

// ## Viewers

// Returns the cells that a client shows after applying these replies to WATCH, and notices.
fn cells_shown(transcript: Str) -> List<Text> {
  var shown = List<Text>()
  for line in transcript.lines() {
    (retired, created) = match line.words().list() {
      ["OK", cells] => ("-", cells)
      ["CHANGED", _, _, _, before, after, ..] => (before, after)
      else => panic("unexpected: {line}")
    }

    shown.retain(cell => not retired.split(',').has(cell.cut(':').0))
    for cell in created.split(',') { shown.push_unique(cell) }
  }

  shown.sorted()
}

test "viewers who start watching during edits all end up with the current cells" {
  with_server(() => {
    for viewer in ["early", "late"] { sign_in(viewer, "cy") }
    watch_all = "WATCH c1\nWATCH c2\nWATCH c3"
    early = send("early", watch_all)
    late = simulate(only: [], () => {
      send_together([
        ("ann", "SPLIT 1 7\nMERGE 1 8"),
        ("late", watch_all),
        ("bo", "MERGE 9 10\nSPLIT 2 4"),
      ])
    })[1]

    // If both of bo's edits come first, ann's split has nothing left to cut, and ends no cell.
    made = [1, 2, 3, 4].map(number => send("ann", "EDIT {number}"))
    due = made.filter(reply => reply != "OK 3 ann split - - - 0 1 7")
    notices = receive("early")
    expect notices == due.map(reply => "CHANGED {reply.trim_prefix("OK ")}").join("\n")

    current = cells_shown(send("ann", "CELLS"))
    expect cells_shown("{early}\n{notices}") == current
    expect cells_shown("{late}\n{receive("late")}") == current
  })
}
