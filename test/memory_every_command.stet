// Sends every kind of request to one folder under many memory limits. Each has to get the reply
// that it gets with no limit, or else a refusal that changes nothing.
import random
import tasks
import ./support/client { check_contains, send }
import ./support/lab { Lab, with_lab }
import ./support/memory { check_equal_or_refused, fill_history, long_split, try_edit }
import ./support/volumes { lines }

// c1 is a star, c2 a chain and c3 a pair. Every other fragment is a cell of its own.
fn volume() -> Text {
  lines(1, 10_000, id => "link 0 {id} 1")
    + lines(10_001, 30_000, id => "link {id - 1} {id} 0.9")
    + "link 30000 30001 0.9\n"
    + lines(30_002, 40_000, id => "fragment {id}")
}

// None of these changes the data. Edit 1 has split the star into all of its fragments.
fn questions() -> List<Text> {
  var all: List<Text> = [
    "CELLS",
    "LINKS 0",
    "EDIT 1",
    "EDIT 2",
    "FIND 5{" ".repeat(65_000)}",
    "{" ".repeat(65_000)}PREVIEW MERGE 30002 30003",
    "FIND{" x".repeat(30_000)}",
    "MERGE 0 1",
    "MERGE c1 c2",
    long_split("0", "99999"),
    "PREVIEW UNDO 1",
    "PREVIEW MERGE 10000 30002",
    "PREVIEW SPLIT 10005 10009",
    "PREVIEW {long_split("30000", "30001")}",
  ]
  for word in ["FIND", "FRAGMENTS", "HISTORY", "EDITS", "SEPARATIONS", "WATCH", "UNWATCH"] {
    for cell in ["c1", "c2"] { all.push("{word} {cell}") }
  }

  all
}

fn refusal_of(request: Str) -> Str {
  if request.words().first() is some("MERGE" | "SPLIT" | "PREVIEW") {
    "ERR unsaved"
  } else {
    "ERR busy"
  }
}

fn answers_with_no_limit(lab: Lab, requests: [Text]) -> List<Text> {
  lab.with_server(() => {
    asker = lab.connect()
    requests.map(request => send(asker, request))
  })
}

fn ask_at_once(lab: Lab, requests: [Text], answers: [Text]) {
  _ = tasks.map_index(4, seed => {
    var rng = random.new(seed), order = List.filled_by(requests.size, i => i)
    rng.shuffle(edit order)
    asker = lab.connect()
    for i in order {
      check_equal_or_refused(send(asker, requests[i]), answers[i], refusal_of(requests[i]))
    }
  })
}

// Makes edits of each kind and size while viewing them. Whichever are refused, the view has to
// last.
fn edit_and_undo(lab: Lab, edit edit_count: Int) {
  editor = lab.connect()
  check_contains(send(editor, "WATCH 30000"), "OK c")
  _ = try_edit(editor, "SCORE 10005 10006 0.5", edit edit_count)

  // An undo may be refused too, so each call uses other fragments.
  (linked, lone) = (11_000 + 2 * edit_count, 31_000 + 2 * edit_count)
  changes: List<Text> = [
    "MERGE {linked} {lone}",
    "SPLIT {linked} {linked + 1}",
    long_split("{lone + 1}", "39999"),
  ]
  for change in changes {
    if try_edit(editor, change, edit edit_count) {
      _ = try_edit(editor, "UNDO {edit_count}", edit edit_count)
    }
  }

  reply = send(editor, "MERGE 30000 {35_000 + edit_count}")
  if reply != "ERR unsaved" {
    edit_count += 1
    check_contains(reply, "CHANGED {edit_count} ann merge ")
  }
}

fn main() {
  with_lab(volume(), lab => {
    var edit_count = lab.with_server("100M", () => {
      editor = lab.connect()
      leaves = List.filled_by(9_999, i => "{i + 1}")
      check_contains(send(editor, "SPLIT 0 {leaves.join(",")}"), "OK 1 ")
      fill_history(editor, "39998", "39999")
    })

    // The data takes over seven eighths of the first of these, and about two thirds of the last.
    limits: [Literal; 6] = ["83M", "87M", "92M", "100M", "106M", "112M"]
    requests = questions()
    for memory in limits {
      answers = answers_with_no_limit(lab, requests)
      lab.with_server(memory, () => {
        ask_at_once(lab, requests, answers)
        edit_and_undo(lab, edit edit_count)
      })
    }
  })
}
