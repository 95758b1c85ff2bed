// Fills the built server's memory with history, to see that requests on a large cell, or on very
// many cells, still get their replies.
import ./support/client { ask, check_contains, check_equal }
import ./support/lab { Lab, with_lab }
import ./support/memory { check_count, check_equal_or_refused, fill_history, try_edit }
import ./support/volumes { lines }

// Splitting two lone fragments fills the history much sooner than splitting the chain would. It
// leaves a little more room, though, so the last start has less.
fn edit_a_large_cell(lab: Lab) {
  var edit_count = 0
  limits: [Literal; 3] = ["100M", "100M", "92M"]
  for start, memory in limits {
    lab.with_server(memory, () => {
      editor = lab.connect()
      if start == 0 { edit_count = fill_history(editor, "20000", "20001") }
      check_count(editor, edit_count)

      watched = ask(editor, "WATCH 5")
      if watched != "ERR busy" { check_contains(watched, "OK c") }
      _ = try_edit(editor, "SPLIT 5 {9 + start}", edit edit_count)
      previewed = ask(editor, "PREVIEW SPLIT 15 19")
      if previewed != "ERR unsaved" { check_contains(previewed, " 15-16 0.9") }
      _ = try_edit(editor, "SCORE 5 6 0.5", edit edit_count)
      check_equal(ask(editor, "EDIT 99999"), "ERR missing 99999")
    })
  }
}

// Just after the history fills, CELLS may still fit, so this asks again with a little less memory.
fn list_most_cells(lab: Lab) {
  var cells = ""
  limits: [Literal; 2] = ["350M", "330M"]
  for memory in limits {
    lab.with_server(memory, () => {
      editor = lab.connect()
      if cells == "" {
        cells = ask(editor, "CELLS")
        check_contains(cells, ",c100000:")
        _ = fill_history(editor, "8", "10")
      }

      check_equal_or_refused(ask(editor, "CELLS"), cells, "ERR busy")
      check_equal(ask(editor, "FIND 0"), "OK c1:#3cf06f:1")
    })
  }
}

fn main() {
  chain = lines(1, 20_000, id => "link {id - 1} {id} 0.9")
  with_lab("{chain}fragment 20000\nfragment 20001\n", lab => edit_a_large_cell(lab))
  with_lab(lines(0, 100_000, id => "fragment {id}"), lab => list_most_cells(lab))
}
