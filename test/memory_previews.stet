// Checks that a preview doesn't show an edit that's then refused for lack of memory.
import net
import ./support/client { check_contains, send }
import ./support/lab { with_lab }
import ./support/memory { check_equal_or_refused, fill_history, long_split }
import ./support/volumes { sample }

fn with_full_memory<E>(memory: Literal, f: fn(net.Conn) fails E) {
  with_lab(sample, lab => lab.with_server(memory, () => {
    editor = lab.connect()
    _ = fill_history(editor, "8", "10")
    f(editor)
  }))
}

fn main() {
  with_full_memory("200M", editor => {
    previewed = send(editor, "PREVIEW MERGE 1 8")
    check_equal_or_refused(previewed, "OK c1,c2 1+2+3+4+5+6+7+8+9 1-8", "ERR unsaved")
    expected = if previewed == "ERR unsaved" { "ERR unsaved" } else { " ann merge c1,c2 " }
    check_contains(send(editor, "MERGE 1 8"), expected)
  })

  // Each limit leaves a different amount of room, which may be enough for just the smaller edits.
  limits: [Literal; 10] = ["48M", "49M", "50M", "51M", "58M", "59M", "60M", "61M", "66M", "69M"]
  for limit in limits {
    with_full_memory(limit, editor => {
      requests: List<Text> = [long_split("8", "10"), "SPLIT 1 7", "MERGE 9 10"]
      for request in requests {
        previewed = send(editor, "PREVIEW {request}")
        if previewed != "ERR unsaved" { check_contains(send(editor, request), "OK ") }
      }
    })
  }
}
