// Makes and undoes the largest split until there's no memory for it. Some of the last are stopped
// as they're handed to the store, and those too have to get `unsaved` and leave nothing behind.
//
// This takes a few minutes. After `stet build`, run it in an empty folder, with the project's path
// in TOP:
//
//     PROGRAM=$TOP/tmp/main PORT=7400 stet run $TOP/slow/rounds.stet
import net
import /test/support/lab { with_lab }
import /test/support/memory { check_count, try_edit }
import /test/support/volumes { two_chains }

// Returns the number of edits that were made.
fn edit_until_refused(editor: net.Conn) -> Int {
  var edit_count = 0, refusals = 0
  while refusals < 5 {
    request: Text = if edit_count % 2 == 0 { "SPLIT 0 50000" } else { "UNDO {edit_count}" }
    if not try_edit(editor, request, edit edit_count) { refusals += 1 }
  }

  edit_count
}

fn main() {
  with_lab(two_chains(0, 50_000).0, lab => {
    edit_count = lab.with_server("400M", () => edit_until_refused(lab.connect()))
    lab.with_server(() => check_count(lab.connect(), edit_count))
  })
}
