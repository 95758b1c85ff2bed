// Makes and undoes the largest split until there's no memory for it. Some of the last are stopped
// as they're handed to the store, and those too have to get `unsaved` and leave nothing behind.
//
// This takes a few minutes. Run it in an empty folder, with PROGRAM and PORT set as for test/.
import io
import settings
import /test/client { connect, start_with_memory }
import /test/memory { check_count, stop, try_edit }
import /test/viewers { two_chains }

fn main() {
  port = settings.port("PORT") else panic("PORT isn't set")
  io.save("volume.txt", two_chains(0, 50_000).0)
  server = start_with_memory(port, "400M")
  editor = connect(port)
  var edit_count = 0, refusals = 0
  while refusals < 5 {
    request: Text = if edit_count % 2 == 0 { "SPLIT 0 50000" } else { "UNDO {edit_count}" }
    if not try_edit(editor, request, edit edit_count) { refusals += 1 }
  }

  stop(server)
  restarted = start_with_memory(port, none)
  check_count(connect(port), edit_count)
  stop(restarted)
}
