// Fills the built server's memory with history, to see that each request still gets its reply.
import exec
import io
import net
import settings
import ./client { check, check_one_of, connect, fill_history, send, start_with_memory }

pub fn lines(from: Int, to: Int, line: fn(Int) -> Text) -> Text {
  List.filled_by(to - from, i => "{line(from + i)}\n").join("")
}

pub fn stop(server: exec.Child) { _ = exec.stop(server, :kill, 10s) }

// Returns the reply, after any notices.
pub fn ask(editor: net.Conn, request: Str) -> Text {
  var received = send(editor, request)
  loop {
    last = received.lines().last() else panic("the server sent an empty line")
    if not last.starts_with("CHANGED ") { return "{last}" }
    received = client.receive(editor)
  }
}

// Checks that the history has just this many edits.
pub fn check_count(editor: net.Conn, edit_count: Int) {
  check_one_of(ask(editor, "EDIT {edit_count + 1}"), ["ERR missing {edit_count + 1}"])
  reply = ask(editor, "EDIT {edit_count}")
  if reply != "ERR busy" { check(reply, "OK {edit_count} ann ") }
}

// Sends an edit, which has to be made or else refused for lack of memory.
pub fn try_edit(editor: net.Conn, request: Str, edit edit_count: Int) -> Bool {
  reply = ask(editor, request)
  is_made = reply != "ERR unsaved"
  if is_made {
    edit_count += 1
    check(reply, "OK {edit_count} ann ")
  }

  check_count(editor, edit_count)
  is_made
}

// Splitting two lone fragments fills the history much sooner than splitting the chain would. It
// leaves a little more room, though, so the last start has less.
fn edit_a_large_cell(port: net.Port) {
  chain = lines(1, 20_000, id => "link {id - 1} {id} 0.9")
  io.save("volume.txt", "{chain}fragment 20000\nfragment 20001\n")
  var edit_count = 0
  limits: [Literal; 3] = ["100M", "100M", "92M"]
  for start, memory in limits {
    server = start_with_memory(port, memory)
    editor = connect(port)
    if start == 0 { edit_count = fill_history(editor, "20000", "20001") }
    check_count(editor, edit_count)

    watched = ask(editor, "WATCH 5")
    if watched != "ERR busy" { check(watched, "OK c") }
    _ = try_edit(editor, "SPLIT 5 {9 + start}", edit edit_count)
    previewed = ask(editor, "PREVIEW SPLIT 15 19")
    if previewed != "ERR unsaved" { check(previewed, " 15-16 0.9") }
    _ = try_edit(editor, "SCORE 5 6 0.5", edit edit_count)
    check_one_of(ask(editor, "EDIT 99999"), ["ERR missing 99999"])
    stop(server)
  }

  io.remove_tree(client.data_folder(port))
}

// Just after the history fills, CELLS may still fit, so this asks again with a little less memory.
fn list_most_cells(port: net.Port) {
  io.save("volume.txt", lines(0, 100_000, id => "fragment {id}"))
  var cells = ""
  limits: [Literal; 2] = ["350M", "330M"]
  for memory in limits {
    server = start_with_memory(port, memory)
    editor = connect(port)
    if cells == "" {
      cells = ask(editor, "CELLS")
      check(cells, ",c100000:")
      _ = fill_history(editor, "8", "10")
    }

    check_one_of(ask(editor, "CELLS"), [cells, "ERR busy"])
    check_one_of(ask(editor, "FIND 0"), ["OK c1:#3cf06f:1"])
    stop(server)
  }

  io.remove_tree(client.data_folder(port))
}

fn main() {
  port = settings.port("PORT") else panic("PORT isn't set")
  edit_a_large_cell(port)
  list_most_cells(port)
}
