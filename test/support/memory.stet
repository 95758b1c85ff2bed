// Fills the built server's memory, and checks requests that it may then refuse.
import net
import ./client { ask, check_contains, check_equal, send }

// Returns about the longest split of these fragments.
pub fn long_split(first: Str, second: Str) -> Text {
  "SPLIT {"{first},".repeat(64_000 / (first.size + 1))}{first} {second}"
}

// Splits two fragments that are in different cells, and withdraws that, until the memory is full.
// Returns the number of the last edit that was made.
pub fn fill_history(editor: net.Conn, first: Str, second: Str) -> Int {
  split = long_split(first, second)
  var last = 0
  loop {
    reply = send(editor, split)
    if reply == "ERR unsaved" { return last }
    last = reply.words().get(1)?.to_int() else panic("a split got {reply.first_bytes(300)}")
    last += 1
    check_contains(send(editor, "WITHDRAW {last - 1}"), "OK {last} ")
  }
}

// Checks that the history has just this many edits.
pub fn check_count(editor: net.Conn, edit_count: Int) {
  check_equal(ask(editor, "EDIT {edit_count + 1}"), "ERR missing {edit_count + 1}")
  reply = ask(editor, "EDIT {edit_count}")
  if reply != "ERR busy" { check_contains(reply, "OK {edit_count} ann ") }
}

// Sends an edit, which has to be made or else refused for lack of memory.
pub fn try_edit(editor: net.Conn, request: Str, edit edit_count: Int) -> Bool {
  reply = ask(editor, request)
  is_made = reply != "ERR unsaved"
  if is_made {
    edit_count += 1
    check_contains(reply, "OK {edit_count} ann ")
  }

  check_count(editor, edit_count)
  is_made
}

pub fn check_equal_or_refused(reply: Str, expected: Str, refusal: Str) {
  if reply != refusal { check_equal(reply, expected) }
}
