// Tells a client of saved edits.
import server/listener { Connection }
import ./ids { EditId }
import ./replies
import ./state { database }
import ./viewer { Viewer }

const items_per_part = 256  // An item takes up to 40 bytes.

// Sends each notice that's due for the first `edit_count` edits.
pub fn send_notices(edit connection: Connection, edit viewer: Viewer, edit_count: Size) {
  while next_notice(edit viewer, edit_count) is some(id) { send_notice(edit connection, id) }
}

// Follows the first `edit_count` edits, as far as the next one that the client has to be told of.
pub fn next_notice(edit viewer: Viewer, edit_count: Size) -> EditId? {
  while viewer.edits_seen < edit_count {
    id = viewer.next_edit()
    if database.state().read_edit(id, entry => viewer.follow(entry)) { return id }
  }

  none
}

pub fn send_notice(edit connection: Connection, id: EditId) {
  send_edit(edit connection, "CHANGED", id)
}

// Sends a saved edit a part at a time, so that it takes next to no memory, however large it is.
pub fn send_edit(edit connection: Connection, first_word: Str, id: EditId) {
  var start = 0
  loop {
    part = replies.excerpt_of_edit(database.state(), id, start, start + items_per_part)
    opening: Text = if start == 0 { "{first_word} " } else { "" }
    connection.send("{opening}{part.text}{if part.is_last() { "\n" } else { "" }}")
    if part.is_last() { return }
    start += items_per_part
  }
}
