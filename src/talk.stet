// Handles one connection: it carries out each line, and sends notices between the replies.
//
// Before a reply goes out, the client is told of every edit that came before it, and of none that
// came after. So a client that applies its lines in order never goes back in time.
//
// When memory is short, the runtime stops a task that holds much of it, which at worst is 64 KB. So
// a connection's own task holds little. Each request runs in another, and whatever is large is sent
// in parts or kept in a Frozen, which no task is charged for.
import net
import server/config
import server/listener { Connection }
import ./line { Line, time_limit }
import ./notices { send_edit, send_notices }
import ./protocol
import ./requests { Reply }
import ./researchers
import ./state { database }
import ./viewer { Viewer }

pub const options: listener.Options = listener.Options {
  idle_timeout: 30s,                 // until the client has signed in
  request_read_timeout: time_limit,  // for the greeting, since a Line keeps its own time
  shutdown_timeout: 4s,
  files_per_connection: 0,

  // This only sets how many clients fit in half of the memory, and doesn't limit a reply. An edit's
  // can be 15 MB.
  memory_per_connection: 4 << 20,
}

pub fn handle_connection(edit connection: Connection, tokens: config.Tokens) {
  researcher = researchers.sign_in(edit connection, tokens)
    else return send_reply(edit connection, Reply.refusal(:denied))
  connection.send("OK {researcher}\n")
  connection.idle_timeout = forever  // A viewer may only listen. TCP keepalive drops a dead one.

  var viewer = Viewer(database.state().edits.size()), line = Line()
  loop {
    line.read_next(edit connection, edit viewer)

    // The replies so far shouldn't wait for the disk.
    kind = protocol.kind_of(line.opening)
    if kind is some(:edits | :previews) { connection.flush() }

    reply = requests.respond(researcher, kind, line)
    send_notices(edit connection, edit viewer, reply.edit_count)
    send_reply(edit connection, reply)
    match reply.effect {
      :nothing => {}
      :watch(cells) => viewer.watch(cells.value)
      :unwatch(cells) => viewer.unwatch(cells.value)
      :close => return
    }
  }
}

fn send_reply(edit connection: Connection, reply: Reply) {
  match reply.body {
    :line(text) => connection.send(text.value)
    :saved(id) => send_edit(edit connection, "OK", id)
  }
}

pub fn send_goodbye(socket: net.Conn, reason: listener.EndReason) {
  match reason {
    :full => _ = Net.write(socket, "BYE full\n")
    :draining => _ = Net.write(socket, "BYE shutdown\n")
    :idle => _ = Net.write(socket, "BYE idle\n")
    :too_long => _ = Net.write(socket, "BYE too-long\n")
    :stopped(_) | :closed | :aborted => {}
  }
}
