// Handles one connection: it reads each line, carries it out, and sends the reply.
import error
import net
import server/auth_throttle
import server/config
import server/listener
import server/rules
import ./edits
import ./protocol { Command }
import ./queries
import ./refusal { Refusal }
import ./replies
import ./state { database }

const max_greeting_size = 1 << 10
const max_line_size = 64 << 10

pub const options: listener.Options = listener.Options {
  idle_timeout: 30s,  // until the client has signed in
  request_read_timeout: 30s,
  shutdown_timeout: 4s,
  files_per_connection: 0,
}

pub fn handle_connection(edit connection: listener.Connection, tokens: config.Tokens) {
  researcher = sign_in(edit connection, tokens) else return connection.send("ERR denied\n")
  connection.send("OK {researcher}\n")
  connection.idle_timeout = forever  // A viewer may only listen. TCP keepalive drops a dead one.
  loop {
    connection.mark_idle()  // A shutdown doesn't wait for a connection that is between requests.
    line = connection.read_line(max_line_size)
    reply = respond(researcher, line) catch e {
      match e {
        // The client may be speaking another protocol, so its later lines mustn't run as commands.
        Refusal(:unknown) => return connection.send("ERR unknown\n")
        Refusal(refusal) => refusal.reply()
        error.Error(failure) => {
          Log.line("can't save an edit: {failure}")
          if failure.had_no_effect() { "ERR unsaved" } else { "ERR uncertain" }
        }
      }
    }

    connection.send("{reply}\n")
  }
}

// Reads the first line, and returns the researcher's name if it has a valid token.
fn sign_in(edit connection: listener.Connection, tokens: config.Tokens) -> Text? {
  connection.mark_idle()
  line = connection.read_line(max_greeting_size).utf8_lossy()
  match auth_throttle.verify_token_text(
    connection.socket,
    try line.strip_prefix("HELLO "),
    tokens,
  ) {
    :valid(name) => name
    :invalid | :try_later => none
  }
}

fn respond(researcher: Str, line: [u8]) -> Text {
  match protocol.parse(line) {
    :query(query) => "OK {queries.run(database.state(), query)}"
    :command(command) => "OK {save(researcher, command)}"
  }
}

// Makes an edit, and describes it once it's on disk.
fn save(researcher: Str, command: Command) -> Text {
  id = database.change(rules.no_caller(), (state, _) => edits.run(edit state, researcher, command))
  replies.describe_edit(database.state(), id)
}

pub fn send_goodbye(socket: net.Conn, reason: listener.EndReason) {
  match reason {
    :full => _ = Net.write(socket, "BYE full\n")
    :draining => _ = Net.write(socket, "BYE shutdown\n")
    :idle => _ = Net.write(socket, "BYE idle\n")
    :too_long => _ = Net.write(socket, "BYE too-long\n")
    :stopped(_) | :closed | :aborted => {}
  }
}
