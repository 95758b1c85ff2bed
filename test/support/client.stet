// Sends requests on a connection to the built server, and checks what comes back.
import net

// Reads until what has come ends with a whole line. If the server has sent several, as when a
// notice comes before a reply, this may return any number of them.
pub fn receive(connection: net.Conn) -> Text {
  var bytes = List<u8>()
  while not bytes.ends_with("\n") {
    bytes.extend(connection.next() else panic("the server hung up"))
  }

  bytes.utf8_lossy().trim_end()
}

// Reads until this many lines have come, and expects that no more are on their way.
pub fn receive_lines(connection: net.Conn, count: Size) -> List<Text> {
  var lines = List<Text>()
  while lines.size < count { lines += receive(connection).lines().map(line => "{line}") }
  lines
}

pub fn send(connection: net.Conn, request: Str) -> Text {
  connection.add("{request}\n".bytes)
  receive(connection)
}

// Sends a request and returns just its reply, without any notices before it.
pub fn ask(connection: net.Conn, request: Str) -> Text {
  var received = send(connection, request)
  loop {
    last = received.lines().last() else panic("the server sent an empty line")
    if not last.starts_with("CHANGED ") { return "{last}" }
    received = receive(connection)
  }
}

pub fn notice_for(reply: Str) -> Text {
  "CHANGED {reply.strip_prefix("OK ") else panic("an edit got {reply}")}"
}

pub fn check_contains(reply: Str, part: Str) {
  if not reply.contains(part) { panic("expected {part} in {reply.first_bytes(300)}") }
}

pub fn check_equal(reply: Str, expected: Str) {
  if reply != expected {
    panic("expected {expected.first_bytes(300)}, and got {reply.first_bytes(300)}")
  }
}
