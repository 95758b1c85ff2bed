// Scenes in which the server ends a connection.
import server/scenarios { checkpoint, send_sigterm, set_disk_fault, wait, write_bytes }
import ./scenes { receive, send, with_server }

with scenarios

// ## Lines that aren't commands

test "a line that isn't a command closes the connection, and the lines after it aren't run" {
  with_server(() => {
    reply = write_bytes("ann", "EHLO\nLINKS 2\n", 1s)
    expect reply.bytes() == "ERR unknown\n" and reply.is_closed()
    expect send("bo", "LINKS {"1".repeat(70_000)}") == "BYE too-long"
  })
}

test "a line that isn't text closes the connection, even if it begins with a command" {
  with_server(() => {
    reply = write_bytes("ann", concat(["LINKS ", [0xff], "\nLINKS 2\n"]), 1s)
    expect reply.bytes() == "ERR unknown\n" and reply.is_closed()
  })
}

test "whatever follows PREVIEW, the connection stays open" {
  with_server(() => {
    reply = write_bytes("ann", concat(["PREVIEW MERGE 1 ", [0xff], "\nLINKS 10\n"]), 1s)
    expect reply.bytes() == "ERR syntax\nOK -\n" and not reply.is_closed()
  })
}

// ## Shutdowns

test "a shutdown tells a viewer, and doesn't wait for it" {
  with_server(() => {
    _ = send("bo", "WATCH c2")
    since = checkpoint()
    send_sigterm()
    expect since.exit_codes() == [0] and checkpoint().at - since.at < 3_000
    expect receive("bo") == "BYE shutdown"
  })
}

test "a client that's partway through a long line is told of a shutdown" {
  with_server(() => {
    expect write_bytes("bo", "LINKS{" ".repeat(10_000)}", 1s).bytes() == ""
    send_sigterm()
    expect receive("bo") == "BYE shutdown"
  })
}

test "a shutdown answers the edits that have arrived, even if they came during a notice" {
  with_server(() => {
    _ = send("ann", "WATCH c2")
    for round in 0..each(0, 3) {
      _ = send("bo", "SPLIT {"8,".repeat(30_000)}8 9")
      _ = send("bo", "UNDO {2 * round + 1}")
    }

    set_disk_fault(:slow(500ms))
    _ = write_bytes("ann", "SCORE 6 7 0.1\nSCORE 6 7 0.2\n", 100ms)
    wait(each(0s, 600ms))
    send_sigterm()
    answers = receive("ann").lines().map(line => "{line.cut_text("6-7 ").1 else line}")
    expect answers == ["0.8 0.1", "0.1 0.2", "BYE shutdown"]
  })
}
