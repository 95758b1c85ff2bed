// These tests run the real main on a simulated network, disk and clock.
import server/scenarios {
  checkpoint, power_loss, send_sigterm, set_disk_fault, start, wait, write_bytes,
}
import ./helpers { sample }

with scenarios

const researchers =
  "RESEARCHERS=ann:ann-0123456789abcdef,bo:bo-0123456789abcdef,cy:cy-0123456789abcdef"

// Starts the server, with ann and bo signed in on connections of those names.
fn with_server(scenario: fn()) {
  scenarios.run(
    main,
    settings: [
      researchers,
      "--listen",
      "127.0.0.1:8090",
      "--data",
      "data",
      "--volume",
      "sample.txt",
    ],
    files: [("sample.txt", sample), ("other.txt", "link 1 2 1\n"), ("bad.txt", "link 1 1 1\n")],
    () => {
      for name in ["ann", "bo"] { sign_in(name, name) }
      scenario()
    },
  )
}

// Sends a line on the named connection, which stays open, and returns what comes back.
fn send(connection: Str, line: Str) -> Text {
  write_bytes(connection, "{line}\n", 10s).bytes().utf8_lossy().trim_end()
}

fn sign_in(connection: Str, name: Str) {
  expect send(connection, "HELLO {name}-0123456789abcdef") == "OK {name}"
}

fn restart_with(arguments: List<Text>) { start(["--listen", "127.0.0.1:8090"] + arguments) }

test "a fragment's links are listed with their scores" {
  with_server(() => {
    expect send("ann", "LINKS 2") == "OK 1:0.95:joined,3:0.9:joined,4:0.7:joined,8:0.2:apart"
    expect send("ann", "LINKS 10") == "OK -"
    expect send("ann", "LINKS x") == "ERR syntax"
  })
}

test "the cells start out as the pieces that strong links hold together" {
  with_server(() => {
    expect send("ann", "CELLS") == "OK c1:#3cf06f:7,c2:#a23cf0:2,c3:#f0d53c:1"
    expect send("ann", "FIND 9") == "OK c2:#a23cf0:2"
    expect send("ann", "FRAGMENTS c1") == "OK 1,2,3,4,5,6,7"
    expect send("ann", "FRAGMENTS c3") == "OK 10"
    expect send("ann", "FIND 11") == "ERR missing 11"
    expect send("ann", "LINKS 11") == "ERR missing 11"
    expect send("ann", "FRAGMENTS c4") == "ERR missing c4"
  })
}

test "a client gets nothing without a researcher's token" {
  with_server(() => {
    greeting = each("CELLS", "HELLO", "HELLO ", "HELLO ann", "HELLO ann-0123456789abcdeg")
    reply = write_bytes("stranger", "{greeting}\nCELLS\n", 1s)
    expect reply.bytes() == "ERR denied\n" and reply.is_closed()
  })
}

test "only a client that has signed in may stay silent" {
  with_server(() => {
    expect write_bytes("stranger", "", 1m).bytes() == "BYE idle\n"
    wait(1h, jumps: 10)
    expect send("ann", "FRAGMENTS c2") == "OK 8,9"
  })
}

test "a line that isn't a command closes the connection, and the lines after it aren't run" {
  with_server(() => {
    reply = write_bytes("ann", "EHLO\nLINKS 2\n", 1s)
    expect reply.bytes() == "ERR unknown\n" and reply.is_closed()
    expect send("bo", "LINKS {"1".repeat(70_000)}") == "BYE too-long"
  })
}

test "a merge that was confirmed survives a power failure" {
  with_server(() => {
    expect send("ann", "MERGE 9 10") == "OK 1 ann merge c2,c3 c4:#a23cf0:3 9-10"
    power_loss()
    start([])
    sign_in("later", "bo")
    expect send("later", "CELLS") == "OK c1:#3cf06f:7,c4:#a23cf0:3"
  })
}

test "the volume is kept, so a later start needs no file" {
  with_server(() => {
    power_loss()
    restart_with(["--data", "data"])
    sign_in("later", "ann")
    expect send("later", "LINKS 9") == "OK 7:0.1:apart,8:0.9:joined"
  })
}

test "the server doesn't start with a missing, bad or different volume" {
  with_server(() => {
    power_loss()
    since = checkpoint()
    (arguments, message) = each(
      ("--data new", "has no volume yet"),
      ("--data new --volume lost.txt", "can't read the volume"),
      ("--data new --volume bad.txt", "line 1 of the volume"),
      ("--data data --volume other.txt", "has a different volume"),
    )
    restart_with(arguments.words().map(word => "{word}"))
    expect since.exit_codes() == [2] and since.was_logged(message)
  })
}

test "the server doesn't start if a researcher's name could pass for other words of a reply" {
  with_server(() => {
    power_loss()
    since = checkpoint()
    start(["RESEARCHERS=ann lee:ann-0123456789abcdef"])
    expect since.exit_codes() == [2] and since.was_logged("a researcher's name")
  })
}

// ## Viewers

// Returns what arrives on a connection within a second, unasked.
fn receive(connection: Str) -> Text {
  write_bytes(connection, "", 1s).bytes().utf8_lossy().trim_end()
}

test "a viewer follows a cell through merges and splits, and isn't told of other cells" {
  with_server(() => {
    expect send("bo", "WATCH 8") == "OK c2:#a23cf0:2"
    _ = send("ann", "SPLIT 1 7")
    expect receive("bo") == ""

    _ = send("ann", "MERGE 9 10")
    expect receive("bo") == "CHANGED 2 ann merge c2,c3 c6:#a23cf0:3 9-10"
    _ = send("ann", "SPLIT 8 10")
    expect receive("bo") == "CHANGED 3 ann split c6 c7:#f0ed3c:1,c8:#a23cf0:2 8-9 0.9 8 10"
    _ = send("ann", "MERGE 7 9")
    expect receive("bo") == "CHANGED 4 ann merge c5,c8 c9:#f03ca5:5 7-9"
  })
}

test "a viewer is told of its own edit once, before the reply" {
  with_server(() => {
    for cell in ["c2", "c3"] { _ = send("ann", "WATCH {cell}") }
    merge = "1 ann merge c2,c3 c4:#a23cf0:3 9-10"
    expect send("ann", "MERGE 9 10") == "CHANGED {merge}\nOK {merge}"
  })
}

test "an outdated cell is traced when it's watched or unwatched" {
  with_server(() => {
    _ = send("ann", "SPLIT 1 7")
    expect send("bo", "WATCH c1") == "OK c4:#3cf06f:4,c5:#f03ca5:3"
    _ = send("ann", "MERGE 7 10")
    expect receive("bo").starts_with("CHANGED 2 ")

    expect send("bo", "UNWATCH c1") == "OK c4:#3cf06f:4,c6:#f03ca5:4"
    _ = send("ann", "MERGE 1 8")
    expect receive("bo") == ""
    expect send("bo", "WATCH c9") == "ERR missing c9"
  })
}

test "a refusal doesn't name a cell before that cell is on disk" {
  with_server(() => {
    _ = send("bo", "WATCH c2")
    set_disk_fault(:slow(5s))
    expect write_bytes("ann", "MERGE 9 10\n", 1s).bytes() == ""
    expect write_bytes("bo", "MERGE 8 10\n", 1s).bytes() == ""
    wait(20s)
    expect receive("bo") == "CHANGED 1 ann merge c2,c3 c4:#a23cf0:3 9-10\nERR same c4"
  })
}

test "a shutdown tells a viewer, and doesn't wait for it" {
  with_server(() => {
    _ = send("bo", "WATCH c2")
    since = checkpoint()
    send_sigterm()
    expect since.exit_codes() == [0] and checkpoint().at - since.at < 3_000
    expect receive("bo") == "BYE shutdown"
  })
}
