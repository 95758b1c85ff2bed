// Starts the built server and talks to it, for the scripts beside this file.
import exec
import net

pub fn data_folder(port: net.Port) -> Path { "data-{port}" }

pub fn start_server(port: net.Port, file: Str, memory: Literal? = none) -> exec.Child {
  program = Env.get("PROGRAM") else panic("PROGRAM isn't set")
  arguments: List<Text> = [
    "--listen",
    "127.0.0.1:{port}",
    "--data",
    "{data_folder(port)}",
    "--volume",
    file,
  ]

  var settings: List<exec.EnvVar> = [
    exec.EnvVar { name: "RESEARCHERS", value: "ann:ann-0123456789abcdef" },
  ]
  if memory is some(limit) {
    settings.push(exec.EnvVar { name: "STET_MEMORY", value: "{limit}" })
  }

  options = exec.Start { output: :pipe, error: :inherit, settings }

  :started(server) =
    exec.start(exec.any_program(program, arguments), options) else panic("the server didn't start")
  server
}

pub fn is_listening(server: exec.Child) -> Bool { Exec.stream(server, :output)?.next() is not none }

// Starts the server on volume.txt, and waits until it's ready.
pub fn start_with_memory(port: net.Port, memory: Literal?) -> exec.Child {
  server = start_server(port, "volume.txt", memory)
  if not is_listening(server) { panic("the server didn't start") }
  server
}

pub fn connect(port: net.Port) -> net.Conn {
  client = net.connect("127.0.0.1", port)
  check(send(client, "HELLO ann-0123456789abcdef"), "OK ann")
  client
}

// The server never has a second line on its way here.
pub fn receive(client: net.Conn) -> Text {
  var line = List<u8>()
  while not line.ends_with("\n") { line.extend(client.next() else panic("the server hung up")) }
  line.utf8_lossy().trim_end()
}

pub fn send(client: net.Conn, line: Str) -> Text {
  client.add("{line}\n".bytes)
  receive(client)
}

// Reads until this many lines have come, and expects that no more are on their way.
pub fn receive_lines(client: net.Conn, count: Size) -> List<Text> {
  var lines = List<Text>()
  while lines.size < count { lines += receive(client).lines().map(line => "{line}") }
  lines
}

// Returns about the longest split of these fragments.
pub fn long_split(first: Str, second: Str) -> Text {
  "SPLIT {"{first},".repeat(64_000 / (first.size + 1))}{first} {second}"
}

// Splits two fragments that are in different cells, and withdraws that, until the memory is full.
// Returns the number of the last edit that was made.
pub fn fill_history(client: net.Conn, first: Str, second: Str) -> Int {
  split = long_split(first, second)
  var last = 0
  loop {
    reply = send(client, split)
    if reply == "ERR unsaved" { return last }
    last = reply.words().get(1)?.to_int() else panic("a split got {reply.first_bytes(300)}")
    last += 1
    check(send(client, "WITHDRAW {last - 1}"), "OK {last} ")
  }
}

pub fn check(reply: Str, part: Str) {
  if not reply.contains(part) { panic("expected {part} in {reply.first_bytes(300)}") }
}

pub fn check_one_of(reply: Str, expected: [Str]) {
  if not expected.any(it => it == reply) {
    panic("expected {expected[0].first_bytes(300)}, and got {reply.first_bytes(300)}")
  }
}
