// Runs the built server for a script. A script starts in an empty folder, with the program's path
// in PROGRAM and a free port in PORT.
import exec
import io
import net
import settings
import ./client { check_equal, send }

const token: Literal = "ann-0123456789abcdef"

// Where a server runs: a port, with a volume file and a data folder of its own.
pub type Lab { port: net.Port }

// Calls `f` with a new lab, and then removes its data folder. Labs that are in use at the same time
// need different numbers.
pub fn with_lab<R: Owned, E>(volume: [u8], number: Size = 0, f: fn(Lab) -> R fails E) -> R {
  lab = Lab { port: free_port(number) }
  lab.save_volume(volume)
  outcome = f(lab)
  io.remove_tree(lab.data_folder())
  outcome
}

pub fn free_port(number: Size) -> net.Port {
  first = settings.port("PORT") else panic("PORT isn't set")
  net.Port(Int(first) + number)
}

fn Lab.data_folder(self) -> Path { "data-{@port}" }

fn Lab.volume_file(self) -> Path { "volume-{@port}.txt" }

pub fn Lab.save_volume(self, volume: [u8]) { io.save(@volume_file(), volume) }

// Calls `f` while a server is running, and then kills that. `memory` is its STET_MEMORY, if any.
pub fn Lab.with_server<R: Owned, E>(self, memory: Literal? = none, f: fn() -> R fails E) -> R {
  server = @start(memory)
  outcome = f()
  _ = exec.stop(server, :kill, 10s)
  outcome
}

// Starts a server, and waits until it's listening.
pub fn Lab.start(self, memory: Literal? = none) -> exec.Child {
  server = @launch(@port, memory)
  if not is_listening(server) { panic("the server didn't start") }
  server
}

// Starts a server on the lab's files, which has to exit with this code and never listen.
pub fn Lab.check_refused_start(self, port: net.Port, exit_code: Int) {
  server = @launch(port, none)
  if is_listening(server) { panic("the server started") }
  :exited(code) = exec.wait_for_end(server) else panic("the server didn't exit")
  if code != exit_code { panic("expected exit code {exit_code}, and got {code}") }
}

fn Lab.launch(self, port: net.Port, memory: Literal?) -> exec.Child {
  program = Env.get("PROGRAM") else panic("PROGRAM isn't set")
  arguments: List<Text> = [
    "--listen",
    "127.0.0.1:{port}",
    "--data",
    "{@data_folder()}",
    "--volume",
    "{@volume_file()}",
  ]

  var variables: List<exec.EnvVar> = [exec.EnvVar { name: "RESEARCHERS", value: "ann:{token}" }]
  if memory is some(limit) {
    variables.push(exec.EnvVar { name: "STET_MEMORY", value: "{limit}" })
  }

  options = exec.Start { output: :pipe, error: :inherit, settings: variables }
  :started(server) =
    exec.start(exec.any_program(program, arguments), options) else panic("PROGRAM can't be run")
  server
}

fn is_listening(server: exec.Child) -> Bool { Exec.stream(server, :output)?.next() is not none }

// Returns a new connection, on which ann has signed in.
pub fn Lab.connect(self) -> net.Conn {
  connection = net.connect("127.0.0.1", @port)
  check_equal(send(connection, "HELLO {token}"), "OK ann")
  connection
}

// Returns this many connections, which are each watching all of these fragments.
pub fn Lab.viewers_of(self, fragments: [Int], count: Size) -> List<net.Conn> {
  var viewers = List<net.Conn>()
  for _ in 0..count { viewers.push(@connect()) }
  for viewer in viewers {
    for fragment in fragments {
      client.check_contains(send(viewer, "WATCH {fragment}"), "OK c")
    }
  }

  viewers
}
