// Helpers for scenes: tests that run the real main on a simulated network, disk and clock.
import tasks
import server/scenarios { close, kill, power_loss, start, write_bytes }
import ./helpers { sample }
import ./main

const researchers =
  "RESEARCHERS=ann:ann-0123456789abcdef,bo:bo-0123456789abcdef,cy:cy-0123456789abcdef,"
    + "visitor:visitor-0123456789abcdef"

pub const settings: [Str] = [
  researchers,
  "--listen",
  "127.0.0.1:8090",
  "--data",
  "data",
  "--volume",
  "sample.txt",
]

// Starts the server on the sample, with ann and bo signed in on connections of those names.
pub fn with_server(scenario: fn()) {
  scenarios.run(main.main, settings: settings, files: [("sample.txt", sample)], () => {
    sign_in_ann_and_bo()
    scenario()
  })
}

pub type Crash = power_loss | kill

pub fn crash(how: Crash) {
  match how {
    :power_loss => power_loss()
    :kill => kill()
  }
}

// Crashes the server, and starts it with any changes to its settings. ann and bo sign in again.
pub fn restart(how: Crash, changes: [Text] = []) {
  crash(how)
  for name in ["ann", "bo"] { close(name) }
  start(changes)
  sign_in_ann_and_bo()
}

pub fn sign_in_ann_and_bo() {
  for name in ["ann", "bo"] { sign_in(name, name) }
}

pub fn sign_in(connection: Str, name: Str) {
  expect send(connection, "HELLO {name}-0123456789abcdef") == "OK {name}"
}

// Sends a line on the named connection, which stays open, and returns what comes back.
pub fn send(connection: Str, line: Str) -> Text {
  write_bytes(connection, "{line}\n", 10s).bytes().utf8_lossy().trim_end()
}

// Sends each line on its own connection at the same time, and returns the replies.
pub fn send_together(requests: [(Str, Str)]) -> List<Text> {
  tasks.map(requests, ((connection, line)) => send(connection, line))
}

// Returns what arrives on a connection within a second, unasked.
pub fn receive(connection: Str) -> Text {
  write_bytes(connection, "", 1s).bytes().utf8_lossy().trim_end()
}
