// Times requests on the built server. A split touches about as many rows as loading the volume
// does, so that sets its time limit on any machine.
import tasks
import ./client { check_contains, send }
import ./lab { Lab, with_lab }

// Checks that each request's reply has the text that's paired with it. Returns false if any is
// late.
pub fn are_in_time(name: Str, volume: Str, cases: [(Text, Str)]) -> Bool {
  replies = tasks.map_index(cases.size, i => {
    with_lab(volume, number: i, lab => reply_in_time(lab, cases[i].0))
  })

  for i, (request, expected) in cases {
    if replies[i] is some(reply) {
      check_contains(reply, expected)
    } else {
      Console.print("too slow: {name} {request.first_bytes(30)}")
    }
  }

  not replies.has(none)
}

pub fn split_of(groups: Str) -> (Text, Str) { ("SPLIT {groups}", "OK 1 ann split c1 ") }

// Returns the reply to a request on a new server, or none if it's late.
fn reply_in_time(lab: Lab, request: Str) -> Text? {
  started = Clock.monotonic()
  lab.with_server(() => {
    limit = 10 * (Clock.monotonic() - started)
    editor = lab.connect()
    some(tasks.limit_waits(limit, () => send(editor, request))) catch e {
      if e.cause is not :timed_out { fail e }
      none
    }
  })
}
