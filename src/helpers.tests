// Runs requests on a State as requests.stet does, but with no network and no disk.
import server/saved_state
import ./edits
import ./protocol
import ./queries
import ./replies
import ./state { State }
import ./volume

pub const sample: [u8] = embed "../sample/volume.txt"

pub fn state_from(text: [u8]) -> State {
  var state = State()
  state.load(volume.parse(text.utf8_lossy()) catch _ { panic("a bad volume") }, "digest")
  state
}

// Returns the reply. A refused request's draft is discarded.
pub fn send(edit state: State, line: Str, researcher: Str = "ann") -> Text {
  var draft = copy state
  reply = respond(edit draft, researcher, line) catch refusal { return refusal.reply() }
  expect broken_rule(state, draft) is none
  state = draft
  "OK {reply}"
}

pub fn broken_rule(before: State, after: State) -> Text? {
  var tx = saved_state.fake_tx("", Moment.epoch())
  saved_state.run_rules(before, after, edit tx)
  (try tx.broken_rule).operator_message()
}

fn respond(edit state: State, researcher: Str, line: Str) -> Text {
  match protocol.parse(line) {
    :query(query) => queries.run(state, query)
    :command(command) => {
      id = edits.run(edit state, researcher, command)
      replies.describe_edit(state, id)
    }
    :preview(command) => {
      var draft = copy state
      id = edits.run(edit draft, researcher, command)
      replies.describe_preview(draft, id)
    }
    :watch(_) | :unwatch(_) => panic("that needs a connection")
  }
}

// Returns the sample volume after these requests, which all have to succeed.
pub fn sample_after(lines: [Str]) -> State {
  var state = state_from(sample)
  for line in lines { expect send(edit state, line).starts_with("OK ") }
  state
}
