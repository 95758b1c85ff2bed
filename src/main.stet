// RESEARCHERS=NAME:TOKEN,… tracing --listen HOST:PORT --data DIR [--volume FILE]
//
// A server where researchers merge and split fragments of nerve cells. README.md has the protocol.
import cli
import codec
import io
import net
import sha256
import system
import tasks
import server/config
import server/listener
import server/rules
import server/saved_state
import ./researchers
import ./state { database }
import ./talk
import ./volume

data Options is cli.Cli {
  listen: net.Address,  // where clients connect
  data: cli.File,       // the folder that keeps the volume and its edits
  volume: cli.File?,    // the fragments and links to start from, if the folder is new
}

// The exit code is 2 for a bad setting or volume, 3 if the data is in use, 4 if it's damaged, and 1
// for any other failure.
fn main() { run(talk.options) }

fn run(limits: listener.Options) {
  system.private_file_modes()  // so that this machine's other users can't read what it saves
  options = cli.read<Options>("tracing")
  tokens = researchers.read_tokens()
  with saved_state.Store = database.open_in(options.data.path()) {
    if options.volume is some(file) { load_volume(file.path()) }
    if database.state().volume_digest is none {
      fail config.exit_error(2, "the data folder has no volume yet, so pass --volume")
    }

    database.upkeep().run(() => serve(options.listen, limits, tokens))
  }
}

// A folder keeps its first volume for good, since its edits mean nothing in any other.
fn load_volume(path: Path) {
  text = io.read_text(path, volume.max_file_size) catch e {
    fail config.exit_error(2, "can't read the volume: {e}")
  }

  digest = codec.hex(sha256.sha256(text))
  if database.state().volume_digest is some(saved) {
    if saved != digest {
      fail config.exit_error(2, "the data folder has a different volume")
    }

    return
  }

  parsed = volume.parse(text) catch e {
    fail config.exit_error(2, "line {e.line_number} of the volume: {e.problem.message}")
  }

  if parsed.fragments.is_empty() { fail config.exit_error(2, "the volume has no fragments") }
  database.change(rules.no_caller(), (state, _) => state.load(parsed, digest))
}

fn serve(address: net.Address, limits: listener.Options, tokens: config.Tokens) {
  has_listened = listener.serve(
    address.host,
    address.port,
    limits,
    port => Console.line("listening on {address.line_with_port(port)}"),
    connection => talk.handle_connection(edit connection, tokens),
    talk.send_goodbye,
  )
  if not has_listened { tasks.quit(1) }
}
