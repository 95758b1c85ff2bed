// Scenes of starting the server, with its settings and its volume.
import server/scenarios { checkpoint, close, start, wait, write_bytes, write_file }
import ./helpers { sample }
import ./scenes {
  Crash, crash, receive, restart, send, settings, sign_in, sign_in_ann_and_bo, with_server,
}

with scenarios

// Returns a whole command line, which replaces the first start's.
fn flags(rest: Str) -> List<Text> {
  "--listen 127.0.0.1:8090 {rest}".words().map(word => "{word}")
}

// Saves a volume, and returns the flags that load it into the folder "new".
fn new_volume(text: [u8]) -> List<Text> {
  write_file("new.txt", text)
  flags("--data new --volume new.txt")
}

// Restarts the server with a bad setting or volume, for which it has to log this and exit with 2.
fn expect_refused_start(how: Crash, changes: [Text], message: Str) {
  crash(how)
  since = checkpoint()
  start(changes)
  expect since.exit_codes() == [2] and since.was_logged(message)
}

// ## The volume

test "the cells start out as the pieces that strong links hold together" {
  with_server(() => {
    expect send("ann", "CELLS") == "OK c1:#3cf06f:7,c2:#a23cf0:2,c3:#f0d53c:1"
    expect send("ann", "FIND 9") == "OK c2:#a23cf0:2"
    expect send("ann", "FRAGMENTS c1") == "OK 1,2,3,4,5,6,7"
    expect send("ann", "FRAGMENTS c3") == "OK 10"
    expect send("ann", "FIND 11") == "ERR missing 11"
    expect send("ann", "LINKS 11") == "ERR missing 11"
    expect send("ann", "FRAGMENTS c4") == "ERR missing c4"
  })
}

test "the volume is kept, so a later start needs no file" {
  with_server(() => {
    restart(:power_loss, flags("--data data"))
    expect send("ann", "LINKS 9") == "OK 7:0.1:apart,8:0.9:joined"
  })
}

test "the server doesn't start with a missing, bad or different volume" {
  with_server(() => {
    write_file("other.txt", "link 1 2 1\n")
    write_file("bad.txt", "link 1 1 1\n")
    (arguments, message) = each(
      ("--data new", "has no volume yet"),
      ("--data new --volume lost.txt", "can't read the volume"),
      ("--data new --volume bad.txt", "line 1 of the volume"),
      ("--data data --volume other.txt", "has a different volume"),
    )
    expect_refused_start(:power_loss, flags(arguments), message)
  })
}

test "a volume's lines may end with just CR" {
  with_server(() => {
    (text, cells) = each(
      (sample.utf8_lossy().replace("\n", "\r"), "OK c1:#3cf06f:7,c2:#a23cf0:2,c3:#f0d53c:1"),
      ("link 1 2 0.9\n# more\rlink 2 3 0.9\r", "OK c1:#3cf06f:3"),
    )
    restart(:kill, new_volume(text))
    expect send("ann", "CELLS") == cells
  })
}

test "a volume may begin with a byte order mark, and its last threshold applies to every link" {
  with_server(() => {
    text = "threshold 0.3\nlink 1 2 0.6\nlink 2 3 0.7\nthreshold 0.7\n"
    restart(:kill, new_volume(concat([[0xef, 0xbb, 0xbf], text])))
    expect send("ann", "LINKS 2") == "OK 1:0.6:apart,3:0.7:joined"
    expect send("ann", "CELLS") == "OK c1:#3cf06f:1,c2:#a23cf0:2"
  })
}

test "CRLF and CR each count as one line in a volume's error" {
  with_server(() => {
    changes = new_volume("link 1 2 0.9\r\nlink 2 3 0.9\rlink 3 3 0.9")
    expect_refused_start(:kill, changes, "line 3 of the volume")
  })
}

test "a volume with no fragments is refused, and the folder can still take another" {
  with_server(() => {
    changes = new_volume(each("", "# none\nthreshold 0.4\n"))
    expect_refused_start(:kill, changes, "the volume has no fragments")

    start(flags("--data new --volume sample.txt"))
    sign_in("later", "ann")
    expect send("later", "FIND 1") == "OK c1:#3cf06f:7"
  })
}

// An older build accepted an empty file, and left its folder as this does.
fn run_on_empty_folder() -> u8 {
  {
    with saved_state.Store = database.open_in("data") {
      if database.state().volume_digest is none {
        digest = codec.hex(sha256.sha256(""))
        database.change(rules.no_caller(), (state, _) => state.load(volume.Volume {}, digest))
      }

      database.close()
    }
  } catch _ {
    return 1
  }

  main()
}

test "a folder that already has an empty volume still opens" {
  scenarios.run(run_on_empty_folder, settings: settings, files: [("sample.txt", "")], () => {
    sign_in_ann_and_bo()
    if each(true, false) { restart(:kill, flags("--data data")) }
    expect send("ann", "CELLS") == "OK -"
  })
}

// ## Settings

test "the server doesn't start if a researcher's name could pass for other words of a reply" {
  with_server(() => {
    changes: List<Text> = ["RESEARCHERS=ann lee:ann-0123456789abcdef"]
    expect_refused_start(:power_loss, changes, "a researcher's name")
  })
}

test "a name that's given a new token keeps its separations, and its old token is denied" {
  with_server(() => {
    _ = send("ann", "SPLIT 1 7")
    crash(:kill)
    start(["RESEARCHERS=ann:new-0123456789abcdef"])
    expect send("old", "HELLO ann-0123456789abcdef") == "ERR denied"
    expect send("new", "HELLO new-0123456789abcdef") == "OK ann"
    expect send("new", "WITHDRAW 1") == "OK 2 ann withdraw - - 1"
  })
}

fn run_with_two_places() -> u8 {
  run(listener.Options { ..talk.options, max_connections: 2 }) catch _ { return 1 }
  0
}

test "a full server turns a newcomer away, and keeps the researchers who have signed in" {
  scenarios.run(run_with_two_places, settings: settings, files: [("sample.txt", sample)], () => {
    sign_in_ann_and_bo()
    _ = send("bo", "WATCH c2")
    wait(1m)
    reply = write_bytes("third", "", 10s)
    expect reply.bytes() == "BYE full\n" and reply.is_closed()

    _ = send("ann", "MERGE 9 10")
    expect receive("bo") == "CHANGED 1 ann merge c2,c3 c4:#a23cf0:3 9-10"
    close("bo")
    wait(5s)
    sign_in("later", "bo")
  })
}
