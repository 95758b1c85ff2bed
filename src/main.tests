// These tests run the real main on a simulated network, disk and clock.
import random
import runtime
import tasks
import server/scenarios {
  Checkpoint, checkpoint, close, count_writes_containing, kill, power_loss, send_sigterm,
  set_disk_fault, start, wait, write_bytes, write_bytes_until, write_file,
}
import ./helpers { sample }
import ./scenes {
  Crash, crash, receive, restart, send, send_together, settings, sign_in, sign_in_ann_and_bo,
  with_server,
}

with scenarios

// Returns a whole command line, which replaces the first start's.
fn flags(rest: Str) -> List<Text> {
  "--listen 127.0.0.1:8090 {rest}".words().map(word => "{word}")
}

// Saves a volume, and returns the flags that load it into the folder "new".
fn new_volume(text: [u8]) -> List<Text> {
  write_file("new.txt", text)
  flags("--data new --volume new.txt")
}

// Restarts the server with a bad setting or volume, for which it has to log this and exit with 2.
fn expect_refused_start(how: Crash, changes: [Text], message: Str) {
  crash(how)
  since = checkpoint()
  start(changes)
  expect since.exit_codes() == [2] and since.was_logged(message)
}

test "a fragment's links are listed with their scores" {
  with_server(() => {
    expect send("ann", "LINKS 2") == "OK 1:0.95:joined,3:0.9:joined,4:0.7:joined,8:0.2:apart"
    expect send("ann", "LINKS 10") == "OK -"
    expect send("ann", "LINKS x") == "ERR syntax"
  })
}

test "the cells start out as the pieces that strong links hold together" {
  with_server(() => {
    expect send("ann", "CELLS") == "OK c1:#3cf06f:7,c2:#a23cf0:2,c3:#f0d53c:1"
    expect send("ann", "FIND 9") == "OK c2:#a23cf0:2"
    expect send("ann", "FRAGMENTS c1") == "OK 1,2,3,4,5,6,7"
    expect send("ann", "FRAGMENTS c3") == "OK 10"
    expect send("ann", "FIND 11") == "ERR missing 11"
    expect send("ann", "LINKS 11") == "ERR missing 11"
    expect send("ann", "FRAGMENTS c4") == "ERR missing c4"
  })
}

test "a client gets nothing without a researcher's token" {
  with_server(() => {
    greeting = each("CELLS", "HELLO", "HELLO ", "HELLO ann", "HELLO ann-0123456789abcdeg")
    reply = write_bytes("stranger", "{greeting}\nCELLS\n", 1s)
    expect reply.bytes() == "ERR denied\n" and reply.is_closed()
  })
}

test "no token is logged, saved or sent back" {
  with_server(() => {
    (secret, since) = ("0123456789abcde", checkpoint())
    expect send("stranger", "HELLO ann-{secret}g") == "ERR denied"
    expect send("bo", "HELLO bo-{secret}f") == "ERR unknown"
    sign_in("visitor", "visitor")
    expect send("visitor", "SPLIT 1 10") == "OK 1 visitor split - - - 0 1 10"
    expect send("ann", "WITHDRAW 1") == "ERR forbidden visitor"
    set_disk_fault(:full)
    expect send("ann", "MERGE 9 10") == "ERR unsaved"

    expect since.places_reached("can't save") == [:log] and count_writes_containing("visitor") > 0
    expect Checkpoint {}.places_reached(secret).is_empty() and count_writes_containing(secret) == 0
  })
}

fn run_with_two_places() -> u8 {
  run(listener.Options { ..talk.options, max_connections: 2 }) catch _ { return 1 }
  0
}

test "a full server turns a newcomer away, and keeps the researchers who have signed in" {
  scenarios.run(run_with_two_places, settings: settings, files: [("sample.txt", sample)], () => {
    sign_in_ann_and_bo()
    _ = send("bo", "WATCH c2")
    wait(1m)
    reply = write_bytes("third", "", 10s)
    expect reply.bytes() == "BYE full\n" and reply.is_closed()

    _ = send("ann", "MERGE 9 10")
    expect receive("bo") == "CHANGED 1 ann merge c2,c3 c4:#a23cf0:3 9-10"
    close("bo")
    wait(5s)
    sign_in("later", "bo")
  })
}

test "only a client that has signed in may stay silent" {
  with_server(() => {
    expect write_bytes("stranger", "", 1m).bytes() == "BYE idle\n"
    wait(1h, jumps: 10)
    expect send("ann", "FRAGMENTS c2") == "OK 8,9"
  })
}

test "a line that isn't a command closes the connection, and the lines after it aren't run" {
  with_server(() => {
    reply = write_bytes("ann", "EHLO\nLINKS 2\n", 1s)
    expect reply.bytes() == "ERR unknown\n" and reply.is_closed()
    expect send("bo", "LINKS {"1".repeat(70_000)}") == "BYE too-long"
  })
}

test "a line of up to 64 KB is read whole, wherever its words fall" {
  with_server(() => {
    (size, ending) = (each(4_096, 4_097, 4_099, 4_103, 8_193, 65_535, 65_536), each("", "\r"))
    line = each("LINKS 10".pad_start(size), "LINKS{"10".pad_start(size - 5)}")
    expect send("ann", "{line}{ending}") == "OK -"
    expect send("ann", "{"LINKS 10".pad_start(65_537)}{ending}") == "BYE too-long"
  })
}

test "a long line has 30 s in all, and its client is told of edits meanwhile" {
  with_server(() => {
    _ = send("bo", "WATCH c2")
    part = " ".repeat(5_000)
    expect write_bytes("bo", "LINKS{part}", 1s).bytes() == ""
    _ = send("ann", "MERGE 9 10")
    expect receive("bo") == "CHANGED 1 ann merge c2,c3 c4:#a23cf0:3 9-10"
    expect send("bo", "1") == "OK 2:0.95:joined,8:0.4:apart"

    for _ in 0..2 { expect write_bytes("bo", part, 12s).bytes() == "" }
    expect write_bytes("bo", part, 12s).bytes() == "BYE idle\n"
  })
}

test "a client that's partway through a long line is told of a shutdown" {
  with_server(() => {
    expect write_bytes("bo", "LINKS{" ".repeat(10_000)}", 1s).bytes() == ""
    send_sigterm()
    expect receive("bo") == "BYE shutdown"
  })
}

test "a shutdown answers the edits that have arrived, even if they came during a notice" {
  with_server(() => {
    _ = send("ann", "WATCH c2")
    for round in 0..each(0, 3) {
      _ = send("bo", "SPLIT {"8,".repeat(30_000)}8 9")
      _ = send("bo", "UNDO {2 * round + 1}")
    }

    set_disk_fault(:slow(500ms))
    _ = write_bytes("ann", "SCORE 6 7 0.1\nSCORE 6 7 0.2\n", 100ms)
    wait(each(0s, 600ms))
    send_sigterm()
    answers = receive("ann").lines().map(line => "{line.cut_text("6-7 ").1 else line}")
    expect answers == ["0.8 0.1", "0.1 0.2", "BYE shutdown"]
  })
}

test "a line that isn't text closes the connection, even if it begins with a command" {
  with_server(() => {
    reply = write_bytes("ann", concat(["LINKS ", [0xff], "\nLINKS 2\n"]), 1s)
    expect reply.bytes() == "ERR unknown\n" and reply.is_closed()
  })
}

test "a merge that was confirmed survives a power failure" {
  with_server(() => {
    expect send("ann", "MERGE 9 10") == "OK 1 ann merge c2,c3 c4:#a23cf0:3 9-10"
    restart(:power_loss)
    expect send("bo", "CELLS") == "OK c1:#3cf06f:7,c4:#a23cf0:3"
  })
}

test "the volume is kept, so a later start needs no file" {
  with_server(() => {
    restart(:power_loss, flags("--data data"))
    expect send("ann", "LINKS 9") == "OK 7:0.1:apart,8:0.9:joined"
  })
}

test "the server doesn't start with a missing, bad or different volume" {
  with_server(() => {
    write_file("other.txt", "link 1 2 1\n")
    write_file("bad.txt", "link 1 1 1\n")
    (arguments, message) = each(
      ("--data new", "has no volume yet"),
      ("--data new --volume lost.txt", "can't read the volume"),
      ("--data new --volume bad.txt", "line 1 of the volume"),
      ("--data data --volume other.txt", "has a different volume"),
    )
    expect_refused_start(:power_loss, flags(arguments), message)
  })
}

test "a volume's lines may end with just CR" {
  with_server(() => {
    (text, cells) = each(
      (sample.utf8_lossy().replace("\n", "\r"), "OK c1:#3cf06f:7,c2:#a23cf0:2,c3:#f0d53c:1"),
      ("link 1 2 0.9\n# more\rlink 2 3 0.9\r", "OK c1:#3cf06f:3"),
    )
    restart(:kill, new_volume(text))
    expect send("ann", "CELLS") == cells
  })
}

test "CRLF and CR each count as one line in a volume's error" {
  with_server(() => {
    changes = new_volume("link 1 2 0.9\r\nlink 2 3 0.9\rlink 3 3 0.9")
    expect_refused_start(:kill, changes, "line 3 of the volume")
  })
}

test "a volume with no fragments is refused, and the folder can still take another" {
  with_server(() => {
    changes = new_volume(each("", "# none\nthreshold 0.4\n"))
    expect_refused_start(:kill, changes, "the volume has no fragments")

    start(flags("--data new --volume sample.txt"))
    sign_in("later", "ann")
    expect send("later", "FIND 1") == "OK c1:#3cf06f:7"
  })
}

// An older build accepted an empty file, and left its folder as this does.
fn run_on_empty_folder() -> u8 {
  {
    with saved_state.Store = database.open_in("data") {
      if database.state().volume_digest is none {
        digest = codec.hex(sha256.sha256(""))
        database.change(rules.no_caller(), (state, _) => state.load(volume.Volume {}, digest))
      }

      database.close()
    }
  } catch _ {
    return 1
  }

  main()
}

test "a folder that already has an empty volume still opens" {
  scenarios.run(run_on_empty_folder, settings: settings, files: [("sample.txt", "")], () => {
    sign_in_ann_and_bo()
    if each(true, false) { restart(:kill, flags("--data data")) }
    expect send("ann", "CELLS") == "OK -"
  })
}

test "the server doesn't start if a researcher's name could pass for other words of a reply" {
  with_server(() => {
    changes: List<Text> = ["RESEARCHERS=ann lee:ann-0123456789abcdef"]
    expect_refused_start(:power_loss, changes, "a researcher's name")
  })
}

// ## Viewers

test "a viewer follows a cell through merges and splits, and isn't told of other cells" {
  with_server(() => {
    expect send("bo", "WATCH 8") == "OK c2:#a23cf0:2"
    _ = send("ann", "SPLIT 1 7")
    expect receive("bo") == ""

    _ = send("ann", "MERGE 9 10")
    expect receive("bo") == "CHANGED 2 ann merge c2,c3 c6:#a23cf0:3 9-10"
    _ = send("ann", "SPLIT 8 10")
    expect receive("bo") == "CHANGED 3 ann split c6 c7:#f0ed3c:1,c8:#a23cf0:2 8-9 0.9 8 10"
    _ = send("ann", "MERGE 7 9")
    expect receive("bo") == "CHANGED 4 ann merge c5,c8 c9:#f03ca5:5 7-9"
  })
}

test "a viewer isn't told of a split that has nothing left to cut" {
  with_server(() => {
    _ = send("bo", "SPLIT 2 4")
    _ = send("bo", "WATCH c1")
    expect send("ann", "SPLIT 1 7") == "OK 2 ann split - - - 0 1 7"
    expect receive("bo") == ""
  })
}

test "a viewer is told of its own edit once, before the reply" {
  with_server(() => {
    for cell in ["c2", "c3"] { _ = send("ann", "WATCH {cell}") }
    merge = "1 ann merge c2,c3 c4:#a23cf0:3 9-10"
    expect send("ann", "MERGE 9 10") == "CHANGED {merge}\nOK {merge}"
  })
}

test "an outdated cell is traced when it's watched or unwatched" {
  with_server(() => {
    _ = send("ann", "SPLIT 1 7")
    expect send("bo", "WATCH c1") == "OK c4:#3cf06f:4,c5:#f03ca5:3"
    _ = send("ann", "MERGE 7 10")
    expect receive("bo").starts_with("CHANGED 2 ")

    expect send("bo", "UNWATCH c1") == "OK c4:#3cf06f:4,c6:#f03ca5:4"
    _ = send("ann", "MERGE 1 8")
    expect receive("bo") == ""
    expect send("bo", "WATCH c9") == "ERR missing c9"
  })
}

test "a refusal doesn't name a cell before that cell is on disk" {
  with_server(() => {
    _ = send("bo", "WATCH c2")
    set_disk_fault(:slow(5s))
    expect write_bytes("ann", "MERGE 9 10\n", 1s).bytes() == ""
    expect write_bytes("bo", "MERGE 8 10\n", 1s).bytes() == ""
    wait(20s)
    expect receive("bo") == "CHANGED 1 ann merge c2,c3 c4:#a23cf0:3 9-10\nERR same c4"
  })
}

test "a shutdown tells a viewer, and doesn't wait for it" {
  with_server(() => {
    _ = send("bo", "WATCH c2")
    since = checkpoint()
    send_sigterm()
    expect since.exit_codes() == [0] and checkpoint().at - since.at < 3_000
    expect receive("bo") == "BYE shutdown"
  })
}

// ## A line's 30 seconds

const blanks = " ".repeat(5_000)
const merge_notice = "CHANGED 1 bo merge c2,c3 c4:#a23cf0:3 9-10\n"

// Has ann send this, and returns all that she gets until it's `time` after the checkpoint.
fn ann_gets(sent: Str, time: Duration, since: Checkpoint) -> Text {
  left = time - Duration.from_ms(checkpoint().at - since.at)
  write_bytes_until("ann", sent, left, _ => false).bytes().utf8_lossy()
}

test "a colleague's edit doesn't cut a long line's time short" {
  with_server(() => {
    _ = send("ann", "WATCH c2")
    since = checkpoint()
    expect ann_gets("LINKS{blanks}", 16s, since) == ""
    _ = send("bo", "MERGE 9 10")
    expect ann_gets("", 25s, since) == merge_notice
    expect send("ann", "1") == "OK 2:0.95:joined,8:0.4:apart"
  })
}

test "a notice gives a line no more time" {
  with_server(() => {
    _ = send("ann", "WATCH c2")
    since = checkpoint()
    expect ann_gets("LINKS", 10s, since) == ""
    expect ann_gets(blanks, 20s, since) == ""
    _ = send("bo", "MERGE 9 10")
    expect ann_gets("", 29s, since) == merge_notice
    expect ann_gets("", 31s, since) == "BYE idle\n"
  })
}

test "a merge that isn't whole 30 s after its first byte isn't made" {
  with_server(() => {
    since = checkpoint()
    expect ann_gets("MERGE", 20s, since) == ""
    expect ann_gets(each(blanks, " 1"), 29s, since) == ""
    wait(6s)
    expect send("ann", "9 10") == "BYE idle"
    expect send("bo", "EDIT 1") == "ERR missing 1"
  })
}

test "a line that never ends is dropped after 30 s, however much of it keeps coming" {
  with_server(() => {
    (since, part) = (checkpoint(), " ".repeat(each(1, 150, 2_000)))
    expect ann_gets("LINKS", 1s, since) == ""
    for second in 2..30 { expect ann_gets(part, 1s * second, since) == "" }
    expect ann_gets(part, 31s, since) == "BYE idle\n"
  })
}

test "a client may stay silent after a slow line" {
  with_server(() => {
    since = checkpoint()
    expect ann_gets("LINKS", 20s, since) == ""
    expect ann_gets(blanks, 25s, since) == ""
    expect ann_gets("10\n", 85s, since) == "OK -\n"
    expect send("ann", "LINKS 10") == "OK -"
  })
}

test "each line has its own 30 s" {
  with_server(() => {
    since = checkpoint()
    expect ann_gets("LINKS{blanks}", 20s, since) == ""
    expect ann_gets("10\n", 25s, since) == "OK -\n"
    expect ann_gets("LINKS{blanks}", 50s, since) == ""
    expect send("ann", "10") == "OK -"
  })
}

test "a line's time starts once the request before it has been answered" {
  with_server(() => {
    set_disk_fault(:slow(5s))
    reply = write_bytes("ann", "MERGE 1 8\nLINKS{each(" ", blanks)}", 1m)
    expect reply.bytes() == "OK 1 ann merge c1,c2 c4:#3cf06f:9 1-8\n"

    since = checkpoint()
    expect ann_gets("", 29s, since) == ""
    (rest, answer) = each(("10\n", "OK -\n"), ("10", "BYE idle\n"))
    expect ann_gets(rest, 31s, since) == answer
  })
}

const tick = 800ms  // so that 30 s ends halfway through one
const last_tick_in_time = 37

// Returns what to send at each tick, for a line of any size that's divided in any way.
fn any_pacing(edit rng: random.Rng, request: Str) -> List<Text> {
  size = request.size + rng.below([10, 4_200, 9_000, 65_000][rng.below(4)])
  line = "{request.pad_start(size)}{["\n", "\r\n"][rng.below(2)]}"
  last = [rng.below(50), last_tick_in_time, last_tick_in_time + 1][rng.below(3)]

  var parts = List<Text>(), start = 0
  gap = 1 + rng.below(30)
  for i in 0..last {
    is_silent = i > 0 and rng.below(gap) > 0
    count = if is_silent { 0 } else { 1 + rng.below([5, 300, size][rng.below(3)]) }
    end = min(start + count, line.size - 1)
    parts.push(line[start..end])
    start = end
  }

  parts.push(line[start..])
  parts
}

test "a line is carried out just if it's whole in 30 s, whatever happens meanwhile" (seed: u32) {
  set_time_limit(120s)
  var rng = random.new(seed)
  with_server(() => {
    _ = send("ann", "WATCH c2")
    var since = checkpoint(), time = 0s, edit_count = 0, merge: Int? = none
    for _ in 0..3 {
      parts = any_pacing(edit rng, "SCORE 6 7 0.8")
      silence = [0, rng.below(50)][rng.below(2)]
      for i in -silence..parts.size {
        // bo may make an edit that ann is told of, or one that she isn't.
        var expected = ""
        choice = rng.below(20)
        if choice < 2 { edit_count += 1 }
        if choice == 0 {
          reply = send("bo", if merge is some(number) { "UNDO {number}" } else { "MERGE 9 10" })
          merge = if merge is none { edit_count } else { none }
          expected = "CHANGED {reply.trim_prefix("OK ")}\n"
        } else if choice == 1 {
          _ = send("bo", "SCORE 1 2 0.95")
        }

        is_whole = i == parts.size - 1
        is_late = i == last_tick_in_time and not is_whole
        if is_whole {
          edit_count += 1
          expected.add("OK {edit_count} ann score - - 6-7 0.8 0.8\n")
        } else if is_late {
          expected.add("BYE idle\n")
        }

        time += tick
        expect ann_gets(if i < 0 { "" } else { parts[i] }, time, since) == expected
        if is_late {
          expect send("bo", "EDIT {edit_count + 1}") == "ERR missing {edit_count + 1}"
          return
        }
      }
    }
  })
}

// ## Previews and undos

test "a preview shows an edit, takes no number or identity, and tells no viewer" {
  with_server(() => {
    for name in ["ann", "bo"] { _ = send(name, "WATCH c1") }
    expect send("ann", "PREVIEW SPLIT 1 7") == "OK c1 1+2+3+4,5+6+7 4-5 0.6"
    expect send("ann", "PREVIEW MERGE c1 c2") == "OK c1,c2 1+2+3+4+5+6+7+8+9 1-8"
    expect send("ann", "PREVIEW SPLIT 1 10") == "OK - - - 0"
    expect send("ann", "PREVIEW MERGE 1 2") == "ERR same c1"
    expect send("ann", each("PREVIEW WITHDRAW 1", "PREVIEW EHLO")) == "ERR syntax"
    expect receive("bo") == ""

    split = "1 ann split c1 c4:#3cf06f:4,c5:#f03ca5:3 4-5 0.6 1 7"
    expect send("ann", "SPLIT 1 7") == "CHANGED {split}\nOK {split}"
    expect send("bo", "PREVIEW UNDO 1") == "CHANGED {split}\nERR forbidden ann"
  })
}

test "a preview writes nothing to the disk" {
  with_server(() => {
    sign_in("visitor", "visitor")
    expect send("visitor", "PREVIEW MERGE 9 10") == "OK c2,c3 8+9+10 9-10"
    send_sigterm()
    expect count_writes_containing("visitor") == 0
  })
}

test "a merge is previewed and undone after a restart, and its viewer is told" {
  with_server(() => {
    _ = send("bo", "WATCH c2")
    _ = send("ann", "MERGE c1 c2")
    restart(:power_loss)
    _ = send("bo", "WATCH c2")
    expect send("ann", "PREVIEW UNDO 1") == "OK c4 1+2+3+4+5+6+7,8+9 1-8"

    undo = "2 ann undo c4 c5:#3cf06f:7,c6:#a23cf0:2 1-8 1"
    expect send("ann", "UNDO 1") == "OK {undo}"
    expect receive("bo") == "CHANGED {undo}"
    expect send("ann", "LINKS 8") == "OK 1:0.4:apart,2:0.2:apart,9:0.9:joined"
    expect send("ann", "SEPARATIONS 8") == "OK -"
  })
}

// ## Scoring

test "a link that's scored below the threshold stays joined, and no viewer is told" {
  with_server(() => {
    _ = send("bo", "WATCH c1")
    expect send("ann", "SCORE 1 2 0.000001") == "OK 1 ann score - - 1-2 0.95 0.000001"
    expect receive("bo") == ""
    expect send("ann", "FIND 1") == "OK c1:#3cf06f:7"
    split = send("ann", "SPLIT 1 7")
    expect split.starts_with("OK 2 ann split ") and split.ends_with(" 1-2 0.000001 1 7")
  })
}

test "a scoring survives a restart, and is an edit even if the score is the same" {
  with_server(() => {
    _ = send("ann", "SCORE 6 7 1")
    restart(:power_loss)
    expect send("ann", "EDIT 1") == "OK 1 ann score - - 6-7 0.8 1"
    expect send("ann", "LINKS 7") == "OK 6:1:joined,9:0.1:apart"
    expect send("bo", "SCORE 6 7 0.50") == "OK 2 bo score - - 6-7 1 0.5"
    expect send("bo", "SCORE 6 7 0.50") == "OK 3 bo score - - 6-7 0.5 0.5"
  })
}

// ## Races and failures

test "of two merges that together would undo a separation, one is refused" {
  with_server(() => {
    _ = send("ann", "SPLIT 1 7")
    replies = simulate(only: [], () => send_together([("ann", "MERGE 1 8"), ("bo", "MERGE 7 9")]))
    [refused, merged] = replies.sorted() else panic("there are two")
    expect refused == "ERR separated 1:ann" and merged.starts_with("OK 2 ")
  })
}

test "when a merge races with a split of its cell, it's applied first or is refused" {
  with_server(() => {
    replies = simulate(only: [], () => send_together([("ann", "SPLIT 1 7"), ("bo", "MERGE c1 c2")]))
    if replies[0].starts_with("OK 1 ") {
      expect replies[1] == "ERR ambiguous c1 c4,c5"
    } else {
      expect replies[0].starts_with("OK 2 ann split c4 ") and replies[1].starts_with("OK 1 ")
    }
  })
}

// Returns the cells that a client shows after applying these replies to WATCH, and notices.
fn cells_shown(transcript: Str) -> List<Text> {
  var shown = List<Text>()
  for line in transcript.lines() {
    (retired, created) = match line.words().list() {
      ["OK", cells] => ("-", cells)
      ["CHANGED", _, _, _, before, after, ..] => (before, after)
      else => panic("unexpected: {line}")
    }

    shown.retain(cell => not retired.split(',').has(cell.cut(':').0))
    for cell in created.split(',') { shown.push_unique(cell) }
  }

  shown.sorted()
}

test "viewers who start watching during edits all end up with the current cells" {
  with_server(() => {
    for viewer in ["early", "late"] { sign_in(viewer, "cy") }
    watch_all = "WATCH c1\nWATCH c2\nWATCH c3"
    early = send("early", watch_all)
    late = simulate(only: [], () => {
      send_together([
        ("ann", "SPLIT 1 7\nMERGE 1 8"),
        ("late", watch_all),
        ("bo", "MERGE 9 10\nSPLIT 2 4"),
      ])
    })[1]

    // If both of bo's edits come first, ann's split has nothing left to cut, and ends no cell.
    made = [1, 2, 3, 4].map(number => send("ann", "EDIT {number}"))
    due = made.filter(reply => reply != "OK 3 ann split - - - 0 1 7")
    notices = receive("early")
    expect notices == due.map(reply => "CHANGED {reply.trim_prefix("OK ")}").join("\n")

    current = cells_shown(send("ann", "CELLS"))
    expect cells_shown("{early}\n{notices}") == current
    expect cells_shown("{late}\n{receive("late")}") == current
  })
}

test "a viewer that stops reading holds up nobody, and then misses nothing" {
  with_server(() => {
    _ = send("bo", "WATCH c2")

    // Each notice repeats the marks, so these are far more than a socket holds.
    marks = "{"8,".repeat(20_000)}8"
    for round in 0..5 {
      expect send("ann", "SPLIT {marks} 9").starts_with("OK ")
      expect send("ann", "WITHDRAW {3 * round + 1}").starts_with("OK ")
      expect send("ann", "MERGE 8 9").starts_with("OK ")
    }

    numbers = receive("bo").lines().map(line => "{line.words().get(1) else ""}")
    expect numbers.join(" ") == "1 3 4 6 7 9 10 12 13 15"
  })
}

test "an edit is finished, and its viewers are told, if its researcher hangs up as it's saved" {
  with_server(() => {
    _ = send("bo", "WATCH c2")
    set_disk_fault(:slow(5s))
    expect write_bytes("ann", "MERGE 9 10\n", 1s).bytes() == ""
    close("ann")
    wait(20s)
    expect receive("bo") == "CHANGED 1 ann merge c2,c3 c4:#a23cf0:3 9-10"
  })
}

test "nobody sees an edit that can't be saved" {
  with_server(() => {
    _ = send("bo", "WATCH c2")
    set_disk_fault(:full)
    expect send("ann", "MERGE 9 10") == "ERR unsaved"
    expect send("bo", "FIND 9") == "OK c2:#a23cf0:2"

    set_disk_fault(:ok)
    expect send("ann", "MERGE 1 8") == "OK 1 ann merge c1,c2 c4:#3cf06f:9 1-8"
    expect receive("bo") == "CHANGED 1 ann merge c1,c2 c4:#3cf06f:9 1-8"
  })
}

test "nobody sees an uncertain edit, and it's made once if it's sent again" {
  with_server(() => {
    _ = send("bo", "WATCH c2")
    set_disk_fault(:error)
    expect send("ann", "MERGE 9 10") == "ERR uncertain"
    expect send("bo", "FIND 9") == "OK c2:#a23cf0:2"

    set_disk_fault(:ok)
    wait(10s)
    merge = "1 ann merge c2,c3 c4:#a23cf0:3 9-10"
    expect send("ann", "MERGE 9 10") == "OK {merge}"
    expect receive("bo") == "CHANGED {merge}"
  })
}

test "an uncertain edit doesn't come back after another has taken its number and identity" {
  with_server(() => {
    set_disk_fault(:error)
    expect send("ann", "MERGE 9 10") == "ERR uncertain"
    set_disk_fault(:ok)
    wait(10s)
    merge = "OK 1 bo merge c1,c2 c4:#3cf06f:9 1-8"
    expect send("bo", "MERGE 1 8") == merge

    restart(each(Crash.all))
    expect send("ann", "EDIT 1") == merge
    expect send("ann", "CELLS") == "OK c3:#f0d53c:1,c4:#3cf06f:9"
  })
}

// This runs many times, with a crash, a power loss, a full disk or a failed sync at each step.
test "whatever fails, a split happens whole or not at all, and is kept if anyone was told of it" {
  with_server(() => {
    _ = send("bo", "WATCH c1")
    (reply, notice) = simulate(() => tasks.all(() => send("ann", "SPLIT 1 7"), () => receive("bo")))
    was_told = reply.starts_with("OK") or notice.starts_with("CHANGED")

    // If its connection was reset, the split may still be on its way to the disk.
    if not was_told { wait(10s) }

    sign_in("later", "cy")
    found = ["FIND c1", "LINKS 5", "SEPARATIONS 1"].map(line => send("later", line))
    was_saved = found == ["OK c4:#3cf06f:4,c5:#f03ca5:3", "OK 4:0.6:apart,6:0.9:joined", "OK 1:ann"]
    was_dropped = found == ["OK c1:#3cf06f:7", "OK 4:0.6:joined,6:0.9:joined", "OK -"]
    expect (was_saved and reply != "ERR unsaved") or (was_dropped and not was_told)
  })
}

test "whatever fails, a refusal isn't caused by an edit that's then lost" {
  with_server(() => {
    replies = simulate(() => send_together([("ann", "MERGE 9 10"), ("bo", "MERGE 8 10")]))
    sign_in("later", "cy")
    if replies.has("ERR same c4") { expect send("later", "FIND 10") == "OK c4:#a23cf0:3" }
  })
}

test "when an undo races with a split of its link, just one of them cuts it" {
  with_server(() => {
    _ = send("ann", "MERGE c1 c2")
    replies = simulate(only: [], () => send_together([("ann", "UNDO 1"), ("bo", "SPLIT c1 c2")]))
    if replies[0].starts_with("OK 2 ") {
      expect replies[1] == "OK 3 bo split - - - 0 c1 c2"
      expect send("ann", "LINKS 1") == "OK 2:0.95:joined,8:0.4:apart"
    } else {
      expect replies[0] == "ERR blocked 2:bo" and replies[1].ends_with(" 1-8 1 c1 c2")
      expect send("ann", "LINKS 1") == "OK 2:0.95:joined,8:1:apart"
    }
  })
}

test "an undo that's sent twice at once is made once" {
  with_server(() => {
    sign_in("again", "ann")
    _ = send("ann", "SPLIT 1 7")
    replies = simulate(only: [], () => send_together([("ann", "UNDO 1"), ("again", "UNDO 1")]))
    expect replies.sorted() == ["ERR undone 2", "OK 2 ann undo c4,c5 c6:#3cf06f:7 4-5 1"]
  })
}

test "a preview that races with an edit comes before or after it, and leaves no trace in it" {
  with_server(() => {
    _ = send("bo", "WATCH c1")
    replies =
      simulate(only: [], () => send_together([("ann", "MERGE 1 8"), ("bo", "PREVIEW SPLIT 1 7")]))
    merge = "1 ann merge c1,c2 c4:#3cf06f:9 1-8"
    expect replies[0] == "OK {merge}"
    expect replies[1] == "OK c1 1+2+3+4,5+6+7 4-5 0.6\nCHANGED {merge}"
      or replies[1] == "CHANGED {merge}\nOK c4 1+2+3+4+8+9,5+6+7 4-5 0.6"
    expect send("ann", "SEPARATIONS 1") == "OK -"
  })
}

test "a preview doesn't name a cell before that cell is on disk" {
  with_server(() => {
    set_disk_fault(:slow(5s))
    expect write_bytes("ann", "MERGE 9 10\n", 1s).bytes() == ""
    expect write_bytes("bo", "PREVIEW SPLIT 8 10\n", 1s).bytes() == ""
    wait(20s)
    expect receive("bo") == "OK c4 8,9+10 8-9 0.9"
  })
}

test "after a failed sync, a preview gets the refusal that its request does" {
  with_server(() => {
    set_disk_fault(:error)
    expect send("ann", "MERGE 9 10") == "ERR uncertain"
    for line in ["PREVIEW MERGE 8 10", "MERGE 8 10"] { expect send("bo", line) == "ERR unsaved" }
  })
}

test "while memory is short a preview gets the refusal that its request does, and then both work" {
  with_server(() => {
    _ = send("ann", "MERGE 9 10")
    line = each("MERGE 1 8", "MERGE c1 c2", "SPLIT 1 7", "SPLIT 1 10")
    runtime.simulate_memory_shortage(true)
    expect send("ann", "PREVIEW UNDO 1") == "ERR unsaved"
    for request in ["PREVIEW {line}", "{line}"] { expect send("ann", request) == "ERR unsaved" }
    for request in ["PREVIEW MERGE 1 2", "MERGE 1 2"] {
      expect send("ann", request) == "ERR same c1"
    }

    runtime.simulate_memory_shortage(false)
    expect send("ann", "PREVIEW {line}").starts_with("OK ")
    expect send("ann", line).starts_with("OK 2 ")
  })
}

test "while memory is short, an undo that removes a link still works, and so does a withdrawal" {
  with_server(() => {
    for line in ["MERGE 9 10", "SPLIT 1 7"] { _ = send("ann", line) }
    runtime.simulate_memory_shortage(true)
    expect send("ann", each("UNDO 1", "WITHDRAW 2")).starts_with("OK 3 ")
  })
}

test "a preview works while the disk is full" {
  with_server(() => {
    set_disk_fault(:full)
    expect send("ann", "MERGE 9 10") == "ERR unsaved"
    expect send("bo", "PREVIEW MERGE 8 10") == "OK c2,c3 8+9+10 8-10"
  })
}

test "whatever fails, a preview is never saved, and shows no edit that's then lost" {
  with_server(() => {
    replies = simulate(() => send_together([("ann", "MERGE 9 10"), ("bo", "PREVIEW SPLIT 8 9")]))
    expect replies[1] != "ERR uncertain"
    sign_in("later", "cy")
    expect send("later", "LINKS 8") == "OK 1:0.4:apart,2:0.2:apart,9:0.9:joined"
    expect send("later", "SEPARATIONS 8") == "OK -"
    if replies[1].starts_with("OK c4 ") { expect send("later", "FIND 10") == "OK c4:#a23cf0:3" }
  })
}

test "whatever fails, an undo happens whole or not at all, and is kept if anyone was told of it" {
  with_server(() => {
    _ = send("ann", "SPLIT 1 7")
    _ = send("bo", "WATCH c1")
    (reply, notice) = simulate(() => tasks.all(() => send("ann", "UNDO 1"), () => receive("bo")))
    was_told = reply.starts_with("OK") or notice.starts_with("CHANGED")

    // If its connection was reset, the undo may still be on its way to the disk.
    if not was_told { wait(10s) }

    sign_in("later", "cy")
    found = ["FIND c1", "LINKS 5", "SEPARATIONS 1", "EDITS 5"].map(line => send("later", line))
    was_saved = found == ["OK c6:#3cf06f:7", "OK 4:0.6:joined,6:0.9:joined", "OK -", "OK -"]
    was_dropped = found
      == ["OK c4:#3cf06f:4,c5:#f03ca5:3", "OK 4:0.6:apart,6:0.9:joined", "OK 1:ann", "OK 1:ann"]
    expect (was_saved and reply != "ERR unsaved") or (was_dropped and not was_told)
  })
}

test "of two scorings of a link at once, the second reports the score that the first gave it" {
  with_server(() => {
    replies =
      simulate(only: [], () => send_together([("ann", "SCORE 6 7 0.1"), ("bo", "SCORE 7 6 0.2")]))
    links = send("ann", "LINKS 6")
    if replies[0].starts_with("OK 1 ") {
      expect replies == ["OK 1 ann score - - 6-7 0.8 0.1", "OK 2 bo score - - 6-7 0.1 0.2"]
      expect links == "OK 5:0.9:joined,7:0.2:joined"
    } else {
      expect replies == ["OK 2 ann score - - 6-7 0.2 0.1", "OK 1 bo score - - 6-7 0.8 0.2"]
      expect links == "OK 5:0.9:joined,7:0.1:joined"
    }
  })
}

test "a scoring that races with a split moves the cut, or else leaves its link cut" {
  with_server(() => {
    replies =
      simulate(only: [], () => send_together([("ann", "SPLIT 1 7"), ("bo", "SCORE 4 5 0.95")]))
    links = send("ann", "LINKS 5")
    if replies[1] == "OK 1 bo score - - 4-5 0.6 0.95" {
      expect replies[0].ends_with(" 6-7 0.8 1 7") and links == "OK 4:0.95:joined,6:0.9:joined"
    } else {
      expect replies[1] == "OK 2 bo score - - 4-5 0.6 0.95"
      expect replies[0].ends_with(" 4-5 0.6 1 7") and links == "OK 4:0.95:apart,6:0.9:joined"
    }
  })
}

test "whatever fails, a scoring is whole or absent, and an undo still finds the earlier score" {
  with_server(() => {
    _ = send("ann", "SPLIT 1 7")
    reply = simulate(() => send("bo", "SCORE 4 5 0.95"))
    was_told = reply.starts_with("OK")

    // If its connection was reset, the scoring may still be on its way to the disk.
    if not was_told { wait(10s) }

    restart(:power_loss)
    found = ["LINKS 5", "EDIT 2"].map(line => send("ann", line))
    was_saved = found == ["OK 4:0.95:apart,6:0.9:joined", "OK 2 bo score - - 4-5 0.6 0.95"]
    was_dropped = found == ["OK 4:0.6:apart,6:0.9:joined", "ERR missing 2"]
    expect (was_saved and reply != "ERR unsaved") or (was_dropped and not was_told)

    expect send("ann", "UNDO 1").starts_with("OK ")
    expect send("ann", "LINKS 5") == "OK 4:0.6:joined,6:0.9:joined"
  })
}
