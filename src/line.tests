// Scenes of a line's limits of size and time.
import random
import server/scenarios {
  Checkpoint, checkpoint, set_disk_fault, wait, write_bytes, write_bytes_until,
}
import ./scenes { receive, send, with_server }

with scenarios

// ## Its 64 KB

test "a line of up to 64 KB is read whole, wherever its words fall" {
  with_server(() => {
    (size, ending) = (each(4_096, 4_097, 4_099, 4_103, 8_193, 65_535, 65_536), each("", "\r"))
    line = each("LINKS 10".pad_start(size), "LINKS{"10".pad_start(size - 5)}")
    expect send("ann", "{line}{ending}") == "OK -"
    expect send("ann", "{"LINKS 10".pad_start(65_537)}{ending}") == "BYE too-long"
  })
}

// ## Its 30 seconds

const blanks = " ".repeat(5_000)
const merge_notice = "CHANGED 1 bo merge c2,c3 c4:#a23cf0:3 9-10\n"

// Has ann send this, and returns all that she gets until it's `time` after the checkpoint.
fn ann_gets(sent: Str, time: Duration, since: Checkpoint) -> Text {
  left = time - Duration.from_ms(checkpoint().at - since.at)
  write_bytes_until("ann", sent, left, _ => false).bytes().utf8_lossy()
}

test "a long line has 30 s in all, and its client is told of edits meanwhile" {
  with_server(() => {
    _ = send("bo", "WATCH c2")
    part = " ".repeat(5_000)
    expect write_bytes("bo", "LINKS{part}", 1s).bytes() == ""
    _ = send("ann", "MERGE 9 10")
    expect receive("bo") == "CHANGED 1 ann merge c2,c3 c4:#a23cf0:3 9-10"
    expect send("bo", "1") == "OK 2:0.95:joined,8:0.4:apart"

    for _ in 0..2 { expect write_bytes("bo", part, 12s).bytes() == "" }
    expect write_bytes("bo", part, 12s).bytes() == "BYE idle\n"
  })
}

test "a colleague's edit doesn't cut a long line's time short" {
  with_server(() => {
    _ = send("ann", "WATCH c2")
    since = checkpoint()
    expect ann_gets("LINKS{blanks}", 16s, since) == ""
    _ = send("bo", "MERGE 9 10")
    expect ann_gets("", 25s, since) == merge_notice
    expect send("ann", "1") == "OK 2:0.95:joined,8:0.4:apart"
  })
}

test "a notice gives a line no more time" {
  with_server(() => {
    _ = send("ann", "WATCH c2")
    since = checkpoint()
    expect ann_gets("LINKS", 10s, since) == ""
    expect ann_gets(blanks, 20s, since) == ""
    _ = send("bo", "MERGE 9 10")
    expect ann_gets("", 29s, since) == merge_notice
    expect ann_gets("", 31s, since) == "BYE idle\n"
  })
}

test "a merge that isn't whole 30 s after its first byte isn't made" {
  with_server(() => {
    since = checkpoint()
    expect ann_gets("MERGE", 20s, since) == ""
    expect ann_gets(each(blanks, " 1"), 29s, since) == ""
    wait(6s)
    expect send("ann", "9 10") == "BYE idle"
    expect send("bo", "EDIT 1") == "ERR missing 1"
  })
}

test "a line that never ends is dropped after 30 s, however much of it keeps coming" {
  with_server(() => {
    (since, part) = (checkpoint(), " ".repeat(each(1, 150, 2_000)))
    expect ann_gets("LINKS", 1s, since) == ""
    for second in 2..30 { expect ann_gets(part, 1s * second, since) == "" }
    expect ann_gets(part, 31s, since) == "BYE idle\n"
  })
}

test "a client may stay silent after a slow line" {
  with_server(() => {
    since = checkpoint()
    expect ann_gets("LINKS", 20s, since) == ""
    expect ann_gets(blanks, 25s, since) == ""
    expect ann_gets("10\n", 85s, since) == "OK -\n"
    expect send("ann", "LINKS 10") == "OK -"
  })
}

test "each line has its own 30 s" {
  with_server(() => {
    since = checkpoint()
    expect ann_gets("LINKS{blanks}", 20s, since) == ""
    expect ann_gets("10\n", 25s, since) == "OK -\n"
    expect ann_gets("LINKS{blanks}", 50s, since) == ""
    expect send("ann", "10") == "OK -"
  })
}

test "a line's time starts once the request before it has been answered" {
  with_server(() => {
    set_disk_fault(:slow(5s))
    reply = write_bytes("ann", "MERGE 1 8\nLINKS{each(" ", blanks)}", 1m)
    expect reply.bytes() == "OK 1 ann merge c1,c2 c4:#3cf06f:9 1-8\n"

    since = checkpoint()
    expect ann_gets("", 29s, since) == ""
    (rest, answer) = each(("10\n", "OK -\n"), ("10", "BYE idle\n"))
    expect ann_gets(rest, 31s, since) == answer
  })
}

const tick = 800ms  // so that 30 s ends halfway through one
const last_tick_in_time = 37

// Returns what to send at each tick, for a line of any size that's divided in any way.
fn any_pacing(edit rng: random.Rng, request: Str) -> List<Text> {
  size = request.size + rng.below([10, 4_200, 9_000, 65_000][rng.below(4)])
  line = "{request.pad_start(size)}{["\n", "\r\n"][rng.below(2)]}"
  last = [rng.below(50), last_tick_in_time, last_tick_in_time + 1][rng.below(3)]

  var parts = List<Text>(), start = 0
  gap = 1 + rng.below(30)
  for i in 0..last {
    is_silent = i > 0 and rng.below(gap) > 0
    count = if is_silent { 0 } else { 1 + rng.below([5, 300, size][rng.below(3)]) }
    end = min(start + count, line.size - 1)
    parts.push(line[start..end])
    start = end
  }

  parts.push(line[start..])
  parts
}

test "a line is carried out just if it's whole in 30 s, whatever happens meanwhile" (seed: u32) {
  set_time_limit(120s)
  var rng = random.new(seed)
  with_server(() => {
    _ = send("ann", "WATCH c2")
    var since = checkpoint(), time = 0s, edit_count = 0, merge: Int? = none
    for _ in 0..3 {
      parts = any_pacing(edit rng, "SCORE 6 7 0.8")
      silence = [0, rng.below(50)][rng.below(2)]
      for i in -silence..parts.size {
        // bo may make an edit that ann is told of, or one that she isn't.
        var expected = ""
        choice = rng.below(20)
        if choice < 2 { edit_count += 1 }
        if choice == 0 {
          reply = send("bo", if merge is some(number) { "UNDO {number}" } else { "MERGE 9 10" })
          merge = if merge is none { edit_count } else { none }
          expected = "CHANGED {reply.trim_prefix("OK ")}\n"
        } else if choice == 1 {
          _ = send("bo", "SCORE 1 2 0.95")
        }

        is_whole = i == parts.size - 1
        is_late = i == last_tick_in_time and not is_whole
        if is_whole {
          edit_count += 1
          expected.add("OK {edit_count} ann score - - 6-7 0.8 0.8\n")
        } else if is_late {
          expected.add("BYE idle\n")
        }

        time += tick
        expect ann_gets(if i < 0 { "" } else { parts[i] }, time, since) == expected
        if is_late {
          expect send("bo", "EDIT {edit_count + 1}") == "ERR missing {edit_count + 1}"
          return
        }
      }
    }
  })
}
