// Runs the built server on the largest volume, which is one long thin cell, with many viewers.
import exec
import net
import random
import ./support/client { check_contains, receive, send }
import ./support/lab { free_port, Lab, with_lab }
import ./support/volumes { fragment_count }

const link_count = 500_000
const middle = fragment_count / 2

// Each fragment is linked to the next five, and the 15 links across the middle are the weakest cut.
fn volume() -> Text {
  var rng = random.new(1), text = "threshold 0.01\n", links = 0
  for a in 0..fragment_count {
    for b in a + 1..min(a + 6, fragment_count) {
      score: Text = if a < middle <= b { "0.1" } else { "0.{500_000 + rng.below(500_000)}" }
      text.add("link {a} {b} {score}\n")
      links += 1
    }
  }

  for b in 10..10 + link_count - links { text.add("link 0 {b} 0\n") }
  text
}

fn joined(from: Int, to: Int) -> Text { List.filled_by(to - from, i => "{from + i}").join("+") }

// What a preview shows of a cut across the middle.
fn halves() -> Text { "{joined(0, middle)},{joined(middle, fragment_count)}" }

fn make_edits(lab: Lab) {
  editor = lab.connect()
  var viewers = List<net.Conn>()
  for _ in 0..50 { viewers.push(lab.connect()) }
  for viewer in viewers {
    check_contains(send(viewer, "WATCH 7"), "OK c1:#3cf06f:100000")
  }

  check_contains(
    send(editor, "PREVIEW SPLIT 0 {fragment_count - 1}"),
    "OK c1 {halves()} 49995-50000,",
  )

  split = send(editor, "SPLIT 0 {fragment_count - 1}")
  check_contains(split, "OK 1 ann split c1 c2:#3cf06f:50000,c3:#f0d53c:50000 49995-50000,")
  check_contains(split, ",49999-50004 1.5 ")
  for viewer in viewers {
    check_contains(receive(viewer), "CHANGED {split.trim_prefix("OK ")}")
  }

  // Each of these marks 50,001 fragments, so the 20th would go over a million.
  for i in 0..19 {
    check_contains(send(editor, "SPLIT c2 {middle + i}"), "OK {i + 2} ")
  }

  check_contains(send(editor, "SPLIT c2 {middle + 19}"), "ERR quota")
  check_contains(send(editor, "MERGE c2 c3"), "ERR separated 1:ann,2:ann,")
  check_contains(send(editor, "UNDO 1"), "ERR separated 2:ann,3:ann,")
  for number in 1..=20 { check_contains(send(editor, "WITHDRAW {number}"), "OK ") }

  check_contains(send(editor, "MERGE c2 c3"), "OK 41 ann merge c2,c3 c4:#3cf06f:100000 49995-50000")
  check_contains(send(editor, "SPLIT {"c2,".repeat(99)}c2 {"c3,".repeat(99)}c3"), " 49995-50000 1 ")
  check_contains(send(editor, "SCORE 50000 49995 0.3"), "OK 43 ann score - - 49995-50000 1 0.3")
}

fn trace_and_undo(reader: net.Conn) {
  check_contains(send(reader, "FIND c1"), "OK c5:#3cf06f:50000,c6:#ba3cf0:50000")
  check_contains(
    send(reader, "FRAGMENTS c4"),
    List.filled_by(fragment_count, id => "{id}").join(","),
  )

  check_contains(send(reader, "EDITS c1"), "OK 1:ann,41:ann,42:ann")
  check_contains(send(reader, "UNDO 1"), "ERR blocked 41:ann,42:ann")
  check_contains(send(reader, "UNDO 42"), "OK 44 ann undo c5,c6 c7:#3cf06f:100000 49995-50000 42")
  check_contains(send(reader, "PREVIEW UNDO 41"), "OK c7 {halves()} 49995-50000")
  check_contains(send(reader, "UNDO 41"), "OK 45 ann undo c7 c8:#3cf06f:50000,c9:#f0d53c:50000 ")
  check_contains(send(reader, "UNDO 1"), "OK 46 ann undo c8,c9 c10:#3cf06f:100000 49995-50000,")
  check_contains(send(reader, "LINKS {middle}"), "OK 49995:0.1:joined,")

  check_contains(send(reader, "SCORE 49995 50000 0.2"), "OK 47 ann score - - 49995-50000 0.1 0.2")
  check_contains(send(reader, "SPLIT 0 {fragment_count - 1}"), ",49999-50004 1.6 ")
}

fn main() {
  too_large = volume() + "link 1 99 0\n"
  with_lab(too_large, lab => {
    lab.check_refused_start(free_port(0), exit_code: 2)

    lab.save_volume(volume())
    lab.with_server(() => make_edits(lab))

    server = lab.start()
    reader = lab.connect()
    trace_and_undo(reader)
    if exec.stop(server, :term, 30s) is not :exited(0) { panic("the server didn't stop cleanly") }
  })
}
