// Has many viewers told of the largest edits, on a server with little memory to spare.
import tasks
import ./support/client { check_contains, check_equal, notice_for, receive, receive_lines, send }
import ./support/lab { with_lab }
import ./support/memory { fill_history, long_split }
import ./support/volumes { two_chains }

fn cut_most_links(first: Int, memory: Literal, viewer_count: Size) {
  (volume, weak) = two_chains(first, 50_000)
  with_lab(volume, lab => lab.with_server(memory, () => {
    viewers = lab.viewers_of([first], viewer_count)

    groups = "{first} {first + 50_000}"
    reply = send(lab.connect(), "SPLIT {groups}")
    cells = "c1 c2:#3cf06f:50000,c3:#f0d53c:50000"
    check_equal(reply, "OK 1 ann split {cells} {weak.join(",")} 0.399972 {groups}")
    _ = tasks.map(viewers, viewer => check_equal(receive(viewer), notice_for(reply)))
    for viewer in viewers {
      check_equal(send(viewer, "FIND {first}"), "OK c2:#3cf06f:50000")
    }
  }))
}

// Each of an edit's lists is large in one of these edits. The viewers start to read only when the
// memory is full, so the server has to write their later notices with none to spare.
fn tell_when_full() {
  (first, leaves) = (10.pow(17), List.filled_by(10_000, i => "{10 + i}"))
  star = leaves.map(leaf => "link 9 {leaf} 1\n").join("")
  volume = "{two_chains(first, 5_000).0}{star}fragment 1\nfragment 2\n"
  with_lab(volume, lab => lab.with_server("100M", () => {
    viewers = lab.viewers_of([9, first], 10)
    editor = lab.connect()
    var notices = List<Text>()
    for _ in 0..2 {
      splits: List<Text> = [
        "SPLIT {first} {first + 5_000}",
        "SPLIT 9 {leaves.join(",")}",
        long_split("9", "10"),
      ]
      for split in splits {
        notices.push(notice_for(send(editor, split)))
        notices.push(notice_for(send(editor, "UNDO {notices.size}")))
      }
    }

    _ = fill_history(editor, "1", "2")
    _ = tasks.map(viewers, viewer => {
      for i, line in receive_lines(viewer, notices.size) { check_equal(line, notices[i]) }
      check_contains(send(viewer, "FIND 1"), "OK c1:")
    })
  }))
}

fn main() {
  tell_when_full()
  cut_most_links(0, "400M", 45)
  cut_most_links(10.pow(17), "1G", 50)
}
