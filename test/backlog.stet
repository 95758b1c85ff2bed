// Times lines that arrive while the server is waiting to send their clients notices. A scene can't,
// since its clients read whenever they write.
import net
import tasks
import ./support/client { check_contains, check_equal, notice_for, receive_lines, send }
import ./support/lab { Lab, with_lab }
import ./support/volumes { lines, two_chains }

// When a client ends its line, and when it starts to read, counting from the line's first byte.
data Pace { ends_at: Duration, reads_at: Duration }

const paces: List<Pace> = [
  Pace { ends_at: 24s, reads_at: 15s },
  Pace { ends_at: 24s, reads_at: 37s },
  Pace { ends_at: 35s, reads_at: 15s },
  Pace { ends_at: 35s, reads_at: 37s },
]

// Sends a merge of two lone fragments slowly, with two more requests just behind it.
fn merge_slowly(lab: Lab, viewer: net.Conn, fragment: Int, pace: Pace, notices: [Text]) {
  (blanks, is_in_time) = (" ".repeat(5_000), pace.ends_at < 30s)
  viewer.add("MERGE{blanks}")
  (_, received) = tasks.all(
    () => {
      _ = tasks.sleep(pace.ends_at)

      // If it's late, the server may have hung up.
      _ = Net.write(viewer, "{fragment} {fragment + 1}\nLINKS {fragment}\nLINKS{blanks}99\n")
    },
    () => {
      _ = tasks.sleep(pace.reads_at)
      receive_lines(viewer, notices.size + if is_in_time { 3 } else { 1 })
    },
  )

  for i, notice in notices { check_equal(received[i], notice) }
  links: Text = if is_in_time { "OK {fragment + 1}:1:joined" } else { "OK -" }
  check_equal(send(lab.connect(), "LINKS {fragment}"), links)

  replies = received[notices.size..].join("\n")
  if is_in_time {
    check_contains(replies, " {fragment}-{fragment + 1}\n{links}\nERR missing 99")
  } else {
    check_equal(replies, "BYE idle")
  }
}

fn main() {
  first = 10.pow(17)
  lone = lines(0, 2 * paces.size, id => "fragment {id}")
  with_lab("{two_chains(first, 5_000).0}{lone}", lab => lab.with_server(() => {
    slow = lab.viewers_of([first], paces.size)

    // These notices come to 9 MB, which is more than a socket holds.
    editor = lab.connect()
    var notices = List<Text>()
    for _ in 0..3 {
      notices.push(notice_for(send(editor, "SPLIT {first} {first + 5_000}")))
      notices.push(notice_for(send(editor, "UNDO {notices.size}")))
    }

    _ = tasks.map_index(paces.size, i => merge_slowly(lab, slow[i], 2 * i, paces[i], notices))
  }))
}
