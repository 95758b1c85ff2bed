// Times lines that arrive while the server is waiting to send their clients notices. A scene can't,
// since its clients read whenever they write.
import io
import net
import settings
import tasks
import ./client { check, check_one_of, connect, receive_lines, send, start_with_memory }
import ./memory { lines, stop }
import ./viewers { notice_for, two_chains, viewers_of }

// When a client ends its line, and when it starts to read, counting from the line's first byte.
data Pace { ends_at: Duration, reads_at: Duration }

const paces: List<Pace> = [
  Pace { ends_at: 24s, reads_at: 15s },
  Pace { ends_at: 24s, reads_at: 37s },
  Pace { ends_at: 35s, reads_at: 15s },
  Pace { ends_at: 35s, reads_at: 37s },
]

// Sends a merge of two lone fragments slowly, with two more requests just behind it.
fn merge_slowly(port: net.Port, viewer: net.Conn, fragment: Int, pace: Pace, notices: [Text]) {
  (blanks, is_in_time) = (" ".repeat(5_000), pace.ends_at < 30s)
  viewer.add("MERGE{blanks}")
  (_, received) = tasks.all(
    () => {
      _ = tasks.sleep(pace.ends_at)

      // If it's late, the server may have hung up.
      _ = Net.write(viewer, "{fragment} {fragment + 1}\nLINKS {fragment}\nLINKS{blanks}99\n")
    },
    () => {
      _ = tasks.sleep(pace.reads_at)
      receive_lines(viewer, notices.size + if is_in_time { 3 } else { 1 })
    },
  )

  for i, notice in notices { check_one_of(received[i], [notice]) }
  links: Text = if is_in_time { "OK {fragment + 1}:1:joined" } else { "OK -" }
  check_one_of(send(connect(port), "LINKS {fragment}"), [links])

  replies = received[notices.size..].join("\n")
  if is_in_time {
    check(replies, " {fragment}-{fragment + 1}\n{links}\nERR missing 99")
  } else {
    check_one_of(replies, ["BYE idle"])
  }
}

fn main() {
  port = settings.port("PORT") else panic("PORT isn't set")
  first = 10.pow(17)
  lone = lines(0, 2 * paces.size, id => "fragment {id}")
  io.save("volume.txt", "{two_chains(first, 5_000).0}{lone}")
  server = start_with_memory(port, none)
  slow = viewers_of(port, [first], paces.size)

  // These notices come to 9 MB, which is more than a socket holds.
  editor = connect(port)
  var notices = List<Text>()
  for _ in 0..3 {
    notices.push(notice_for(send(editor, "SPLIT {first} {first + 5_000}")))
    notices.push(notice_for(send(editor, "UNDO {notices.size}")))
  }

  _ = tasks.map_index(paces.size, i => merge_slowly(port, slow[i], 2 * i, paces[i], notices))
  stop(server)
}
