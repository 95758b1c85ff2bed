// Has many viewers told of the largest edits, on a server with little memory to spare.
import exec
import io
import net
import settings
import tasks
import ./client { check_one_of, connect, receive, send, start_with_memory }

// Two chains of `length` fragments, which count up from `first`, and the many weak links between
// them.
pub fn two_chains(first: Int, length: Int) -> (Text, List<Text>) {
  var text = "threshold 0.000001\n", weak = List<Text>()
  for a in first..first + length {
    if a > first {
      text.add("link {a - 1} {a} 1\nlink {a + length - 1} {a + length} 1\n")
    }

    for b in a + length..min(a + 8, first + length) + length {
      text.add("link {a} {b} 0.000001\n")
      weak.push("{a}-{b}")
    }
  }

  (text, weak)
}

pub fn viewers_of(port: net.Port, fragments: [Int], count: Size) -> List<net.Conn> {
  var viewers = List<net.Conn>()
  for _ in 0..count { viewers.push(connect(port)) }
  for viewer in viewers {
    for fragment in fragments { client.check(send(viewer, "WATCH {fragment}"), "OK c") }
  }

  viewers
}

pub fn notice_for(reply: Str) -> Text {
  "CHANGED {reply.strip_prefix("OK ") else panic("an edit got {reply}")}"
}

fn cut_most_links(port: net.Port, first: Int, memory: Literal, viewer_count: Size) {
  (volume, weak) = two_chains(first, 50_000)
  io.save("volume.txt", volume)
  server = start_with_memory(port, memory)
  viewers = viewers_of(port, [first], viewer_count)

  groups = "{first} {first + 50_000}"
  reply = send(connect(port), "SPLIT {groups}")
  cells = "c1 c2:#3cf06f:50000,c3:#f0d53c:50000"
  check_one_of(reply, ["OK 1 ann split {cells} {weak.join(",")} 0.399972 {groups}"])
  _ = tasks.map(viewers, viewer => check_one_of(receive(viewer), [notice_for(reply)]))
  for viewer in viewers {
    check_one_of(send(viewer, "FIND {first}"), ["OK c2:#3cf06f:50000"])
  }

  _ = exec.stop(server, :kill, 10s)
  io.remove_tree(client.data_folder(port))
}

// Each of an edit's lists is large in one of these edits. The viewers start to read only when the
// memory is full, so the server has to write their later notices with none to spare.
fn tell_when_full(port: net.Port) {
  (first, leaves) = (10.pow(17), List.filled_by(10_000, i => "{10 + i}"))
  star = leaves.map(leaf => "link 9 {leaf} 1\n").join("")
  io.save("volume.txt", "{two_chains(first, 5_000).0}{star}fragment 1\nfragment 2\n")
  server = start_with_memory(port, "100M")

  viewers = viewers_of(port, [9, first], 10)
  editor = connect(port)
  var notices = List<Text>()
  for _ in 0..2 {
    splits: List<Text> = [
      "SPLIT {first} {first + 5_000}",
      "SPLIT 9 {leaves.join(",")}",
      client.long_split("9", "10"),
    ]
    for split in splits {
      notices.push(notice_for(send(editor, split)))
      notices.push(notice_for(send(editor, "UNDO {notices.size}")))
    }
  }

  _ = client.fill_history(editor, "1", "2")
  _ = tasks.map(viewers, viewer => {
    for i, line in client.receive_lines(viewer, notices.size) { check_one_of(line, [notices[i]]) }
    client.check(send(viewer, "FIND 1"), "OK c1:")
  })

  _ = exec.stop(server, :kill, 10s)
  io.remove_tree(client.data_folder(port))
}

fn main() {
  port = settings.port("PORT") else panic("PORT isn't set")
  tell_when_full(port)
  cut_most_links(port, 0, "400M", 45)
  cut_most_links(port, 10.pow(17), "1G", 50)
}
