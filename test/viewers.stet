// Has many viewers told of the largest edits, on a server with little memory to spare.
import exec
import io
import net
import settings
import tasks
import ./client { check_one_of, connect, receive, send, start_with_memory }

// Two chains of `length` fragments, which count up from `first`, and the many weak links between
// them.
fn two_chains(first: Int, length: Int) -> (Text, List<Text>) {
  var text = "threshold 0.000001\n", weak = List<Text>()
  for a in first..first + length {
    if a > first {
      text.add("link {a - 1} {a} 1\nlink {a + length - 1} {a + length} 1\n")
    }

    for b in a + length..min(a + 8, first + length) + length {
      text.add("link {a} {b} 0.000001\n")
      weak.push("{a}-{b}")
    }
  }

  (text, weak)
}

fn viewers_of_first_cell(port: net.Port, count: Size) -> List<net.Conn> {
  var viewers = List<net.Conn>()
  for _ in 0..count { viewers.push(connect(port)) }
  for viewer in viewers { client.check(send(viewer, "WATCH c1"), "OK c1:") }
  viewers
}

fn check_told(viewers: [net.Conn], reply: Str) {
  notice = "CHANGED {reply.strip_prefix("OK ") else panic("the edit got {reply}")}"
  _ = tasks.map(viewers, viewer => check_one_of(receive(viewer), [notice]))
}

fn cut_most_links(port: net.Port, first: Int, memory: Literal, viewer_count: Size) {
  (volume, weak) = two_chains(first, 50_000)
  io.save("volume.txt", volume)
  server = start_with_memory(port, memory)
  viewers = viewers_of_first_cell(port, viewer_count)

  groups = "{first} {first + 50_000}"
  reply = send(connect(port), "SPLIT {groups}")
  cells = "c1 c2:#3cf06f:50000,c3:#f0d53c:50000"
  check_one_of(reply, ["OK 1 ann split {cells} {weak.join(",")} 0.399972 {groups}"])
  check_told(viewers, reply)
  for viewer in viewers {
    check_one_of(send(viewer, "FIND {first}"), ["OK c2:#3cf06f:50000"])
  }

  _ = exec.stop(server, :kill, 10s)
  io.remove_tree(client.data_folder(port))
}

fn main() {
  port = settings.port("PORT") else panic("PORT isn't set")
  cut_most_links(port, 0, "400M", 45)
  cut_most_links(port, 10.pow(17), "1G", 50)
}
