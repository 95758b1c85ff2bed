// Checks that a preview doesn't show an edit that's then refused for lack of memory.
import io
import net
import settings
import ./client { check, check_one_of, connect, fill_history, send, start_with_memory }
import ./memory { stop }

const sample: [u8] = embed "../sample/volume.txt"

fn with_full_memory<E>(port: net.Port, limit: Literal, f: fn(net.Conn) fails E) {
  server = start_with_memory(port, limit)
  editor = connect(port)
  _ = fill_history(editor, "8", "10")
  f(editor)
  stop(server)
  io.remove_tree(client.data_folder(port))
}

fn main() {
  port = settings.port("PORT") else panic("PORT isn't set")
  io.save("volume.txt", sample)
  with_full_memory(port, "200M", editor => {
    previewed = send(editor, "PREVIEW MERGE 1 8")
    check_one_of(previewed, ["ERR unsaved", "OK c1,c2 1+2+3+4+5+6+7+8+9 1-8"])
    expected = if previewed == "ERR unsaved" { "ERR unsaved" } else { " ann merge c1,c2 " }
    check(send(editor, "MERGE 1 8"), expected)
  })

  // Each limit leaves a different amount of room, which may be enough for just the smaller edits.
  limits: [Literal; 10] = ["48M", "49M", "50M", "51M", "58M", "59M", "60M", "61M", "66M", "69M"]
  for limit in limits {
    with_full_memory(port, limit, editor => {
      requests: List<Text> = [client.long_split("8", "10"), "SPLIT 1 7", "MERGE 9 10"]
      for request in requests {
        previewed = send(editor, "PREVIEW {request}")
        if previewed != "ERR unsaved" { check(send(editor, request), "OK ") }
      }
    })
  }
}
