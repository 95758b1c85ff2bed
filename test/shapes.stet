// Splits the largest cells in many shapes, to see that no edit holds up the others for long.
import exec
import io
import net
import random
import settings
import tasks
import ./client { check, connect, is_listening, send, start_server }

pub const fragment_count = 100_000

pub type Shape = chain | band | sheet | star | tree | spiny_branch | side_by_side

// Returns a fragment's links to lower ones, with their scores in millionths.
fn links_below(shape: Shape, id: Int, edit rng: random.Rng) -> List<(Int, Int)> {
  (score, other_score) = (500_000 + rng.below(500_000), 500_000 + rng.below(500_000))
  links: List<(Int, Int)> = match shape {
    :chain => [(id - 1, score)]
    :band => [(id - 1, score), (id - 5, other_score)]
    :sheet => [(id - 1, score), (id - 316, other_score)]
    :star => [(0, score)]
    :tree => [(max(id - 1 - rng.below(20), 0), score)]
    :spiny_branch => if id % 2 == 0 { [(id - 2, 500_000 + id)] } else { [(id - 1, 700_000)] }
    :side_by_side => [(id - 2, 999_999), (id - 1, 1 + rng.below(10))]
  }

  links.filter(((other, _)) => other >= 0)
}

pub fn volume(shape: Shape, edit rng: random.Rng) -> Text {
  var text = "threshold 0.000001\n"
  for id in 1..fragment_count {
    for (other, score) in links_below(shape, id, edit rng) {
      text.add("link {other} {id} 0.{score.zero_pad(6)}\n")
    }
  }

  text
}

fn scattered_groups(size: Size, edit rng: random.Rng) -> Text {
  var marks = List.filled_by(fragment_count, id => "{id}")
  rng.shuffle(edit marks)
  "{marks[..size].join(",")} {marks[size..2 * size].join(",")}"
}

// Returns the reply to a request on a new server, or none if it's late. A split touches about as
// many rows as loading the volume does, so that sets its time limit on any machine.
fn reply_in_time(port: net.Port, request: Str) -> Text? {
  started = Clock.monotonic()
  server = start_server(port, "volume.txt")
  if not is_listening(server) { panic("the server didn't start") }
  limit = 10 * (Clock.monotonic() - started)

  editor = connect(port)
  reply = some(tasks.limit_waits(limit, () => send(editor, request))) catch e {
    if e.cause is not :timed_out { fail e }
    none
  }

  _ = exec.stop(server, :kill, 10s)
  io.remove_tree(client.data_folder(port))
  reply
}

// Checks that each request's reply has the text that's paired with it. Returns false if any is
// late.
pub fn are_in_time(name: Str, volume_text: Str, cases: [(Text, Str)]) -> Bool {
  port = settings.port("PORT") else panic("PORT isn't set")
  io.save("volume.txt", volume_text)
  replies = tasks.map_index(cases.size, i => reply_in_time(net.Port(Int(port) + i), cases[i].0))
  for i, (request, expected) in cases {
    if replies[i] is some(reply) {
      check(reply, expected)
    } else {
      Console.print("too slow: {name} {request.first_bytes(30)}")
    }
  }

  not replies.has(none)
}

pub fn split_of(groups: Str) -> (Text, Str) { ("SPLIT {groups}", "OK 1 ann split c1 ") }

fn main() -> u8 {
  var rng = random.new(1), is_late = false
  for shape in Shape.all {
    text = volume(shape, edit rng)
    scattered = scattered_groups(500 + rng.below(4_500), edit rng)
    splits = [split_of("0 {fragment_count - 1}"), split_of("0 1"), split_of(scattered)]
    if not are_in_time(shape.name, text, splits) { is_late = true }
  }

  if is_late { 1 } else { 0 }
}
