// Compares the real main with the model, as researchers edit, watch and reconnect after restarts.
import random
import server/scenarios { close, kill, power_loss, send_sigterm, start, write_bytes }
import ./main
import ./model { any_volume, Model }

with scenarios

data Client {
  researcher: Text,
  connection: Text = "",
  view: Set<Text> = Set(),  // The identities of the cells that it's viewing.
  due: List<Text> = [],     // The notices that it has yet to read.
}

data Lab { model: Model, clients: List<Client>, connections_made: Int = 0 }

fn Client.exchange(self, requests: [Text]) -> List<Text> {
  sent = requests.map(request => "{request}\n").join("")
  write_bytes(@connection, sent, 1s).bytes().utf8_lossy().lines().map(line => "{line}")
}

fn identities(cells: Str) -> List<Text> {
  cells.split(',').filter(cell => cell != "-").map(cell => "{cell.cut(':').0}")
}

// Sends some requests at once, and expects just the model's notices and replies, in its order.
fn Lab.send(edit self, who: Size, requests: [Text]) {
  received = @clients[who].exchange(requests)
  var expected = replace(edit @clients[who].due, [])
  for request in requests {
    reply = @model.predict(@clients[who].researcher, request, received.join("\n"))
    @note(who, request, reply)
    expected += replace(edit @clients[who].due, [])
    expected.push(reply)
  }

  expect received == expected
}

// Works out what a reply does to everybody's views, and who has to be told of it.
fn Lab.note(edit self, who: Size, request: Str, reply: Str) {
  match reply.words().list() {
    ["OK", cells] if request.starts_with("WATCH") => @clients[who].view.extend(identities(cells))
    ["OK", cells] if request.starts_with("UNWATCH") =>
      @clients[who].view.retain(cell => not identities(cells).has(cell))
    ["OK", _, _, "merge" | "split" | "undo", retired, created, ..]
        if not request.starts_with("EDIT") => {
      for edit client in @clients {
        if not identities(retired).any(cell => client.view.has(cell)) { continue }
        client.view.retain(cell => not identities(retired).has(cell))
        client.view.extend(identities(created))
        client.due.push("CHANGED {reply.trim_prefix("OK ")}")
      }
    }
    else => {}
  }
}

// Signs in, and watches the cells that the client last knew.
fn Lab.connect(edit self, who: Size) {
  @connections_made += 1
  edit client = @clients[who]
  client.connection = "{client.researcher}{@connections_made}"
  client.due = []
  expect client.exchange(["HELLO {client.researcher}-0123456789abcdef"])
    == ["OK {client.researcher}"]

  known = replace(edit client.view, Set())
  @send(who, known.keys().map(cell => "WATCH {cell}"))
}

fn Lab.take_step(edit self, edit rng: random.Rng) {
  who = rng.below(@clients.size)
  (change, target) = (@model.any_edit(edit rng), @model.any_target(edit rng))
  match rng.below(18) {
    0 => {
      match rng.below(3) {
        0 => kill()
        1 => power_loss()
        else => send_sigterm()
      }

      start([])
      for each_one in 0..@clients.size { @connect(each_one) }
      @send(who, @model.every_query())
    }
    1 => {
      close(@clients[who].connection)
      @connect(who)
    }
    2 => @send(who, ["UNWATCH {target}"])
    3 | 4 => @send(who, ["WATCH {target}"])
    5 => @send(who, ["WATCH {target}", change, "UNWATCH {target}", @model.any_edit(edit rng)])
    6 => @send(who, [])
    7 => @send(who, ["PREVIEW {change}"])
    8 => @send(who, ["WATCH {target}", "PREVIEW {change}", change])
    else => @send(who, [change])
  }
}

const settings: [Str] = [
  "RESEARCHERS=ann:ann-0123456789abcdef,bo:bo-0123456789abcdef",
  "--listen=127.0.0.1:8090",
  "--data=data",
  "--volume=volume.txt",
]

test "every client gets the model's replies and notices, through restarts" (seed: u32) {
  set_time_limit(120s)
  var rng = random.new(seed)
  (empty, volume) = any_volume(edit rng)
  scenarios.run(main.main, settings: settings, files: [("volume.txt", volume)], () => {
    clients = ["ann", "bo", "bo"].map(researcher => Client { researcher })
    var lab = Lab { model: empty, clients }
    for who in 0..clients.size { lab.connect(who) }
    lab.model.start(lab.clients[0].exchange(["CELLS"])[0])

    for _ in 0..84 { lab.take_step(edit rng) }
    for who in 0..clients.size { lab.send(who, []) }
    lab.send(0, lab.model.every_query())
  })
}
