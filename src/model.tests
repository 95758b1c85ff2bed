// Compares the server with a slow, plain model on random edits of small volumes. The model sees
// only requests and replies, and tries every division of the fragments to find a cut's cost.
import random
import ./helpers { send, state_from }
import ./state { State }

const fragment_count = 7
const top_score = 10  // Scores here are in tenths, so that there are many ties.

data Standing { number: Int, researcher: Text, first: List<Int>, second: List<Int> }

data Model {
  scores: Map<(Int, Int), Int> = Map(),
  joined: Set<(Int, Int)> = Set(),
  separations: List<Standing> = [],
  edit_count: Int = 0,
  meanings: Map<Text, List<Int>> = Map(),  // The fragments of each cell that has been seen.
  names: Map<List<Int>, Text> = Map(),     // How each current cell was described.
}

fn ordered(a: Int, b: Int) -> (Int, Int) { (min(a, b), max(a, b)) }

fn Model.piece_with(self, fragment: Int) -> List<Int> {
  var piece = Set.of([fragment])
  for _ in 0..fragment_count {
    for (a, b) in @joined {
      if piece.has(a) or piece.has(b) { piece.extend([a, b]) }
    }
  }

  piece.keys().sorted()
}

fn Model.connects(self, first: [Int], second: [Int]) -> Bool {
  first.any(a => @piece_with(a).any(b => second.has(b)))
}

fn Model.lowest_cost(self, first: [Int], second: [Int]) -> Int {
  var lowest = Int.max_value()
  for division in 0..(1 << fragment_count) {
    sides = List.filled_by(fragment_count, fragment => ((division >> fragment) & 1) == 1)
    if first.all(a => sides[a]) and second.all(b => not sides[b]) {
      lowest =
        min(lowest, @joined.keys().filter(((a, b)) => sides[a] != sides[b]).sum(it => @score(it)))
    }
  }

  lowest
}

fn Model.score(self, link: (Int, Int)) -> Int { @scores.get(link) else panic("no such link") }

fn Model.meaning(self, names: Str) -> List<Int> {
  lists = names.split(',').map(name => @meanings.get(name) else numbers(name, ','))
  Set.of(lists.flat_map(it => it)).keys().sorted()
}

fn numbers(text: Str, separator: Char) -> List<Int> {
  text.split_text("{separator}").map(word => word.to_int() else panic("not a number: {word}"))
}

// Returns how the reply has to begin.
fn Model.merge(edit self, a: Str, b: Str) -> Text {
  (from, to) = (@meaning(a), @meaning(b))
  for side in [from, to] {
    if side.any(fragment => not @connects([side[0]], [fragment])) { return "ERR ambiguous " }
  }

  if @connects(from, to) { return "ERR same " }

  var trial = copy self
  trial.joined.add(ordered(from[0], to[0]))
  undone = @separations.filter(it => trial.connects(it.first, it.second))
  if not undone.is_empty() {
    return "ERR separated {undone.map(it => "{it.number}:{it.researcher}").join(",")}"
  }

  pairs = from.flat_map(one => to.map(other => ordered(one, other))).sorted()
  link = if pairs.size == 1 {
    pairs[0]
  } else {
    pairs.filter(it => @scores.has(it)).min_by(it => -@score(it)) else return "ERR apart"
  }

  @scores[link] = top_score
  @joined.add(link)
  @accept()
}

// Several cuts may be equally weak, so this takes the reply's, and checks it.
fn Model.split(edit self, researcher: Str, a: Str, b: Str, reply: Str) -> Text {
  (first, second) = (@meaning(a), @meaning(b))
  if first.any(fragment => second.has(fragment)) { return "ERR overlap " }
  for it in @separations {
    is_same = [it.first, it.second].sorted() == [first, second].sorted()
    if is_same and it.researcher == researcher { return "ERR exists {it.number}" }
  }

  ["OK", _, _, "split", _, _, severed, total, _, _] =
    reply.words().list() else return "OK and a split"
  lowest = @lowest_cost(first, second)
  var cost = 0
  for link in severed.split(',').filter(it => it != "-").map(it => numbers(it, '-')) {
    expect @joined.has((link[0], link[1]))
    @joined.swap_remove((link[0], link[1]))
    cost += @score((link[0], link[1]))
  }

  expect cost == lowest and total == tenths(lowest) and not @connects(first, second)
  @separations.push(Standing { number: @edit_count + 1, researcher, first, second })
  @accept()
}

fn Model.withdraw(edit self, researcher: Str, number: Int) -> Text {
  index = @separations.find_where(it => it.number == number) else return "ERR missing "
  if @separations[index].researcher != researcher { return "ERR forbidden " }
  _ = @separations.remove(index)
  @accept()
}

fn Model.accept(edit self) -> Text {
  @edit_count += 1
  "OK {@edit_count} "
}

fn tenths(n: Int) -> Text {
  if n % 10 == 0 { "{n / 10}" } else { "{n / 10}.{n % 10}" }
}

// Checks every cell that there has ever been.
fn Model.compare(edit self, edit state: State) {
  var names = Map<List<Int>, Text>()
  for fragment in 0..fragment_count {
    piece = @piece_with(fragment)
    description = send(edit state, "FIND {fragment}").trim_prefix("OK ")
    (name, _) = description.cut(':')
    expect description.ends_with(":{piece.size}")

    // A cell that didn't change keeps its identity and color, and any other has a new identity.
    if (names.get(piece) else @names.get(piece)) is some(earlier) {
      expect description == earlier
    } else {
      expect not @meanings.has(name)
    }

    names[piece] = description
    @meanings[name] = piece
  }

  @names = names
  expect listed(send(edit state, "CELLS")) == Set.of(names.values())
  for name, fragments in @meanings {
    expect send(edit state, "FRAGMENTS {name}") == "OK {fragments.map(it => "{it}").join(",")}"
    heirs = names.filter((piece, _) => piece.any(it => fragments.has(it))).values()
    expect listed(send(edit state, "FIND {name}")) == Set.of(heirs)
  }
}

fn listed(reply: Str) -> Set<Text> {
  Set.of(reply.trim_prefix("OK ").split(',').map(it => "{it}"))
}

fn Model.any_target(self, edit rng: random.Rng) -> Text {
  if rng.below(4) == 0 { "c{1 + rng.below(@meanings.size)}" } else { "{rng.below(fragment_count)}" }
}

fn Model.any_group(self, edit rng: random.Rng) -> Text {
  var group = @any_target(edit rng)
  while rng.below(3) == 0 { group.add(",{@any_target(edit rng)}") }
  group
}

fn Model.take_step(edit self, edit state: State, edit rng: random.Rng) {
  researcher = ["ann", "bo"][rng.below(2)]
  match rng.below(5) {
    0 | 1 => {
      (a, b) = (@any_target(edit rng), @any_target(edit rng))
      expect send(edit state, "MERGE {a} {b}", researcher).starts_with(@merge(a, b))
    }
    2 => {
      (a, b) = (@any_group(edit rng), @any_group(edit rng))
      reply = send(edit state, "SPLIT {a} {b}", researcher)
      expect reply.starts_with(@split(researcher, a, b, reply))
    }
    else => {
      number = rng.choice(@separations)?.number else rng.below(@edit_count + 1)
      expect send(edit state, "WITHDRAW {number}", researcher)
        .starts_with(@withdraw(researcher, number))
    }
  }
}

test "random edits agree with the model" (seed: u32) {
  set_time_limit(120s)
  var rng = random.new(seed), model = Model {}, volume = ""
  for b in 0..fragment_count {
    volume.add("fragment {b}\n")
    for a in 0..b {
      if rng.below(3) == 0 { continue }
      score = rng.below(top_score + 1)
      volume.add("link {a} {b} {tenths(score)}\n")
      model.scores[(a, b)] = score
      if score >= 5 { model.joined.add((a, b)) }
    }
  }

  var state = state_from(volume)
  model.compare(edit state)
  for _ in 0..25 {
    model.take_step(edit state, edit rng)
    model.compare(edit state)
  }
}
