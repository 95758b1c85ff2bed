// A slow, plain model of the server, written from README.md and NOTES.md. It shares no code with
// the server, tries every division of the fragments to find a cut, and predicts each reply in full.
import random
import ./helpers { send, state_from }
import ./state { State }

const top_score = 1_000_000  // Scores here are in millionths.

type Ends = (Int, Int)

data Standing { number: Int, researcher: Text, first: List<Int>, second: List<Int> }
data Cell { name: Text, fragments: List<Int>, color: Text, made_by: Text, ended_by: Text = "-" }
data Refused { reason: Text }

data Edit {
  number: Int,
  researcher: Text,
  kind: Text,
  line: Text,
  ended: List<Cell>,
  links: List<Ends>,
  undone_by: Int? = none,
}

data Links { scores: Map<Ends, Int>, joined: Set<Ends> }

pub type Model {
  fragments: List<Int> = [],  // In ascending order.
  scores: Map<Ends, Int> = Map(),
  joined: Set<Ends> = Set(),
  cells: List<Cell> = [],  // Every cell that there has ever been, oldest first.
  separations: List<Standing> = [],
  edits: List<Edit> = [],
  links_before: Map<Int, Links> = Map(),  // All the links, as each edit found them.
}

// Makes the first cells, in the colors that the server's reply to CELLS gave them.
pub fn Model.start(edit self, reply: Str) {
  for piece in @pieces(@fragments) { _ = @add_cell(piece, @chosen_color(reply), "-") }
  expect reply == @predict("", "CELLS", reply)
}

// Returns the right reply to a request. It reads the server's only for a split-off piece's color,
// which the server is free to choose.
pub fn Model.predict(edit self, researcher: Str, request: Str, reply: Str) -> Text {
  @links_before[@edits.size + 1] = Links { scores: @scores, joined: @joined }
  "OK {@respond(researcher, request, reply)}" catch refused { "ERR {refused.reason}" }
}

fn Model.respond(edit self, researcher: Str, request: Str, reply: Str) -> Text {
  match request.words().list() {
    ["CELLS"] => describe(@cells_with(@fragments))
    ["FIND" | "WATCH" | "UNWATCH", target] => describe(@cells_with(@meaning(target)))
    ["FRAGMENTS", name] => show_list(@meaning(name).map(fragment => "{fragment}"))
    ["LINKS", fragment] => @show_links(@meaning(fragment)[0])
    ["HISTORY", name] => {
      cell = @cell(name)
      "{describe([cell])} {cell.made_by} {cell.ended_by}"
    }
    ["EDIT", word] => @past_edit(word).line
    ["EDITS", target] => {
      fragments = @meaning(target)
      show_edits(@edits_in_force().filter(it => overlap(ends_of(it.links), fragments)))
    }
    ["SEPARATIONS", target] => {
      fragments = @meaning(target)
      show_standing(@separations.filter(it => overlap(it.first + it.second, fragments)))
    }
    ["MERGE", a, b] => @merge(researcher, a, b)
    ["SPLIT", a, b] => @split(researcher, a, b, reply)
    ["WITHDRAW", word] => @withdraw(researcher, number(word))
    ["UNDO", word] => @undo(researcher, @past_edit(word), reply)
    ["SCORE", a, b, word] => @correct_score(researcher, a, b, word)
    ["PREVIEW", "MERGE" | "SPLIT" | "UNDO", ..] =>
      @preview(researcher, request.trim_prefix("PREVIEW "))
    ["PREVIEW", ..] => fail Refused { reason: "syntax" }
    else => panic("the model doesn't know {request}")
  }
}

// ## Cells

fn Model.piece_with(self, fragment: Int) -> List<Int> {
  var piece = Set.of([fragment])
  for _ in @fragments {
    for (a, b) in @joined {
      if piece.has(a) or piece.has(b) { piece.extend([a, b]) }
    }
  }

  piece.keys().sorted()
}

fn Model.pieces(self, fragments: [Int]) -> List<List<Int>> {
  Set.of(fragments.map(fragment => @piece_with(fragment))).keys().sorted()
}

fn Model.cell(self, name: Str) -> Cell {
  @cells.first_where(cell => cell.name == name) else fail Refused { reason: "missing {name}" }
}

fn Model.cells_with(self, fragments: [Int]) -> List<Cell> {
  @cells.filter(cell => cell.ended_by == "-" and overlap(cell.fragments, fragments))
}

fn Model.meaning(self, targets: Str) -> List<Int> {
  var fragments = Set<Int>()
  for target in targets.split(',') {
    if target.starts_with("c") {
      fragments.extend(@cell(target).fragments)
    } else {
      if not @fragments.has(number(target)) { fail Refused { reason: "missing {target}" } }
      fragments.add(number(target))
    }
  }

  fragments.keys().sorted()
}

fn Model.add_cell(edit self, fragments: [Int], color: Str, made_by: Str) -> Cell {
  cell = Cell { name: "c{@cells.size + 1}", fragments, color, made_by }
  @cells.push(cell)
  cell
}

// The color that a reply gives the next cell.
fn Model.chosen_color(self, reply: Str) -> Text {
  (_, rest) = reply.cut_text("c{@cells.size + 1}:#")
  "#{(rest else "").first_bytes(6)}"
}

// ## Edits

fn Model.merge(edit self, researcher: Str, a: Str, b: Str) -> Text {
  (from, to) = (@meaning(a), @meaning(b))
  for target in [a, b] {
    heirs = @cells_with(@meaning(target))
    if heirs.size > 1 { fail Refused { reason: "ambiguous {target} {names(heirs)}" } }
  }

  parts = @cells_with(from + to)
  if parts.size == 1 { fail Refused { reason: "same {names(parts)}" } }

  whole = parts.flat_map(cell => cell.fragments).sorted()
  broken = @separations.filter(it => overlap(it.first, whole) and overlap(it.second, whole))
  if not broken.is_empty() { fail Refused { reason: "separated {show_standing(broken)}" } }

  pairs = from.flat_map(one => to.map(other => ordered(one, other))).sorted()
  link = if pairs.size == 1 {
    pairs[0]
  } else {
    touching = pairs.filter(ends => @scores.has(ends))
    touching.min_by(ends => -@score(ends)) else fail Refused { reason: "apart" }
  }

  @scores[link] = top_score
  @joined.add(link)
  larger = if parts[1].fragments.size > parts[0].fragments.size { parts[1] } else { parts[0] }
  merged = @add_cell(whole, larger.color, @next_edit())
  @record(researcher, "merge", parts, [merged], [link], show_ends([link]))
}

fn Model.split(edit self, researcher: Str, a: Str, b: Str, reply: Str) -> Text {
  (first, second) = (@meaning(a), @meaning(b))
  if first.first_where(it => second.has(it)) is some(fragment) {
    fail Refused { reason: "overlap {fragment}" }
  }

  for it in @separations {
    is_same = [it.first, it.second].sorted() == [first, second].sorted()
    if is_same and it.researcher == researcher { fail Refused { reason: "exists {it.number}" } }
  }

  @separations.push(Standing { number: @edits.size + 1, researcher, first, second })
  severed = @weakest_cut(first, second)
  for ends in severed { @joined.swap_remove(ends) }

  broken = @cells_with(@fragments).filter(cell => @pieces(cell.fragments).size > 1)
  var created = List<Cell>()
  for cell in broken {
    pieces = @pieces(cell.fragments)
    largest = pieces.min_by(piece => (-piece.size, piece[0]))
    for piece in pieces {
      color = if largest == piece { copy cell.color } else { @chosen_color(reply) }
      expect largest == piece or color != cell.color
      created.push(@add_cell(piece, color, @next_edit()))
    }
  }

  cut = "{show_ends(severed)} {show_score(severed.sum(ends => @score(ends)))}"
  @record(researcher, "split", broken, created, severed, "{cut} {a} {b}")
}

// Of several equally weak cuts, the nearest to the first group has the fewest fragments on its
// side.
fn Model.weakest_cut(self, first: [Int], second: [Int]) -> List<Ends> {
  var sides: List<List<Int>> = [first]
  for fragment in @fragments.filter(it => not first.has(it) and not second.has(it)) {
    sides += sides.map(side => side + [fragment])
  }

  best = sides.min_by(side => (@leaving(side).sum(ends => @score(ends)), side.size))
  @leaving(best else panic("there's a side")).sorted()
}

fn Model.leaving(self, side: [Int]) -> List<Ends> {
  @joined.keys().filter(((a, b)) => side.has(a) != side.has(b))
}

fn Model.score(self, ends: Ends) -> Int { @scores.get(ends) else panic("no such link") }

fn Model.withdraw(edit self, researcher: Str, wanted: Int) -> Text {
  index = @separations.find_where(it => it.number == wanted)
    else fail Refused { reason: "missing {wanted}" }
  owner = @separations[index].researcher
  if owner != researcher { fail Refused { reason: "forbidden {owner}" } }
  _ = @separations.remove(index)
  @record(researcher, "withdraw", [], [], [], "{wanted}")
}

fn Model.correct_score(edit self, researcher: Str, a: Str, b: Str, word: Str) -> Text {
  given = read_score(word)
  if given == 0 or given > top_score { fail Refused { reason: "syntax" } }
  link = ordered(@meaning(a)[0], @meaning(b)[0])
  earlier = @scores.get(link) else fail Refused { reason: "apart" }
  details = "{show_ends([link])} {show_score(earlier)} {show_score(given)}"
  @scores[link] = given
  @record(researcher, "score", [], [], [], details)
}

fn Model.edits_in_force(self) -> List<Edit> {
  @edits.filter(it => it.kind is "merge" | "split" and it.undone_by is none)
}

fn Model.undo(edit self, researcher: Str, mistake: Edit, reply: Str) -> Text {
  if mistake.researcher != researcher { fail Refused { reason: "forbidden {mistake.researcher}" } }
  if mistake.kind is "withdraw" | "undo" | "score" { fail Refused { reason: "final" } }
  if mistake.undone_by is some(id) { fail Refused { reason: "undone {id}" } }
  blocking = @edits_in_force()
    .filter(it => it.number > mistake.number and it.links.any(ends => mistake.links.has(ends)))
  if not blocking.is_empty() { fail Refused { reason: "blocked {show_edits(blocking)}" } }

  var next = copy self
  next.put_back(mistake)
  ended = @cells_with(ends_of(mistake.links))
  pieces = next.pieces(ended.flat_map(cell => cell.fragments))
  broken = next.separations.filter(
    it => pieces.any(piece => overlap(it.first, piece) and overlap(it.second, piece))
  )
  if not broken.is_empty() { fail Refused { reason: "separated {show_standing(broken)}" } }

  @put_back(mistake)
  is_as_before = pieces == mistake.ended.map(cell => copy cell.fragments).sorted()
  var created = List<Cell>()
  for piece in pieces {
    color = @color_from(if is_as_before { mistake.ended } else { ended }, piece, pieces, reply)
    created.push(@add_cell(piece, color, @next_edit()))
  }

  @edits[mistake.number - 1].undone_by = @edits.size + 1
  details = "{show_ends(mistake.links)} {mistake.number}"
  @record(researcher, "undo", ended, created, mistake.links, details)
}

fn Model.put_back(edit self, mistake: Edit) {
  found = @links_before.get(mistake.number) else panic("every edit found some links")
  for ends in mistake.links {
    _ = @scores.swap_remove(ends)
    @joined.swap_remove(ends)
    if found.scores.get(ends) is some(score) { @scores[ends] = score }
    if found.joined.has(ends) { @joined.add(ends) }
  }

  @separations.retain(it => it.number != mistake.number)
}

// A piece has the color of the largest cell that it comes from, unless a larger piece has that.
fn Model.color_from(self, cells: [Cell], piece: [Int], pieces: [List<Int>], reply: Str) -> Text {
  source = cells.filter(it => overlap(it.fragments, piece)).min_by(it => -it.fragments.size)
    else panic("a piece comes from a cell")
  heir = pieces.filter(it => overlap(it, source.fragments)).min_by(it => -it.size)
  if heir == piece { return source.color }
  expect @chosen_color(reply) != source.color
  @chosen_color(reply)
}

fn Model.preview(self, researcher: Str, request: Str) -> Text {
  var next = copy self
  line = next.respond(researcher, request, "")
  words = line.words().list()
  [_, _, kind, ended, _, links, ..] = words else panic("not an edit: {line}")
  pieces = next.cells[@cells.size..].map(cell => cell.fragments.map(it => "{it}").join("+"))
  "{ended} {show_list(pieces)} {links}{if kind == "split" { " {words[6]}" } else { "" }}"
}

fn Model.next_edit(self) -> Text { "{@edits.size + 1}" }

fn Model.past_edit(self, word: Str) -> Edit {
  @edits.get(number(word) - 1) else fail Refused { reason: "missing {word}" }
}

fn Model.record(
  edit self,
  researcher: Str,
  kind: Str,
  retired: [Cell],
  created: [Cell],
  links: [Ends],
  details: Str,
) -> Text {
  id = @next_edit()
  for edit cell in @cells {
    if retired.has(cell) { cell.ended_by = id }
  }

  line = "{id} {researcher} {kind} {names(retired)} {describe(created)} {details}"
  @edits.push(Edit { number: number(id), researcher, kind, line, ended: retired, links })
  line
}

fn ordered(a: Int, b: Int) -> Ends { (min(a, b), max(a, b)) }

fn ends_of(links: [Ends]) -> List<Int> { links.map(it => it.0) + links.map(it => it.1) }

fn overlap(a: [Int], b: [Int]) -> Bool { a.any(fragment => b.has(fragment)) }

// ## Words

fn number(word: Str) -> Int { word.to_int() else panic("not a number: {word}") }

fn show_list(items: [Text]) -> Text {
  if items.is_empty() { "-" } else { items.join(",") }
}

fn names(cells: [Cell]) -> Text { show_list(cells.map(cell => copy cell.name)) }

fn describe(cells: [Cell]) -> Text {
  show_list(cells.map(cell => "{cell.name}:{cell.color}:{cell.fragments.size}"))
}

fn show_ends(links: [Ends]) -> Text { show_list(links.map(((a, b)) => "{a}-{b}")) }

fn show_standing(separations: [Standing]) -> Text {
  show_list(separations.map(it => "{it.number}:{it.researcher}"))
}

fn show_edits(edits: [Edit]) -> Text { show_list(edits.map(it => "{it.number}:{it.researcher}")) }

fn read_score(word: Str) -> Int {
  (whole, places) = word.cut('.')
  number(whole + (places else "").pad_end(6, '0'))
}

fn show_score(millionths: Int) -> Text {
  var text = "{millionths / top_score}.{(millionths % top_score).zero_pad(6)}"
  while text.ends_with("0") { _ = text.pop() }
  text.trim_suffix(".")
}

fn Model.show_links(self, fragment: Int) -> Text {
  show_list(@fragments.filter_map(other => {
    ends = ordered(fragment, other)
    score = show_score(try @scores.get(ends))
    "{other}:{score}:{if @joined.has(ends) { "joined" } else { "apart" }}"
  }))
}

// ## Random volumes and requests

// These sort differently as numbers and as text, and some don't fit in 32 bits or in a float.
const odd_fragments = [
  0,
  1,
  2,
  9,
  10,
  100,
  255,
  256,
  65_536,
  1 << 32,
  (1 << 53) + 1,
  Int.max_value(),
]

// Returns a model of a random volume, and that volume's file.
pub fn any_volume(edit rng: random.Rng) -> (Model, Text) {
  var fragments: List<Int> = odd_fragments
  rng.shuffle(edit fragments)
  fragments.truncate(4 + rng.below(7))

  var model = Model { fragments: fragments.sorted() }, lines = List<Text>(), threshold = 500_000
  if rng.below(4) > 0 {
    threshold = [1, 300_000, 1 + rng.below(top_score), top_score][rng.below(4)]
    lines.push("threshold {show_score(threshold)}")
  }

  (step, sparseness) = ([1, 100_000, 500_000][rng.below(3)], 1 + rng.below(3))
  for index, a in fragments {
    lines.push("fragment {a}")
    for b in fragments[..index] {
      if rng.below(4) < sparseness { continue }
      score = any_score(edit rng, step, threshold)
      lines.push("link {a} {b} {show_score(score)}")
      model.scores[ordered(a, b)] = score
      if score >= threshold { model.joined.add(ordered(a, b)) }
    }
  }

  rng.shuffle(edit lines)
  (model, lines.join("\n"))
}

// A large step makes many ties, and the scores around the threshold make near ones.
fn any_score(edit rng: random.Rng, step: Int, threshold: Int) -> Int {
  if rng.below(4) == 0 { return min(threshold - 1 + rng.below(3), top_score) }
  step * rng.below(top_score / step + 1)
}

pub fn Model.any_target(self, edit rng: random.Rng) -> Text {
  match rng.below(40) {
    0 => "3"
    1 => "c{@cells.size + 1}"
    2..=11 => @cells[rng.below(@cells.size)].name
    else => "{@fragments[rng.below(@fragments.size)]}"
  }
}

fn Model.any_group(self, edit rng: random.Rng) -> Text {
  var group = @any_target(edit rng)
  while rng.below(4) == 0 { group.add(",{@any_target(edit rng)}") }
  group
}

// It's often of a link that an edit has joined or cut, which an undo then has to put back.
fn Model.any_scoring(self, edit rng: random.Rng) -> Text {
  named = @fragments + [3, 4]  // No volume has these two.
  links = match rng.below(4) {
    0 => named.flat_map(a => named.map(b => (a, b)))
    1 => @scores.keys()
    else => @edits_in_force().flat_map(it => it.links)
  }

  (a, b) = rng.choice(links) else (@fragments[0], @fragments[1])
  score = show_score(any_score(edit rng, 100_000, 1))
  if rng.below(2) == 0 { "SCORE {a} {b} {score}" } else { "SCORE {b} {a} {score}" }
}

pub fn Model.any_edit(self, edit rng: random.Rng) -> Text {
  match rng.below(12) {
    0..=2 => "MERGE {@any_target(edit rng)} {@any_target(edit rng)}"
    3..=4 => "SPLIT {@any_group(edit rng)} {@any_group(edit rng)}"
    5..=6 => "UNDO {rng.choice(@edits_in_force())?.number else 1}"
    7 => "UNDO {rng.below(@edits.size + 2)}"
    8..=9 => @any_scoring(edit rng)
    else => "WITHDRAW {rng.choice(@separations)?.number else rng.below(@edits.size + 1)}"
  }
}

// Asks about every fragment, every cell and every edit that there has been, and one edit more.
pub fn Model.every_query(self) -> List<Text> {
  var queries: List<Text> = ["CELLS"]
  for fragment in @fragments {
    for word in ["FIND", "LINKS", "EDITS", "SEPARATIONS"] { queries.push("{word} {fragment}") }
  }

  for cell in @cells {
    for word in ["FIND", "FRAGMENTS", "HISTORY", "EDITS", "SEPARATIONS"] {
      queries.push("{word} {cell.name}")
    }
  }

  for id in 1..=@edits.size + 1 { queries.push("EDIT {id}") }
  queries
}

test "random edits agree with the model" (seed: u32) {
  set_time_limit(120s)
  var rng = random.new(seed)
  var (model, volume) = any_volume(edit rng)
  var state = state_from(volume)
  model.start(send(edit state, "CELLS"))
  for round in 0..60 {
    (researcher, request) = (["ann", "bo"][rng.below(2)], model.any_edit(edit rng))
    edit_count = model.edits.size
    for line in ["PREVIEW {request}", request] {
      reply = send(edit state, line, researcher)
      expect reply == model.predict(researcher, line, reply)
    }

    // After a refusal, `send` has discarded its draft, so the answers would be the same again.
    if round > 0 and model.edits.size == edit_count { continue }
    for query in model.every_query() {
      expect send(edit state, query) == model.predict("ann", query, "")
    }
  }
}

// Few of the undos above are accepted after more work on their cells, so here nearly all are.
test "undos in any order agree with the model, and all of them restore the volume" (seed: u32) {
  set_time_limit(120s)
  var rng = random.new(seed)
  var (model, volume) = any_volume(edit rng)
  var state = state_from(volume)
  model.start(send(edit state, "CELLS"))
  links = model.fragments.map(fragment => send(edit state, "LINKS {fragment}"))

  for _ in 0..20 { model.merge_or_split(edit state, edit rng) }
  while rng.choice(model.edits_in_force()) is some(mistake) {
    for word in ["PREVIEW UNDO", "UNDO"] { model.follow(edit state, "{word} {mistake.number}") }
  }

  expect model.fragments.map(fragment => send(edit state, "LINKS {fragment}")) == links
  for query in model.every_query() { model.follow(edit state, query) }
}

test "undos in any order agree with the model, while their links are being scored" (seed: u32) {
  set_time_limit(120s)
  var rng = random.new(seed)
  var (model, volume) = any_volume(edit rng)
  var state = state_from(volume)
  model.start(send(edit state, "CELLS"))

  for _ in 0..20 {
    model.merge_or_split(edit state, edit rng)
    model.follow(edit state, model.any_scoring(edit rng))
  }

  while rng.choice(model.edits_in_force()) is some(mistake) {
    model.follow(edit state, model.any_scoring(edit rng))
    model.follow(edit state, "UNDO {mistake.number}")
    for fragment in copy model.fragments { model.follow(edit state, "LINKS {fragment}") }
  }
}

// Makes a random merge or split, and leaves no separation to get in the way of later edits.
fn Model.merge_or_split(edit self, edit state: State, edit rng: random.Rng) {
  var marks = copy @fragments
  rng.shuffle(edit marks)
  [a, b, c, d, ..] = marks else panic("a volume has four fragments")
  split = if rng.below(2) == 0 { "SPLIT {a} {b}" } else { "SPLIT {a},{c} {b},{d}" }
  change = if rng.below(2) == 0 { "MERGE {a} {b}" } else { split }
  for line in [change, "WITHDRAW {@next_edit()}"] { @follow(edit state, line) }
}

fn Model.follow(edit self, edit state: State, request: Str) {
  reply = send(edit state, request)
  expect reply == @predict("ann", request, reply)
}
