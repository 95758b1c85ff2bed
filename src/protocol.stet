// Parses a line into a request. README.md lists the commands.
import ./ids { CellId, EditId, FragmentId, Target }
import ./refusal { Refusal }
import ./scores { Correction }

// Each outdated cell takes a search of the history, while other edits wait.
const max_cells_per_group = 100

pub type Request =
  | query(Query)
  | command(Command)
  | preview(Command)
  | watch(Target)
  | unwatch(Target)

pub type Query =
  | cells
  | find(Target)
  | fragments(CellId)
  | links(FragmentId)
  | history(CellId)
  | past_edit(EditId)
  | edits(Target)
  | separations(Target)

pub type Command =
  | merge(Target, Target)
  | split(List<Target>, List<Target>)
  | withdraw(separation: EditId)
  | undo(EditId)
  | score(FragmentId, FragmentId, Correction)

// What a request does with the data. That can be told even if there's no memory to parse it.
pub type Kind = edits | previews | reads

// Goes by the first word, and returns none if that isn't a command.
pub fn kind_of(line: [u8]) -> Kind? {
  match try (try line.words().first()).utf8() {
    "MERGE" | "SPLIT" | "WITHDRAW" | "UNDO" | "SCORE" => :edits
    "PREVIEW" => :previews
    "CELLS" | "FIND" | "FRAGMENTS" | "LINKS" | "HISTORY" | "EDIT" | "EDITS" | "SEPARATIONS"
      | "WATCH" | "UNWATCH" => :reads
    else => none
  }
}

pub fn parse(line: [u8]) -> Request fails Refusal {
  if line.words().first() is some(word) and word == "PREVIEW" {
    return :preview(parse_previewed(line.trim_start()[word.size..]))
  }

  parse_plain(line)
}

fn parse_previewed(line: [u8]) -> Command {
  request = parse_plain(line) catch :unknown { fail Refusal.syntax }
  :command(command) = request else fail Refusal.syntax
  if command is :withdraw(_) | :score(_, _, _) { fail Refusal.syntax }
  command
}

fn parse_plain(line: [u8]) -> Request {
  text = line.utf8() else fail Refusal.unknown
  match text.words().list() {
    ["CELLS"] => :query(:cells)
    ["FIND", target] => :query(:find(parse_target(target)))
    ["FRAGMENTS", cell] => :query(:fragments(parse_cell(cell)))
    ["LINKS", fragment] => :query(:links(parse_fragment(fragment)))
    ["HISTORY", cell] => :query(:history(parse_cell(cell)))
    ["EDIT", number] => :query(:past_edit(parse_edit(number)))
    ["EDITS", target] => :query(:edits(parse_target(target)))
    ["SEPARATIONS", target] => :query(:separations(parse_target(target)))
    ["MERGE", a, b] => :command(:merge(parse_target(a), parse_target(b)))
    ["SPLIT", first, second] => :command(:split(parse_group(first), parse_group(second)))
    ["WITHDRAW", separation] => :command(:withdraw(parse_edit(separation)))
    ["UNDO", number] => :command(:undo(parse_edit(number)))
    ["SCORE", a, b, score] =>
      :command(:score(parse_fragment(a), parse_fragment(b), parse_correction(score)))
    ["WATCH", target] => :watch(parse_target(target))
    ["UNWATCH", target] => :unwatch(parse_target(target))
    _ if kind_of(line) is not none => fail Refusal.syntax
    else => fail Refusal.unknown
  }
}

fn parse_fragment(word: Str) -> FragmentId { ids.parse_fragment(word) else fail Refusal.syntax }

fn parse_cell(word: Str) -> CellId { ids.parse_cell(word) else fail Refusal.syntax }

fn parse_target(word: Str) -> Target { ids.parse_target(word) else fail Refusal.syntax }

fn parse_group(word: Str) -> List<Target> {
  group = word.split(',').map(item => parse_target(item))
  if group.count(target => target is :cell(_)) > max_cells_per_group { fail Refusal.too_many }
  group
}

fn parse_edit(word: Str) -> EditId { EditId(word.parse_digits(10) else fail Refusal.syntax) }

fn parse_correction(word: Str) -> Correction {
  score = scores.parse(word) else fail Refusal.syntax
  Correction.of(score) else fail Refusal.syntax
}
