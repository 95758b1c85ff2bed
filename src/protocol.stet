// Parses a line into a request. README.md lists the commands.
import ./ids { CellId, EditId, FragmentId }
import ./refusal { Refusal }

pub type Request = query(Query) | command(Command)

pub type Query = cells | find(FragmentId) | fragments(CellId) | links(FragmentId)

pub type Command =
  | merge(FragmentId, FragmentId)
  | split(List<FragmentId>, List<FragmentId>)
  | withdraw(separation: EditId)

pub fn parse(line: [u8]) -> Request fails Refusal {
  text = line.utf8() else fail Refusal.unknown
  match text.words().list() {
    ["CELLS"] => :query(:cells)
    ["FIND", fragment] => :query(:find(parse_fragment(fragment)))
    ["FRAGMENTS", cell] => :query(:fragments(parse_cell(cell)))
    ["LINKS", fragment] => :query(:links(parse_fragment(fragment)))
    ["MERGE", a, b] => :command(:merge(parse_fragment(a), parse_fragment(b)))
    ["SPLIT", first, second] => :command(:split(parse_group(first), parse_group(second)))
    ["WITHDRAW", separation] => :command(:withdraw(parse_edit(separation)))
    [word, ..] if is_command(word) => fail Refusal.syntax
    else => fail Refusal.unknown
  }
}

fn is_command(word: Str) -> Bool {
  word is "CELLS" | "FIND" | "FRAGMENTS" | "LINKS" | "MERGE" | "SPLIT" | "WITHDRAW"
}

fn parse_fragment(word: Str) -> FragmentId { ids.parse_fragment(word) else fail Refusal.syntax }

fn parse_cell(word: Str) -> CellId { ids.parse_cell(word) else fail Refusal.syntax }

fn parse_group(word: Str) -> List<FragmentId> { word.split(',').map(item => parse_fragment(item)) }

fn parse_edit(word: Str) -> EditId { EditId(word.parse_digits(10) else fail Refusal.syntax) }
