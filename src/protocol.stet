// Parses a line into a request. README.md lists the commands.
import ./ids { CellId, FragmentId }
import ./refusal { Refusal }

pub type Request = query(Query) | command(Command)

pub type Query = cells | find(FragmentId) | fragments(CellId) | links(FragmentId)

pub type Command = merge(FragmentId, FragmentId)

pub fn parse(line: [u8]) -> Request fails Refusal {
  text = line.utf8() else fail Refusal.unknown
  match text.words().list() {
    ["CELLS"] => :query(:cells)
    ["FIND", fragment] => :query(:find(parse_fragment(fragment)))
    ["FRAGMENTS", cell] => :query(:fragments(parse_cell(cell)))
    ["LINKS", fragment] => :query(:links(parse_fragment(fragment)))
    ["MERGE", a, b] => :command(:merge(parse_fragment(a), parse_fragment(b)))
    [word, ..] if is_command(word) => fail Refusal.syntax
    else => fail Refusal.unknown
  }
}

fn is_command(word: Str) -> Bool { word is "CELLS" | "FIND" | "FRAGMENTS" | "LINKS" | "MERGE" }

fn parse_fragment(word: Str) -> FragmentId { ids.parse_fragment(word) else fail Refusal.syntax }

fn parse_cell(word: Str) -> CellId { ids.parse_cell(word) else fail Refusal.syntax }
