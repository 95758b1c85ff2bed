// The numbers that name things, and how they're written in a request or a volume file.

// The software that divided the volume chose these, so they needn't be consecutive.
pub type FragmentId = distinct Int

pub fn parse_fragment(word: Str) -> FragmentId? { FragmentId(try word.parse_digits(10)) }

// Cells count from 1, and are written c1, c2 and so on. An identity is never used twice.
pub type CellId = distinct Int

pub fn parse_cell(word: Str) -> CellId? {
  CellId(try (try word.strip_prefix("c")).parse_digits(10))
}

pub fn show_cell(id: CellId) -> Text { "c{id}" }

pub fn show_fragments(fragments: [FragmentId]) -> Text { fragments.map(id => "{id}").join(",") }
