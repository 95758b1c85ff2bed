// The numbers that name things, and how they're written in a request or a volume file.

// The software that divided the volume chose these, so they needn't be consecutive.
pub type FragmentId = distinct Int

pub fn parse_fragment(word: Str) -> FragmentId? { FragmentId(try word.parse_digits(10)) }

// Cells count from 1, and are written c1, c2 and so on. An identity is never used twice.
pub type CellId = distinct Int

pub fn parse_cell(word: Str) -> CellId? {
  CellId(try (try word.strip_prefix("c")).parse_digits(10))
}

pub fn show_cell(id: CellId) -> Text { "c{id}" }

// What a request names. A cell stands for its fragments, even after it has become outdated.
pub type Target = fragment(FragmentId) | cell(CellId)

pub fn parse_target(word: Str) -> Target? {
  if parse_cell(word) is some(cell) { :cell(cell) } else { :fragment(try parse_fragment(word)) }
}

pub fn show_target(target: Target) -> Text {
  match target {
    :fragment(id) => "{id}"
    :cell(id) => show_cell(id)
  }
}

// Edits count from 1, in the order that they were made.
pub type EditId = distinct Int
