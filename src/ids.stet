// The numbers that name things, and how they're written in a request or a volume file.

// The software that divided the volume chose these, so they needn't be consecutive.
pub type FragmentId = distinct Int

pub fn parse_fragment(word: Str) -> FragmentId? { FragmentId(try word.parse_digits(10)) }
