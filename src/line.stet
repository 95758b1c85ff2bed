// A request's line, which is read in parts so that a long one doesn't count as its connection's own
// memory.

pub const part_size = 4 << 10
const max_size = 64 << 10
const opening_size = 16  // That's longer than any command's name.

pub type Line {
  parts: List<Frozen<List<u8>>> = [],
  pub readonly opening: List<u8> = [],  // Its first bytes, after any blanks.
}

pub fn Line.new() -> Line { Line {} }

pub fn Line.add(edit self, take part: List<u8>) {
  @opening = copy concat([@opening, part]).trim_start().first_items(opening_size)
  @parts.push(Frozen.of(part))
}

// Whether the next part has to be the last.
pub fn Line.is_nearly_full(self) -> Bool { (@parts.size + 1) * part_size == max_size }

pub fn Line.whole(self) -> List<u8> {
  var bytes = List<u8>()
  for part in @parts { bytes.extend(part.value) }
  bytes
}
