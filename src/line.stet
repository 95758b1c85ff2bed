// A request's line as it arrives, with its limits of size and time. It's kept in parts, so that a
// long one doesn't count as its connection's own memory.

pub const part_size = 4 << 10
pub const time_limit = 30s
const max_size = 64 << 10
const opening_size = 16  // That's longer than any command's name.

pub type Stage = arriving | whole | late | too_long

pub type Line {
  parts: List<Frozen<List<u8>>> = [],
  tail: List<u8> = [],  // Small pieces gather here, so a line that trickles in has few parts too.
  deadline: MonotonicTime? = none,
  pub readonly stage: Stage = :arriving,
  pub readonly opening: List<u8> = [],  // Its first bytes, after any blanks.
  pub readonly surplus: List<u8> = [],  // What was read past its end, and begins the next line.
}

pub fn Line.new() -> Line { Line {} }

pub fn Line.add(edit self, bytes: [u8]) {
  require @stage is :arriving and bytes.size <= part_size

  (text, after) = bytes.cut('\n')
  if @tail.size + text.size > part_size { @freeze_tail() }
  @tail.extend(text)

  ending_size = if @tail.ends_with("\r") { 1 } else { 0 }
  if @parts.sum(part => part.value.size) + @tail.size - ending_size > max_size {
    @stage = :too_long
  } else if after is some(surplus) {
    @tail.truncate(@tail.size - ending_size)
    @freeze_tail()
    @surplus = surplus
    @stage = :whole
  }
}

fn Line.freeze_tail(edit self) {
  @opening = copy concat([@opening, @tail]).trim_start().first_items(opening_size)
  @parts.push(Frozen.of(replace(edit @tail, [])))
}

// Returns how long to wait for more. The line's time starts at the first wait after its first byte.
pub fn Line.start_wait(edit self) -> Duration {
  require @stage is :arriving

  if @tail.is_empty() { return forever }
  now = Clock.monotonic()
  deadline = @deadline else (now + time_limit)
  @deadline = deadline
  max(deadline - now, 0s)
}

pub fn Line.time_out(edit self) { @stage = :late }

pub fn Line.whole(self) -> List<u8> {
  var bytes = List<u8>()
  for part in @parts { bytes.extend(part.value) }
  bytes
}
