// Reads a request's line, within its limits of size and time, and sends notices meanwhile.
import net
import tasks
import server/listener { Connection, EndReason }
import ./ids { EditId }
import ./notices { next_notice, send_notice, send_notices }
import ./state { database }
import ./viewer { Viewer }

pub const time_limit = 30s
const max_size = 64 << 10
const part_size = 4 << 10
const opening_size = 16  // That's longer than any command's name.

type Stage = arriving | whole | late | too_long

// It's kept in parts, so that a long one doesn't count as its connection's own memory.
pub type Line {
  stage: Stage = :arriving,
  parts: List<Frozen<List<u8>>> = [],
  tail: List<u8> = [],     // Small pieces gather here, so a line that trickles in has few parts.
  surplus: List<u8> = [],  // What was read past its end, and begins the next line.
  deadline: MonotonicTime? = none,
  pub readonly opening: List<u8> = [],  // Its first bytes, after any blanks.
}

pub fn Line.new() -> Line { Line {} }

// Replaces this line with the client's next. If that's late or too long, the connection ends.
pub fn Line.read_next(edit self, edit connection: Connection, edit viewer: Viewer) {
  start = replace(edit @surplus, [])
  self = Line()
  @add(start)
  loop {
    @read_buffered(edit connection)
    if @stage is not :arriving { break }

    connection.flush()  // Replies that were held back mustn't use up the line's time.
    if next_notice(edit viewer, database.state().edits.size()) is some(id) {
      @read_during_notice(edit connection, id)
    } else {
      @wait_for_input_or_edit(edit connection, viewer.next_edit())
    }
  }

  send_notices(edit connection, edit viewer, database.state().edits.size())
  if @stage is :whole { return }
  connection.mark_idle()  // Otherwise the listener takes a notice to be cut off, and resets.
  fail if @stage is :late { EndReason.idle } else { EndReason.too_long }
}

pub fn Line.whole(self) -> List<u8> {
  var bytes = List<u8>()
  for part in @parts { bytes.extend(part.value) }
  bytes
}

// ## Gathering its bytes

// Later lines stay in the buffer, so that the listener sends their replies together.
fn Line.read_buffered(edit self, edit connection: Connection) {
  while @stage is :arriving and connection.buffered_size() > 0 {
    connection.mark_idle()  // Only the line's last part begins a request.
    size = connection.buffered().first_items(part_size - 1).find_or_end('\n') + 1
    @add(connection.read_some(size))
  }
}

fn Line.add(edit self, bytes: [u8]) {
  require @stage is :arriving and bytes.size <= part_size

  (text, after) = bytes.cut('\n')
  if @tail.size + text.size > part_size { @freeze_tail() }
  @tail.extend(text)

  ending_size = if @tail.ends_with("\r") { 1 } else { 0 }
  if @parts.sum(part => part.value.size) + @tail.size - ending_size > max_size {
    @stage = :too_long
  } else if after is some(surplus) {
    @tail.truncate(@tail.size - ending_size)
    @freeze_tail()
    @surplus = surplus
    @stage = :whole
  }
}

fn Line.freeze_tail(edit self) {
  @opening = copy concat([@opening, @tail]).trim_start().first_items(opening_size)
  @parts.push(Frozen.of(replace(edit @tail, [])))
}

// ## Waiting for more

// Waits for input by `times_out`, which is given its time limit. The line is late only if a last
// look, with no time left, finds nothing. So a busy server doesn't drop one that came in time.
fn Line.wait<E>(edit self, times_out: fn(Duration) -> Bool fails E) {
  limit = @time_left()
  if times_out(limit) and limit == 0s { @stage = :late }
}

// The line's time starts at the first wait after its first byte.
fn Line.time_left(edit self) -> Duration {
  if @tail.is_empty() { return forever }
  now = Clock.monotonic()
  deadline = @deadline else (now + time_limit)
  @deadline = deadline
  max(deadline - now, 0s)
}

fn Line.wait_for_input_or_edit(edit self, edit connection: Connection, id: EditId) {
  news = database.watch(state => state.edits.has(id)) catch _ { fail EndReason.aborted }
  connection.mark_idle()  // A shutdown doesn't wait for a connection that is between requests.
  @wait(limit => connection.wait_for_input_or(news.key, limit, () => news.is_due()) is :timed_out)
}

// A notice waits for as long as its client takes to read it. So another task reads the line
// meanwhile, or there would be no telling when that began or ended.
fn Line.read_during_notice(edit self, edit connection: Connection, id: EditId) {
  socket = connection.socket
  (failure, longer) = tasks.race(
    () => {
      send_notice(edit connection, id) catch reason { return some(reason) }
      none
    },
    () => read_until_canceled(socket, self),
  )
  if failure is some(reason) { fail reason }
  self = longer
}

// If the client has hung up, that's left for the connection's next read to find.
fn read_until_canceled(socket: net.ConnId, take line: Line) -> Line {
  while line.stage is :arriving and not tasks.is_canceled() {
    var bytes = List<u8>()
    :ok(size) = Net.read_some(socket, edit bytes, part_size) else break
    if size > 0 {
      line.add(bytes)
    } else {
      line.wait(
        limit => tasks.limit_waits(limit, () => Net.wait_for_any([socket], [])) is not :ready(_)
      )
    }
  }

  _ = tasks.sleep(forever)  // Returning sooner would cancel the notice.
  line
}
