// Handles one connection: it carries out each line, and sends notices between the replies.
//
// Before a reply goes out, the client is told of every edit that came before it, and of none that
// came after. So a client that applies its lines in order never goes back in time.
//
// When memory is short, the runtime stops a task that holds much of it, which at worst is 64 KB. So
// a connection's own task holds little. Each request runs in another, and whatever is large is sent
// in parts or kept in a Frozen, which no task is charged for.
import net
import serving
import tasks
import server/config
import server/listener { Connection }
import server/rules
import server/saved_state
import ./edits
import ./ids { CellId, EditId, Target }
import ./line { Line, time_limit }
import ./notices { send_edit, send_notices }
import ./protocol { Command, Kind, Query, Request }
import ./queries
import ./refusal { Refusal }
import ./replies
import ./researchers
import ./state { database, State }
import ./viewer { Viewer }

pub const options: listener.Options = listener.Options {
  idle_timeout: 30s,                 // until the client has signed in
  request_read_timeout: time_limit,  // for the greeting, since a Line keeps its own time
  shutdown_timeout: 4s,
  files_per_connection: 0,
  memory_per_connection: 4 << 20,  // A reply can list every cell of the largest volume.
}

data Reply {
  body: Body,
  edit_count: Size,  // how many edits had been made when it was true
  effect: Effect = :nothing,
}

type Body = line(Frozen<Text>) | saved(EditId)

// What a reply does to its connection.
type Effect = nothing | watch(Frozen<List<CellId>>) | unwatch(Frozen<List<CellId>>) | close

fn Reply.new(line: Str, edit_count: Size) -> Reply {
  Reply { body: :line(Frozen.of("{line}\n")), edit_count }
}

// A refusal that doesn't depend on the data needs no `edit_count`.
fn Reply.refusal(refusal: Refusal, edit_count: Size = 0) -> Reply {
  effect: Effect = if refusal.closes_connection() { :close } else { :nothing }
  Reply { ..Reply(refusal.reply(), edit_count), effect }
}

fn refuse_now(refusal: Refusal) -> Reply { Reply.refusal(refusal, database.state().edits.size()) }

pub fn handle_connection(edit connection: Connection, tokens: config.Tokens) {
  researcher = researchers.sign_in(edit connection, tokens)
    else return send_reply(edit connection, Reply.refusal(:denied))
  connection.send("OK {researcher}\n")
  connection.idle_timeout = forever  // A viewer may only listen. TCP keepalive drops a dead one.

  var viewer = Viewer(database.state().edits.size()), line = Line()
  loop {
    line.read_next(edit connection, edit viewer)

    // The replies so far shouldn't wait for the disk.
    kind = protocol.kind_of(line.opening)
    if kind is some(:edits | :previews) { connection.flush() }

    reply = respond(researcher, kind, line)
    send_notices(edit connection, edit viewer, reply.edit_count)
    send_reply(edit connection, reply)
    match reply.effect {
      :nothing => {}
      :watch(cells) => viewer.watch(cells.value)
      :unwatch(cells) => viewer.unwatch(cells.value)
      :close => return
    }
  }
}

fn send_reply(edit connection: Connection, reply: Reply) {
  match reply.body {
    :line(text) => connection.send(text.value)
    :saved(id) => send_edit(edit connection, "OK", id)
  }
}

// Carries out a line in a task of its own, and refuses it if that's stopped for lack of memory.
fn respond(researcher: Str, kind: Kind?, line: Line) -> Reply {
  known = kind else return Reply.refusal(:unknown)
  edit_count = database.state().edits.size()
  tasks.isolated(() => carry_out(researcher, protocol.parse(line.whole()))) catch failure {
    match failure {
      Refusal(refusal) => Reply.refusal(refusal)
      tasks.StopReport(stop) => {
        if stop.reason is not :memory { fail listener.EndReason.stopped(stop.reason) }
        refuse_now(match known {
          :reads => :busy
          :edits if stop.had_side_effect and may_be_saved(researcher, edit_count) => :uncertain
          :edits | :previews => :unsaved
        })
      }
    }
  }
}

// An edit that was stopped as it was being handed to the store is known to be unsaved only if a
// later turn finds that its researcher has made none since there were this many.
fn may_be_saved(researcher: Str, edit_count: Size) -> Bool {
  tasks.isolated(() => database.change(rules.no_caller(), (state, tx) => {
    tx.rollback()
    state.has_edit_after(edit_count, researcher)
  })) catch _ {
    true
  }
}

fn carry_out(researcher: Str, request: Request) -> Reply {
  match request {
    :query(query) => answer(query)
    :command(command) => save(researcher, command)
    :preview(command) => preview(researcher, command)
    :watch(target) => change_view(target, cells => :watch(cells))
    :unwatch(target) => change_view(target, cells => :unwatch(cells))
  }
}

fn answer(query: Query) -> Reply {
  state = database.state()
  edit_count = state.edits.size()
  line = "OK {queries.run(state, query)}" catch refusal {
    return Reply.refusal(refusal, edit_count)
  }

  Reply(line, edit_count)
}

fn change_view(target: Target, change: fn(Frozen<List<CellId>>) -> Effect) -> Reply {
  state = database.state()
  edit_count = state.edits.size()
  cells = state.trace(target) catch refusal { return Reply.refusal(refusal, edit_count) }
  reply = Reply("OK {replies.describe_cells(state, cells)}", edit_count)
  Reply { ..reply, effect: change(Frozen.of(cells)) }
}

// Makes an edit, and returns once it's on disk.
fn save(researcher: Str, command: Command) -> Reply {
  database.change(rules.no_caller(), (state, tx) => {
    id = edits.run(edit state, researcher, command) catch refusal {
      tx.rollback()
      return Reply.refusal(refusal, state.edits.size())
    }

    Reply { body: :saved(id), edit_count: state.edits.size() }
  }) catch failure {
    Log.line("can't save an edit: {failure}")
    refuse_now(if failure.had_no_effect() { :unsaved } else { :uncertain })
  }
}

// Makes an edit in its turn, with all the checks of a real one, and then discards it.
fn preview(researcher: Str, command: Command) -> Reply {
  rehearsal = database.change(rules.no_caller(), (state, tx) => {
    rehearse(edit state, edit tx, researcher, command)
  }) catch failure {
    Log.line("can't preview an edit: {failure}")
    return refuse_now(:unsaved)
  }

  if rehearsal.item_count is some(count) and not has_memory_for(count) {
    return refuse_now(:unsaved)
  }

  Reply(rehearsal.line, rehearsal.edit_count)
}

// A preview's reply, and the size of its edit unless that was refused.
data Rehearsal { line: Text, edit_count: Size, item_count: Int? = none }

fn rehearse(
  edit draft: State,
  edit tx: saved_state.Tx,
  researcher: Str,
  command: Command,
) -> Rehearsal {
  claim tx.saves_nothing()

  edit_count = draft.edits.size()
  id = edits.run(edit draft, researcher, command) catch refusal {
    tx.rollback()
    return Rehearsal { line: refusal.reply(), edit_count }
  }

  tx.dry_run()
  item_count = replies.excerpt_of_edit(draft, id, 0, 0).item_count
  Rehearsal { line: "OK {replies.describe_preview(draft, id)}", edit_count, item_count }
}

// The store refuses an edit once 75% of the memory is used, counting some of the edit itself, but
// may let a dry run through. This counts 8 bytes for each of the edit's items, in pages of 4 KB.
fn has_memory_for(item_count: Int) -> Bool { not serving.lasts_past(75, item_count * 8 / 4_096) }

pub fn send_goodbye(socket: net.Conn, reason: listener.EndReason) {
  match reason {
    :full => _ = Net.write(socket, "BYE full\n")
    :draining => _ = Net.write(socket, "BYE shutdown\n")
    :idle => _ = Net.write(socket, "BYE idle\n")
    :too_long => _ = Net.write(socket, "BYE too-long\n")
    :stopped(_) | :closed | :aborted => {}
  }
}
