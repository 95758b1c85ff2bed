// Carries out a request, and returns its reply for talk.stet to send.
import serving
import tasks
import server/listener
import server/rules
import server/saved_state
import ./edits
import ./ids { CellId, EditId, Target }
import ./line { Line }
import ./protocol { Command, Kind, Query, Request }
import ./queries
import ./refusal { Refusal }
import ./replies
import ./state { database, State }

part previews

pub data Reply {
  body: Body,
  edit_count: Size,  // how many edits had been made when it was true
  effect: Effect = :nothing,
}

pub type Body = line(Frozen<Text>) | saved(EditId)

// What a reply does to its connection.
pub type Effect = nothing | watch(Frozen<List<CellId>>) | unwatch(Frozen<List<CellId>>) | close

fn Reply.new(line: Str, edit_count: Size) -> Reply {
  Reply { body: :line(Frozen.of("{line}\n")), edit_count }
}

// A refusal that doesn't depend on the data needs no `edit_count`.
pub fn Reply.refusal(refusal: Refusal, edit_count: Size = 0) -> Reply {
  var reply = Reply(refusal.reply(), edit_count)
  if refusal.closes_connection() { reply.effect = :close }
  reply
}

fn refuse_now(refusal: Refusal) -> Reply { Reply.refusal(refusal, database.state().edits.size()) }

// Carries out a line in a task of its own, and refuses it if that's stopped for lack of memory.
pub fn respond(researcher: Str, kind: Kind?, line: Line) -> Reply {
  known = kind else return Reply.refusal(:unknown)
  edit_count = database.state().edits.size()
  tasks.isolated(() => carry_out(researcher, protocol.parse(line.whole()))) catch failure {
    match failure {
      Refusal(refusal) => Reply.refusal(refusal)
      tasks.StopReport(stop) => {
        if stop.reason is not :memory { fail listener.EndReason.stopped(stop.reason) }
        refuse_now(match known {
          :reads => :busy
          :edits if stop.had_side_effect and may_be_saved(researcher, edit_count) => :uncertain
          :edits | :previews => :unsaved
        })
      }
    }
  }
}

// An edit that was stopped as it was being handed to the store is known to be unsaved only if a
// later turn finds that its researcher has made none since there were this many.
fn may_be_saved(researcher: Str, edit_count: Size) -> Bool {
  tasks.isolated(() => database.change(rules.no_caller(), (state, tx) => {
    tx.rollback()
    state.has_edit_after(edit_count, researcher)
  })) catch _ {
    true
  }
}

fn carry_out(researcher: Str, request: Request) -> Reply {
  match request {
    :query(query) => answer(query)
    :command(command) => save(researcher, command)
    :preview(command) => preview(researcher, command)
    :watch(target) => change_view(target, cells => :watch(cells))
    :unwatch(target) => change_view(target, cells => :unwatch(cells))
  }
}

fn answer(query: Query) -> Reply {
  state = database.state()
  edit_count = state.edits.size()
  line = "OK {queries.run(state, query)}" catch refusal {
    return Reply.refusal(refusal, edit_count)
  }

  Reply(line, edit_count)
}

fn change_view(target: Target, change: fn(Frozen<List<CellId>>) -> Effect) -> Reply {
  state = database.state()
  edit_count = state.edits.size()
  cells = state.trace(target) catch refusal { return Reply.refusal(refusal, edit_count) }
  reply = Reply("OK {replies.describe_cells(state, cells)}", edit_count)
  Reply { ..reply, effect: change(Frozen.of(cells)) }
}

// Makes an edit, and returns once it's on disk.
fn save(researcher: Str, command: Command) -> Reply {
  database.change(rules.no_caller(), (state, tx) => {
    id = edits.run(edit state, researcher, command) catch refusal {
      tx.rollback()
      return Reply.refusal(refusal, state.edits.size())
    }

    Reply { body: :saved(id), edit_count: state.edits.size() }
  }) catch failure {
    Log.line("can't save an edit: {failure}")
    refuse_now(if failure.had_no_effect() { :unsaved } else { :uncertain })
  }
}
