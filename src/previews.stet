// Shows what an edit would do, by making it on a draft.
part of requests

// Makes an edit in its turn, with all the checks of a real one, and then discards it.
pub fn preview(researcher: Str, command: Command) -> Reply {
  rehearsal = database.change(rules.no_caller(), (state, tx) => {
    rehearse(edit state, edit tx, researcher, command)
  }) catch failure {
    Log.line("can't preview an edit: {failure}")
    return refuse_now(:unsaved)
  }

  if rehearsal.item_count is some(count) and not has_memory_for(count) {
    return refuse_now(:unsaved)
  }

  Reply(rehearsal.line, rehearsal.edit_count)
}

// A preview's reply, and the size of its edit unless that was refused.
data Rehearsal { line: Text, edit_count: Size, item_count: Int? = none }

fn rehearse(
  edit draft: State,
  edit tx: saved_state.Tx,
  researcher: Str,
  command: Command,
) -> Rehearsal {
  claim tx.saves_nothing()

  edit_count = draft.edits.size()
  id = edits.run(edit draft, researcher, command) catch refusal {
    tx.rollback()
    return Rehearsal { line: refusal.reply(), edit_count }
  }

  tx.dry_run()
  item_count = replies.count_items(draft, id)
  Rehearsal { line: "OK {replies.describe_preview(draft, id)}", edit_count, item_count }
}

// The store refuses an edit once 75% of the memory is used, counting some of the edit itself, but
// may let a dry run through. This counts 8 bytes for each of the edit's items, in pages of 4 KB.
fn has_memory_for(item_count: Int) -> Bool { not serving.lasts_past(75, item_count * 8 / 4_096) }
