// Records edits, and finds past ones.
part of state

// The number of the edit that's being made, until it's recorded.
pub fn State.next_edit(self) -> EditId { EditId(@edits.size() + 1) }

pub fn State.record(edit self, take entry: Edit) { @edits.insert(@next_edit(), entry) }

pub fn State.past_edit(self, id: EditId) -> Edit fails Refusal {
  @edits.get(id) else fail Refusal.missing_edit(id)
}

// Reads an edit without copying it, since it may list hundreds of thousands of links. The id has to
// come from the State itself.
pub fn State.read_edit<R: Owned>(self, id: EditId, f: fn(Edit) -> R) -> R {
  @edits.read(id, f) else panic("an edit is never removed")
}

// Whether this researcher made any edit after the first `count`.
pub fn State.has_edit_after(self, count: Size, researcher: Str) -> Bool {
  for number in count + 1..=@edits.size() {
    if @read_edit(EditId(number), entry => entry.researcher == researcher) { return true }
  }

  false
}

// Returns the undo that has taken this edit back.
pub fn State.undo_of(self, id: EditId) -> EditId? {
  claim (result is not none) == @is_undone(id)

  @edits.all_with_key(it => it.undone, id).keys().first()
}

// Returns the merges and splits, not yet undone, that joined or cut a link of any of these
// fragments, oldest first.
pub fn State.edits_touching(self, fragments: [FragmentId]) -> List<EditId> {
  claim every id: EditId {
    result.has(id) == (not @is_undone(id) and any fragment in fragments { @touches(id, fragment) })
  }

  var found = Set<EditId>()
  for done, fragment in fragments {
    invariant every id: EditId {
      found.has(id) == any earlier in fragments[..done] { @touches(id, earlier) }
    }

    found.extend(@edits_at(fragment))
  }

  found.keys().filter(id => @undo_of(id) is none).sorted()
}

fn State.edits_at(self, fragment: FragmentId) -> List<EditId> {
  claim every id: EditId { result.has(id) == @touches(id, fragment) }

  @edits.all_with_key(it => it.ends, fragment).keys()
}
