// Why a request was refused. A refused request changes nothing, unless it's uncertain.
import ./excerpt { show_list }
import ./ids { CellId, EditId, FragmentId, Target }

pub type Refusal =
  | denied                           // The first line has no researcher's token.
  | unknown                          // There's no such command.
  | syntax                           // The command's arguments are wrong.
  | too_many                         // A group names too many cells.
  | missing(Target)                  // There has never been such a fragment or cell.
  | missing_edit(EditId)             // There's no such edit, or no such separation stands.
  | ambiguous(Target, List<CellId>)  // One side of a merge has since been divided among these.
  | same_cell(CellId)                // Both sides of a merge are in this cell already.
  | separated(List<EditLabel>)       // The merge or the undo would break these separations.
  | apart                            // A merge's sides, or the fragments to score, have no link.
  | overlap(FragmentId)              // It's in both groups of a split.
  | exists(EditId)                   // The researcher has separated these groups already.
  | quota                            // The researcher's separations would mark too many fragments.
  | forbidden(owner: Text)           // The separation or the edit is somebody else's.
  | final                            // The edit is of a kind that can't be undone.
  | undone(by: EditId)               // This undo has taken the edit back already.
  | blocked(List<EditLabel>)         // These later edits joined or cut one of the edit's links.
  | busy                             // There's no memory for a request that only reads.
  | unsaved                          // The edit wasn't saved, or the previewed one wouldn't be.
  | uncertain                        // The edit may have been saved.

// How a reply names an edit. A separation has the label of the split that made it.
pub data EditLabel { id: EditId, researcher: Text }

pub fn show_labels(labels: [EditLabel]) -> Text {
  show_list(labels, it => "{it.id}:{it.researcher}")
}

// The client may be speaking another protocol, so its later lines mustn't run as commands.
pub fn Refusal.closes_connection(self) -> Bool { self is :denied | :unknown }

pub fn Refusal.reply(self) -> Text {
  match self {
    :denied => "ERR denied"
    :unknown => "ERR unknown"
    :syntax => "ERR syntax"
    :too_many => "ERR too-many"
    :missing(target) => "ERR missing {ids.show_target(target)}"
    :missing_edit(id) => "ERR missing {id}"
    :ambiguous(target, cells) =>
      "ERR ambiguous {ids.show_target(target)} {show_list(cells, ids.show_cell)}"
    :same_cell(id) => "ERR same {ids.show_cell(id)}"
    :separated(separations) => "ERR separated {show_labels(separations)}"
    :apart => "ERR apart"
    :overlap(id) => "ERR overlap {id}"
    :exists(id) => "ERR exists {id}"
    :quota => "ERR quota"
    :forbidden(owner) => "ERR forbidden {owner}"
    :final => "ERR final"
    :undone(id) => "ERR undone {id}"
    :blocked(edits) => "ERR blocked {show_labels(edits)}"
    :busy => "ERR busy"
    :unsaved => "ERR unsaved"
    :uncertain => "ERR uncertain"
  }
}
