// Why a request was refused. A refused request changes nothing.
import ./ids { CellId, FragmentId }

pub type Refusal =
  | unknown  // There's no such command.
  | syntax   // The command's arguments are wrong.
  | missing_fragment(FragmentId)
  | missing_cell(CellId)
  | same_cell(CellId)    // Both sides of a merge are in this cell already.
  | overlap(FragmentId)  // It's in both groups of a split.

pub fn Refusal.reply(self) -> Text {
  match self {
    :unknown => "ERR unknown"
    :syntax => "ERR syntax"
    :missing_fragment(id) => "ERR missing {id}"
    :missing_cell(id) => "ERR missing {ids.show_cell(id)}"
    :same_cell(id) => "ERR same {ids.show_cell(id)}"
    :overlap(id) => "ERR overlap {id}"
  }
}
