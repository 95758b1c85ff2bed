// Why a request was refused. A refused request changes nothing.

pub type Refusal =
  | unknown  // There's no such command.
  | syntax   // The command's arguments are wrong.

pub fn Refusal.reply(self) -> Text {
  match self {
    :unknown => "ERR unknown"
    :syntax => "ERR syntax"
  }
}
