// Why a request was refused. The client gets "ERR" and the case's name.
pub type Refusal =
  | unknown  // There's no such command.
  | denied   // The first line wasn't HELLO with a valid token.
  | syntax   // An argument is missing, malformed or out of range.
  | pending  // The cycle has no result yet.
