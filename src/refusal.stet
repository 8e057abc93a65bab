// Why a request got an error. The client gets "ERR" and the case's name.
pub type Refusal =
  | unknown  // There's no such command.
  | denied  // The first line wasn't HELLO with a valid token.
  | long  // The line is too long.
  | full  // There are too many connections.
  | observer  // The token is an observer's, so it can't submit or adopt.
  | forbidden  // The command is only for the operator, or isn't for the operator.
  | syntax  // An argument is missing, malformed or out of range.
  | points  // The values don't name each of the plant's points exactly once.
  | early  // The cycle before this one has no result yet.
  | conflict  // The channel has already submitted other values for this cycle.
  | pending  // The cycle has no result yet.
  | healthy  // A healthy channel has nothing to adopt.
  | out  // A channel that's out of service can't adopt.
  | stale  // The state to adopt is another cycle's, or the trip to reset isn't the one in force.
  | mismatch  // The state to adopt has other values.
  | unsafe  // A trip can be reset only while the latest result is held.
  | down  // The store failed, so the request may or may not have taken effect.
