// Why a request was refused. The client gets "ERR" and the case's name.
pub type Refusal =
  | unknown    // The line isn't a command.
  | args       // It has the wrong number of arguments.
  | range      // An argument isn't a whole number in its range.
  | token      // The first line didn't have a valid token.
  | later      // Too many wrong tokens have come from this address.
  | role       // That command is for the other role.
  | replaced   // The team has signed in on another connection since.
  | exists     // That number is in use, or a silence is from a place that has a bearing.
  | busy       // A team is still out for a removed target that had that number.
  | missing    // There's no such target, point, bearing or block.
  | closed     // The target isn't open any more.
  | not_yours  // The team isn't the one that's now sent to that point.
  | full       // There's no room for another.
  // No free point can help an open target. A team is kept waiting, and isn't told this.
  | no_work
