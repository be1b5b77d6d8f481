// What a client is told, and what kind of news that is.

pub type Kind =
  | orders           // A GO line that answers a new request for a point, or a sign-in.
  | repeated_orders  // A GO line that answers a repeated NEXT.
  | accepted_report  // The team's bearing or silence has been recorded.
  | other

// `text` has no line end after its last line.
pub data Reply { text: Text, kind: Kind }

pub fn Reply.new(take text: Text, kind: Kind = :other) -> Reply { Reply { text, kind } }
